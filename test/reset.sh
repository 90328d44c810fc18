#!/bin/sh
# A reset mustn't visit each object. So with the same chunks and mixes, it has to do exactly as much
# work for 120,000 objects as for 12. `stet eval` counts the work, so no clock is involved.
set -eu

# Prints the work of an episode. The arguments are its own, and the free chunks that it should leave.
work() {
  report=$(stet eval test/episode.stet --cost "episode($1, $2) == $3" 2>&1)
  units=$(echo "$report" | sed -n 's/.*: \([0-9][0-9]*\) units of work.*/\1/p')
  if [ -z "$units" ] || ! echo "$report" | grep -q 'true$'; then
    echo "$report" >&2
    exit 1
  fi

  echo "$units"
}

reset_work() {
  with=$(work "$1" true 6) && without=$(work "$1" false 0) && echo $((with - without))
}

few=$(reset_work 1)
many=$(reset_work 10000)
echo "a reset took $few units of work for 12 objects, and $many for 120,000"
[ "$few" -gt 0 ] && [ "$many" -eq "$few" ]
