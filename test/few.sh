#!/bin/sh
# Copying a few listed objects mustn't visit the rest. So it has to do exactly as much work in a
# source of 50,000 objects as in one of 5. `stet eval` counts the work, so no clock is involved.
set -eu

# Prints the work of a run. The arguments are its own, and the number of copies that it should make.
work() {
  report=$(stet eval test/few.stet --cost "copy_a_few($1, $2) == $3" 2>&1)
  units=$(echo "$report" | sed -n 's/.*: \([0-9][0-9]*\) units of work.*/\1/p')
  if [ -z "$units" ] || ! echo "$report" | grep -q 'true$'; then
    echo "$report" >&2
    exit 1
  fi

  echo "$units"
}

copy_work() {
  with=$(work "$1" true 3) && without=$(work "$1" false 0) && echo $((with - without))
}

few=$(copy_work 5)
many=$(copy_work 50000)
echo "copying 3 objects took $few units of work among 5, and $many among 50,000"
[ "$few" -gt 0 ] && [ "$many" -eq "$few" ]
