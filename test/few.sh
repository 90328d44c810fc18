#!/bin/sh
# Copying a few listed objects mustn't visit the rest. So it has to do exactly as much work in a
# source of 50,000 objects as in one of 5. The same goes for putting one robot back, among 500 or 4,
# and for counting the chunks of a million objects or of one.
# `stet eval` counts the work, so no clock is involved.
set -eu

# Prints the work of a run. The argument makes the run, and tests its answer.
work() {
  report=$(stet eval test/few.stet --cost "$1" 2>&1)
  units=$(echo "$report" | sed -n 's/.*: \([0-9][0-9]*\) units of work.*/\1/p')
  if [ -z "$units" ] || ! echo "$report" | grep -q 'true$'; then
    echo "$report" >&2
    exit 1
  fi

  echo "$units"
}

copy_work() {
  with=$(work "copy_a_few($1, true) == 3") && without=$(work "copy_a_few($1, false) == 0") &&
    echo $((with - without))
}

restore_work() {
  with=$(work "restore_one($1, true) == 3") && without=$(work "restore_one($1, false) == 2") &&
    echo $((with - without))
}

count_work() {
  with=$(work "count_chunks($1, true) == $2") && without=$(work "count_chunks($1, false) == 0") &&
    echo $((with - without))
}

few=$(copy_work 5)
many=$(copy_work 50000)
echo "copying 3 objects took $few units of work among 5, and $many among 50,000"
[ "$few" -gt 0 ] && [ "$many" -eq "$few" ] || exit 1

few=$(restore_work 4)
many=$(restore_work 500)
echo "putting a robot back took $few units of work among 4, and $many among 500"
[ "$few" -gt 0 ] && [ "$many" -eq "$few" ] || exit 1

few=$(count_work 1 1)
many=$(count_work 1000000 6623)
echo "counting chunks took $few units of work for 1 object, and $many for a million"
[ "$many" -eq "$few" ]
