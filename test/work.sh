#!/bin/sh
# Some calls mustn't visit a scene's objects, or any but those that they're given. So each has to do
# exactly as much work in a large scene as in a small one. The loads are in test/work/, and
# `stet eval` counts their work, so no clock is involved.
set -eu

# Prints the work of a run. The arguments are a file, and an expression that tests the run's answer.
work() {
  report=$(stet eval "test/work/$1" --cost "$2" 2>&1)
  units=$(echo "$report" | sed -n 's/.*: \([0-9][0-9]*\) units of work.*/\1/p')
  if [ -z "$units" ] || ! echo "$report" | grep -q 'true$'; then
    echo "$report" >&2
    exit 1
  fi

  echo "$units"
}

# Prints the work that a load's last call adds. The arguments are the load's file, function and
# size, and then its answers with that call and without it.
added_work() {
  with=$(work "$1" "$2($3, true) == $4") && without=$(work "$1" "$2($3, false) == $5") &&
    echo $((with - without))
}

few=$(added_work reset.stet fill_and_reset 1 6 0)
many=$(added_work reset.stet fill_and_reset 10000 6 0)
echo "a reset took $few units of work for 12 objects, and $many for 120,000"
[ "$few" -gt 0 ] && [ "$many" -eq "$few" ] || exit 1

few=$(added_work copying.stet copy_a_few 5 3 0)
many=$(added_work copying.stet copy_a_few 50000 3 0)
echo "copying 3 objects took $few units of work among 5, and $many among 50,000"
[ "$few" -gt 0 ] && [ "$many" -eq "$few" ] || exit 1

few=$(added_work copying.stet restore_one 4 3 2)
many=$(added_work copying.stet restore_one 500 3 2)
echo "putting a robot back took $few units of work among 4, and $many among 500"
[ "$few" -gt 0 ] && [ "$many" -eq "$few" ] || exit 1

# These calls only read a field, which may count as no work at all.
few=$(added_work counting.stet count_chunks 1 1 0)
many=$(added_work counting.stet count_chunks 1000000 6623 0)
echo "counting chunks took $few units of work for 1 object, and $many for a million"
[ "$many" -eq "$few" ]
