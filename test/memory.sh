#!/bin/sh
# Measures the memory that mixes take in an optimized build. The loads are in memory/.
set -eu

folder=$(mktemp -d)
trap 'rm -r "$folder"' EXIT
stet build memory/main.stet -o "$folder/memory"
status=0

fail() {
  echo "  FAILED: $1"
  status=1
}

# Runs a load, which has to stay within README.md's bound. Sets `taken`, `allowed` and `answer`.
run() {
  "$folder/memory" "$@" > "$folder/report"
  read -r taken allowed answer < "$folder/report"
  echo "$*: $answer, in $taken bytes of $allowed"
  [ "$taken" -le "$allowed" ] || fail "that's more than README.md allows"
}

answer_is() { [ "$answer" = "$1" ] || fail "the answer should be '$1'"; }
within_mb() { [ "$taken" -le $(($1 * 1000000)) ] || fail "that's over $1 MB"; }

run walk 1000000 16 4 0
answer_is "65536 mixes, sum 249993752610, 0 kept"
within_mb 128
[ "$allowed" -le $((2 * taken)) ] || fail "README.md allows over twice what it takes"

run walk 1000000 16 0 8
answer_is "65536 mixes, sum 0, 8 kept"
within_mb 128

run walk 100000 24 4 0
answer_is "95122 mixes, sum 2498777551, 0 kept"
within_mb 240

run lone-tags 10000
answer_is "10000 mixes"

for seed in $(seq 1 24); do run drawn-walk "$seed"; done

for places in "65535 0" "0 0" "0 65"; do
  run lone-objects $places
  answer_is "1000 objects"
  within_mb 32
done

for seed in $(seq 1 12); do run drawn-scenes "$seed"; done

# A scene has the most spare room just after its map has doubled.
for count in 513 1025 2049; do run emptied-mixes $count; done

run crowd 50000
answer_is "50000 objects of 0 bytes"

for seed in $(seq 1 12); do run drawn-crowd "$seed"; done

exit $status
