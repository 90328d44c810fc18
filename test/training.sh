#!/bin/sh
# Runs the optimized training load at full size. The answers come from the package as it was before
# any tuning.
set -eu

folder=$(mktemp -d)
trap 'rm -r "$folder"' EXIT
stet build training/main.stet -o "$folder/training"

check() {
  answer=$("$folder/training" "$1" "$2" "$3")
  [ "$answer" = "$4" ] || { echo "training $1 $2 $3 printed '$answer', not '$4'"; exit 1; }
}

check 32 10000 2 "2343 chunks, checksum c1d00a16578ac10c"
check 1 300000 1 "1550 chunks, checksum 3b24bf89b292ea37"
