#!/bin/sh
# The package relies on the fields of the values that it hands out, so a caller mustn't be able to
# change them.
set -eu

fields=$(stet doc entities.stet -v | grep -E 'pub (readonly )?[a-z_0-9]+:')
if echo "$fields" | grep -E 'pub [a-z_0-9]+:'; then
  echo "every public field has to be readonly"
  exit 1
fi

mkdir -p tmp
folder=$(mktemp -d tmp/readonly.XXXXXX)
trap 'rm -r "$folder"' EXIT

# This would pair the second object's handle with the first one's value.
cat > "$folder/misuse.stet" <<'END'
import entities { Batch }

pub fn without_the_first(batch: Batch) -> Batch {
  var rest = batch
  rest.handles = batch.handles[1..]
  rest
}
END

if report=$(stet check "$folder/misuse.stet" 2>&1); then
  echo "a caller can change a batch's handles"
  exit 1
fi

echo "$report" | grep -q 'misuse.stet:5:.*readonly' || { echo "$report"; exit 1; }
