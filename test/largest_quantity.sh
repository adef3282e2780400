#!/bin/sh
# Plans the largest quantity that a line may ask for, on many sheets and then on a single one.
set -eu

echo '{"unit": "inches", "width": 12, "height": 18, "edge_margin": 0, "gap": 0,
  "safe_inset": 0}' > paper
echo '[{"id": "p", "width": 1000000, "height": 1000000, "faces": []}]' > photos

expect_sheets() {
  printf '[{"id": "1", "family": "f", "sealed": false, "prints":
    [{"photo": "p", "width": %s, "height": %s, "quantity": 1000000}]}]' "$1" "$2" > orders
  "$PROGRAM" paper photos orders > plan
  tail -n 3 plan > totals
  grep -qxF "Sheets: $3 (0 sealed)" totals
  grep -qxF 'Prints: 1000000 placed, 0 held back' totals
}

expect_sheets 4 6 111112
expect_sheets 0.01 0.01 1
