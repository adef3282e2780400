#!/bin/sh
# Tests the output and exit codes of the built program, $PROGRAM. It runs in an empty folder.
set -eu

# Runs a command, saves what it prints in the files out and err, and checks its exit code.
expect_exit() {
  expected_code=$1
  shift
  code=0
  "$@" > out 2> err || code=$?
  if [ "$code" != "$expected_code" ]; then
    echo "$*: expected exit code $expected_code, but got $code: $(cat err)"
    exit 1
  fi
}

expect_text() {
  grep -qF -- "$2" "$1" || { echo "expected '$2' in $1, but got: $(cat "$1")"; exit 1; }
}

echo '{"unit": "millimeters", "width": 210, "height": 297, "edge_margin": 5, "gap": 0,
  "safe_inset": 2}' > paper
echo '[{"id": "ann", "family": "Ames", "width": 400, "height": 600, "faces": []}]' > photos
echo '[{"id": "1", "family": "Ames", "sealed": true,
  "prints": [{"photo": "ann", "width": 100, "height": 140, "quantity": 5}]}]' > orders
expect_exit 0 "$PROGRAM" paper photos orders
expect_text out 'Sheets: 2 (2 sealed)'
expect_text out 'Prints: 5 placed, 0 held back'

expect_exit 2 "$PROGRAM" paper photos missing
expect_text err 'no such file or folder'

expect_exit 0 "$PROGRAM" --help
expect_text out usage
