#!/bin/sh
# Tests the output and exit codes of the built program, $PROGRAM. It runs in an empty folder.
set -eu

# Runs a command, saves what it prints in the files out and err, and checks its exit code.
expect_exit() {
  expected_code=$1
  shift
  code=0
  "$@" > out 2> err || code=$?
  if [ "$code" != "$expected_code" ]; then
    echo "$*: expected exit code $expected_code, but got $code: $(cat err)"
    exit 1
  fi
}

expect_text() {
  grep -qF -- "$2" "$1" || { echo "expected '$2' in $1, but got: $(cat "$1")"; exit 1; }
}

echo '{"flicker": {"hz": 240}}' > screen.json
expect_exit 0 "$PROGRAM" read screen.json ffffff '#000000'
expect_text out '240.00 Hz'
expect_text out '#000000  below range  below range  below range'

expect_exit 0 "$PROGRAM" calibrate screen.json --out tables.csv
expect_text out '16 test patches'
expect_text out 'Remaining error  mean ΔE 0.0'
[ "$(wc -l < tables.csv)" -eq 257 ]

# Only a checked gray shows this flaw, so the program has to go back for it.
echo '{"green": {"bumps": [{"at": 0.31, "width": 0.06, "height": 0.02}]}}' > flawed.json
expect_exit 0 "$PROGRAM" calibrate flawed.json --out tables.csv
expect_text out '26 test patches'
expect_text out 'Remaining error  mean ΔE 0.02, worst 0.15'

# The most work there can be: the slowest flicker, a very slow panel, and a patch for every level.
echo '{"brightness": 2000, "flicker": {"hz": 25}, "response_ms": 1400, "noise": 0.01}' > worst.json
expect_exit 0 "$PROGRAM" calibrate worst.json --out tables.csv --tolerance 1e-9
expect_text out '259 test patches'

expect_exit 2 "$PROGRAM" read missing.json ffffff
expect_text err 'no such file or folder'

expect_exit 0 "$PROGRAM" --help
expect_text out usage
