#!/bin/sh
# Tests the output and exit codes of the built program, $PROGRAM. It runs in an empty folder.
set -eu

# Runs a command, saves what it prints in the files out and err, and checks its exit code.
expect_exit() {
  expected_code=$1
  shift
  code=0
  "$@" > out 2> err || code=$?
  if [ "$code" != "$expected_code" ]; then
    echo "$*: expected exit code $expected_code, but got $code: $(cat err)"
    exit 1
  fi
}

expect_text() {
  grep -qF -- "$2" "$1" || { echo "expected '$2' in $1, but got: $(cat "$1")"; exit 1; }
}

echo '{"flicker": {"hz": 240}}' > screen.json
expect_exit 0 "$PROGRAM" read screen.json ffffff '#000000'
expect_text out '240.00 Hz'
expect_text out '#000000  below range  below range  below range'

expect_exit 0 "$PROGRAM" calibrate screen.json --out tables.csv
expect_text out '16 test patches'
expect_text out 'Remaining error  mean ΔE 0.0'
[ "$(wc -l < tables.csv)" -eq 257 ]

# Fewer decimals leave the tables as they are.
expect_exit 0 "$PROGRAM" calibrate screen.json --out short.csv --decimals 0
expect_text out '#ffffff          190          200          218'
cmp tables.csv short.csv

# Only a checked gray shows this flaw, so the program has to go back for it.
echo '{"green": {"bumps": [{"at": 0.31, "width": 0.06, "height": 0.02}]}}' > flawed.json
expect_exit 0 "$PROGRAM" calibrate flawed.json --out tables.csv
expect_text out '26 test patches'
expect_text out 'Remaining error  mean ΔE 0.02, worst 0.15'

# The most work there can be: the slowest flicker, a very slow panel, and a patch for every level.
echo '{"brightness": 2000, "flicker": {"hz": 25}, "response_ms": 1400, "noise": 0.01}' > worst.json
expect_exit 0 "$PROGRAM" calibrate worst.json --out tables.csv --tolerance 1e-9
expect_text out '259 test patches'

# With short flashes too, its dark patches are timed many times over.
sed 's/"hz": 25/"hz": 25.3, "duty": 0.05/' worst.json > flashes.json
expect_exit 0 "$PROGRAM" calibrate flashes.json --out tables.csv --tolerance 1e-9
expect_text out '259 test patches'

# A large team, with the worst screen in it. Its folder is made, and the one above.
for number in $(seq 100); do
  echo "{\"brightness\": $((100 + number)), \"contrast\": 1000}" > "desk$number.json"
done
expect_exit 0 "$PROGRAM" match desk*.json worst.json --out team/tables --color 121212
expect_text out 'White   D65 at 101.0 cd/m², set by desk1'
expect_text out 'Black   D65 at 0.200 cd/m², set by desk100'
expect_text out 'of 21 colors agree'
[ "$(cat team/tables/*.csv | wc -l)" -eq $((101 * 257)) ]

# A match that's refused makes no folder.
expect_exit 1 "$PROGRAM" match desk1.json desk2.json --out refused --brightness 150
[ ! -e refused ]

# A link doesn't let the tables replace a screen file, even from outside their folder.
mkdir linked
ln -s ../desk2.json linked/desk1.csv
expect_exit 3 "$PROGRAM" match desk1.json desk2.json --out linked
expect_text err linked/desk1.csv
expect_text desk2.json brightness

expect_exit 2 "$PROGRAM" read missing.json ffffff
expect_text err 'no such file or folder'

expect_exit 0 "$PROGRAM" --help
expect_text out usage
