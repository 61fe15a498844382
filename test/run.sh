#!/bin/sh
# Tests the output and exit codes of the built program, $PROGRAM. It runs in an empty folder.
set -eu

# Runs a command, saves what it prints in the files out and err, and checks its exit code.
expect_exit() {
  expected_code=$1
  shift
  code=0
  "$@" > out 2> err || code=$?
  if [ "$code" != "$expected_code" ]; then
    echo "$*: expected exit code $expected_code, but got $code: $(cat err)"
    exit 1
  fi
}

expect_text() {
  grep -qF -- "$2" "$1" || { echo "expected '$2' in $1, but got: $(cat "$1")"; exit 1; }
}

expect_exit 0 "$PROGRAM" sample -o station.tank
cp station.tank original

expect_exit 0 "$PROGRAM" rebuild station.tank --out proposed.tank
expect_text out 'with no sales'
expect_text out 'during sales'

expect_exit 0 "$PROGRAM" show proposed.tank
expect_text out 'Table: 32 points, where the gauge can hold 32'
expect_text out '2000.0 to 2500.0 mm'

ln -s station.tank link
expect_exit 2 "$PROGRAM" rebuild station.tank --out link
expect_exit 3 "$PROGRAM" rebuild station.tank --out nowhere/proposed.tank
expect_exit 1 "$PROGRAM" rebuild station.tank --out unused --passes 100
cmp original station.tank

ln -s original other
expect_exit 2 "$PROGRAM" rebuild station.tank --out other
expect_text err 'a gauge file, and not a proposal'
cmp original station.tank
expect_exit 0 "$PROGRAM" rebuild station.tank --out proposed.tank

echo '2026-12-03 12:00,30000' > notes.csv
ln -s notes.csv notes-link
ln notes.csv notes-twin
for name in notes-link notes-twin; do
  expect_exit 2 "$PROGRAM" rebuild station.tank --out "$name" --notes notes.csv
  expect_text err '--out is the notes file'
done
cat notes.csv | expect_exit 2 "$PROGRAM" rebuild station.tank --out notes.csv --notes /dev/stdin
expect_text err '--out'
expect_text notes.csv '12:00,30000'
expect_exit 2 "$PROGRAM" rebuild station.tank --out unused --notes .
expect_exit 3 "$PROGRAM" rebuild station.tank --out nowhere/proposed.tank --notes notes.csv

# Nobody writes to this pipe, so a look at what it holds would never end.
mkfifo pipe
expect_exit 3 "$PROGRAM" rebuild station.tank --out pipe

head -c 5000 station.tank > cut.tank
expect_exit 2 "$PROGRAM" rebuild cut.tank --out unused
expect_text err 'damaged or cut short'
test ! -e unused

expect_exit 2 "$PROGRAM" show missing
expect_text err 'no such file or folder'

expect_exit 0 "$PROGRAM" --help
expect_text out usage
