#!/bin/sh
# Tests the output and exit codes of the built program, $PROGRAM. It runs in an empty folder.
set -eu

# Runs a command, saves what it prints in the files out and err, and checks its exit code.
expect_exit() {
  expected_code=$1
  shift
  code=0
  "$@" > out 2> err || code=$?
  if [ "$code" != "$expected_code" ]; then
    echo "$*: expected exit code $expected_code, but got $code: $(cat err)"
    exit 1
  fi
}

expect_text() {
  grep -qF -- "$2" "$1" || { echo "expected '$2' in $1, but got: $(cat "$1")"; exit 1; }
}

printf 'lamp,latitude,longitude,watts,schedule\npole,90,0,100,\n' > lamps.csv
printf 'from,offset\n2026-01-01,+00:00\n2026-10-25T01:00Z,-01:00\n2027-01-01,unknown\n' > zone.csv
set -- --zone zone.csv --from 2026-10-25 --to 2026-10-25 --angle 6

expect_exit 0 "$PROGRAM" --lamps lamps.csv "$@"
expect_text out 'pole,2026-10-25,,,25.0000,2.500000,25-hour day and dark all day'

expect_exit 2 "$PROGRAM" --lamps missing.csv "$@"
expect_text err 'no such file or folder'

if [ -w /dev/full ]; then
  expect_exit 3 sh -c '"$@" > /dev/full' sh "$PROGRAM" --lamps lamps.csv "$@"
  expect_text err 'the output is incomplete'
fi

expect_exit 0 "$PROGRAM" --help
expect_text out usage
