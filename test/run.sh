#!/bin/sh
# Tests the output and exit codes of the built program, $PROGRAM. It runs in an empty folder.
set -eu

# Runs a command, saves what it prints in the files out and err, and checks its exit code.
expect_exit() {
  expected_code=$1
  shift
  code=0
  "$@" > out 2> err || code=$?
  if [ "$code" != "$expected_code" ]; then
    echo "$*: expected exit code $expected_code, but got $code: $(cat err)"
    exit 1
  fi
}

expect_text() {
  grep -qF -- "$2" "$1" || { echo "expected '$2' in $1, but got: $(cat "$1")"; exit 1; }
}

printf 'tag,serial,site,status\nA,S1,Leeds,active\n' > register.csv
printf 'time,site,serial\n2027-01-04,Leeds,S1\n2027-01-05,Leeds,\n' > scans.csv

expect_exit 0 "$PROGRAM" register.csv scans.csv
expect_text out '1 in order'

expect_exit 1 "$PROGRAM" register.csv scans.csv --from 2027-01-05
expect_text out 'A: registered at Leeds, but no scan in the period found it'

expect_exit 2 "$PROGRAM" register.csv missing
expect_text err 'no such file or folder'

expect_exit 0 sh -c 'cat scans.csv | "$0" register.csv /dev/stdin' "$PROGRAM"
expect_text out '1 in order'

ln -s register.csv link.csv
expect_exit 2 "$PROGRAM" register.csv scans.csv link.csv
expect_text err 'this is the register'

printf 'time,site,serial\n2027-01-05,Leeds,S1\n' > check-ins.csv
expect_exit 0 "$PROGRAM" register.csv scans.csv --check-ins check-ins.csv --from 2027-01-05
expect_text out '1 in order'

ln -s check-ins.csv other-name.csv
expect_exit 2 "$PROGRAM" register.csv scans.csv other-name.csv --check-ins check-ins.csv
expect_text err 'both as a scan and as check-ins'

if [ -w /dev/full ]; then
  expect_exit 3 sh -c '"$0" register.csv scans.csv > /dev/full' "$PROGRAM"
  expect_text err 'the report is incomplete'
fi

expect_exit 0 "$PROGRAM" --help
expect_text out usage
