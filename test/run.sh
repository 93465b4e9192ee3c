#!/bin/sh
# Tests the output and exit codes of the built program, $PROGRAM. It runs in an empty folder.
set -eu

# Runs a command, saves what it prints in the files out and err, and checks its exit code.
expect_exit() {
  expected_code=$1
  shift
  code=0
  "$@" > out 2> err || code=$?
  if [ "$code" != "$expected_code" ]; then
    echo "$*: expected exit code $expected_code, but got $code: $(cat err)"
    exit 1
  fi
}

expect_text() {
  grep -qF -- "$2" "$1" || { echo "expected '$2' in $1, but got: $(cat "$1")"; exit 1; }
}

printf 'station\nWeld\n' > line.csv
printf 'shift,start,end\nDay,2027-01-04 06:00,2027-01-04 14:00\n' > shifts.csv
printf 'break,start,end\nLunch,2027-01-04 11:00,2027-01-04 11:30\n' > breaks.csv
printf 'product,start,end\n' > runs.csv
printf 'time,station,state\n2027-01-04 06:00,Weld,working\n2027-01-04 13:00,Weld,unlogged\n' > states.csv
expect_exit 0 "$PROGRAM" .
expect_text out 'Scheduled 450:00, of which 60:00 had no bottleneck.'

# Every write to /dev/full fails, as it would on a full disk.
expect_exit 3 sh -c '"$PROGRAM" . > /dev/full'
expect_text err 'output was lost'

echo '2027-01-04 13:30,Weld,asleep' >> states.csv
expect_exit 1 "$PROGRAM" .
expect_text err 'states.csv, line 4'

expect_exit 2 "$PROGRAM" missing
expect_text err 'no such file or folder'

expect_exit 0 "$PROGRAM" --help
expect_text out usage
