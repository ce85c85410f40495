#!/bin/sh
# Tests the output and exit codes of the built program, $PROGRAM. It runs in an empty folder.
set -e
set -u

# Runs a command, saves what it prints in the files out and err, and checks its exit code.
expect_exit() {
  expected_code=$1
  shift
  code=0
  "$@" > out 2> err || code=$?
  if [ "$code" != "$expected_code" ]; then
    echo "$*: expected exit code $expected_code, but got $code: $(cat err)"
    exit 1
  fi
}

expect_text() {
  grep -qF -- "$2" "$1" || { echo "expected '$2' in $1, but got: $(cat "$1")"; exit 1; }
}

check() {
  "$PROGRAM" --medicines m.csv --treatments t.csv --stays s.csv --batches b.csv --houses h.csv
}

printf 'medicine,withdrawal_days\nWormer,7\n' > m.csv
printf 'house\nNorth\nSouth\n' > h.csv
printf 'flock,medicine,first_dose,last_dose\nReds,Wormer,2026-03-02,2026-03-03\n' > t.csv
printf 'flock,house,moved_in,moved_out\nReds,North,2026-01-01,2026-03-05\nReds,South,2026-03-05,\n' > s.csv
printf 'house,collected,laid_from\nSouth,2026-03-12,\n' > b.csv
expect_exit 0 check
expect_text out 'cleared   2026-03-12  South'

echo 'South,2026-03-11,' >> b.csv
expect_exit 1 check
expect_text out 'REJECTED  2026-03-11  South'
expect_text out 'flock Reds was in this house while restricted by Wormer'

# These zones are 25 hours apart, so Kiritimati's date is always still to come in Pago Pago.
if [ -f /usr/share/zoneinfo/Pacific/Kiritimati ]; then
  printf 'house,collected,laid_from\nSouth,%s,\n' "$(TZ=Pacific/Kiritimati date +%F)" > b.csv
  export TZ=Pacific/Pago_Pago
  expect_exit 1 check
  expect_text out 'the collection date is after today'
  export TZ=Pacific/Kiritimati
  expect_exit 0 check
fi

printf 'Reds,Worm\351r,2026-03-02,\n' >> t.csv
expect_exit 2 check
expect_text err 'UTF-8'
test ! -s out

expect_exit 0 "$PROGRAM" --help
expect_text out withdrawal_days
expect_text out 'The treatments may also have a withdrawal_days column'
expect_text out 'A misspelled withdrawal_days heading is ignored'
expect_text out --houses
expect_text out from_flock,to_flock,date,birds
