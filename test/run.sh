#!/bin/sh
# Tests the output and exit codes of the built program, $PROGRAM. It runs in an empty folder.
set -eu

# Runs a command, saves what it prints in the files out and err, and checks its exit code.
expect_exit() {
  expected_code=$1
  shift
  code=0
  "$@" > out 2> err || code=$?
  if [ "$code" != "$expected_code" ]; then
    echo "$*: expected exit code $expected_code, but got $code: $(cat err)"
    exit 1
  fi
}

expect_text() {
  grep -qF -- "$2" "$1" || { echo "expected '$2' in $1, but got: $(cat "$1")"; exit 1; }
}

morning=$(dirname "$0")/../examples/morning

expect_exit 0 "$PROGRAM" run "$morning"
expect_text out '8 flights: 1 on time, 7 late. Total delay: 170 min.'
expect_text out 'NW209      32'
expect_text out 'NW431      17     12  late arrival of NW101'
if grep "fuel can't overlap board on the ATR72" out; then
  echo "that pair held up no flight"
  exit 1
fi

# README.md shows all that this prints.
sed -n '/^    Flight  Aircraft/,/Total delay/p' "$(dirname "$0")/../README.md" | sed 's/^    //' | diff - out

expect_exit 0 "$PROGRAM" timeline "$morning" NW205 Truck1
expect_text out '07:47-08:05  NW205 fuel at A2'

expect_exit 0 "$PROGRAM" explain "$morning" NW205
expect_text out 'because NW101 arrived at 06:55, not 06:30'

expect_exit 0 "$PROGRAM" compare "$morning" --add 'fuel truck'
expect_text out '133 min less delay'

returns=$(dirname "$0")/../examples/returns

expect_exit 0 "$PROGRAM" explain "$returns" RG105
expect_text out 'because RG103 waited for its aircraft, which left as RG101 at 06:45'

expect_exit 0 "$PROGRAM" compare "$returns" --add 'fuel truck'
expect_text out '35 min less delay'

slots=$(dirname "$0")/../examples/slots

expect_exit 0 "$PROGRAM" explain "$slots" RG310
expect_text out '10 min: departure slot of RG101'
expect_text out "because RG101 couldn't leave before its slot at 06:50"

expect_exit 1 "$PROGRAM" run "$morning" --remove Truck1
expect_text out 'NW101 never departs'

expect_exit 2 "$PROGRAM" run missing
expect_text err 'no such file or folder'

expect_exit 0 "$PROGRAM" --help
expect_text out usage
