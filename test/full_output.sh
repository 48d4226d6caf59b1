#!/bin/sh
# Sends a report and a sign-off's answer to a device that's full. Each exits with 101, and the
# sign-off is recorded all the same.
set -eu
. "$(dirname "$0")/common.sh"

mkdir plant orders
ahu 20 30 > plant/ahu.ini
start
ahu 20 45 > plant/ahu.ini
printed '^unapproved: ahu.ini cooling/alarm 30 -> 45 '

# loses_output ARGUMENTS...
loses_output() {
  code=0
  "$PROGRAM" "$@" > /dev/full 2> /dev/null || code=$?
  test $code = 101 || die "$1 exited with $code"
}

loses_output report state
loses_output accept --state state --by lead --reason ok 1
test "$("$PROGRAM" outstanding state | head -n 1)" = 'Outstanding: 0' || die "the sign-off was lost"
stop
logged_nothing
