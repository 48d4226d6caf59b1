#!/bin/sh
# Closes 1,000 orders together on a record of 600,000 old changes, just before an alarm goes to 99.
# Run it in an empty folder, with the built program's path in PROGRAM.
set -eu
. "$(dirname "$0")/../test/common.sh"

mkdir -p plant/before orders
ahu 20 30 > plant/ahu.ini
write_units 0 999 1 1
seq -f 'plant/before/%.0f.ini' 10000 | write_files 1 30
start
mv plant/before plant/after
printed '^unapproved' 600000
"$PROGRAM" accept --state state --by lead --reason renamed 1-600000 > /dev/null

opens=$(($(date +%s) + 5))
file_units 1000 $opens $((opens + 8))
file_order A 5 38 "$(setpoint_in ahu.ini)"
sleep_until $((opens + 3))
ahu 21 30 > plant/ahu.ini
alarm_is_caught $((opens + 11))
stop
test "$(grep -c '^WO-.*: partial$' out)" = 1000 || die "an order wasn't partial with no mark"
! "$PROGRAM" report state A | grep 'not watched' || die "the watcher was held up"
logged_nothing
