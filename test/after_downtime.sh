#!/bin/sh
# Closes 1,000 orders whose work was done in downtime, just before an alarm goes to 99. Each of the
# changes crosses an edge of all of them.
set -eu
. "$(dirname "$0")/common.sh"

mkdir plant orders
ahu 20 30 > plant/ahu.ini
write_units 0 999 1 1
opens=$(($(date +%s) + 8))
file_units 1000 $opens $((opens + 12))
start
printed '^WO-.*: filed' 1000
stop
sleep_until $opens.2
write_units 0 999 2 1
start
printed '^maybe covered' 1000
file_order A 2 $((opens + 30 - $(date +%s))) "$(setpoint_in ahu.ini)"
opened A
sleep 1
ahu 21 30 > plant/ahu.ini
alarm_is_caught $((opens + 15))
stop

test "$(wc -c < out)" -lt 30000000 || die "it printed $(wc -c < out) bytes"
test "$(grep -c '^WO-.*: partial (uncertain)$' out)" = 1000 || die "an order had another verdict"
edges='(uncertain: crosses an edge of WO-0000, WO-0001, WO-0002, WO-0003, WO-0004 and 995 more)'
test "$(grep -c "x 1 -> 2 .* $edges$" out)" = 102000 || die "a change was printed another way"
test "$(grep -c '^  and 899 more elsewhere$' out)" = 1000 || die "the rest weren't counted"
test "$("$PROGRAM" report state WO-0001 | grep -c '^  elsewhere, ')" = 999 || die "the report is short"
logged_nothing
