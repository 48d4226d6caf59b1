#!/bin/sh
# Does a job by a rename, after a stall and beside an ignored log that's written with no pause. The
# watcher never finds its queue empty, and still has to catch up and close the order.
set -eu
. "$(dirname "$0")/common.sh"

mkdir plant orders
ahu 20 30 > plant/ahu.ini
start --ignore '*.log'
file_order A 2 10 "$(setpoint_in ahu.ini)"
timeout 14 sh -c 'while :; do echo; done' > plant/trend.log &
logger=$!
opened A
kill -STOP $watcher
sleep 1.5
kill -CONT $watcher
sleep 2
ahu 21 30 > staged
mv staged plant/ahu.ini
printed '^A .*: fulfilled'
kill $logger || die "the order waited for the log to pause"
stop
grep -q '^A .*: fulfilled$' out || die "the log marked the job"
logged_nothing
