#!/bin/sh
# Sets the alarm to 99 and back in a stall across an order's close, behind more events than one
# read returns. They're from 1,500 other files, and then from an ignored log. With no such
# saves, the crowd alone marks nothing.
set -eu
. "$(dirname "$0")/common.sh"

mkdir plant orders
ahu 20 30 > plant/ahu.ini
write_units 0 1499 1 1
start --ignore '*.log'

touches() { touch plant/u*.ini; }
log() { for n in $(seq 3000); do echo "$n" >> plant/trend.log; done; }
setpoint=18

# stall ID CROWD [ALARM]: does that order's job, and stalls at its close.
stall() {
  file_order $1 2 9 "$(setpoint_in ahu.ini)"
  closes=$(closing $1)
  opened $1
  sleep 1
  setpoint=$((setpoint + 1))
  ahu $setpoint 30 > plant/ahu.ini
  printed "^covered by $1"
  sleep_until $((closes - 3))
  kill -STOP $watcher
  $2
  if [ $# = 3 ]; then
    ahu $setpoint $3 > plant/ahu.ini
    sleep 2
    ahu $setpoint 30 > plant/ahu.ini
  fi

  sleep_until $closes.5
  kill -CONT $watcher
  printed "^$1 .*: fulfilled"
}

for crowd in touches log; do
  stall $crowd $crowd 99
  grep -A 2 "^$crowd .*: fulfilled (uncertain)$" out | grep -q '^  out of view: ahu.ini ' ||
    die "the stall with the $crowd left no mark"
done

stall clean touches
grep -q '^clean .*: fulfilled$' out || die "other files' events marked a job"
stop
logged_nothing
