#!/bin/sh
# Brings two saves in from outside the tree while the watcher is frozen, the first of them
# unapproved. Linux reports two such renames as one.
set -eu
. "$(dirname "$0")/common.sh"

mkdir plant orders
ahu 20 30 > plant/moved.ini
ahu 20 30 > plant/linked.ini
start
file_order moved 2 14 "$(setpoint_in moved.ini)"
file_order linked 2 14 "$(setpoint_in linked.ini)"
opened moved
opened linked
sleep 1
ahu 21 30 > plant/linked.ini
printed '^covered by linked'

move_in() { ahu 21 "$1" > staged; mv staged plant/moved.ini; }
link_in() { ahu 21 "$1" > staged; rm plant/linked.ini; ln staged plant/linked.ini; rm staged; }
kill -STOP $watcher
link_in 99
move_in 99
sleep 2
move_in 30
link_in 30
kill -CONT $watcher

printed '^\(moved\|linked\) .*: fulfilled' 2
stop
for way in moved linked; do
  grep -q "^$way .*: fulfilled (uncertain)$" out || die "$way wasn't marked"
  grep -q "^  out of view: $way.ini " out || die "$way.ini wasn't out of view"
done
logged_nothing
