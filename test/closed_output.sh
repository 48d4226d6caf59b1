#!/bin/sh
# Sends both of the watcher's outputs to a reader that ends after the first line.
set -eu
. "$(dirname "$0")/common.sh"

mkdir plant orders
ahu 20 30 > plant/ahu.ini
: > err
mkfifo pipe
"$PROGRAM" watch --settings plant --orders orders --state state > pipe 2>&1 &
watcher=$!
head -n 1 < pipe > out

echo 'This is logged as malformed.' > orders/B.json
file_order A -1 8 "$(setpoint_in ahu.ini)"
sleep 2
ahu 21 30 > plant/ahu.ini
sleep 0.5
ahu 21 99 > plant/ahu.ini
sleep 1
ahu 21 30 > plant/ahu.ini
for _ in $(seq 60); do
  "$PROGRAM" report state > out
  if grep -q '^A .*: exceeded$' out; then break; fi
  sleep 0.25
done

grep -q '^A .*: exceeded$' out || die "the order never closed"
stop
uncovered > found
diff - found <<'END'
unapproved: ahu.ini cooling/alarm 30 -> 99
unapproved: ahu.ini cooling/alarm 99 -> 30
END
