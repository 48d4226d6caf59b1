#!/bin/sh
# Sends both of the watcher's outputs to a reader that ends after the first line.
set -eu
. "$(dirname "$0")/common.sh"

mkdir plant orders
save() { printf '[cooling]\nsetpoint = %s\nalarm = %s\n' "$1" "$2" > plant/ahu.ini; }
save 20 30
: > err
mkfifo pipe
"$PROGRAM" watch --settings plant --orders orders --state state > pipe 2>&1 &
watcher=$!
head -n 1 < pipe > out

echo 'This is logged as malformed.' > orders/B.json
file_order A -1 8 '{"file": "ahu.ini", "setting": "cooling/setpoint", "min": 18, "max": 22}'
sleep 2
save 21 30
sleep 0.5
save 21 99
sleep 1
save 21 30
for _ in $(seq 60); do
  "$PROGRAM" report state > out
  if grep -q '^A .*: exceeded$' out; then break; fi
  sleep 0.25
done

grep -q '^A .*: exceeded$' out || die "the order never closed"
stop
uncovered > found
diff - found <<'END'
unapproved: ahu.ini cooling/alarm 30 -> 99
unapproved: ahu.ini cooling/alarm 99 -> 30
END
