#!/bin/sh
# Does a job beside a disk image of 20 GB, which mustn't slow the watcher or hide anything else.
set -eu
. "$(dirname "$0")/common.sh"

mkdir plant orders
ahu 20 30 > plant/ahu.ini
echo '{"speed": 50}' > plant/fan.json
truncate -s 20G plant/disk.img
touch -d 2020-01-02T03:04:05.5Z plant/disk.img

# quickly COMMAND: fails unless it takes under 2 seconds.
quickly() {
  began=$(date +%s%3N)
  "$1"
  test $(($(date +%s%3N) - began)) -lt 2000 || die "$1 took 2 seconds or more"
}

quickly start
setpoint=$(setpoint_in ahu.ini)
file_order A 3 9 "$setpoint"
file_order C 3 9 "$setpoint"', {"file": "disk.img", "setting": "[file]", "remove": true, "optional": true}'
opened A
echo '{"speed": 99}' > plant/fan.json
sleep 1
echo '{"speed": 50}' > plant/fan.json
sed -i 's/20/21/' plant/ahu.ini
printed '^A .*: fulfilled$' 1 20
printed '^C .*: fulfilled (uncertain)$' 1 20
"$PROGRAM" report state C | grep -q '^  out of view: disk.img since ' || die "C doesn't list disk.img"

printf x >> plant/disk.img
printed '^unapproved: disk.img'
quickly stop

# The largest file that's still read.
truncate -s 268435456 plant/largest.img
start
printed '^unapproved: largest.img'
stop

modified=$(date -u -r plant/disk.img +%FT%T.%NZ)
uncovered > found
diff - found <<END
unapproved: disk.img [file] "21474836480 bytes, modified 2020-01-02T03:04:05.500000000Z" -> "21474836481 bytes, modified $modified"
unapproved: fan.json speed 50 -> 99
unapproved: fan.json speed 99 -> 50
unapproved: largest.img [file] (none) -> "sha256:a6d72ac7690f53be6ae46ba88506bd97302a093f7108472bd9efc3cefda06484"
END
logged_nothing
