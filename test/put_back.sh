#!/bin/sh
# Changes values and puts them back while their files are waiting to be believed.
set -eu
. "$(dirname "$0")/common.sh"

mkdir plant orders
settings() { printf 'setpoint = %s\nalarm = 30\n' "$1"; }
settings 20 > plant/shared.ini
settings 20 > plant/own.ini
echo 1 > plant/firmware.bin
start

# A whole save, beside a program that keeps the file open.
exec 3>> plant/shared.ini
echo 'setpoint = 99' > plant/shared.ini
printed 'shared.ini alarm 30 -> (none)' 1 20
settings 20 > plant/shared.ini
printed 'shared.ini alarm (none) -> 30'
exec 3>&-

# A save by the program that keeps it open, and two new files that it removes.
exec 3> plant/own.ini 4> plant/override.conf 5> plant/.own.ini.Xq3fT1
echo 'setpoint = 99' >&3
echo 'alarm = 99' >&4
echo 'alarm = 99' >&5
sleep 10
rm plant/override.conf plant/.own.ini.Xq3fT1
settings 20 > plant/own.ini
printed 'own.ini alarm (none) -> 30'
printed 'override.conf alarm 99 -> (none)'
exec 3>&- 4>&- 5>&-

echo 2 > plant/firmware.bin
sleep 0.8
echo 1 > plant/firmware.bin
printed 'firmware.bin' 2
stop

uncovered | sed -E 's/(sha256:....)[0-9a-f]*/\1/g' > found
diff - found <<'END'
unapproved: firmware.bin [file] "sha256:4355" -> "sha256:53c2"
unapproved: firmware.bin [file] "sha256:53c2" -> "sha256:4355"
unapproved: override.conf alarm (none) -> 99
unapproved: override.conf alarm 99 -> (none)
unapproved: own.ini alarm (none) -> 30
unapproved: own.ini alarm 30 -> (none)
unapproved: own.ini setpoint 20 -> 99
unapproved: own.ini setpoint 99 -> 20
unapproved: shared.ini alarm (none) -> 30
unapproved: shared.ini alarm 30 -> (none)
unapproved: shared.ini setpoint 20 -> 99
unapproved: shared.ini setpoint 99 -> 20
END
logged_nothing
