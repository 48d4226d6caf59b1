#!/bin/sh
# Follows an INI file of nearly 16 MB, the largest that's split, with Latin-1 on every line.
set -eu
. "$(dirname "$0")/common.sh"

mkdir plant orders
# save DEGREE SETPOINT: DEGREE is the sign's bytes.
save() {
  LC_ALL=C awk -v degree="$1" -v setpoint="$2" 'BEGIN {
    print "; in " degree "C\n[cooling]\nsetpoint = " setpoint " ; " degree "C"
    for (key = 100000; key < 699999; key++) print "unit" key " = " degree "C at inlet"
  }' > next
  mv next plant/ahu.ini
}

save '\260' 20
start
printed '^baseline .*: 600,\?000 values'
file_order A -60 600 "$(setpoint_in ahu.ini)"
save '\260' 21
printed '^covered by A: ahu.ini cooling/setpoint 20 -> 21'

# Every line changes its encoding, and just one its value.
save '\302\260' 22
printed '^covered by A: ahu.ini cooling/setpoint 21 -> 22'
stop
test -z "$(uncovered)" || die "something else was recorded"
logged_nothing
