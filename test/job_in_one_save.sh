#!/bin/sh
# Does all 40,000 settings of an order in one save. Neither that nor its close may stall the watcher
# for long enough to mark it, or a small order beside it.
set -eu
. "$(dirname "$0")/common.sh"

mkdir plant orders
ahu 20 30 > plant/ahu.ini
save_all() { seq 40000 | sed "s/.*/key& = $1/" > plant/big.ini; }
save_all 1
start

file_order D 3 13 "$(seq 40000 | sed 's/.*/{"file": "big.ini", "setting": "key&", "min": 2, "max": 3}/' | paste -sd ,)"
file_order A 2 33 "$(setpoint_in ahu.ini)"
opened D
sleep 1
save_all 2
sed -i 's/20/21/' plant/ahu.ini
printed '^[AD] .*: \(fulfilled\|partial\|exceeded\)' 2
stop
test "$(grep -c '^[AD] .*: fulfilled$' out)" = 2 || die "$(grep '^[AD] \|^not watched' out)"
logged_nothing
