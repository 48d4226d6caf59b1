#!/bin/sh
# Does a job beside 10,000 ignored logs, one of which keeps growing, and then follows them all.
set -eu
. "$(dirname "$0")/common.sh"

mkdir -p plant/logs orders
ahu 20 30 > plant/ahu.ini
seq -f 'plant/logs/%.0f.log' 10000 | write_files 1 1
latin1=$(printf 'k\374hl')
start --ignore '*.log' --ignore '*.bak' --ignore "$latin1*"
test "$(head -n 2 out | tr '\n' ' ')" = 'ignoring "*.log" ignoring "*.bak" ' || die "it began with something else"
printed '^baseline .*: 2 values'
began=$(sed -n 's/^baseline at \(.*\): .*/\1/p' out)

(for n in $(seq 60); do echo "$n"; sleep 0.1; done) >> plant/logs/1.log &
logger=$!
file_order A 2 12 "$(setpoint_in ahu.ini)"
opened A
sleep 2
cp plant/ahu.ini plant/ahu.ini.bak
echo 1 > "plant/$latin1.txt"
sed 's/20/21/' plant/ahu.ini > plant/new.bak
mv plant/new.bak plant/ahu.ini
sleep 2
rm plant/ahu.ini.bak "plant/$latin1.txt"
wait $logger
printed '^A .*: fulfilled$'
stop
test -z "$(uncovered)" || die "an ignored file brought a change"

start
printed "^unapproved: logs/.* (none) -> .* between $began and " 10000
stop
test "$(uncovered | wc -l)" = 10000 || die "something else was recorded"
logged_nothing
