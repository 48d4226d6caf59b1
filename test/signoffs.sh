#!/bin/sh
# Runs 40 sign-offs at once, with real locks, beside a job that has to be fulfilled with no mark.
set -eu
. "$(dirname "$0")/common.sh"

mkdir plant orders
echo 'x = 1' > plant/job.ini
seq 40 | sed 's/.*/key& = 1/' > plant/stray.ini
start
sed -i 's/= 1/= 2/' plant/stray.ini
printed '^unapproved' 40

file_order B 2 10 '{"file": "job.ini", "setting": "x", "max": 2}'
opened B
sleep 1
signers=
for number in $(seq 40); do
  "$PROGRAM" accept --state state --by lead --reason seen $number > /dev/null &
  signers="$signers $!"
done
sed -i 's/1/2/' plant/job.ini
for signer in $signers; do wait $signer || die "a sign-off exited with $?"; done
printed '^B .*: fulfilled$'

kill -KILL $watcher
wait $watcher || true
"$PROGRAM" reject --state state --by lead --reason 'too high' 5 > /dev/null
start
stop
test "$("$PROGRAM" outstanding state | head -n 1)" = 'Outstanding: 1' || die "it isn't just one"
test "$("$PROGRAM" report state | grep -c '^    #')" = 41 || die "a sign-off was lost"
logged_nothing
