#!/bin/sh
# Follows four overlapping orders on the real clock, three of them through a kill and a restart.
set -eu
. "$(dirname "$0")/common.sh"

mkdir plant orders
for name in a b c d e; do printf '[loop]\nx = 1\ny = 1\n' > plant/$name.ini; done
x_in() { echo "{\"file\": \"$1.ini\", \"setting\": \"loop/x\", \"min\": 2, \"max\": 5}"; }
start

file_order whole -60 15 "$(x_in a), $(x_in b)"
file_order half -60 15 "$(x_in b), $(x_in c)"
file_order extra -60 15 "$(x_in d)"
"$PROGRAM" check orders/whole.json | grep -q 'names 2 settings' || die "check said something else"
sed -i 's/x = 1/x = 2/' plant/a.ini plant/b.ini plant/d.ini
sed -i 's/y = 1/y = 9/' plant/d.ini
printed '^covered by half, whole: b.ini loop/x 1 -> 2'
printed '^unapproved: d.ini loop/y 1 -> 9'

kill -KILL $watcher
wait $watcher || true
sed -i 's/y = 9/y = 1/' plant/d.ini
sleep 1
start
printed '^unapproved: d.ini loop/y 9 -> 1 between'

# Only an order that was watched throughout is fulfilled with no mark.
file_order later 2 12 "$(x_in e)"
sleep 4
sed -i 's/x = 1/x = 2/' plant/e.ini

printed '^later .*: fulfilled$'
printed '^whole .*: fulfilled (uncertain)$'
printed '^half .*: partial (uncertain)$'
printed '^extra .*: exceeded$'
stop
"$PROGRAM" report state extra | grep -q 'unapproved: d.ini loop/y 1 -> 9 .*; put back between' ||
  die "the report doesn't say that the value was put back"
logged_nothing
