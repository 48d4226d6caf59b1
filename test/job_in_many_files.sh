#!/bin/sh
# Changes a setting in each of 10,000 files, under an order that names 40,000. The watcher sees
# nothing else while it judges them, so that mustn't take long.
set -eu
. "$(dirname "$0")/common.sh"

mkdir orders
write_tree 1 1
rules=$(for setting in x y1 y2 y3; do
  tree_files | sed "s|.*|{\"file\": \"&\", \"setting\": \"$setting\", \"max\": 2}|"
done | paste -sd ,)
file_order A -60 600 "$rules"
start
printed '^A .*: filed'
write_tree 2 1
printed '^covered by A' 10000 20
stop
test "$("$PROGRAM" report state A | grep -c '^  done: ')" = 10000 || die "it wasn't all done"
logged_nothing
