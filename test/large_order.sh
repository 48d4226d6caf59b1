#!/bin/sh
# Changes a setting in each of 10,000 files, under an order that names 40,000. The watcher sees
# nothing else while it judges them, so that mustn't take long.
set -eu
. "$(dirname "$0")/common.sh"

mkdir orders
for line in $(seq 100); do mkdir -p plant/line$line; done
write_all() {
  awk -v x="$1" 'BEGIN {
    for (line = 1; line <= 100; line++) for (unit = 1; unit <= 100; unit++) {
      file = "plant/line" line "/unit" unit ".ini"
      print "x0 = " x > file
      close(file)
    }
  }'
}

write_all 1
file_order A -60 600 "$(awk 'BEGIN {
  for (key = 0; key < 4; key++) for (line = 1; line <= 100; line++) for (unit = 1; unit <= 100; unit++)
    printf "%s{\"file\": \"line%d/unit%d.ini\", \"setting\": \"x%d\", \"max\": 2}",
      count++ ? "," : "", line, unit, key
}')"
start
printed '^A .*: filed'
write_all 2
printed '^covered by A' 10000 20
stop
test "$("$PROGRAM" report state A | grep -c '^  done: ')" = 10000 || die "it wasn't all done"
logged_nothing
