#!/bin/sh
# Changes 10,000 files of 30 values while the watcher is frozen. That overflows inotify's queue at
# its usual size, and each change still has to be recorded once.
set -eu
. "$(dirname "$0")/common.sh"

mkdir orders
for line in $(seq 100); do mkdir -p plant/line$line; done
write_all() {
  awk -v x="$1" 'BEGIN {
    for (line = 1; line <= 100; line++) for (unit = 1; unit <= 100; unit++) {
      file = "plant/line" line "/unit" unit ".ini"
      print "x = " x > file
      for (key = 1; key < 30; key++) print "limit" key " = " key > file
      close(file)
    }
  }'
}

write_all 1
start
printed '^baseline .*: 300,\?000 values'
kill -STOP $watcher
write_all 2
kill -CONT $watcher
printed 'x 1 -> 2' 10000

# The same again, while it's running.
write_all 3
printed 'x 2 -> 3' 10000
stop
test "$(uncovered | wc -l)" = 20000 || die "something else was recorded"
logged_nothing
