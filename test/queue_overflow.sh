#!/bin/sh
# Changes 10,000 files of 30 values while the watcher is frozen. That overflows inotify's queue at
# its usual size, and each change still has to be recorded once.
set -eu
. "$(dirname "$0")/common.sh"

mkdir orders
write_tree 1 30
start
printed '^baseline .*: 300,\?000 values'
kill -STOP $watcher
write_tree 2 30
kill -CONT $watcher
printed 'x 1 -> 2' 10000

# The same again, while it's running.
write_tree 3 30
printed 'x 2 -> 3' 10000
stop
test "$(uncovered | wc -l)" = 20000 || die "something else was recorded"
logged_nothing
