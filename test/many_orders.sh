#!/bin/sh
# Closes 1,000 orders at once, in a tree of 10,000 files. There are 9,100 unapproved changes in
# their window, which mustn't hold the watcher up or fill its memory. Then signs them off.
set -eu
. "$(dirname "$0")/common.sh"

mkdir plant orders
write_units 0 9999 1 30
start
opens=$(($(date +%s) + 5))
file_units 1000 $opens $((opens + 25))
opened WO-0999
write_units 0 799 2 30

# All at once, these would overflow inotify's queue, and lost events mark verdicts.
for last in $(seq 2199 1300 9999); do
  write_units $((last - 1299)) $last 9 30
  printed '^unapproved' $((last - 899))
done

printed '^WO-0999 .*: exceeded$'
write_units 9999 9999 8 30
printed '^unapproved: u9999.ini x 9 -> 8 '
! sed -n '/: fulfilled$/,$p' out | grep '^not watched' || die "closing held the watcher up"
test "$(grep -c '^  and 9000 more elsewhere$' out)" = 900 || die "the rest weren't counted"
peak=$(awk '/^VmHWM/ { print $2 }' /proc/$watcher/status)
stop
verdicts=$(grep '^WO-' out | sed 's/.*: //' | sort | uniq -c | awk '{ $1 = $1; print }' | paste -sd ,)
test "$verdicts" = '100 exceeded,1000 filed,800 fulfilled,100 partial' || die "orders: $verdicts"
test $((peak * 1024)) -lt 150000000 || die "the watcher's peak memory was $peak KB"
logged_nothing

# answers CODE LINE ARGUMENTS...: a command has to exit so within 2 seconds, with that first line.
answers() {
  expected="$1 $2"
  shift 2
  code=0
  timeout 2 "$PROGRAM" "$@" > answer || code=$?
  test "$code $(head -n 1 answer)" = "$expected" || die "$1 gave $code: $(head -n 1 answer)"
}

# The watcher's output goes first, so that the sign-off's syncs don't wait for it to be written.
: > out
answers 3 'Outstanding: 9101' outstanding state
answers 0 'Accepted 9101 changes' accept --state state --by lead --reason seen 1-9901
answers 0 'Outstanding: 0' outstanding state
