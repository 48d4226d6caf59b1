#!/bin/sh
# Closes 1,000 orders at once, in a tree of 10,000 files. There are 9,100 unapproved changes in
# their window, which mustn't hold the watcher up or fill its memory. Then signs them off.
set -eu
. "$(dirname "$0")/common.sh"

mkdir plant orders
# write_files FIRST LAST X
write_files() {
  awk -v first="$1" -v last="$2" -v x="$3" 'BEGIN {
    for (unit = first; unit <= last; unit++) {
      file = "plant/" unit ".ini"
      print "x = " x > file
      for (key = 1; key < 30; key++) print "limit" key " = " key > file
      close(file)
    }
  }'
}

write_files 1 10000 1
start
opens=$(date -u -d '5 seconds' +%FT%TZ)
closes=$(date -u -d '30 seconds' +%FT%TZ)
for unit in $(seq 1000); do
  echo "{\"technician\": \"Ann\", \"opens\": \"$opens\", \"closes\": \"$closes\", \"changes\":
    [{\"file\": \"$unit.ini\", \"setting\": \"x\", \"min\": 2, \"max\": 3}]}" > orders/W$unit.json
done

opened W1000
write_files 1 800 2

# All at once, these would overflow inotify's queue, and lost events mark verdicts.
for last in $(seq 2200 1300 10000); do
  write_files $((last - 1299)) $last 9
  printed '^unapproved' $((last - 900))
done

printed '^W999 .*: exceeded$'
write_files 10000 10000 8
printed '^unapproved: 10000.ini x 9 -> 8 '
! sed -n '/: fulfilled$/,$p' out | grep '^not watched' || die "closing held the watcher up"
test "$(grep -c '^  and 9000 more elsewhere$' out)" = 900 || die "the rest weren't counted"
peak=$(awk '/^VmHWM/ { print $2 }' /proc/$watcher/status)
stop
verdicts=$(grep '^W' out | sed 's/.*: //' | sort | uniq -c | awk '{ $1 = $1; print }' | paste -sd ,)
test "$verdicts" = '100 exceeded,1000 filed,800 fulfilled,100 partial' || die "orders: $verdicts"
test $((peak * 1024)) -lt 150000000 || die "the watcher's peak memory was $peak KB"
logged_nothing

# answers CODE LINE ARGUMENTS...: a command has to exit so within 2 seconds, with that first line.
answers() {
  expected="$1 $2"
  shift 2
  code=0
  timeout 2 "$PROGRAM" "$@" > answer || code=$?
  test "$code $(head -n 1 answer)" = "$expected" || die "$1 gave $code: $(head -n 1 answer)"
}

# The watcher's output goes first, so that the sign-off's syncs don't wait for it to be written.
: > out
answers 3 'Outstanding: 9101' outstanding state
answers 0 'Accepted 9101 changes' accept --state state --by lead --reason seen 1-9901
answers 0 'Outstanding: 0' outstanding state
