# Helpers for the scripts, which test the built program, $PROGRAM, in an empty folder.

watcher=
trap 'test -z "$watcher" || kill -KILL $watcher 2> /dev/null || true' EXIT

die() { echo "$*"; tail -n 40 out err; exit 1; }

logged_nothing() { test ! -s err || die "the watcher logged a problem"; }

# printed PATTERN [COUNT [SECONDS]]: waits, up to a minute unless told, until the watcher has printed
# that many such lines.
printed() {
  for _ in $(seq $((${3:-60} * 20))); do
    if [ "$(grep -c -- "$1" out)" -ge "${2:-1}" ]; then return; fi
    sleep 0.05
  done
  die "never printed: $1"
}

# Starts the watcher with any further options, and waits until it's watching.
start() {
  : > out
  "$PROGRAM" watch --settings plant --orders orders --state state "$@" >> out 2>> err &
  watcher=$!
  printed '^baseline\|^not watched'
}

stop() {
  kill -TERM $watcher
  wait $watcher || die "the watcher exited with $?"
  watcher=
}

# Prints the changes that no order covers, sorted and without their times.
uncovered() {
  "$PROGRAM" report state | sed -n '/^Changes that/,$s/^  //p' | sed -E 's/ (at|between) [0-9]{4}-.*//' | LC_ALL=C sort
}

# file_order ID OPENS CLOSES CHANGES: the times are seconds from now.
file_order() {
  cat > "orders/$1.json" <<END
{"technician": "Ann", "opens": "$(date -u -d "$2 seconds" +%FT%TZ)",
 "closes": "$(date -u -d "$3 seconds" +%FT%TZ)", "changes": [$4]}
END
}

# opened ID: waits until the watcher has seen that order's window open.
opened() {
  for _ in $(seq 1200); do
    if grep -q "^{\"opened\":\"$1\"}" state/journal.jsonl; then return; fi
    sleep 0.05
  done
  die "$1 never opened"
}

# ahu SETPOINT ALARM: prints ahu.ini.
ahu() { printf '[cooling]\nsetpoint = %s\nalarm = %s\n' "$1" "$2"; }

# setpoint_in FILE: prints an order's rule for that file's setpoint.
setpoint_in() { echo "{\"file\": \"$1\", \"setting\": \"cooling/setpoint\", \"min\": 18, \"max\": 22}"; }

# sleep_until SECONDS: that's since 1970, and may have a fraction.
sleep_until() { sleep "$(awk -v at="$1" -v now="$(date +%s.%N)" 'BEGIN { print (at > now ? at - now : 0) }')"; }

# closing ID: prints when that order closes, in seconds since 1970.
closing() { date -u -d "$(sed -n 's/.*"closes": "\([^"]*\)".*/\1/p' "orders/$1.json")" +%s; }

# write_files X VALUES: writes each file that's named on standard input, with x and enough other
# settings to make that many values.
write_files() {
  awk -v x="$1" -v values="$2" '{
    print "x = " x > $0
    for (key = 1; key < values; key++) print "limit" key " = " key > $0
    close($0)
  }'
}

# write_units FIRST LAST X VALUES: writes plant/u0.ini and so on, with those numbers.
write_units() { seq -f 'plant/u%.0f.ini' "$1" "$2" | write_files "$3" "$4"; }

# tree_files: prints the names of 10,000 files in 100 folders, from line1/unit1.ini on.
tree_files() { seq 0 9999 | awk '{ print "line" int($1 / 100) + 1 "/unit" $1 % 100 + 1 ".ini" }'; }

# write_tree X VALUES: writes those files in plant/.
write_tree() {
  mkdir -p $(seq -f 'plant/line%.0f' 100)
  tree_files | sed 's|^|plant/|' | write_files "$1" "$2"
}

# file_units COUNT OPENS CLOSES: files WO-0000 for u0.ini, and so on. The times are seconds since
# 1970.
file_units() {
  awk -v count="$1" -v opens="$(date -u -d "@$2" +%FT%TZ)" -v closes="$(date -u -d "@$3" +%FT%TZ)" 'BEGIN {
    for (n = 0; n < count; n++) {
      file = sprintf("orders/WO-%04d.json", n)
      printf "{\"technician\": \"Ann\", \"opens\": \"%s\", \"closes\": \"%s\", \"changes\": " \
        "[{\"file\": \"u%d.ini\", \"setting\": \"x\", \"min\": 2, \"max\": 3}]}", opens, closes, n > file
      close(file)
    }
  }'
}

# alarm_is_caught AT: sets the alarm to 99 at that time for 10 seconds, which has to exceed order A.
alarm_is_caught() {
  sleep_until $1
  ahu 21 99 > plant/ahu.ini
  sleep 10
  ahu 21 30 > plant/ahu.ini
  printed '^A .*: exceeded$' 1 30
  test "$("$PROGRAM" report state A | grep -c '^  unapproved: ahu.ini cooling/alarm')" = 2 ||
    die "a change to the alarm was lost"
}
