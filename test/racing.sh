#!/bin/sh
# Three technicians save as fast as they can, each in a different way. The watcher may skip a value
# that's gone before it can be read, but mustn't record a state from the middle of a save.
set -eu
. "$(dirname "$0")/common.sh"

mkdir plant orders
settings() { printf 'x = %s' "$1"; printf '7\n'; printf 'kept = 0\n'; }
for name in in_place renamed aside; do settings 1 > plant/$name.ini; done
start

in_place() { settings "$1" > plant/in_place.ini; }
renamed() { sed -i "s/x = .*/x = ${1}7/" plant/renamed.ini; }
aside() { mv plant/aside.ini plant/aside.ini~; settings "$1" > plant/aside.ini; }
savers=
for way in in_place renamed aside; do
  (for count in $(seq 2 1000); do $way "$count"; done) &
  savers="$savers $!"
done

wait $savers
printed '> 10007 ' 3
stop

# Each file's changes form one chain of whole values.
sed 1d out | grep -v '^not watched' | awk '
  $3 != "x" || $4 != ($2 in last ? last[$2] : 17) || $6 !~ /^[0-9]+7$/ || $6 <= $4 { print; bad = 1 }
  { last[$2] = $6 }
  END { exit bad }'
logged_nothing
