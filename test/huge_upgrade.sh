#!/bin/sh
# Starts on an earlier version's record, which knows files of over 256 MB by their checksums.
set -eu
. "$(dirname "$0")/common.sh"

mkdir plant orders state
size=268435457
truncate -s $size plant/same.img plant/same.ini plant/edited.img plant/same.log
: > plant/small.img
checksum() { echo "sha256:$(sha256sum < "$1" | cut -d ' ' -f 1)"; }
large=$(checksum plant/same.img)
small=$(checksum plant/small.img)
known() { echo "\"$1\":{\"[file]\":{\"text\":\"$2\"}}"; }
files="$(known same.img $large),$(known same.ini $large),$(known edited.img $large),$(known small.img $small)"
files="$files,$(known same.log $large)"
then=$(date -u -d '10 seconds ago' +%FT%T.000Z)
printf '%s\n' "{\"baseline\":{\"at\":\"$then\",\"files\":{$files}}}" "{\"reads_cr\":\"$then\"}" > state/journal.jsonl
printf '{"size":%s,"checksum":"%s","checked_until":"%s"}' "$(wc -c < state/journal.jsonl)" \
  "$(checksum state/journal.jsonl | cut -d : -f 2)" "$then" > state/checkpoint.json

# has_read COUNT: the watcher has read that many large files.
has_read() {
  bytes=$(sed -n 's/^rchar: //p' /proc/$watcher/io)
  test $((bytes / size)) = "$1" || die "it read $bytes bytes"
}

printf x 1<> plant/edited.img
start --ignore '*.log'
printed '^unapproved: edited.img'
has_read 3
file_order A 2 3 '{"file": "same.img", "setting": "[file]", "remove": true}'
printed '^  out of view: same.img since '
has_read 3
stop

# After that first start, a file that was known by its checksum isn't read if it has become large.
truncate -s $size plant/small.img
touch plant/same.img
start --ignore '*.log'
printed '^unapproved: ' 2
has_read 0
stop

# A file that was ignored at the upgrade is read once it's followed, and not again.
for reads in 1 0; do
  start
  file_order "B$reads" 1 2 '{"file": "same.log", "setting": "[file]", "remove": true}'
  printed '^  out of view: same.log since '
  has_read $reads
  stop
done

uncovered | sed -E 's/modified [^"]*/modified then/g' > found
diff - found <<END
unapproved: edited.img [file] "$large" -> "$size bytes, modified then"
unapproved: same.img [file] "$size bytes, modified then" -> "$size bytes, modified then"
unapproved: small.img [file] "$small" -> "$size bytes, modified then"
END
logged_nothing
