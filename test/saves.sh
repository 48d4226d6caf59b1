#!/bin/sh
# Saves files in the ways that real tools do. Each save has to be recorded as just what it changed.
set -eu
. "$(dirname "$0")/common.sh"

mkdir -p release1/line orders
ln -s release1 plant
settings() { printf 'x = %s\nkept = 0\n' "$1"; }
settings 1 > plant/a.ini
settings 1 > plant/line/b.ini
start

# In place, and then by a temporary file that has a settings file's name.
settings 2 > plant/a.ini
printed 'x 1 -> 2'
settings 3 > plant/tmp123.ini
mv plant/tmp123.ini plant/a.ini
printed 'x 2 -> 3'

# As vim does, with a swap file, a probe and the old file moved aside.
echo swap > plant/.a.ini.swp
touch plant/4913
rm plant/4913
mv plant/a.ini plant/a.ini~
sleep 0.1
settings 4 > plant/a.ini
printed 'x 3 -> 4'

# Slowly, as over a bad link.
{ sleep 1.5; echo 'x = 5'; sleep 1.5; echo 'kept = 0'; } > plant/a.ini
printed 'x 4 -> 5'

# As rsync does, slowly and by a temporary file.
{ sleep 1.5; settings 5; } > plant/.a.ini.Xy12
sleep 0.1
mv plant/.a.ini.Xy12 plant/a.ini

# In place by a program that never closes the file.
exec 3<> plant/a.ini
printf 'x = 6' >&3
printed 'x 5 -> 6'
exec 3>&-

# None of these changes a value.
touch plant/a.ini
chmod 600 plant/a.ini
printf '# a comment\nkept=0\nx=6\n' > plant/a.ini

# A pipe mustn't hang the watcher, and a name needn't be UTF-8.
mkfifo plant/pipe.ini
printed 'pipe.ini'
odd=$(printf 'plant/odd\377.ini')
echo 'z = 1' > "$odd"
printed 'z (none) -> 1'
rm "$odd"
printed 'z 1 -> (none)'

mv plant/line plant/moved
printed 'line/b.ini' 2
printed 'moved/b.ini' 2

# The whole tree is swapped by repointing a link, and is still watched afterward.
cp -a release1 release2
settings 7 > release2/a.ini
ln -s release2 next
mv -T next plant
printed 'x 6 -> 7'
settings 8 > plant/a.ini
printed 'x 7 -> 8'

# inotify doesn't report a write through a hard link outside the tree.
ln plant/a.ini outside
settings 9 > outside
stop
start
printed 'x 8 -> 9'
stop

uncovered > found
diff - found <<'END'
unapproved: "odd\U0010feff.ini" z (none) -> 1
unapproved: "odd\U0010feff.ini" z 1 -> (none)
unapproved: a.ini x 1 -> 2
unapproved: a.ini x 2 -> 3
unapproved: a.ini x 3 -> 4
unapproved: a.ini x 4 -> 5
unapproved: a.ini x 5 -> 6
unapproved: a.ini x 6 -> 7
unapproved: a.ini x 7 -> 8
unapproved: a.ini x 8 -> 9
unapproved: line/b.ini kept 0 -> (none)
unapproved: line/b.ini x 1 -> (none)
unapproved: moved/b.ini kept (none) -> 0
unapproved: moved/b.ini x (none) -> 1
unapproved: pipe.ini [file] (none) -> "special file"
END
logged_nothing
