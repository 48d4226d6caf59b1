# workwatch

workwatch checks that technicians change a plant's controller settings only as their work orders allow. It runs on Linux, follows a tree of settings files, and records each value that a save changes. When an order's time is up, it reports the order as fulfilled, partial or exceeded, and lists the changes that nobody approved. It never alters the settings, and it can't stop a change or tell who made it.

Its decisions are proved, but noticing the saves is only tested. Before you rely on it, read [What's proved](#whats-proved) and [What it can miss](#what-it-can-miss).

## Try it
Run this at the top of the project. An order allows two changes, but the technician makes only one of them, and also alters an alarm.

```sh
stet build
demo=$(mktemp -d)
cp tmp/main "$demo/workwatch"
cd "$demo"
PATH=$demo:$PATH

mkdir plant orders
printf '[cooling]\nsetpoint = 20\nalarm = 30\n' > plant/ahu.ini
echo '{"speed": 50}' > plant/fan.json
workwatch watch --settings plant --orders orders --state state > watch.log &
sleep 2

cat > orders/WO-1.json <<END
{
  "technician": "Ann",
  "opens": "$(date -u +%FT%TZ)",
  "closes": "$(date -u -d '5 seconds' +%FT%TZ)",
  "changes": [
    {"file": "ahu.ini", "setting": "cooling/setpoint", "min": 18, "max": 22},
    {"file": "fan.json", "setting": "speed", "one_of": [55, 60]}
  ]
}
END
workwatch check orders/WO-1.json

sed -i 's/20/21/; s/30/45/' plant/ahu.ini
sleep 6
kill $! && wait $!
workwatch report state WO-1
```

It ends with this report, but with your own times:

    WO-1 (Ann), 2027-01-08T15:20:01Z to 2027-01-08T15:20:06Z: exceeded
      done: ahu.ini cooling/setpoint
      not done: fan.json speed
      unapproved: ahu.ini cooling/alarm 30 -> 45 at 2027-01-08T15:20:01Z
    Checked until 2027-01-08T15:20:07Z

## Terms
- The **record** is all that the watcher has kept in its state folder. It begins with the **baseline**, which is the tree as it was at the first start.
- An order's **window** is the time in which its work is allowed. An order **covers** a change if the setting, the value and the time all fit it.
- A **scan** is a reading of the whole tree. Linux reports most saves at once, through inotify, and a scan finds the rest. There's one every minute, and at each edge of a window.
- A **stall** is a time in which the watcher is running but sees nothing, because it's frozen or busy.
- A time is **not watched** if it's before the first start, in downtime or in a stall of over 5 seconds. So is a time in which Linux's reports were lost, or it couldn't report on the tree at all.
- A file is **out of view** while it could change unseen. That's so if it's a link, a special file or unreadable, or is in a folder that is. It's also so if it's ignored, is over 256 MB, or is a JSON or INI file that can't be split into settings.
- A **mark** is the word "uncertain" on a verdict or a change. It means that the watcher couldn't see enough to be sure.

## Commands
| Command | What it does |
|-|-|
| `watch --settings DIR --orders DIR --state DIR` | Watches until SIGTERM, SIGINT or SIGHUP. It prints each change once it's saved, and each order as it closes. |
| `check ID.json` | Says whether an order is well formed. |
| `report STATE [ID]` | Prints one order, or else every order and every change that no order covers. |
| `outstanding STATE` | Lists the changes that are left to deal with. |
| `accept` and `reject` | Sign those changes off. |

The other commands can run beside the watcher. Each exits with 0 whatever the verdicts are, with 1 if it fails and with 2 for a wrong command line. `outstanding` exits with 3 if it lists anything. `report`, `accept` and `reject` exit with 101 if they can't write their output, and a sign-off is then recorded all the same.

When you set it up for real:
- Keep one state folder for each tree, and don't let technicians write to it or to the orders. The watcher's record is in journal.jsonl there, with a line of JSON for each entry.
- Run the watcher as root or as the files' owner if you can, since only then does Linux tell it that a file is still being written.
- Send both of its outputs to a file, since a reader that stops reading can stall it.

## Orders
An order is a file named ID.json in the folder of orders. Its window includes `opens` and not `closes`. Each of its `changes` has a `file`, a `setting` and one of these:

| Rule | Allows |
|-|-|
| `"min": 18, "max": 22` | a number in that range, ends included. Either can be left out |
| `"one_of": ["auto", 3, true]` | one of those values |
| `"remove": true` | removing the setting |

All of them have to be done, except those with `"optional": true`. Changes with the same label, as in `"together": "fans"`, are needed as soon as one of them is done.

An empty JSON object or list is a value of its own, so emptying or filling one is two changes, and an order has to allow both. These allow removing the last key of `overrides`, and adding the first item of `zones`:

```json
{"file": "fan.json", "setting": "overrides/night", "remove": true},
{"file": "fan.json", "setting": "overrides", "one_of": [{}]},
{"file": "fan.json", "setting": "zones[0]", "min": 1, "max": 5},
{"file": "fan.json", "setting": "zones", "remove": true}
```

Likewise, `"one_of": [[]]` allows emptying a list, and `"remove": true` on an empty object allows filling it.

Whether a job is done goes by a number's value. In an INI file, writing 30 as 30.0 is a new spelling, which is recorded and judged as a change, but does no job. So changing a version from 1.1 to 1.10 can't do one either.

## Verdicts
| Verdict | Means |
|-|-|
| exceeded | a file that the order names had an unapproved change during the window |
| fulfilled | it wasn't exceeded, something was done, and so was all that's needed |
| partial | anything else |

Unapproved changes to other files are listed with the order as "elsewhere", and don't count against it.

A change that's found after downtime gets an interval in place of a time. If that crosses a window's edge, the change is marked, and is at best "maybe covered" by that order. A verdict goes by what's certain, and is marked if such a change could alter it, as in "fulfilled (uncertain)".

A value can also be changed and put back unseen. So "fulfilled" and "partial" are marked if any of the window wasn't watched, even for a quick restart, or if one of the order's files was out of view. The report lists those times.

## Signing off
Changes are numbered from 1 in the order recorded, covered ones too, and a number never moves. A change is **in force** if the record has no later change to its setting, except new spellings of the same number. One that no order covers is **outstanding** if it has no sign-off, or is rejected and in force.

Accepting a change means that nothing more is needed, and rejecting it that the value has to go. This carries on from the example above:

```sh
workwatch reject --state state --by lead --reason "too high" 2
workwatch outstanding state
workwatch accept --state state --by lead --reason "agreed after all" 2
```

The second command prints this:

    Outstanding: 1
      #2 unapproved: ahu.ini cooling/alarm 30 -> 45 at 2027-01-08T15:20:01Z; in force
        #2 rejected by lead at 2027-01-08T15:20:07Z: "too high"
    Checked until 2027-01-08T15:20:07Z

You can give several numbers, and ranges such as `1-4`. A range skips covered changes and those already signed off. A single number may sign a change off again, and the last decision counts. `report` lists every sign-off under its change. None covers a change or alters a verdict, and putting a rejected value back is a new change.

A command records all or nothing, whether or not the watcher is running. It exits with 1 if a number or a range's end isn't on record, a single number is covered, nothing would be signed off, or it can't save.

**Names aren't verified.** Anyone who can write to state/signoffs/ and its files can sign off under any name. The first sign-off creates that folder. Back up and restore the state folder as a whole, since sign-offs are refused if they're damaged or the record lacks their changes. If all of state/signoffs/ is removed, that isn't noticed, and its changes are outstanding again.

## Settings
Files that end in .json, .ini, .conf or .cfg are split into settings, with names such as `cooling/setpoint` and `zones[0]/limit`. Any other file is followed whole, as one setting named `[file]`, whose value is a checksum such as `sha256:…`. NOTES.md has the details.

A line of an INI file is read as UTF-8 if it's valid UTF-8, and otherwise as Latin-1. Saving the same characters in the other encoding changes nothing, and orders and reports are always in UTF-8.

A file of over 256 MB (268,435,456 bytes) isn't read. Its `[file]` is its size and time, as in `4294967296 bytes, modified 2027-01-08T15:20:01.250000000Z`, and a difference in either is a change.

## Ignoring files
To leave out logs and backup copies, give `--ignore` any number of times:

```sh
workwatch watch --settings plant --orders orders --state state --ignore '*.log' --ignore '*.bak'
```

A pattern is matched against the whole of a file's name, without its folders, at any depth. `*` stands for any run of characters, even none, or a leading dot. Every other character stands for itself, and case counts. A folder's name is never matched. An empty pattern, or one with a `/`, exits with 2. At its start, the watcher prints a line such as `ignoring "*.log"` for each.

Creating, saving or removing an ignored file brings no change, and the baseline leaves it out. Other files are followed as usual. Renaming a followed file to an ignored name is a removal, and the reverse is an addition.

Patterns last for one run, and adding one takes nothing off the record. A later start without it lists whatever differs from the record, with an interval that holds all the time that the file was ignored. An ignored file is out of view, so it marks the orders that name it, and no job in it is seen to be done.

## What's proved
The proofs are about what the program decides, given what it has read and what's on record. The work around them is only tested: noticing each save and order, timing it, putting it on record, loading the record again and printing the answers. So no proof says that the record is complete.

**Orders**
- A range allows exactly the numbers between its ends, a list exactly its values, and a removal only a removal. Comparing two numbers is the library's work, and is only tested here.
- An order has the window and all the changes that were written, each with its own rule. Reading its JSON, with the values in a list, is only tested.
- Once an order's opening is on record, nothing in the folder of orders amends or withdraws it, whatever the clock says.

**Changes**
- Each value that differs from its last known one gets a change, and no other does. A file that isn't split gets one if its checksum differs. Keeping the last known values up to date is only tested.
- A change's interval holds the time that's given for its save. If the record had that file itself as out of view, other than by a pattern, a changed value's interval holds that time too.
- A change is covered by exactly the orders that haven't closed and that fit its setting, its value and all of its interval. It's marked for exactly the orders whose edges it crosses.
- Wherever in its interval a change really fell, it isn't called covered if no order approved it then, or unapproved if one did that hasn't closed.
- Nothing that's added to the record removes a change, judges it again or replaces a verdict. Nor does it remove a time that wasn't watched, or a save that's noted as missed.

**Verdicts**
- A verdict follows the table under Verdicts, going by the changes that are certain.
- A job on a setting is done exactly when the order covers a change that leaves it other than it began the window, and only other orders' work follows in that window. Numbers go by their values, and the order's own work has to be more than new spellings. So an order is never fulfilled if a needed setting was only respelled.
- If an order is fulfilled or partial with no mark, every recorded change to its files that may have been in its window is covered.
- The record also has no time in that order's window that wasn't watched, or in which one of its files was out of view or ignored by a pattern. Noticing those times before the verdict, and remembering one once its file is back in view, is only tested.
- When the watcher closes orders, it closes exactly those whose windows it counts as checked to the end. It closes none before it counts that window's events as read. That they really were, counting the saves in a stall, and that it gets to them promptly, is only tested.

**Ignoring files**
- Starting with other patterns leaves the recorded changes, their numbers and the last known values as they were.
- When a file is followed again, the interval that's worked out for it reaches back through all the runs in a row that ignored it, unless the clock was set back. The interval is left alone if no pattern on record matches the file.
- Matching a name, leaving out just the files that match, and giving a change that interval are only tested.

**Sign-offs**
- Exactly those changes are outstanding, and in force, that Signing off says. A number with an exponent of over 15 digits counts as a new spelling of any other.
- If nothing is outstanding, each setting's last recorded change is covered or accepted.
- A command's numbers and ranges choose exactly the changes that Signing off says, and are refused exactly when it says. An earlier decision is only overruled by naming that change's number. Reading the command line, and saving the changes that were chosen, are only tested.
- A sign-off becomes the last decision on each of its changes, keeps the earlier ones, and leaves other changes' decisions alone. That it has no effect on the watcher or a verdict is only tested.

**Saving, printing and reading**
- The watcher syncs new entries to disk before it prints them. A sign-off takes a lock before it reads the record, and only succeeds once it's synced. That nothing is lost to another command, a crash or a power cut is only tested.
- Printing to standard output doesn't itself end the watcher if the reader has gone. That it then carries on, and that a closed standard error does no harm, is only tested.
- Each read of a settings file takes at most 256 MB, except to compare it with an earlier version's record. That this happens only once is only tested. Nothing limits how much a scan of the whole tree reads.

The runtime's limits let the program write only in the state folder. Each journal's checksum is checked each time that it's loaded. That catches damage, but not a forger who can write there.

## What's only tested
Everything that isn't listed above as proved is only tested. That includes splitting files into settings, telling a whole save from half of one, the intervals themselves, the reports, speed, and upgrading an old record. It also includes all that touches the system, such as keeping the record through crashes, power cuts and disk faults.

Most of the tests run the whole program on a simulated machine, and several compare it with models that share no code with it. They're in src/scenes/, with a file for each subject. The scripts in test/ run the built program with real inotify, signals and trees of 10,000 files. Running as a user who doesn't own the files is only tested on the simulated machine.

To check it all, run `stet prove --thorough` and `stet test --thorough --scripts`. slow/long_record.sh is run by hand.

## What it can miss
inotify doesn't deliver a file's contents, and a save that's caught halfway mustn't get on record. So there's no trace, and no mark, in these cases:
- A value is overwritten before the watcher looks. That usually takes milliseconds, but up to a second in a stall, or if the writer doesn't close the file.
- In a stall of up to 5 seconds, a file is absent for a while, or a value is replaced with another new one before its writer closes the file. Two writers whose saves overlap in such a stall can look like one, even if both close the file.
- A file is gone, empty or unreadable for under a second, or its writer has cut it short for under 2.
- Last lines are missing for under a minute while their writer has the file open, and come back changed or beside another change. That looks just like a slow save. So does a file that isn't split, and is added to within a second.
- A value is put back before the next scan, and inotify didn't report it. It doesn't report a write through a hard link or a mapping, from another machine, on a disk that was mounted inside the tree after the start, or to a path of over 4 KB. A second hard link doesn't mark a verdict by itself, and one with an ignored name can sit unlisted in the tree.
- A new settings file has no values, as when it's empty or has just a section's heading, though a controller may act on it.
- The change is in .git, or in an editor's backup, lock or swap file. Unlike `--ignore`, that doesn't mark an order that names such a file.

In these cases no change is recorded, but the orders that name the file are marked:
- A value is changed and put back during downtime, or while its file is out of view. That includes the time between two scans, if the second finds a change to the file that inotify didn't report.
- A value is overwritten in a stall of over a second. If it can't be told whether such a stall held one save of a file or several, even a correct job is marked. That's so if the file was renamed into place, as by `mv` or `sed -i`, was created and then written, or came or went with a folder.
- A value is seen, and is replaced within about 2 seconds by a writer that doesn't close the file. That's up to a minute if the file is already on record, and the writer changes its unfinished last line every second or so.
- Last lines are missing and come back as they were, within a second in a file that isn't split, or within a minute while their writer has the file open.
- A file of over 256 MB is edited, and keeps both its size and its time. A mere `touch` of one is listed as a change.
- A new file is gone within a second of its last save, or within about 2 seconds while it's open for writing. That's a minute if it isn't split into settings, as rsync's temporary files and malformed ones aren't. So one that's saved more than once a second can last for up to a minute.

Half a save can still get on record. Linux doesn't say who closed a file, so a `touch` just after a write can pass off half a save as a whole one. That's one within 0.1 seconds, or a later one if the watcher doesn't own the file.

## Other limits
**Orders**
- An order can't tell version 2.1 from 2.10 in an INI file. `"one_of": [2.1]` approves both, and `"one_of": ["2.10"]` neither.
- These make a correct job exceeded: a comment after a text value, which counts as part of it, a number with a leading zero, which is a text, and a script that writes a file a line at a time and closes it after each, which removes and restores the later lines.
- After downtime, the orders on file at the restart count. So one that was written after the work can cover it, and one that was removed before its window still stands if that has opened by the restart. The verdict is marked, but the change isn't outstanding.
- An order's file can't be a link to another folder. `check` calls it well formed, but the watcher logs that access is denied, and never files it.

**Encodings**
- Latin-1 that happens to be valid UTF-8, such as `Ã¼`, is read as UTF-8. Any other encoding is misread, including the `€` of Windows-1252.
- A file that isn't valid UTF-8 is followed whole if it's JSON, or if it has a zero byte, as UTF-16 does. So is JSON with half of a surrogate pair, such as `\udcb0`.

**What's outstanding**
- A rejected value that goes and comes back is a new change, and a range accepts that with no word of the rejection.
- `outstanding` doesn't say that files are being ignored.

**The clock**
- A step of the clock can change a verdict. A step back can date a change before the window that it was made in, and leaves no mark. A step forward closes the orders that it passes, for good.
- If the clock is briefly far ahead, all the time up to what it read counts as not watched, and marks verdicts until then. Only a new record clears that. Changes that are recorded after one with such a date also slow each close.

**Stalls**
- A scan reads every followed file of up to 256 MB, so forty of 200 MB take about 6 seconds, and mark every job.
- If a reader of the watcher's output stays and stops reading, the watcher waits for it once the pipe is full. Until that reader reads or ends, the watcher sees no saves, closes no orders and may not stop for SIGTERM. If the reader ends, the watcher carries on and drops the lines that it can't deliver, which `report` still has.
- Linux still reports each write to an ignored file. A busy one can overflow its queue of events during a stall, which counts as a time not watched.
- A program that holds a write lease (`F_SETLEASE`) on any followed file stalls the watcher meanwhile.
- A huge .json file among the orders is read into memory before it's refused.
- A close takes time for each order and each change in its window. For 1,000 orders at once, that's about 0.3 seconds beside 9,100 changes, and 2.5 seconds beside 90,000.

**The machine**
- Changes that are waiting in memory while the disk is full are lost if the watcher is stopped then. It exits with 1, and that time counts as not watched.
- Asking Linux whether a file is open can, rarely, make another program's `O_NONBLOCK` open of it fail with `EAGAIN`.

## Records from earlier versions
An earlier version's record still loads, and the first start brings it up to date. After that, an earlier version can't read it.

That start reads each file of over 256 MB once, and watches nothing else meanwhile, so choose a time with no open window. An untouched file brings no change, unless it's JSON with half of a surrogate pair, or an INI file that's malformed now that a lone CR ends a line. NOTES.md says what's listed for a file that did change.
