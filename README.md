# workwatch

Follows a tree of controller settings on Linux, turns each save into changed values, and matches them to approved work orders. When an order's window closes, it reports the order as fulfilled, partial or exceeded, and lists the changes that nobody approved.

## Running it
`stet build` writes the program to tmp/main. With that on your PATH as `workwatch`, try this in an empty folder:

```sh
mkdir plant orders
printf '[cooling]\nsetpoint = 20\nalarm = 30\n' > plant/ahu.ini
echo '{"speed": 50}' > plant/fan.json
workwatch watch --settings plant --orders orders --state state &
sleep 1

cat > orders/WO-1.json <<END
{
  "technician": "Ann",
  "opens": "$(date -u +%FT%TZ)",
  "closes": "$(date -u -d '5 seconds' +%FT%TZ)",
  "changes": [
    {"file": "ahu.ini", "setting": "cooling/setpoint", "min": 18, "max": 22},
    {"file": "fan.json", "setting": "speed", "one_of": [55, 60]}
  ]
}
END
workwatch check orders/WO-1.json

sed -i 's/20/21/; s/30/45/' plant/ahu.ini
sleep 6
kill $!
workwatch report state WO-1
```

The watcher prints each change once it's saved, and each order as it closes. The report is like this:

    WO-1 (Ann), 2027-01-08T15:20:01Z to 2027-01-08T15:20:06Z: exceeded
      done: ahu.ini cooling/setpoint
      not done: fan.json speed
      unapproved: ahu.ini cooling/alarm 30 -> 45 at 2027-01-08T15:20:01Z
    Checked until 2027-01-08T15:20:06Z

Unapproved changes to other files are listed with an order as "elsewhere". As it closes one, the watcher prints only the first 100 of them, and then a line such as `  and 899 more elsewhere`. `report` lists them all.

`workwatch report state` prints every order, and every change that no order covers. It can run beside the watcher. Each command exits with 0 whatever the verdicts are, with 1 if it fails and with 2 for a wrong command line. `outstanding` exits with 3 if it lists anything. `report`, `accept` and `reject` exit with 101 if they can't write their output, and a sign-off is then recorded all the same.

If the reader of either of the watcher's outputs ends, the watcher carries on, and drops the lines that it can't deliver. `report` still has the record. But if a reader stays and stops reading, the watcher waits for it once the pipe is full. Until that reader reads or ends, the watcher sees no saves, closes no orders and may not stop for SIGTERM. That counts as being frozen, so a wait of over 5 seconds is recorded as not watched, and marks verdicts. To rule that out, send both outputs to a file.

The first start takes the tree as it is for the baseline. Keep one state folder for each tree, and don't let technicians write to it or to the orders. state/journal.jsonl has all that the watcher recorded, with a line of JSON for each entry, and state/signoffs/ has the sign-offs. Run the watcher as root or as the files' owner if you can, since only then does Linux tell it that a file is still being written.

## Orders
An order is a file named ID.json. Its window includes `opens` and not `closes`. Each of its `changes` has a `file`, a `setting` and one of these:

| Rule | Allows |
|-|-|
| `"min": 18, "max": 22` | a number in that range, ends included. Either can be left out |
| `"one_of": ["auto", 3, true]` | one of those values |
| `"remove": true` | removing the setting |

All of them have to be done, except those with `"optional": true`. Changes with the same label, as in `"together": "fans"`, are needed as soon as one of them is done.

An empty JSON object or list is a value of its own, so emptying or filling one is two changes, and an order has to allow both. These allow removing the last key of `overrides`, and adding the first item of `zones`:

```json
{"file": "fan.json", "setting": "overrides/night", "remove": true},
{"file": "fan.json", "setting": "overrides", "one_of": [{}]},
{"file": "fan.json", "setting": "zones[0]", "min": 1, "max": 5},
{"file": "fan.json", "setting": "zones", "remove": true}
```

Likewise, `"one_of": [[]]` allows emptying a list, and `"remove": true` on an empty object allows filling it.

Whether a job is done goes by a number's value, for a range and for a list. In an INI file, writing 30 as 30.0 is recorded and judged as a change, but does no job. So changing a version from 1.1 to 1.10 can't do one either.

| Verdict | Means |
|-|-|
| exceeded | a file that the order names had an unapproved change during the window |
| fulfilled | it wasn't exceeded, something was done, and so was all that's needed |
| partial | anything else |

A change that's found after downtime gets an interval. If that crosses a window's edge, it's marked uncertain, and is at best "maybe covered" by that order. Its line names the first five such orders by ID, and counts the rest, as in `WO-0003, WO-0004 and 995 more)`. The record has them all. A verdict goes by what's certain, and has "(uncertain)" after it if such a change could alter it. A value can also be changed and put back unseen, so "fulfilled" and "partial" are marked if part of the window wasn't watched, or one of the order's files was out of view, as a link is. The report lists those times.

## Signing off
`workwatch outstanding state` lists the changes that are left to deal with. Changes are numbered from 1 in the order recorded, covered ones too, and a number never moves.

    Outstanding: 2
      #4 unapproved: ahu.ini cooling/alarm 99 -> 30 at 2027-01-08T15:10:09Z
      #5 unapproved: ahu.ini cooling/alarm 30 -> 45 at 2027-01-08T15:10:16Z; in force
        #5 rejected by lead at 2027-01-08T15:20:01Z: "too high"
    Checked until 2027-01-08T15:20:06Z

A change is *in force* if the record has no later change to its setting, except new spellings of the same number. One that no order covers is *outstanding* if it has no sign-off, or is rejected and in force.

```sh
workwatch reject --state state --by lead --reason "too high" 5
workwatch accept --state state --by lead --reason "put back at once" 1-4
```

Accepting means that nothing more is needed, and rejecting that the value has to go. A range skips covered changes and those already signed off. A single number may sign a change off again, and the last decision counts. `report` lists every sign-off under its change. None covers a change or alters a verdict, and putting a rejected value back is a new change.

A command records all or nothing, whether or not the watcher is running. It exits with 1 if a number or a range's end isn't on record, a single number is covered, nothing would be signed off, or it can't save.

**Names aren't verified.** Anyone who can write to state/signoffs/ and its files can sign off under any name. The first sign-off creates that folder. Back up and restore the state folder as a whole, since sign-offs are refused if they're damaged or the record lacks their changes. If all of state/signoffs/ is removed, that isn't noticed, and its changes are outstanding again.

## Settings
Files that end in .json, .ini, .conf or .cfg are split into settings, with names such as `cooling/setpoint` and `zones[0]/limit`. Anything else is one setting, `[file]`, whose value is a text such as `sha256:…`. NOTES.md has the details.

A file of over 256 MB (268,435,456 bytes) isn't read. Its `[file]` is a text such as `4294967296 bytes, modified 2027-01-08T15:20:01.250000000Z`, and a difference in either is a change. So an edit that keeps both its size and its time is missed, and a `touch` is listed. It counts as out of view, so it marks the orders that name it, and no others. Earlier versions hashed such files, so the first start on their record reads each one once, and an untouched one brings no change. Nothing else is watched meanwhile, so choose a time with no open window.

Bytes can't tell their encoding, so a line of an INI file is read as UTF-8 if it's valid UTF-8, and otherwise as Latin-1. A comment at the end of the line has no say in that. Saving the same characters in the other encoding changes nothing, and orders and reports are always in UTF-8. The rule has limits: Latin-1 that happens to be valid UTF-8, such as `Ã¼`, is read as UTF-8, and any other encoding is misread, including the `€` of Windows-1252. A file that isn't valid UTF-8 is followed whole if it's JSON, or if it has a zero byte, as UTF-16 does. So is JSON with half of a surrogate pair, such as `\udcb0`. Earlier versions split that, so the first start after them records it as a change to `[file]`.

Earlier versions followed such INI files by their checksums, and didn't end a line at a lone CR. Their records still load, and the first start splits those files. An untouched one brings no change, unless a lone CR now makes it malformed. One that was known by its checksum and changed meanwhile is recorded as a change to `[file]`, with an interval. If the record also has values from before the file was followed whole, those that differ are listed. An earlier version can't read a record that this one has watched with.

## Ignoring files
To leave out logs and backup copies, give `--ignore` any number of times:

```sh
workwatch watch --settings plant --orders orders --state state --ignore '*.log' --ignore '*.bak'
```

A pattern is matched against the whole of a file's name, without its folders, at any depth. `*` stands for any run of characters, even none, or a leading dot. Every other character stands for itself, and case counts. A folder's name is never matched. An empty pattern, or one with a `/`, exits with 2. At its start, the watcher prints a line such as `ignoring "*.log"` for each.

Creating, saving or removing an ignored file brings no change, and the baseline leaves it out. Renaming a followed file to an ignored name is a removal, and the reverse is an addition.

Patterns last for one run, and adding one takes nothing off the record. A later start without it lists whatever differs from the record, with an interval that holds all the time that the file was ignored. An ignored file counts as out of view, so it marks the orders that name it, and no job in it is seen to be done.

Linux still reports each write to an ignored file, so a busy one can overflow its queue of events during a stall, which counts as a time not watched. An earlier version can't read a record that has been watched with `--ignore`.

## What it can miss
inotify doesn't deliver a file's contents, and a save that's caught halfway mustn't get on record. So these leave no trace, and no mark:
- A value that's overwritten before the watcher looks. That usually takes milliseconds. It takes up to a second if the writer doesn't close the file, or the watcher is frozen or busy, as in a scan. A stall of up to 5 seconds can also hide a file's absence, or a value that was replaced with another new one before its writer closed the file. Two writers whose saves overlap in such a stall can look like one, even if both close the file.
- A file that's gone, empty or unreadable for under a second, or that its writer has cut short for under 2.
- Last lines that are missing for under a minute, while their writer has the file open, if they come back changed or beside another change. That looks just like a slow save. So does a file that isn't split, and is added to within a second.
- A value that inotify doesn't report, and that's put back before the next scan. It doesn't report a write through a hard link or a mapping, from another machine, on a disk that was mounted inside the tree after the start, or to a path of over 4 KB. A second hard link doesn't mark a verdict by itself, and one with an ignored name can sit unlisted in the tree.
- A new settings file with no values, such as an empty one or one with just a section's heading, though a controller may act on it.
- Anything in .git or in an editor's backup, lock or swap file. Unlike `--ignore`, that doesn't mark an order that names such a file.

These leave no change on record, but mark the orders that name the file:
- A value that's changed and put back during downtime, or while its file is out of view. That includes the time between two scans, if the second finds a change to the file that inotify didn't report.
- A value that's overwritten while the watcher is frozen or busy for over a second. Where it can't be told whether such a stall held one save of a file or several, the file counts as out of view, so a correct job can be marked. That's so if the file was renamed into place, as by `mv` or `sed -i`, was created and then written, or came or went with a folder.
- A value that's seen, and replaced within about 2 seconds by a writer that doesn't close the file. That's up to a minute if the file is already on record, and the writer keeps changing its unfinished last line.
- Last lines that are missing for a while and come back as they were, if that isn't recorded: for under a second in a file that isn't split, or under a minute while their writer has the file open.
- A new file that's gone within a second of its last save, or within about 2 seconds while it's open for writing. That's a minute if it isn't split into settings, as rsync's temporary files and malformed ones aren't. So one that's saved more than once a second can last for up to a minute.

Half a save can still get on record. Linux doesn't say who closed a file, so a `touch` just after a write can pass off half a save as a whole one. That's one within 0.1 seconds, or a later one if the watcher doesn't own the file.

## Other limits
Orders
- An order can't tell version 2.1 from 2.10 in an INI file. `"one_of": [2.1]` approves both, and `"one_of": ["2.10"]` neither.
- These make a correct job exceeded: a comment after a text value, which counts as part of it, a number with a leading zero, which is a text, and a script that writes a file a line at a time and closes it after each, which removes and restores the later lines.
- After downtime, the orders on file at the restart count. So one that was written after the work can cover it, and one that was removed before its window still stands if that has opened by the restart. The verdict is marked, but the change isn't outstanding.
- An order's file can't be a link to another folder. `check` calls it well formed, but the watcher logs that access is denied, and never files it.

What's outstanding
- A rejected value that goes and comes back is a new change, and a range accepts that with no word of the rejection.
- `outstanding` doesn't say that files are being ignored.

The clock
- A step of the clock can change a verdict. A step back can date a change before the window that it was made in, and leaves no mark. A step forward closes the orders that it passes, for good.
- If the clock is briefly far ahead, all the time up to what it read counts as not watched, and marks verdicts until then. Only a new record clears that. Changes that are recorded after one with such a date also slow each close.

Stalls, in which the watcher sees nothing
- A scan reads every followed file of up to 256 MB, so forty of 200 MB take about 6 seconds, and mark every job.
- A program that holds a write lease (`F_SETLEASE`) on any followed file stalls the watcher meanwhile.
- A huge .json file among the orders is read into memory before it's refused.
- A close takes time for each order and each change in its window. For 1,000 orders at once, that's about 0.3 seconds beside 9,100 changes, and 2.5 seconds beside 90,000.

The machine
- Changes that are waiting in memory while the disk is full are lost if the watcher is stopped then. It exits with 1, and that time counts as not watched.
- Asking Linux whether a file is open can, rarely, make another program's `O_NONBLOCK` open of it fail with `EAGAIN`.

## What's proved
The proofs are about what the program decides, given what it has read and what's on record. The work around them is only tested: noticing each save and order, timing it, putting it on record, loading the record again and printing the answers. So no proof says that the record is complete.

Orders
- A range allows exactly the numbers between its ends, a list exactly its values, and a removal only a removal. Comparing two numbers is the library's work, and is only tested here.
- An order has the window and all the changes that were written, each with its own rule. Reading its JSON, with the values in a list, is only tested.
- Once an order's opening is on record, nothing in the folder of orders amends or withdraws it, whatever the clock says.

Changes
- Each value that differs from its last known one gets a change, and no other does. A file that isn't split gets one if its checksum differs. Keeping the last known values up to date is only tested.
- A change's interval holds the time that's given for its save. If its file was out of view until then, a changed value's interval holds that time too.
- A change is covered by exactly the orders that haven't closed and that fit its setting, its value and all of its interval. It's marked for exactly the orders whose edges it crosses.
- Wherever in its interval a change really fell, it isn't called covered if no order approved it then, or unapproved if one did that hasn't closed.
- Nothing that's added to the record removes a change, judges it again or replaces a verdict. Nor does it remove a time that wasn't watched, or a save that's noted as missed.

Verdicts
- A verdict follows the table under Orders, going by the changes that are certain.
- A job on a setting is done exactly when the order covers a change that leaves it other than it began the window, and only other orders' work follows in that window. Numbers go by their values, and the order's own work has to be more than new spellings. So an order is never fulfilled if a needed setting was only respelled.
- If an order is fulfilled or partial with no mark, every recorded change to its files that may have been in its window is covered.
- The record also has no time in that order's window that wasn't watched, or in which one of its files was out of view or ignored by a pattern. Noticing those times before the verdict, and remembering one once its file is back in view, is only tested.
- When the watcher closes orders, it closes exactly those whose windows it counts as checked to the end. It closes none before it counts that window's events as read. That they really were, counting the saves in a stall, and that it gets to them promptly, is only tested.

Ignoring files
- Starting with other patterns leaves the recorded changes, their numbers and the last known values as they were.
- When a file is followed again, the interval that's worked out for it reaches back through all the runs in a row that ignored it, unless the clock was set back. The interval is left alone if no pattern on record matches the file.
- Matching a name, leaving out just the files that match, and giving a change that interval are only tested.

Sign-offs
- Exactly those changes are outstanding, and in force, that Signing off says. A number with an exponent of over 15 digits counts as a new spelling of any other.
- If nothing is outstanding, each setting's last recorded change is covered or accepted.
- A command's numbers and ranges choose exactly the changes that Signing off says, and are refused exactly when it says. An earlier decision is only overruled by naming that change's number. Reading the command line, and saving the changes that were chosen, are only tested.
- A sign-off becomes the last decision on each of its changes, keeps the earlier ones, and leaves other changes' decisions alone. That it has no effect on the watcher or a verdict is only tested.

Saving, printing and reading
- The watcher syncs new entries to disk before it prints them. A sign-off takes a lock before it reads the record, and only succeeds once it's synced. That nothing is lost to another command, a crash or a power cut is only tested.
- Printing to standard output doesn't itself end the watcher if the reader has gone. That it then carries on, and that a closed standard error does no harm, is only tested.
- Each read of a settings file takes at most 256 MB, except to compare it with an earlier version's record. That this happens only once is only tested. Nothing limits how much a scan of the whole tree reads.

The runtime's limits let the program write only in the state folder. Each journal's checksum is checked each time that it's loaded. That catches damage, but not a forger who can write there.

## What's only tested
Parsing, with its encodings, comments and line ends, upgrading an old record, telling a whole save from half of one, how long a new file waits and what time it keeps if it's saved again, a large file's size and time, the speed of a large job, the reports, and all that touches the system. That includes the intervals themselves, and keeping the record through crashes, power cuts and disk faults.

Those run on a simulated machine. A model that shares no code with the program gives each change's standing and each verdict, for generated orders that overlap and have changes that go together, through new spellings, stops, kills and power cuts. It also gives what's outstanding after generated sign-offs, and a sign-off is tried with a kill, a power cut and a disk fault at each step. Saves to a known or new file that's kept open are generated too, as are stalls around a close and ways to save a file again after a restart. Each pair of ways to change a file is tried in a stall. Two more models say which names a pattern matches, and what's recorded through runs that ignore different files. The scripts in test/ use real inotify, signals, racing saves, saves that are moved in or crowded out during a stall, a log that's written with no pause, files that are kept open, a closed pipe, a tree of 10,000 files, as many ignored logs, a save of 40,000 settings, 1,000 orders that close together beside 9,100 changes or after downtime, 40 sign-offs at once, a Latin-1 file of nearly 16 MB and a sparse one of 20 GB. slow/long_record.sh closes 1,000 orders on a record of 600,000 changes, and is run by hand. Running as a user who doesn't own the files is only tested on the simulated machine.
