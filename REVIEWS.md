# Reviews
Bugs 1 to 4 have been fixed since. The rest stands, and README.md has it among its limits.

## 2027-01-09, at 23a6f93
Two bugs, and neither is in `--ignore`. Below, ahu.ini has `[cooling]`, `setpoint = 20` and `alarm = 30`, and order A allows the setpoint from 18 to 22.

### Bug 1: an exceeded job is "fulfilled" with no mark, after a short stall with many events
**Input.** The tree has ahu.ini, and c0.ini to c1499.ini, each with `k = 1`. There's no pattern. A's window lasts 6 seconds, and the setpoint goes to 21 early in it. Then:
1. 3 seconds before the close, send the watcher SIGSTOP.
2. Run `touch plant/c*.ini`.
3. Save the alarm as 99, and 2 seconds later as 30. Both saves are inside the window.
4. Half a second after the close, send SIGCONT.

**Right answer.** "fulfilled (uncertain)", with ahu.ini out of view. Rule 5 says that a job that may have gone beyond its order is marked. README.md promises that mark for "a value that's overwritten while the watcher is frozen or busy for over a second". The program does give it if only 1,000 files are touched.

**What it did.** A closed as `fulfilled`, with no mark and no line but `done`, and `outstanding` printed `Outstanding: 0`. That was 3 runs of 3. It did the same in two other cases:
- With `--ignore '*.log'`, and a log that's opened, added to and closed 3,000 times in place of the `touch`. With 600 times, A was marked.
- With no signal, where the stall was the watcher's own scan of about 3 seconds (2 runs of 2). The tree also had 24 sparse files of 200 MB, A's window lasted 20 seconds, and another order opened 2 seconds before its close. Steps 2 and 3 began 2.3 seconds before the close. With 5 files touched, A was marked.

### Bug 2: closing orders on a long record blinds the watcher for minutes
**Input.** The tree has ahu.ini, and a folder of 10,000 INI files with 30 settings each. Rename that folder once, which records 600,000 changes, and accept them all. Then file 1,000 orders that share a later window, each for one setting in a file of its own. That tree and that many orders are the size of case 8 in the sign-off ticket. A opens with them and closes 28 seconds after them, and its setpoint goes to 21. 8 seconds after the 1,000 windows end, the alarm goes to 99, and 10 seconds later back to 30.

**Right answer.** The orders close within seconds, since none of the old changes is in their window. Both changes to the alarm are recorded (rules 2 and 3), and A is exceeded. That's what happens without the rename. `report` prints the whole of the long record, with all of these orders, in 3 seconds.

**What it did.** The watcher saw nothing for 4 minutes and 44 seconds. Both changes to the alarm were lost, A was "fulfilled (uncertain)", and nothing was outstanding. With 200 orders, it was blind for 66 seconds.

### For the owner to decide
Each was seen. README.md or NOTES.md allows the first nine, but they could hurt a user. The last two are in neither.
1. **Should a correct JSON job be exceeded by an empty object?** An order allows removing overrides/night from `{"speed":50,"overrides":{"night":10}}`. Doing just that gives "exceeded", for `overrides (none) -> {}`. Adding an object's first key also brings a second change.
2. **Should many files of under 256 MB spoil every job?** With 40 untouched images of 200 MB, each scan took about 6 seconds. A correct save 2 seconds into its window gave "partial (uncertain)". `--ignore` can leave them out, but then they aren't followed.
3. **Should a new settings file be able to hide by being saved often?** override.conf had `alarm = 99` for 15 seconds. It was replaced by a rename every half second, with a counter changed, and then removed. Nothing was recorded. Nor was anything for a malformed one that was kept open for 15 seconds.
4. **Should a second hard link mark a verdict?** With `--ignore '*.bak'` and `ln ahu.ini x.bak`, the alarm was 99 for 8 seconds by way of x.bak. A was fulfilled with no mark. A pattern lets such a link sit unlisted inside the tree.
5. **Should a range accept a rejected value's return?** An alarm of 45 was rejected, and its file was moved out for 2 seconds and back. Accepting `1-5` left `Outstanding: 0`, with the alarm still at 45.
6. **Should orders that were filed or withdrawn in downtime count as they do?** One that was written after the work, with a backdated window, covered it. One that was removed before its window, with the watcher down until after the opening, still covered later work. Both verdicts were marked, but neither change was outstanding.
7. **Should `outstanding` say that files are being ignored?** With `--ignore 'ahu*'` and the alarm at 99, it printed `Outstanding: 0` and its usual "Checked until". Only an order that names the file shows it.
8. **Should the files that are always ignored mark an order, as `--ignore` does?** An order had an optional setting in .git/x.ini, which was set out of range. It was fulfilled with no mark.
9. **Should a stalled reader or writer hide so much?** While the output's reader didn't read, an alarm of 99 for 5 seconds was lost, and A was marked. A writer that left the alarm's line out for 10 seconds, during a correct save, left no mark.
10. **Should an order be allowed to be a link to another folder?** `check` calls it well formed. The watcher logs "access is denied" and never files it, so its work is unapproved.
11. **May the watcher make another program's open fail?** A writer that opened ahu.ini with `O_NONBLOCK` got `EAGAIN` 5 times in 21,447 rapid saves.

### What else was tried, with no fault found
All of it ran against the built program, as root. Another user, a clock that's set back, a full disk, a power cut and earlier versions' records weren't tried.
- Patterns with commas, brackets, braces, backslashes, dashes, many stars and bytes that aren't UTF-8. A file that's ignored and followed again, inside a window and after it.
- 40 random runs of 960 attempted saves, renames, links and removals of files and folders, through stops, kills and changing patterns. The record always came to agree with the followed files.
- Swapping the tree, a folder in it or the orders while in use. Repointing a link to the tree, and a state folder that's inside the tree by a link.
- Latin-1 file names, JSON with huge numbers, a byte order mark or deep nesting, a JSON file of 14 MB, and windows from the year 1 to 9999.
- A journal that's cut, altered or moved aside while in use, 29 sign-offs at once, odd numbers and ranges, and damaged sign-offs.
- `nohup`, an ignored log that's written without a pause, and `chmod -R` on 10,000 folders.

## 2027-01-09, again, at 9e3a147
The code is the same as above, so bugs 1 and 2 stand. This review looked where that one didn't, and found four more, worst first. The numbers carry on, and ahu.ini and A are as above.

### Bug 3: an exceeded job is "fulfilled" with no mark, if its saves are moved into the tree in a stall
Unlike bug 1, this needs no other events, and no edge of the window.

**Input.** The tree has just line1/ahu.ini, which A names. stage/ is outside the tree, on the same disk. Early in A's window of 10 seconds:
1. Send the watcher SIGSTOP.
2. Write stage/x with setpoint 21 and alarm 99, and run `mv stage/x plant/line1/ahu.ini`.
3. 2 seconds later, do the same with setpoint 21 and alarm 30.
4. Send SIGCONT.

**Right answer.** "fulfilled (uncertain)", with the file out of view. Rule 5 asks for it, and README.md promises that mark for "a value that's overwritten while the watcher is frozen or busy for over a second". The program does give it if x is written in line1/ before the `mv`.

**What it did.** A closed as `fulfilled`, with no mark and `Changes that no order covers: 0`. That was 3 runs of 3. It did the same in two other cases:
- With no signal, where the stall was the watcher's own scan (3 runs of 4, and in the other the stall passed 5 seconds). The tree also had 24 sparse files of 200 MB, and another order opened in the middle of A's 30 seconds. The moves came 0.3 seconds before that opening and 1.2 after it. With `cp` for `mv`, A was marked.
- With the setpoint already at 21, and each save made by removing the file, linking the staged one in with `ln`, and removing the staged name (3 runs of 3).

### Bug 4: after downtime across many windows' edges, the watcher prints 9 GB and is blind for minutes
Unlike bug 2, this needs no long record. It has about 1,000 changes.

**Input.** The tree has ahu.ini, and u0.ini to u999.ini, each with `x = 1`. Orders WO-0000 to WO-0999 share a window of 8 seconds, and each allows x from 2 to 3 in a file of its own. Stop the watcher before they open. Just after they do, set every x to 2, and start it again, with its output going to a file. A opens 3 seconds before they close and lasts 28, and its setpoint goes to 21. 3 seconds after they close, the alarm goes to 99, and 10 seconds later back to 30.

**Right answer.** The orders close within seconds, as "partial (uncertain)". Both changes to the alarm are recorded (rules 2 and 3), and A is exceeded. Without the downtime, A is exceeded, and the whole report is 90 KB.

**What it did.** The watcher printed 9.15 GB, and saw nothing for 92 seconds in one run and 133 in another. Both changes to the alarm were lost, and A was "fulfilled (uncertain)". `report state` then printed 9.15 GB too, which took 131 and 89 seconds through a pipe. With 300 orders, each printed 257 MB, and nothing was lost.

### Bug 5: a clock that's briefly a year ahead marks verdicts for the next year
**Input.** With no order on file, the watcher's clock goes a year ahead for 2 seconds, and is then put right. Restart the watcher, file A, and set the setpoint to 21 in its window. Only the watcher's clock was moved, by altering what its calls for the time returned.

**Right answer.** `fulfilled`, with no mark, as it is without the jump. All of A's window was watched, and the clock was right throughout. NOTES.md gives a mark for a window that wasn't watched.

**What it did.** A was "fulfilled (uncertain)", with two lines such as `not watched between 2027-01-09T06:32:19Z and 2028-01-09T06:32:20Z`, a time that has mostly yet to come (2 runs of 2). So was a correct job 100 days later, in a third run. No command clears it, short of beginning a new record.

### Bug 6, a small one: a command that can't write its output exits with 101
**Input.** `workwatch report state > /dev/full`, or `accept` or `reject` with the same output.

**Right answer.** 1 for `report`. README.md has each command exit with 0, 1, 2 or 3.

**What it did.** Each exited with 101, and said that it couldn't write its output. The sign-offs were recorded all the same.

### For the owner to decide
Each was seen. README.md or NOTES.md allows 12 to 17, but they could hurt a user. The last two are in neither.

12. **Should an order for version 2.1 approve 2.10?** With `"one_of": [2.1]`, changing `fw = 2.0` to `fw = 2.10` was fulfilled with no mark. With `"one_of": ["2.10"]`, it was exceeded. So no order can tell the two apart in an INI file.
13. **Should a comment or a leading zero make a correct job exceeded?** `mode = off ; summer` became `mode = auto ; summer` under `"one_of": ["auto"]`, and `s = 020` became `s = 021` under a range of 18 to 22. Both were exceeded.
14. **Should a script that writes a file a line at a time exceed its order?** `echo … > a.ini` and then two of `echo … >> a.ini`, 50 ms apart, did a correct job. It was exceeded, for the alarm's removal and return.
15. **Should a step of the clock change a verdict?** The setpoint went to 21 early in A's window, the clock went back 4 seconds, and the alarm went to 99. That was dated before the window, so it was listed as unapproved, but A was fulfilled with no mark. And bug 5's jump closed an order that hadn't opened yet, for good, so its correct work was unapproved.
16. **Should a stop on a full disk lose what's in memory?** The alarm was 99 for 2 seconds while the journal couldn't grow, and then came SIGTERM. The watcher exited with 1, and never printed or recorded either change. A was marked.
17. **Should a new file with no values be listed?** An empty bypass.conf, and an x.ini with just `[bypass]`, left no trace. A controller may act on either.
18. **Should one leased file blind the watcher to all the others?** A program took a write lease (`F_SETLEASE`) on another file, wrote to it, and kept the lease for 20 seconds. The watcher saw nothing meanwhile, so an alarm of 99 for 10 seconds was lost. A was marked.
19. **Should a huge file among the orders be read?** A 3 GB export.json there was refused as too large, but the watcher's memory reached 3 GB, and a correct job was "partial (uncertain)".

### What else was tried, with no fault found
All of it ran against the built program. Another user, a really full disk, a power cut and running out of inotify watches weren't tried.
- Records made by five earlier versions, from a5cfe98 to d28f9ff, with Latin-1, lone CRs, a link and a 300 MB file. Each was upgraded through a kill, with and without `--ignore`, and its report stayed the same.
- A watcher with no capabilities, on files that it doesn't own, and on files, folders and a tree that are unreadable for a while.
- A journal that can't grow for a while, by a limit on file size. A clock that's set back an hour, or that reads 1970 at a start.
- 150 random runs that move, exchange, copy and remove folders, with and without stalls. After each round, a value that lasted 0.7 seconds was still recorded in every followed file.
- A folder that's restored or swapped in a stall, SIGTERM in a stall across a close, and renaming a folder of 10,000 files under 1,000 open orders.
- Orders that are pipes, folders or broken links, among good ones. Orders with repeated keys, offsets, a leap second, a byte order mark or a Latin-1 name.
- A number of 3 million digits, control characters in names and values, and folders 900 deep, each through a restart.
- A watcher whose outputs are closed, full, or written into the tree.
