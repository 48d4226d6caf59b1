# Reviews

## 2027-01-09, at 23a6f93
Two bugs, and neither is in `--ignore`. Below, ahu.ini has `[cooling]`, `setpoint = 20` and `alarm = 30`, and order A allows the setpoint from 18 to 22.

### Bug 1: an exceeded job is "fulfilled" with no mark, after a short stall with many events
**Input.** The tree has ahu.ini, and c0.ini to c1499.ini, each with `k = 1`. There's no pattern. A's window lasts 6 seconds, and the setpoint goes to 21 early in it. Then:
1. 3 seconds before the close, send the watcher SIGSTOP.
2. Run `touch plant/c*.ini`.
3. Save the alarm as 99, and 2 seconds later as 30. Both saves are inside the window.
4. Half a second after the close, send SIGCONT.

**Right answer.** "fulfilled (uncertain)", with ahu.ini out of view. Rule 5 says that a job that may have gone beyond its order is marked. README.md promises that mark for "a value that's overwritten while the watcher is frozen or busy for over a second". The program does give it if only 1,000 files are touched.

**What it did.** A closed as `fulfilled`, with no mark and no line but `done`, and `outstanding` printed `Outstanding: 0`. That was 3 runs of 3. It did the same in two other cases:
- With `--ignore '*.log'`, and a log that's opened, added to and closed 3,000 times in place of the `touch`. With 600 times, A was marked.
- With no signal, where the stall was the watcher's own scan of about 3 seconds (2 runs of 2). The tree also had 24 sparse files of 200 MB, A's window lasted 20 seconds, and another order opened 2 seconds before its close. Steps 2 and 3 began 2.3 seconds before the close. With 5 files touched, A was marked.

### Bug 2: closing orders on a long record blinds the watcher for minutes
**Input.** The tree has ahu.ini, and a folder of 10,000 INI files with 30 settings each. Rename that folder once, which records 600,000 changes, and accept them all. Then file 1,000 orders that share a later window, each for one setting in a file of its own. That tree and that many orders are the size of case 8 in the sign-off ticket. A opens with them and closes 28 seconds after them, and its setpoint goes to 21. 8 seconds after the 1,000 windows end, the alarm goes to 99, and 10 seconds later back to 30.

**Right answer.** The orders close within seconds, since none of the old changes is in their window. Both changes to the alarm are recorded (rules 2 and 3), and A is exceeded. That's what happens without the rename. `report` prints the whole of the long record, with all of these orders, in 3 seconds.

**What it did.** The watcher saw nothing for 4 minutes and 44 seconds. Both changes to the alarm were lost, A was "fulfilled (uncertain)", and nothing was outstanding. With 200 orders, it was blind for 66 seconds.

### For the owner to decide
Each was seen. README.md or NOTES.md allows the first nine, but they could hurt a user. The last two are in neither.
1. **Should a correct JSON job be exceeded by an empty object?** An order allows removing overrides/night from `{"speed":50,"overrides":{"night":10}}`. Doing just that gives "exceeded", for `overrides (none) -> {}`. Adding an object's first key also brings a second change.
2. **Should many files of under 256 MB spoil every job?** With 40 untouched images of 200 MB, each scan took about 6 seconds. A correct save 2 seconds into its window gave "partial (uncertain)". `--ignore` can leave them out, but then they aren't followed.
3. **Should a new settings file be able to hide by being saved often?** override.conf had `alarm = 99` for 15 seconds. It was replaced by a rename every half second, with a counter changed, and then removed. Nothing was recorded. Nor was anything for a malformed one that was kept open for 15 seconds.
4. **Should a second hard link mark a verdict?** With `--ignore '*.bak'` and `ln ahu.ini x.bak`, the alarm was 99 for 8 seconds by way of x.bak. A was fulfilled with no mark. A pattern lets such a link sit unlisted inside the tree.
5. **Should a range accept a rejected value's return?** An alarm of 45 was rejected, and its file was moved out for 2 seconds and back. Accepting `1-5` left `Outstanding: 0`, with the alarm still at 45.
6. **Should orders that were filed or withdrawn in downtime count as they do?** One that was written after the work, with a backdated window, covered it. One that was removed before its window, with the watcher down until after the opening, still covered later work. Both verdicts were marked, but neither change was outstanding.
7. **Should `outstanding` say that files are being ignored?** With `--ignore 'ahu*'` and the alarm at 99, it printed `Outstanding: 0` and its usual "Checked until". Only an order that names the file shows it.
8. **Should the files that are always ignored mark an order, as `--ignore` does?** An order had an optional setting in .git/x.ini, which was set out of range. It was fulfilled with no mark.
9. **Should a stalled reader or writer hide so much?** While the output's reader didn't read, an alarm of 99 for 5 seconds was lost, and A was marked. A writer that left the alarm's line out for 10 seconds, during a correct save, left no mark.
10. **Should an order be allowed to be a link to another folder?** `check` calls it well formed. The watcher logs "access is denied" and never files it, so its work is unapproved.
11. **May the watcher make another program's open fail?** A writer that opened ahu.ini with `O_NONBLOCK` got `EAGAIN` 5 times in 21,447 rapid saves.

### What else was tried, with no fault found
All of it ran against the built program, as root. Another user, a clock that's set back, a full disk, a power cut and earlier versions' records weren't tried.
- Patterns with commas, brackets, braces, backslashes, dashes, many stars and bytes that aren't UTF-8. A file that's ignored and followed again, inside a window and after it.
- 40 random runs of 960 attempted saves, renames, links and removals of files and folders, through stops, kills and changing patterns. The record always came to agree with the followed files.
- Swapping the tree, a folder in it or the orders while in use. Repointing a link to the tree, and a state folder that's inside the tree by a link.
- Latin-1 file names, JSON with huge numbers, a byte order mark or deep nesting, a JSON file of 14 MB, and windows from the year 1 to 9999.
- A journal that's cut, altered or moved aside while in use, 29 sign-offs at once, odd numbers and ranges, and damaged sign-offs.
- `nohup`, an ignored log that's written without a pause, and `chmod -R` on 10,000 folders.
