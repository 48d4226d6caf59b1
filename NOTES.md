# Notes

## Rules that must always hold
README.md gives the limits of rules 2 and 5, under What it can miss.

1. A change is covered only when its setting, its value and its time all fit the same order.
2. Every value that a save changes is recorded, if it lasts until it can be read and no pattern matches its file. No value that the save left alone is recorded, in either encoding. A comment's bytes never hide a changed value, and, short of a zero byte, never make a change.
3. A change stays on record, and its number never moves. That holds after its value is put back, through a crash or a power cut, when its file is ignored, and when a later version loads the record.
4. A change that's found after downtime, or after its file was ignored, gets an interval that holds its real time. If that crosses a window's edge, it's marked uncertain, and that order never covers it, even if the same value is saved again. But once the value's removal is on record, setting it again is a new change, which an order can cover.
5. A job that's half done, or that went beyond its order, is never reported as fulfilled, and nor is one in which a needed setting was only respelled. One that may have gone beyond it is marked uncertain. That holds in a stall of over a second, however its file was saved and whatever else went on.
6. An order gets one verdict, after its window has closed, and the verdict never changes, even when a later version loads the record.
7. The watcher never changes the settings or the orders.
8. A new settings file can't hide an unapproved value by being kept open and then removed. The limit is a value that it gains once it's on record, which an unfinished last line can put off for up to a minute.
9. A change that no order covers is outstanding until it's signed off, and a rejected one for as long as it's in force.
10. A sign-off never removes a change from a report, covers one, or alters a verdict or its mark.
11. A sign-off that succeeded is never lost, even through a crash or a power cut, and never costs the record a change.

## Other rules
README.md has the main ones, and defines the terms.

Coverage and verdicts
- Nothing is matched by technician, since Linux doesn't tell a watcher who saved a file.
- An order can't approve a change afterward. A change is judged once, by the orders on file when it's found. So an order that's filed late is exceeded by the work that came before it.
- Putting a value back needs approval. It's a change like any other, so both it and the first one are listed.
- A change that fits two orders counts toward both.
- An order under which nothing was done is partial, even if the values were already in range.
- A job isn't done if its setting ends at the value that it began the window with, or is overwritten without approval. A change that only another order covers doesn't undo it, even if that puts its number back.
- Such a job is "undone" if the order covered a change to something other than the number that it began with, and otherwise "not done". A new spelling alone never makes it "undone" or "maybe done". A number with an exponent of over 15 digits can't be compared, so changing it to another counts as a new spelling.

Orders
- An order can be amended or withdrawn until its window opens. From then on, as seen by the watcher, an edit or a removal is logged and ignored, and the ID can't be used again.
- A malformed order is logged and approves nothing. If it was an amendment, the earlier version stands.
- An order's file may be in the middle of a save. So one that's malformed, unreadable or gone is only logged once it has stayed so for a second, or for a minute if it's open for writing. A withdrawal doesn't wait.
- A closed order covers nothing more, even if the clock is set back.

What's printed
- A change's line names the first five orders whose edges it crosses, by ID, and counts the rest, as in `WO-0003, WO-0004 and 995 more)`. The record has them all.
- As it closes an order, the watcher prints only the first 100 changes elsewhere, and then a line such as `  and 899 more elsewhere`. It prints no sign-offs. `report` lists them all.

Sign-offs
- Any change that no order covers can be signed off, even a "maybe covered" one, or one in an open window.
- `5-5` is a range. A single number counts as one even beside a range that holds it. The last decision is the last one recorded, whatever the clock says.
- A number is decimal digits, however many, and may have leading zeros.
- If the disk fails at a command's very last step, it exits with 1 though all of it may be on record.
- A change to `[file]` leaves that file's other settings in force.
- A sign-off bears on its own change alone, so setting an accepted value again is a new change.
- Damaged sign-offs don't stop the watcher, which never reads them (rule 11). `report`, `outstanding`, `accept` and `reject` refuse them. They count as damaged if the record doesn't have the very changes that were signed.
- Sign-offs take turns, and each waits for as long as that takes.

Values
- JSON numbers are compared by value, so a new spelling there is no change.
- An INI value is a number, true or false if JSON would read it so, and may then have a comment after it. That comment needs a space before it, so `20 ; note` is a number and `20; note` is a text. Anything else is a text, with its quotes and all the rest of its line.
- An INI line ends with LF, CR LF or a lone CR, in any mix, and its comment ends with it. So does a stray CR in a comment, in a file whose other lines end with LF. If what follows it isn't a valid line, the file is followed whole.
- A comment at the end of a line is left out when that line's encoding is chosen.
- A UTF-8 byte order mark at the start of an INI file is skipped, even if the first line is Latin-1.
- A repeated INI key is named `key[1]`, `key[2]` and so on. In a key, `~`, `/` and `[` are written `~0`, `~1` and `~2`.
- A file that's malformed, over 16 MB, unreadable, a link or a special file is a change to `[file]`, and keeps its last known values. What differs once it can be read gets all of that time as its interval, and doesn't reopen a verdict.
- No link in the tree is followed. Modes, owners, comments and layout aren't settings. A move is a removal and an addition.
- The editors' files that are never followed are `*~`, `.#*`, `#*#`, and `.*.swp`, `.swo` and `.swx`.

Patterns
- A pattern may start with a dash. One that's given twice is printed twice. Those lines come before any other, once the patterns are on record.
- Links and special files are ignored by their names, as other files are. If one stands where an order's file needs a folder, it marks that order.
- An ignored file keeps its last known values, so a rejected change to it stays in force. Once it's followed again, a file that the baseline left out is an addition.
- A file counts as ignored from the start of the downtime before the run that ignores it.
- A folder that can't be read is a change to `[file]`, whatever its name. The record doesn't say that it was a folder, so if a pattern matches its name and it's removed in downtime, that's taken for an ignored file's removal.
- An ignored file's removal is listed in one case: a folder takes its name, and either can't be read, or the file was out of view on record. Otherwise what's in that folder couldn't be followed (rule 2).

Timing
- A complete save of a known file is recorded at once. That's one that was written and closed. If the file is still open, the close has to come within 0.1 seconds of the last write, since it may be another program's, as with `touch`. A file that's new, gone, empty or not split into values has to stay so for a second.
- A file that's open for writing gets 2 seconds if it has only gained or changed values, or is new and split into settings, and otherwise a minute. So a slow temporary file is listed if it has a settings file's name. The 2 seconds start again whenever an INI file is seen in a new state with an unfinished last line. A disk fault gets a minute too. Then it's recorded as it stands.
- If Linux won't say whether a file is open, the events decide. An INI file with an unfinished last line then counts as open until a second look agrees, which usually takes 10 ms.
- If a known file is overwritten during either wait, the state that was waiting is still recorded, provided that it was closed or was seen for 2 seconds. It isn't if the file was gone or empty, or has only grown since, as it does in a slow save.
- A new settings file that's found after downtime, being ignored or a stall is recorded in that way too, if it's closed and was last modified over a second ago.
- If any other state that's found then goes or loses values before it's recorded, the file waits as a known one does when it's emptied: a second, or a minute while it's open for writing. What it holds by then gets the whole interval. So does an order's file that has no values at a start, if it's open or was just modified.
- If an unfinished last line keeps a new settings file waiting past its first 2 seconds, the state that was last seen is recorded once it's overwritten or removed, with that line as it stood.
- A file of over 256 MB counts as having only grown whenever it's larger than at the last look.
- A state that was seen and isn't recorded counts as a time out of view, which marks the orders that name the file. That's unless it was a stage of a save: the file then grew into something new, or it grew back and had neither paused for 2 seconds nor been closed with anything in it.
- So does a stall of over a second in which a file was saved, unless that looks like just one save, it changed something, and nobody has the file open. Only one write in place, one link or one removal looks like that. A rename onto the file doesn't, even from inside the tree.
- A folder or a link that comes or goes during such a stall puts all that's below it out of view.
- Times are by the machine's clock, in UTC, and are good to a second. A change gets an interval if the save was slow, or fell in a stall.
- An order doesn't close until the events from its window have been read. A stall lasts until the files that were saved in it have been read too.
- Events that come faster than the watcher can read them count as lost.
- There's also a scan a second before each window's edge, after lost events, and at a start or a stop. What only a scan finds is dated from the scan before, as is downtime after a crash, and its file counts as out of view for that time. But if an event for the file comes before the scan, the change gets the event's time.

Records from earlier versions
- The values that a comment hid, before a lone CR ended a line, are taken as they are at the upgrade's first start, if the rest of the file is as it was recorded. Nothing shows what they were before. Otherwise every value that differs from the record is listed.
- Earlier versions knew a Latin-1 INI file only by its checksum, and that start splits it. One that changed before then is one change to `[file]`, with an interval, whatever its encoding now. If the record also has its values from before it stopped being UTF-8, those that differ are listed even if the file is untouched.
- They split JSON that has half of a surrogate pair, so that start records it as a change to `[file]`.
- A file of over 256 MB that no longer has its recorded checksum is one change to `[file]`, from that checksum to its size and time. One that still has it is out of view from that start on, and a `touch` before then isn't listed.
- A file that's ignored at that start has its upgrade at the first start that follows it.

Failures
- If the record can't be saved, the watcher carries on in memory and keeps trying. Nothing is printed until it's saved.
- A damaged record is refused. To begin again, move the state folder aside.
- A missing tree stops the watcher from starting. One that goes missing later is recorded as the removal of every setting.
