# Notes

## Rules that must always hold
README.md gives the limits of rules 2 and 5, under What it can miss.

1. A change is covered only when its setting, its value and its time all fit the same order.
2. Every value that a save changes is recorded, if it lasts until it can be read and no pattern matches its file. No value that the save left alone is recorded, in either encoding. A comment's bytes never hide a changed value, and, short of a zero byte, never make a change.
3. A change stays on record, and its number never moves. That holds after its value is put back, through a crash or a power cut, when its file is ignored, and when a later version loads the record.
4. A change that's found after downtime, or after its file was ignored, gets an interval that holds its real time. If that crosses a window's edge, it's marked uncertain, and that order never covers it, even if the same value is saved again. But once the value's removal is on record, setting it again is a new change, which an order can cover.
5. A job that's half done, or that went beyond its order, is never reported as fulfilled, and nor is one in which a needed setting was only respelled. One that may have gone beyond it is marked uncertain. That holds in a stall of over a second, however its file was saved and whatever else went on.
6. An order gets one verdict, after its window has closed, and the verdict never changes, even when a later version loads the record.
7. The watcher never changes the settings or the orders.
8. A new settings file can't hide an unapproved value by being kept open and then removed. The limit is a value that it gains once it's on record, which an unfinished last line can put off for up to a minute (see Timing).
9. A change that no order covers is outstanding until it's signed off, and a rejected one for as long as it's in force.
10. A sign-off never removes a change from a report, covers one, or alters a verdict or its mark.
11. A sign-off that succeeded is never lost, even through a crash or a power cut, and never costs the record a change.

## Other rules
Coverage and verdicts
- An order is exceeded by an unapproved change made during its window in a file that it names. Ones in other files are listed with the order, and don't count against it. Linux doesn't tell a watcher who saved a file, so nothing is matched by technician.
- An order can't approve a change afterward. A change is judged once, by the orders on file when it's found. So an order that's filed late is exceeded by the work that came before it. After downtime, nobody can tell which came first, and the orders on file at the restart count.
- Putting a value back needs approval. It's a change like any other, so both it and the first one are listed.
- A change that fits two orders counts toward both.
- If an uncertain change could alter a verdict, the verdict goes by what's certain and is marked, so an order can be "fulfilled (uncertain)".
- A verdict other than exceeded is also marked if any of its window wasn't watched: before the first start, in downtime, after lost events, while the tree could only be polled, or while the watcher was frozen or busy for over 5 seconds. A shorter stall only bears on the files that were saved in it.
- So is one whose order names a file that was out of view for any of its window. That's a file that's a link, special or unreadable, or is in a folder that is, a file of over 256 MB, or a JSON or INI file that can't be split.
- Any downtime in a window marks its verdict, however short, so a restart makes a correct job "fulfilled (uncertain)".
- A save that's overwritten unseen only marks a verdict if that was in a stall of over a second.
- A slow save marks no verdict, though it looks the same as a writer that drops a file's last lines and brings them back with a change.
- A file with a second hard link isn't out of view, until a scan finds a change to it that wasn't reported.
- An order under which nothing was done is partial, even if the values were already in range.

Orders
- An order can be amended or withdrawn until its window opens. From then on, as seen by the watcher, an edit or a removal is logged and ignored, even if the clock is set back, and the ID can't be used again.
- A malformed order is logged and approves nothing. If it was an amendment, the earlier version stands.
- An order's file may be in the middle of a save. So one that's malformed, unreadable or gone is only logged once it has stayed so for a second, or for a minute if it's open for writing. A withdrawal doesn't wait.
- A job isn't done if its setting ends at the value that it began the window with, or is overwritten without approval. A change that only another order covers doesn't undo it, even if that puts its number back.
- That goes by a number's value, however it's spelled. Such a job is "undone" if the order covered a change to something other than the number that it began with, and otherwise "not done". A new spelling alone never makes it "undone" or "maybe done". A number with an exponent of over 15 digits can't be compared, so changing it to another counts as a new spelling.
- A closed order covers nothing more, even if the clock is set back.

Sign-offs
- Changes are numbered from 1 in the order recorded, covered ones too. Any that no order covers can be signed off, even a "maybe covered" one, or one in an open window.
- A range skips covered changes and those already signed off, even if it's `5-5`. A single number may sign a change off again, even beside a range that holds it. The last decision recorded counts, whatever the clock says.
- A number is decimal digits, and may have leading zeros. One that isn't on record, however large, exits with 1.
- A command records all or nothing. If the disk fails at the very last step, it exits with 1 though all of it may be on record.
- A change is in force until the record has a later change to its setting, other than a new spelling as under Orders. A change to `[file]` leaves that file's other settings in force.
- A sign-off bears on its own change alone. Putting a rejected value back, or setting an accepted one again, is a new change.
- So a rejected value that goes and comes back doesn't stay outstanding as rejected. A range can accept its return, with no word of the earlier rejection.
- Damaged sign-offs don't stop the watcher, which never reads them (rule 11). `report`, `outstanding`, `accept` and `reject` refuse them.
- The watcher prints no sign-offs, even as it closes an order.
- Sign-offs take turns, and each waits for as long as that takes.
- Sign-offs count as damaged if the record doesn't have the very changes that were signed, as when it alone is restored from an older backup.

Values
- JSON numbers are compared by value. In INI, a new spelling such as 1.10 for 1.1 is a change, and needs approval like any other.
- An INI value is a number, true or false if JSON would read it so, and may then have a comment after it. That comment needs a space before it, so `20 ; note` is a number and `20; note` is a text. Anything else is a text. That includes its quotes and all the rest of its line, so nothing after a text counts as a comment.
- An INI line ends with LF, CR LF or a lone CR, in any mix, and its comment ends with it. So does a stray CR in a comment, in a file whose other lines end with LF. If what follows it isn't a valid line, the file is followed whole.
- A comment at the end of a line is left out when that line's encoding is chosen.
- A UTF-8 byte order mark at the start of an INI file is skipped, even if the first line is Latin-1.
- A repeated INI key is named `key[1]`, `key[2]` and so on. In a key, `~`, `/` and `[` are written `~0`, `~1` and `~2`. An empty JSON list or object is a value.
- A file that's malformed, over 16 MB, unreadable, a link or a special file is a change to `[file]`, and keeps its last known values. What differs once it can be read gets all of that time as its interval, and doesn't reopen a verdict.
- No link in the tree is followed. Modes, owners, comments and layout aren't settings. A move is a removal and an addition.
- .git and editors' files are ignored: `*~`, `.#*`, `#*#`, and `.*.swp`, `.swo` and `.swx`.

Patterns
- A pattern may start with a dash. One that's given twice is printed twice. Those lines come before any other, once the patterns are on record.
- Links and special files are ignored by their names, as other files are. If one stands where an order's file needs a folder, it marks that order.
- A file stays ignored though an order names it. It counts as out of view, so the verdict is marked unless it's exceeded (rule 5), and a job in it is never seen to be done.
- An ignored file keeps its last known values, so a rejected change to it stays in force.
- A file counts as ignored from the start of the downtime before the run that ignores it. What differs once it's followed again gets all of that time as its interval, and doesn't reopen a verdict. A file that the baseline left out is an addition.
- A folder that can't be read is a change to `[file]`, whatever its name. The record doesn't say that it was a folder, so if a pattern matches its name and it's removed in downtime, that's taken for an ignored file's removal.
- An ignored file's removal is listed in one case: a folder takes its name, and either can't be read, or the file was out of view on record. Otherwise what's in that folder couldn't be followed (rule 2).
- A file that's ignored at an upgrade's first start has its upgrade, as below, at the first start that follows it.

Timing
- A complete save of a known file is recorded at once. That's one that was written and closed. If the file is still open, the close has to come within 0.1 seconds of the last write, since it may be another program's, as with `touch`. A file that's new, gone, empty or not split into values has to stay so for a second.
- A file that's open for writing gets 2 seconds if it has only gained or changed values, or is new and split into settings, and otherwise a minute. So a slow temporary file is listed if it has a settings file's name. The 2 seconds start again whenever an INI file is seen in a new state with an unfinished last line. A disk fault gets a minute too. Then it's recorded as it stands.
- If Linux won't say whether a file is open, the events decide. An INI file with an unfinished last line then counts as open until a second look agrees, which usually takes 10 ms.
- If a known file is overwritten during either wait, the state that was waiting is still recorded, provided that it was closed or was seen for 2 seconds. It isn't if the file was gone or empty, or has only grown since, as it does in a slow save.
- A new settings file that's found after downtime, being ignored or a stall is recorded in that way too, if it's closed and was last modified over a second ago.
- If any other state that's found then goes or loses values before it's recorded, the file waits as a known one does when it's emptied: a second, or a minute while it's open for writing. What it holds by then gets the whole interval. So does an order's file that has no values at a start, if it's open or was just modified.
- A known file's unfinished last line puts off its other values for up to a minute, if the writer keeps the file open and changes that line every second or so. What's then put back or removed only marks the orders that name the file.
- If an unfinished last line keeps a new settings file waiting past its first 2 seconds, the state that was last seen is recorded once it's overwritten or removed, with that line as it stood.
- A file of over 256 MB counts as having only grown whenever it's larger than at the last look.
- A state that was seen and isn't recorded counts as a time out of view, which marks the orders that name the file. That's unless it was a stage of a save: the file then grew into something new, or it grew back and had neither paused for 2 seconds nor been closed with anything in it.
- So does a stall of over a second in which a file was saved, unless that can only have been one save, it changed something, and nobody has the file open. One write in place, one link or one removal can be told from several. A rename onto the file can't, even from inside the tree, and nor can a file that's created and then written, since it may have been linked in.
- A folder or a link that comes or goes during such a stall puts all that's below it out of view.
- Times are by the machine's clock, in UTC, and are good to a second. A change gets an interval if the save was slow, or the watcher was frozen or busy.
- An order doesn't close until the events from its window have been read. A stall lasts until the files that were saved in it have been read too.
- Events that come faster than the watcher can read them count as lost.
- The whole tree is read every minute, a second before each window's edge and again at it, after lost events, and at a start or a stop. What only that finds is dated from the scan before, as is downtime after a crash, and its file counts as out of view for that time. But if an event for the file comes before the scan, the change gets the event's time.

Records from before Latin-1 was read, or a lone CR ended a line
- The values that a comment hid are taken as they are at the upgrade's first start, if the rest of the file is as it was recorded. Nothing shows what they were before. Otherwise every value that differs from the record is listed.
- An INI file that's known only by a checksum, and changed before the upgrade's first start, is one change to `[file]`, whatever its encoding now. Nothing shows which of its values changed.
- If the record has a file's checksum and also its values from before it stopped being UTF-8, the values that differ are listed at the upgrade, even if the file is untouched.

Records from before files of over 256 MB were left unread
- Such a file that no longer has its recorded checksum is one change to `[file]`, from that checksum to its size and time. One that still has it is out of view from that start on, and a `touch` before then isn't listed.

Failures
- If the record can't be saved, the watcher carries on in memory and keeps trying. Nothing is printed until it's saved.
- A damaged record is refused. To begin again, move the state folder aside.
- A missing tree stops the watcher from starting. One that goes missing later is recorded as the removal of every setting.
