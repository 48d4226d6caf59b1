# Notes

## Open questions
SPEC.md is a brief, so these were decided without the owner.

- **Which unapproved changes make an order exceeded?** Those made during its window in a file that it names. Ones in other files are listed with the order, and don't count against it. Linux doesn't tell a watcher who saved a file, so nothing is matched by technician.
- **Can an order approve a change afterward?** No. A change is judged once, by the orders on file when it's found. So an order that's filed late is exceeded by the work that came before it. After downtime, nobody can tell which came first, and the orders on file at the restart count.
- **Does putting a value back need approval?** Yes. It's a change like any other, so both it and the first one are listed.
- **What if a change fits two orders?** It counts toward both.
- **What's an order under which nothing was done?** Partial, even if the values were already in range.

## Rules that must always hold
1. A change is covered only when its setting, its value and its time all fit the same order.
2. Every value that a save changes is recorded, and no value that it left alone.
3. An unapproved value stays on record, even after it's put back, and through a crash or a power cut.
4. A change found after downtime gets an interval that holds its real time. If that crosses a window's edge, it's marked uncertain, and that order never covers it.
5. A job that's half done, or that went beyond its order, is never reported as fulfilled.
6. An order gets one verdict, after its window has closed, and the verdict never changes.
7. The watcher never changes the settings or the orders.
