# workwatch

Follows a tree of controller settings on Linux, turns each save into changed values, and matches them to approved work orders. When an order's window closes, it reports the order as fulfilled, partial or exceeded, and lists the changes that nobody approved.

## Running it
`stet build` writes the program to tmp/main. With that on your PATH as `workwatch`, try this in an empty folder:

```sh
mkdir plant orders
printf '[cooling]\nsetpoint = 20\nalarm = 30\n' > plant/ahu.ini
echo '{"speed": 50}' > plant/fan.json
workwatch watch --settings plant --orders orders --state state &
sleep 1

cat > orders/WO-1.json <<END
{
  "technician": "Ann",
  "opens": "$(date -u +%FT%TZ)",
  "closes": "$(date -u -d '5 seconds' +%FT%TZ)",
  "changes": [
    {"file": "ahu.ini", "setting": "cooling/setpoint", "min": 18, "max": 22},
    {"file": "fan.json", "setting": "speed", "one_of": [55, 60]}
  ]
}
END
workwatch check orders/WO-1.json

sed -i 's/20/21/; s/30/45/' plant/ahu.ini
sleep 6
kill $!
workwatch report state WO-1
```

The watcher prints each change once it's saved, and each order as it closes. The report is like this:

    WO-1 (Ann), 2027-01-08T15:20:01Z to 2027-01-08T15:20:06Z: exceeded
      done: ahu.ini cooling/setpoint
      not done: fan.json speed
      unapproved: ahu.ini cooling/alarm 30 -> 45 at 2027-01-08T15:20:01Z
    Checked until 2027-01-08T15:20:06Z

`workwatch report state` prints every order, and every change that no order covers. It can run beside the watcher. Each command exits with 0 whatever the verdicts are, with 1 if it fails and with 2 for a wrong command line.

The first start takes the tree as it is for the baseline. Keep one state folder for each tree, and don't let technicians write to it or to the orders. state/journal.jsonl has the whole record, with a line of JSON for each entry. Run the watcher as root or as the files' owner if you can, since only then does Linux tell it that a file is still being written.

## Orders
An order is a file named ID.json. Its window includes `opens` and not `closes`. Each of its `changes` has a `file`, a `setting` and one of these:

| Rule | Allows |
|-|-|
| `"min": 18, "max": 22` | a number in that range, ends included. Either can be left out |
| `"one_of": ["auto", 3, true]` | one of those values |
| `"remove": true` | removing the setting |

All of them have to be done, except those with `"optional": true`. Changes with the same label, as in `"together": "fans"`, are needed as soon as one of them is done.

| Verdict | Means |
|-|-|
| exceeded | a file that the order names had an unapproved change during the window |
| fulfilled | it wasn't exceeded, something was done, and so was all that's needed |
| partial | anything else |

A change that's found after downtime gets an interval. If that crosses a window's edge, it's marked uncertain, and is at best "maybe covered" by that order. A verdict goes by what's certain, and has "(uncertain)" after it if such a change could alter it.

## Settings
Files that end in .json, .ini, .conf or .cfg are split into settings, with names such as `cooling/setpoint` and `zones[0]/limit`. Anything else is one setting, `[file]`, whose value is a text such as `sha256:…`. NOTES.md has the details.

Bytes can't tell their encoding, so a line of an INI file is read as UTF-8 if it's valid UTF-8, and otherwise as Latin-1. A comment at the end of the line has no say in that. Saving the same characters in the other encoding changes nothing, and orders and reports are always in UTF-8. The rule has limits: Latin-1 that happens to be valid UTF-8, such as `Ã¼`, is read as UTF-8, and any other encoding is misread, including the `€` of Windows-1252. A file that isn't valid UTF-8 is followed whole if it's JSON, or if it has a zero byte, as UTF-16 does.

Earlier versions followed such INI files by their checksums. Their records still load, and the first start splits those files. An untouched one brings no change, and one that changed meanwhile is recorded as a change to `[file]`, with an interval. If the record also has values from before the file was followed whole, those that differ are listed. An earlier version can't read a record that this one has watched with.

inotify doesn't deliver a file's contents, so a value that's overwritten before the watcher can read it is missed. That usually takes milliseconds, and longer during a scan or if the file stays open. So is a value that's changed and put back during downtime, which is why an order's report lists the times that weren't watched.

## What's proved
- Comparing two versions of a file's values finds every value that differs, and no other.
- A change is covered by exactly those of the orders that it's judged against that fit its setting, its value and all of its interval. It's marked for exactly those whose edges it crosses. Wherever in the interval it really fell, it isn't called covered if none of them approved it, or unapproved if one did.
- Of the changes that it's given, a verdict follows the table above. A job only counts as done if the order covers a change to that setting, and the last one in the window was approved. If an order is fulfilled with no mark, every change to its files that may have been in its window is covered.
- In memory, a recorded change is never removed or judged again, and a verdict is never replaced. No order comes due before the time that's been checked reaches its close.

The runtime's limits let the program write only in the state folder. The journal's checksum is checked each time that it's loaded. That catches damage, but not a forger who can write there.

## What's only tested
Parsing, with its encodings and comments, upgrading an old record, whether a value is within a rule, which orders and changes those proved functions are given, when a job does count as done, the reports, and all that touches the system. That includes the intervals themselves, and keeping the record through crashes, power cuts and disk faults. Those run on a simulated machine, against a model too. The scripts in test/ use real inotify, signals, racing saves, a tree of 10,000 files and a Latin-1 file of nearly 16 MB. Running as a user who doesn't own the files has only unit tests.
