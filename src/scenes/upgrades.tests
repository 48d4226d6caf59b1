// Starting on a record that an earlier version wrote.
import codec
import sha256
import time
import server/scenarios { wait, write_file }
import ./plant {
  ahu, changed_files, changes_on_record, checksum, comment, commented, cut_power, file_order,
  in_plant, now, reported, second, seconds_at, setpoint_rule, short, start_watcher, stop,
  stop_after_a_second, until,
}

// Leaves a record as the version before Latin-1 wrote it, checked until second 2. Its baseline has
// these values for ahu.ini, if any, and `later` has its other lines.
fn write_old_record(ahu_values: Str, later: [Text] = []) {
  baseline = `{"baseline":{"at":"2027-03-01T08:00:00.000Z","files":{`
    + (if ahu_values.is_empty() { "" } else { "\"ahu.ini\":{ahu_values}," })
    + `"line/fan.json":{"speed":{"number":50}}}}}`
  lines = ([baseline] + later).join("\n") + "\n"
  write_file("state/journal.jsonl", lines)
  write_file(
    "state/checkpoint.json",
    "\{\"size\":{lines.size},\"checksum\":\"{codec.hex(sha256.sha256(lines))}\","
      + `"checked_until":"2027-03-01T08:00:02.000Z"}`,
  )

  until(3)
}

fn old_checksum(contents: [u8]) -> Text { `{"text":` + checksum(contents) + "}" }
fn only_checksum(contents: [u8]) -> Text { `{"[file]":` + old_checksum(contents) + "}" }

// That version's line for a save at second 1 that it couldn't split.
fn old_change(before: Str, after: [u8]) -> Text {
  `{"change":{"change":{"setting":{"file":"ahu.ini","name":"[file]"},"before":`
    + "{before},\"after\":{old_checksum(after)},"
    + `"when":{"earliest":"2027-03-01T08:00:01.000Z","latest":"2027-03-01T08:00:01.000Z"}},`
    + `"covered_by":[],"maybe_covered_by":[],"crosses":[]}}`
}

test "an untouched file that an old record knows by its checksum is split quietly" with scenarios {
  in_plant(() => {
    write_file("plant/ahu.ini", commented(ahu(20)))
    write_old_record(only_checksum(commented(ahu(20))))
    file_order("A", 5, 15, [setpoint_rule])
    for _ in 0..each(0, 2) { stop(start_watcher()) }
    watching = start_watcher()
    until(6)
    expect changes_on_record().is_empty()
    write_file("plant/ahu.ini", commented(ahu(21)))
    until(16)
    stop(watching)
    expect changes_on_record() == ["covered by A: ahu.ini cooling/setpoint 20 -> 21 at 00:06"]
    expect reported("A").starts_with("A (Ann), 00:05 to 00:15: fulfilled\n")
  })
}

test "an old record keeps its changes and verdicts" with scenarios {
  in_plant(() => {
    closed = `{"closed":{"order":{"id":"A","technician":"Ann","window":{`
      + `"opens":"2027-03-01T08:00:00.000Z","closes":"2027-03-01T08:00:02.000Z"},"items":[{`
      + `"setting":{"file":"ahu.ini","name":"cooling/setpoint"},`
      + `"allowed":{"range":{"min":18,"max":22}},"is_optional":false}]},`
      + `"outcome":{"verdict":"exceeded","is_uncertain":false,"progress":["not_done"]}}}`
    write_file("plant/ahu.ini", commented(ahu(21)))
    write_old_record(only_checksum(commented(ahu(20))), [
      old_change(old_checksum(commented(ahu(20))), commented(ahu(21))),
      closed,
    ])

    before = reported()
    expect before.starts_with("A (Ann), 00:00 to 00:02: exceeded\n")
    stop(start_watcher())
    expect reported() == before.replace("Checked until 00:02", "Checked until 00:03")
  })
}

test "a file that no longer has its old checksum is one change, and is then split" with scenarios {
  in_plant(() => {
    changed = each(commented(ahu(21)), concat([comment, ahu(21)]))
    write_file("plant/ahu.ini", changed)
    write_old_record(only_checksum(commented(ahu(20))))
    watching = start_watcher()
    until(4)
    write_file("plant/ahu.ini", commented(ahu(22)))
    stop_after_a_second(watching)
    expect changes_on_record() == [
      "unapproved: ahu.ini [file] {checksum(commented(ahu(20)))} -> {checksum(changed)} between 00:02 and 00:04",
      "unapproved: ahu.ini cooling/setpoint 21 -> 22 at 00:04",
    ]
  })
}

test "a value that an old record lost sight of is listed if it differs" with scenarios {
  in_plant(() => {
    setpoint = each(20, 99)
    write_file("plant/ahu.ini", commented(ahu(setpoint)))
    write_old_record(`{"cooling/setpoint":{"number":20},"cooling/alarm":{"number":30}}`, [
      old_change("null", commented(ahu(setpoint))),
    ])

    for _ in 0..2 { stop(start_watcher()) }
    expect changes_on_record()[1..].join("\n")
      == if setpoint == 20 {
        ""
      } else {
        "unapproved: ahu.ini cooling/setpoint 20 -> 99 between 00:01 and 00:04"
      }
  })
}

test "a file that's half saved at the upgrade isn't split until it's whole" with scenarios {
  in_plant(() => {
    write_file("plant/ahu.ini", commented(""))
    write_old_record(only_checksum(commented(ahu(20))))
    watching = start_watcher()
    if each(false, true) {
      stop(watching)
      write_file("plant/ahu.ini", commented(ahu(20)))
      stop_after_a_second(start_watcher())
    } else {
      write_file("plant/ahu.ini", commented(ahu(20)))
      stop_after_a_second(watching)
    }

    expect changes_on_record().is_empty()
  })
}

test "mending a malformed file lists its values, in an upgraded record or a new one"
    with scenarios {
  in_plant(() => {
    broken = commented("bypass\n")
    write_file("plant/ahu.ini", broken)
    if each(true, false) { write_old_record(only_checksum(broken)) }
    stop(start_watcher())
    write_file("plant/ahu.ini", commented("bypass = 1\n"))
    until(5)
    stop_after_a_second(start_watcher())
    changes = changes_on_record()
    expect changes.size == 2
    expect changes[0] == "unapproved: ahu.ini bypass (none) -> 1 between 00:00 and 00:06"
    expect changes[1].starts_with(
      "unapproved: ahu.ini [file] {checksum(broken)} -> (none) between "
    )
  })
}

test "whatever fails during an upgrade, an untouched file has no change" with scenarios {
  in_plant(() => {
    (contents, recorded) = each(
      (commented(ahu(20)), only_checksum(commented(ahu(20)))),
      (commented(ahu(20)).replace("\n", "\r"), ""),
    )

    write_file("plant/ahu.ini", contents)
    write_old_record(recorded)
    simulate(() => {
      first = start_watcher()
      wait(1s)
      first.signal(:kill)
    })

    cut_power()
    last = start_watcher()
    save_at = seconds_at(now()) + 3  // The simulation may have let minutes pass.
    until(save_at)
    write_file("plant/ahu.ini", commented(ahu(21)))
    stop_after_a_second(last)
    expect changes_on_record() == [
      short(
        "unapproved: ahu.ini cooling/setpoint 20 -> 21 at {time.Timestamp.of(second(save_at)).text()}"
      ),
    ]
  })
}

// Each is a file whose lines end with CR, and the values that the version before gave it.
fn misread_files() -> List<(Text, Text)> {
  malformed = "[cooling]\rsetpoint = 20\r"
  [
    ("; site 4\r[cooling]\rsetpoint = 20\r", ""),
    ("id = 4\r[cooling]\rsetpoint = 20\r", `{"id":{"text":"4\r[cooling]\rsetpoint = 20"}}`),
    (malformed, only_checksum(malformed)),
  ]
}

test "an untouched file that an old record didn't split at CR is split quietly" with scenarios {
  in_plant(() => {
    (text, misread) = misread_files()[each(0..3)]
    write_file("plant/ahu.ini", text)
    write_old_record(misread, each([], [`{"reads_latin1":"2027-03-01T08:00:00.000Z"}`]))
    if each(false, true) { stop(start_watcher()) }
    watching = start_watcher()
    until(6)
    write_file("plant/ahu.ini", text.replace("20", "99"))
    stop_after_a_second(watching)
    expect changes_on_record() == ["unapproved: ahu.ini cooling/setpoint 20 -> 99 at 00:06"]
  })
}

test "an upgrade still lists a change that was saved with CR while it was down" with scenarios {
  in_plant(() => {
    write_file("plant/ahu.ini", "{each("", "; site 4\r")}[cooling]\rsetpoint = 99\r")
    write_old_record(`{"cooling/setpoint":{"number":20}}`)
    stop_after_a_second(start_watcher())
    expect changes_on_record()
      == ["unapproved: ahu.ini cooling/setpoint 20 -> 99 between 00:02 and 00:04"]
  })
}

test "after the upgrade, a new file can't pass for one that a comment had hidden" with scenarios {
  in_plant(() => {
    if each(true, false) {
      write_old_record(`{"cooling/setpoint":{"number":20},"cooling/alarm":{"number":30}}`)
    }

    stop(start_watcher())
    write_file("plant/new.ini", "; site 4\rbypass = 1\r")
    last = start_watcher()
    wait(1s)
    stop_after_a_second(last)
    expect changes_on_record().size == 1
    expect changes_on_record()[0].starts_with("unapproved: new.ini bypass (none) -> 1 ")
  })
}

test "an untouched file that was ignored at an upgrade is split quietly later" with scenarios {
  in_plant(() => {
    (text, misread) = misread_files()[each(0..3)]
    write_file("plant/ahu.ini", text)
    write_old_record(misread)
    for patterns in [["*.ini"][..], ["ahu*"], []] { stop_after_a_second(start_watcher(patterns)) }
    expect changes_on_record().is_empty()
  })
}

test "ignoring a new file doesn't let it pass for one that a comment had hidden" with scenarios {
  in_plant(() => {
    if each(true, false) {
      write_old_record(`{"cooling/setpoint":{"number":20},"cooling/alarm":{"number":30}}`)
      stop_after_a_second(start_watcher(["new*"]))
      stop_after_a_second(start_watcher())
    }

    stop_after_a_second(start_watcher(["new*"]))
    write_file("plant/new.ini", "; site 4\rbypass = 1\r")
    last = start_watcher()
    wait(1s)
    stop_after_a_second(last)
    expect changed_files() == ["new.ini"]
  })
}
