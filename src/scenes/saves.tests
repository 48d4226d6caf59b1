// Telling a whole save from half of one, in a file that's on record.
import io
import sim
import server/scenarios { wait, write_file }
import ./plant {
  Tenths, ahu, become_another_user, changes_on_record, checksum, file_order, in_plant, reported,
  rewrite, save_ahu, save_fan, setpoint_rule, speed_rule, start_watcher, stop, stop_after_a_second,
  touch_ahu, until, verdict_of, while_held_open,
}

test "a whole save is recorded though another program keeps the file open" with scenarios {
  in_plant(() => {
    file_order("A", 5, 25, [setpoint_rule, speed_rule])
    watching = start_watcher()
    while_held_open(_ => {
      until(6)
      save_ahu(21)
      save_fan(55)
      until(9)
      write_file("plant/ahu.ini", "[cooling]\nsetpoint = 99\n")
      wait(each(100ms, 10s))
      save_ahu(21)
      until(26)
    })

    stop(watching)
    lines = reported("A").lines()
    expect lines[0] == "A (Ann), 00:05 to 00:25: exceeded"
    expect lines[3].starts_with(
      "  unapproved: ahu.ini cooling/setpoint 21 -> 99 at 00:09; put back at "
    )
    expect lines[4].starts_with(
      "  unapproved: ahu.ini cooling/alarm 30 -> (none) at 00:09; put back at "
    )
  })
}

test "a save by a program that never closes the file is recorded once it's put back"
    with scenarios {
  sim.set_max_delay(0ms)  // The last two intervals depend on just when the watcher looks.
  in_plant(() => {
    watching = start_watcher()
    while_held_open(file => {
      until(2)
      rewrite(file, "[cooling]\nsetpoint = 99\n")
      until(12)
      rewrite(file, ahu(20))
      until(16)
    })

    stop(watching)
    expect changes_on_record() == [
      "unapproved: ahu.ini cooling/setpoint 20 -> 99 at 00:02",
      "unapproved: ahu.ini cooling/alarm 30 -> (none) at 00:02",
      "unapproved: ahu.ini cooling/setpoint 99 -> 20 between 00:11 and 00:13",
      "unapproved: ahu.ini cooling/alarm (none) -> 30 between 00:11 and 00:13",
    ]
  })
}

// Does order A's job in seconds 6 and 7, and returns its report once `scene` has run from second 9.
fn report_after_job(scene: fn(io.File)) -> Text {
  file_order("A", 5, 25, [setpoint_rule, speed_rule])
  watching = start_watcher()
  until(6)
  save_ahu(21)
  save_fan(55)
  until(9)
  while_held_open(scene)
  until(26)
  stop(watching)
  reported("A")
}

test "a state that's put back before it can be believed marks the verdict" with scenarios {
  in_plant(() => {
    (contents, lasts) = each(
      (ahu(99), 500ms),
      ("[cooling]\nsetpoint = 99\n", 500ms),
      ("[cooling]\nsetpoint = 21\n", 10s),
      ("", 10s),
    )

    report = report_after_job(file => {
      rewrite(file, contents)
      wait(lasts)
      rewrite(file, ahu(21))
    })

    expect report.starts_with("A (Ann), 00:05 to 00:25: fulfilled (uncertain)\n")
    expect report.lines()[3].starts_with("  out of view: ahu.ini between 00:09 and ")
  })
}

test "a slow save of an approved value neither counts against an order nor marks it"
    with scenarios {
  in_plant(() => {
    report = report_after_job(file => {
      file.resize(0)
      for part in ["[cooling]\nsetpoint = 2", "2\n", "alarm", " = 30\n"] {
        wait(3s)
        file.add(part)
      }
    })

    expect report == """
      A (Ann), 00:05 to 00:25: fulfilled
        done: ahu.ini cooling/setpoint
        done: line/fan.json speed
      Checked until 00:26
      """
  })
}

test "a touch doesn't pass off a paused save as whole" with scenarios {
  in_plant(() => {
    report = report_after_job(file => {
      rewrite(file, "[cooling]\nsetpoint = 2")
      wait(1s)
      touch_ahu()
      wait(1s)
      file.add("2\nalarm = 30\n")
    })

    expect report.starts_with("A (Ann), 00:05 to 00:25: fulfilled\n")
  })
}

type Cut = Int where 1 <= it <= 26
data Pause { after: Cut, lasts: Tenths, is_touched: Bool }
type Pauses = List<Pause> where it.size <= 3

test "a slow save is one change, wherever it pauses and whoever else closes the file" (
  pauses: Pauses,
) with scenarios {
  set_time_limit(120s)
  in_plant(() => {
    contents = ahu(22)
    _ = report_after_job(file => {
      file.resize(0)
      var written = 0
      for pause in pauses.sorted_by(each => each.after) {
        file.add(contents[written..pause.after])
        written = pause.after
        wait(200ms + 50ms * pause.lasts)
        if pause.is_touched { touch_ahu() }
        wait(200ms)
      }

      file.add(contents[written..])
    })

    expect changes_on_record().size == 3  // The first two are the job's.
    expect changes_on_record()[2].starts_with("covered by A: ahu.ini cooling/setpoint 21 -> 22 ")
  })
}

test "half of a number isn't believed because the save before it used up the wait" with scenarios {
  in_plant(() => {
    write_file("plant/ahu.ini", "[cooling]\nsetpoint = 20\n")
    watching = start_watcher()
    while_held_open(file => {
      until(2)
      rewrite(file, "[cooling]\nsetpoint = 21\n")
      wait(1.7s)
      rewrite(file, "[cooling]\nsetpoint = 2")
      wait(600ms)
      file.add("2\n")
      until(8)
    })

    stop(watching)
    expect changes_on_record()
      == ["unapproved: ahu.ini cooling/setpoint 20 -> 22 between 00:02 and 00:06"]
  })
}

test "a watcher that doesn't own a file doesn't take half of the next save for this one"
    with scenarios {
  sim.set_max_delay(0ms)
  in_plant(() => {
    write_file("plant/ahu.ini", "[cooling]\nsetpoint = 20\n")
    become_another_user()
    watching = start_watcher()
    while_held_open(file => {
      until(2)
      write_file("plant/ahu.ini", "[cooling]\nsetpoint = 21\n")
      (_, pause) = sim.pause_at_file_operation(
        each(1..=20),
        1s,
        () => wait(900ms),
        _ => rewrite(file, "[cooling]\nsetpoint = 2"),
      )
      expect pause is not none
      file.add("2\n")
    })

    stop_after_a_second(watching)
    expect not changes_on_record().any(line => line.contains("-> 2 "))
    expect changes_on_record().last()?.contains("-> 22 ") == true
  })
}

// By another program that closes the file, or by the one that keeps it open, at once or in two
// parts.
type Way = whole | unclosed | slow
data HeldSave { way: Way, is_approved: Bool, has_alarm: Bool, lasts: Tenths }
type HeldSaves = List<HeldSave> where it.size <= 3

test "while a file is kept open, no bad save goes unnoticed and no half of one is recorded" (
  saves: HeldSaves,
  is_owner: Bool,
) with scenarios {
  set_time_limit(120s)
  in_plant(() => {
    if not is_owner { become_another_user() }
    _ = report_after_job(file => {
      for save in saves {
        contents = "[cooling]\nsetpoint = {if save.is_approved { 22 } else { 99 }}\n"
          + if save.has_alarm { "alarm = 30\n" } else { "" }
        match save.way {
          :whole => write_file("plant/ahu.ini", contents)
          :unclosed => rewrite(file, contents)
          :slow => {
            rewrite(file, contents.first_bytes("[cooling]\nsetpoint = 2".size))
            wait(300ms)
            file.add(contents["[cooling]\nsetpoint = 2".size..])
          }
        }

        wait(100ms * save.lasts)
      }

      save_ahu(21)
    })

    expect not changes_on_record().any(line => line.contains("-> 2 ") or line.contains("-> 9 "))
    verdict = verdict_of("A")
    if saves.any(save => save.way is :whole and not (save.is_approved and save.has_alarm)) {
      expect verdict == "exceeded"
    } else if saves.any(save => not save.is_approved and save.lasts > 10) {
      expect verdict is "exceeded" | "fulfilled (uncertain)"
    } else if saves.all(save => save.is_approved and save.has_alarm) {
      expect verdict is "fulfilled" | "fulfilled (uncertain)"
    }
  })
}

test "a file that isn't split is recorded though it's soon put back" with scenarios {
  in_plant(() => {
    write_file("plant/firmware.bin", "version 1")
    watching = start_watcher()
    until(2)
    other = each("version 2", "v2", "version 1, patched")
    write_file("plant/firmware.bin", other)
    wait(each(50ms, 800ms))
    write_file("plant/firmware.bin", "version 1")
    until(5)
    stop(watching)
    expect changes_on_record() == [
      "unapproved: firmware.bin [file] {checksum("version 1")} -> {checksum(other)} at 00:02",
      "unapproved: firmware.bin [file] {checksum(other)} -> {checksum("version 1")} at 00:02",
    ]
  })
}

test "a file that's built by several appends is one save" with scenarios {
  in_plant(() => {
    watching = start_watcher()
    until(2)
    for part in ["", "\{", `{"speed": 5`, `{"speed": 55}`] {
      write_file("plant/line/fan.json", part)
      wait(200ms)
    }

    stop_after_a_second(watching)
    expect changes_on_record() == ["unapproved: line/fan.json speed 50 -> 55 at 00:02"]
  })
}
