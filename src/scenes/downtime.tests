// Changes that are made while the watcher is down, and saved again once it's back.
import io
import tasks
import server/scenarios { HostProcess, main_host, remove_file, wait, write_file }
import ../findings
import ./plant {
  Phase, Tenths, ahu, books_on_record, changes_on_record, file_order, in_plant, outstanding_numbers,
  reported, rewrite, rule, save_ahu, save_fan, second, seconds_at, setpoint_rule, short, speed_rule,
  start_watcher, stop, stop_after_a_second, until, values_text, verdict_of, while_held_open,
}

test "a change in downtime is covered if the window holds all of that time" with scenarios {
  in_plant(() => {
    file_order("A", 5, 15, [setpoint_rule, speed_rule])
    first = start_watcher()
    until(6)
    stop(first)
    save_ahu(21)
    save_fan(55)
    until(10)
    second_run = start_watcher()
    until(16)
    stop(second_run)
    expect short(second_run.stdout()) == """
      not watched between 00:06 and 00:11
      covered by A: ahu.ini cooling/setpoint 20 -> 21 between 00:06 and 00:11
      covered by A: line/fan.json speed 50 -> 55 between 00:06 and 00:11
      A (Ann), 00:05 to 00:15: fulfilled (uncertain)
        done: ahu.ini cooling/setpoint
        done: line/fan.json speed
        not watched between 00:06 and 00:11
      """
  })
}

test "a change in downtime that crosses the close is uncertain" with scenarios {
  in_plant(() => {
    file_order("A", 5, 15, [setpoint_rule, speed_rule])
    first = start_watcher()
    until(6)
    save_ahu(21)
    until(8)
    stop(first)
    save_fan(55)
    until(20)
    stop_after_a_second(start_watcher())
    expect reported("A") == """
      A (Ann), 00:05 to 00:15: partial (uncertain)
        done: ahu.ini cooling/setpoint
        maybe done: line/fan.json speed
        maybe covered by A: line/fan.json speed 50 -> 55 between 00:08 and 00:21 (uncertain: crosses an edge of A)
        not watched between 00:08 and 00:21
      Checked until 00:21
      """
  })
}

type Speed = Int where 0 <= it <= 3

// In each step, two technicians may save at once, and the watcher may stop or start.
data Step { ahu: Speed?, fan: Speed?, toggles_watcher: Bool }
type Shift = List<Step> where it.size <= 12

// What a watcher can know of one setting, worked out from the saves and not from the program.
data Truth { name: Text, recorded: Int, current: Int }

test "the record matches what technicians did, whenever the watcher was down" (shift: Shift)
    with scenarios {
  set_time_limit(120s)
  in_plant(() => {
    // Step n is at second n + 1, and the window holds steps 3 to 7.
    file_order("A", 4, 9, [setpoint_rule, speed_rule])
    var watching: HostProcess? = start_watcher()
    var down_since = 0
    var truths = [
      Truth { name: "cooling/setpoint", recorded: 20, current: 20 },
      Truth { name: "speed", recorded: 50, current: 50 },
    ]

    var expected = List<(Text, Text, Int, Int, findings.Standing)>()
    for index, step in shift + [Step { ahu: none, fan: none, toggles_watcher: false }] {
      time_now = index + 1
      until(time_now)
      setpoint = step.ahu.map(choice => [17, 18, 20, 22][choice])
      fan = step.fan.map(choice => [50, 55, 60, 61][choice])
      _ = tasks.all(
        () => if setpoint is some(value) { save_ahu(value) },
        () => if fan is some(value) { save_fan(value) },
      )

      truths[0].current = setpoint else truths[0].current
      truths[1].current = fan else truths[1].current
      wait(200ms)

      from = if watching is none { down_since } else { time_now }
      is_last = index == shift.size
      if watching is none and (step.toggles_watcher or is_last) {
        watching = start_watcher()
      } else if watching is none {
        continue
      } else if step.toggles_watcher {
        stop(watching.take() else panic("it's running"))
        down_since = time_now
      }

      for edit truth in truths {
        if truth.current == truth.recorded { continue }
        seconds_inside =
          List.filled_by(time_now - from + 1, at => from + at).count(at => 4 <= at < 9)
        standing: findings.Standing = if truth.current is 17 | 61 or seconds_inside == 0 {
          :unapproved
        } else if seconds_inside == time_now - from + 1 {
          :covered
        } else {
          :uncertain
        }

        expected.push((truth.name, "{truth.recorded}>{truth.current}", from, time_now, standing))
        truth.recorded = truth.current
      }
    }

    stop(watching else panic("the last step starts it"))
    found = books_on_record().found.map(finding => {
      change = finding.change
      (
        change.setting.name,
        values_text(change),
        seconds_at(change.when.earliest),
        seconds_at(change.when.latest),
        finding.standing(),
      )
    })

    expect found.sorted_by(each => (each.3, each.0)) == expected
  })
}

// Why the watcher doesn't see fan.cfg being created.
type Lapse = downtime | ignored | stall

// Creates fan.cfg unseen at second 3, before order B's window. Returns at second 7, inside it.
fn create_fan_early(lapse: Lapse, contents: Str) -> HostProcess {
  file_order("B", 5, 25, [rule("fan.cfg", "speed", `"min": 50, "max": 60`)])
  first = start_watcher(if lapse is :ignored { ["*.cfg"][..] } else { [] })
  until(2)
  wait(700ms)
  if lapse is :stall { first.signal(:stop) }
  if lapse is :downtime { stop(first) }
  until(3)
  write_file("plant/fan.cfg", contents)
  until(6)
  if lapse is :ignored { stop(first) }
  until(7)
  first
}

fn end_lapse(lapse: Lapse, take first: HostProcess) -> HostProcess {
  if lapse is not :stall { return start_watcher() }
  first.signal(:cont)
  wait(100ms)
  first
}

test "saving a value from before the window again doesn't get it covered" with scenarios {
  in_plant(() => {
    lapse = each(Lapse.downtime, Lapse.ignored)
    watching = end_lapse(lapse, create_fan_early(lapse, "speed = 55\n"))
    wait(200ms)
    main_host().run_function(() => {
      file = io.open_to_write("plant/fan.cfg")
      file.resize(0)
      wait(900ms)
      file.add("speed = 55\n")
      file.close()
    })

    until(26)
    stop(watching)
    expect verdict_of("B") == "partial (uncertain)"
    expect reported("B").lines()[1] == "  maybe done: fan.cfg speed"
    expect outstanding_numbers() == [1]
    expect changes_on_record().size == 1
      and changes_on_record()[0].starts_with(
        "maybe covered by B: fan.cfg speed (none) -> 55 between 00:0{if lapse is :ignored { 0 } else { 2 }} and "
      )
  })
}

// How a file is taken away before its text is saved again. A writer that keeps it open may pause
// between the lines, and may have begun before the watcher is back.
type Resave = removed | emptied | kept_open(pause: Tenths, is_early: Bool)

test "no order covers a value that was set unseen before its window, however it's saved again" (
  lapse: Lapse,
  resave: Resave,
  delay: Phase,
  absence: Tenths,
) with scenarios {
  set_time_limit(120s)
  in_plant(() => {
    contents = "mode = 1\nspeed = 55\n"
    first = create_fan_early(lapse, contents)
    watching = main_host().run_function(() => {
      is_early = resave is :kept_open(_, true) and lapse is not :stall
      early = if is_early { io.open_to_write("plant/fan.cfg") } else { none }
      if early is some(file) { file.resize(0) }
      resumed = end_lapse(lapse, first)
      wait(200ms * delay)
      if resave is :kept_open(pause, _) {
        file = take early else io.open_to_write("plant/fan.cfg")
        file.resize(0)
        wait(100ms * absence)
        file.add("mode = 1\n")
        wait(100ms * pause)
        file.add("speed = 55\n")
        file.close()
      } else {
        if resave is :removed {
          remove_file("plant/fan.cfg")
        } else {
          write_file("plant/fan.cfg", "")
        }

        wait(100ms * absence)
        write_file("plant/fan.cfg", contents)
      }

      resumed
    })

    until(26)
    stop(watching)

    // Setting it again is real work only if it was gone for long enough to be recorded.
    report = reported("B")
    expect not report.contains("\n  done: ")
      or (absence >= 10 and report.contains("speed 55 -> (none)"))
    found = books_on_record().found
    speed =
      found.first_where(each => each.change.setting.name == "speed") else panic("it's on record")
    expect speed.covered_by.is_empty() and speed.change.when.earliest <= second(3) + 100ms
  })
}

test "a restart doesn't put a temporary file on record, or backdate a file that was empty"
    with scenarios {
  in_plant(() => {
    first = create_fan_early(:downtime, "")
    write_file("plant/tmp1.ini", "k = 1\n")
    watching = end_lapse(:downtime, first)
    wait(200ms)
    remove_file("plant/tmp1.ini")
    write_file("plant/fan.cfg", "speed = 55\n")
    until(26)
    stop(watching)
    expect changes_on_record() == ["covered by B: fan.cfg speed (none) -> 55 at 00:07"]
  })
}

test "a file that's kept open and often saved is followed as usual after a restart" with scenarios {
  in_plant(() => {
    stop(start_watcher())
    while_held_open(file => {
      rewrite(file, ahu(0))
      watching = start_watcher()
      for count in 1..=30 {
        wait(500ms)
        rewrite(file, ahu(count, if 10 <= count < 20 { 99 } else { 30 }))
      }

      stop(watching)
    })

    expect changes_on_record().count(line => line.contains(" cooling/alarm ")) == 2
  })
}

test "a setting that was added in downtime isn't covered because its file is saved slowly"
    with scenarios {
  in_plant(() => {
    file_order("A", 5, 15, [rule("ahu.ini", "cooling/limit", `"max": 5`)])
    stop(start_watcher())
    main_host().run_function(() => {
      file = io.open_to_write("plant/ahu.ini")
      rewrite(file, ahu(20) + "mode = 1\nlimit = 5\n")
      until(6)
      watching = start_watcher()
      rewrite(file, ahu(20))
      for line in ["mode = 1\n", "limit = 5\n"] {
        wait(3s)
        file.add(line)
      }

      file.close()
      stop_after_a_second(watching)
    })

    expect changes_on_record()[1]
      .starts_with("maybe covered by A: ahu.ini cooling/limit (none) -> 5 between 00:00 ")
  })
}
