// Saves that are made while the watcher is frozen or busy.
import file_details
import io
import sim
import server/scenarios { HostProcess, main_host, wait, write_file }
import ../model { Level }
import ./plant {
  Tenths, ahu, changes_on_record, file_order, in_plant, make_link, move_file, now, reported,
  rewrite, rule, save_ahu, save_fan, save_others, second, setpoint_rule, short, speed_rule,
  start_watcher, stop, stop_after_a_second, until, verdict_of, with_ahu_alone,
}

test "freezing the watcher doesn't move an early change into the window" with scenarios {
  in_plant(() => {
    file_order("A", 10, 20, [setpoint_rule, speed_rule])
    watching = start_watcher()
    until(3)
    wait(600ms)  // The watcher has had a round in this second.
    watching.signal(:stop)
    until(4)
    save_ahu(21)
    until(12)
    watching.signal(:cont)
    stop_after_a_second(watching)
    expect short(watching.stdout()).lines()[2..] == [
      "not watched between 00:03 and 00:13",
      "maybe covered by A: ahu.ini cooling/setpoint 20 -> 21 between 00:03 and 00:13 (uncertain: crosses an edge of A)",
    ]
  })
}

test "a freeze marks the verdict, wherever in a round it begins" with scenarios {
  sim.set_max_delay(0ms)
  in_plant(() => {
    file_order("A", 2, 5, [setpoint_rule, speed_rule])
    watching = start_watcher()

    // This save changes nothing, and brings the round that has the scan for the window's opening.
    wait(second(2) - now())
    save_ahu(20)
    (_, freeze) = sim.pause_at_file_operation(each(1..=30), 1m, () => until(16), _ => wait(10s))
    expect freeze is not none
    stop(watching)
    expect reported("A").starts_with("A (Ann), 00:02 to 00:05: partial (uncertain)\n")
    expect reported("A").contains("\n  not watched between ")
  })
}

test "a value that's put back during a short freeze marks the verdict" with scenarios {
  in_plant(() => {
    file_order("A", 5, 15, [setpoint_rule, speed_rule])
    watching = start_watcher()
    until(6)
    save_ahu(21)
    save_fan(55)
    until(7)
    watching.signal(:stop)
    save_ahu(21, alarm: 99)
    wait(3.5s)
    save_ahu(21)
    watching.signal(:cont)
    until(16)
    stop(watching)
    expect reported("A") == """
      A (Ann), 00:05 to 00:15: fulfilled (uncertain)
        done: ahu.ini cooling/setpoint
        done: line/fan.json speed
        out of view: ahu.ini between 00:06 and 00:11
      Checked until 00:16
      """
  })
}

type Route = in_place | renamed | kept_open
data FrozenSave { route: Route, setpoint: Level }
type FrozenSaves = List<FrozenSave> where 1 <= it.size <= 3

test "a short freeze marks a verdict exactly when it may have hidden a save" (saves: FrozenSaves)
    with scenarios {
  set_time_limit(120s)
  in_plant(() => {
    file_order("A", 5, 15, [setpoint_rule, speed_rule])
    watching = start_watcher()
    until(6)
    save_ahu(21)
    save_fan(55)
    until(7)
    watching.signal(:stop)
    main_host().run_function(() => {
      var writers = List<io.File>()
      for save in saves {
        contents = ahu(19 + save.setpoint)
        match save.route {
          :in_place => write_file("plant/ahu.ini", contents)
          :renamed => io.save("plant/ahu.ini", contents)
          :kept_open => {
            writers.push(io.open_to_write("plant/ahu.ini"))
            rewrite(writers[writers.size - 1], contents)
          }
        }

        wait(1.2s)
      }

      watching.signal(:cont)
      until(16)
    })

    stop(watching)

    // The watcher can only be sure of one whole save, and only if it sees what that saved. Linux
    // reports any number of renames in a row as one.
    is_certain = saves.size == 1 and saves[0].route is :in_place and saves[0].setpoint != 2
    expect verdict_of("A").ends_with("(uncertain)") == not is_certain
  })
}

// Saves a file by way of one that's written outside the tree.
fn bring_in(file: Path, contents: [u8], is_linked: Bool = false) {
  write_file("staged", contents)
  if not is_linked { return move_file("staged", file) }
  main_host().run_function(() => {
    io.remove(file)
    file_details.make_hard_link("staged", file)
    io.remove("staged")
  })
}

test "saves that are moved or linked in during a stall mark the verdict" with scenarios {
  with_ahu_alone(() => {
    is_linked = each(false, true)
    file_order("A", 5, 15, [setpoint_rule])
    watching = start_watcher()
    until(6)
    if is_linked { save_ahu(21) }
    until(7)
    watching.signal(:stop)
    bring_in("plant/ahu.ini", ahu(21, 99), is_linked)
    wait(2s)
    bring_in("plant/ahu.ini", ahu(21), is_linked)
    watching.signal(:cont)
    until(16)
    stop(watching)
    expect verdict_of("A") == "fulfilled (uncertain)"
    expect reported("A").contains("\n  out of view: ahu.ini between ")
  })
}

test "with no stall, saves that are moved in are recorded and leave no mark" with scenarios {
  with_ahu_alone(() => {
    has_alarm = each(true, false)
    file_order("A", 5, 15, [setpoint_rule])
    watching = start_watcher()
    until(7)
    if has_alarm { bring_in("plant/ahu.ini", ahu(21, 99)) }
    until(9)
    bring_in("plant/ahu.ini", ahu(21))
    until(16)
    stop(watching)
    expect verdict_of("A") == if has_alarm { "exceeded" } else { "fulfilled" }
    expect not has_alarm
      or changes_on_record()[1..] == [
        "unapproved: ahu.ini cooling/alarm 30 -> 99 at 00:07",
        "unapproved: ahu.ini cooling/alarm 99 -> 30 at 00:09",
      ]
  })
}

// What can be done to line/fan.json.
type Act =
  | overwrite
  | link_in
  | remove
  | remove_folder
  | move_in
  | replace_from_beside
  | create_again
  | swap_folder

fn act_on_fan(act: Act, speed: Int) {
  contents = "\{\"speed\": {speed}}"
  match act {
    :overwrite => save_fan(speed)
    :link_in => bring_in("plant/line/fan.json", contents, is_linked: true)
    :remove => main_host().run_function(() => io.remove("plant/line/fan.json"))
    :remove_folder => move_file("plant/line", "line{speed}")
    :move_in => bring_in("plant/line/fan.json", contents)
    :replace_from_beside => main_host().run_function(() => io.save("plant/line/fan.json", contents))
    :create_again => {
      act_on_fan(:remove, speed)
      save_fan(speed)
    }
    :swap_folder => {
      write_file("next/fan.json", contents)
      act_on_fan(:remove_folder, speed)
      move_file("next", "plant/line")
    }
  }
}

fn Act.saves(self) -> Bool { self is not :remove | :remove_folder }

// Returns the report on an order that allows whatever a scene may leave, once that has run in a
// stall. The order is for the setpoint and `other_rule`.
fn report_after_stall(other_rule: Str, scene: fn(HostProcess), patterns: [Str] = []) -> Text {
  file_order("A", 5, 15, [setpoint_rule, other_rule])
  watching = start_watcher(patterns)
  until(6)
  save_ahu(21)
  until(7)
  scene(watching)
  watching.signal(:cont)
  until(17)
  stop(watching)
  reported("A")
}

fn fan_rule(last: Act) -> Text {
  allowed = if last.saves() { `"max": 60` } else { `"remove": true` }
  rule("line/fan.json", "speed", allowed + `, "optional": true`)
}

test "a value that's replaced in a stall marks its order, however it came and went" with scenarios {
  set_time_limit(120s)
  in_plant(() => {
    (first, last) = (each(Act.all.filter(act => act.saves())), each(Act.all))
    report = report_after_stall(fan_rule(last), watching => {
      watching.signal(:stop)
      act_on_fan(first, 99)
      wait(2s)
      act_on_fan(last, 55)
    })

    expect report.starts_with("A (Ann), 00:05 to 00:15: fulfilled (uncertain)\n")
    expect report.contains("\n  out of view: line")
  })
}

test "one act in a stall marks its order only if two could have looked the same" with scenarios {
  in_plant(() => {
    act = each(Act.all)
    _ = report_after_stall(fan_rule(act), watching => {
      watching.signal(:stop)
      act_on_fan(act, 55)
      wait(2s)
    })

    // A rename may be several, a file that's created and written may have been linked in first, and
    // one event stands for all that was in a folder.
    is_certain = act is :overwrite | :link_in | :remove
    expect verdict_of("A") == if is_certain { "fulfilled" } else { "fulfilled (uncertain)" }
  })
}

test "a save that began before a stall and is replaced in it marks its order" with scenarios {
  in_plant(() => {
    _ = report_after_stall(fan_rule(:overwrite), watching => {
      main_host().run_function(() => {
        file = io.open_to_write("plant/line/fan.json")
        file.resize(0)
        wait(300ms)
        watching.signal(:stop)
        file.add(`{"speed": 99}`)
        file.close()
      })

      wait(2s)
      save_fan(55)
    })

    expect verdict_of("A") == "fulfilled (uncertain)"
  })
}

test "a folder or a link that comes and goes in a stall marks the orders for what's below it"
    with scenarios {
  in_plant(() => {
    (is_link, patterns) = (each(false, true), each([], ["extra"][..]))
    extra_rule = rule("extra/fan.json", "speed", `"max": 60, "optional": true`)
    report = report_after_stall(extra_rule, watching => {
      watching.signal(:stop)
      write_file("next/fan.json", `{"speed": 99}`)
      if is_link { make_link("../next", "plant/extra") } else { move_file("next", "plant/extra") }

      wait(2s)
      move_file("plant/extra", "gone")
    }, patterns)

    expect report.starts_with("A (Ann), 00:05 to 00:15: fulfilled (uncertain)\n")
    expect report.contains("\n  out of view: extra between ")
  })
}

type Crowd = Int where 0 <= it <= 5

// The freeze begins `lead` before the close, and lasts for 3.5 seconds.
test "a value that's put back in a stall is marked, wherever that falls and whatever else goes on" (
  lead: Tenths,
  crowd: Crowd,
  is_ignored: Bool,
  is_stopped: Bool,
) with scenarios {
  set_time_limit(120s)
  with_ahu_alone(() => {
    file_order("A", 5, 15, [setpoint_rule])
    save_others(crowd, 1)
    patterns = if is_ignored { ["c*"][..] } else { [] }
    watching = start_watcher(patterns)
    until(6)
    save_ahu(21)
    wait(second(15) - 100ms * lead - now())
    watching.signal(:stop)
    save_others(crowd, 2)
    save_ahu(21, 99)
    wait(2s)
    save_ahu(21)
    wait(1.5s)
    if is_stopped { watching.signal(:term) }
    watching.signal(:cont)
    until(20)
    stop(watching)
    stop_after_a_second(start_watcher(patterns))  // The stop may have come before the close.
    expect verdict_of("A") == "fulfilled (uncertain)"
    expect reported("A").contains("\n  out of view: ahu.ini between ")
  })
}

test "a value that's put back in a stall is marked, wherever in a round the stall begins"
    with scenarios {
  sim.set_max_delay(0ms)
  set_time_limit(120s)
  with_ahu_alone(() => {
    file_order("A", 5, 15, [setpoint_rule])
    watching = start_watcher()
    until(6)
    save_ahu(21)
    wait(second(13) + 900ms - now())
    (_, freeze) = sim.pause_at_file_operation(
      each(1..=20),
      1m,
      () => until(20),
      _ => {
        save_ahu(21, 99)
        wait(2s)
        save_ahu(21)
      },
    )

    expect freeze is not none
    stop(watching)
    expect verdict_of("A") == "fulfilled (uncertain)"
  })
}

test "a stall across the close marks nothing if the order's files weren't saved" with scenarios {
  with_ahu_alone(() => {
    file_order("A", 5, 15, [setpoint_rule])
    save_others(2, 1)
    watching = start_watcher(["c0*"])
    until(6)
    save_ahu(21)
    until(12)
    watching.signal(:stop)
    save_others(2, 1)
    until(15)
    if each(false, true) { watching.signal(:term) }
    watching.signal(:cont)
    until(18)
    stop(watching)
    expect verdict_of("A") == "fulfilled"
  })
}
