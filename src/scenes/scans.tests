// Changes that inotify doesn't report, and files that are out of view.
import server/scenarios { main_host, wait, write_file }
import ./plant {
  Phase, Tenths, ahu, changes_on_record, file_order, in_plant, make_link, move_file, now,
  outstanding_numbers, reported, rule, save_ahu, save_fan, second, set_mode, setpoint_rule, short,
  speed_rule, start_watcher, stop, stop_after_a_second, touch_ahu, until, verdict_of,
  with_ahu_alone, write_unreported,
}

test "a change that inotify doesn't report is found by the scan at the next edge" with scenarios {
  in_plant(() => {
    file_order("A", 5, 15, [setpoint_rule, speed_rule])
    watching = start_watcher()
    wait(second(15) - 200ms - now())  // This is after the scan that comes before the edge.
    write_unreported("plant/ahu.ini", "[cooling]\nsetpoint = 20")
    until(16)
    stop(watching)
    expect reported("A").starts_with("A (Ann), 00:05 to 00:15: partial (uncertain)\n")
    expect reported("A")
      .contains("unapproved: ahu.ini cooling/alarm 30 -> (none) between 00:14 and 00:16")
  })
}

test "a touch just after the close doesn't move an unreported change out of the window"
    with scenarios {
  in_plant(() => {
    file_order("A", 5, 15, [setpoint_rule, speed_rule])
    wait(400ms)  // So the first round after each edge is this far behind it.
    watching = start_watcher()
    until(6)
    save_ahu(21)
    save_fan(55)
    until(7)
    write_unreported("plant/ahu.ini", ahu(21, alarm: 99))
    until(15)
    touch_ahu()
    stop_after_a_second(watching)
    expect reported("A").starts_with("A (Ann), 00:05 to 00:15: exceeded\n")
  })
}

test "an unreported change keeps to its side of an edge, whatever follows it" (
  phase: Phase,
  lead: Tenths,
  is_at_close: Bool,
  is_saved_again: Bool,
) with scenarios {
  set_time_limit(120s)
  in_plant(() => {
    file_order("A", 8, 16, [setpoint_rule, speed_rule])
    wait(100ms * phase)
    watching = start_watcher()
    edge = if is_at_close { 16 } else { 8 }
    wait(second(edge - 1) - 100ms * lead - now())  // Times are only good to a second.
    write_unreported("plant/ahu.ini", ahu(21))
    until(edge)
    if is_saved_again { save_ahu(21) } else { touch_ahu() }
    until(17)
    stop(watching)
    expect changes_on_record().size == 1
    expect changes_on_record()[0].starts_with(if is_at_close { "covered by" } else { "unapproved" })

    // What wrote one value unseen may have written others, and put them back.
    if is_at_close { expect verdict_of("A") == "partial (uncertain)" }
  })
}

test "a verdict that's reached while the tree is only polled is marked" with scenarios {
  in_plant(() => {
    file_order("A", 5, 15, [setpoint_rule, speed_rule])
    watching = start_watcher()
    until(2)
    wait(600ms)  // The watcher has had a round in this second.
    main_host().edit_disk(disk => disk.max_watches = 1)
    write_file("plant/more/a~", "")
    until(6)
    save_ahu(21)
    save_fan(55)
    until(17)
    stop(watching)
    expect watching.stderr().contains("polling")
    expect reported("A").starts_with("A (Ann), 00:05 to 00:15: fulfilled (uncertain)\n")
    expect reported("A").contains("\n  not watched between 00:02 and ")
  })
}

test "a tree that goes and comes back is polled meanwhile, and is then followed again"
    with scenarios {
  with_ahu_alone(() => {
    watching = start_watcher()
    until(2)
    move_file("plant", "away")
    until(7)
    move_file("away", "plant")
    until(11)
    save_ahu(20, alarm: 45)
    stop_after_a_second(watching)
    expect watching.stderr().count("polling") == 1
    expect watching.stdout().contains("\nnot watched between ")
    expect outstanding_numbers() == [1, 2, 3, 4, 5]
    untimed = changes_on_record().map(line => line.cut_text(" between ").0.cut_text(" at ").0)
    expect untimed.join("\n") == """
      unapproved: ahu.ini cooling/setpoint 20 -> (none)
      unapproved: ahu.ini cooling/alarm 30 -> (none)
      unapproved: ahu.ini cooling/setpoint (none) -> 20
      unapproved: ahu.ini cooling/alarm (none) -> 30
      unapproved: ahu.ini cooling/alarm 30 -> 45
      """
  })
}

test "a file that was put in an unreadable folder gets all of that time" with scenarios {
  in_plant(() => {
    // Its edges bring scans while the folder is unreadable.
    file_order("A", 4, 6, [setpoint_rule, speed_rule])
    watching = start_watcher()
    until(2)
    set_mode("plant/line", 0)
    until(5)
    write_unreported("plant/line/new.ini", "bypass = 1")
    until(8)
    set_mode("plant/line", 0o755)
    until(10)
    stop(watching)
    expect reported().contains(`line [file] (none) -> "unreadable" at 00:02; put back at 00:08`)
    expect reported().contains("line/new.ini bypass (none) -> 1 between 00:02 and 00:09")
  })
}

test "an order is marked if one of its files is a link throughout its window" with scenarios {
  in_plant(() => {
    write_file("fan.json", `{"speed": 50}`)
    make_link("../fan.json", "plant/fan.json")
    file_order("A", 5, 15, [
      setpoint_rule,
      rule("fan.json", "speed", `"max": 60, "optional": true`),
    ])
    watching = start_watcher()
    until(6)
    save_ahu(21)
    write_file("fan.json", `{"speed": 99}`)
    until(17)
    expect short(watching.stdout()).ends_with("\n  out of view: fan.json since 00:00")
    move_file("fan.json", "plant/fan.json")
    stop_after_a_second(watching)
    expect reported("A") == """
      A (Ann), 00:05 to 00:15: fulfilled (uncertain)
        done: ahu.ini cooling/setpoint
        not done: fan.json speed (optional)
        unapproved: fan.json speed (none) -> 99 between 00:00 and 00:18 (uncertain: crosses an edge of A)
        out of view: fan.json between 00:00 and 00:18
      Checked until 00:18
      """
  })
}
