// A full disk, disk faults and power cuts.
import server/scenarios { main_host, wait, write_file }
import ./plant {
  books_on_record, end_by, file_order, in_plant, reported, save_ahu, setpoint_rule, short,
  speed_rule, start_watcher, stop, stop_after_a_second, until, values_text,
}

test "a value that's put back while the disk is full is still recorded" with scenarios {
  in_plant(() => {
    watching = start_watcher()
    scenarios.set_disk_fault(:error)
    until(2)
    save_ahu(99)
    until(3)
    save_ahu(20)
    until(4)
    expect not watching.stdout().contains("unapproved")
    scenarios.set_disk_fault(:ok)
    stop_after_a_second(watching)
    expect watching.stderr().count("can't save") == 1
    expect reported() == """
      Changes that no order covers: 2
        unapproved: ahu.ini cooling/setpoint 20 -> 99 at 00:02; put back at 00:03
        unapproved: ahu.ini cooling/setpoint 99 -> 20 at 00:03
      Checked until 00:05
      """
  })
}

test "whatever fails, what was printed stays on record, and nothing is there twice" with scenarios {
  in_plant(() => {
    file_order("A", 1, 3, [setpoint_rule, speed_rule])
    var watching = start_watcher()
    until(1)
    simulate(() => {
      save_ahu(99)
      wait(600ms)
      save_ahu(21)
      until(4)
    })

    printed = short(watching.stdout())
    end_by(:power_cut, watching)
    watching = start_watcher()
    stop_after_a_second(watching)

    books = books_on_record()
    moves = books.found.map(finding => values_text(finding.change))
    expect moves == ["20>99", "99>21"] or (moves == ["20>21"] and not printed.contains("99"))
    expect books.closed.keys() == ["A"]
    verdict = reported("A").lines()[0]
    for line in printed.lines() {
      if line.starts_with("A (Ann)") and not line.ends_with("filed") { expect line == verdict }
    }
  })
}

test "a fault at a restart doesn't pass off a new file as made later" with scenarios {
  in_plant(() => {
    file_order("A", 3, 6, [setpoint_rule, speed_rule])
    stop(start_watcher())
    write_file("plant/line/new.ini", "bypass = 1")
    until(4)
    simulate(() => {
      first = start_watcher()
      wait(3s)
      first.signal(:kill)
    })

    main_host().start()
    last = start_watcher()
    wait(1s)
    stop_after_a_second(last)
    expect reported().contains("\n  unapproved: line/new.ini bypass (none) -> 1 between 00:00 and ")
  })
}
