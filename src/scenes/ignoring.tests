// Leaving files out with --ignore.
import io
import tasks
import server/scenarios { main_host, remove_file, run_command, wait, write_file }
import ../model { Level }
import ./plant {
  Mishap, ahu, books_on_record, changed_files, changes_on_record, cut_power, end_by, file_order,
  has_state_folder, in_plant, make_folder, make_link, move_file, outstanding_numbers,
  outstanding_text, reported, rule, save_ahu, save_fan, seconds_at, set_mode, setpoint_rule, short,
  sign, start_watcher, stop, stop_after_a_second, until, values_text, watch_command, with_ahu_alone,
  write_unreported,
}

fn add_line(file: Str) {
  write_file("plant/{file}", "{scenarios.read_file("plant/{file}") else ""}a line\n")
}

test "a log and a backup copy bring no change, and leave a job unmarked" with scenarios {
  with_ahu_alone(() => {
    add_line("logs/trend.log")
    file_order("A", 5, 15, [setpoint_rule])
    watching = start_watcher(["*.log", "*.bak"])
    for at in 1..=21 {
      until(at)
      add_line("logs/trend.log")
      match at {
        6 => write_file("plant/ahu.ini.bak", ahu(20))
        9 => save_ahu(21)
        12 => remove_file("plant/ahu.ini.bak")
        17 => expect reported().contains("\nChanges that no order covers: 0\n")
        18 => save_ahu(21, 45)
        else => {}
      }
    }

    stop(watching)
    expect short(watching.stdout()) == """
      ignoring "*.log"
      ignoring "*.bak"
      baseline at 00:00: 2 values
      A (Ann), 00:05 to 00:15: filed
      covered by A: ahu.ini cooling/setpoint 20 -> 21 at 00:09
      A (Ann), 00:05 to 00:15: fulfilled
        done: ahu.ini cooling/setpoint
      unapproved: ahu.ini cooling/alarm 30 -> 45 at 00:18
      """
    expect outstanding_text() == """
      Outstanding: 1
        #2 unapproved: ahu.ini cooling/alarm 30 -> 45 at 00:18; in force
      Checked until 00:21
      """
  })
}

test "a pattern matches the whole of a file's name, and no folder's" with scenarios {
  with_ahu_alone(() => {
    watching = start_watcher(["*.log", "tmp*x*.ini", "a?.ini"])
    ignored = [".log", ".old.log", "x/y/b.log", "tmpx.ini", "tmp1x2x.ini", "a?.ini"]
    followed: List<Text> = ["b.LOG", "b.log.1", "blog", "tmp1.ini", "ab.ini", "old.log/c.ini"]
    for file in ignored.map(name => copy name) + followed {
      write_file("plant/{file}", "k = 1\n")
      wait(3s)
    }

    stop(watching)
    expect changed_files() == followed and outstanding_numbers().size == 6
  })
}

test "renaming from an ignored name is a save, and renaming to one is a removal" with scenarios {
  with_ahu_alone(() => {
    watching = start_watcher(["*.bak"])
    until(3)
    write_file("plant/new.bak", ahu(20, 45))
    until(6)
    move_file("plant/new.bak", "plant/ahu.ini")
    until(9)
    move_file("plant/ahu.ini", "plant/ahu.ini.bak")
    until(12)
    move_file("plant/ahu.ini.bak", "plant/other.ini")
    until(15)
    stop(watching)
    expect changes_on_record() == [
      "unapproved: ahu.ini cooling/alarm 30 -> 45 at 00:06",
      "unapproved: ahu.ini cooling/setpoint 20 -> (none) at 00:09",
      "unapproved: ahu.ini cooling/alarm 45 -> (none) at 00:09",
      "unapproved: other.ini cooling/setpoint (none) -> 20 at 00:12",
      "unapproved: other.ini cooling/alarm (none) -> 45 at 00:12",
    ]
  })
}

test "a pattern that's added to a record in use takes nothing off it" with scenarios {
  with_ahu_alone(() => {
    add_line("trend.log")
    first = start_watcher()
    until(3)
    add_line("trend.log")
    until(6)
    stop(first)
    add_line("trend.log")
    until(9)
    last = start_watcher(["*.log"])
    until(12)
    add_line("trend.log")
    until(15)
    remove_file("plant/trend.log")
    until(18)
    save_ahu(20, 45)
    until(21)
    expect short(last.stdout()) == """
      ignoring "*.log"
      not watched between 00:06 and 00:10
      unapproved: ahu.ini cooling/alarm 30 -> 45 at 00:18
      """
    expect outstanding_numbers() == [1, 2] and changed_files() == ["trend.log", "ahu.ini"]
    expect sign("accept 1-2") == "Accepted 2 changes\n"
  })
}

test "a file that's ignored for one run and never touched has no change" with scenarios {
  with_ahu_alone(() => {
    add_line("trend.log")
    stop_after_a_second(start_watcher())
    stop_after_a_second(start_watcher(["*.log"]))
    last = start_watcher()
    wait(3s)
    stop(last)
    expect changes_on_record().is_empty() and not last.stdout().contains("ignoring")
  })
}

test "moving a folder away doesn't list the ignored files that are on record in it" with scenarios {
  in_plant(() => {
    add_line("line/trend.log")
    stop(start_watcher())
    watching = start_watcher(["*.log"])
    move_file("plant/line", "line")
    wait(3s)
    stop(watching)
    expect changed_files() == ["line/fan.json"]
  })
}

test "an empty pattern, or one with a slash, is refused and creates nothing" with scenarios {
  in_plant(() => {
    good = each("", "--ignore '*.bak'")
    ran = run_command("{watch_command} {good} --ignore '{each("", "logs/*.log")}' {good}")
    expect ran.exit_code == 2 and ran.stdout == ""
    expect ran.stderr.contains("can't be empty or have a /")
    expect not has_state_folder()
  })
}

test "every start prints its patterns as text values, whatever they look like" with scenarios {
  in_plant(() => {
    for _ in 0..2 {
      watching = start_watcher(["-*", "a\"\nb", "-*"])
      stop(watching)
      expect watching.stdout().lines()[..3]
        == [`ignoring "-*"`, `ignoring "a\"\nb"`, `ignoring "-*"`]
    }
  })
}

test "an order that names an ignored file is never fulfilled without a mark" with scenarios {
  with_ahu_alone(() => {
    write_file("plant/tmp.ini", "k = 1\n")
    file_order("A", 5, 15, [setpoint_rule, rule("tmp.ini", "k", `"max": 1, "optional": true`)])
    stop_after_a_second(start_watcher(["tmp*"]))
    watching = start_watcher(["tmp*"])
    until(6)
    save_ahu(21)
    write_file("plant/tmp.ini", "k = 99\n")
    until(9)
    write_file("plant/tmp.ini", "k = 1\n")
    until(16)
    stop(watching)
    expect reported("A") == """
      A (Ann), 00:05 to 00:15: fulfilled (uncertain)
        done: ahu.ini cooling/setpoint
        not done: tmp.ini k (optional)
        out of view: tmp.ini since 00:00
      Checked until 00:16
      """
    stop(start_watcher())
    expect reported("A").contains("\n  out of view: tmp.ini between 00:00 and 00:17\n")
  })
}

test "an order isn't marked for a file that was only ignored before its window" with scenarios {
  with_ahu_alone(() => {
    file_order("A", 5, 15, [setpoint_rule])
    stop_after_a_second(start_watcher(["*.ini"]))
    watching = start_watcher(each([], ["*.log"]))
    until(6)
    save_ahu(21)
    until(16)
    stop(watching)
    expect reported("A").starts_with("A (Ann), 00:05 to 00:15: fulfilled\n")
  })
}

test "an order can't cover what was changed before its window, while the file was ignored"
    with scenarios {
  with_ahu_alone(() => {
    file_order("A", 5, 15, [setpoint_rule])
    stop_after_a_second(start_watcher())
    first = start_watcher(["*.ini"])
    until(3)
    save_ahu(21)
    until(6)
    end_by(each(Mishap.all), first)
    stop_after_a_second(start_watcher(each(["*.ini"], ["ahu*"])))
    until(9)
    last = start_watcher()
    until(12)
    save_ahu(21, 45)
    stop_after_a_second(last)
    expect changes_on_record() == [
      "maybe covered by A: ahu.ini cooling/setpoint 20 -> 21 between 00:01 and 00:10 "
        + "(uncertain: crosses an edge of A)",
      "unapproved: ahu.ini cooling/alarm 30 -> 45 at 00:12",
    ]
  })
}

test "whatever fails once a file is followed again, its change gets all the time it was ignored"
    with scenarios {
  with_ahu_alone(() => {
    first = start_watcher(["new*"])
    until(2)
    write_file("plant/new.ini", "bypass = 1\n")
    until(5)
    stop(first)
    simulate(() => {
      next = start_watcher()
      wait(500ms)
      next.signal(:kill)
    })

    cut_power()
    last = start_watcher()
    wait(1s)
    stop_after_a_second(last)
    expect reported().contains("\n  unapproved: new.ini bypass (none) -> 1 between 00:00 and ")
  })
}

test "a file that was put in an unreadable folder and then ignored gets both times" with scenarios {
  in_plant(() => {
    first = start_watcher()
    until(2)
    set_mode("plant/line", 0)
    until(4)
    write_unreported("plant/line/new.ini", "bypass = 1")
    until(6)
    stop(first)
    set_mode("plant/line", 0o755)
    for patterns in [["new*"][..], []] {
      watching = start_watcher(patterns)
      wait(3s)
      stop(watching)
    }

    expect reported().contains("line/new.ini bypass (none) -> 1 between 00:02 and 00:10")
  })
}

type FolderFate = opened | opened_in_downtime | removed | replaced_by_file

test "a folder that can't be read is on record for just that time, whatever its name"
    with scenarios {
  with_ahu_alone(() => {
    make_folder("plant/old.log")
    var watching = start_watcher(["*.log"])
    until(2)
    set_mode("plant/old.log", 0)
    until(5)
    if each(false, true) {
      stop(watching)
      watching = start_watcher(["*.log"])
    }

    until(8)
    match each(FolderFate.all) {
      :opened => set_mode("plant/old.log", 0o755)
      :opened_in_downtime => {
        stop(watching)
        set_mode("plant/old.log", 0o755)
        watching = start_watcher(["*.log"])
      }
      :removed => main_host().run_function(() => io.remove("plant/old.log"))
      :replaced_by_file => {
        main_host().run_function(() => io.remove("plant/old.log"))
        add_line("old.log")
      }
    }

    until(11)
    stop(watching)
    expect changes_on_record() == [
      `unapproved: old.log [file] (none) -> "unreadable" at 00:02`,
      `unapproved: old.log [file] "unreadable" -> (none) at 00:08`,
    ]
  })
}

test "an ignored file on record brings no change, whatever becomes of it or its folder"
    with scenarios {
  with_ahu_alone(() => {
    add_line("logs/trend.log")
    is_readable = each(true, false)
    if not is_readable { set_mode("plant/logs/trend.log", 0) }
    stop(start_watcher())
    watching = start_watcher(["*.log"])
    for mode in [u32(0), 0o755] {
      set_mode("plant/logs", mode)
      wait(3s)
    }

    remove_file("plant/logs/trend.log")
    wait(3s)
    if is_readable { make_folder("plant/logs/trend.log") }

    wait(3s)
    stop(watching)
    expect changed_files() == ["logs", "logs"]
  })
}

test "what's in a folder is in view once that has replaced an ignored link on record"
    with scenarios {
  with_ahu_alone(() => {
    make_link("..", "plant/old.log")
    stop(start_watcher())
    watching = start_watcher(["*.log"])
    main_host().run_function(() => {
      io.remove("plant/old.log")
      io.make_folders("plant/old.log")
    })

    until(5)
    write_file("plant/old.log/c.ini", "k = 1\n")
    until(8)
    stop(watching)
    expect changes_on_record() == [
      `unapproved: old.log [file] "link to .." -> (none) at 00:00`,
      "unapproved: old.log/c.ini k (none) -> 1 at 00:05",
    ]
  })
}

test "an ignored link marks an order whose file is behind it, and a folder of that name doesn't"
    with scenarios {
  with_ahu_alone(() => {
    file_order("A", 5, 15, [
      setpoint_rule,
      rule("old.log/c.ini", "k", `"max": 1, "optional": true`),
    ])
    (is_link, made_at) = each((true, 1), (true, 7), (false, 1))
    watching = start_watcher(["*.log"])
    until(made_at)
    if is_link { make_link("..", "plant/old.log") } else { make_folder("plant/old.log") }
    until(8)
    save_ahu(21)
    if made_at == 7 { main_host().run_function(() => io.remove("plant/old.log")) }
    until(16)
    stop(watching)
    expect changed_files() == ["ahu.ini"]
    verdict = if is_link { "fulfilled (uncertain)" } else { "fulfilled" }
    expect reported("A").starts_with("A (Ann), 00:05 to 00:15: {verdict}\n")
    expect reported("A").contains("\n  out of view: old.log between ") == is_link
  })
}

// A run ignores ahu.ini, line/fan.json, both or neither. Each is saved in the downtime before it,
// or while it's running.
data Outing { ignores_ahu: Bool, ignores_fan: Bool, before: Levels, during: Levels, end: Mishap }
data Levels { ahu: Level?, fan: Level? }
type Outings = List<Outing> where it.size <= 4

// What's known of one file, and when it was last followed.
data Trail { file: Text, recorded: Int = 0, current: Int = 0, followed_until: Int = 0 }

fn save_levels(edit trails: List<Trail>, levels: Levels) {
  _ = tasks.all(
    () => if levels.ahu is some(level) { save_ahu(level) },
    () => if levels.fan is some(level) { save_fan(level) },
  )

  trails[0].current = levels.ahu else trails[0].current
  trails[1].current = levels.fan else trails[1].current
}

test "each file's changes match a model, whichever runs ignore it and however they end" (
  outings: Outings,
) with scenarios {
  set_time_limit(120s)
  in_plant(() => {
    var trails: List<Trail> = [Trail { file: "ahu.ini" }, Trail { file: "line/fan.json" }]
    save_levels(edit trails, Levels { ahu: 0, fan: 0 })
    stop(start_watcher())
    untouched = Levels { ahu: none, fan: none }
    last = Outing {
      ignores_ahu: false,
      ignores_fan: false,
      before: untouched,
      during: untouched,
      end: :stop,
    }

    var expected = List<(Text, Text, Int, Int)>()
    for index, outing in outings + [last] {
      start = 4 * index + 2
      is_ignored = [outing.ignores_ahu, outing.ignores_fan]
      until(start - 1)
      save_levels(edit trails, outing.before)
      until(start)
      watching = start_watcher([
        if outing.ignores_ahu { "*.ini" } else { "*.INI" },
        if outing.ignores_fan { "f*" } else { "line*" },
      ])

      for at in [start, start + 1] {
        if at > start {
          until(at)
          save_levels(edit trails, outing.during)
        }

        for place, edit trail in trails {
          if is_ignored[place] { continue }
          if trail.current != trail.recorded {
            from = if at == start { trail.followed_until } else { at }
            expected.push((trail.file, "{trail.recorded}>{trail.current}", from, at))
          }

          // A crash leaves the record checked until the scan at the start.
          trail.followed_until = if outing.end is :stop { start + 2 } else { start }
          trail.recorded = trail.current
        }
      }

      until(start + 2)
      end_by(outing.end, watching)
    }

    found = books_on_record().found.map(finding => {
      change = finding.change
      (
        change.setting.file,
        values_text(change),
        seconds_at(change.when.earliest),
        seconds_at(change.when.latest),
      )
    })

    expect found.sorted_by(each => (each.3, each.0)) == expected
  })
}
