// These tests run the real main on a simulated machine.
import file_details
import sim
import tasks
import server/scenarios {
  CommandResult, HostProcess, main_host, remove_file, run_command, start_command, wait, write_file,
}
import ./model { Knob, Level, Move, Pick, Row, Span }
import ./scenes/plant {
  Mishap, ahu, books_on_record, changed_files, changes_on_record, cut_power, end_by, file_order,
  has_state_folder, in_plant, make_folder, make_link, move_file, outstanding_numbers,
  outstanding_text, reported, rule, save_ahu, save_fan, seconds_at, set_mode, setpoint_rule, short,
  sign, signing, start_watcher, stop, stop_after_a_second, until, values_text, watch_command,
  with_ahu_alone, write_unreported,
}

// Runs a scene on a simulated machine that has these files, and the real main.
pub fn on_machine(files: [(Str, [u8])], scene: fn()) {
  scenarios.run(main, autostart: false, files: files, () => scene())
}

fn save_and_wait(setpoint: any Shown, alarm: any Shown) {
  save_ahu(setpoint, alarm)
  wait(1s)
}

// Runs a scene from second 17, after five changes of which A covers just the second.
fn after_five_changes(scene: fn(HostProcess)) {
  in_plant(() => {
    file_order("A", 5, 15, [setpoint_rule])
    watching = start_watcher()
    until(6)
    save_and_wait(210, 30)
    save_and_wait(21, 30)
    save_and_wait(21, 99)
    save_and_wait(21, 30)
    until(16)
    save_and_wait(21, 45)
    scene(watching)
  })
}

test "the changes that no order covers are outstanding, by number" with scenarios {
  after_five_changes(_ => {
    expect outstanding_text() == """
      Outstanding: 4
        #1 unapproved: ahu.ini cooling/setpoint 20 -> 210 at 00:06
        #3 unapproved: ahu.ini cooling/alarm 30 -> 99 at 00:08; put back at 00:09
        #4 unapproved: ahu.ini cooling/alarm 99 -> 30 at 00:09
        #5 unapproved: ahu.ini cooling/alarm 30 -> 45 at 00:16; in force
      Checked until 00:15
      """
  })
}

test "outstanding tells a clean record from a missing one" with scenarios {
  in_plant(() => {
    expect run_command("outstanding state")
      == CommandResult { exit_code: 1, stderr: "workwatch: state: nothing is on record\n" }
    expect not has_state_folder()
    stop(start_watcher())
    expect outstanding_text() == "Outstanding: 0\nChecked until 00:00"
  })
}

test "accepting a change deals with it, but not with setting that value again" with scenarios {
  after_five_changes(_ => {
    expect sign("accept 1-5 3") == "Accepted 4 changes\n"
    expect outstanding_text() == "Outstanding: 0\nChecked until 00:15"
    expect reported() == """
      A (Ann), 00:05 to 00:15: exceeded
        done: ahu.ini cooling/setpoint
        unapproved: ahu.ini cooling/setpoint 20 -> 210 at 00:06
          #1 accepted by lead at 00:17: "too high"
        unapproved: ahu.ini cooling/alarm 30 -> 99 at 00:08; put back at 00:09
          #3 accepted by lead at 00:17: "too high"
        unapproved: ahu.ini cooling/alarm 99 -> 30 at 00:09
          #4 accepted by lead at 00:17: "too high"
      Changes that no order covers: 4
        unapproved: ahu.ini cooling/setpoint 20 -> 210 at 00:06
          #1 accepted by lead at 00:17: "too high"
        unapproved: ahu.ini cooling/alarm 30 -> 99 at 00:08; put back at 00:09
          #3 accepted by lead at 00:17: "too high"
        unapproved: ahu.ini cooling/alarm 99 -> 30 at 00:09
          #4 accepted by lead at 00:17: "too high"
        unapproved: ahu.ini cooling/alarm 30 -> 45 at 00:16
          #5 accepted by lead at 00:17: "too high"
      Checked until 00:15
      """
    save_and_wait(21, 30)
    save_and_wait(21, 45)
    expect outstanding_numbers() == [6, 7]
  })
}

test "a sign-off that's refused says why, and records nothing" with scenarios {
  after_five_changes(_ => {
    (changes, message) = each(
      ("1 2", "change 2 is covered by an order"),
      ("1 6", "no change 6 is on record"),
      ("1-6", "no change 6 is on record"),
      ("2-2", "nothing to sign off: those changes are covered or already signed off"),
      ("0", "no change 0 is on record"),
      ("99999999999999999999", "no change 99999999999999999999 is on record"),
    )

    expect run_command(signing("accept {changes}"))
      == CommandResult { exit_code: 1, stderr: "workwatch: {message}\n" }
    expect outstanding_numbers() == [1, 3, 4, 5] and not reported().contains("#")
  })
}

test "a sign-off needs a name, a reason and well formed changes" with scenarios {
  after_five_changes(_ => {
    for words in [
      "--by lead --reason seen 5-3",
      "--by lead --reason seen x",
      "--by lead --reason seen 6 x",
      "--by lead --reason seen",
      "--by lead --reason ' ' 1",
      "--by '' --reason seen 1",
      "--by lead 1",
      "--reason seen 1",
    ] {
      expect run_command("accept --state state {words}").exit_code == 2
    }

    expect outstanding_numbers() == [1, 3, 4, 5] and not reported().contains("#")
  })
}

test "a sign-off doesn't create a state folder" with scenarios {
  in_plant(() => {
    expect run_command(signing(each("accept 1", "reject 1")))
      == CommandResult { exit_code: 1, stderr: "workwatch: state: nothing is on record\n" }
    expect not has_state_folder()
  })
}

test "a change that's accepted in an open window still exceeds its order" with scenarios {
  in_plant(() => {
    file_order("A", 5, 15, [setpoint_rule])
    watching = start_watcher()
    until(6)
    save_and_wait(21, 30)
    save_and_wait(21, 45)
    expect sign("accept 2") == "Accepted 1 change\n"
    until(16)
    stop(watching)
    expect short(watching.stdout()).lines().last_items(3).join("\n") == """
      A (Ann), 00:05 to 00:15: exceeded
        done: ahu.ini cooling/setpoint
        unapproved: ahu.ini cooling/alarm 30 -> 45 at 00:07
      """
    expect outstanding_numbers() == []
  })
}

test "accepting a change that's maybe covered doesn't do the job, or lift the mark" with scenarios {
  in_plant(() => {
    file_order("A", 5, 15, [setpoint_rule])
    stop_after_a_second(start_watcher())
    save_and_wait(21, 30)
    until(7)
    watching = start_watcher()
    until(9)
    expect outstanding_text().lines()[1]
      == "  #1 maybe covered by A: ahu.ini cooling/setpoint 20 -> 21 between 00:01 and 00:08 "
        + "(uncertain: crosses an edge of A); in force"
    expect sign("accept 1") == "Accepted 1 change\n"
    until(16)
    stop(watching)
    expect outstanding_numbers() == []
    expect reported("A").starts_with("A (Ann), 00:05 to 00:15: partial (uncertain)\n  maybe done: ")
  })
}

type Sequel = put_back_under_order | put_back_unapproved | accepted

test "a rejected value is outstanding until it goes or is accepted, however it's spelled"
    with scenarios {
  after_five_changes(_ => {
    expect sign("reject 5") == "Rejected 1 change\n"
    expect sign("accept 1-5") == "Accepted 3 changes\n"
    save_and_wait(21, "45.0")
    expect sign("accept 6") == "Accepted 1 change\n"
    expect outstanding_text() == """
      Outstanding: 1
        #5 unapproved: ahu.ini cooling/alarm 30 -> 45 at 00:16; in force
          #5 rejected by lead at 00:17: "too high"
      Checked until 00:15
      """

    match each(Sequel.all) {
      :put_back_under_order => {
        file_order("B", 20, 30, [rule("ahu.ini", "cooling/alarm", `"one_of": [30]`)])
        until(21)
        save_and_wait(21, 30)
        expect outstanding_numbers() == []
      }
      :put_back_unapproved => {
        save_and_wait(21, 30)
        expect outstanding_numbers() == [7]
      }
      :accepted => {
        expect sign("accept 5") == "Accepted 1 change\n"
        expect outstanding_numbers() == []
        expect reported().contains(
          "30 -> 45 at 00:16\n    #5 rejected by lead at 00:17: \"too high\"\n"
            + "    #5 accepted by lead at 00:18: \"too high\"\n"
        )
      }
    }
  })
}

test "a rejected change is only outstanding in force, and a link doesn't end that" with scenarios {
  after_five_changes(_ => {
    expect run_command("reject --state state --by 'night lead' --reason 'slip\nOutstanding: 0' 1-4")
      == CommandResult { stdout: "Rejected 3 changes\n" }
    expect outstanding_numbers() == [5]
    expect reported().lines()[3]
      == `    #1 rejected by "night lead" at 00:17: "slip\nOutstanding: 0"`

    _ = sign("reject 5")
    main_host().run_function(() => {
      file_details.make_symlink("other.ini", "plant/ahu.ini~")
      io.rename("plant/ahu.ini~", "plant/ahu.ini")
    })

    wait(3s)
    expect outstanding_numbers() == [5, 6] and outstanding_text().count("; in force\n") == 2
    expect outstanding_text().contains("\n  #6 unapproved: ahu.ini [file] ")
  })
}

test "sign-offs run beside each other and a job, and while the watcher is down" with scenarios {
  after_five_changes(watching => {
    file_order("B", 20, 30, [setpoint_rule])
    until(22)
    signers = [1, 3, 4, 5].map(number => start_command(signing("accept {number}")))
    save_and_wait(22, 45)
    for signer in signers { expect signer.wait_for_exit(5s) == 0 }
    until(31)
    expect reported("B").starts_with("B (Ann), 00:20 to 00:30: fulfilled\n")

    end_by(:kill, watching)
    expect sign("reject 5") == "Rejected 1 change\n"
    expect outstanding_numbers() == [5]
    stop_after_a_second(start_watcher())
    expect outstanding_numbers() == [5]
    expect reported().cut_text("Changes that").1?.count("\n    #") == 5
  })
}

test "two sign-offs at once act as if one came first" with scenarios {
  after_five_changes(watching => {
    stop(watching)
    scenarios.check_concurrent(signing("accept 1-4"), signing("accept 3-5"), reads: [
      "outstanding state",
    ])
  })
}

test "a sign-off is all or nothing, and keeps the earlier ones, whatever fails" with scenarios {
  set_time_limit(120s)
  after_five_changes(watching => {
    stop(watching)
    if each(false, true) { _ = sign("accept 3") }
    scenarios.check_all_or_nothing(signing("accept 1 4"), reads: ["outstanding state"])
  })
}

// Freezes a command at each of its file operations in turn, and has it succeed after the scene.
fn while_frozen(command: Str, scene: fn()) {
  process = start_command(command)
  _ = sim.pause_at_file_operation(each(1..=80), 1s, () => wait(100ms), _ => process.signal(:stop))
  scene()
  process.signal(:cont)
  expect process.wait_for_exit(5s) == 0
}

test "a frozen sign-off doesn't hold up the watcher or a reader" with scenarios {
  after_five_changes(watching => while_frozen(signing("accept 1 3"), () => {
    save_and_wait(21, 46)
    expect watching.stdout().contains("45 -> 46") and watching.stderr() == ""
    expect outstanding_numbers() is [1, 3, 4, 5, 6] | [4, 5, 6]
  }))
}

test "a frozen report doesn't take a newer change's sign-off for damage" with scenarios {
  after_five_changes(_ => while_frozen("report state", () => {
    save_and_wait(21, 46)
    expect sign("accept 6") == "Accepted 1 change\n"
  }))
}

test "a sign-off that can't be saved says so" with scenarios {
  after_five_changes(watching => {
    stop(watching)
    scenarios.set_disk_fault(:error)
    ran = run_command(signing("accept 1-5"))
    expect ran.exit_code == 1 and ran.stdout == "" and ran.stderr.starts_with("workwatch: state")
    scenarios.set_disk_fault(:ok)
    expect outstanding_numbers() == [1, 3, 4, 5]
  })
}

type SignOffDamage = edited | emptied | no_checkpoint

test "damaged sign-offs are refused, and the watcher carries on" with scenarios {
  after_five_changes(watching => {
    _ = sign("reject 5")
    lines = scenarios.read_file("state/signoffs/journal.jsonl") else panic("it was saved")
    match each(SignOffDamage.all) {
      :edited => write_file("state/signoffs/journal.jsonl", lines.replace("rejected", "accepted"))
      :emptied => write_file("state/signoffs/journal.jsonl", "")
      :no_checkpoint => remove_file("state/signoffs/checkpoint.json")
    }

    commands: List<Text> = [
      signing("accept 1"),
      "outstanding state",
      "report state",
      "report state A",
    ]
    for command in commands {
      ran = run_command(command)
      expect ran.exit_code == 1 and ran.stdout == ""
      expect ran.stderr.starts_with("workwatch: the record is damaged: signoffs/")
    }

    stop(watching)
    restarted = start_watcher()
    save_and_wait(21, 46)
    stop(restarted)
    expect changes_on_record().size == 6
  })
}

type Deed =
  | save(is_alarm: Bool, level: Level, has_decimals: Bool)
  | decide(is_accepted: Bool, first: Pick, second: Pick?)
  | restart(Mishap)

type Deeds = List<Deed> where it.size <= 8

fn pick_text(pick: Pick) -> Text {
  if pick.more is some(more) { "{pick.number}-{pick.number + more}" } else { "{pick.number}" }
}

test "what's outstanding matches a model, through sign-offs, kills and power cuts" (deeds: Deeds)
    with scenarios {
  set_time_limit(120s)
  in_plant(() => {
    save_ahu(0, 0)
    file_order("A", 0, 10, [rule("ahu.ini", "cooling/setpoint", `"max": 1`)])
    var watching = start_watcher(), rows = List<Row>()
    var levels: List<Level> = [0, 0], spellings: List<Text> = ["0", "0"]
    first_saves: List<Deed> = [
      :save(true, 1, false),
      :save(false, 1, false),
      :save(false, 2, false),
    ]
    for deed in first_saves + deeds {
      match deed {
        :save(is_alarm, level, has_decimals) => {
          knob = if is_alarm { Knob.alarm } else { Knob.setpoint }
          spelling = if has_decimals { "{level}.0" } else { "{level}" }
          if replace(edit spellings[Int(knob)], spelling) == spelling { continue }
          before = replace(edit levels[Int(knob)], level)
          move = Move { knob, before, after: level, span: Span { from: 0, to: 9 } }
          rows.push(Row { move, is_covered: not is_alarm and level <= 1 })
          save_ahu(spellings[0], spellings[1])
          wait(300ms)
        }
        :decide(is_accepted, first, other) => {
          picks = [first, other else first]
          verb = if is_accepted { "accept" } else { "reject" }
          ran = run_command(signing("{verb} {picks.map(pick => pick_text(pick)).join(" ")}"))
          count = model.sign(edit rows, picks, is_accepted)
          expect ran.exit_code == if count == 0 { 1 } else { 0 }
          expect count == 0 or ran.stdout.contains(" {count} change")
        }
        :restart(mishap) => {
          end_by(mishap, watching)
          watching = start_watcher()
        }
      }

      expect outstanding_numbers() == model.outstanding(rows)
    }
  })
}

fn add_line(file: Str) {
  write_file("plant/{file}", "{scenarios.read_file("plant/{file}") else ""}a line\n")
}

test "a log and a backup copy bring no change, and leave a job unmarked" with scenarios {
  with_ahu_alone(() => {
    add_line("logs/trend.log")
    file_order("A", 5, 15, [setpoint_rule])
    watching = start_watcher(["*.log", "*.bak"])
    for at in 1..=21 {
      until(at)
      add_line("logs/trend.log")
      match at {
        6 => write_file("plant/ahu.ini.bak", ahu(20))
        9 => save_ahu(21)
        12 => remove_file("plant/ahu.ini.bak")
        17 => expect reported().contains("\nChanges that no order covers: 0\n")
        18 => save_ahu(21, 45)
        else => {}
      }
    }

    stop(watching)
    expect short(watching.stdout()) == """
      ignoring "*.log"
      ignoring "*.bak"
      baseline at 00:00: 2 values
      A (Ann), 00:05 to 00:15: filed
      covered by A: ahu.ini cooling/setpoint 20 -> 21 at 00:09
      A (Ann), 00:05 to 00:15: fulfilled
        done: ahu.ini cooling/setpoint
      unapproved: ahu.ini cooling/alarm 30 -> 45 at 00:18
      """
    expect outstanding_text() == """
      Outstanding: 1
        #2 unapproved: ahu.ini cooling/alarm 30 -> 45 at 00:18; in force
      Checked until 00:21
      """
  })
}

test "a pattern matches the whole of a file's name, and no folder's" with scenarios {
  with_ahu_alone(() => {
    watching = start_watcher(["*.log", "tmp*x*.ini", "a?.ini"])
    ignored = [".log", ".old.log", "x/y/b.log", "tmpx.ini", "tmp1x2x.ini", "a?.ini"]
    followed: List<Text> = ["b.LOG", "b.log.1", "blog", "tmp1.ini", "ab.ini", "old.log/c.ini"]
    for file in ignored.map(name => copy name) + followed {
      write_file("plant/{file}", "k = 1\n")
      wait(3s)
    }

    stop(watching)
    expect changed_files() == followed and outstanding_numbers().size == 6
  })
}

test "renaming from an ignored name is a save, and renaming to one is a removal" with scenarios {
  with_ahu_alone(() => {
    watching = start_watcher(["*.bak"])
    until(3)
    write_file("plant/new.bak", ahu(20, 45))
    until(6)
    move_file("plant/new.bak", "plant/ahu.ini")
    until(9)
    move_file("plant/ahu.ini", "plant/ahu.ini.bak")
    until(12)
    move_file("plant/ahu.ini.bak", "plant/other.ini")
    until(15)
    stop(watching)
    expect changes_on_record() == [
      "unapproved: ahu.ini cooling/alarm 30 -> 45 at 00:06",
      "unapproved: ahu.ini cooling/setpoint 20 -> (none) at 00:09",
      "unapproved: ahu.ini cooling/alarm 45 -> (none) at 00:09",
      "unapproved: other.ini cooling/setpoint (none) -> 20 at 00:12",
      "unapproved: other.ini cooling/alarm (none) -> 45 at 00:12",
    ]
  })
}

test "a pattern that's added to a record in use takes nothing off it" with scenarios {
  with_ahu_alone(() => {
    add_line("trend.log")
    first = start_watcher()
    until(3)
    add_line("trend.log")
    until(6)
    stop(first)
    add_line("trend.log")
    until(9)
    last = start_watcher(["*.log"])
    until(12)
    add_line("trend.log")
    until(15)
    remove_file("plant/trend.log")
    until(18)
    save_ahu(20, 45)
    until(21)
    expect short(last.stdout()) == """
      ignoring "*.log"
      not watched between 00:06 and 00:10
      unapproved: ahu.ini cooling/alarm 30 -> 45 at 00:18
      """
    expect outstanding_numbers() == [1, 2] and changed_files() == ["trend.log", "ahu.ini"]
    expect sign("accept 1-2") == "Accepted 2 changes\n"
  })
}

test "a file that's ignored for one run and never touched has no change" with scenarios {
  with_ahu_alone(() => {
    add_line("trend.log")
    stop_after_a_second(start_watcher())
    stop_after_a_second(start_watcher(["*.log"]))
    last = start_watcher()
    wait(3s)
    stop(last)
    expect changes_on_record().is_empty() and not last.stdout().contains("ignoring")
  })
}

test "moving a folder away doesn't list the ignored files that are on record in it" with scenarios {
  in_plant(() => {
    add_line("line/trend.log")
    stop(start_watcher())
    watching = start_watcher(["*.log"])
    move_file("plant/line", "line")
    wait(3s)
    stop(watching)
    expect changed_files() == ["line/fan.json"]
  })
}

test "an empty pattern, or one with a slash, is refused and creates nothing" with scenarios {
  in_plant(() => {
    good = each("", "--ignore '*.bak'")
    ran = run_command("{watch_command} {good} --ignore '{each("", "logs/*.log")}' {good}")
    expect ran.exit_code == 2 and ran.stdout == ""
    expect ran.stderr.contains("can't be empty or have a /")
    expect not has_state_folder()
  })
}

test "every start prints its patterns as text values, whatever they look like" with scenarios {
  in_plant(() => {
    for _ in 0..2 {
      watching = start_watcher(["-*", "a\"\nb", "-*"])
      stop(watching)
      expect watching.stdout().lines()[..3]
        == [`ignoring "-*"`, `ignoring "a\"\nb"`, `ignoring "-*"`]
    }
  })
}

test "an order that names an ignored file is never fulfilled without a mark" with scenarios {
  with_ahu_alone(() => {
    write_file("plant/tmp.ini", "k = 1\n")
    file_order("A", 5, 15, [setpoint_rule, rule("tmp.ini", "k", `"max": 1, "optional": true`)])
    stop_after_a_second(start_watcher(["tmp*"]))
    watching = start_watcher(["tmp*"])
    until(6)
    save_ahu(21)
    write_file("plant/tmp.ini", "k = 99\n")
    until(9)
    write_file("plant/tmp.ini", "k = 1\n")
    until(16)
    stop(watching)
    expect reported("A") == """
      A (Ann), 00:05 to 00:15: fulfilled (uncertain)
        done: ahu.ini cooling/setpoint
        not done: tmp.ini k (optional)
        out of view: tmp.ini since 00:00
      Checked until 00:16
      """
    stop(start_watcher())
    expect reported("A").contains("\n  out of view: tmp.ini between 00:00 and 00:17\n")
  })
}

test "an order isn't marked for a file that was only ignored before its window" with scenarios {
  with_ahu_alone(() => {
    file_order("A", 5, 15, [setpoint_rule])
    stop_after_a_second(start_watcher(["*.ini"]))
    watching = start_watcher(each([], ["*.log"]))
    until(6)
    save_ahu(21)
    until(16)
    stop(watching)
    expect reported("A").starts_with("A (Ann), 00:05 to 00:15: fulfilled\n")
  })
}

test "an order can't cover what was changed before its window, while the file was ignored"
    with scenarios {
  with_ahu_alone(() => {
    file_order("A", 5, 15, [setpoint_rule])
    stop_after_a_second(start_watcher())
    first = start_watcher(["*.ini"])
    until(3)
    save_ahu(21)
    until(6)
    end_by(each(Mishap.all), first)
    stop_after_a_second(start_watcher(each(["*.ini"], ["ahu*"])))
    until(9)
    last = start_watcher()
    until(12)
    save_ahu(21, 45)
    stop_after_a_second(last)
    expect changes_on_record() == [
      "maybe covered by A: ahu.ini cooling/setpoint 20 -> 21 between 00:01 and 00:10 "
        + "(uncertain: crosses an edge of A)",
      "unapproved: ahu.ini cooling/alarm 30 -> 45 at 00:12",
    ]
  })
}

test "whatever fails once a file is followed again, its change gets all the time it was ignored"
    with scenarios {
  with_ahu_alone(() => {
    first = start_watcher(["new*"])
    until(2)
    write_file("plant/new.ini", "bypass = 1\n")
    until(5)
    stop(first)
    simulate(() => {
      next = start_watcher()
      wait(500ms)
      next.signal(:kill)
    })

    cut_power()
    last = start_watcher()
    wait(1s)
    stop_after_a_second(last)
    expect reported().contains("\n  unapproved: new.ini bypass (none) -> 1 between 00:00 and ")
  })
}

test "a file that was put in an unreadable folder and then ignored gets both times" with scenarios {
  in_plant(() => {
    first = start_watcher()
    until(2)
    set_mode("plant/line", 0)
    until(4)
    write_unreported("plant/line/new.ini", "bypass = 1")
    until(6)
    stop(first)
    set_mode("plant/line", 0o755)
    for patterns in [["new*"][..], []] {
      watching = start_watcher(patterns)
      wait(3s)
      stop(watching)
    }

    expect reported().contains("line/new.ini bypass (none) -> 1 between 00:02 and 00:10")
  })
}

type FolderFate = opened | opened_in_downtime | removed | replaced_by_file

test "a folder that can't be read is on record for just that time, whatever its name"
    with scenarios {
  with_ahu_alone(() => {
    make_folder("plant/old.log")
    var watching = start_watcher(["*.log"])
    until(2)
    set_mode("plant/old.log", 0)
    until(5)
    if each(false, true) {
      stop(watching)
      watching = start_watcher(["*.log"])
    }

    until(8)
    match each(FolderFate.all) {
      :opened => set_mode("plant/old.log", 0o755)
      :opened_in_downtime => {
        stop(watching)
        set_mode("plant/old.log", 0o755)
        watching = start_watcher(["*.log"])
      }
      :removed => main_host().run_function(() => io.remove("plant/old.log"))
      :replaced_by_file => {
        main_host().run_function(() => io.remove("plant/old.log"))
        add_line("old.log")
      }
    }

    until(11)
    stop(watching)
    expect changes_on_record() == [
      `unapproved: old.log [file] (none) -> "unreadable" at 00:02`,
      `unapproved: old.log [file] "unreadable" -> (none) at 00:08`,
    ]
  })
}

test "an ignored file on record brings no change, whatever becomes of it or its folder"
    with scenarios {
  with_ahu_alone(() => {
    add_line("logs/trend.log")
    is_readable = each(true, false)
    if not is_readable { set_mode("plant/logs/trend.log", 0) }
    stop(start_watcher())
    watching = start_watcher(["*.log"])
    for mode in [u32(0), 0o755] {
      set_mode("plant/logs", mode)
      wait(3s)
    }

    remove_file("plant/logs/trend.log")
    wait(3s)
    if is_readable { make_folder("plant/logs/trend.log") }

    wait(3s)
    stop(watching)
    expect changed_files() == ["logs", "logs"]
  })
}

test "what's in a folder is in view once that has replaced an ignored link on record"
    with scenarios {
  with_ahu_alone(() => {
    make_link("..", "plant/old.log")
    stop(start_watcher())
    watching = start_watcher(["*.log"])
    main_host().run_function(() => {
      io.remove("plant/old.log")
      io.make_folders("plant/old.log")
    })

    until(5)
    write_file("plant/old.log/c.ini", "k = 1\n")
    until(8)
    stop(watching)
    expect changes_on_record() == [
      `unapproved: old.log [file] "link to .." -> (none) at 00:00`,
      "unapproved: old.log/c.ini k (none) -> 1 at 00:05",
    ]
  })
}

test "an ignored link marks an order whose file is behind it, and a folder of that name doesn't"
    with scenarios {
  with_ahu_alone(() => {
    file_order("A", 5, 15, [
      setpoint_rule,
      rule("old.log/c.ini", "k", `"max": 1, "optional": true`),
    ])
    (is_link, made_at) = each((true, 1), (true, 7), (false, 1))
    watching = start_watcher(["*.log"])
    until(made_at)
    if is_link { make_link("..", "plant/old.log") } else { make_folder("plant/old.log") }
    until(8)
    save_ahu(21)
    if made_at == 7 { main_host().run_function(() => io.remove("plant/old.log")) }
    until(16)
    stop(watching)
    expect changed_files() == ["ahu.ini"]
    verdict = if is_link { "fulfilled (uncertain)" } else { "fulfilled" }
    expect reported("A").starts_with("A (Ann), 00:05 to 00:15: {verdict}\n")
    expect reported("A").contains("\n  out of view: old.log between ") == is_link
  })
}

// A run ignores ahu.ini, line/fan.json, both or neither. Each is saved in the downtime before it,
// or while it's running.
data Outing { ignores_ahu: Bool, ignores_fan: Bool, before: Levels, during: Levels, end: Mishap }
data Levels { ahu: Level?, fan: Level? }
type Outings = List<Outing> where it.size <= 4

// What's known of one file, and when it was last followed.
data Trail { file: Text, recorded: Int = 0, current: Int = 0, followed_until: Int = 0 }

fn save_levels(edit trails: List<Trail>, levels: Levels) {
  _ = tasks.all(
    () => if levels.ahu is some(level) { save_ahu(level) },
    () => if levels.fan is some(level) { save_fan(level) },
  )

  trails[0].current = levels.ahu else trails[0].current
  trails[1].current = levels.fan else trails[1].current
}

test "each file's changes match a model, whichever runs ignore it and however they end" (
  outings: Outings,
) with scenarios {
  set_time_limit(120s)
  in_plant(() => {
    var trails: List<Trail> = [Trail { file: "ahu.ini" }, Trail { file: "line/fan.json" }]
    save_levels(edit trails, Levels { ahu: 0, fan: 0 })
    stop(start_watcher())
    untouched = Levels { ahu: none, fan: none }
    last = Outing {
      ignores_ahu: false,
      ignores_fan: false,
      before: untouched,
      during: untouched,
      end: :stop,
    }

    var expected = List<(Text, Text, Int, Int)>()
    for index, outing in outings + [last] {
      start = 4 * index + 2
      is_ignored = [outing.ignores_ahu, outing.ignores_fan]
      until(start - 1)
      save_levels(edit trails, outing.before)
      until(start)
      watching = start_watcher([
        if outing.ignores_ahu { "*.ini" } else { "*.INI" },
        if outing.ignores_fan { "f*" } else { "line*" },
      ])

      for at in [start, start + 1] {
        if at > start {
          until(at)
          save_levels(edit trails, outing.during)
        }

        for place, edit trail in trails {
          if is_ignored[place] { continue }
          if trail.current != trail.recorded {
            from = if at == start { trail.followed_until } else { at }
            expected.push((trail.file, "{trail.recorded}>{trail.current}", from, at))
          }

          // A crash leaves the record checked until the scan at the start.
          trail.followed_until = if outing.end is :stop { start + 2 } else { start }
          trail.recorded = trail.current
        }
      }

      until(start + 2)
      end_by(outing.end, watching)
    }

    found = books_on_record().found.map(finding => {
      change = finding.change
      (
        change.setting.file,
        values_text(change),
        seconds_at(change.when.earliest),
        seconds_at(change.when.latest),
      )
    })

    expect found.sorted_by(each => (each.3, each.0)) == expected
  })
}
