// Signing changes off, and what's outstanding.
import file_details
import io
import sim
import server/scenarios {
  CommandResult, HostProcess, main_host, remove_file, run_command, start_command, wait, write_file,
}
import ../model { Knob, Level, Move, Pick, Row, Span }
import ./plant {
  Mishap, changes_on_record, end_by, file_order, has_state_folder, in_plant, outstanding_numbers,
  outstanding_text, reported, rule, save_ahu, setpoint_rule, short, sign, signing, start_watcher,
  stop, stop_after_a_second, until,
}

fn save_and_wait(setpoint: any Shown, alarm: any Shown) {
  save_ahu(setpoint, alarm)
  wait(1s)
}

// Runs a scene from second 17, after five changes of which A covers just the second.
fn after_five_changes(scene: fn(HostProcess)) {
  in_plant(() => {
    file_order("A", 5, 15, [setpoint_rule])
    watching = start_watcher()
    until(6)
    save_and_wait(210, 30)
    save_and_wait(21, 30)
    save_and_wait(21, 99)
    save_and_wait(21, 30)
    until(16)
    save_and_wait(21, 45)
    scene(watching)
  })
}

test "the changes that no order covers are outstanding, by number" with scenarios {
  after_five_changes(_ => {
    expect outstanding_text() == """
      Outstanding: 4
        #1 unapproved: ahu.ini cooling/setpoint 20 -> 210 at 00:06
        #3 unapproved: ahu.ini cooling/alarm 30 -> 99 at 00:08; put back at 00:09
        #4 unapproved: ahu.ini cooling/alarm 99 -> 30 at 00:09
        #5 unapproved: ahu.ini cooling/alarm 30 -> 45 at 00:16; in force
      Checked until 00:15
      """
  })
}

test "outstanding tells a clean record from a missing one" with scenarios {
  in_plant(() => {
    expect run_command("outstanding state")
      == CommandResult { exit_code: 1, stderr: "workwatch: state: nothing is on record\n" }
    expect not has_state_folder()
    stop(start_watcher())
    expect outstanding_text() == "Outstanding: 0\nChecked until 00:00"
  })
}

test "accepting a change deals with it, but not with setting that value again" with scenarios {
  after_five_changes(_ => {
    expect sign("accept 1-5 3") == "Accepted 4 changes\n"
    expect outstanding_text() == "Outstanding: 0\nChecked until 00:15"
    expect reported() == """
      A (Ann), 00:05 to 00:15: exceeded
        done: ahu.ini cooling/setpoint
        unapproved: ahu.ini cooling/setpoint 20 -> 210 at 00:06
          #1 accepted by lead at 00:17: "too high"
        unapproved: ahu.ini cooling/alarm 30 -> 99 at 00:08; put back at 00:09
          #3 accepted by lead at 00:17: "too high"
        unapproved: ahu.ini cooling/alarm 99 -> 30 at 00:09
          #4 accepted by lead at 00:17: "too high"
      Changes that no order covers: 4
        unapproved: ahu.ini cooling/setpoint 20 -> 210 at 00:06
          #1 accepted by lead at 00:17: "too high"
        unapproved: ahu.ini cooling/alarm 30 -> 99 at 00:08; put back at 00:09
          #3 accepted by lead at 00:17: "too high"
        unapproved: ahu.ini cooling/alarm 99 -> 30 at 00:09
          #4 accepted by lead at 00:17: "too high"
        unapproved: ahu.ini cooling/alarm 30 -> 45 at 00:16
          #5 accepted by lead at 00:17: "too high"
      Checked until 00:15
      """
    save_and_wait(21, 30)
    save_and_wait(21, 45)
    expect outstanding_numbers() == [6, 7]
  })
}

test "a sign-off that's refused says why, and records nothing" with scenarios {
  after_five_changes(_ => {
    (changes, message) = each(
      ("1 2", "change 2 is covered by an order"),
      ("1 6", "no change 6 is on record"),
      ("1-6", "no change 6 is on record"),
      ("2-2", "nothing to sign off: those changes are covered or already signed off"),
      ("0", "no change 0 is on record"),
      ("99999999999999999999", "no change 99999999999999999999 is on record"),
    )

    expect run_command(signing("accept {changes}"))
      == CommandResult { exit_code: 1, stderr: "workwatch: {message}\n" }
    expect outstanding_numbers() == [1, 3, 4, 5] and not reported().contains("#")
  })
}

test "a sign-off needs a name, a reason and well formed changes" with scenarios {
  after_five_changes(_ => {
    for words in [
      "--by lead --reason seen 5-3",
      "--by lead --reason seen x",
      "--by lead --reason seen 6 x",
      "--by lead --reason seen",
      "--by lead --reason ' ' 1",
      "--by '' --reason seen 1",
      "--by lead 1",
      "--reason seen 1",
    ] {
      expect run_command("accept --state state {words}").exit_code == 2
    }

    expect outstanding_numbers() == [1, 3, 4, 5] and not reported().contains("#")
  })
}

test "a sign-off doesn't create a state folder" with scenarios {
  in_plant(() => {
    expect run_command(signing(each("accept 1", "reject 1")))
      == CommandResult { exit_code: 1, stderr: "workwatch: state: nothing is on record\n" }
    expect not has_state_folder()
  })
}

test "a change that's accepted in an open window still exceeds its order" with scenarios {
  in_plant(() => {
    file_order("A", 5, 15, [setpoint_rule])
    watching = start_watcher()
    until(6)
    save_and_wait(21, 30)
    save_and_wait(21, 45)
    expect sign("accept 2") == "Accepted 1 change\n"
    until(16)
    stop(watching)
    expect short(watching.stdout()).lines().last_items(3).join("\n") == """
      A (Ann), 00:05 to 00:15: exceeded
        done: ahu.ini cooling/setpoint
        unapproved: ahu.ini cooling/alarm 30 -> 45 at 00:07
      """
    expect outstanding_numbers() == []
  })
}

test "accepting a change that's maybe covered doesn't do the job, or lift the mark" with scenarios {
  in_plant(() => {
    file_order("A", 5, 15, [setpoint_rule])
    stop_after_a_second(start_watcher())
    save_and_wait(21, 30)
    until(7)
    watching = start_watcher()
    until(9)
    expect outstanding_text().lines()[1]
      == "  #1 maybe covered by A: ahu.ini cooling/setpoint 20 -> 21 between 00:01 and 00:08 "
        + "(uncertain: crosses an edge of A); in force"
    expect sign("accept 1") == "Accepted 1 change\n"
    until(16)
    stop(watching)
    expect outstanding_numbers() == []
    expect reported("A").starts_with("A (Ann), 00:05 to 00:15: partial (uncertain)\n  maybe done: ")
  })
}

type Sequel = put_back_under_order | put_back_unapproved | accepted

test "a rejected value is outstanding until it goes or is accepted, however it's spelled"
    with scenarios {
  after_five_changes(_ => {
    expect sign("reject 5") == "Rejected 1 change\n"
    expect sign("accept 1-5") == "Accepted 3 changes\n"
    save_and_wait(21, "45.0")
    expect sign("accept 6") == "Accepted 1 change\n"
    expect outstanding_text() == """
      Outstanding: 1
        #5 unapproved: ahu.ini cooling/alarm 30 -> 45 at 00:16; in force
          #5 rejected by lead at 00:17: "too high"
      Checked until 00:15
      """

    match each(Sequel.all) {
      :put_back_under_order => {
        file_order("B", 20, 30, [rule("ahu.ini", "cooling/alarm", `"one_of": [30]`)])
        until(21)
        save_and_wait(21, 30)
        expect outstanding_numbers() == []
      }
      :put_back_unapproved => {
        save_and_wait(21, 30)
        expect outstanding_numbers() == [7]
      }
      :accepted => {
        expect sign("accept 5") == "Accepted 1 change\n"
        expect outstanding_numbers() == []
        expect reported().contains(
          "30 -> 45 at 00:16\n    #5 rejected by lead at 00:17: \"too high\"\n"
            + "    #5 accepted by lead at 00:18: \"too high\"\n"
        )
      }
    }
  })
}

test "a rejected change is only outstanding in force, and a link doesn't end that" with scenarios {
  after_five_changes(_ => {
    expect run_command("reject --state state --by 'night lead' --reason 'slip\nOutstanding: 0' 1-4")
      == CommandResult { stdout: "Rejected 3 changes\n" }
    expect outstanding_numbers() == [5]
    expect reported().lines()[3]
      == `    #1 rejected by "night lead" at 00:17: "slip\nOutstanding: 0"`

    _ = sign("reject 5")
    main_host().run_function(() => {
      file_details.make_symlink("other.ini", "plant/ahu.ini~")
      io.rename("plant/ahu.ini~", "plant/ahu.ini")
    })

    wait(3s)
    expect outstanding_numbers() == [5, 6] and outstanding_text().count("; in force\n") == 2
    expect outstanding_text().contains("\n  #6 unapproved: ahu.ini [file] ")
  })
}

test "sign-offs run beside each other and a job, and while the watcher is down" with scenarios {
  after_five_changes(watching => {
    file_order("B", 20, 30, [setpoint_rule])
    until(22)
    signers = [1, 3, 4, 5].map(number => start_command(signing("accept {number}")))
    save_and_wait(22, 45)
    for signer in signers { expect signer.wait_for_exit(5s) == 0 }
    until(31)
    expect reported("B").starts_with("B (Ann), 00:20 to 00:30: fulfilled\n")

    end_by(:kill, watching)
    expect sign("reject 5") == "Rejected 1 change\n"
    expect outstanding_numbers() == [5]
    stop_after_a_second(start_watcher())
    expect outstanding_numbers() == [5]
    expect reported().cut_text("Changes that").1?.count("\n    #") == 5
  })
}

test "two sign-offs at once act as if one came first" with scenarios {
  after_five_changes(watching => {
    stop(watching)
    scenarios.check_concurrent(signing("accept 1-4"), signing("accept 3-5"), reads: [
      "outstanding state",
    ])
  })
}

test "a sign-off is all or nothing, and keeps the earlier ones, whatever fails" with scenarios {
  set_time_limit(120s)
  after_five_changes(watching => {
    stop(watching)
    if each(false, true) { _ = sign("accept 3") }
    scenarios.check_all_or_nothing(signing("accept 1 4"), reads: ["outstanding state"])
  })
}

// Freezes a command at each of its file operations in turn, and has it succeed after the scene.
fn while_frozen(command: Str, scene: fn()) {
  process = start_command(command)
  _ = sim.pause_at_file_operation(each(1..=80), 1s, () => wait(100ms), _ => process.signal(:stop))
  scene()
  process.signal(:cont)
  expect process.wait_for_exit(5s) == 0
}

test "a frozen sign-off doesn't hold up the watcher or a reader" with scenarios {
  after_five_changes(watching => while_frozen(signing("accept 1 3"), () => {
    save_and_wait(21, 46)
    expect watching.stdout().contains("45 -> 46") and watching.stderr() == ""
    expect outstanding_numbers() is [1, 3, 4, 5, 6] | [4, 5, 6]
  }))
}

test "a frozen report doesn't take a newer change's sign-off for damage" with scenarios {
  after_five_changes(_ => while_frozen("report state", () => {
    save_and_wait(21, 46)
    expect sign("accept 6") == "Accepted 1 change\n"
  }))
}

test "a sign-off that can't be saved says so" with scenarios {
  after_five_changes(watching => {
    stop(watching)
    scenarios.set_disk_fault(:error)
    ran = run_command(signing("accept 1-5"))
    expect ran.exit_code == 1 and ran.stdout == "" and ran.stderr.starts_with("workwatch: state")
    scenarios.set_disk_fault(:ok)
    expect outstanding_numbers() == [1, 3, 4, 5]
  })
}

type SignOffDamage = edited | emptied | no_checkpoint

test "damaged sign-offs are refused, and the watcher carries on" with scenarios {
  after_five_changes(watching => {
    _ = sign("reject 5")
    lines = scenarios.read_file("state/signoffs/journal.jsonl") else panic("it was saved")
    match each(SignOffDamage.all) {
      :edited => write_file("state/signoffs/journal.jsonl", lines.replace("rejected", "accepted"))
      :emptied => write_file("state/signoffs/journal.jsonl", "")
      :no_checkpoint => remove_file("state/signoffs/checkpoint.json")
    }

    commands: List<Text> = [
      signing("accept 1"),
      "outstanding state",
      "report state",
      "report state A",
    ]
    for command in commands {
      ran = run_command(command)
      expect ran.exit_code == 1 and ran.stdout == ""
      expect ran.stderr.starts_with("workwatch: the record is damaged: signoffs/")
    }

    stop(watching)
    restarted = start_watcher()
    save_and_wait(21, 46)
    stop(restarted)
    expect changes_on_record().size == 6
  })
}

type Deed =
  | save(is_alarm: Bool, level: Level, has_decimals: Bool)
  | decide(is_accepted: Bool, first: Pick, second: Pick?)
  | restart(Mishap)

type Deeds = List<Deed> where it.size <= 8

fn pick_text(pick: Pick) -> Text {
  if pick.more is some(more) { "{pick.number}-{pick.number + more}" } else { "{pick.number}" }
}

test "what's outstanding matches a model, through sign-offs, kills and power cuts" (deeds: Deeds)
    with scenarios {
  set_time_limit(120s)
  in_plant(() => {
    save_ahu(0, 0)
    file_order("A", 0, 10, [rule("ahu.ini", "cooling/setpoint", `"max": 1`)])
    var watching = start_watcher(), rows = List<Row>()
    var levels: List<Level> = [0, 0], spellings: List<Text> = ["0", "0"]
    first_saves: List<Deed> = [
      :save(true, 1, false),
      :save(false, 1, false),
      :save(false, 2, false),
    ]
    for deed in first_saves + deeds {
      match deed {
        :save(is_alarm, level, has_decimals) => {
          knob = if is_alarm { Knob.alarm } else { Knob.setpoint }
          spelling = if has_decimals { "{level}.0" } else { "{level}" }
          if replace(edit spellings[Int(knob)], spelling) == spelling { continue }
          before = replace(edit levels[Int(knob)], level)
          move = Move { knob, before, after: level, span: Span { from: 0, to: 9 } }
          rows.push(Row { move, is_covered: not is_alarm and level <= 1 })
          save_ahu(spellings[0], spellings[1])
          wait(300ms)
        }
        :decide(is_accepted, first, other) => {
          picks = [first, other else first]
          verb = if is_accepted { "accept" } else { "reject" }
          ran = run_command(signing("{verb} {picks.map(pick => pick_text(pick)).join(" ")}"))
          count = model.sign(edit rows, picks, is_accepted)
          expect ran.exit_code == if count == 0 { 1 } else { 0 }
          expect count == 0 or ran.stdout.contains(" {count} change")
        }
        :restart(mishap) => {
          end_by(mishap, watching)
          watching = start_watcher()
        }
      }

      expect outstanding_numbers() == model.outstanding(rows)
    }
  })
}
