// New files, which may be temporary ones.
import io
import server/scenarios { main_host, remove_file, wait, write_file }
import ./plant {
  Tenths, ahu, become_another_user, changes_on_record, checksum, file_order, in_plant,
  outstanding_numbers, reported, rewrite, rule, save_ahu, setpoint_rule, start_watcher, stop, until,
  verdict_of, with_ahu_alone,
}

test "a new file that's soon gone marks an order only if that names it" with scenarios {
  in_plant(() => {
    file_order("A", 5, 15, [setpoint_rule])
    remove_file("plant/ahu.ini")
    watching = start_watcher()
    until(6)
    file = each("ahu.ini", "tmp1.ini")
    write_file("plant/{file}", ahu(20))
    wait(500ms)
    remove_file("plant/{file}")
    until(16)
    stop(watching)
    expect changes_on_record().is_empty()
    expect verdict_of("A").ends_with("(uncertain)") == (file == "ahu.ini")
  })
}

// Runs a scene from second 6 of order A's window, while its program has a new file open. Returns
// the changes that the scene brought.
fn with_new_file(name: Str, scene: fn(take io.File)) -> List<Text> {
  file_order("A", 5, 25, [setpoint_rule])
  watching = start_watcher()
  until(6)
  save_ahu(21)
  main_host().run_function(() => scene(io.open_to_write("plant/{name}")))
  until(26)
  stop(watching)
  expect reported("A").starts_with("A (Ann), 00:05 to 00:25: fulfilled\n")
  copy changes_on_record()[1..]
}

test "a new settings file that's kept open and then removed is recorded" with scenarios {
  in_plant(() => {
    name = each("override.conf", ".ahu.ini.Xq3fT1")
    changes = with_new_file(name, file => {
      file.add("[cooling]\nalarm = 99\n")
      wait(10s)
      remove_file("plant/{name}")
    })

    expect changes.join("\n")
      == if name == "override.conf" {
        """
          unapproved: override.conf cooling/alarm (none) -> 99 at 00:06
          unapproved: override.conf cooling/alarm 99 -> (none) at 00:16
          """
      } else {
        ""
      }
  })
}

test "a new file that's written slowly fulfills its order with no mark" with scenarios {
  in_plant(() => {
    file_order("B", 5, 25, ["a", "b"].map(name => rule("new.ini", name, `"min": 1, "max": 2`)))
    _ = with_new_file("new.ini", file => {
      file.add("a = 1\n")
      wait(3s)
      file.add("b = 2\n")
    })

    expect reported("B").starts_with("B (Ann), 00:05 to 00:25: fulfilled\n")
    expect reported().contains("Changes that no order covers: 0\n")
  })
}

// A write that leaves the alarm in the file, and changes another value.
data Beat { is_rewrite: Bool, ends_line: Bool, lasts: Tenths }
type Ending = removed | closed_and_removed | moved_aside | emptied

test "a value that a new settings file holds for 4 seconds is recorded, whatever its writer does" (
  beat: Beat,
  other_beat: Beat?,
  ending: Ending,
  is_owner: Bool,
) with scenarios {
  set_time_limit(120s)
  in_plant(() => {
    changes = with_new_file("override.conf", file => {
      if not is_owner { become_another_user("plant/override.conf") }
      var lasted = 0s, count = 0
      while lasted < 4s {
        next = if count % 2 == 0 { beat } else { other_beat else beat }
        end = if next.ends_line { "\n" } else { "" }
        if count == 0 or next.is_rewrite {
          rewrite(file, "alarm = 99\ncount = {count}{end}")
        } else {
          file.add("\ncount = {count}{end}")
        }

        wait(100ms * next.lasts)
        lasted += 100ms * next.lasts
        count += 1
      }

      match ending {
        :removed => remove_file("plant/override.conf")
        :closed_and_removed => {
          file.close()
          wait(500ms)
          remove_file("plant/override.conf")
        }
        :moved_aside => io.rename("plant/override.conf", "plant/override.conf~")
        :emptied => file.resize(0)
      }
    })

    alarms = changes.filter(line => line.contains(" alarm "))
    expect alarms.size == 2
    expect alarms[0].starts_with("unapproved: override.conf alarm (none) -> 99 ")
    expect alarms[1].starts_with("unapproved: override.conf alarm 99 -> (none) ")
  })
}

test "half of a number isn't recorded from a new file that's still growing" with scenarios {
  in_plant(() => {
    changes = with_new_file("new.ini", file => {
      for part in ["a = 1", "2", "3", "4\n"] {
        file.add(part)
        wait(1.5s)
      }
    })

    expect changes.size == 1 and changes[0].starts_with("unapproved: new.ini a (none) -> 1234 ")
  })
}

test "an editor's lock and swap files are left out, but not names that are only like them"
    with scenarios {
  with_ahu_alone(() => {
    watching = start_watcher()
    until(2)
    for file in [".#ahu.ini", "#ahu.ini#", ".ahu.ini.swo", ".ahu.ini.swx", "ahu.swp", "#ahu.ini"] {
      write_file("plant/{file}", "k = 1\n")
    }

    until(5)
    expect outstanding_numbers() == [1, 2]
    expect changes_on_record().sorted() == [
      "unapproved: #ahu.ini k (none) -> 1 at 00:02",
      "unapproved: ahu.swp [file] (none) -> {checksum("k = 1\n")} at 00:02",
    ]

    stop(watching)
  })
}
