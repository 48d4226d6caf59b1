// Orders that are amended or withdrawn, and a clock that's set back.
import server/scenarios { CommandResult, remove_file, run_command, wait }
import ./plant {
  end_by, file_order, in_plant, outstanding_numbers, reported, save_ahu, setpoint_rule, short,
  speed_rule, start_watcher, stop, stop_after_a_second, until, with_ahu_alone,
}

test "an order that's withdrawn before it opens covers nothing, and gets no verdict"
    with scenarios {
  with_ahu_alone(() => {
    file_order("A", 5, 15, [setpoint_rule])
    watching = start_watcher()
    until(2)
    remove_file("orders/A.json")
    until(6)
    save_ahu(21)
    until(20)
    stop(watching)
    expect short(watching.stdout()) == """
      baseline at 00:00: 2 values
      A (Ann), 00:05 to 00:15: filed
      A: withdrawn
      unapproved: ahu.ini cooling/setpoint 20 -> 21 at 00:06
      """
    expect outstanding_numbers() == [1]
    expect run_command("report state A")
      == CommandResult { exit_code: 1, stderr: "workwatch: no order A is on record\n" }
  })
}

test "setting the clock back into a closed window approves nothing" with scenarios {
  in_plant(() => {
    file_order("A", 2, 6, [setpoint_rule, speed_rule])
    watching = start_watcher()
    until(10)
    scenarios.move_clock(-7s)
    until(4)
    save_ahu(21)
    stop_after_a_second(watching)
    expect reported().starts_with("A (Ann), 00:02 to 00:06: partial\n")
    expect reported().contains("\n  unapproved: ahu.ini cooling/setpoint 20 -> 21 at 00:04\n")
  })
}

test "setting the clock back doesn't let an order be withdrawn after its work" with scenarios {
  in_plant(() => {
    file_order("A", 5, 15, [setpoint_rule, speed_rule])
    watching = start_watcher()
    until(6)
    save_ahu(21, alarm: 99)
    remove_file("orders/A.json")
    until(9)
    scenarios.move_clock(-7s)
    until(16)
    stop(watching)
    expect reported("A").starts_with("A (Ann), 00:05 to 00:15: exceeded\n")
  })
}

type Setback = Int where 1 <= it <= 9
type Meddling = amend | withdraw | restart | set_back(Setback)
type Meddlings = List<Meddling> where it.size <= 5

test "an order that has opened gets its verdict as it was written" (steps: Meddlings)
    with scenarios {
  set_time_limit(120s)
  in_plant(() => {
    file_order("A", 2, 12, [setpoint_rule, speed_rule])
    var watching = start_watcher()
    until(3)
    for step in steps {
      match step {
        :amend => file_order("A", 1, 13, [setpoint_rule, speed_rule])
        :withdraw => remove_file("orders/A.json")
        :restart => {
          end_by(:kill, watching)
          watching = start_watcher()
        }
        :set_back(seconds) => scenarios.move_clock(-1s * seconds)
      }

      wait(1.2s)
    }

    until(14)
    stop(watching)
    expect reported("A").starts_with("A (Ann), 00:02 to 00:12: partial")
  })
}
