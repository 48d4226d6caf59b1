// What each command refuses, and what the watcher prints.
import server/scenarios { CommandResult, run_command, write_file }
import ../main
import ./plant {
  books_on_record, file_order, in_plant, order_json, outstanding_text, reported, rule, save_ahu,
  save_others, setpoint_rule, speed_rule, start_watcher, stop, until, watch_command, with_ahu_alone,
}

test "check says whether an order is well formed" with scenarios {
  main.on_machine([], () => {
    order = order_json(0, 3600, [setpoint_rule])
    write_file("orders/WO-1.json", order)
    expect run_command("check orders/WO-1.json")
      == CommandResult { stdout: "WO-1 is well formed, and names 1 setting\n" }

    write_file("WO-2.json", order.replace("18", "28"))
    expect run_command("check WO-2.json") == CommandResult {
      exit_code: 1,
      stderr: "workwatch: WO-2.json: changes[0]: min is above max\n",
    }

    expect run_command("check WO-3.json")
      == CommandResult { exit_code: 1, stderr: "workwatch: WO-3.json: no such file or folder\n" }
    expect run_command("check WO-1.txt").exit_code == 1
    expect run_command("check").exit_code == 2
  })
}

test "report doesn't call an empty or damaged record clean" with scenarios {
  main.on_machine([], () => {
    expect run_command("report state")
      == CommandResult { exit_code: 1, stderr: "workwatch: state: nothing is on record\n" }
    write_file("state/journal.jsonl", "x\n")
    expect run_command("report state") == CommandResult {
      exit_code: 1,
      stderr: "workwatch: the record is damaged: checkpoint.json is missing\n",
    }
  })
}

test "the watcher refuses folders that are missing, nested or in use" with scenarios {
  in_plant(() => {
    refusal = each(
      ("--settings plant", "--settings nowhere", "nowhere: no such file or folder"),
      (
        "--state state",
        "--state plant/state",
        "the orders and the state have to be outside the settings tree",
      ),
      (
        "--orders orders",
        "--orders plant/line",
        "the orders and the state have to be outside the settings tree",
      ),
      ("--state state", "--state orders", "the state has to be outside the folder of orders"),
      ("--state state", "--state ./state", "another watcher is using ./state"),
    )

    watching = start_watcher()
    expect run_command(watch_command.replace(refusal.0, refusal.1))
      == CommandResult { exit_code: 1, stderr: "workwatch: {refusal.2}\n" }
    stop(watching)
  })
}

test "SIGINT and SIGHUP stop the watcher, with the record checked until then" with scenarios {
  with_ahu_alone(() => {
    watching = start_watcher()
    until(5)
    if each(true, false) { watching.signal(:int) } else { watching.signal(:hup) }
    expect watching.wait_for_exit(5s) == 0
    expect reported() == "Changes that no order covers: 0\nChecked until 00:05"
  })
}

test "the watcher carries on once the reader of its output has gone" with scenarios {
  in_plant(() => {
    file_order("A", 5, 15, [setpoint_rule, speed_rule])
    watching = start_watcher()
    watching.close_output()
    until(6)
    save_ahu(21)
    until(7)
    save_ahu(21, alarm: 99)
    until(8)
    save_ahu(21)
    until(16)
    stop(watching)
    expect reported("A") == """
      A (Ann), 00:05 to 00:15: exceeded
        done: ahu.ini cooling/setpoint
        not done: line/fan.json speed
        unapproved: ahu.ini cooling/alarm 30 -> 99 at 00:07; put back at 00:08
        unapproved: ahu.ini cooling/alarm 99 -> 30 at 00:08
      Checked until 00:16
      """
  })
}

test "a change names five of the edges that it crosses, and a close prints 100 changes elsewhere"
    with scenarios {
  set_time_limit(120s)
  in_plant(() => {
    (count, ending) =
      each((5, ")"), (6, " and 1 more)"), (101, " and 96 more)"), (102, " and 97 more)"))
    save_others(count, 1)
    for n in 0..count {
      file_order("WO-{n.zero_pad(4)}", 20, 50, [rule("c{n}.ini", "k", `"min": 2, "max": 3`)])
    }

    first = start_watcher()
    until(10)
    stop(first)
    until(21)
    save_others(count, 2)
    watching = start_watcher()
    until(55)
    stop(watching)

    edges = "(uncertain: crosses an edge of WO-0000, WO-0001, WO-0002, WO-0003, WO-0004{ending}"
    (printed, report) = (watching.stdout(), reported("WO-0001"))
    expect printed.count(edges) == count + count * min(count, 101)
    expect printed.count("\n  elsewhere, ") == count * min(count - 1, 100)
    expect printed.count("more elsewhere") == if count == 102 { 102 } else { 0 }
    expect count < 102 or printed.count("{edges}\n  and 1 more elsewhere\n  not watched ") == 102
    expect report.count(edges) == count and report.count("\n  elsewhere, ") == count - 1
    expect not report.contains("more elsewhere") and outstanding_text().count(edges) == count
    expect books_on_record().found[0].crosses.size == count
  })
}
