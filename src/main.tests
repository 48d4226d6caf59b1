// These tests run the real main on a simulated machine.
import server/scenarios { CommandResult, run_command, write_file }

test "check says whether an order is well formed" with scenarios {
  scenarios.run(main, autostart: false, () => {
    order =
      `{"technician": "Ann", "opens": "2027-03-01T08:00:00Z", "closes": "2027-03-01T09:00:00Z",`
        + `"changes": [{"file": "ahu.ini", "setting": "setpoint", "min": 18, "max": 22}]}`
    write_file("orders/WO-1.json", order)
    expect run_command("check orders/WO-1.json")
      == CommandResult { stdout: "WO-1 is well formed, and names 1 setting\n" }

    write_file("WO-2.json", order.replace("18", "28"))
    expect run_command("check WO-2.json") == CommandResult {
      exit_code: 1,
      stderr: "workwatch: WO-2.json: changes[0]: min is above max\n",
    }

    expect run_command("check WO-3.json")
      == CommandResult { exit_code: 1, stderr: "workwatch: WO-3.json: no such file or folder\n" }
    expect run_command("check WO-1.txt").exit_code == 1
    expect run_command("check").exit_code == 2
  })
}

test "report doesn't call an empty or damaged record clean" with scenarios {
  scenarios.run(main, autostart: false, () => {
    expect run_command("report state")
      == CommandResult { exit_code: 1, stderr: "workwatch: state: nothing is on record\n" }
    write_file("state/journal.jsonl", "x\n")
    expect run_command("report state")
      == CommandResult { exit_code: 1, stderr: "workwatch: state: checkpoint.json is missing\n" }
  })
}
