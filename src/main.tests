// These tests run the real main on a simulated machine.
import time
import server/scenarios {
  CommandResult, HostProcess, checkpoint, main_host, run_command, start_command, wait, write_file,
}

const watch_command = "watch --settings plant --orders orders --state state"

// Runs a scene on a machine whose clock starts at 08:00:00.
fn in_plant(scene: fn()) {
  files: List<(Str, [u8])> = [
    ("plant/ahu.ini", "setpoint = 20\nalarm = 30\n"),
    ("plant/line/fan.json", `{"speed": 50}`),
    ("orders/.keep", ""),
  ]

  scenarios.run(main, autostart: false, files: files, () => {
    scenarios.move_clock(second(0) - now())
    scene()
  })
}

fn second(count: Int) -> Moment {
  (time.parse("2027-03-01T08:00:00Z") else panic("it's a time")) + 1s * count
}

fn now() -> Moment { Moment.from_ms(checkpoint().at) }

// Waits until a little way into that second.
fn until(count: Int) { wait(second(count) + 100ms - now()) }

// Files an order to change the setpoint and the fan's speed together.
fn file_order(id: Str, opens: Int, closes: Int) {
  write_file(
    "orders/{id}.json",
    `{"technician": "Ann", "opens": "`
      + "{second(opens)}"
      + `", "closes": "`
      + "{second(closes)}"
      + `", "changes": [{"file": "ahu.ini", "setting": "setpoint", "min": 18, "max": 22},`
      + `{"file": "line/fan.json", "setting": "speed", "min": 40, "max": 60}]}`,
  )
}

fn save_ahu(setpoint: Int, alarm: Int = 30) {
  write_file("plant/ahu.ini", "setpoint = {setpoint}\nalarm = {alarm}\n")
}

fn save_fan(speed: Int) { write_file("plant/line/fan.json", "\{\"speed\": {speed}}") }

fn start_watcher() -> HostProcess {
  process = start_command(watch_command)
  wait(100ms)
  process
}

fn stop(process: HostProcess) {
  process.signal(:term)
  expect process.wait_for_exit(5s) == 0
}

// Leaves the date and the hour out of each time.
fn short(output: Str) -> Text { output.replace("2027-03-01T08:", "").replace("Z", "").trim() }

fn reported(order: Str = "") -> Text { short(run_command("report state {order}").stdout) }

test "check says whether an order is well formed" with scenarios {
  scenarios.run(main, autostart: false, () => {
    order =
      `{"technician": "Ann", "opens": "2027-03-01T08:00:00Z", "closes": "2027-03-01T09:00:00Z",`
        + `"changes": [{"file": "ahu.ini", "setting": "setpoint", "min": 18, "max": 22}]}`
    write_file("orders/WO-1.json", order)
    expect run_command("check orders/WO-1.json")
      == CommandResult { stdout: "WO-1 is well formed, and names 1 setting\n" }

    write_file("WO-2.json", order.replace("18", "28"))
    expect run_command("check WO-2.json") == CommandResult {
      exit_code: 1,
      stderr: "workwatch: WO-2.json: changes[0]: min is above max\n",
    }

    expect run_command("check WO-3.json")
      == CommandResult { exit_code: 1, stderr: "workwatch: WO-3.json: no such file or folder\n" }
    expect run_command("check WO-1.txt").exit_code == 1
    expect run_command("check").exit_code == 2
  })
}

test "report doesn't call an empty or damaged record clean" with scenarios {
  scenarios.run(main, autostart: false, () => {
    expect run_command("report state")
      == CommandResult { exit_code: 1, stderr: "workwatch: state: nothing is on record\n" }
    write_file("state/journal.jsonl", "x\n")
    expect run_command("report state") == CommandResult {
      exit_code: 1,
      stderr: "workwatch: the record is damaged: checkpoint.json is missing\n",
    }
  })
}

test "a job that's done in its window is fulfilled" with scenarios {
  in_plant(() => {
    file_order("A", 5, 15)
    watching = start_watcher()
    until(6)
    save_ahu(21)
    until(7)
    save_fan(55)
    until(16)
    stop(watching)
    expect short(watching.stdout()) == """
      baseline at 00:00: 3 values
      A (Ann), 00:05 to 00:15: filed
      covered by A: ahu.ini setpoint 20 -> 21 at 00:06
      covered by A: line/fan.json speed 50 -> 55 at 00:07
      A (Ann), 00:05 to 00:15: fulfilled
        done: ahu.ini setpoint
        done: line/fan.json speed
      """
    expect watching.stderr() == ""
  })
}

test "an extra change exceeds the order, though it's put back at once" with scenarios {
  in_plant(() => {
    watching = start_watcher()
    file_order("A", 5, 15)
    until(6)
    save_ahu(21, alarm: 99)
    wait(50ms)
    save_ahu(21)
    until(16)
    stop(watching)
    expect reported("A") == """
      A (Ann), 00:05 to 00:15: exceeded
        done: ahu.ini setpoint
        not done: line/fan.json speed
        unapproved: ahu.ini alarm 30 -> 99 at 00:06; put back at 00:06
        unapproved: ahu.ini alarm 99 -> 30 at 00:06
      Checked until 00:16
      """
  })
}

test "the watcher refuses folders that are missing, nested or in use" with scenarios {
  in_plant(() => {
    refusal = each(
      ("--settings plant", "--settings nowhere", "nowhere: no such file or folder"),
      (
        "--state state",
        "--state plant/state",
        "the orders and the state have to be outside the settings tree",
      ),
      (
        "--orders orders",
        "--orders plant/line",
        "the orders and the state have to be outside the settings tree",
      ),
      ("--state state", "--state orders", "the state has to be outside the folder of orders"),
      ("--state state", "--state ./state", "another watcher is using ./state"),
    )

    watching = start_watcher()
    expect run_command(watch_command.replace(refusal.0, refusal.1))
      == CommandResult { exit_code: 1, stderr: "workwatch: {refusal.2}\n" }
    stop(watching)
  })
}
