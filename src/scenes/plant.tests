// The simulated plant, and the helpers that the tests in this folder share. Times are seconds
// after 08:00:00.
import codec
import file_details
import io
import sha256
import time
import server/scenarios {
  HostProcess, checkpoint, main_host, remove_file, run_command, start_command, wait, write_file,
}
import ../findings { Change }
import ../journal
import ../ledger { Ledger }
import ../main
import ../report
import ../samples { latin1 }

pub const watch_command = "watch --settings plant --orders orders --state state"

// Runs a scene on a machine whose clock starts at 08:00:00.
pub fn in_plant(scene: fn()) {
  first_ahu = ahu(20)
  files: List<(Str, [u8])> = [
    ("plant/ahu.ini", first_ahu),
    ("plant/line/fan.json", `{"speed": 50}`),
    ("orders/.keep", ""),
  ]

  main.on_machine(files, () => {
    scenarios.move_clock(second(0) - now())
    scene()
  })
}

// Runs a scene whose tree has just ahu.ini.
pub fn with_ahu_alone(scene: fn()) {
  in_plant(() => {
    remove_file("plant/line/fan.json")
    scene()
  })
}

pub fn second(count: Int) -> Moment {
  (time.parse("2027-03-01T08:00:00Z") else panic("it's a time")) + 1s * count
}

pub fn seconds_at(moment: Moment) -> Int { (moment - second(0)).seconds() }
pub fn now() -> Moment { Moment.from_ms(checkpoint().at) }

// Waits until a little way into that second.
pub fn until(count: Int) { wait(second(count) + 100ms - now()) }

// Lengths of time, for generated tests.
pub type Tenths = Int where 1 <= it <= 50  // of a second
pub type Phase = Int where 0 <= it <= 4    // steps into a round of the watcher

// One of an order's changes. `fields` is the JSON that says what it allows.
pub fn rule(file: Str, setting: Str, fields: Str) -> Text {
  "\{\"file\": \"{file}\", \"setting\": \"{setting}\", {fields}}"
}

pub const setpoint_rule = rule("ahu.ini", "cooling/setpoint", `"min": 18, "max": 22`)
pub const speed_rule = rule("line/fan.json", "speed", `"min": 40, "max": 60`)

pub fn order_json(opens: Int, closes: Int, rules: [Text]) -> Text {
  "\{\"technician\": \"Ann\", \"opens\": \"{second(opens)}\", \"closes\": \"{second(closes)}\", "
    + "\"changes\": [{rules.join(", ")}]}"
}

pub fn file_order(id: Str, opens: Int, closes: Int, rules: [Text]) {
  write_file("orders/{id}.json", order_json(opens, closes, rules))
}

// The text of ahu.ini. A value is a number, or a text that spells one, such as "21.0".
pub fn ahu(setpoint: any Shown, alarm: any Shown = 30) -> Text {
  "[cooling]\nsetpoint = {setpoint}\nalarm = {alarm}\n"
}

pub fn save_ahu(setpoint: any Shown, alarm: any Shown = 30) {
  write_file("plant/ahu.ini", ahu(setpoint, alarm))
}

pub fn save_fan(speed: Int) { write_file("plant/line/fan.json", "\{\"speed\": {speed}}") }

pub fn save_others(count: Int, value: Int) {
  for n in 0..count { write_file("plant/c{n}.ini", "k = {value}\n") }
}

pub const comment = "; in °C\n"

// The text as a Windows tool would save it, under a comment that isn't valid UTF-8.
pub fn commented(text: Str) -> List<u8> { latin1(comment + text) }

pub fn checksum(contents: [u8]) -> Text { "\"sha256:{codec.hex(sha256.sha256(contents))}\"" }

// Writes as through a hard link or a mapping, so that inotify reports nothing.
pub fn write_unreported(file: Str, contents: Str) {
  main_host().edit_disk(disk => disk.files[file] = copy contents.bytes)
}

pub fn move_file(from: Path, to: Path) { main_host().run_function(() => io.rename(from, to)) }
pub fn make_folder(path: Path) { main_host().run_function(() => io.make_folders(path)) }

pub fn make_link(target: Path, path: Path) {
  main_host().run_function(() => file_details.make_symlink(target, path))
}

pub fn set_mode(path: Path, mode: u32) {
  main_host().run_function(() => file_details.chmod(path, mode))
}

// Runs a scene while another program has ahu.ini open for writing.
pub fn while_held_open(scene: fn(io.File)) {
  main_host().run_function(() => scene(io.open_to_write("plant/ahu.ini")))
}

pub fn rewrite(file: io.File, contents: Str) {
  file.resize(0)
  file.write_at(0, contents)
}

// Opens ahu.ini for writing and closes it, as `touch` does.
pub fn touch_ahu() {
  while_held_open(_ => {})
}

// From here on, Linux won't tell the watcher whether a file has a writer.
pub fn become_another_user(file: Path = "plant/ahu.ini") {
  main_host().run_function(() => file_details.chown(file, 7, none))
  main_host().edit_disk(disk => disk.user = 1000)
  expect main_host().run_function(() => io.is_open_for_writing(file)) is none
}

pub fn start_watcher(patterns: [Str] = []) -> HostProcess {
  process = start_command(watch_command + patterns.map(pattern => " --ignore '{pattern}'").join(""))
  wait(100ms)
  process
}

pub fn stop(process: HostProcess) {
  process.signal(:term)
  expect process.wait_for_exit(5s) == 0
}

pub fn stop_after_a_second(process: HostProcess) {
  wait(1s)
  stop(process)
}

// The machine loses its power, and starts again.
pub fn cut_power() {
  main_host().power_loss()
  main_host().start()
}

// The ways for a run of the watcher to end.
pub type Mishap = stop | kill | power_cut

pub fn end_by(mishap: Mishap, process: HostProcess) {
  if mishap is :stop { return stop(process) }
  process.signal(:kill)
  _ = process.wait_for_exit(1s)
  if mishap is :power_cut { cut_power() }
}

// Leaves the date and the hour out of each time.
pub fn short(output: Str) -> Text { output.replace("2027-03-01T08:", "").replace("Z", "").trim() }

pub fn reported(order: Str = "") -> Text { short(run_command("report state {order}").stdout) }

pub fn verdict_of(order: Str) -> Text { reported(order).lines()[0].split_text(": ").last() else "" }

pub fn has_state_folder() -> Bool { main_host().run_function(() => io.exists("state")) }
pub fn books_on_record() -> Ledger { main_host().run_function(() => journal.load("state").1) }

// Every change on record, covered or not.
pub fn changes_on_record() -> List<Text> {
  books = books_on_record()
  var lines = List<Text>()
  report.announce(
    books,
    books.found.map(finding => :change(finding)),
    line => lines.push(short(line)),
  )
  lines
}

// The file of each change on record.
pub fn changed_files() -> List<Text> {
  books_on_record().found.map(each => each.change.setting.file)
}

// A change's two values, as in "20>21".
pub fn values_text(change: Change) -> Text {
  "{change.before?.shown() else ""}>{change.after?.shown() else ""}"
}

// What `outstanding` prints, once its count and its exit code have been checked.
pub fn outstanding_text() -> Text {
  ran = run_command("outstanding state")
  count = ran.stdout.count("\n  #")
  expect ran.stdout.starts_with("Outstanding: {count}\n") and ran.stderr == ""
  expect ran.exit_code == if count == 0 { 0 } else { 3 }
  short(ran.stdout)
}

pub fn outstanding_numbers() -> List<Int> {
  outstanding_text().lines().filter_map(line => (try line.strip_prefix("  #")).cut(' ').0.to_int())
}

// `words` is a command and its changes, as in "accept 1-5".
pub fn signing(words: Str) -> Text { "{words} --state state --by lead --reason 'too high'" }

pub fn sign(words: Str) -> Text {
  ran = run_command(signing(words))
  expect ran.exit_code == 0 and ran.stderr == ""
  ran.stdout
}
