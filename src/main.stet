// The command line.
import cli
import io
import printf
import sockets
import ./ignoring
import ./journal
import ./orders
import ./record
import ./report
import ./selection { Selection }
import ./signoffs { Decision }
import ./tree
import ./watcher

// Matches edits in a tree of controller settings to approved work orders.
type Command =
  | watch(Watch)                           // follow the settings, until a signal arrives
  | report(state: cli.File, order: Text?)  // print what's on record, or just one order
  | outstanding(state: cli.File)           // list the changes that are left to deal with
  | accept(Signing)                        // sign changes off as needing nothing more
  | reject(Signing)                        // sign changes off as values that have to go
  | check(order_file: cli.File)            // say whether a work order is well formed

data Watch {
  settings: cli.File,  // the tree of controller settings
  orders: cli.File,    // the folder of approved work orders
  state: cli.File,     // where to keep the record
  ignore: Patterns,    // leave out files with such a name, where * is any run of characters
}

data Signing {
  state: cli.File,   // where the record is kept
  by: NotBlank,      // who decided
  reason: NotBlank,  // why
  changes: Changes,  // numbers, or ranges such as 4-9
}

type Patterns = List<cli.AnyText>
  where it.all(pattern => ignoring.is_pattern(pattern.text())), "can't be empty or have a /"

type NotBlank = Text where not it.is_blank(), "can't be blank"
type Changes = List<Selection> where it.size > 0

Command is cli.Cli

Watch is cli.Cli {
  settings as "--settings FOLDER",
  orders as "--orders FOLDER",
  state as "--state FOLDER",
  ignore as "--ignore PATTERN"
}

Signing is cli.Cli {
  state as "--state FOLDER", by as "--by NAME", reason as "--reason TEXT", changes as "CHANGE"
}

// Why a command can't be carried out.
data Refusal { message: Text }

// Prints a message on standard error, and returns the exit code for a command that failed.
fn complain(message: Str) -> u8 {
  io.print_error("workwatch: {printf.replace_control_chars(message)}")
  1
}

fn watch(options: Watch) {
  folders = watcher.Folders {
    settings: options.settings.path(),
    orders: options.orders.path(),
    state: options.state.path(),
  }

  // A tree that isn't mounted yet mustn't be recorded as the removal of everything.
  _ = io.list_names(folders.settings)
  _ = io.list_names(folders.orders)
  if io.is_within(folders.orders, folders.settings)
      or io.is_within(folders.state, folders.settings) {
    fail Refusal { message: "the orders and the state have to be outside the settings tree" }
  }

  if io.is_within(folders.state, folders.orders) {
    fail Refusal { message: "the state has to be outside the folder of orders" }
  }

  io.make_folders(folders.state)
  _lock = io.lock("{folders.state}/lock", 0s) catch io.Error { reason: :busy, .. } {
    fail Refusal { message: "another watcher is using {options.state.text()}" }
  }

  patterns = options.ignore.map(pattern => pattern.text())
  sockets.receive_signals([:int, :term, :hup], signals => watcher.run(folders, patterns, signals))
}

fn nothing_on_record(state: cli.File) -> Refusal {
  Refusal { message: "{state.text()}: nothing is on record" }
}

fn print_report(state: cli.File, order_id: Text?) {
  loaded = record.load(state.path()) else fail nothing_on_record(state)
  if order_id is some(id) {
    lines = report.of_order(loaded.books, loaded.signed, id)
      else fail Refusal { message: "no order {id} is on record" }
    for line in lines { Console.print(line) }
  } else {
    report.of_everything(loaded.books, loaded.signed, line => Console.print(line))
  }

  Console.print(report.checked_line(loaded.checked_until))
}

// Returns the exit code.
fn print_outstanding(state: cli.File) -> u8 {
  loaded = record.load(state.path()) else fail nothing_on_record(state)
  left = signoffs.outstanding(loaded.books.found, loaded.signed)
  for line in report.of_outstanding(loaded.books, loaded.signed, left) { Console.print(line) }
  Console.print(report.checked_line(loaded.checked_until))
  if left.is_empty() { 0 } else { 3 }
}

fn sign_off(decision: Decision, options: Signing) {
  count = record.sign_off(
    options.state.path(),
    options.changes,
    decision,
    options.by,
    options.reason,
  ) else fail nothing_on_record(options.state)
  Console.print(report.signed_line(decision, count))
}

fn check(file: cli.File) {
  id = orders.id_of(tree.base_name(file.text()))
    else fail Refusal { message: "{file.text()}: an order's file is named ID.json" }
  order = orders.parse(id, io.read(file.path())) catch orders.InvalidOrder(invalid) {
    fail Refusal { message: "{file.text()}: {invalid.reason}" }
  }

  count = order.items.list.size.with_noun("setting", "settings")
  Console.print(printf.replace_control_chars("{id} is well formed, and names {count}"))
}

// Returns the exit code.
fn run(command: Command) -> u8 {
  match command {
    :watch(options) => watch(options)
    :report(state, order) => print_report(state, order)
    :outstanding(state) => return print_outstanding(state)
    :accept(options) => sign_off(:accepted, options)
    :reject(options) => sign_off(:rejected, options)
    :check(order_file) => check(order_file)
  }

  0
}

fn main() -> u8 {
  command = cli.read<Command>("workwatch") catch e { return cli.report(e) }
  run(command) catch e {
    return match e {
      Refusal(refusal) => complain(refusal.message)
      selection.Unsignable(refusal) => complain(refusal.message())
      io.Error(failure) => complain(failure.unquoted())
      journal.Damaged(damage) => complain("the record is damaged: {damage.reason}")
    }
  }
}
