// The command line.
import cli
import io
import printf
import ./journal
import ./orders
import ./report

// Matches edits in a tree of controller settings to approved work orders.
type Command =
  | report(state: cli.File, order: Text?)  // print what's on record, or just one order
  | check(order_file: cli.File)            // say whether a work order is well formed

Command is cli.Cli

// Prints a message on standard error, and returns the exit code for a command that failed.
fn complain(message: Str) -> u8 {
  io.print_error("workwatch: {printf.replace_control_chars(message)}")
  1
}

fn print_report(state: cli.File, order_id: Text?) -> u8 {
  (saved, books) = journal.load(state.path()) catch e {
    return match e {
      io.Error(failure) => complain(failure.unquoted())
      journal.Damaged(damage) => complain("{state.text()}: {damage.reason}")
    }
  }

  checked_until = saved.checked_until else return complain("{state.text()}: nothing is on record")
  lines = if order_id is some(id) {
    report.of_order(books, id) else return complain("no order {id} is on record")
  } else {
    report.of_everything(books)
  }

  for line in lines { Console.print(line) }
  Console.print(report.checked_line(checked_until))
  0
}

fn check(file: cli.File) -> u8 {
  name = file.text().split('/').last() else ""
  id = orders.id_of(name) else return complain("{file.text()}: an order's file is named ID.json")
  order = orders.parse(id, io.read(file.path())) catch e {
    return match e {
      io.Error(failure) => complain(failure.unquoted())
      orders.InvalidOrder(invalid) => complain("{file.text()}: {invalid.reason}")
    }
  }

  count = order.items.size.with_noun("setting", "settings")
  Console.print(printf.replace_control_chars("{id} is well formed, and names {count}"))
  0
}

fn main() -> u8 {
  command = cli.read<Command>("workwatch") catch e { return cli.report(e) }
  match command {
    :report(state, order) => print_report(state, order)
    :check(order_file) => check(order_file)
  }
}
