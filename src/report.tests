import ./findings { Change }
import ./ledger { MissedSave }
import ./samples { at, batch, change, during, item, minute, number, order }

fn recorded(changes: [Change]) -> Ledger {
  var books = Ledger.new()
  job = order("A", 10, 20, [item("a.ini x", 1, 5), item("b.ini y", 1, 5)])
  books.apply(:filed(job))
  for made in changes { books.apply(:change(findings.judge(made, [job]))) }
  books
}

// Leaves out the date and the hour.
fn short(lines: [Text]) -> Text { lines.join("\n").replace("1970-01-01T00:", "") }

test "a closed order lists its jobs, and the changes that nobody approved" {
  var books = recorded([
    change("a.ini x", 1, 9, at(11)),
    change("a.ini x", 9, 1, at(12)),
    change("c.ini z", 1, 2, at(13)),
    change("b.ini y", 1, 2, during(18, 22)),
    change("c.ini z", 2, 3, at(30)),
  ])

  books.apply(:gap(during(18, 22)))
  books.apply(:closed(books.due_to_close(minute(30))[0]))
  expect short(of_order(books, SignOffs.new(), "A") else []) == """
    A (Ann), 10:00Z to 20:00Z: exceeded
      not done: a.ini x
      maybe done: b.ini y
      unapproved: a.ini x 1 -> 9 at 11:00Z; put back at 12:00Z
      elsewhere, unapproved: c.ini z 1 -> 2 at 13:00Z
      maybe covered by A: b.ini y 1 -> 2 between 18:00Z and 22:00Z (uncertain: crosses an edge of A)
      not watched between 18:00Z and 22:00Z
    """
  expect of_order(books, SignOffs.new(), "B") is none
}

test "the full report has the open orders, and changes outside every window" {
  books = recorded([
    change("a.ini x", 1, 2, at(1)),
    change("a.ini x", 2, 1, at(2)),
    change("a.ini x", 1, 3, at(11)),
  ])

  var lines = List<Text>()
  of_everything(books, SignOffs.new(), line => lines.push(line))
  expect short(lines) == """
    A (Ann), 10:00Z to 20:00Z: not closed yet
      done: a.ini x
      not done: b.ini y
    Changes that no order covers: 2
      unapproved: a.ini x 1 -> 2 at 01:00Z; put back at 02:00Z
      unapproved: a.ini x 2 -> 1 at 02:00Z
    """
}

test "a name or a value can't forge a line or move the cursor" {
  forged = Change {
    setting: Setting { file: "a\nb.ini", name: "x 1 -> 2" },
    before: none,
    after: :text("\u{1b}[2K\u{202e}"),
    when: at(1),
  }

  expect short([finding_text(findings.judge(forged, []))])
    == `unapproved: "a\nb.ini" "x 1 -> 2" (none) -> "\u001b[2K\u202e" at 01:00Z`
}

test "a sign-off follows a change that's elsewhere, and can't forge a line or move the cursor" {
  books = recorded([change("c.ini z", 1, 2, at(13))])
  var forged = batch(:accepted, [1], books.found, when: 14), signed = SignOffs.new()
  forged.sign_off.by = "a\r\u{2028}"
  forged.sign_off.reason = "\"\u{1b}[2K\u{202e}"
  signed.add(forged)
  expect short((of_order(books, signed, "A") else [])[3..]).lines() == [
    "  elsewhere, unapproved: c.ini z 1 -> 2 at 13:00Z",
    `    #1 accepted by "a\r\u2028" at 14:00Z: "\"\u001b[2K\u202e"`,
  ]
}

type Job = done | half_of_the_pairs | beside_other_changes | beside_missed_saves

// Each run takes a second or so. If any step went through all of the order for each setting, file
// or change, it would run out of time.
test "a job of 60,000 settings is judged, closed and reported without delay, whatever its shape" {
  set_time_limit(30s)
  (job, file_count) = (each(Job.all), each(1, 60_000))
  items = List.filled_by(60_000, n => {
    plain = item("line/{n % file_count}.ini x{n}", 1, 5)
    if job is :half_of_the_pairs {
      orders.Item { ..plain, is_optional: true, together: "{n / 2}" }
    } else {
      plain
    }
  })

  var books = Ledger.new()
  books.apply(:filed(order("A", 10, 20, items)))
  saved = if job is :half_of_the_pairs { items[30_000..] } else { items[..] }
  for file, in_file in saved.group_by(each => each.setting.file) {
    reading = Map.of(in_file, each => (each.setting.name, number(2)))
    for entry in books.entries_for_save(file, :values(reading), at(11)) { books.apply(entry) }
    other = "{file}.old"
    if job is :beside_other_changes {
      for entry in books.entries_for_save(other, :values(reading), at(12)) { books.apply(entry) }
    } else if job is :beside_missed_saves {
      expect not books.follows(other)
      books.apply(:missed(MissedSave { file: other, when: at(12) }))
    }
  }

  lines = close_all(edit books)
  expect lines[0].ends_with(": fulfilled")
  expect lines.count(line => line.starts_with("  done: ")) == saved.size
  expect lines.size == if job is :beside_other_changes { 60_102 } else { 60_001 }
  expect of_order(books, SignOffs.new(), "A")?.size
    == if job is :beside_other_changes { 120_001 } else { 60_001 }
}

expect signed_line(:accepted, 9100) == "Accepted 9100 changes"

// Where the many changes are, in relation to the orders that close.
type History = in_other_files | in_their_file | under_a_long_order

// Each run takes a second or two. If any step went through the old changes for each order, it would
// run out of time.
test "changes from long before their windows don't hold up orders that close" {
  set_time_limit(30s)
  history = each(History.all)
  var books = Ledger.new()
  if history is :under_a_long_order {
    books.apply(:filed(order("long", 0, 20, [item("a.ini x", 1, 5)])))
  }

  file = if history is :in_their_file { "b.ini" } else { "old.ini" }
  for n in 0..100_000 {
    books.apply(:change(findings.judge(change("{file} x{n}", 1, 9, at(1)), [])))
  }

  for n in 0..5000 {
    job = order("{n}", 10 - n % 5, 20, [item("b.ini x{n}", 1, 5)])
    books.apply(:filed(job))
  }

  books.apply(:change(findings.judge(change("c.ini z", 1, 2, at(13)), [])))
  lines = close_all(edit books)
  expect lines.count(line => line.ends_with(": partial")) == books.closed.size
  expect lines.count(line => line.contains("c.ini z 1 -> 2")) >= 5000
}

// Closes the orders as the watcher does, and returns what it prints.
fn close_all(edit books: Ledger) -> List<Text> {
  entries = books.due_to_close(minute(20)).map(closing => Entry.closed(closing))
  for entry in entries { books.apply(entry) }
  var lines = List<Text>()
  announce(books, entries, line => lines.push(line))
  lines
}

type Crowding = unapproved_elsewhere | across_edges_elsewhere | across_edges_in_their_file

// What a close prints and copies mustn't grow with orders times changes times orders, or with the
// changes in other files.
test "orders that close together print little and take little time, whatever is in their window" {
  set_time_limit(30s)
  crowding = each(Crowding.all)
  (order_count, change_count) = match crowding {
    :unapproved_elsewhere => (300, 5000)
    :across_edges_elsewhere => (500, 500)
    :across_edges_in_their_file => (3000, 20)
  }

  var books = Ledger.new()
  for n in 0..order_count {
    books.apply(:filed(order("{n}", 10, 20, [item("a.ini x{n}", 1, 5)])))
  }

  file = if crowding is :across_edges_in_their_file { "a.ini" } else { "b.ini" }
  when = if crowding is :unapproved_elsewhere { at(11) } else { during(9, 11) }
  reading = Map.of_pairs(List.filled_by(change_count, n => ("y{n}", number(9))))
  for entry in books.entries_for_save(file, :values(reading), when) { books.apply(entry) }

  lines = close_all(edit books)
  expect lines.size == order_count * if file == "a.ini" { 22 } else { 103 }
  expect lines.all(line => line.size < 200)
}

test "a close prints all of an order's own changes, and then counts the rest elsewhere" {
  elsewhere = List.filled_by(102, n => change("c.ini z{n}", 1, 2, at(11)))
  var books =
    recorded(elsewhere + [change("a.ini x", 1, 9, at(12)), change("c.ini z0", 2, 1, at(21))])
  books.apply(:gap(during(18, 22)))
  lines = close_all(edit books)
  expect short(lines[3..4])
    == "  elsewhere, unapproved: c.ini z0 1 -> 2 at 11:00Z; put back at 21:00Z"
  expect short(lines[102..]).lines() == [
    "  elsewhere, unapproved: c.ini z99 1 -> 2 at 11:00Z",
    "  unapproved: a.ini x 1 -> 9 at 12:00Z",
    "  and 2 more elsewhere",
    "  not watched between 18:00Z and 22:00Z",
  ]
}
