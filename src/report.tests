import ./findings { Change }
import ./samples { at, change, during, item, minute, order }

fn recorded(changes: [Change]) -> Ledger {
  var books = Ledger.new()
  job = order("A", 10, 20, [item("a.ini x", 1, 5), item("b.ini y", 1, 5)])
  books.apply(:filed(job))
  for made in changes { books.apply(:change(findings.judge(made, [job]))) }
  books
}

// Leaves out the date and the hour.
fn short(lines: [Text]) -> Text { lines.join("\n").replace("1970-01-01T00:", "") }

test "a closed order lists its jobs, and the changes that nobody approved" {
  var books = recorded([
    change("a.ini x", 1, 9, at(11)),
    change("a.ini x", 9, 1, at(12)),
    change("c.ini z", 1, 2, at(13)),
    change("b.ini y", 1, 2, during(18, 22)),
    change("c.ini z", 2, 3, at(30)),
  ])

  books.apply(:gap(during(18, 22)))
  books.apply(:closed(books.due_to_close(minute(30))[0]))
  expect short(of_order(books, "A") else []) == """
    A (Ann), 10:00Z to 20:00Z: exceeded
      not done: a.ini x
      maybe done: b.ini y
      unapproved: a.ini x 1 -> 9 at 11:00Z; put back at 12:00Z
      elsewhere, unapproved: c.ini z 1 -> 2 at 13:00Z
      maybe covered by A: b.ini y 1 -> 2 between 18:00Z and 22:00Z (uncertain: crosses an edge of A)
      not watched between 18:00Z and 22:00Z
    """
  expect of_order(books, "B") is none
}

test "the full report has the open orders, and changes outside every window" {
  books = recorded([
    change("a.ini x", 1, 2, at(1)),
    change("a.ini x", 2, 1, at(2)),
    change("a.ini x", 1, 3, at(11)),
  ])

  expect short(of_everything(books)) == """
    A (Ann), 10:00Z to 20:00Z: not closed yet
      done: a.ini x
      not done: b.ini y
    Changes that no order covers: 2
      unapproved: a.ini x 1 -> 2 at 01:00Z; put back at 02:00Z
      unapproved: a.ini x 2 -> 1 at 02:00Z
    """
}

test "a name or a value can't forge a line or move the cursor" {
  forged = Change {
    setting: Setting { file: "a\nb.ini", name: "x 1 -> 2" },
    before: none,
    after: :text("\u{1b}[2K\u{202e}"),
    when: at(1),
  }

  expect short([finding_text(findings.judge(forged, []))])
    == `unapproved: "a\nb.ini" "x 1 -> 2" (none) -> "\u001b[2K\u202e" at 01:00Z`
}
