import ./samples { at, during, item, minute, number, order }

// Saves a.ini, and returns the standing of each change.
fn Ledger.save(edit self, reading: Reading, when: Interval) -> List<findings.Standing> {
  earlier = @found.size
  for entry in @entries_for_save("a.ini", reading, when) { @apply(entry) }
  @found[earlier..].map(finding => finding.standing())
}

fn x_is(value: Int) -> Reading { :values(Map.of_pairs([("x", number(value))])) }

fn Ledger.close(edit self, checked_until: Int) {
  for closing in @due_to_close(minute(checked_until)) { @apply(:closed(closing)) }
}

fn with_order() -> Ledger {
  var books = Ledger.new()
  books.apply(:filed(order("A", 10, 20, [item("a.ini x", 1, 5)])))
  books
}

test "an order closes once its whole window has been checked" {
  var books = with_order()
  expect books.save(x_is(2), at(11)) == [:covered]
  books.close(19)
  expect books.closed.is_empty()
  books.close(20)
  expect books.closed["A"].outcome.verdict == :fulfilled and books.open.is_empty()
  expect books.due_to_close(minute(99)).is_empty()
}

test "a verdict is marked if any of its window wasn't watched, unless it's exceeded" {
  (lapse, is_in_window) = each(
    (Entry.gap(during(0, 9)), false),
    (Entry.gap(during(0, 10)), true),
    (Entry.gap(during(12, 13)), true),
    (Entry.gap(during(19, 30)), true),
    (Entry.gap(during(20, 30)), false),
    (Entry.baseline(Baseline { at: minute(10), files: Map() }), false),
    (Entry.baseline(Baseline { at: minute(11), files: Map() }), true),
  )

  (value, verdict) = each((2, verdicts.Verdict.fulfilled), (9, verdicts.Verdict.exceeded))
  var books = with_order()
  books.apply(lapse)
  expect books.outcome_so_far(books.open["A"]).is_uncertain == is_in_window
  _ = books.save(x_is(value), at(11))
  books.close(30)
  expect books.closed["A"].outcome.verdict == verdict
  expect books.closed["A"].outcome.is_uncertain == (is_in_window and verdict == :fulfilled)
}

test "an order that's filed late doesn't approve what's already been found" {
  var books = Ledger.new()
  expect books.save(x_is(2), at(11)) == [:unapproved]
  books.apply(:filed(order("A", 10, 20, [item("a.ini x", 1, 5)])))
  books.close(20)
  expect books.found[0].standing() == :unapproved and books.closed["A"].outcome.verdict == :exceeded
}

test "setting the clock back doesn't reopen an order" {
  var books = with_order()
  books.close(20)
  expect books.save(x_is(2), at(11)) == [:unapproved]
  expect books.is_fixed("A", minute(0))
}

test "a closed order doesn't cover one change of a save because another crosses its edge" {
  var books = Ledger.new()
  mending = orders.Item { setting: samples.setting("a.ini [file]"), allowed: :removal }
  books.apply(:filed(order("A", 10, 20, [mending])))
  _ = books.save(:opaque("unreadable"), at(5))
  books.close(20)
  expect books.save(x_is(2), at(11)) == [:unapproved, :unapproved]
}

test "a value that was hidden while its order closed is uncertain" {
  var books = with_order()
  _ = books.save(:opaque("unreadable"), at(11))
  books.close(20)
  expect books.save(x_is(2), at(25)) == [:uncertain, :unapproved]
}

test "an order is fixed from the moment that it opens" {
  var books = with_order()
  expect not books.is_fixed("A", minute(9)) and books.is_fixed("A", minute(10))
  books.apply(:withdrawn("A"))
  expect books.order("A") is none and books.save(x_is(2), during(11, 12)) == [:unapproved]
}

// Returns whether an order for `file` is marked, if `path` is opaque from one minute until another.
fn is_marked(file: Str, path: Str, description: Str, from: Int, until: Int?) -> Bool {
  var books = Ledger.new()
  for entry in books.entries_for_save(path, :opaque(description), at(from)) { books.apply(entry) }
  if until is some(end) {
    for entry in books.entries_for_save(path, :values(Map()), at(end)) { books.apply(entry) }
  }

  books.outcome_so_far(order("A", 10, 20, [item("{file} x", 1, 5)])).is_uncertain
}

test is_marked {
  "a.ini", "a.ini", "link to b", 5, none       => true
  "a.ini", "a.ini", "link to b", 5, 25         => true
  "a.ini", "a.ini", "link to b", 5, 9          => false
  "a.ini", "a.ini", "link to b", 20, none      => false
  "a.ini", "a.ini", "sha256:00", 5, none       => true
  "a.ini", "b.ini", "link to b", 5, none       => false
  "a.bin", "a.bin", "sha256:00", 5, none       => false
  "a.bin", "a.bin", "300000000 bytes", 5, none => true
  "a.ini", "a.bin", "300000000 bytes", 5, none => false
  "a.bin", "a.bin", "unreadable", 5, none      => true
  "line/a.ini", "line", "unreadable", 5, 10    => true
  "line/a.ini", "line", "link to b", 19, none  => true
  "line/a.ini", "line", "sha256:00", 5, none   => false
  "line2/a.ini", "line", "unreadable", 5, none => false
}

fn Ledger.ignore(edit self, patterns: [Text], since: Int) {
  @apply(:ignoring(Ignoring { patterns, since: minute(since) }))
}

test "a verdict is marked if one of its files was ignored for any of its window" {
  (pattern, since, until, is_marked) = each(
    ("*.ini", 0, 9, false),
    ("*.ini", 0, 10, true),
    ("*.ini", 19, 30, true),
    ("*.ini", 20, 30, false),
    ("*.log", 0, 30, false),
  )

  var books = with_order()
  books.ignore([pattern], since)
  books.ignore(each([], ["*.bak"]), until)
  expect books.outcome_so_far(books.open["A"]).is_uncertain == is_marked
}

test "a save's interval goes back through just the periods in a row that ignored its file" {
  var books = Ledger.new()
  books.ignore(["a*"], 10)
  books.ignore(["b*"], 20)
  books.ignore(["a*", "b*"], 30)
  books.ignore([], 40)
  expect books.with_time_ignored("a.ini", during(40, 45)) == during(30, 45)
  expect books.with_time_ignored("b.ini", during(40, 45)) == during(20, 45)
  expect books.with_time_ignored("c.ini", during(40, 45)) == during(40, 45)

  // These were seen as they were made, the second with the clock set back.
  when = each(during(41, 45), at(35))
  expect books.with_time_ignored("a.ini", when) == when
}

type Minute = Int where 0 <= it <= 30

test "no change in a window is passed over, in whatever order the clock had them" (
  times: List<(Minute, Minute)>,
) {
  var books = with_order()
  for index, (from, to) in times { _ = books.save(x_is(10 + index), during(from, to)) }
  books.close(20)
  expect (books.closed["A"].outcome.verdict == :exceeded)
    == times.any(((from, to)) => 10 <= from < 20 and 10 <= to < 20)
}
