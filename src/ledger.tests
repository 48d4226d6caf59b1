import ./samples { at, during, item, minute, number, order }

// Saves a.ini, and returns the standing of each change.
fn Ledger.save(edit self, reading: Reading, when: Interval) -> List<findings.Standing> {
  earlier = @found.size
  for entry in @entries_for_save("a.ini", reading, when) { @apply(entry) }
  @found[earlier..].map(finding => finding.standing())
}

fn x_is(value: Int) -> Reading { :values(Map.of_pairs([("x", number(value))])) }

fn Ledger.close(edit self, checked_until: Int) {
  for closing in @due_to_close(minute(checked_until)) { @apply(:closed(closing)) }
}

fn with_order() -> Ledger {
  var books = Ledger.new()
  books.apply(:filed(order("A", 10, 20, [item("a.ini x", 1, 5)])))
  books
}

test "an order closes once its whole window has been checked" {
  var books = with_order()
  expect books.save(x_is(2), at(11)) == [:covered]
  books.close(19)
  expect books.closed.is_empty()
  books.close(20)
  expect books.closed["A"].outcome.verdict == :fulfilled and books.open.is_empty()
  expect books.due_to_close(minute(99)).is_empty()
}

test "a verdict is marked if any of its window wasn't watched, unless it's exceeded" {
  (lapse, is_in_window) = each(
    (Entry.gap(during(0, 9)), false),
    (Entry.gap(during(0, 10)), true),
    (Entry.gap(during(12, 13)), true),
    (Entry.gap(during(19, 30)), true),
    (Entry.gap(during(20, 30)), false),
    (Entry.baseline(Baseline { at: minute(10), files: Map() }), false),
    (Entry.baseline(Baseline { at: minute(11), files: Map() }), true),
  )

  (value, verdict) = each((2, verdicts.Verdict.fulfilled), (9, verdicts.Verdict.exceeded))
  var books = with_order()
  books.apply(lapse)
  expect books.outcome_so_far(books.open["A"]).is_uncertain == is_in_window
  _ = books.save(x_is(value), at(11))
  books.close(30)
  expect books.closed["A"].outcome.verdict == verdict
  expect books.closed["A"].outcome.is_uncertain == (is_in_window and verdict == :fulfilled)
}

test "an order that's filed late doesn't approve what's already been found" {
  var books = Ledger.new()
  expect books.save(x_is(2), at(11)) == [:unapproved]
  books.apply(:filed(order("A", 10, 20, [item("a.ini x", 1, 5)])))
  books.close(20)
  expect books.found[0].standing() == :unapproved and books.closed["A"].outcome.verdict == :exceeded
}

test "setting the clock back doesn't reopen an order" {
  var books = with_order()
  books.close(20)
  expect books.save(x_is(2), at(11)) == [:unapproved]
  expect books.is_fixed("A", minute(0))
}

test "a value that was hidden while its order closed is uncertain" {
  var books = with_order()
  _ = books.save(:opaque("unreadable"), at(11))
  books.close(20)
  expect books.save(x_is(2), at(25)) == [:uncertain, :unapproved]
}

test "an order is fixed from the moment that it opens" {
  var books = with_order()
  expect not books.is_fixed("A", minute(9)) and books.is_fixed("A", minute(10))
  books.apply(:withdrawn("A"))
  expect books.order("A") is none and books.save(x_is(2), during(11, 12)) == [:unapproved]
}
