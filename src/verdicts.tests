import ./findings { Change, Interval }
import ./samples { at, change, during, item, order }

fn job() -> Order {
  order("A", 10, 20, [item("a.ini x", 1, 5), item("b.ini y", 1, 5)])
}

fn both_done() -> List<Change> {
  [change("a.ini x", 1, 2, at(11)), change("b.ini y", 1, 2, at(12))]
}

// Describes how `subject` went, while order B was also open from 15 to 30.
fn went(subject: Order, changes: [Change]) -> Text {
  other = order("B", 15, 30, [item("a.ini x", 7, 9), item("a.ini z", 1, 5)])
  outcome = outcome_of(subject, changes.map(each => findings.judge(each, [subject, other])), true)
  "{outcome.verdict.name}{if outcome.is_uncertain { "?" } else { "" }}: "
    + outcome.progress.map(each => each.name).join(" ")
}

fn after_both(extra: Change) -> Text { went(job(), both_done() + [extra]) }

test "every file has to change" {
  expect went(job(), both_done()) == "fulfilled: done done"
  expect went(job(), both_done()[..1]) == "partial: done not_done"
  expect went(job(), []) == "partial: not_done not_done"
}

test "a value that's put back is a job undone, even if the old value is in range" {
  expect after_both(change("a.ini x", 2, 1, at(13))) == "partial: undone done"
  expect after_both(change("a.ini x", 2, 3, at(13))) == "fulfilled: done done"
}

test "an unapproved change exceeds an order that names its file" {
  expect after_both(change("a.ini x", 2, 6, at(13))) == "exceeded: undone done"
  expect after_both(change("a.ini w", 2, 3, at(13))) == "exceeded: done done"
  expect after_both(change("c.ini x", 2, 3, at(13))) == "fulfilled: done done"
  expect after_both(change("a.ini x", 2, 6, at(20))) == "fulfilled: done done"
}

test "an order stays exceeded after the value is put back" {
  changes = both_done() + [change("a.ini x", 2, 6, at(13)), change("a.ini x", 6, 2, at(14))]
  expect went(job(), changes) == "exceeded: done done"
}

test "work under an overlapping order counts neither for nor against" {
  expect after_both(change(each("a.ini x", "b.ini y"), 2, 3, at(16))) == "fulfilled: done done"
  expect after_both(change("a.ini x", 2, 8, at(16))) == "fulfilled: done done"
  expect after_both(change("a.ini z", 2, 3, at(16))) == "fulfilled: done done"
  expect went(job(), [change("a.ini x", 1, 8, at(16))]) == "partial: not_done not_done"
}

test "a change that crosses an edge makes the verdict uncertain" {
  late = change("b.ini y", 1, 2, during(18, 22))
  expect went(job(), both_done()[..1] + [late]) == "partial?: done maybe_done"
  expect after_both(change("a.ini w", 1, 2, during(18, 22))) == "fulfilled?: done done"
  expect after_both(change("a.ini z", 1, 2, during(13, 16))) == "fulfilled?: done done"
  expect after_both(change("c.ini w", 1, 2, during(18, 22))) == "fulfilled: done done"
}

test "optional settings that go together are all done or all left" {
  paired = ["b.ini y", "c.ini y"].map(place => {
    Item { ..item(place, 1, 5), is_optional: true, together: "fans" }
  })

  lone = Item { ..item("d.ini y", 1, 5), is_optional: true }
  subject = order("A", 10, 20, [item("a.ini x", 1, 5), lone] + paired)
  changes = ["a.ini x", "b.ini y", "c.ini y"].map(place => change(place, 1, 2, at(11)))
  expect went(subject, changes[..1]) == "fulfilled: done not_done not_done not_done"
  expect went(subject, changes[..2]) == "partial: done not_done done not_done"
  expect went(subject, changes) == "fulfilled: done not_done done done"
  expect went(order("A", 10, 20, [lone]), []) == "partial: not_done"
}

fn respelled(before: Str, after: Str, when: Interval) -> Change {
  [from, to] = [before, after].map(
    word => Value.number(json.Number.of(word) else panic("bad word"))
  ) else panic("there are two")
  Change { setting: samples.setting("a.ini x"), before: from, after: to, when }
}

// Describes how an order for x from 0 to 5 went, if x had these values in turn.
fn went_through(values: Str) -> Text {
  words = values.words().list()
  changes = List.filled_by(words.size - 1, n => respelled(words[n], words[n + 1], at(11)))
  went(order("A", 10, 20, [item("a.ini x", 0, 5)]), changes)
}

test went_through {
  "1 1.0"                       => "partial: not_done"
  "1.1 1.10"                    => "partial: not_done"
  "0 -0 0e3"                    => "partial: not_done"
  "0e9999999999999999 0"        => "partial: not_done"
  "1 2 10e-1"                   => "partial: undone"
  "1 1.0 2 2.0"                 => "fulfilled: done"
  "1 1.00000000000000000000001" => "fulfilled: done"
  "1 9 1.0"                     => "exceeded: not_done"
  "1 1.0 9"                     => "exceeded: not_done"
}

test "a new spelling that crosses an edge can't have done the job" {
  late = respelled("1", "1.0", each(during(8, 12), during(18, 22)))
  expect went(job(), [late]) == "partial?: not_done not_done"
}

test "an order that's filed late can't take another's work for its own by respelling it" {
  subject = order("A", 10, 20, [item("a.ini x", 1, 5)])
  other = order("B", 10, 20, subject.items.list)
  found = [
    findings.judge(respelled("1", "2", at(11)), [other]),
    findings.judge(respelled("2", "2.0", at(12)), [subject, other]),
  ]

  expect outcome_of(subject, found, true).progress == [:not_done]
  expect outcome_of(other, found, true).progress == [:done]
}
