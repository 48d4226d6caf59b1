import ./samples { at, change, during, item, order }

fn judged(place: Str, value: Int, when: Interval) -> Finding {
  judge(change(place, 0, value, when), [
    order("A", 10, 20, [item("a.ini x", 1, 5)]),
    order("B", 15, 30, [item("a.ini x", 5, 9), item("b.ini y", 1, 5)]),
  ])
}

test "a window includes its opening and not its closing" {
  expect judged("a.ini x", 1, at(each(10, 19))).covered_by == ["A"]
  expect judged("a.ini x", 1, at(each(9, 20))).standing() == :unapproved
}

test "the setting, the value and the time can't come from different orders" {
  expect judged("a.ini x", 9, at(12)).standing() == :unapproved
  expect judged("a.ini x", 1, at(25)).standing() == :unapproved
  expect judged("b.ini y", 9, at(17)).standing() == :unapproved
  expect judged(each("a.ini y", "b.ini x"), 5, at(17)).standing() == :unapproved
}

expect judged("a.ini x", 5, at(17)).covered_by == ["A", "B"]

test "an interval that crosses an edge is uncertain" {
  finding = judged("a.ini x", 1, each(during(9, 10), during(19, 20), during(0, 99)))
  expect finding.standing() == :uncertain and finding.maybe_covered_by == ["A"]
}

test "two windows don't add up to cover an interval" {
  expect judged("a.ini x", 5, during(12, 25)).standing() == :uncertain
}

test "an edge is marked even where it can't alter the standing" {
  covered = judged("a.ini x", 1, during(12, 17))
  expect covered.covered_by == ["A"] and covered.crosses.value == ["B"]
  unapproved = judged("a.ini x", 99, during(5, 12))
  expect unapproved.standing() == :unapproved and unapproved.crosses.value == ["A"]
}
