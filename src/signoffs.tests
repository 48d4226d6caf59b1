import ./findings { Change }
import ./formats
import ./samples { at, batch, change, setting }
import ./values { Value }

fn ini_value(written: Str) -> Value? {
  if written == "gone" { none } else { formats.parse(:ini, "x = {written}")?.get("x") }
}

// Takes one setting through these values, and returns the numbers of the changes in force.
fn numbers_in_force(history: Str) -> List<Int> {
  states = history.words().map(word => ini_value(word))
  found = List.filled_by(states.size - 1, step => {
    (before, after) = (states[step], states[step + 1])
    findings.judge(Change { setting: setting("a.ini x"), before, after, when: at(9 - step) }, [])
  })

  outstanding(found, SignOffs.new()).filter(left => left.is_in_force).map(left => left.number)
}

test numbers_in_force {
  "30"                       => []
  "30 45 30 45"              => [3]
  "30 45 45.0 4.5e1"         => [1, 2, 3]
  "30 45 45.0 46"            => [3]
  "30 45 gone"               => [2]
  "30 gone 30"               => [2]
  `30 45 "45"`               => [2]
  "30 0 0e99999999999999999" => [1, 2]
}

test "the last decision counts, whatever the clock says" {
  found = [change("a.ini x", 1, 2, at(1)), change("a.ini x", 2, 3, at(2))].map(
    made => findings.judge(made, [])
  )
  var signed = SignOffs.new()
  signed.add(batch(:accepted, [1, 2], found, when: 9))
  expect outstanding(found, signed) == []
  signed.add(batch(:rejected, [1, 2], found, when: 8))
  expect outstanding(found, signed) == [Outstanding { number: 2, is_in_force: true }]
  signed.add(batch(:accepted, [2], found, when: 7))
  expect outstanding(found, signed) == []
  expect signed.history(2).map(each => each.decision) == [:accepted, :rejected, :accepted]
}
