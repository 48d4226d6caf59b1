import ./findings { Change }
import ./formats
import ./samples { at, setting }
import ./values { Value }

fn ini_value(written: Str) -> Value? {
  if written == "gone" { none } else { formats.parse(:ini, "x = {written}")?.get("x") }
}

// Takes one setting through these values, and returns the numbers of the changes in force.
fn numbers_in_force(history: Str) -> List<Int> {
  states = history.words().map(word => ini_value(word))
  found = List.filled_by(states.size - 1, step => {
    (before, after) = (states[step], states[step + 1])
    findings.judge(Change { setting: setting("a.ini x"), before, after, when: at(9 - step) }, [])
  })

  outstanding(found).filter(left => left.is_in_force).map(left => left.number)
}

test numbers_in_force {
  "30"                       => []
  "30 45 30 45"              => [3]
  "30 45 45.0 4.5e1"         => [1, 2, 3]
  "30 45 45.0 46"            => [3]
  "30 45 gone"               => [2]
  "30 gone 30"               => [2]
  `30 45 "45"`               => [2]
  "30 0 0e99999999999999999" => [1, 2]
}
