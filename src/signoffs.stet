// Which changes are left for a supervisor to deal with.
//
// A change's number is its position in the ledger, counted from 1.
import ./findings { Finding }
import ./orders { Setting }
import ./verdicts

pub data Outstanding { number: Int, is_in_force: Bool }

// Lists the outstanding changes by number.
pub fn outstanding(found: [Finding]) -> List<Outstanding> {
  in_force = which_are_in_force(found)
  var left = List<Outstanding>()
  for at, finding in found {
    if finding.standing() != :covered {
      left.push(Outstanding { number: at + 1, is_in_force: in_force[at] })
    }
  }

  left
}

fn which_are_in_force(found: [Finding]) -> List<Bool> {
  var in_force = List.filled(found.size, false), changed_later = Set<Setting>()
  for at, finding in reverse found {
    in_force[at] = not changed_later.has(finding.change.setting)
    if not verdicts.is_respelling(finding.change) { changed_later.add(finding.change.setting) }
  }

  in_force
}
