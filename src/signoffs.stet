// Supervisors' decisions on the changes that no order covers, and which are left to deal with.
//
// A change's number is its position in the ledger, counted from 1.
import json { Json }
import ./findings { Change, Finding }
import ./orders { Setting }
import ./verdicts

pub type Decision = accepted | rejected
pub data SignOff { decision: Decision, by: Text, reason: Text, at: Moment }

// What one command signed off. It has each change as well as its number, so that it can't be taken
// for a decision on some other record's change.
pub data Batch { sign_off: SignOff, changes: List<SignedChange> }
pub data SignedChange { number: Int, change: Change }
pub Batch is Json { is_saved = true }

// A batch can have thousands of changes, so they share its name and its reason.
pub type SignOffs { by_number: Map<Int, List<Frozen<SignOff>>> = Map() }

pub fn SignOffs.new() -> SignOffs { SignOffs {} }

pub fn SignOffs.add(edit self, batch: Batch) {
  sign_off = Frozen.of(batch.sign_off)
  for signed in batch.changes { @by_number.get_or_insert(signed.number, []).push(sign_off) }
}

// A change's sign-offs, in the order that they were recorded.
pub fn SignOffs.history(self, number: Int) -> [Frozen<SignOff>] {
  if @by_number.get(number) is some(history) { history[..] } else { [] }
}

// The decision that counts.
pub fn SignOffs.decision(self, number: Int) -> Decision? { @history(number).last()?.decision }

pub data Outstanding { number: Int, is_in_force: Bool }

// Lists the outstanding changes by number.
pub fn outstanding(found: [Finding], signed: SignOffs) -> List<Outstanding> {
  in_force = which_are_in_force(found)
  var left = List<Outstanding>()
  for at, finding in found {
    if finding.standing() != :covered and is_left(signed.decision(at + 1), in_force[at]) {
      left.push(Outstanding { number: at + 1, is_in_force: in_force[at] })
    }
  }

  left
}

table is_left(decision: Decision?, is_in_force: Bool) -> Bool {
  none            | _     => true
  some(:rejected) | true  => true
  some(:rejected) | false => false
  some(:accepted) | _     => false
}

fn which_are_in_force(found: [Finding]) -> List<Bool> {
  var in_force = List.filled(found.size, false), changed_later = Set<Setting>()
  for at, finding in reverse found {
    in_force[at] = not changed_later.has(finding.change.setting)
    if not verdicts.is_respelling(finding.change) { changed_later.add(finding.change.setting) }
  }

  in_force
}
