// Supervisors' decisions on the changes that no order covers, and which are left to deal with.
//
// A change's number is its position in the ledger, counted from 1.
import json { Json }
import ./findings { Change, Finding }
import ./orders { Setting }
import ./verdicts

pub type Decision = accepted | rejected
pub data SignOff { decision: Decision, by: Text, reason: Text, at: Moment }

// What one command signed off. It has each change as well as its number, so that it can't be taken
// for a decision on some other record's change.
pub data Batch { sign_off: SignOff, changes: List<SignedChange> }
pub data SignedChange { number: Int, change: Change }
pub Batch is Json { is_saved = true }

// A batch can have thousands of changes, so they share its name and its reason.
pub type SignOffs { by_number: Map<Int, List<Frozen<SignOff>>> = Map() }

pub fn SignOffs.new() -> SignOffs { SignOffs {} }

pub fn SignOffs.add(edit self, batch: Batch) {
  // It's the last word on each change that it names, keeps what came before, and bears on no other.
  claim every number: Int {
    is_added((old self).history(number), @history(number), batch.sign_off, batch.changes, number)
  }

  sign_off = Frozen.of(batch.sign_off)
  for signed in batch.changes { @by_number.get_or_insert(signed.number, []).push(sign_off) }
}

spec fn is_added(
  before: [Frozen<SignOff>],
  after: [Frozen<SignOff>],
  sign_off: SignOff,
  changes: [SignedChange],
  number: Int,
) -> Bool {
  if any signed in changes { signed.number == number } {
    before.size < after.size
      and after[..before.size] == before
      and after[after.size - 1].value == sign_off
  } else {
    after == before
  }
}

// A change's sign-offs, in the order that they were recorded.
pub fn SignOffs.history(self, number: Int) -> [Frozen<SignOff>] {
  if @by_number.get(number) is some(history) { history[..] } else { [] }
}

// The decision that counts.
pub fn SignOffs.decision(self, number: Int) -> Decision? { @history(number).last()?.decision }

pub data Outstanding { number: Int, is_in_force: Bool }

// Every later change to its setting is just a new spelling.
spec fn stays_in_force(found: [Finding], at: Int) -> Bool {
  0 <= at and every later in at + 1..found.size {
    change = found[later].change
    change.setting != found[at].change.setting
      or verdicts.is_one_number(change.after, change.before)
  }
}

spec fn needs_attention(found: [Finding], signed: SignOffs, at: Int) -> Bool {
  history = signed.history(at + 1)
  found[at].covered_by.is_empty()
    and (history.is_empty()
      or (history[history.size - 1].decision == :rejected and stays_in_force(found, at)))
}

// Lists the outstanding changes by number.
pub fn outstanding(found: [Finding], signed: SignOffs) -> List<Outstanding> {
  claim every at in 0..found.size {
    (any left in result { left.number == at + 1 }) == needs_attention(found, signed, at)
  }

  claim every left in result {
    1 <= left.number <= found.size and left.is_in_force == stays_in_force(found, left.number - 1)
  }

  // If nothing is outstanding, each setting's last change is covered, or somebody accepted it.
  claim if result.is_empty() {
    every at, finding in found {
      not finding.covered_by.is_empty()
        or signed.decision(at + 1) == :accepted
        or any later in at + 1..found.size { found[later].change.setting == finding.change.setting }
    }
  }

  in_force = which_are_in_force(found)
  var left = List<Outstanding>()
  for at, finding in found {
    if finding.standing() != :covered and is_left(signed.decision(at + 1), in_force[at]) {
      left.push(Outstanding { number: at + 1, is_in_force: in_force[at] })
    }
  }

  left
}

table is_left(decision: Decision?, is_in_force: Bool) -> Bool {
  none            | _     => true
  some(:rejected) | true  => true
  some(:rejected) | false => false
  some(:accepted) | _     => false
}

fn which_are_in_force(found: [Finding]) -> List<Bool> {
  claim result.size == found.size
  claim every at in 0..found.size { result[at] == stays_in_force(found, at) }

  var in_force = List.filled(found.size, false), changed_later = Set<Setting>()
  for at, finding in reverse found {
    invariant every done in at..found.size { in_force[done] == stays_in_force(found, done) }
    invariant every setting: Setting {
      changed_later.has(setting) == any later in at..found.size {
        change = found[later].change
        change.setting == setting and not verdicts.is_one_number(change.after, change.before)
      }
    }

    in_force[at] = not changed_later.has(finding.change.setting)
    if not verdicts.is_respelling(finding.change) { changed_later.add(finding.change.setting) }
  }

  in_force
}
