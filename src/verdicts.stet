// Decides how a work order went, from the changes that were found.
//
// A verdict goes by what's certain. If something uncertain could alter it, it's marked.
import json { Json }
import ./findings { Change, Finding }
import ./orders { Item, Order }
import ./values { Value }

pub type Verdict = fulfilled | partial | exceeded

pub type Progress =
  | done
  | not_done
  | undone      // It was done, and then put back or overwritten without approval.
  | maybe_done  // It was given an allowed value, but perhaps outside the window.

pub data Outcome {
  verdict: Verdict,
  is_uncertain: Bool,
  progress: List<Progress>,  // for each of the order's items
}

pub Outcome is Json

pub spec fn made_in_window(order: Order, item: Item, found: [Finding]) -> [Finding] {
  found.filter(finding => {
    finding.change.setting == item.setting
      and order.window.opens <= finding.change.when.earliest
      and finding.change.when.latest < order.window.closes
  })
}

pub spec fn is_one_number(a: Value?, b: Value?) -> Bool {
  a is some(:number(x)) and b is some(:number(y)) and x.compare(y) is none | some(0)
}

// The order covers a change that's more than a new spelling, and not to the number it began with.
spec fn was_begun(order: Order, inside: [Finding]) -> Bool {
  any finding in inside {
    finding.covered_by.has(order.id)
      and not is_one_number(finding.change.after, finding.change.before)
      and not is_one_number(finding.change.after, inside[0].change.before)
  }
}

// A job was done if, inside the window, it was begun, the order covers a change that leaves the
// setting other than it began, and all that came after was other orders' work.
pub spec fn was_done(order: Order, item: Item, found: [Finding]) -> Bool {
  // This is a check on the definition below, and not a further rule: a job isn't done if the
  // window's last change to it was one that nobody covers.
  claim if made_in_window(order, item, found).last() is some(last) and last.covered_by.is_empty() {
    not result
  }

  inside = made_in_window(order, item, found)
  was_begun(order, inside) and any at, finding in inside {
    finding.covered_by.has(order.id)
      and finding.change.after != inside[0].change.before
      and not is_one_number(finding.change.after, inside[0].change.before)
      and every later in at + 1..inside.size {
        not inside[later].covered_by.is_empty() and not inside[later].covered_by.has(order.id)
      }
  }
}

// `found` is in the order that the changes were recorded.
fn progress_of(order: Order, item: Item, found: [Finding]) -> Progress {
  claim (result == :done) == was_done(order, item, found)
  claim if result == :undone { was_begun(order, made_in_window(order, item, found)) }
  claim if result == :not_done { not was_begun(order, made_in_window(order, item, found)) }

  inside = changes_to(item, order, found)
  began = inside.first()?.change.before
  is_begun = inside.any(finding => {
    finding.covered_by.has(order.id)
      and not is_respelling(finding.change)
      and not may_be_same_number(finding.change.after, began)
  })

  // A change under another order neither does this one's job nor undoes it.
  deciding = inside.last_where(finding => {
    finding.covered_by.has(order.id) or finding.covered_by.is_empty()
  })

  if is_begun
      and deciding is some(last)
      and last.covered_by.has(order.id)
      and last.change.after != began
      and not may_be_same_number(last.change.after, began) {
    return :done
  }

  if found.any(finding => {
    finding.change.setting == item.setting
      and finding.maybe_covered_by.has(order.id)
      and not is_respelling(finding.change)
  }) {
    return :maybe_done
  }

  if is_begun { :undone } else { :not_done }
}

spec fn of_setting(item: Item, found: [Finding]) -> [Finding] {
  found.filter(finding => finding.change.setting == item.setting)
}

// Each item only goes through the changes to its own setting.
fn progress_of_each(order: Order, found: [Finding]) -> List<Progress> {
  claim result.size == order.items.list.size
  claim every at, item in order.items.list {
    result[at] == progress_of(order, item, of_setting(item, found))
      and (result[at] == :done) == was_done(order, item, found)
  }

  by_setting = found.group_by(finding => finding.change.setting)
  order.items.list.map(item => {
    own = by_setting.get(item.setting) else []
    prove identical(own[..], of_setting(item, found))
    proof own_changes_are_enough(order, item, found)
    progress_of(order, item, own)
  })
}

proof fn own_changes_are_enough(order: Order, item: Item, found: [Finding]) {
  claim made_in_window(order, item, of_setting(item, found)) == made_in_window(order, item, found)
}

pub fn is_respelling(change: Change) -> Bool { may_be_same_number(change.after, change.before) }

// A number whose exponent is too large to compare may be any other, as 0e9999999999999999 is 0.
fn may_be_same_number(a: Value?, b: Value?) -> Bool {
  a is some(:number(x)) and b is some(:number(y)) and (x.compare(y) else 0) == 0
}

fn changes_to(item: Item, order: Order, found: [Finding]) -> List<Finding> {
  found.filter(finding => {
    finding.change.setting == item.setting and finding.change.when.is_inside(order.window)
  })
}

pub fn names_file_of(order: Order, finding: Finding) -> Bool {
  order.items.names_file(finding.change.setting.file)
}

pub fn exceeds(order: Order, finding: Finding) -> Bool {
  finding.standing() == :unapproved
    and finding.change.when.is_inside(order.window)
    and names_file_of(order, finding)
}

fn casts_doubt(order: Order, finding: Finding) -> Bool {
  finding.maybe_covered_by.has(order.id)
    or (finding.standing() != :covered
      and finding.change.when.overlaps(order.window)
      and names_file_of(order, finding))
}

fn is_complete(order: Order, progress: [Progress]) -> Bool {
  require order.items.list.size == progress.size
  claim result == is_whole_job(order, progress)

  var begun = Set<Text>()  // An optional item is needed if one with its label was done.
  for at, item in order.items.list {
    invariant every label: Text {
      begun.has(label) == any earlier in 0..at {
        order.items.list[earlier].together == label and progress[earlier] == :done
      }
    }

    if progress[at] == :done and item.together is some(label) { begun.add(label) }
  }

  progress.has(:done) and every at, item in order.items.list {
    progress[at] == :done
      or (item.is_optional and not (item.together is some(label) and begun.has(label)))
  }
}

pub spec fn is_whole_job(order: Order, progress: [Progress]) -> Bool {
  progress.size == order.items.list.size
    and progress.has(:done)
    and every at, item in order.items.list {
      progress[at] == :done
        or (item.is_optional and every other_at, other in order.items.list {
          item.together is none or other.together != item.together or progress[other_at] != :done
        })
    }
}

// No order is sure to cover it, and it may have been made in this one's window, to one of its
// files.
pub spec fn may_exceed(order: Order, finding: Finding) -> Bool {
  finding.covered_by.is_empty()
    and order.window.opens <= finding.change.when.latest
    and finding.change.when.earliest < order.window.closes
    and any item in order.items.list { item.setting.file == finding.change.setting.file }
}

// `was_watched` is false if a change during the window may have been missed.
pub fn outcome_of(order: Order, found: [Finding], was_watched: Bool) -> Outcome {
  claim result.progress.size == order.items.list.size
  claim every at, item in order.items.list {
    result.progress[at] == progress_of(order, item, of_setting(item, found))
      and (result.progress[at] == :done) == was_done(order, item, found)
  }

  // It's exceeded exactly when one of its files had an unapproved change during its window.
  claim (result.verdict == :exceeded) == any finding in found {
    finding.covered_by.is_empty()
      and finding.maybe_covered_by.is_empty()
      and order.window.opens <= finding.change.when.earliest
      and finding.change.when.latest < order.window.closes
      and any item in order.items.list { item.setting.file == finding.change.setting.file }
  }

  // Otherwise it's fulfilled exactly when something was done, and nothing was left half done.
  claim result.verdict == :exceeded
    or (result.verdict == :fulfilled) == is_whole_job(order, result.progress)

  // It isn't fulfilled if all that it covers of a needed setting is new spellings.
  claim every item in order.items.list {
    item.is_optional or result.verdict != :fulfilled or any finding in found {
      finding.change.setting == item.setting
        and finding.covered_by.has(order.id)
        and not is_one_number(finding.change.after, finding.change.before)
    }
  }

  // It's marked exactly when there's a reason. So an unmarked "fulfilled" can be trusted, and a
  // clean job that was watched gets no mark.
  claim result.is_uncertain
    == (result.verdict != :exceeded
      and (not was_watched or any finding in found {
        finding.maybe_covered_by.has(order.id) or may_exceed(order, finding)
      }))

  progress = progress_of_each(order, found)
  if found.any(finding => exceeds(order, finding)) {
    return Outcome { verdict: :exceeded, is_uncertain: false, progress }
  }

  Outcome {
    verdict: if is_complete(order, progress) { :fulfilled } else { :partial },
    is_uncertain: not was_watched or found.any(finding => casts_doubt(order, finding)),
    progress,
  }
}
