import io
import system { FakeDisk }
import ./findings { Finding }
import ./ledger { Entry }
import ./samples { at, batch, change, minute }

with Fs, Disk, FileInfo, FileControl = FakeDisk.new()

fn x_becomes(value: Int) -> Finding { findings.judge(change("a.ini x", 0, value, at(1)), []) }

fn record_changes(found: [Finding]) {
  io.make_folders("state")
  var saved = journal.load("state").0
  saved.append(found.map(finding => Entry.change(finding)))
  saved.commit(minute(2))
}

fn record_batch(made: Batch) {
  io.make_folders("state/signoffs")
  var saved = journal.replay<Batch>("state/signoffs", _ => {})
  saved.append([made])
  saved.commit(none)
}

fn decisions_on(number: Int) -> List<signoffs.Decision> {
  record = load("state") else panic("there's a record")
  record.signed.history(number).map(each => each.decision)
}

test "sign-offs read back in order, and a record from before them has none" {
  found = [x_becomes(1)]
  record_changes(found)
  expect decisions_on(1) == []
  record_batch(batch(:rejected, [1], found))
  record_batch(batch(:accepted, [1], found))
  expect decisions_on(1) == [:rejected, :accepted]
}

test "a sign-off isn't taken for a decision on another record's change" {
  record_changes([x_becomes(1)])
  record_batch(batch(:accepted, [each(1, 2)], [x_becomes(2), x_becomes(3)]))
  expect load("state") fails Damaged { .. }
}
