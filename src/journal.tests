import system { FakeDisk }
import ./findings
import ./samples { at, change, during, item, minute, order }

with Fs, Disk, FileInfo, FileControl = FakeDisk.new()

fn gap(start: Int) -> Entry { :gap(during(start, start + 1)) }

fn record(entries: [Entry], checked_until: Int) {
  io.make_folders("state")
  var journal = load("state").0
  journal.append(entries)
  journal.commit(minute(checked_until))
}

test "what's committed reads back" {
  job = order("A", 10, 20, [item("a.ini x", 1, 5)])
  finding = findings.judge(change("a.ini x", 1, 2, at(11)), [job])
  record([:filed(job)], 5)
  record([:change(finding)], 12)
  (journal, books) = load("state")
  expect books.open["A"] == job and books.found == [finding] and journal.checked_until == minute(12)
}

test "a power cut keeps all of a batch or none, and the next run carries on" {
  record([gap(1)], 2)
  Disk.power_loss_after = each(0..16)
  var is_committed = true
  record([gap(2), gap(3)], 4) catch _ { is_committed = false }
  Disk.restart(each(0..10))

  (journal, books) = load("state")
  kept = (books.gaps.size, journal.checked_until)
  expect kept == (3, minute(4)) or (kept == (1, minute(2)) and not is_committed)
  record([gap(9)], 10)
  expect load("state").1.gaps == books.gaps + [during(9, 10)]
}

test "a power cut in the first batch doesn't look like damage" {
  Disk.power_loss_after = each(0..24)
  record([gap(1)], 2) catch _ {}
  Disk.restart(each(0..10))
  expect load("state").1.gaps.size <= 1
}

type Damage = edited | cut | no_checkpoint | bad_checkpoint

test "a record that has lost something is refused" {
  record([gap(1), gap(2)], 3)
  lines = io.read_text("state/journal.jsonl")
  match each(Damage.all) {
    :edited => io.save("state/journal.jsonl", lines.replace("00:03", "00:04"))
    :cut => io.save("state/journal.jsonl", "{lines.lines()[0]}\n")
    :no_checkpoint => io.remove("state/checkpoint.json")
    :bad_checkpoint => io.save("state/checkpoint.json", "")
  }

  expect load("state") fails Damaged { .. }
}
