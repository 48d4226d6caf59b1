// All that's in a state folder: the watcher's journal, and the journal of sign-offs in signoffs/.
//
// The watcher never touches the second, so sign-offs can't hold it up or bear on its verdicts.
import ./journal { Damaged, Journal }
import ./ledger { Ledger }
import ./signoffs { Batch, SignOffs }

pub type Record {
  pub readonly books: Ledger,
  pub readonly signed: SignOffs,
  pub readonly checked_until: Moment,
}

fn signoffs_path(state: Path) -> Path { "{state}/signoffs" }

// Returns none if nothing is on record. It's safe beside a watcher, and beside a sign-off.
pub fn load(state: Path) -> Record? {
  // The sign-offs come first, or one could name a change that's newer than the ledger that we read.
  var batches = List<Batch>()
  _ = journal.replay<Batch>(
    signoffs_path(state),
    batch => batches.push(batch),
  ) catch Damaged(damage) {
    fail Damaged { reason: "signoffs/{damage.reason}" }
  }

  (saved, books) = journal.load(state)
  var signed = SignOffs.new()
  for batch in batches {
    for each in batch.changes {
      if each.number < 1 or books.found.get(each.number - 1)?.change != each.change {
        fail Damaged { reason: "it doesn't have the change that was signed off as {each.number}" }
      }
    }

    signed.add(batch)
  }

  Record { books, signed, checked_until: try saved.checked_until }
}
