// All that's in a state folder: the watcher's journal, and the journal of sign-offs in signoffs/.
//
// The watcher never touches the second, so sign-offs can't hold it up or bear on its verdicts.
import io
import ./journal { Damaged, Journal }
import ./ledger { Ledger }
import ./selection { Selection }
import ./signoffs { Batch, Decision, SignOff, SignOffs, SignedChange }

pub type Record {
  pub readonly books: Ledger,
  pub readonly signed: SignOffs,
  pub readonly checked_until: Moment,
  signoffs_journal: Journal,
}

fn signoffs_path(state: Path) -> Path { "{state}/signoffs" }

// Returns none if nothing is on record. It's safe beside a watcher, and beside a sign-off.
pub fn load(state: Path) -> Record? {
  // The sign-offs come first, or one could name a change that's newer than the ledger that we read.
  var batches = List<Batch>()
  signoffs_journal = journal.replay<Batch>(
    signoffs_path(state),
    batch => batches.push(batch),
  ) catch Damaged(damage) {
    fail Damaged { reason: "signoffs/{damage.reason}" }
  }

  (saved, books) = journal.load(state)
  var signed = SignOffs.new()
  for batch in batches {
    for each in batch.changes {
      if each.number < 1 or books.found.get(each.number - 1)?.change != each.change {
        fail Damaged { reason: "it doesn't have the change that was signed off as {each.number}" }
      }
    }

    signed.add(batch)
  }

  Record { books, signed, checked_until: try saved.checked_until, signoffs_journal }
}

// Returns how many changes it signed off, or none if nothing is on record.
pub fn sign_off(
  state: Path,
  selections: [Selection],
  decision: Decision,
  by: Str,
  reason: Str,
) -> Size? {
  claim before load(_) { io.lock returned _ }
  claim before Journal.append(_, _) { selection.choose returned _ and io.sync returned _ }
  claim if succeeds and result is not none {
    Journal.append returned _ and Journal.commit returned _
  }

  claim after Journal.append(_, _) returned _ { Journal.commit called }

  // The watcher's lock is another one, on a file in this folder.
  _turn = io.lock("{state}/") catch io.Error { reason: :missing, .. } { return none }
  var loaded = try load(state)
  numbers = selection.choose(selections, loaded.books.found, loaded.signed)
  batch = Batch {
    sign_off: SignOff { decision, by, reason, at: Clock.now() },
    changes: numbers.map(number => SignedChange {
      number,
      change: loaded.books.found[number - 1].change,
    }),
  }

  // The watcher may not have synced the checkpoint that we read, and a power cut mustn't keep a
  // sign-off without its change.
  io.make_folders(signoffs_path(state))
  io.sync(state)

  loaded.signoffs_journal.append([batch])
  loaded.signoffs_journal.commit(none)
  numbers.size
}
