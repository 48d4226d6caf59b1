// Saves entries in a folder, as the ledger's are saved in the state folder.
//
// journal.jsonl has a line for each entry, and only grows. checkpoint.json says how much of it
// counts, and is replaced after those lines are synced. So a crash keeps all of a batch or none,
// and a journal that was cut or damaged can't be taken for one whose last write was interrupted.
import codec
import io
import json { Json }
import sha256 { Sha256 }
import ./ledger { Entry, Ledger }

data Checkpoint {
  size: Size,
  checksum: Text,
  checked_until: Moment?,  // Every change before this is in the journal.
}

Checkpoint is Json { is_saved = true }

pub type Journal {
  folder: Path,
  size: Size = 0,
  hash: Sha256,
  pub readonly checked_until: Moment? = none,
}

pub data Damaged { reason: Text }

fn entries_path(folder: Path) -> Path { "{folder}/journal.jsonl" }
fn checkpoint_path(folder: Path) -> Path { "{folder}/checkpoint.json" }

// Reads the watcher's record.
pub fn load(folder: Path) -> (Journal, Ledger) {
  var books = Ledger.new()
  journal = replay<Entry>(folder, entry => books.apply(entry))
  (journal, books)
}

// Passes on each entry that counts, which is none in a new folder. It's safe beside a writer.
pub fn replay<T: Json + Owned>(folder: Path, apply: fn(T)) -> Journal {
  var journal = Journal { folder, hash: Sha256.new() }
  has_entries = io.stat(entries_path(folder)) is some(file) and file.size > 0
  saved = io.read(checkpoint_path(folder)) catch io.Error { reason: :missing, .. } {
    if has_entries { fail Damaged { reason: "checkpoint.json is missing" } }
    return journal
  }

  checkpoint = json.decode_saved<Checkpoint>(saved) catch e {
    fail Damaged { reason: "checkpoint.json: {e}" }
  }

  var lines = List<u8>()
  if checkpoint.size > 0 {
    io.open(entries_path(folder))
      .read_with(max_bytes: checkpoint.size, piece => lines.extend(piece))
  }

  journal.hash.add(lines)
  if journal.checksum() != checkpoint.checksum {
    fail Damaged { reason: "journal.jsonl was cut short or altered" }
  }

  for line in lines.split('\n') {
    if line.is_empty() { continue }
    apply(json.decode_saved<T>(line) catch e { fail Damaged { reason: "journal.jsonl: {e}" } })
  }

  journal.size = lines.size
  journal.checked_until = checkpoint.checked_until
  journal
}

fn Journal.checksum(self) -> Text { codec.hex(@hash.digest()) }

// Writes entries, which count from the next commit. If it fails, it can be given them again.
pub fn Journal.append<T: Json>(edit self, entries: [T]) {
  claim if succeeds { io.Appender.add returned _ and io.Appender.sync returned _ }
  claim before io.Appender.add(_, _) { io.Appender.sync never called }

  // There's a checkpoint before there's any entry, so that a lost one can be noticed.
  if @size == 0 { @commit(none) }

  var lines = ""
  for entry in entries { lines.add("{json.encode(entry)}\n") }

  var log = io.open_appender(entries_path(@folder), wait: 1s)
  if log.size < @size { fail Damaged { reason: "journal.jsonl was cut short" } }
  log.cut_to(@size)  // A crash may have left lines that were never committed.
  log.add(lines)
  log.sync()
  @size = log.size
  @hash.add(lines)
}

pub fn Journal.commit(edit self, checked_until: Moment?) {
  claim if succeeds { io.save returned _ }

  checkpoint = Checkpoint { size: @size, checksum: @checksum(), checked_until }
  io.save(checkpoint_path(@folder), json.encode(checkpoint))
  @checked_until = checked_until
}
