// Brings a record that an earlier version wrote up to date.
//
// Earlier versions read some files another way, so an untouched file can differ from its record.
// Such a file is read both ways, once, and the old way shows whether it has changed. The watcher
// reports its start, scans, looks and saves here, to no effect once the record is up to date.
import ./findings { Interval }
import ./formats
import ./ledger { Entry, LargeFile, Ledger }
import ./tree { Look, OldWays }

pub type Upgrade =
  | ini_files    // They weren't split if they were in Latin-1, and a lone CR didn't end a line.
  | large_files  // Even one of over 256 MB was known by its checksum.

// The entry which says that a record has had this upgrade, or was begun without needing it.
pub fn Upgrade.entry(self, at: Moment) -> Entry {
  match self {
    :ini_files => :reads_cr(at)
    :large_files => :skips_large(at)
  }
}

// The upgrades of one run of the watcher.
pub type Upgrader {
  files_left: Map<Upgrade, Set<Text>>,  // those that are still to be read the old way too
  has_scanned: Bool = false,            // Until then, there may be more INI files to find.
}

pub fn Upgrader.new() -> Upgrader {
  Upgrader { files_left: Map.of(Upgrade.all, upgrade => (upgrade, Set<Text>())) }
}

// Any file that's known by its checksum may be a large one. `downtime` is the time before this run.
pub fn Upgrader.note_start(edit self, books: Ledger, downtime: Interval) {
  @files_left[:large_files].extend(books.known.file_names().filter(file => {
    books.known.has_checksum(file) and not books.has_upgraded(:large_files, file, downtime)
  }))
}

// Only a file that differs from its record needs an upgrade. `is_complete` is false if the scan
// missed a folder, and will be repeated.
pub fn Upgrader.note_scan(
  edit self,
  books: Ledger,
  differing: Set<Text>,
  since_last_scan: Interval,
  is_complete: Bool,
) {
  @files_left[:large_files].retain(file => differing.has(file))
  if @has_scanned { return }
  for file in differing {
    if formats.format_of(file) == :ini
        and not books.has_upgraded(:ini_files, file, since_last_scan) {
      @files_left[:ini_files].add(file)
    }
  }

  @has_scanned = is_complete
}

// The other ways in which the next look has to read a file.
pub fn Upgrader.old_ways(self, books: Ledger, file: Str) -> OldWays {
  var ways = OldWays { hashes_any_size: @files_left[:large_files].has(file) }
  if @files_left[:ini_files].has(file) {
    ways.ini = if books.known.has_checksum(file) { :by_checksum } else { :by_values }
  }

  ways
}

// One read shows whether a large file is untouched. If it is, returns the entry that has it
// followed by its size and time instead.
pub fn Upgrader.note_look(
  edit self,
  books: Ledger,
  file: Str,
  look: Look,
  last_scan: Moment,
) -> Entry? {
  if not look.is_fault { @files_left[:large_files].swap_remove(file) }
  checksum = try look.large_checksum
  :opaque(description) = look.reading else return none
  if books.known.description_of(file) != :text(checksum) { return none }
  :unread(LargeFile { file, description, since: last_scan })
}

// An INI file is read both ways until a look is believed, since one may have caught half a save.
pub fn Upgrader.note_save(edit self, file: Str) { @files_left[:ini_files].swap_remove(file) }

// The entries for the upgrades that have no files left, and aren't on record yet.
pub fn Upgrader.finished(self, books: Ledger, now: Moment) -> List<Entry> {
  Upgrade.all
    .filter(upgrade => {
      not books.upgraded.has(upgrade)
        and @files_left[upgrade].is_empty()
        and (@has_scanned or upgrade is :large_files)
    })
    .map(upgrade => upgrade.entry(now))
}
