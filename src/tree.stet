// Reads the files in the settings tree. Technicians fill it, so no link in it is followed, and
// nothing that's in it can make these functions fail.
import codec
import file_details
import io
import sha256 { Sha256 }
import time
import ./formats
import ./snapshot { Reading, checksum_prefix }

// A larger file is followed by its checksum, so that it can't use up the watcher's memory.
const max_parsed_bytes = 16 << 20

// A larger file isn't read at all, since the watcher sees nothing else meanwhile.
const max_read_bytes = 256 << 20

pub const git_folder = ".git"

// Whether some program has the file open for writing. Linux only tells its owner and root.
pub type Writer = open | closed | unknown

// Some bytes, by their number and, if they were read, their hash.
pub data Extent { size: Int, hash: [u8; 32]? }

pub data Look {
  reading: Reading,
  writer: Writer,
  is_fault: Bool = false,
  extent: Extent? = none,  // none for a link, a special file or a fault
  modified: Moment? = none,
  has_grown: Bool = false,       // The file begins with the bytes that the look was told of.
  ends_mid_line: Bool = false,   // It's an INI file whose last value may be cut short.
  large_checksum: Text? = none,  // of a file that was only read because the look was told to
}

// Hashes a file as it's read, and finds out whether it begins with `start`.
data Intake {
  hash: Sha256,
  start: Extent?,
  has_start: Bool,
  last_byte: u8? = none,
  large_size: Int? = none,
  is_for_scan: Bool = false,  // A scan needs no hash of a file that it can split.
  hashes_any_size: Bool = false,
}

fn Intake.new(start: Extent?) -> Intake {
  Intake { hash: Sha256.new(), start, has_start: start?.size == 0 }
}

fn Intake.add(edit self, piece: [u8]) {
  if @start is some(start) and 0 < start.size - @hash.size() <= piece.size {
    @has_start = @hash.digest_with(piece[..start.size - @hash.size()]) == start.hash
  }

  @hash.add(piece)
  @last_byte = piece.last() else @last_byte
}

// Nothing but its size shows that a file that isn't read is still being added to.
fn Intake.note_large(edit self, size: Int) {
  @large_size = size
  @has_start = @start is some(start) and start.size < size
}

fn Intake.extent(self) -> Extent {
  if @large_size is some(size) { return Extent { size, hash: none } }
  Extent { size: @hash.size(), hash: @hash.digest() }
}

fn Intake.checksum(self) -> Text { "{checksum_prefix}{codec.hex(@hash.digest())}" }

// The ways in which an earlier version read a file, if a look is to read it so too.
pub data OldWays { ini: OldIniWay? = none, hashes_any_size: Bool = false }
pub type OldIniWay = by_checksum | by_values

pub fn base_name(file: Str) -> Str { file.cut_last('/').1 else file }

// These are never followed, whatever the patterns. Editors keep their backups, locks and swap files
// beside the file that's being edited.
pub fn is_editor_or_git(file: Str) -> Bool {
  name = base_name(file)
  name == git_folder
    or name.ends_with("~")
    or name.starts_with(".#")
    or (name.starts_with("#") and name.ends_with("#"))
    or (name.starts_with(".") and [".swp", ".swo", ".swx"].any(end => name.ends_with(end)))
}

// `files` is everything but the folders that were listed. The top is "" in `unlisted`.
pub data Listing { files: List<Text>, unlisted: List<Text> }

pub fn list(top: Path) -> Listing {
  var unlisted = List<Text>()
  entries = io.Folder.open_to_read(top)
      .walk(
        enter: below => base_name(below) != git_folder,
        on_failure: (below, _) => if not is_editor_or_git(below) { unlisted.push(below) },
      ) catch e {
    return Listing { files: [], unlisted: if is_gone(e) { [] } else { [""] } }
  }

  var files = copy unlisted
  for entry in entries {
    if entry.stat.kind is not :folder and not is_editor_or_git(entry.name) {
      files.push(entry.name)
    }
  }

  Listing { files: files.sorted(), unlisted }
}

// Returns none if the system won't say.
pub fn is_folder(top: Path, name: Str) -> Bool? {
  stat = io.Folder.open_to_read(top).stat(name) catch _ { return none }
  stat?.kind == :folder
}

pub fn read_file(top: Path, file: Str) -> Reading {
  // However large a file is or becomes, it can only keep the watcher busy for so long.
  claim before io.File.read_with(max_bytes: limit) { limit <= 268_435_456 }
  claim io.File.read_with.calls.size <= 1

  var intake = Intake { ..Intake.new(none), is_for_scan: true }
  read_in(io.Folder.open_to_read(top), file, none, edit intake) catch e { reading_for(e) }
}

// Reads a file, and finds out whether that may have been in the middle of a save. `last` is what
// the look before this one read.
pub fn look(top: Path, file: Str, last: Extent? = none, old_ways: OldWays = OldWays {}) -> Look {
  claim before io.File.read_with(max_bytes: limit) {
    limit <= 268_435_456 or old_ways.hashes_any_size
  }

  claim io.File.read_with.calls.size <= 1

  var intake = Intake { ..Intake.new(last), hashes_any_size: old_ways.hashes_any_size }
  {
    folder = io.Folder.open_to_read(top)
    before = folder.stat(file)
    reading = read_in(folder, file, old_ways.ini, edit intake)

    // In this order, a writer that was at work during the read is either still there or has left
    // the file different.
    is_open = folder.is_open_for_writing(file) catch _ { none }
    writer: Writer = if is_open == true or folder.stat(file) != before {
      :open
    } else if is_open is none {
      :unknown
    } else {
      :closed
    }

    has_bytes = before?.kind is none | some(:file) | some(:folder)
    extent = if has_bytes { intake.extent() } else { none }
    ends_mid_line = formats.format_of(file) == :ini
      and intake.last_byte is some(last_byte)
      and last_byte is not '\n' | '\r'
    large_checksum = if intake.hashes_any_size and intake.large_size is not none {
      intake.checksum()
    } else {
      none
    }

    modified = before?.modified.moment()
    Look {
      reading,
      writer,
      extent,
      modified,
      has_grown: intake.has_start,
      ends_mid_line,
      large_checksum,
    }
  } catch e {
    // A fault of the disk or the machine is nobody's doing and may pass, so it gets as long to
    // clear as a writer does.
    if e.reason is not :denied and not is_gone(e) {
      return Look { reading: reading_for(e), writer: :open, is_fault: true }
    }

    Look { reading: reading_for(e), writer: :unknown, extent: Intake.new(none).extent() }
  }
}

// :link means that a folder above the file has become a link, which is recorded under its own name.
fn is_gone(failure: io.Error) -> Bool { failure.reason is :missing | :not_folder | :link }

fn reading_for(failure: io.Error) -> Reading {
  if is_gone(failure) { :values(Map()) } else { :opaque("unreadable") }
}

fn read_in(folder: io.Folder, file: Str, old_way: OldIniWay?, edit intake: Intake) -> Reading {
  // So the claims on read_with cover every byte that's read.
  claim never uses files except [
    io.File.read_with,
    io.File.stat,
    io.Folder.open,
    io.Folder.stat,
    io.Folder.list,
    file_details.link_target_in,
  ]

  stat = folder.stat(file) else return :values(Map())
  match stat.kind {
    :file => read_regular(folder.open(file), formats.format_of(file), old_way, edit intake)
    :folder => {
      _ = folder.list(file)  // A folder only counts as a setting while this fails.
      :values(Map())
    }
    :link => :opaque("link to {file_details.link_target_in(folder, file).utf8_lossy()}")
    :pipe | :socket | :char_device | :block_device | :unknown => :opaque("special file")
  }
}

fn read_regular(
  file: io.File,
  format: formats.Format?,
  old_way: OldIniWay?,
  edit intake: Intake,
) -> Reading {
  stat = file.stat()
  if stat.size > max_read_bytes {
    if intake.hashes_any_size {
      file.read_with(max_bytes: stat.size, piece => intake.add(piece))
    }

    intake.note_large(stat.size)
    return :opaque(size_and_time(stat))
  }

  known = (if stat.size <= max_parsed_bytes { format } else { none }) else {
    file.read_with(max_bytes: max_read_bytes, piece => intake.add(piece))
    return :opaque(intake.checksum())
  }

  var contents = List<u8>()
  file.read_with(max_bytes: max_parsed_bytes, piece => contents.extend(piece))
  parsed = formats.parse(known, contents)
  if parsed is none or not intake.is_for_scan { intake.add(contents) }
  found = parsed else return :opaque(intake.checksum())
  match old_way {
    some(:by_checksum) => :both(found, intake.checksum())
    some(:by_values)
      if formats.parse_ini_as_before(contents) is some(misread) and misread != found =>
        :resplit(found, misread)
    else => :values(found)
  }
}

// A disk can store a time that's outside the years 0 to 9999.
fn size_and_time(stat: io.Stat) -> Text {
  when = time.Timestamp.from_stand_in((stat.modified.seconds, stat.modified.subsecond_nanos))
  "{stat.size} bytes, modified {when?.format_fixed(9) else "{stat.modified} ns after 1970"}"
}
