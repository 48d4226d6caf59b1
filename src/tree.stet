// Reads the files in the settings tree. Technicians fill it, so no link in it is followed, and
// nothing that's in it can make these functions fail.
import codec
import file_details
import io
import sha256 { Sha256 }
import ./formats
import ./snapshot { Reading, checksum_prefix }

// A larger file is followed by its checksum, so that it can't use up the watcher's memory.
const max_parsed_bytes = 16 << 20

pub const ignored_folder = ".git"

// Whether some program has the file open for writing. Linux only tells its owner and root.
pub type Writer = open | closed | unknown

pub data Look { reading: Reading, writer: Writer, is_fault: Bool = false }

// How an earlier version followed an INI file, if it's to be read that way too.
pub type Earlier = by_checksum | by_values

fn base_name(file: Str) -> Str { file.cut_last('/').1 else file }

// Editors keep their backups, locks and swap files beside the file that's being edited.
pub fn is_ignored(file: Str) -> Bool {
  name = base_name(file)
  name == ignored_folder
    or name.ends_with("~")
    or name.starts_with(".#")
    or (name.starts_with("#") and name.ends_with("#"))
    or (name.starts_with(".") and [".swp", ".swo", ".swx"].any(end => name.ends_with(end)))
}

// `files` is everything but the folders that were listed. The top is "" in `unlisted`.
pub data Listing { files: List<Text>, unlisted: List<Text> }

pub fn list(top: Path) -> Listing {
  var unlisted = List<Text>()
  entries = io.Folder.open_to_read(top)
      .walk(
        enter: below => base_name(below) != ignored_folder,
        on_failure: (below, _) => if not is_ignored(below) { unlisted.push(below) },
      ) catch e {
    return Listing { files: [], unlisted: if is_gone(e) { [] } else { [""] } }
  }

  var files = copy unlisted
  for entry in entries {
    if entry.stat.kind is not :folder and not is_ignored(entry.name) { files.push(entry.name) }
  }

  Listing { files: files.sorted(), unlisted }
}

pub fn read_file(top: Path, file: Str) -> Reading {
  read_in(io.Folder.open_to_read(top), file, none) catch e { reading_for(e) }
}

// Reads a file, and finds out whether that may have been in the middle of a save.
pub fn look(top: Path, file: Str, earlier: Earlier? = none) -> Look {
  {
    folder = io.Folder.open_to_read(top)
    before = folder.stat(file)
    reading = read_in(folder, file, earlier)

    // In this order, a writer that was at work during the read is either still there or has left
    // the file different.
    is_open = folder.is_open_for_writing(file) catch _ { none }
    writer: Writer = if is_open == true or folder.stat(file) != before {
      :open
    } else if is_open is none {
      :unknown
    } else {
      :closed
    }

    Look { reading, writer }
  } catch e {
    // A fault of the disk or the machine is nobody's doing and may pass, so it gets as long to
    // clear as a writer does.
    is_fault = e.reason is not :denied and not is_gone(e)
    Look { reading: reading_for(e), writer: if is_fault { :open } else { :unknown }, is_fault }
  }
}

// :link means that a folder above the file has become a link, which is recorded under its own name.
fn is_gone(failure: io.Error) -> Bool { failure.reason is :missing | :not_folder | :link }

fn reading_for(failure: io.Error) -> Reading {
  if is_gone(failure) { :values(Map()) } else { :opaque("unreadable") }
}

fn read_in(folder: io.Folder, file: Str, earlier: Earlier?) -> Reading {
  stat = folder.stat(file) else return :values(Map())
  match stat.kind {
    :file => read_regular(folder.open(file), formats.format_of(file), earlier)
    :folder => {
      _ = folder.list(file)  // A folder only counts as a setting while this fails.
      :values(Map())
    }
    :link => :opaque("link to {file_details.link_target_in(folder, file).utf8_lossy()}")
    :pipe | :socket | :char_device | :block_device | :unknown => :opaque("special file")
  }
}

fn read_regular(file: io.File, format: formats.Format?, earlier: Earlier?) -> Reading {
  var hash = Sha256.new()
  if format is some(known) and file.size() <= max_parsed_bytes {
    var contents = List<u8>()
    file.read_with(max_bytes: max_parsed_bytes, piece => contents.extend(piece))
    parsed = formats.parse(known, contents)
    if earlier != :by_checksum and parsed is some(found) {
      as_before = if earlier is none { none } else { formats.parse_ini_as_before(contents) }
      return if as_before is some(misread) and misread != found {
        :resplit(found, misread)
      } else {
        :values(found)
      }
    }

    hash.add(contents)
    if parsed is some(found) { return :both(found, checksum_of(hash)) }
  } else {
    file.read_with(piece => hash.add(piece))
  }

  :opaque(checksum_of(hash))
}

fn checksum_of(hash: Sha256) -> Text { "{checksum_prefix}{codec.hex(hash.digest())}" }
