// The last known values of every file in the tree.
import json { Json }
import ./findings { Change, Interval }
import ./formats
import ./orders { Setting }
import ./values { Value, Values }

// The setting that stands for all of an opaque file. No key gets this name, since `[` is escaped.
pub const whole_file = "[file]"

// What a look at one file found. A missing file has no values. An opaque one can't be split into
// values, and is described by a text such as its checksum. An INI file that an earlier version knew
// by its checksum, or split in other places, is read that way too, once.
pub type Reading =
  | values(Values)
  | opaque(Text)
  | both(values: Values, checksum: Text)
  | resplit(values: Values, as_before: Values)

pub const checksum_prefix = "sha256:"

pub type Snapshot { files: Map<Text, KnownFile> = Map() }

// A file keeps its values while it's opaque, so that a typing mistake doesn't count as the removal
// of every setting in it.
data KnownFile { values: Values = Map(), hidden_since: Moment? = none }

// Whether something can change unseen in or below a file whose `[file]` has this value. A checksum
// is all that there is to know of a file of a kind that's never split.
fn hides(file: Str, description: Value?) -> Bool {
  description is not none and (formats.format_of(file) is not none or not is_checksum(description))
}

fn is_checksum(description: Value?) -> Bool {
  description is some(:text(text)) and text.starts_with(checksum_prefix)
}

// The tree as it was when it was first watched.
pub data Baseline { at: Moment, files: Map<Text, Values> }
pub Baseline is Json

pub fn Baseline.add(edit self, file: Str, reading: Reading) {
  found = values_after(Values(), reading)
  if not found.is_empty() { @files[file] = found }
}

pub fn Snapshot.empty() -> Snapshot { Snapshot {} }

pub fn Snapshot.of(baseline: Baseline) -> Snapshot {
  var files = Map<Text, KnownFile>()
  for file, found in baseline.files {
    hidden_since = if hides(file, found.get(whole_file)) { baseline.at } else { none }
    files[file] = KnownFile { values: found, hidden_since }
  }

  Snapshot { files }
}

pub fn Snapshot.has(self, file: Str) -> Bool { @files.has(file) }
pub fn Snapshot.file_names(self) -> List<Text> { @files.keys() }

pub fn Snapshot.files_below(self, folder: Str) -> List<Text> {
  prefix = "{folder}/"
  @files.filter_map((file, _) => if file.starts_with(prefix) { copy file } else { none })
}

pub fn Snapshot.hidden_since(self, file: Str) -> Moment? { @files.get(file)?.hidden_since }

// The files and folders that are out of view now, and since when.
pub fn Snapshot.hidden(self) -> List<(Text, Moment)> {
  claim every file: Text {
    if @hidden_since(file) is some(since) {
      any each in result { each.0 == file and each.1 == since }
    }
  }

  @files.filter_map((file, known) => known.hidden_since.map(since => (copy file, since)))
}

pub fn Snapshot.description_of(self, file: Str) -> Value? {
  @files.get(file)?.values.get(whole_file)
}

pub fn Snapshot.has_checksum(self, file: Str) -> Bool { is_checksum(@description_of(file)) }

// A file may have changed at any time while a folder above it couldn't be read. Returns when that
// began, or else `otherwise`.
pub fn Snapshot.last_in_view(self, file: Str, otherwise: Moment) -> Moment {
  last_in_view(file, otherwise, folder => @hidden_since(folder))
}

// The same, for the folders that were out of view at some other time.
pub fn last_in_view(file: Str, otherwise: Moment, hidden_since: fn(Str) -> Moment?) -> Moment {
  claim result <= otherwise

  var earliest = otherwise
  for at, byte in file.bytes {
    if byte == '/' and hidden_since(file[..at]) is some(since) { earliest = min(earliest, since) }
  }

  earliest
}

fn values_after(before: Values, reading: Reading) -> Values {
  match reading {
    :values(found) => found
    :opaque(description) => {
      var kept = copy before
      kept[whole_file] = :text(description)
      kept
    }
    // If only a checksum is known, nothing shows that any one value was added or changed.
    :both(found, checksum) => {
      has_values = before.any((name, _) => name != whole_file)
      values_after(if has_values { found } else { before }, :opaque(checksum))
    }
    :resplit(found, as_before) => if as_before == before { before } else { found }
  }
}

spec fn Snapshot.value_of(self, file: Str, name: Str) -> Value? {
  @files.get(file)?.values.get(name)
}

// Returns the changes that would make the snapshot agree with a reading of a save made `when`.
pub fn Snapshot.changes(self, file: Str, reading: Reading, when: Interval) -> List<Change> {
  // A file that's split has a change for each value that differs from the record, and no other.
  claim if reading is :values(found) {
    every name: Text {
      (@value_of(file, name) != found.get(name))
        == any change in result { change.setting.name == name }
    }
  }

  // One that isn't has a change to `[file]` if its checksum or description differs, and no other.
  claim if reading is :opaque(description) {
    every name: Text {
      (name == whole_file and @value_of(file, name) != Value.text(description))
        == any change in result { change.setting.name == name }
    }
  }

  claim every change in result {
    change.setting.file == file
      and change.before == @value_of(file, change.setting.name)
      and if reading is :values(found) { change.after == found.get(change.setting.name) }
  }

  // Each interval holds the time of the save, and all the time that the value was out of view.
  claim every change in result {
    change.when.earliest <= when.earliest
      and change.when.latest == when.latest
      and if @hidden_since(file) is some(since) and change.setting.name != whole_file {
        change.when.earliest <= since
      }
  }

  known = @files.get(file) else KnownFile {}

  // A value may have changed at any time while its file was opaque.
  unseen_from = min(known.hidden_since else when.earliest, when.earliest)
  values.differences(known.values, values_after(known.values, reading)).map(difference => Change {
    setting: Setting { file, name: difference.name },
    before: difference.before,
    after: difference.after,
    when: if difference.name == whole_file {
      when
    } else {
      Interval.between(unseen_from, when.latest)
    },
  })
}

// The largest thing that a reading would do to what's known of its file.
pub type Effect =
  | nothing
  | sets_values
  | removes_values
  | replaces_file  // The file is gone, empty or opaque.
  | adds_split_file
  | adds_opaque_file

pub fn Snapshot.effect_of(self, file: Str, reading: Reading) -> Effect {
  known = @files.get(file) else {
    if reading == :values(Map()) { return :nothing }
    return if reading is :opaque(_) { :adds_opaque_file } else { :adds_split_file }
  }

  after = values_after(known.values, reading)
  if after == known.values { return :nothing }
  if after.is_empty() or reading is :opaque(_) { return :replaces_file }

  // A checksum can't show that a save is whole.
  if reading is :both(found, _) {
    return if found.is_empty() { :replaces_file } else { :removes_values }
  }

  if known.values.all((name, _) => after.has(name)) { :sets_values } else { :removes_values }
}

// Follows an opaque file by these values from now on.
pub fn Snapshot.split(edit self, file: Str, found: Values) {
  @files[file] = KnownFile { values: found }
  if found.is_empty() { @files.swap_remove(file) }
}

// Follows a file that's too large to read by this description from now on.
pub fn Snapshot.stop_reading(edit self, file: Str, description: Str, since: Moment) {
  edit known = @files.get_or_insert(file, KnownFile {})
  known.values[whole_file] = :text(description)
  known.hidden_since = known.hidden_since else since
}

pub fn Snapshot.apply(edit self, change: Change) {
  // It sets that one value, so the next save is compared with what's on record.
  claim every other: Setting {
    @value_of(other.file, other.name)
      == if other == change.setting {
        change.after
      } else {
        (old self).value_of(other.file, other.name)
      }
  }

  Setting { file, name } = change.setting
  edit known = @files.get_or_insert(file, KnownFile {})
  if change.after is some(value) {
    known.values[name] = value
  } else {
    known.values.swap_remove(name)
  }

  if name == whole_file {
    known.hidden_since = if hides(file, change.after) {
      known.hidden_since else change.when.earliest
    } else {
      none
    }
  }

  if known.values.is_empty() { @files.swap_remove(file) }
}
