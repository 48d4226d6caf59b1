import system { FakeDisk, FileTime }
import ./samples { number }

fn plant() -> FakeDisk {
  var disk = FakeDisk.new()
  for file in ["a.ini", "line/b.ini", "a.ini~", ".a.ini.swp", ".git/config"] {
    disk.files["top/{file}"] = copy "x = 1".bytes
  }

  disk.files["secret.ini"] = copy "key = 5".bytes
  disk
}

with Fs, Disk, FileInfo, FileControl = plant()

expect list("top") == Listing { files: ["a.ini", "line/b.ini"], unlisted: [] }
expect list("elsewhere") == Listing { files: [], unlisted: [] }
expect read_file("top", "line/b.ini") == :values(Map.of_pairs([("x", number(1))]))
expect read_file("top", each("gone.ini", "a.ini/below", "line")) == :values(Map())

test "a malformed file, or one of another kind, is known by its checksum" {
  file = each("c.json", "c.ini", "firmware.bin")
  Fs.files["top/{file}"] = copy "abc".bytes
  expect read_file("top", file)
    == :opaque("sha256:ba7816bf8f01cfea414140de5dae2223b00361a396177a9cb410ff61f20015ad")
}

test "a link is recorded and not followed" {
  file_details.make_symlink("..", "top/up")
  expect list("top").files == ["a.ini", "line/b.ini", "up"]
  expect look("top", "up").reading == :opaque("link to ..")
  expect look("top", "up/secret.ini").reading == :values(Map())
}

test "what can't be read isn't taken for removed" {
  file_details.chmod("top/line", 0)
  file_details.chmod("top/a.ini", 0)
  expect list("top") == Listing { files: ["a.ini", "line"], unlisted: ["line"] }
  expect look("top", each("a.ini", "line", "line/b.ini")).reading == :opaque("unreadable")
}

test "a look notices a writer" {
  expect look("top", "a.ini").writer == :closed
  _writing = io.open_to_write("top/a.ini")
  expect look("top", "a.ini").writer == :open
}

test "a file is still read if the system fails to say whether it has a writer" {
  FileInfo.has_writer_in.answer_next(:failed(:other))
  seen = look("top", "a.ini")
  expect seen.reading == read_file("top", "a.ini") and seen.writer == :unknown and not seen.is_fault
}

test "a look tells whether a file has only grown since the last one" {
  file = each("c.ini", "firmware.bin")
  first = "x = 1\n".repeat(each(1, 50_000))
  Fs.files["top/{file}"] = copy first.bytes
  last = look("top", file).extent
  (second, has_grown) = each(
    (first, true),
    (first + "y = 2\n".repeat(50_000), true),
    ("y{first[1..]}{first}", false),
    (first.trim_suffix("\n"), false),
    ("", false),
  )

  Fs.files["top/{file}"] = copy second.bytes
  expect look("top", file, last: last).has_grown == has_grown
}

// Gives a file this many bytes more than 256 MB, and this time. Returns a look at it.
fn look_at_large(file: Str, extra: Int, modified: FileTime, last: Extent? = none) -> Look {
  io.open_to_write("top/{file}").resize(268_435_456 + extra)
  file_details.set_times("top/{file}", modified, modified)
  look("top", file, last: last)
}

test "a file of over 256 MB is known by its size and its time, to the nanosecond" {
  (file, modified, shown) = each(
    ("disk.img", FileTime.from_seconds(86_400, 1), "1970-01-02T00:00:00.000000001Z"),
    ("a.ini", FileTime.from_seconds(-1), "1969-12-31T23:59:59.000000000Z"),
  )

  seen = look_at_large(file, 1, modified)
  expect seen.reading == :opaque("268435457 bytes, modified {shown}")
  expect read_file("top", file) == seen.reading
  expect not look_at_large(file, 1, FileTime.from_seconds(0), seen.extent).has_grown
  expect look_at_large(file, 2, FileTime.from_seconds(0), seen.extent).has_grown
}

test "a time that has no date still shows" {
  stat = io.Stat {
    kind: :file,
    size: 5,
    modified: FileTime.from_seconds(1 << 40),
    device: 0,
    inode: 0,
  }

  expect size_and_time(stat) == "5 bytes, modified 1099511627776000000000 ns after 1970"
}
