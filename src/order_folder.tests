import system { FakeDisk, FakeLog }
import ./samples { minute }

with Fs, Disk, FileInfo, FileControl = FakeDisk.new(), Log = FakeLog.new()

// The order's window is from minute 10 to minute 20.
fn order_text(limit: Int) -> Text {
  `{"technician": "Ann", "opens": "1970-01-01T00:10:00Z", "closes": "1970-01-01T00:20:00Z",`
    + `"changes": [{"file": "a.ini", "setting": "x", "min": 0, "max": `
    + "{limit}}]}"
}

fn file_order(id: Str, limit: Int) {
  io.make_folders("orders")
  io.save("orders/{id}.json", order_text(limit))
}

type Office { folder: OrderFolder, books: Ledger }

fn Office.new() -> Office {
  Office { folder: OrderFolder.new("orders"), books: Ledger.new() }
}

// Returns how many entries were made.
fn Office.refresh(edit self, now: Int) -> Int { @refresh_at(minute(now)) }

fn Office.refresh_at(edit self, now: Moment) -> Int {
  entries = @folder.news(@books, now)
  for entry in entries { @books.apply(entry) }
  entries.size
}

test "an order can be amended or withdrawn before it opens" {
  var office = Office.new()
  file_order("A", 5)
  expect office.refresh(1) == 1 and office.refresh(2) == 0
  file_order("A", 50)
  expect office.refresh(3) == 1
  io.remove("orders/A.json")
  expect office.refresh(9) == 1 and office.books.open.is_empty() and Log.lines.is_empty()
}

test "an order stands as it was once it has opened" {
  var office = Office.new()
  file_order("A", 5)
  expect office.refresh(1) == 1
  file_order("A", 50)
  expect office.refresh(10) == 0
  io.remove("orders/A.json")
  expect office.refresh(11) == 0 and office.refresh(12) == 0
  expect Log.lines == [
    "workwatch: order A: the edit is ignored, since its window has opened",
    "workwatch: order A: its file is gone, but it still stands, since its window has opened",
  ]
}

test "a bad order is logged once, and doesn't stop the others" {
  var office = Office.new()
  file_order("A", -1)
  file_order("B", 5)
  expect office.refresh(1) == 1
  office.folder.forget_reads()
  expect office.refresh(2) == 0 and office.books.open.keys() == ["B"]
  expect Log.lines == ["workwatch: order A is refused: changes[0]: min is above max"]
}

test "an order that's seen before its text is written isn't called refused" {
  var office = Office.new()
  io.make_folders("orders")
  io.save("orders/A.json", "")
  expect office.refresh(1) == 0
  file_order("A", 5)
  expect office.refresh(2) == 1 and Log.lines == []
}

test "a folder that can't be listed withdraws nothing" {
  var office = Office.new()
  file_order("A", 5)
  expect office.refresh(1) == 1
  io.rename("orders", "elsewhere")
  expect office.refresh(2) == 0 and Log.lines.size == 1
}

// Looks twice, as a busy watcher does, and returns the time of the second look.
fn Office.look_around(edit self, start: Moment, pause: Duration) -> Moment {
  _ = @refresh_at(start)
  _ = @refresh_at(start + pause)
  start + pause
}

type PieceSize = Int where 1 <= it <= 60
type Milliseconds = Int where 0 <= it <= 999
data Piece { pause: Milliseconds, size: PieceSize }
type Pieces = List<Piece> where it.size <= 8

// Writes A.json a piece at a time, with looks before each piece, and returns when it was whole. A
// writer that keeps the file open takes up to a minute over a piece, and any other up to a second.
fn Office.save_slowly(edit self, text: Str, pieces: Pieces, start: Moment) -> Moment {
  var now = start
  if each(false, true) {
    io.rename("orders/A.json", "orders/A.json~")
    now = @look_around(now, 999ms)
  }

  io.save("orders/A.json", "")
  keeps_open = each(false, true)
  _writer: io.File? = if keeps_open { io.open_to_write("orders/A.json") } else { none }
  var rest = text.bytes[..]
  for piece in pieces {
    now = @look_around(now, 1ms * piece.pause * (if keeps_open { 60 } else { 1 }))
    size = min(piece.size, rest.size - 1)
    if size == 0 { break }
    io.open_to_write("orders/A.json").add(rest[..size])
    rest = rest[size..]
  }

  io.open_to_write("orders/A.json").add(rest)
  now
}

test "however slowly an order is saved, only its whole text is judged" (pieces: Pieces) {
  var office = Office.new()
  file_order("A", 5)
  expect office.refresh(0) == 1

  // It's amended before it opens, saved as it was once it has, or spoiled.
  (limit, start) = each((50, 0), (5, 10), (-1, 10))
  saved = office.save_slowly(order_text(limit), pieces, minute(start))
  for count in 0..=3 { _ = office.refresh_at(saved + 1s * count) }
  standing = if limit < 0 { 5 } else { limit }
  expect office.books.order("A") == orders.parse("A", order_text(standing))
  if limit < 0 {
    expect Log.lines == ["workwatch: order A is refused: changes[0]: min is above max"]
  } else {
    expect Log.lines == []
  }
}

test "a bad order is logged though its file is never closed" {
  var office = Office.new()
  file_order("A", -1)
  _writer = io.open_to_write("orders/A.json")
  _ = office.look_around(minute(1), 1m)
  expect Log.lines == ["workwatch: order A is refused: changes[0]: min is above max"]
}
