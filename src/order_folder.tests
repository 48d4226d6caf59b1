import system { FakeDisk, FakeLog }
import ./samples { minute }

with Fs, Disk, FileInfo, FileControl = FakeDisk.new(), Log = FakeLog.new()

// The order's window is from minute 10 to minute 20.
fn file_order(id: Str, limit: Int) {
  io.make_folders("orders")
  io.save(
    "orders/{id}.json",
    `{"technician": "Ann", "opens": "1970-01-01T00:10:00Z", "closes": "1970-01-01T00:20:00Z",`
      + `"changes": [{"file": "a.ini", "setting": "x", "min": 0, "max": `
      + "{limit}}]}",
  )
}

type Office { folder: OrderFolder, books: Ledger }

fn Office.new() -> Office {
  Office { folder: OrderFolder.new("orders"), books: Ledger.new() }
}

// Returns how many entries were made.
fn Office.refresh(edit self, now: Int) -> Int {
  entries = @folder.news(@books, minute(now))
  for entry in entries { @books.apply(entry) }
  entries.size
}

test "an order can be amended or withdrawn before it opens" {
  var office = Office.new()
  file_order("A", 5)
  expect office.refresh(1) == 1 and office.refresh(2) == 0
  file_order("A", 50)
  expect office.refresh(3) == 1
  io.remove("orders/A.json")
  expect office.refresh(9) == 1 and office.books.open.is_empty() and Log.lines.is_empty()
}

test "an order stands as it was once it has opened" {
  var office = Office.new()
  file_order("A", 5)
  expect office.refresh(1) == 1
  file_order("A", 50)
  expect office.refresh(10) == 0
  io.remove("orders/A.json")
  expect office.refresh(11) == 0 and office.refresh(12) == 0
  expect Log.lines == [
    "workwatch: order A: the edit is ignored, since its window has opened",
    "workwatch: order A: its file is gone, but it still stands, since its window has opened",
  ]
}

test "a bad order is logged once, and doesn't stop the others" {
  var office = Office.new()
  file_order("A", -1)
  file_order("B", 5)
  expect office.refresh(1) == 1
  office.folder.forget_reads()
  expect office.refresh(2) == 0 and office.books.open.keys() == ["B"]
  expect Log.lines == ["workwatch: order A is refused: changes[0]: min is above max"]
}

test "an order that's seen before its text is written isn't called refused" {
  var office = Office.new()
  io.make_folders("orders")
  io.save("orders/A.json", "")
  expect office.refresh(1) == 0
  file_order("A", 5)
  expect office.refresh(2) == 1 and Log.lines == []
}

test "a folder that can't be listed withdraws nothing" {
  var office = Office.new()
  file_order("A", 5)
  expect office.refresh(1) == 1
  io.rename("orders", "elsewhere")
  expect office.refresh(2) == 0 and Log.lines.size == 1
}
