fn ms(count: Int) -> Moment { Moment.from_ms(count) }

fn time(count: Int) -> Now {
  Now { wall: ms(count), uptime: Duration.from_ms(count), caught_up: ms(count) }
}

fn span(from: Int, to: Int) -> Interval { Interval.between(ms(from), ms(to)) }

fn reported(activity: Activity) -> Backlog {
  var backlog = Backlog.new()
  backlog.add_reported("a", activity, ms(0), time(0))
  backlog
}

fn Backlog.see(edit self, contents: Str, effect: Effect, writer: Writer, at: Int) -> Interval? {
  @settle("a", Look { reading: :opaque(contents), writer }, effect, time(at))
}

test "a complete save is taken at once" {
  var backlog = reported(:finished)
  expect backlog.see("x", each(Effect.sets_values, Effect.removes_values), :closed, 3) == span(0, 3)
  expect backlog.earliest() is none and backlog.next_due() is none
}

test "a removal is believed after a second, and keeps its own time" {
  var backlog = reported(:finished)
  expect backlog.see("", :replaces_file, :closed, 3) is none
  expect backlog.files_due(1002ms).is_empty() and backlog.files_due(1003ms) == ["a"]
  expect backlog.earliest() == ms(0)
  expect backlog.see("", :replaces_file, :closed, 1003) == span(0, 3)
}

test "a slow save gets the time from its first write to its last" {
  var backlog = reported(:writing)
  expect backlog.see("half", :removes_values, each(Writer.open, Writer.unknown), 9000) is none
  backlog.add_reported("a", :finished, ms(9100), time(9100))
  expect backlog.files_due(9100ms) == ["a"]
  expect backlog.see("whole", :sets_values, :unknown, 9100) == span(0, 9100)
}

test "a temporary file isn't believed just because it took long to write" {
  var backlog = reported(:writing)
  expect backlog.see("whole", :replaces_file, :open, 4000) is none
  expect backlog.see("whole", :replaces_file, :closed, 5000) is none
  expect backlog.next_due() == 6s
}

// A save that was written and closed, and then seen while the file had a writer.
fn saved_and_seen() -> Backlog {
  var backlog = reported(:writing)
  backlog.add_reported("a", :finished, ms(1), time(1))
  expect backlog.see("x", :removes_values, :open, 2) is none
  backlog
}

test "a whole save is taken at the second look, though another program has the file open" {
  var backlog = saved_and_seen()
  expect backlog.next_due() == 12ms
  expect backlog.see("x", :removes_values, each(Writer.open, Writer.unknown), 12) == span(0, 2)
}

test "a close doesn't vouch for a look that may have caught the next save" {
  var backlog = saved_and_seen()
  backlog.add_reported("a", each(Activity.writing, Activity.moved), ms(5), time(5))
  backlog.add_reported("a", each(Activity.all), ms(5), time(5))
  expect backlog.see("x", :removes_values, :open, 12) is none
}

test "a close vouches for nothing while events are queued, or if nothing was written" {
  var behind = saved_and_seen()
  look = Look { reading: :opaque("x"), writer: :open }
  expect behind.settle("a", look, :removes_values, Now { ..time(900), caught_up: ms(1) }) is none

  var touched = reported(:finished)
  for at in [2, 12, 900] { expect touched.see("x", :removes_values, :open, at) is none }
}

test "nothing can keep a file waiting for over a minute" {
  var backlog = reported(each(Activity.all))
  expect backlog.see("x", each(Effect.all), each(Writer.all), 60_000) is not none
}

test "a scan's find may be as old as the last scan, unless its event follows" {
  var backlog = Backlog.new()
  backlog.add_scanned("a", ms(100), ms(5000), time(5001))
  is_reported = each(false, true)
  if is_reported { backlog.add_reported("a", :finished, ms(5005), time(5005)) }
  expect backlog.see("x", :sets_values, :closed, 5011)
    == span(if is_reported { 5000 } else { 100 }, 5011)
}
