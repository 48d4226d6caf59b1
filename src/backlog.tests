import ./samples { number }
import ./values { Values }

fn ms(count: Int) -> Moment { Moment.from_ms(count) }

fn time(count: Int) -> Now {
  Now { wall: ms(count), uptime: Duration.from_ms(count), caught_up: ms(count) }
}

fn span(from: Int, to: Int) -> Interval { Interval.between(ms(from), ms(to)) }

fn reported(activity: Activity) -> Backlog {
  var backlog = Backlog.new()
  backlog.add_reported("a", activity, ms(0), time(0))
  backlog
}

fn Backlog.see(edit self, contents: Str, effect: Effect, writer: Writer, at: Int) -> Interval? {
  @settle("a", Look { reading: :opaque(contents), writer }, effect, time(at))?.when
}

test "a complete save is taken at once" {
  var backlog = reported(:finished)
  expect backlog.see("x", each(Effect.sets_values, Effect.removes_values), :closed, 3) == span(0, 3)
  expect backlog.earliest() is none and backlog.next_due() is none
}

test "a removal is believed after a second, and keeps its own time" {
  var backlog = reported(:finished)
  expect backlog.see("", :replaces_file, :closed, 3) is none
  expect backlog.files_due(1002ms).is_empty() and backlog.files_due(1003ms) == ["a"]
  expect backlog.earliest() == ms(0)
  expect backlog.see("", :replaces_file, :closed, 1003) == span(0, 3)
}

test "a slow save gets the time from its first write to its last" {
  var backlog = reported(:writing)
  expect backlog.see("half", :removes_values, each(Writer.open, Writer.unknown), 9000) is none
  backlog.add_reported("a", :finished, ms(9100), time(9100))
  expect backlog.files_due(9100ms) == ["a"]
  expect backlog.see("whole", :sets_values, :unknown, 9100) == span(0, 9100)
}

test "a temporary file isn't believed just because it took long to write" {
  var backlog = reported(:writing)
  expect backlog.see("whole", :replaces_file, :open, 4000) is none
  expect backlog.see("whole", :replaces_file, :closed, 5000) is none
  expect backlog.next_due() == 6s
}

// A save that was written and closed, and then seen while the file had a writer.
fn saved_and_seen() -> Backlog {
  var backlog = reported(:writing)
  backlog.add_reported("a", :finished, ms(1), time(1))
  expect backlog.see("x", :removes_values, :open, 2) is none
  backlog
}

test "a whole save is taken at the second look, though another program has the file open" {
  var backlog = saved_and_seen()
  expect backlog.next_due() == 12ms
  expect backlog.see("x", :removes_values, each(Writer.open, Writer.unknown), 12) == span(0, 2)
}

test "a close doesn't vouch for a look that may have caught the next save" {
  var backlog = saved_and_seen()
  backlog.add_reported("a", each(Activity.writing, Activity.arrived, Activity.left), ms(5), time(5))
  backlog.add_reported("a", each(Activity.all), ms(5), time(5))
  expect backlog.see("x", :removes_values, :open, 12) is none
}

test "a close vouches for nothing while events are queued, or if nothing was written" {
  var behind = saved_and_seen()
  look = Look { reading: :opaque("x"), writer: :open }
  expect behind.settle("a", look, :removes_values, Now { ..time(900), caught_up: ms(1) }) is none

  var touched = reported(:finished)
  for at in [2, 12, 900] { expect touched.see("x", :removes_values, :open, at) is none }
}

test "an unfinished line isn't believed at one look, unless the file is known to be closed" (
  events: List<Activity>,
  effect: Effect,
  writer: Writer,
) {
  var backlog = reported(:writing)
  look = Look { reading: :opaque("x = 2"), writer, ends_mid_line: true }
  for at, activity in events.first_items(50) {
    // The next save may be under way at each of these looks, with its event still to come.
    backlog.add_reported("a", activity, ms(at), time(at))
    if backlog.settle("a", look, effect, time(at)) is not none {
      expect writer is :closed or effect is :nothing
    }
  }
}

// Returns the reading that's believed at a look that finds these bytes.
fn Backlog.read(edit self, contents: Str, has_grown: Bool, writer: Writer, at: Int) -> Save? {
  extent = Extent { size: contents.size, hash: [0; 32] }
  look = Look { reading: :opaque(contents), writer, extent, has_grown }
  @settle("a", look, :replaces_file, time(at))
}

test "a save that's held back is recorded if it's overwritten, and what follows comes after it" {
  var backlog = reported(:finished)
  writer = each(Writer.closed, Writer.open)
  last_seen = if writer is :closed { 3 } else { 2003 }
  for at in [3, last_seen] { expect backlog.read("99", false, writer, at) is none }
  expect backlog.read(each("20", ""), false, each(Writer.all), last_seen + 800)
    == Save { reading: :opaque("99"), when: span(0, 3) }
  expect backlog.earliest() == ms(last_seen) and backlog.next_due() == time(last_seen + 800).uptime
}

test "what may have been a stage of a save isn't recorded" {
  (contents, has_grown, writer, last_seen) = each(
    ("2", true, Writer.closed, 500),
    ("2", true, Writer.open, 9000),
    ("", false, Writer.open, 9000),
    ("99", false, Writer.open, 2002),
  )

  var backlog = reported(:writing)
  for at in [3, last_seen] { expect backlog.read(contents, false, writer, at) is none }
  expect backlog.read("20", has_grown, :closed, last_seen + 10) is none
}

test "nothing can keep a file waiting for over a minute" {
  var backlog = reported(each(Activity.all))
  expect backlog.see("x", each(Effect.all), each(Writer.all), 60_000) is not none
}

test "a scan's find may be as old as the last scan, unless its event follows" {
  var backlog = Backlog.new()
  backlog.add_scanned("a", ms(100), ms(5000), true, time(5001))
  is_reported = each(false, true)
  if is_reported { backlog.add_reported("a", :finished, ms(5005), time(5005)) }
  expect backlog.see("x", :sets_values, :closed, 5011)
    == span(if is_reported { 5000 } else { 100 }, 5011)
}

test "a file from downtime that loses a value waits for its writer, and keeps its interval" {
  whole: Values = Map.of_pairs([("mode", number(1)), ("speed", number(55))])
  (saved, cut) = (
    Look { reading: :values(whole), writer: :closed },
    Look { reading: :values(Map.of_pairs([("mode", number(1))])), writer: :open },
  )

  var backlog = Backlog.new()
  backlog.add_scanned("a", ms(0), ms(0), expects_event: false, now: time(5000))
  expect backlog.settle("a", saved, :adds_split_file, time(5010)) is none
  for at in [5500, 9000] {
    expect backlog.settle("a", cut, :adds_split_file, time(at)) is none
  }

  refilled = Look { ..saved, has_grown: true }
  expect backlog.settle("a", refilled, :adds_split_file, time(9100)) is none
  expect backlog.settle("a", refilled, :adds_split_file, time(10_100))?.when == span(0, 9100)
}
