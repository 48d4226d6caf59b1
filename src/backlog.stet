// The files that may have changed and aren't on record yet.
//
// A record is permanent, so a save that's caught halfway mustn't get into it. An editor may empty a
// file, move it aside or write a temporary one beside it. But a value can be put back at any
// moment, so a save that looks complete is taken at once.
import ./findings { Interval }
import ./snapshot { Effect, Reading }
import ./tree { Look, Writer }

// Waits are measured in uptime, so that setting the clock can't hold a file back.
pub data Now { wall: Moment, uptime: Duration }

pub type Activity = writing | finished | other

pub type Backlog { files: Map<Text, Waiting> = Map() }

data Waiting {
  earliest: Moment,
  earliest_if_reported: Moment? = none,
  noticed: Duration,
  due: Duration,
  is_being_written: Bool = false,
  seen: Sighting? = none,
}

// What the last look found. `closed_since` is none if the file had a writer.
data Sighting { reading: Reading, first_at: Moment, closed_since: Duration? }

// How long a file is given to reach its final state. Each wait ends, so that holding a file open
// doesn't hide what's written to it.
table patience(effect: Effect, writer: Writer) -> Duration {
  :nothing        | _       => 0s
  :sets_values    | :open   => 2s
  :sets_values    | _       => 0s
  _               | :open   => longest_wait
  :removes_values | :closed => 0s
  _               | _       => 1s
}

const shortest_delay = 10ms
const longest_wait = 1m

pub fn Backlog.new() -> Backlog { Backlog {} }

// Adds a file for which the kernel reported something that happened after `earliest`.
pub fn Backlog.add_reported(edit self, file: Str, activity: Activity, earliest: Moment, now: Now) {
  edit waiting =
    @files.get_or_insert(file, Waiting { earliest, noticed: now.uptime, due: now.uptime })
  if waiting.earliest_if_reported.take() is some(later) { waiting.earliest = later }
  match activity {
    :writing => waiting.is_being_written = true
    :finished => (waiting.is_being_written, waiting.due) = (false, now.uptime)
    :other => {}
  }
}

// Adds a file that a scan found to differ. It may have changed at any time since the last scan. But
// if it was saved just now, its event is on the way, and `caught_up` is a closer bound.
pub fn Backlog.add_scanned(edit self, file: Str, last_scan: Moment, caught_up: Moment, now: Now) {
  if @files.has(file) { return }
  @files[file] = Waiting {
    earliest: last_scan,
    earliest_if_reported: caught_up,
    noticed: now.uptime,
    due: now.uptime + shortest_delay,
  }
}

pub fn Backlog.files_due(self, uptime: Duration) -> List<Text> {
  @files.filter_map((file, waiting) => if waiting.due <= uptime { copy file } else { none })
}

pub fn Backlog.next_due(self) -> Duration? { @files.map((_, waiting) => waiting.due).min() }

// The earliest that any of these files may have changed.
pub fn Backlog.earliest(self) -> Moment? { @files.map((_, waiting) => waiting.earliest).min() }

// Returns when the save was made if this look can be believed, and takes the file off the backlog.
// Otherwise the file comes due again.
pub fn Backlog.settle(edit self, file: Str, look: Look, effect: Effect, now: Now) -> Interval? {
  edit waiting = @files.get(file) else panic("only a file that's due is looked at")
  same = if waiting.seen?.reading == look.reading { waiting.seen } else { none }
  first_at = same?.first_at else now.wall
  writer: Writer = if look.writer is :unknown and waiting.is_being_written {
    :open
  } else {
    look.writer
  }

  // A closed file's wait starts again at each new state. Otherwise a temporary file that took long
  // to write would be believed in the instant before it's renamed.
  closed_since = if writer is :open { none } else { same?.closed_since else now.uptime }
  deadline = min(
    (closed_since else waiting.noticed) + patience(effect, writer),
    waiting.noticed + longest_wait,
  )
  if now.uptime >= deadline {
    when = Interval.between(waiting.earliest, first_at)
    @files.swap_remove(file)
    return when
  }

  waiting.seen = Sighting { reading: look.reading, first_at, closed_since }
  waiting.earliest_if_reported = none

  // Linux reports a close just before it stops counting the writer, so the first retries are quick.
  retry_delay = min(max(now.uptime - waiting.noticed, shortest_delay), 1s)
  waiting.due = if writer is :open { min(now.uptime + retry_delay, deadline) } else { deadline }
  none
}
