// The kernel's reports of changes in the tree, and how old they can be.
//
// inotify's events carry no time. One that wakes a waiting watcher has just happened, but one that
// was queued while the watcher was busy, stopped or asleep may be as old as that stall.
import file_watch
import io
import sockets
import tasks
import unix
import ./tree

// A wait of up to this long shows that the process wasn't stopped for any time that matters.
const longest_idle = 1s

// Long enough to try one read. A wait of 0s wouldn't.
const shortest_wait = 1us

// A read takes the whole queue or 64 KB, which is at least 240 events. The library leaves some out,
// so one short read proves nothing. But this many would empty a full queue even if it left out all.
const short_read_events = 200
const enough_short_reads = 100

// This many longer ones show that events are coming faster than they can be followed.
const too_many_long_reads = 30

pub type Feed {
  top: Path,
  watch: file_watch.TreeWatch? = none,
  watched: io.Stat? = none,
  // Every event from before this has been returned, or is from a gap that a scan has ended.
  pub readonly caught_up: Moment,
  // Events have been missed since this, so a scan is needed.
  pub readonly blind_since: Moment?,
  // The latest batch may have been queued during a stall.
  pub readonly is_late: Bool = false,
  last_emptied: Moment,
}

// None of the events is from before `since`.
pub data Batch { events: List<unix.Change>, since: Moment, signal: unix.SignalKind? }

pub fn Feed.new(top: Path, caught_up: Moment) -> Feed {
  Feed { top, caught_up, blind_since: caught_up, last_emptied: caught_up }
}

// Starts the watch unless it's running. Call it before a scan, so that nothing falls between the
// two.
pub fn Feed.ensure_watch(edit self) {
  if @watch is not none { return }
  @watched = io.stat(@top)
  @watch = file_watch.watch_tree(@top, [tree.git_folder])
}

// Notes a scan of the whole tree. If it ended a gap in the events, returns when that began. It
// makes up for no other events, since only they show a value that was put back.
pub fn Feed.note_scan(edit self, started: Moment) -> Moment? {
  if @blind_since is none { return none }
  (@caught_up, @last_emptied) = (started, started)
  if @watch is none { none } else { @blind_since.take() }
}

// If events are being missed, returns since when, and counts the rest of that gap from `now`.
pub fn Feed.restart_gap(edit self, now: Moment) -> Moment? {
  if @blind_since is none { none } else { replace(edit @blind_since, now) }
}

// Waits for events or a signal, for at most `limit`, and returns all that are queued.
pub fn Feed.wait(edit self, limit: Duration, signals: sockets.SignalQueue) -> Batch {
  var events = List<unix.Change>(), signal = signals.next(wait: 0s), since = @caught_up
  var emptied = @read_queued(edit events)
  if events.is_empty() and signal is none {
    edit watch = @watch else return Batch { events, since, signal: signals.next(wait: limit) }
    (received, arrived) = tasks.race(() => next_events(edit watch), () => signals.next(wait: limit))
    woke = Clock.now()
    since = if woke - emptied <= longest_idle { woke } else { emptied }
    @last_emptied = since
    signal = arrived
    if received is some(first) { events.extend(first) } else { @watch = none }
    emptied = @read_queued(edit events)
  }

  if events.any(event => event.kind is :watch_ended) or @is_top_replaced() { @watch = none }
  if @watch is none or events.any(event => event.kind is :events_lost) { @go_blind() }
  if @blind_since is not none {
    since = @caught_up
  } else if events.is_empty() or emptied - @last_emptied <= longest_idle {
    @caught_up = emptied
  } else {
    // A stall lasts through the next round, since its files can be saved again until they're read.
    @caught_up = @last_emptied
  }

  @is_late = Clock.now() - since > longest_idle
  @last_emptied = emptied
  Batch { events, since, signal }
}

fn Feed.go_blind(edit self) { @blind_since = @blind_since else @caught_up }

// Adds the events that are queued, and returns a moment from before which none is left. Beside a
// file that's written with no pause, the queue is never found empty.
fn Feed.read_queued(edit self, edit events: List<unix.Change>) -> Moment {
  var short_reads = 0, long_reads = 0
  while long_reads < too_many_long_reads {
    started = Clock.now()
    edit watch = @watch else break
    (received, _) = tasks.race(() => next_events(edit watch), () => tasks.sleep(shortest_wait))
    read = received else {
      @watch = none
      break
    }

    if read.size < short_read_events { short_reads += 1 } else { long_reads += 1 }
    events.extend(read)
    if read.any(event => event.kind is :events_lost) { break }
    if read.is_empty() or short_reads == enough_short_reads { return started }
  }

  @go_blind()
  Clock.now()
}

// Returns none if the watch has failed.
fn next_events(edit watch: file_watch.TreeWatch) -> List<unix.Change>? {
  (watch.next() else []) catch e {
    Log.line("workwatch: the watch failed: {e}")
    _ = tasks.sleep(forever)  // The wait runs its course, so that a lasting failure can't spin.
    return none
  }
}

// Linux doesn't report a repointed link, a mount or a move above the top.
fn Feed.is_top_replaced(self) -> Bool {
  current = io.stat(@top) catch _ { return true }
  not (current is some(now) and @watched is some(before) and now.is_same_file(before))
}
