// The kernel's reports of changes in the tree, and how old they can be.
//
// inotify's events carry no time. One that wakes a waiting watcher has just happened, but one that
// was queued while the watcher was busy, stopped or asleep may be as old as that spell.
import file_watch
import io
import sockets
import tasks
import unix
import ./tree

// A wait of at least this long shows that no event was queued when it began.
const shortest_idle = 10ms

// A wait of up to this long shows that the process wasn't stopped for any time that matters.
const longest_idle = 1s

pub type Feed {
  top: Path,
  watch: file_watch.TreeWatch? = none,
  watched: io.Stat? = none,
  // Every event from before this has been returned, or a scan has made up for it.
  pub readonly caught_up: Moment,
  // Events have been missed since this, so a scan is needed.
  pub readonly blind_since: Moment?,
  // The watcher has stalled, and events may still be queued from then.
  pub readonly is_late: Bool = false,
  last_read: Moment,
}

pub data Batch { events: List<unix.Change>, signal: unix.SignalKind? }

pub fn Feed.new(top: Path, caught_up: Moment) -> Feed {
  Feed { top, caught_up, blind_since: caught_up, last_read: caught_up }
}

// Starts the watch unless it's running. Call it before a scan, so that nothing falls between the
// two.
pub fn Feed.ensure_watch(edit self) {
  if @watch is not none { return }
  @watched = io.stat(@top)
  @watch = file_watch.watch_tree(@top, [tree.ignored_folder])
}

// Notes a scan of the whole tree. If it ended a blind spell, returns when that began.
pub fn Feed.note_scan(edit self, started: Moment) -> Moment? {
  @caught_up = started
  if @watch is none { none } else { @blind_since.take() }
}

// If events are being missed, returns since when, and counts the rest of that spell from `now`.
pub fn Feed.restart_blind_spell(edit self, now: Moment) -> Moment? {
  if @blind_since is none { none } else { replace(edit @blind_since, now) }
}

// Waits for events or a signal, for at most `limit`.
pub fn Feed.wait(edit self, limit: Duration, signals: sockets.SignalQueue) -> Batch {
  edit watch = @watch else return Batch { events: [], signal: signals.next(wait: limit) }
  started = Clock.now()

  // Only an empty wait shows that a watcher has caught up, and a short one is likelier to be empty.
  is_behind = started - @caught_up > longest_idle
  timeout = if is_behind { min(limit, shortest_idle * 2) } else { limit }
  (received, signal) = tasks.race(() => next_events(edit watch), () => signals.next(wait: timeout))

  events = received else []
  if received is none or events.any(event => event.kind is :watch_ended) or @is_top_replaced() {
    @watch = none
  }

  if @watch is none or events.any(event => event.kind is :events_lost) {
    @blind_since = @blind_since else @caught_up
  }

  now = Clock.now()
  quiet_from = if events.is_empty() { started } else { @caught_up }
  if @blind_since is none and now - started >= shortest_idle and now - quiet_from <= longest_idle {
    @caught_up = now
    @is_late = false
  } else if now - @last_read > longest_idle {
    @is_late = true
  }

  @last_read = now

  Batch { events, signal }
}

// Returns none if the watch has failed.
fn next_events(edit watch: file_watch.TreeWatch) -> List<unix.Change>? {
  (watch.next() else []) catch e {
    Log.line("workwatch: the watch failed: {e}")
    _ = tasks.sleep(forever)  // The wait runs its course, so that a lasting failure can't spin.
    return none
  }
}

// Linux doesn't report a repointed link, a mount or a move above the top.
fn Feed.is_top_replaced(self) -> Bool {
  current = io.stat(@top) catch _ { return true }
  not (current is some(now) and @watched is some(before) and now.is_same_file(before))
}
