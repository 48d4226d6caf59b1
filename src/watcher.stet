// The event loop. It owns the ledger, and is the only writer of the journal.
import clock
import io
import sockets
import system
import unix
import ./backlog { Activity, Backlog, Now }
import ./feed { Feed }
import ./findings { Interval }
import ./ignoring { Ignoring }
import ./journal { Journal }
import ./ledger { Entry, Ledger, MissedSave }
import ./order_folder { OrderFolder }
import ./report
import ./snapshot { Baseline }
import ./tree
import ./upgrades { Upgrade, Upgrader }

pub data Folders { settings: Path, orders: Path, state: Path }

const longest_listen = 500ms  // between two rounds
const orders_period = 1s

// A scan finds what inotify doesn't report, such as a write through a hard link or a mapping.
const scan_period = 1m

// How long before each edge of a window there's a scan.
const scan_lead = 1s

// A round that takes longer than this is recorded as a gap.
const longest_round = 5s

// Orders that close together can have hundreds of MB to print, so it isn't all gathered first.
const output_batch_bytes = 64 << 10

type Watcher {
  top: Path,
  patterns: List<Text>,
  hidden_folders: Set<Text> = Set(),  // those that have been out of view, and have ignored names
  books: Ledger,
  journal: Journal,
  feed: Feed,
  backlog: Backlog,
  orders: OrderFolder,
  upgrader: Upgrader,
  started: MonotonicTime,
  last_round: Moment,
  last_scan: Moment,
  next_scan: Duration = 0s,
  give_up_listing: Duration? = none,
  next_orders: Duration = 0s,
  unwritten: List<Entry> = [],    // in the ledger, and not yet in the journal
  unannounced: List<Entry> = [],  // in the journal, and not yet committed
  is_watch_failing: Bool = false,
  is_disk_failing: Bool = false,
}

// Watches until a signal arrives.
pub fn run(folders: Folders, patterns: [Text], signals: sockets.SignalQueue) {
  // Any other way of printing ends the program if the reader has gone.
  claim never uses Stdout except [io.write_stdout]

  var watcher = Watcher.start(folders, patterns)
  loop {
    watcher.work()
    if watcher.listen(watcher.time_to_wait(), signals) is not none { break }
  }

  if watcher.feed.is_late {  // It takes another round to catch up with a stall.
    watcher.work()
    _ = watcher.listen(0s, signals)
  }

  // A last scan makes the downtime begin now. What it finds is left for the next start.
  watcher.next_scan = 0s
  watcher.work()
  watcher.save()
}

fn Watcher.start(folders: Folders, patterns: [Text]) -> Watcher {
  (saved, books) = journal.load(folders.state)
  now = Clock.now()
  checked_until = saved.checked_until else now
  var watcher = Watcher {
    top: folders.settings,
    patterns,
    books,
    journal: saved,
    feed: Feed.new(folders.settings, checked_until),
    backlog: Backlog.new(),
    orders: OrderFolder.new(folders.orders),
    upgrader: Upgrader.new(),
    started: Clock.monotonic(),
    last_round: now,
    last_scan: checked_until,
  }

  watcher.feed.ensure_watch()
  if not patterns.is_empty() or watcher.books.has_patterns() {
    watcher.record(:ignoring(Ignoring { patterns, since: checked_until }))
  }

  if watcher.books.started is none { watcher.take_baseline(now) }
  watcher.upgrader.note_start(watcher.books, Interval.between(checked_until, now))
  watcher
}

fn Watcher.take_baseline(edit self, at: Moment) {
  var baseline = Baseline { at, files: Map() }
  for file in tree.list(@top).files {
    if @triage(file) is :follow { baseline.add(file, tree.read_file(@top, file)) }
  }

  _ = @feed.note_scan(at)
  @record(:baseline(baseline))
  for upgrade in Upgrade.all { @record(upgrade.entry(at)) }
  @save()
}

fn Watcher.matches_pattern(self, name: Str) -> Bool { ignoring.matches(@patterns, name) }

type Handling = follow | ignore

// Decides what `--ignore` makes of a name, and remembers a folder that's followed despite it.
//
// A folder's name is never matched. But a folder has nothing to record unless it can't be listed,
// or the record has it out of view. Otherwise it's passed over, as an ignored file on record may
// have had its name.
fn Watcher.triage(edit self, name: Str) -> Handling {
  if not @matches_pattern(name) { return :follow }
  is_hidden = @books.known.hidden_since(name) is not none
  if tree.is_folder(@top, name) == true
      and (is_hidden or tree.read_file(@top, name) is :opaque(_)) {
    @hidden_folders.add(name)
    return :follow
  }

  if is_hidden and @hidden_folders.has(name) { :follow } else { :ignore }
}

fn Watcher.now(self) -> Now {
  Now {
    wall: Clock.now(),
    uptime: clock.since(@started),
    caught_up: @feed.caught_up,
    is_late: @feed.is_late,
  }
}

fn Watcher.time_to_wait(self) -> Duration {
  due = @backlog.next_due() else return longest_listen
  min(max(due - @now().uptime, 1ms), longest_listen)
}

// Notes the events that come within `limit`, and returns any signal.
fn Watcher.listen(edit self, limit: Duration, signals: sockets.SignalQueue) -> unix.SignalKind? {
  batch = @feed.wait(limit, signals)
  for event in batch.events { @note(event, batch.since) }
  batch.signal
}

fn Watcher.note(edit self, event: unix.Change, since: Moment) {
  activity: Activity = match event.kind {
    :created => :created
    :written => :writing
    :closed_after_write => :finished
    :moved_here => :arrived
    :moved_away | :removed => :left
    :metadata_changed | :unreadable => :other
    :events_lost | :watch_ended => return  // The feed asks for a scan.
  }

  name = system.decode_file_name(event.name)
  if name.is_empty() { return }
  now = @now()
  is_ignored = if event.is_folder { @triage(name) is :ignore } else { @matches_pattern(name) }
  if is_ignored {
    if not event.is_folder or (now.is_late and activity is not :other) {
      @note_ignored(name, Interval.between(since, now.wall))
    }
  } else if not tree.is_editor_or_git(name) {
    @backlog.add_reported(name, activity, @books.known.last_in_view(name, since), now)
  }

  // One event stands for all that was in a folder. What's in a new one is reported by itself.
  if event.is_folder and event.kind is not :created {
    for file in @books.known.files_below(name) {
      if @triage(file) is :follow { @backlog.add_reported(file, :other, since, now) }
    }

    if @books.known.hidden_since(name) is not none { @next_scan = 0s }
  }
}

// An ignored name can hide an order's files, if it's a link, or a folder that moved in a stall.
fn Watcher.note_ignored(edit self, file: Str, when: Interval) {
  if @books.open.any(
    (_, order) => when.overlaps(order.window) and order.items.names_file_below(file)
  ) {
    @record(:missed(MissedSave { file, when }))
  }
}

// One round. Orders come before changes, which are judged by them, and verdicts come last.
fn Watcher.work(edit self) {
  now = @now()
  @end_round(now.wall)

  due = @backlog.files_due(now.uptime)
  if now.uptime >= @next_orders or not due.is_empty() {
    for entry in @orders.news(@books, now.wall) { @record(entry) }
    @next_orders = now.uptime + orders_period
  }

  for id in @books.due_to_open(now.wall) { @record(:opened(id)) }
  for file in due { @examine(file) }
  if @is_scan_due(now) {
    @save_or_warn()  // A scan can take a while.
    found = @scan()
    @upgrader.note_scan(@books, found.differing, found.since_last, found.is_complete)
  }

  for entry in @upgrader.finished(@books, now.wall) { @record(entry) }
  @close_orders()
  @save_or_warn()
}

fn Watcher.end_round(edit self, now: Moment) {
  round = Interval.between(@last_round, now)
  if round.latest - round.earliest > longest_round { @record(:gap(round)) }
  @last_round = now
}

// A verdict is final, so a gap that's still going on has to be on record before it.
fn Watcher.close_orders(edit self) {
  // Each order whose whole window has been checked has its verdict, and the others are still open.
  claim every id, order in old @books.open {
    is_due = order.window.closes <= (old self).checked_until()
    @books.open.has(id) != is_due and (@books.closed.has(id) or not is_due)
  }

  // None is closed while an event from its window may still be queued.
  claim every id, order in old @books.open {
    @books.open.has(id) or order.window.closes <= old @feed.caught_up
  }

  checked_until = @checked_until()
  if not @books.open.any((_, order) => order.window.closes <= checked_until) { return }
  now = Clock.now()
  @end_round(now)
  if @feed.restart_gap(now) is some(since) { @record(:gap(Interval.between(since, now))) }
  due = @books.due_to_close(checked_until)
  for done, closing in due {
    invariant every id, _ in old @books.open {
      is_closed = any earlier in due[..done] { earlier.order.id == id }
      @books.open.has(id) != is_closed and (@books.closed.has(id) or not is_closed)
    }

    @record(:closed(closing))
  }
}

fn Watcher.examine(edit self, file: Str) {
  look = @look_at(file)
  if @upgrader.note_look(@books, file, look, @last_scan) is some(entry) { @record(entry) }
  effect = @books.known.effect_of(file, look.reading)
  save = @backlog.settle(file, look, effect, @now()) else return
  @upgrader.note_save(file)
  if save.has_missed and @books.follows(file) {
    @record(:missed(MissedSave { file, when: save.when }))
  }

  when = @books.with_time_ignored(file, save.when)
  for entry in @books.entries_for_save(file, save.reading, when) { @record(entry) }
}

fn Watcher.look_at(self, file: Str) -> tree.Look {
  // A name that a pattern matches is only followed as a folder's, and a file may have taken it.
  if @matches_pattern(file) and tree.is_folder(@top, file) == false {
    return tree.Look { reading: :values(Map()), writer: :unknown }
  }

  tree.look(@top, file, @backlog.last_extent(file), @upgrader.old_ways(@books, file))
}

// A scan at each edge of a window puts an unreported change on the right side of it. But an event
// may get in first and lend the change its own time, so there's also one just before the edge.
fn Watcher.is_scan_due(self, now: Now) -> Bool {
  since_scan = Interval.between(@last_scan, now.wall)
  ahead = Interval.between(@last_scan + scan_lead, now.wall + scan_lead)
  @feed.blind_since is not none
    or now.uptime >= @next_scan
    or now.wall < @last_scan
    or @books.open.any(
      (_, order) => since_scan.crosses_edge(order.window) or ahead.crosses_edge(order.window)
    )
}

// The files that a scan found to differ from the record, and the time since the one before it.
data Scan { differing: Set<Text>, since_last: Interval, is_complete: Bool }

// Reads the whole tree, and puts each file that differs from the record on the backlog.
fn Watcher.scan(edit self) -> Scan {
  @ensure_watch_or_warn()
  started = Clock.now()
  since_last = Interval.between(@last_scan, started)
  listing = tree.list(@top)
  for file in listing.files {
    if @triage(file) is :ignore { @note_ignored(file, since_last) }
  }

  var files = Set.of(listing.files)
  files.extend(@books.known.file_names())
  files.retain(file => @triage(file) is :follow)

  // An order's file that's there with no values may be a new one, in the middle of being saved
  // again.
  is_blind = @feed.blind_since is not none
  differing = files.filter(file => {
    @books.known.effect_of(file, tree.read_file(@top, file)) != :nothing
      or (is_blind and not @books.known.has(file) and @books.follows(file))
  })

  now = @now()
  for file in differing {
    last_scan = @books.known.last_in_view(file, @last_scan)
    caught_up = @books.known.last_in_view(file, @feed.caught_up)
    @backlog.add_scanned(file, last_scan, caught_up, expects_event: not is_blind, now: now)
  }

  // A scan that missed a folder doesn't count until that folder is on record as unreadable. It's
  // repeated meanwhile, though not for ever, or no order could close.
  if listing.unlisted.any(folder => @books.known.hidden_since(folder) is none) {
    give_up = @give_up_listing else now.uptime + scan_period
    @give_up_listing = give_up
    if now.uptime < give_up { return Scan { differing, since_last, is_complete: false } }
  }

  @give_up_listing = none
  if @feed.note_scan(started) is some(blind_since) {
    @record(:gap(Interval.between(blind_since, started)))
  }

  @last_scan = started
  @next_scan = now.uptime + scan_period
  @orders.forget_reads()
  Scan { differing, since_last, is_complete: true }
}

// With no watch, as while the tree is missing, there's a scan in every round.
fn Watcher.ensure_watch_or_warn(edit self) {
  @feed.ensure_watch() catch e {
    if not @is_watch_failing {
      Log.line("workwatch: can't watch the tree, so polling it: {e}")
    }

    @is_watch_failing = true
    return
  }

  @is_watch_failing = false
}

// Every change before this is in the ledger, and so is every save that was missed.
fn Watcher.checked_until(self) -> Moment {
  reported_until = min(@last_scan, @feed.caught_up)
  min(@backlog.earliest() else reported_until, reported_until)
}

fn Watcher.record(edit self, take entry: Entry) {
  @books.apply(entry)
  @unwritten.push(entry)
}

// Makes what's new durable, and only then prints it.
fn Watcher.save(edit self) {
  // A commit with no time is the one that starts a journal, and counts no entries.
  claim before io.write_stdout(_) {
    any Journal.commit(_, until) returned _ { until is not none }
  }

  claim before Journal.append<Entry>(_, entries) { entries == old @unwritten }
  claim before Journal.commit(_, until) {
    until is none or (old @unwritten).is_empty() or Journal.append returned _
  }

  if not @unwritten.is_empty() {
    @journal.append(@unwritten)
    @unannounced.append(replace(edit @unwritten, []))
  }

  checked_until = @checked_until()
  if @unannounced.is_empty() and @journal.checked_until == checked_until { return }
  @journal.commit(checked_until)
  var lines = ""
  report.announce(@books, replace(edit @unannounced, []), line => {
    lines.add("{line}\n")
    if lines.size >= output_batch_bytes { print_or_drop(replace(edit lines, "")) }
  })

  if not lines.is_empty() { print_or_drop(lines) }
}

// Lines that can't be delivered are dropped, since the record has all that they say.
fn print_or_drop(lines: Str) {
  io.write_stdout(lines) catch _ {}
}

// Stopping at a full disk would lose the values that are put back meanwhile. So entries wait in
// memory, and each round tries again.
fn Watcher.save_or_warn(edit self) {
  @save() catch io.Error(e) {
    if not @is_disk_failing { Log.line("workwatch: can't save, and will keep trying: {e}") }
    @is_disk_failing = true
    return
  }

  @is_disk_failing = false
}
