// All that's on record. It changes only by entries, so replaying the journal rebuilds it.
import json { Json }
import ./findings { Change, Finding, Interval, approves_at }
import ./ignoring { Ignoring }
import ./orders { Item, Order, Window }
import ./snapshot { Baseline, Reading, Snapshot }
import ./upgrades { Upgrade }
import ./values { Values }
import ./verdicts { Outcome }

pub type Entry =
  | baseline(Baseline)
  | filed(Order)
  | withdrawn(id: Text)
  | opened(id: Text)  // The order's window was seen to have opened.
  | change(Finding)
  | gap(Interval)  // Saves may have been missed in this time.
  | missed(MissedSave)
  | closed(ClosedOrder)
  // The next five are for upgrading a record that an earlier version wrote. See upgrades.stet.
  | split(SplitFile)  // A file that an earlier version read another way has these values.
  // Only an earlier version wrote this, and it has no effect now. It has to stay, since a journal
  // with an unknown entry is refused as damaged.
  | reads_latin1(since: Moment)
  | reads_cr(since: Moment)  // From here on, INI files may be Latin-1, and a lone CR ends a line.
  | unread(LargeFile)  // A file that an earlier version knew by its checksum was found untouched.
  | skips_large(since: Moment)  // From here on, a file of over 256 MB is never read.
  | ignoring(Ignoring)  // These patterns replace any earlier ones.

pub data ClosedOrder { order: Order, outcome: Outcome }
pub data MissedSave { file: Text, when: Interval }  // It was seen, but couldn't be believed.
pub data SplitFile { file: Text, values: Values }
pub data LargeFile { file: Text, description: Text, since: Moment }
pub Entry is Json { is_saved = true }

// A time in which a file, or all that's in a folder, could change unseen. `until` is none if that
// hasn't ended.
pub data BlindSpot { path: Text, since: Moment, until: Moment? }

// Runs in a row that had the same patterns, or none. It lasts until the next period's `since`.
data PatternPeriod {
  patterns: List<Text>,
  since: Moment,
  hidden: Map<Text, Moment>,    // what was already out of view, and since when
  upgrades_due: List<Upgrade>,  // those that the record still needed when it began
}

// When a file that the period ignores was last in view.
fn PatternPeriod.last_in_view(self, file: Str) -> Moment {
  snapshot.last_in_view(file, @since, folder => @hidden.get(folder))
}

pub type Ledger {
  pub readonly started: Moment? = none,
  pub readonly upgraded: Set<Upgrade> = Set(),
  pub readonly known: Snapshot,
  pub readonly open: Map<Text, Order> = Map(),  // These include orders that haven't opened yet.
  pub readonly closed: Map<Text, ClosedOrder> = Map(),
  pub readonly found: List<Finding> = [],
  pub readonly gaps: List<Interval> = [],
  latest_so_far: List<Moment> = [],  // for each change, the latest time of it and those before it
  opened: Set<Text> = Set(),
  past_blind_spots: List<BlindSpot> = [],
  periods: List<PatternPeriod> = [],
}
  // A recorded change is never removed or judged again.
  claim every method {
    (old @found).size <= @found.size and @found[..(old @found).size] == old @found
  }
  claim @latest_so_far.size == @found.size
  claim every at in 0..@found.size, earlier in 0..=at {
    @found[earlier].change.when.latest <= @latest_so_far[at]
  }
  claim every id, order in @open { order.id == id }
  // A time in which files were ignored stays on record.
  claim every method {
    (old @periods).size <= @periods.size
      and identical(@periods[..(old @periods).size], old @periods[..])
  }
  // A verdict is final.
  claim every method {
    every id, final in old @closed { @closed.get(id) == final }
  }

pub fn Ledger.new() -> Ledger { Ledger { known: Snapshot.empty() } }

pub fn Ledger.apply(edit self, entry: Entry) {
  claim if entry is :change(finding) { @found == old @found + [finding] }

  // No time that wasn't watched is left off the record, or dropped from it.
  claim @gaps == if entry is :gap(gap) { old @gaps + [gap] } else { old @gaps }
  claim every spot in old @past_blind_spots { @past_blind_spots.has(spot) }
  claim if entry is :missed(missed) {
    @past_blind_spots.has(BlindSpot {
      path: missed.file,
      since: missed.when.earliest,
      until: missed.when.latest,
    })
  }

  // New patterns take effect, and leave the changes and the last known values as they were.
  claim if entry is :ignoring(run) {
    @found == old @found
      and identical(@known, old @known)
      and @periods.last() is some(period)
      and period.patterns == run.patterns
      and (period.since == run.since or identical(@periods, old @periods))
  }

  // An order whose opening is on record is fixed for good, whatever the clock says.
  claim every id: Text, now: Moment {
    if (old @opened).has(id) or entry == :opened(id) { @opened.has(id) and @is_fixed(id, now) }
  }

  // An order stays open until it's withdrawn or gets its verdict.
  claim if entry is :closed(closing) {
    id = closing.order.id
    not @open.has(id) and @closed.get(id) == ((old @closed).get(id) else closing)
  }

  claim every id: Text {
    match entry {
      :filed(order) if order.id == id => @open.get(id) == order
      :withdrawn(gone) if gone == id => not @open.has(id)
      :closed(closing) if closing.order.id == id => true
      else => @open.get(id) == (old @open).get(id) and @closed.get(id) == (old @closed).get(id)
    }
  }

  match entry {
    :baseline(baseline) => {
      @started = baseline.at
      @known = Snapshot.of(baseline)
    }
    :filed(order) => @open[order.id] = order
    :withdrawn(id) => @open.swap_remove(id)
    :opened(id) => @opened.add(id)
    :change(finding) => {
      file = finding.change.setting.file
      hidden_since = @known.hidden_since(file)
      @known.apply(finding.change)
      if hidden_since is some(since) and @known.hidden_since(file) is none {
        @past_blind_spots.push(BlindSpot { path: file, since, until: finding.change.when.latest })
      }

      latest = finding.change.when.latest
      @latest_so_far.push(max(@latest_so_far.last() else latest, latest))
      @found.push(finding)
    }
    :gap(interval) => @gaps.push(interval)
    :missed(MissedSave { file, when }) =>
      @past_blind_spots.push(BlindSpot { path: file, since: when.earliest, until: when.latest })
    :closed(closing) => {
      @open.swap_remove(closing.order.id)
      if not @closed.has(closing.order.id) { @closed[closing.order.id] = closing }
    }
    :ignoring(Ignoring { patterns, since }) => if @periods.last()?.patterns != patterns {
      @periods.push(PatternPeriod {
        patterns,
        since,
        hidden: Map.of_pairs(@known.hidden()),
        upgrades_due: Upgrade.all.filter(each => @started is not none and not @upgraded.has(each)),
      })
    }
    :split(split) => @known.split(split.file, split.values)
    :unread(large) => @known.stop_reading(large.file, large.description, large.since)
    :reads_cr(_) => @upgraded.add(:ini_files)
    :skips_large(_) => @upgraded.add(:large_files)
    :reads_latin1(_) => {}
  }
}

// Whether the latest run on record had patterns.
pub fn Ledger.has_patterns(self) -> Bool {
  @periods.last() is some(period) and not period.patterns.is_empty()
}

pub fn Ledger.order(self, id: Str) -> read Order? {
  if @closed.get(id) is some(closing) { closing.order } else { @open.get(id) }
}

// An order can't be amended or withdrawn once its window has opened. Otherwise it could be bent to
// fit the work. The opening is on record, so that setting the clock back can't undo it.
pub fn Ledger.is_fixed(self, id: Str, now: Moment) -> Bool {
  @closed.has(id) or @opened.has(id) or (@open.get(id) is some(order) and order.window.opens <= now)
}

// The IDs of the orders whose windows have opened, where that isn't on record yet.
pub fn Ledger.due_to_open(self, now: Moment) -> List<Text> {
  @open.filter_map((id, order) => if order.window.opens <= now and not @opened.has(id) {
    copy id
  } else {
    none
  })
}

// Whether the file is on record or in an order's path, as an editor's temporary file isn't.
pub fn Ledger.follows(self, file: Str) -> Bool {
  @known.has(file)
    or @open.any((_, order) => order.items.names_file(file) or order.items.names_file_below(file))
}

// A save that may be as old as the end of a period that ignored its file may be as old as its
// start.
pub fn Ledger.with_time_ignored(self, file: Str, when: Interval) -> Interval {
  claim result.earliest <= when.earliest and result.latest == when.latest
  claim if every period in @periods { not ignoring.matches(period.patterns, file) } {
    result == when
  }

  // It goes back through any number of periods in a row.
  claim every first in 0..@periods.size, next in first + 1..@periods.size {
    is_ignored = every at in first..next { ignoring.matches(@periods[at].patterns, file) }
    if is_ignored
        and when.earliest <= @periods[next].since <= when.latest
        and (every at in first..next { @periods[at].since <= when.latest }) {
      result.earliest <= @periods[first].since
    }
  }

  var earliest = when.earliest
  for at, period in reverse @periods {
    invariant earliest <= when.earliest

    if @periods.get(at + 1)?.since is some(end)
        and earliest <= end <= when.latest
        and ignoring.matches(period.patterns, file) {
      earliest = min(earliest, period.last_in_view(file))
    }
  }

  Interval { earliest, latest: when.latest }
}

// An upgrade leaves out the files that are being ignored, so each has it once it's followed again.
// `downtime` is the time before the run that asks.
pub fn Ledger.has_upgraded(self, upgrade: Upgrade, file: Str, downtime: Interval) -> Bool {
  if not @upgraded.has(upgrade) { return false }
  earliest = @with_time_ignored(file, downtime).earliest
  not @periods.any(period => {
    period.upgrades_due.has(upgrade)
      and earliest <= period.since
      and ignoring.matches(period.patterns, file)
  })
}

// Returns an entry for each value that differs from the last known one. A file that was read both
// ways is followed by its values after that.
pub fn Ledger.entries_for_save(self, file: Str, reading: Reading, when: Interval) -> List<Entry> {
  // Each change gets an entry, and is judged against every order on record.
  claim every at, change in @known.changes(file, reading, when) {
    at < result.size
      and result[at] is :change(finding)
      and finding.change == change
      and @is_judged_by_all(finding)
  }

  claim every at, entry in result {
    at < @known.changes(file, reading, when).size or entry is :split(_)
  }

  var entries = @judged(@known.changes(file, reading, when), when)
  if reading is :both(found, _) | :resplit(found, _) {
    entries.push(:split(SplitFile { file, values: found }))
  }

  entries
}

// Only an order that hasn't closed covers a change, but any order's edge makes it uncertain.
spec fn Ledger.is_judged_by_all(self, finding: Finding) -> Bool {
  change = finding.change
  every id: Text {
    is_covered = any _, order in @open {
      order.id == id
        and approves_at(order, change, change.when.earliest)
        and approves_at(order, change, change.when.latest)
    }

    is_maybe_covered = @has_order(order => {
      order.id == id
        and change.when.crosses_edge(order.window)
        and approves_at(order, change, order.window.opens)
    })

    is_crossed = @has_order(order => order.id == id and change.when.crosses_edge(order.window))
    finding.covered_by.has(id) == is_covered
      and finding.maybe_covered_by.has(id) == is_maybe_covered
      and finding.crosses.has(id) == is_crossed
  }
}

spec fn Ledger.has_order(self, test: fn(Order) -> Bool) -> Bool {
  (any _, order in @open { test(order) }) or any _, closing in @closed { test(closing.order) }
}

// Most of the changes are made `when`, so their orders are only looked up once.
fn Ledger.judged(self, changes: [Change], when: Interval) -> List<Entry> {
  claim result.size == changes.size
  claim every at, entry in result {
    entry is :change(finding) and finding.change == changes[at] and @is_judged_by_all(finding)
  }

  var entries = List<Entry>(), latest = when, candidates = @orders_during(when)
  for done, change in changes {
    invariant @are_orders_during(candidates, latest) and entries.size == done
    invariant every at, entry in entries {
      entry is :change(finding) and finding.change == changes[at] and @is_judged_by_all(finding)
    }

    if change.when != latest {
      (latest, candidates) = (change.when, @orders_during(change.when))
    }

    entries.push(:change(findings.judge(change, candidates)))
  }

  entries
}

spec fn Ledger.are_orders_during(self, during: [Order], when: Interval) -> Bool {
  has_open = every _, order in @open { is_among(order, during) or not when.overlaps(order.window) }
  has_closed = every _, closing in @closed {
    is_among(closing.order, during) or not when.crosses_edge(closing.order.window)
  }

  has_open and has_closed and every order in during {
    (any _, open in @open { identical(open, order) })
      or (when.crosses_edge(order.window)
        and any _, closing in @closed { identical(closing.order, order) })
  }
}

spec fn is_among(order: Order, others: [Order]) -> Bool {
  any other in others { identical(other, order) }
}

// A closed order can make a change uncertain, as when its file was unreadable at the close. But it
// can't cover one, even if someone sets the clock back into its window.
fn Ledger.orders_during(self, when: Interval) -> List<Order> {
  claim @are_orders_during(result, when)

  open = @open.filter_map((_, order) => if when.overlaps(order.window) { order } else { none })
  closed = @closed.filter_map((_, closing) => if when.crosses_edge(closing.order.window) {
    closing.order
  } else {
    none
  })

  (open + closed).sorted_by(order => order.id)
}

// How many of the record's first changes can be passed over, as they were made before `moment`.
pub fn Ledger.count_before(self, moment: Moment) -> Size {
  claim result <= @found.size and every at in 0..result { @found[at].change.when.latest < moment }

  @latest_so_far.partition_point(latest => latest < moment)
}

// The outcome that the order would have if nothing more were found.
pub fn Ledger.outcome_so_far(self, order: Order) -> Outcome {
  // It goes by the whole record, though it only looks at part.
  claim result.progress.size == order.items.list.size
  claim every at, item in order.items.list {
    (result.progress[at] == :done) == verdicts.was_done(order, item, @found)
  }

  claim (result.verdict == :exceeded) == any finding in @found {
    verdicts.may_exceed(order, finding)
      and finding.maybe_covered_by.is_empty()
      and not finding.change.when.crosses_edge(order.window)
  }

  claim result.verdict == :exceeded
    or (result.verdict == :fulfilled) == verdicts.is_whole_job(order, result.progress)

  // Nothing on record suggests that an order with no mark may have been exceeded.
  claim if result.verdict != :exceeded and not result.is_uncertain {
    (every finding in @found { not verdicts.may_exceed(order, finding) })
      and (@started else order.window.opens) <= order.window.opens
      and (every gap in @gaps {
        gap.latest < order.window.opens or order.window.closes <= gap.earliest
      })
      and every item in order.items.list { @was_in_view(item.setting.file, order.window) }
  }

  // Nor was one of its files ignored for any of its window.
  claim if result.verdict != :exceeded and not result.is_uncertain {
    every at in 0..@periods.size { not @ignores_file_of(at, order) }
  }

  recent = @found[@count_before(order.window.opens)..]
  found = recent.filter(finding => bears_on(order, finding))
  prove every item in order.items.list {
    verdicts.made_in_window(order, item, found) == verdicts.made_in_window(order, item, @found)
  } by {
    these_are_enough(order, item, @found)
  }

  verdicts.outcome_of(order, found, @was_watched(order))
}

fn bears_on(order: Order, finding: Finding) -> Bool {
  finding.change.when.overlaps(order.window) and verdicts.names_file_of(order, finding)
}

proof fn these_are_enough(order: Order, item: Item, found: [Finding]) {
  require order.items.list.has(item)
  claim verdicts.made_in_window(order, item, found.filter(finding => bears_on(order, finding)))
    == verdicts.made_in_window(order, item, found)
}

spec fn is_at_or_below(file: Str, path: Str) -> Bool { file == path or orders.is_below(file, path) }

spec fn Ledger.was_in_view(self, file: Str, window: Window) -> Bool {
  has_past_spot = any spot in @past_blind_spots {
    is_at_or_below(file, spot.path)
      and spot.since < window.closes
      and window.opens <= (spot.until else window.opens)
  }

  not has_past_spot and every path: Text {
    if @known.hidden_since(path) is some(since) and is_at_or_below(file, path) {
      window.closes <= since
    }
  }
}

spec fn Ledger.ignores_file_of(self, at: Int, order: Order) -> Bool {
  @periods.get(at) is some(period)
    and period.since < order.window.closes
    and order.window.opens <= (@periods.get(at + 1)?.since else order.window.opens)
    and any item in order.items.list { ignoring.matches(period.patterns, item.setting.file) }
}

// A value that's changed and put back while nobody is watching leaves no trace.
fn Ledger.was_watched(self, order: Order) -> Bool {
  if @started is some(started) and order.window.opens < started { return false }
  not @gaps.any(gap => gap.overlaps(order.window)) and @blind_spots_of(order).is_empty()
}

// Those that hid one of the order's files during its window.
pub fn Ledger.blind_spots_of(self, order: Order) -> List<BlindSpot> {
  current = @known.hidden().map(((path, since)) => BlindSpot { path, since, until: none })
  @past_blind_spots.filter(spot => spot.hides(order))
    + current.filter(spot => spot.hides(order))
    + @ignored_in(order)
}

// A spot for each of the order's files, and each period that ignored it during the window.
fn Ledger.ignored_in(self, order: Order) -> List<BlindSpot> {
  claim result.is_empty() == every at in 0..@periods.size { not @ignores_file_of(at, order) }

  var spots = List<BlindSpot>()
  for at, period in @periods {
    until = @periods.get(at + 1)?.since
    if order.window.closes <= period.since or (until is some(end) and end < order.window.opens) {
      continue
    }

    ignored = order.items.files_where(file => ignoring.matches(period.patterns, file))
    spots.append(ignored.map(path => BlindSpot { path, since: period.since, until }))
  }

  spots
}

fn BlindSpot.hides(self, order: Order) -> Bool {
  @since < order.window.closes
    and order.window.opens <= (@until else order.window.opens)
    and (order.items.names_file(@path) or order.items.names_file_below(@path))
}

// Returns the orders that can be closed, given that every change before `checked_until` is on
// record.
pub fn Ledger.due_to_close(self, checked_until: Moment) -> List<ClosedOrder> {
  claim every closing in result { closing.order.window.closes <= checked_until }

  // They're all the open ones that are due, and each has its own outcome.
  claim every _, order in @open {
    checked_until < order.window.closes or any closing in result { closing.order == order }
  }

  claim every closing in result {
    closing.outcome == @outcome_so_far(closing.order)
      and any _, order in @open { order == closing.order }
  }

  due = @open.filter_map((_, order) => if order.window.closes <= checked_until {
    order
  } else {
    none
  })

  due
    .sorted_by(order => (order.window.closes, order.id))
    .map(order => ClosedOrder { order, outcome: @outcome_so_far(order) })
}
