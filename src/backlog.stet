// The files that may have changed and aren't on record yet.
//
// A record is permanent, so a save that's caught halfway mustn't get into it. An editor may empty a
// file, move it aside or write a temporary one beside it. But a value can be put back at any
// moment, so a save that looks complete is taken at once. One that's held back is still recorded if
// it's overwritten, and not just added to.
import ./findings { Interval }
import ./snapshot { Effect, Reading }
import ./tree { Extent, Look, Writer }

// Waits are measured in uptime, so that setting the clock can't hold a file back.
// Every event from before `caught_up` has been reported. `is_late` is true while the events are
// ones that were queued during a stall.
pub data Now { wall: Moment, uptime: Duration, caught_up: Moment, is_late: Bool = false }

pub type Activity = created | writing | finished | arrived | left | other

// What the events say of the latest save. Linux doesn't say who closed a file, so a close that
// doesn't follow promptly on a write may be another program's.
type Stage = unknown | gone | being_written(at: Duration) | saved(at: Duration, is_prompt: Bool)

pub type Backlog { files: Map<Text, Waiting> = Map() }

data Waiting {
  earliest: Moment,
  earliest_if_reported: Moment? = none,
  noticed: Duration,
  due: Duration,
  stage: Stage = :unknown,
  quiet_look: Moment? = none,  // the first look since the latest event
  seen: Sighting? = none,
  unseen: UnseenSaves = UnseenSaves {},
  age: Age = :recent,
  doubts: Doubts = Doubts {},
}

// How many saves the events since the last look may stand for, and whether one of those events was
// queued during a stall. Together they show whether the stall may have hidden a save.
data UnseenSaves { count: Int = 0, is_late: Bool = false }

// A value that was set in downtime, while ignored or in a stall has to keep that time, even if it's
// saved again before it's on record.
type Age =
  | recent
  | earlier     // The file may have been changed long before it was first looked at.
  | may_return  // That earlier state is gone unrecorded, and a save may bring it back.

// The reasons to think that the file had a state which won't be on record. They decide whether the
// orders that name it are marked.
data Doubts {
  may_have_lost_state: Bool = false,  // One was overwritten unrecorded, or a stall may hide one.
  was_cut_short: Bool = false,  // One that looked like a save was passed over as a stage of one.
  is_unreported: Bool = false,  // A scan found a change, and no event has come for it.
}

// What the last look found, and the first and last looks in a row that found it.
data Sighting {
  reading: Reading,
  extent: Extent?,
  first: Now,
  last: Now,
  writer: Writer,
  closed_since: Duration?,  // none if the file had a writer
  footing: Footing,
}

// Whether a state is still recorded if it's overwritten while it waits.
type Footing =
  | passing      // It isn't, since it's a fault or may be a temporary file.
  | established  // It is if it looked whole. It's of a known file or an earlier settings file.
  | overdue      // It is. It's of a new settings file that has outlasted its wait.

// A state of a file that can be believed, and when it was saved. `has_missed` is true if the file
// may have had another save in that time.
pub data Save { reading: Reading, when: Interval, has_missed: Bool = false }

// How long a file is given to reach its final state. Each wait ends, so that holding a file open
// doesn't hide what's written to it.
//
// The first two rows keep an earlier state's values from getting the time of their return. The file
// waits to be filled again, and keeps its interval.
table patience(age: Age, effect: Effect, writer: Writer) -> Duration {
  :may_return | _                | :open   => longest_hold
  :may_return | :nothing         | _       => shortest_life
  _           | :nothing         | _       => 0s
  _           | :sets_values     | :open   => longest_pause
  _           | :adds_split_file | :open   => longest_pause
  _           | :sets_values     | _       => 0s
  _           | _                | :open   => longest_hold
  _           | :removes_values  | :closed => 0s
  _           | _                | _       => shortest_life
}

const shortest_delay = 10ms
const longest_close = 100ms  // from a save's last write
const shortest_life = 1s     // of a file that isn't a temporary one
const longest_pause = 2s     // of a writer in the middle of a save
const longest_hold = 1m      // of any file on the backlog

pub fn Backlog.new() -> Backlog { Backlog {} }

// Adds a file for which the kernel reported something that happened after `earliest`.
pub fn Backlog.add_reported(edit self, file: Str, activity: Activity, earliest: Moment, now: Now) {
  edit waiting =
    @files.get_or_insert(file, Waiting { earliest, noticed: now.uptime, due: now.uptime })
  if waiting.earliest_if_reported.take() is some(later) { waiting.earliest = later }
  waiting.doubts.is_unreported = false
  waiting.quiet_look = none
  if activity is :finished | :arrived | :left { waiting.due = now.uptime }
  waiting.unseen.count += waiting.saves_in(activity)
  if now.is_late { waiting.unseen.is_late = true }
  match activity {
    :writing => waiting.stage = :being_written(now.uptime)
    :finished => if waiting.stage is :being_written(at) {
      waiting.stage = :saved(now.uptime, now.uptime - at <= longest_close)
    }
    :created | :arrived => waiting.stage = :unknown
    :left => waiting.stage = :gone
    :other => {}
  }
}

// How many more saves an event may stand for. A file that's created may have been linked in, with
// values that a write then replaces.
fn Waiting.saves_in(self, activity: Activity) -> Int {
  match activity {
    :arrived => 2  // Linux reports any number of renames in a row onto one name as one.
    :created => if @stage is :gone and @unseen.count > 0 { 0 } else { 1 }
    :writing => if @stage is :being_written(_) and @unseen.count > 0 { 0 } else { 1 }
    :left => 1
    :finished | :other => 0
  }
}

// Adds a file that a scan found to differ. It may have changed at any time since the last scan. But
// if it was saved just now, its event is on the way, and `caught_up` is a closer bound.
// `expects_event` is false while events are known to be missing.
pub fn Backlog.add_scanned(
  edit self,
  file: Str,
  last_scan: Moment,
  caught_up: Moment,
  expects_event: Bool,
  now: Now,
) {
  if @files.has(file) { return }
  @files[file] = Waiting {
    earliest: last_scan,
    earliest_if_reported: caught_up,
    noticed: now.uptime,
    due: now.uptime + shortest_delay,
    age: if expects_event { :recent } else { :earlier },
    doubts: Doubts { is_unreported: expects_event },
  }
}

pub fn Backlog.files_due(self, uptime: Duration) -> List<Text> {
  @files.filter_map((file, waiting) => if waiting.due <= uptime { copy file } else { none })
}

pub fn Backlog.next_due(self) -> Duration? { @files.map((_, waiting) => waiting.due).min() }

// The earliest that any of these files may have changed.
pub fn Backlog.earliest(self) -> Moment? { @files.map((_, waiting) => waiting.earliest).min() }

pub fn Backlog.last_extent(self, file: Str) -> Extent? { @files.get(file)?.seen?.extent }

// Returns the save if this look can be believed, and takes the file off the backlog. Otherwise the
// file comes due again, and at once if what's returned is a save that this look found overwritten.
pub fn Backlog.settle(edit self, file: Str, look: Look, effect: Effect, now: Now) -> Save? {
  edit waiting = @files.get(file) else panic("only a file that's due is looked at")
  if waiting.note_overwrite(look, now) is some(overwritten) { return overwritten }
  waiting.note_age(look, effect, now)
  waiting.account_for_saves(look, effect)

  sighting = waiting.sighting_of(look, effect, now)
  deadline = waiting.deadline_for(sighting, effect, look.ends_mid_line)
  if now.uptime < deadline {
    waiting.hold_back(sighting, deadline)
    return none
  }

  save = waiting.save_of(sighting, is_unchanged: effect is :nothing)
  @files.swap_remove(file)
  save
}

// Deals with the state that was waiting, if this look finds another. If it was a save, returns it,
// and the wait begins again for what came after it.
fn Waiting.note_overwrite(edit self, look: Look, now: Now) -> Save? {
  seen = try @seen
  if seen.reading == look.reading { return none }
  if seen.may_have_led_to(look) {
    if seen.has_paused() or (seen.writer is :closed and seen.extent?.size != 0) {
      @doubts.was_cut_short = true
    }

    return none
  }

  if not seen.was_a_save(look) {
    has_lost_values = value_count(look.reading) < value_count(seen.reading)
    if @age is :earlier and has_lost_values { @age = :may_return }
    @doubts.may_have_lost_state = true
    return none
  }

  save = @save_of(seen, is_unchanged: false)
  self = Waiting {
    earliest: seen.last.caught_up,
    noticed: now.uptime,
    due: now.uptime,
    stage: @stage,
    unseen: @unseen,
  }

  save
}

// An earlier state has gone if the file is as it's on record, unless it has been at rest that way.
fn Waiting.note_age(edit self, look: Look, effect: Effect, now: Now) {
  match @age {
    :recent => if effect is not :nothing
        and @seen is none
        and now.wall - @earliest > shortest_life {
      @age = :earlier
    }
    :earlier => if effect is :nothing and look.reading is :values(_) {
      if look.writer is :open or not has_lasted(look, now) { @age = :may_return }
    }
    :may_return => {}
  }
}

fn value_count(reading: Reading) -> Int {
  if reading is :values(found) { found.size } else { 0 }
}

fn has_lasted(look: Look, now: Now) -> Bool {
  look.modified is some(at) and now.wall - at >= shortest_life
}

// After a stall, a look accounts for one save, if it finds something new. It accounts for none if
// the file is kept open, since that writer's saves can't be counted.
fn Waiting.account_for_saves(edit self, look: Look, effect: Effect) {
  is_new = if @seen is some(seen) { seen.reading != look.reading } else { effect is not :nothing }
  is_open = look.writer is :open or (look.writer is :unknown and @stage is :being_written(_))
  accounted_for = if is_new and not is_open { 1 } else { 0 }
  if @unseen.is_late and @unseen.count > accounted_for {
    @doubts.may_have_lost_state = true
    @seen = none
  }

  @unseen = UnseenSaves {}
}

// A look that finds the same as the last one carries that sighting on.
fn Waiting.sighting_of(self, look: Look, effect: Effect, now: Now) -> Sighting {
  same = if @seen?.reading == look.reading { @seen } else { none }
  writer = @writer_at(look, now)
  Sighting {
    reading: look.reading,
    extent: look.extent,
    first: same?.first else now,
    last: now,
    writer,
    closed_since: if writer is :open { none } else { same?.closed_since else now.uptime },
    footing: @footing_of(look, effect, writer, now),
  }
}

// A writer can restart a new settings file's wait again and again. It would then leave no trace,
// since it may be in no order, so it stays overdue once its first wait is over.
fn Waiting.footing_of(self, look: Look, effect: Effect, writer: Writer, now: Now) -> Footing {
  if look.is_fault { return :passing }
  if @seen?.footing == :overdue { return :overdue }
  match effect {
    :adds_split_file if writer is :open and now.uptime >= @noticed + longest_pause => :overdue
    :adds_split_file if @age is not :recent and has_lasted(look, now) => :established
    :adds_split_file | :adds_opaque_file => :passing
    :nothing | :sets_values | :removes_values | :replaces_file => :established
  }
}

// When a state is believed, if it lasts.
fn Waiting.deadline_for(self, sighting: Sighting, effect: Effect, ends_mid_line: Bool) -> Duration {
  // The wait for a last line to end starts again at each new state. Otherwise one save could use it
  // up for the next.
  open_since = if ends_mid_line { sighting.first.uptime } else { @noticed }

  // So does a closed file's. Otherwise a temporary file that took long to write would be believed
  // in the instant before it's renamed.
  start = sighting.closed_since else open_since
  min(start + patience(@age, effect, sighting.writer), @noticed + longest_hold)
}

// Keeps a state that can't be believed yet, and sets the time for the next look.
fn Waiting.hold_back(edit self, take sighting: Sighting, deadline: Duration) {
  @due = min(@retry_time(sighting) else deadline, deadline)
  @earliest_if_reported = none
  @quiet_look = @quiet_look else sighting.last.wall
  @seen = sighting
}

// Returns none if no look before the deadline could settle the file.
fn Waiting.retry_time(self, sighting: Sighting) -> Duration? {
  may_settle_sooner =
    sighting.writer is :open or (sighting.writer is :unknown and @stage is :saved(_, _))
  if not may_settle_sooner { return none }

  // Linux reports a close just before it stops counting the writer, so the first retries are quick.
  since = if @stage is :saved(at, _) { at } else { @noticed }
  sighting.last.uptime + min(max(sighting.last.uptime - since, shortest_delay), 1s)
}

fn Waiting.save_of(self, take sighting: Sighting, is_unchanged: Bool) -> Save {
  when = Interval.between(@earliest, sighting.first.wall)
  Save { reading: sighting.reading, when, has_missed: @doubts.suggest_missed_save(is_unchanged) }
}

// A file that grows into something new was saved slowly. One that grows into what it was before may
// have lost its last lines and been put back. Whatever changed a file without an event may have
// done so more than once.
fn Doubts.suggest_missed_save(self, is_unchanged: Bool) -> Bool {
  @may_have_lost_state or if is_unchanged { @was_cut_short } else { @is_unreported }
}

// A save that was written and promptly closed is whole, even if another program keeps the file
// open. But a look may have caught the next save, so it only counts once no event can still be on
// its way.
fn Waiting.writer_at(self, look: Look, now: Now) -> Writer {
  is_confirmed = @seen?.reading == look.reading and @quiet_look is some(at) and at < now.caught_up
  match @stage {
    :saved(_, is_prompt)
      if is_confirmed and not look.is_fault and (is_prompt or look.writer is not :open) => :closed
    :being_written(_) if look.writer is :unknown => :open
    _ if look.writer is :unknown and look.ends_mid_line and not is_confirmed => :open
    else => look.writer
  }
}

// A file that's gone, empty or shorter than it later is may have been on its way there.
fn Sighting.may_have_led_to(self, next: Look) -> Bool { @extent?.size == 0 or next.has_grown }

// A writer that overwrites in place leaves a mix of old and new bytes, but not for long.
fn Sighting.was_a_save(self, next: Look) -> Bool {
  not next.is_fault and match @footing {
    :passing => false
    :established => @writer is :closed or @has_paused()
    :overdue => true
  }
}

fn Sighting.has_paused(self) -> Bool { @last.uptime - @first.uptime >= longest_pause }
