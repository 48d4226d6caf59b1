// The files that may have changed and aren't on record yet.
//
// A record is permanent, so a save that's caught halfway mustn't get into it. An editor may empty a
// file, move it aside or write a temporary one beside it. But a value can be put back at any
// moment, so a save that looks complete is taken at once. One that's held back is still recorded if
// it's overwritten, and not just added to.
import ./findings { Interval }
import ./snapshot { Effect, Reading }
import ./tree { Extent, Look, Writer }

// Waits are measured in uptime, so that setting the clock can't hold a file back.
// Every event from before `caught_up` has been reported. `is_late` is true while the events are
// ones that were queued during a stall.
pub data Now { wall: Moment, uptime: Duration, caught_up: Moment, is_late: Bool = false }

pub type Activity = created | writing | finished | arrived | left | other

// What the events say of the latest save. Linux doesn't say who closed a file, so a close that
// doesn't follow promptly on a write may be another program's.
type Stage = unknown | gone | being_written(at: Duration) | saved(at: Duration, is_prompt: Bool)

pub type Backlog { files: Map<Text, Waiting> = Map() }

data Waiting {
  earliest: Moment,
  earliest_if_reported: Moment? = none,
  noticed: Duration,
  due: Duration,
  stage: Stage = :unknown,
  quiet_look: Moment? = none,  // the first look since the latest event
  seen: Sighting? = none,
  unseen_saves: Int = 0,  // how many the events since the last look may stand for
  is_late: Bool = false,  // One of those events was queued during a stall.
  was_overwritten: Bool = false,  // A state that couldn't be believed was replaced by another.
  is_unreported: Bool = false,  // A scan found a change, and no event has come for it.
  is_old: Bool = false,  // It may have been changed long before it was first looked at.
  may_return: Bool = false,  // That old state is gone unrecorded, and a save may bring it back.
  was_cut_short: Bool = false,  // One that looked like a save was passed over as a stage of one.
}

// What the last look found. `closed_since` is none if the file had a writer.
data Sighting {
  reading: Reading,
  extent: Extent?,
  first: Now,
  last: Now,
  closed_since: Duration?,
  was_closed: Bool,
  may_be_kept: Bool,  // It's of a known file or an old settings file, and isn't a fault.
  is_overdue: Bool,   // It's of a new settings file that has outlasted its wait.
}

// A state of a file that can be believed, and when it was saved. `has_missed` is true if the file
// may have had another save in that time.
pub data Save { reading: Reading, when: Interval, has_missed: Bool = false }

// How long a file is given to reach its final state. Each wait ends, so that holding a file open
// doesn't hide what's written to it.
table patience(effect: Effect, writer: Writer) -> Duration {
  :nothing         | _       => 0s
  :sets_values     | :open   => longest_stall
  :adds_split_file | :open   => longest_stall
  :sets_values     | _       => 0s
  _                | :open   => longest_wait
  :removes_values  | :closed => 0s
  _                | _       => shortest_life
}

const shortest_delay = 10ms
const longest_close = 100ms  // from a save's last write
const shortest_life = 1s     // of a file that isn't a temporary one
const longest_stall = 2s
const longest_wait = 1m

pub fn Backlog.new() -> Backlog { Backlog {} }

// Adds a file for which the kernel reported something that happened after `earliest`.
pub fn Backlog.add_reported(edit self, file: Str, activity: Activity, earliest: Moment, now: Now) {
  edit waiting =
    @files.get_or_insert(file, Waiting { earliest, noticed: now.uptime, due: now.uptime })
  if waiting.earliest_if_reported.take() is some(later) { waiting.earliest = later }
  waiting.is_unreported = false
  waiting.quiet_look = none
  if activity is :finished | :arrived | :left { waiting.due = now.uptime }
  waiting.unseen_saves += waiting.saves_in(activity)
  if now.is_late { waiting.is_late = true }
  match activity {
    :writing => waiting.stage = :being_written(now.uptime)
    :finished => if waiting.stage is :being_written(at) {
      waiting.stage = :saved(now.uptime, now.uptime - at <= longest_close)
    }
    :created | :arrived => waiting.stage = :unknown
    :left => waiting.stage = :gone
    :other => {}
  }
}

// How many more saves an event may stand for. A file that's created may have been linked in, with
// values that a write then replaces.
fn Waiting.saves_in(self, activity: Activity) -> Int {
  match activity {
    :arrived => 2  // Linux reports any number of renames in a row onto one name as one.
    :created => if @stage is :gone and @unseen_saves > 0 { 0 } else { 1 }
    :writing => if @stage is :being_written(_) and @unseen_saves > 0 { 0 } else { 1 }
    :left => 1
    :finished | :other => 0
  }
}

// Adds a file that a scan found to differ. It may have changed at any time since the last scan. But
// if it was saved just now, its event is on the way, and `caught_up` is a closer bound.
// `expects_event` is false while events are known to be missing.
pub fn Backlog.add_scanned(
  edit self,
  file: Str,
  last_scan: Moment,
  caught_up: Moment,
  expects_event: Bool,
  now: Now,
) {
  if @files.has(file) { return }
  @files[file] = Waiting {
    earliest: last_scan,
    earliest_if_reported: caught_up,
    noticed: now.uptime,
    due: now.uptime + shortest_delay,
    is_unreported: expects_event,
    is_old: not expects_event,
  }
}

pub fn Backlog.files_due(self, uptime: Duration) -> List<Text> {
  @files.filter_map((file, waiting) => if waiting.due <= uptime { copy file } else { none })
}

pub fn Backlog.next_due(self) -> Duration? { @files.map((_, waiting) => waiting.due).min() }

// The earliest that any of these files may have changed.
pub fn Backlog.earliest(self) -> Moment? { @files.map((_, waiting) => waiting.earliest).min() }

pub fn Backlog.last_extent(self, file: Str) -> Extent? { @files.get(file)?.seen?.extent }

// Returns the save if this look can be believed, and takes the file off the backlog. Otherwise the
// file comes due again, and at once if what's returned is a save that this look found overwritten.
pub fn Backlog.settle(edit self, file: Str, look: Look, effect: Effect, now: Now) -> Save? {
  edit waiting = @files.get(file) else panic("only a file that's due is looked at")
  if waiting.seen is some(seen) and seen.reading != look.reading {
    if seen.may_have_led_to(look) {
      if seen.has_stalled() or (seen.was_closed and seen.extent?.size != 0) {
        waiting.was_cut_short = true
      }
    } else if seen.was_a_save(look) {
      save = waiting.save_of(seen.reading, seen.first, false)
      waiting = Waiting {
        earliest: seen.last.caught_up,
        noticed: now.uptime,
        due: now.uptime,
        stage: waiting.stage,
        unseen_saves: waiting.unseen_saves,
        is_late: waiting.is_late,
      }

      return save
    } else {
      waiting.was_overwritten = true
      if waiting.is_old and value_count(look.reading) < value_count(seen.reading) {
        waiting.may_return = true
      }
    }
  }

  waiting.note_age(look, effect, now)
  if waiting.may_have_missed_save(look, effect) {
    waiting.was_overwritten = true
    waiting.seen = none
  }

  waiting.unseen_saves = 0
  waiting.is_late = false
  same = if waiting.seen?.reading == look.reading { waiting.seen } else { none }
  first = same?.first else now
  writer = waiting.writer_at(look, now)

  // A closed file's wait starts again at each new state. Otherwise a temporary file that took long
  // to write would be believed in the instant before it's renamed.
  closed_since = if writer is :open { none } else { same?.closed_since else now.uptime }

  // So does the wait for a last line to end. Otherwise one save could use it up for the next.
  open_since = if look.ends_mid_line { first.uptime } else { waiting.noticed }

  // An old state's values would get the time of their return. So the file waits as a known one does
  // when it's emptied, and keeps its interval.
  is_refilling = waiting.may_return and (effect is :nothing or writer is :open)
  wait = patience(if is_refilling { :replaces_file } else { effect }, writer)
  deadline = min((closed_since else open_since) + wait, waiting.noticed + longest_wait)
  if now.uptime >= deadline {
    save = waiting.save_of(look.reading, first, effect is :nothing)
    @files.swap_remove(file)
    return save
  }

  // A writer can restart that wait again and again. A new file would then leave no trace, since it
  // may be in no order, so from here on it's recorded if it's overwritten or removed.
  is_overdue = waiting.seen?.is_overdue == true
    or (effect is :adds_split_file
      and writer is :open
      and now.uptime >= waiting.noticed + longest_stall)
  is_established = effect is not :adds_split_file | :adds_opaque_file
    or (effect is :adds_split_file and waiting.is_old and has_lasted(look, now))
  waiting.seen = Sighting {
    reading: look.reading,
    extent: look.extent,
    first,
    last: now,
    closed_since,
    was_closed: writer is :closed,
    may_be_kept: is_established and not look.is_fault,
    is_overdue: is_overdue and not look.is_fault,
  }

  waiting.earliest_if_reported = none
  waiting.quiet_look = waiting.quiet_look else now.wall

  // Linux reports a close just before it stops counting the writer, so the first retries are quick.
  retries_from = if waiting.stage is :saved(at, _) { at } else { waiting.noticed }
  retry_delay = min(max(now.uptime - retries_from, shortest_delay), 1s)
  may_settle_sooner = writer is :open or (writer is :unknown and waiting.stage is :saved(_, _))
  waiting.due = if may_settle_sooner { min(now.uptime + retry_delay, deadline) } else { deadline }
  none
}

// An old state has gone if the file is as it's on record, unless it has been at rest that way.
fn Waiting.note_age(edit self, look: Look, effect: Effect, now: Now) {
  if effect is not :nothing {
    if @seen is none and now.wall - @earliest > shortest_life { @is_old = true }
  } else if @is_old and look.reading is :values(_) {
    if look.writer is :open or not has_lasted(look, now) { @may_return = true }
  }
}

fn value_count(reading: Reading) -> Int {
  if reading is :values(found) { found.size } else { 0 }
}

fn has_lasted(look: Look, now: Now) -> Bool {
  look.modified is some(at) and now.wall - at >= shortest_life
}

// After a stall, a look accounts for one save, if it finds something new. It accounts for none if
// the file is kept open, since that writer's saves can't be counted.
fn Waiting.may_have_missed_save(self, look: Look, effect: Effect) -> Bool {
  is_new = if @seen is some(seen) { seen.reading != look.reading } else { effect is not :nothing }
  is_open = look.writer is :open or (look.writer is :unknown and @stage is :being_written(_))
  @is_late and @unseen_saves > if is_new and not is_open { 1 } else { 0 }
}

// A file that grows into something new was saved slowly. One that grows into what it was before may
// have lost its last lines and been put back. Whatever changed a file without an event may have
// done so more than once.
fn Waiting.save_of(self, reading: Reading, first_seen: Now, is_unchanged: Bool) -> Save {
  when = Interval.between(@earliest, first_seen.wall)
  has_missed = @was_overwritten or if is_unchanged { @was_cut_short } else { @is_unreported }
  Save { reading, when, has_missed }
}

// A save that was written and promptly closed is whole, even if another program keeps the file
// open. But a look may have caught the next save, so it only counts once no event can still be on
// its way.
fn Waiting.writer_at(self, look: Look, now: Now) -> Writer {
  is_confirmed = @seen?.reading == look.reading and @quiet_look is some(at) and at < now.caught_up
  match @stage {
    :saved(_, is_prompt)
      if is_confirmed and not look.is_fault and (is_prompt or look.writer is not :open) => :closed
    :being_written(_) if look.writer is :unknown => :open
    _ if look.writer is :unknown and look.ends_mid_line and not is_confirmed => :open
    else => look.writer
  }
}

// A file that's gone, empty or shorter than it later is may have been on its way there.
fn Sighting.may_have_led_to(self, next: Look) -> Bool { @extent?.size == 0 or next.has_grown }

// A writer that overwrites in place leaves a mix of old and new bytes, but not for long.
fn Sighting.was_a_save(self, next: Look) -> Bool {
  not next.is_fault and (@is_overdue or (@may_be_kept and (@was_closed or @has_stalled())))
}

fn Sighting.has_stalled(self) -> Bool { @last.uptime - @first.uptime >= longest_stall }
