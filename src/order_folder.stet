// Follows the folder where planners file approved orders.
import io
import system
import ./findings { Interval }
import ./ledger { Entry, Ledger }
import ./orders

pub type OrderFolder {
  path: Path,
  read_as: Map<Text, io.Stat> = Map(),   // Each file as it was when it was last read.
  problems: Map<Text, LogLine> = Map(),  // What was last logged about each, so it's said once.
  doubts: Map<Text, Doubt> = Map(),
}

// A file that's malformed, unreadable or gone, and when it was first seen in that state.
data Doubt { stat: io.Stat?, since: Moment }

pub fn OrderFolder.new(path: Path) -> OrderFolder { OrderFolder { path } }

// A Stat can miss an edit, so every file is read again from time to time.
pub fn OrderFolder.forget_reads(edit self) { @read_as.clear() }

// Returns the entries that bring the ledger's orders up to date. A file with a problem is logged
// and changes nothing, so one bad order doesn't stop the others.
pub fn OrderFolder.news(edit self, books: Ledger, now: Moment) -> List<Entry> {
  // It only files and withdraws orders, and never one that's fixed.
  claim every entry in result {
    match entry {
      :filed(order) => not books.is_fixed(order.id, now)
      :withdrawn(id) => not books.is_fixed(id, now)
      else => false
    }
  }

  listing = io.list(@path) catch e {
    @warn("", "can't list the orders: {e}")
    return []
  }

  @problems.swap_remove("")
  var entries = List<Entry>(), present = Set<Text>()
  for file in listing {
    id = orders.id_of(file.name) else continue
    present.add(id)
    if @read_as.get(id) == file.stat { continue }
    @read_as[id] = file.stat
    if @filing(id, books, now) is some(entry) { entries.push(entry) }
  }

  @read_as.retain((id, _) => present.has(id))
  @doubts.retain((id, _) => present.has(id) or books.open.has(id))
  for id, _ in books.open {
    if present.has(id) { continue }
    if books.is_fixed(id, now) {
      if @may_be_mid_save(id, now) { continue }
      @warn(id, "order {id}: its file is gone, but it still stands, since its window has opened")
    } else {
      entries.push(:withdrawn(id))
    }
  }

  entries
}

fn OrderFolder.filing(edit self, id: Str, books: Ledger, now: Moment) -> Entry? {
  claim if result is some(entry) { entry is :filed(order) and not books.is_fixed(order.id, now) }

  order = orders.parse(id, io.read(@file_of(id))) catch e {
    if @may_be_mid_save(id, now) {
      @read_as.swap_remove(id)
      return none
    }

    match e {
      io.Error(failure) => {
        @read_as.swap_remove(id)  // A change of mode may mend this, and wouldn't show in the Stat.
        @warn(id, "order {id} can't be read: {failure}")
      }
      orders.InvalidOrder(invalid) =>
        @warn(id, "order {id} is refused: {system.unquoted_line(invalid.reason)}")
    }

    return none
  }

  @doubts.swap_remove(id)
  is_known = books.order(id) == order
  if not is_known and books.is_fixed(id, now) {
    @warn(id, "order {id}: the edit is ignored, since its window has opened")
    return none
  }

  @problems.swap_remove(id)
  if is_known { none } else { :filed(order) }
}

fn OrderFolder.file_of(self, id: Str) -> Path { "{@path}/{id}.json" }

// A save passes through states in which the file is gone, empty or cut short. So such a state is
// only believed once it has lasted a second, or a minute if the file is open for writing.
fn OrderFolder.may_be_mid_save(edit self, id: Str, now: Moment) -> Bool {
  // In this order, a writer is either still there or has left the file different.
  is_open = io.is_open_for_writing(@file_of(id)) catch _ { none }
  stat = io.stat(@file_of(id)) catch _ { none }
  edit doubt = @doubts.get_or_insert(id, Doubt { stat, since: now })
  if doubt.stat != stat { doubt = Doubt { stat, since: now } }
  lasted = Interval.between(doubt.since, now)
  lasted.latest - lasted.earliest < (if is_open == true { 1m } else { 1s })
}

fn OrderFolder.warn(edit self, id: Str, message: LogLine) {
  if @problems.get(id) == message { return }
  Log.line("workwatch: {message}")
  @problems[id] = message
}
