// Decides which work orders cover a change.
import json { Json }
import ./orders { Order, Setting, Window }
import ./values { Value }

// Something happened at one moment from `earliest` to `latest`, both included.
pub data Interval { earliest: Moment, latest: Moment } where earliest <= latest

pub data Change { setting: Setting, before: Value?, after: Value?, when: Interval }

// A change, and the IDs of the orders that bear on it. It may cross the edges of thousands, and be
// copied for each one's verdict, so the copies share that list.
pub data Finding {
  change: Change,
  covered_by: List<Text>,        // Its setting, value and time fit these.
  maybe_covered_by: List<Text>,  // Its setting and value fit these, and its time may.
  crosses: Frozen<List<Text>>,   // It may have been inside or outside the windows of these.
}

pub Finding is Json

pub type Standing = covered | uncertain | unapproved

// The two moments can come in either order, since the clock may be set back between them.
pub fn Interval.between(a: Moment, b: Moment) -> Interval {
  Interval { earliest: min(a, b), latest: max(a, b) }
}

pub fn Interval.is_inside(self, window: Window) -> Bool {
  window.opens <= @earliest and @latest < window.closes
}

pub fn Interval.overlaps(self, window: Window) -> Bool {
  window.opens <= @latest and @earliest < window.closes
}

pub fn Interval.crosses_edge(self, window: Window) -> Bool {
  claim result == (@earliest < window.opens <= @latest or @earliest < window.closes <= @latest)

  @overlaps(window) and not @is_inside(window)
}

fn fits_but_for_time(order: Order, change: Change) -> Bool {
  order.items.accepts(change.setting, change.after)
}

// Whether the order would approve the change, if we knew that it was made at `moment`.
pub spec fn approves_at(order: Order, change: Change, moment: Moment) -> Bool {
  order.window.opens <= moment < order.window.closes and any item in order.items.list {
    item.setting == change.setting and orders.allows(item.allowed, change.after)
  }
}

pub fn judge(change: Change, on_file: [Order]) -> Finding {
  claim result.change == change

  // Exactly those orders cover it that its setting, its value and all of its interval fit.
  claim every id: Text {
    result.covered_by.has(id) == any order in on_file {
      order.id == id
        and approves_at(order, change, change.when.earliest)
        and approves_at(order, change, change.when.latest)
    }
  }

  // Those may cover it that would approve it at some moment of its interval, but not at all of
  // them.
  claim every id: Text {
    result.maybe_covered_by.has(id) == any order in on_file {
      order.id == id
        and change.when.crosses_edge(order.window)
        and approves_at(order, change, order.window.opens)
    }
  }

  // It's marked for exactly those windows that have an edge in its interval.
  claim every id: Text {
    result.crosses.has(id)
      == any order in on_file { order.id == id and change.when.crosses_edge(order.window) }
  }

  // Whenever the change was really made, it isn't passed if nobody approved it, and it isn't called
  // unapproved if somebody did.
  claim every moment: Moment {
    if change.when.earliest <= moment <= change.when.latest {
      if any order in on_file { approves_at(order, change, moment) } {
        result.standing() != :unapproved
      } else {
        result.standing() != :covered
      }
    }
  }

  when = change.when
  Finding {
    change,
    covered_by: ids_where(on_file, order => {
      when.is_inside(order.window) and fits_but_for_time(order, change)
    }),
    maybe_covered_by: ids_where(on_file, order => {
      when.crosses_edge(order.window) and fits_but_for_time(order, change)
    }),
    crosses: Frozen.of(ids_where(on_file, order => when.crosses_edge(order.window))),
  }
}

fn ids_where(on_file: [Order], test: fn(Order) -> Bool) -> List<Text> {
  on_file.filter_map(order => if test(order) { order.id } else { none })
}

pub fn Finding.standing(self) -> Standing {
  if not @covered_by.is_empty() { return :covered }
  if @maybe_covered_by.is_empty() { :unapproved } else { :uncertain }
}
