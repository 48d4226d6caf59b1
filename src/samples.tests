// Short ways to write orders and changes in tests. Times are minutes since 1970.
import json
import ./findings { Change, Finding, Interval }
import ./orders { Item, Items, Order, Range, Setting, Window }
import ./signoffs { Batch, Decision, SignOff, SignedChange }
import ./values { Value }

pub fn minute(count: Int) -> Moment { Moment.from_seconds(count * 60) }
pub fn during(from: Int, to: Int) -> Interval { Interval.between(minute(from), minute(to)) }
pub fn at(count: Int) -> Interval { during(count, count) }
pub fn number(value: Int) -> Value { :number(json.Number.from_int(value)) }

// `place` is a file and a name, as in "a.ini x".
pub fn setting(place: Str) -> Setting {
  (file, some(name)) = place.cut(' ') else panic("a place has a file and a name")
  Setting { file, name }
}

pub fn item(place: Str, low: Int, high: Int) -> Item {
  range = Range { min: json.Number.from_int(low), max: json.Number.from_int(high) }
  Item { setting: setting(place), allowed: :range(range) }
}

pub fn order(id: Str, opens: Int, closes: Int, items: [Item]) -> Order {
  window = Window { opens: minute(opens), closes: minute(closes) }
  Order { id, technician: "Ann", window, items: Frozen.of(Items.new(copy items)) }
}

pub fn change(place: Str, before: Int, after: Int, when: Interval) -> Change {
  Change { setting: setting(place), before: number(before), after: number(after), when }
}

pub fn batch(decision: Decision, numbers: [Int], found: [Finding], when: Int = 0) -> Batch {
  Batch {
    sign_off: SignOff { decision, by: "lead", reason: "seen", at: minute(when) },
    changes: numbers.map(each => SignedChange { number: each, change: found[each - 1].change }),
  }
}

// The text as a Windows tool would save it.
pub fn latin1(text: Str) -> List<u8> { text.char_list().map(char => u8(Int(char))) }
