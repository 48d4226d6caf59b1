// The values of settings, and what a save changed among them.
import json { Json }

// A keyword is true, false, null, [] or {}.
pub type Value = number(json.Number) | text(Text) | keyword(Text)
pub Value is Json

// The settings of one file, by name.
pub type Values = Map<Text, Value>

// `before` is none for a setting that was added, and `after` for one that was removed.
pub data Difference { name: Text, before: Value?, after: Value? }

pub fn Value.shown(self) -> Text {
  match self {
    :number(number) => number.source
    :text(text) => json.quote(text)
    :keyword(word) => word
  }
}

// Compares numbers by their exact value, so 20 is 20.0. A number is never the same as a text.
pub fn Value.means(self, other: Value) -> Bool {
  if self is :number(a) and other is :number(b) { a.compare(b) == 0 } else { self == other }
}

pub fn differences(before: Values, after: Values) -> List<Difference> {
  // Each difference is real.
  claim every found in result {
    found.before == before.get(found.name)
      and found.after == after.get(found.name)
      and found.before != found.after
  }

  // None is missed.
  claim every name: Text {
    if before.get(name) != after.get(name) {
      any found in result { found.name == name }
    }
  }

  var found = List<Difference>()
  for name, value in after {
    invariant every done, _ in after {
      _rest.has(done) or before.get(done) == after.get(done) or found.any(each => each.name == done)
    }

    if before.get(name) != value {
      found.push(Difference { name, before: before.get(name), after: value })
    }
  }

  for name, value in before {
    invariant every done: Text {
      before.get(done) == after.get(done)
        or (_rest.has(done) and not after.has(done))
        or found.any(each => each.name == done)
    }

    if not after.has(name) { found.push(Difference { name, before: value, after: none }) }
  }

  found
}
