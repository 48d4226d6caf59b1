// Which changes a command line signs off.
import big { Nat }
import ./findings { Finding }
import ./signoffs { SignOffs }

pub type Selection =
  | single(Int)
  | range(first: Int, last: Int)
  | too_large(digits: Text)  // It's well formed, but no record could have such a number.

pub Selection is Shown {
  fn text(self) -> Text {
    match self {
      :single(number) => "{number}"
      :range(first, last) => "{first}-{last}"
      :too_large(digits) => digits
    }
  }
}

pub Selection is FromText {
  misfit = "must be a number, or a forward range such as 4-9"
  fn read(text: Str) -> Selection? { parse(text) }
}

// Reads a number, or a range such as 4-9. Returns none if it's malformed or backward.
fn parse(text: Str) -> Selection? {
  (from, after_dash) = text.cut('-')
  to = after_dash else from
  if (try parse_number(from)).compare(try parse_number(to)) > 0 { return none }
  (some(first), some(last)) = (from.to_int(), to.to_int()) else return :too_large(to)
  if after_dash is none { :single(first) } else { :range(first, last) }
}

fn parse_number(digits: Str) -> Nat? { Nat.parse_decimal(digits, max_digits: digits.size) }

pub type Unsignable = not_on_record(digits: Text) | covered(number: Int) | nothing_left

pub fn Unsignable.message(self) -> Text {
  match self {
    :not_on_record(digits) => "no change {digits} is on record"
    :covered(number) => "change {number} is covered by an order"
    :nothing_left => "nothing to sign off: those changes are covered or already signed off"
  }
}

spec fn Selection.is_valid(self, found: [Finding]) -> Bool {
  match self {
    :single(number) => 1 <= number <= found.size and found[number - 1].covered_by.is_empty()
    :range(first, last) => 1 <= first <= found.size and 1 <= last <= found.size
    :too_large(_) => false
  }
}

spec fn Selection.picks(self, number: Int, found: [Finding], signed: SignOffs) -> Bool {
  1 <= number <= found.size and found[number - 1].covered_by.is_empty() and match self {
    :single(named) => number == named
    :range(first, last) => first <= number <= last and signed.history(number).is_empty()
    :too_large(_) => false
  }
}

// Returns the numbers to sign off, in order.
pub fn choose(selections: [Selection], found: [Finding], signed: SignOffs) -> List<Int> {
  claim succeeds
    == ((every selection in selections { selection.is_valid(found) })
      and any selection in selections {
        any number: Int { selection.picks(number, found, signed) }
      })

  claim if succeeds {
    every number: Int {
      result.has(number) == any selection in selections { selection.picks(number, found, signed) }
    }
  }

  // Nobody overrules an earlier decision without naming that very change.
  claim if succeeds {
    every number in result {
      signed.decision(number) is none or selections.has(:single(number))
    }
  }

  var chosen = Set<Int>()
  for done, selection in selections {
    invariant every earlier in selections[..done] { earlier.is_valid(found) }
    invariant every number: Int {
      chosen.has(number)
        == any earlier in selections[..done] { earlier.picks(number, found, signed) }
    }

    chosen.extend(selection.numbers(found, signed))
  }

  if chosen.is_empty() { fail Unsignable.nothing_left }
  chosen.keys().sorted()
}

fn Selection.numbers(self, found: [Finding], signed: SignOffs) -> List<Int> {
  claim succeeds == @is_valid(found)
  claim if succeeds {
    every number: Int { result.has(number) == @picks(number, found, signed) }
  }

  match self {
    :single(number) => {
      check_on_record(number, found)
      if found[number - 1].standing() == :covered { fail Unsignable.covered(number) }
      [number]
    }
    :range(first, last) => {
      check_on_record(first, found)
      check_on_record(last, found)
      var numbers = List<Int>()
      for number in first..last + 1 {
        if found[number - 1].standing() != :covered and signed.decision(number) is none {
          numbers.push(number)
        }
      }

      numbers
    }
    :too_large(digits) => fail Unsignable.not_on_record(digits)
  }
}

fn check_on_record(number: Int, found: [Finding]) {
  if not (1 <= number <= found.size) { fail Unsignable.not_on_record("{number}") }
}
