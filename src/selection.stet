// Which changes a command line signs off.
import big { Nat }
import ./findings { Finding }
import ./signoffs { SignOffs }

pub type Selection =
  | single(Int)
  | range(first: Int, last: Int)
  | too_large(digits: Text)  // It's well formed, but no record could have such a number.

pub Selection is Shown {
  fn text(self) -> Text {
    match self {
      :single(number) => "{number}"
      :range(first, last) => "{first}-{last}"
      :too_large(digits) => digits
    }
  }
}

pub Selection is FromText {
  misfit = "must be a number, or a forward range such as 4-9"
  fn read(text: Str) -> Selection? { parse(text) }
}

// Reads a number, or a range such as 4-9. Returns none if it's malformed or backward.
fn parse(text: Str) -> Selection? {
  (from, after_dash) = text.cut('-')
  to = after_dash else from
  if (try parse_number(from)).compare(try parse_number(to)) > 0 { return none }
  (some(first), some(last)) = (from.to_int(), to.to_int()) else return :too_large(to)
  if after_dash is none { :single(first) } else { :range(first, last) }
}

fn parse_number(digits: Str) -> Nat? { Nat.parse_decimal(digits, max_digits: digits.size) }

pub type Unsignable = not_on_record(digits: Text) | covered(number: Int) | nothing_left

pub fn Unsignable.message(self) -> Text {
  match self {
    :not_on_record(digits) => "no change {digits} is on record"
    :covered(number) => "change {number} is covered by an order"
    :nothing_left => "nothing to sign off: those changes are covered or already signed off"
  }
}

// Returns the numbers to sign off, in order.
pub fn choose(selections: [Selection], found: [Finding], signed: SignOffs) -> List<Int> {
  var chosen = Set<Int>()
  for selection in selections { chosen.extend(selection.numbers(found, signed)) }
  if chosen.is_empty() { fail Unsignable.nothing_left }
  chosen.keys().sorted()
}

fn Selection.numbers(self, found: [Finding], signed: SignOffs) -> List<Int> {
  match self {
    :single(number) => {
      check_on_record(number, found)
      if found[number - 1].standing() == :covered { fail Unsignable.covered(number) }
      [number]
    }
    :range(first, last) => {
      check_on_record(first, found)
      check_on_record(last, found)
      var numbers = List<Int>()
      for number in first..last + 1 {
        if found[number - 1].standing() != :covered and signed.decision(number) is none {
          numbers.push(number)
        }
      }

      numbers
    }
    :too_large(digits) => fail Unsignable.not_on_record(digits)
  }
}

fn check_on_record(number: Int, found: [Finding]) {
  if not (1 <= number <= found.size) { fail Unsignable.not_on_record("{number}") }
}
