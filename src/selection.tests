import ./findings
import ./samples { at, batch, change, item, order }

test parse {
  "4"                                         => :single(4)
  "007"                                       => :single(7)
  "4-9"                                       => :range(4, 9)
  "9-10"                                      => :range(9, 10)
  "2-2"                                       => :range(2, 2)
  "1-99999999999999999999"                    => :too_large("99999999999999999999")
  "99999999999999999999-99999999999999999998" => none
  "5-3"                                       => none
}

expect parse(each("", "x", "-", "-1", "+1", "1-", "1-2-3", "1--2", " 1", "1_0", "1.0", "#1"))
  is none

// Of four changes, the second is covered and the fourth is signed off.
fn chosen(words: Str) -> List<Int> {
  job = order("A", 10, 20, [item("a.ini x", 2, 2)])
  found = List.filled_by(4, n => findings.judge(change("a.ini x", n, n + 1, at(11)), [job]))
  var signed = SignOffs.new()
  signed.add(batch(:rejected, [4], found))
  choose(words.words().map(word => parse(word) else panic("it's well formed")), found, signed)
}

test chosen {
  "1-4"         => [1, 3]
  "4 1-4"       => [1, 3, 4]
  "3 3 2-3 4-4" => [3]
}

expect chosen("1 2") fails :covered(2)
expect chosen(each("2-2", "4-4")) fails :nothing_left

expect chosen(
  each("0", "0-1", "1 5", "1-5", "1-9223372036854775807", "9223372036854775808")
) fails :not_on_record(_)
