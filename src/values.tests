fn number(text: Str) -> Value { :number(json.Number.of(text) else panic("not a number")) }

test "a save is split into changed, added and removed values" {
  before: Values = Map.of_pairs([("a", number("1")), ("b", number("2")), ("c", number("3"))])
  after: Values = Map.of_pairs([("b", number("2")), ("a", number("5")), ("d", Value.text("on"))])
  expect differences(before, after) == [
    Difference { name: "a", before: number("1"), after: number("5") },
    Difference { name: "d", before: none, after: :text("on") },
    Difference { name: "c", before: number("3"), after: none },
  ]
}

expect number("20").means(number("2.00e1"))
expect not number("20").means(number("20.000000000000000000001"))
expect not number("20").means(:text("20"))
expect Value.text("a\n\"b").shown() == `"a\n\"b"`
