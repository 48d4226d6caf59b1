fn order_text(changes: Str) -> Text {
  `{"technician": "Ann", "opens": "2027-03-01T08:00:00+01:00", "closes": "2027-03-01T09:00:00Z",`
    + `"changes": [`
    + changes
    + "]}"
}

fn item_text(rule: Str) -> Text { `{"file": "a.ini", "setting": "x"` + rule + "}" }

fn refusal(text: Str) -> Text {
  _ = parse("WO-1", text) catch e { return e.reason }
  "accepted"
}

// `value` is JSON, or empty for a removal.
fn accepts(rule: Str, value: Str) -> Bool {
  given = if value == "" { none } else { formats.leaf_value(json.parse(value).tree()) }
  parse("WO-1", order_text(item_text(", {rule}"))).items.list[0].allowed.accepts(given)
}

test "an order's times can be in any zone" {
  order = parse("WO-1", order_text(item_text(`, "remove": true`)))
  expect order.window.closes - order.window.opens == 2h
}

test "a range includes its ends, and compares exactly" {
  range = `"min": -1.5, "max": 22`
  expect accepts(range, each("-1.5", "-0", "22.0", "2.2e1"))
  expect not accepts(range, each("-1.51", "22.0000000000000000001", `"20"`, "null", ""))
  expect not accepts(range, "1e9999999999999999999")
}

// A count of tenths, in one of the ways to write it.
type Spelling = decimal | padded | scaled | scaled_down
data Tenths { count: i8, spelling: Spelling }

fn Tenths.text(self) -> Text {
  size = Int(@count).abs()
  sign = if @count < 0 { "-" } else { "" }
  match @spelling {
    :decimal => "{sign}{size / 10}.{size % 10}"
    :padded => "{sign}{size / 10}.{size % 10}000"
    :scaled => "{sign}{size}e-1"
    :scaled_down => "{sign}0.{size.zero_pad(3)}E+2"
  }
}

test "a rule goes by a number's value, however it's spelled" (a: Tenths, b: Tenths, value: Tenths) {
  (low, high) = if a.count <= b.count { (a, b) } else { (b, a) }
  for tried in [value, Tenths { ..value, count: a.count }, Tenths { ..value, count: b.count }] {
    expect accepts("\"min\": {low.text()}, \"max\": {high.text()}", tried.text())
      == (low.count <= tried.count <= high.count)
    expect accepts("\"min\": {a.text()}", tried.text()) == (tried.count >= a.count)
    expect accepts("\"max\": {a.text()}", tried.text()) == (tried.count <= a.count)
    expect accepts("\"one_of\": [{a.text()}, {b.text()}]", tried.text())
      == (tried.count == a.count or tried.count == b.count)
  }
}

expect accepts(`"min": 5`, "1e400") and not accepts(`"min": 5`, "4")
expect accepts(`"max": 5`, "-1e400") and not accepts(`"max": 5`, "6")
expect accepts(`"one_of": ["auto", 3, true]`, each(`"auto"`, "3.0", "true"))
expect not accepts(`"one_of": ["auto", 3, true]`, each(`"Auto"`, `"3"`, `"true"`, ""))
expect accepts(`"remove": true`, "") and not accepts(`"remove": true`, "null")

test "a mistake in an order is refused, with its place" {
  one_rule = "changes[0]: give just one of a range (min, max), one_of and remove"
  expect refusal(order_text(item_text(each("", `, "min": 1, "remove": true`)))) == one_rule
  expect refusal(order_text(item_text(`, "min": 2, "max": 1`))) == "changes[0]: min is above max"
  expect refusal(order_text(item_text(`, "one_of": []`))) == "changes[0]: one_of is empty"
  expect refusal(order_text(item_text(`, "one_of": [[1]]`)))
    == "changes[0]: one_of takes single values"
  expect refusal(order_text(item_text(`, "min": 1, "mx": 2`))).contains("mx")
  expect refusal(order_text("")) == "it lists no changes"

  item = item_text(`, "min": 1`)
  expect refusal(order_text("{item}, {item}")) == "changes[1]: that setting is already listed"
  expect refusal(order_text(item).replace("T09", "T07")) == "it has to close after it opens"
  expect refusal(order_text(item.replace("a.ini", each("./a.ini", "/a.ini", "b/../a.ini", ""))))
    .contains("plain path")
}

expect id_of("WO-1.json") == "WO-1" and id_of(each(".WO-1.json", "WO-1.json~", ".json")) is none
