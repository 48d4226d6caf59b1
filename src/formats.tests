import ./samples { latin1, number }

fn listed(format: Format, contents: [u8]) -> Text {
  found = parse(format, contents) else return "malformed"
  found.map((name, value) => "{name}={value.shown()}").join(" ")
}

expect format_of("line1/AHU.JSON") == :json and format_of("a.conf") == :ini
expect format_of("json") is none and format_of("a.ini/firmware") is none

test "JSON is split into its leaves" {
  expect listed(:json, `{"pid": {"kp": 1.50, "on": true}, "zones": [{"limit": 2e1}, "x", null]}`)
    == `pid/kp=1.5 pid/on=true zones[0]/limit=20 zones[1]="x" zones[2]=null`
  expect listed(:json, `{"a": [], "b": {}}`) == `a=[] b={}`
  expect listed(:json, `{}`) == "" and listed(:json, "[7]") == "[0]=7"
  expect listed(:json, `{"big": 9007199254740993}`) == "big=9007199254740993"
}

test "keys that look like paths don't hide each other" {
  expect listed(:json, `{"a": {"b": 1}, "a/b": 2, "a~1b": 3, "c": [4], "c[0]": 5, "": {"a": 6}}`)
    == "/a=6 a/b=1 a~1b=2 a~01b=3 c[0]=4 c~20]=5"
  expect listed(:ini, "a/b = 1\n[a]\nb = 2\nb = 3\nb[1] = 4") == "a~1b=1 a/b=2 a/b[1]=3 a/b~21]=4"
}

test "JSON that's broken, ambiguous or too deep is malformed" {
  deep = "[".repeat(5000) + "]".repeat(5000)
  expect listed(:json, each("", "5", `{"a": 1`, `{"a": 1, "a": 2}`, deep)) == "malformed"
}

test "a change to half of a surrogate pair isn't hidden" {
  first = parse(:json, `{"unit": "\udcb0C"}`)
  expect first is none or first != parse(:json, `{"unit": "\udcb5C"}`)
}

// A piece of a JSON string, and the UTF-16 that it stands for.
table Piece   | written: Str | units: Str {
  high        | `\ud83d`     | "d83d "
  low         | `\uDE00`     | "de00 "
  other_low   | `\udcb0`     | "dcb0 "
  pair        | "\u{1f600}"  | "d83d de00 "
  replacement | `\ufffd`     | "fffd "
  backslash   | `\\`         | "005c "
  lookalike   | "udcb0"      | "0075 0064 0063 0062 0030 "
}

type Pieces = List<Piece> where it.size <= 3

fn json_with(pieces: Pieces, is_key: Bool) -> Values? {
  text = pieces.map(piece => piece.written).join("")
  parse(:json, if is_key { "\{\"{text}\": 1}" } else { "\{\"a\": \"{text}\"}" })
}

fn units_of(pieces: Pieces) -> Text { pieces.map(piece => piece.units).join("") }

test "JSON files that are split have the same values only if their texts mean the same" (
  a: Pieces,
  b: Pieces,
  is_key: Bool,
) {
  if json_with(a, is_key) is some(found) {
    expect (json_with(b, is_key) == found) == (units_of(a) == units_of(b))
  } else {
    unpaired = units_of(a).replace("d83d de00 ", "pair ").replace("d83d dcb0 ", "pair ")
    expect unpaired.words().any(unit => unit.starts_with("d"))
  }
}

test "INI has sections, comments and values of each kind" {
  text = "# top\r\nid=A 7\r\n\r\n[ cooling ] ; note\nsetpoint = 21.50 ; deg C\non = true\nnote ="
  expect listed(:ini, text) == `id="A 7" cooling/setpoint=21.50 cooling/on=true cooling/note=""`
  expect listed(:ini, "a = 010\nb = 5 V\nc = x ; y\nd = 5;6") == `a="010" b="5 V" c="x ; y" d="5;6"`
}

test "a lone CR ends a line, and so ends its comment" {
  ending = each("\r", "\r\n", "\r\r\n")
  expect listed(:ini, "; site 4\r[cooling] ; a\rsetpoint = 20 ; b\runit = C\ralarm = 30{ending}")
    == `cooling/setpoint=20 cooling/unit="C" cooling/alarm=30`

  // Such a file is followed whole, so even a line that isn't understood isn't hidden.
  expect listed(:ini, "; site 4\rsetpoint: 20{ending}") == "malformed"
}

test "an INI line that isn't understood makes the file malformed" {
  expect listed(:ini, each("a = 1\nbypass", "[a", "[a] b = 1", "= 1")) == "malformed"
  expect listed(:ini, latin1("a = 1\nKühlung")) == "malformed"
}

test "an INI line is Latin-1 unless it's valid UTF-8, apart from its comment" {
  expect listed(:ini, ['a', '=', 0xff]) == `a="ÿ"`
  expect listed(:ini, concat(["a = °C\n", latin1("b = °C")])) == `a="°C" b="°C"`
  expect listed(:ini, concat(["ü = ", latin1("°C")])) == `Ã¼="°C"`
  expect listed(:ini, concat([latin1("ü = "), "°C"])) == `ü="Â°C"`
  expect listed(:ini, concat(["[ü] ", latin1("; °C\n"), "ä = 1 ", latin1("; °C")])) == "ü/ä=1"
  expect listed(:ini, concat(["\u{feff}", latin1("; °C\na = 1")])) == "a=1"
  expect listed(:ini, latin1("a = auto ; °C\nb = 5;°C")) == `a="auto ; °C" b="5;°C"`
}

test "a file that isn't UTF-8 isn't split if it has a zero byte, or is JSON" {
  expect listed(:ini, latin1("; °C\n; \u{0}\na = 1")) == "malformed"
  expect listed(:ini, "; °C\n; \u{0}\na = 1") == "a=1"
  expect listed(:json, latin1(`{"unit": "°C"}`)) == "malformed"
}

test "a long key above many values can't fill the memory" {
  key = "k".repeat(1 << 20)
  expect parse(:json, `{"` + key + `": [` + "0,".repeat(100_000) + "0]}") is none
  expect parse(:ini, "[{key}]\n" + "a = 0\n".repeat(100_000)) is none
}

test "no input makes a parser panic" (format: Format, contents: List<u8>) {
  _ = parse(format, contents)
}

// A word is ASCII, or has one other character that both encodings can write.
type Accent = u8 where it >= 0x80
data Word { accent: Accent? }

fn Word.text(self) -> Text {
  if @accent is some(code) { "a{Char(code)}z" } else { "az" }
}

// A comment can hold any bytes up to its line's end, so it needn't be in the line's encoding.
data Comment { is_hash: Bool, contents: List<u8> }

fn Comment.written(self) -> List<u8> {
  text = @contents.filter(byte => byte is not 0 | '\n' | '\r')
  concat([if @is_hash { " #" } else { " ;" }, text])
}

type Content =
  | blank(comment: Comment?)
  | section(title: Word, comment: Comment?)
  | number(key: Word, value: u8, comment: Comment?)
  | flag(key: Word, value: Bool, comment: Comment?)
  | text(key: Word, value: Word)

table Ending | written: Str {
  lf         | "\n"
  cr_lf      | "\r\n"
  cr         | "\r"
}

data Line { content: Content, is_latin1: Bool, ending: Ending }

test "an INI file has the settings that were written, whatever its encodings, comments and line ends" (
  has_byte_order_mark: Bool,
  lines: List<Line>,
) {
  var contents = List<u8>(), written = Values(), prefix = ""
  if has_byte_order_mark { contents.extend("\u{feff}") }
  for index, line in lines {
    (text, comment): (Text, Comment?) = match line.content {
      :blank(after) => ("", after)
      :section(title, after) => {
        prefix = "{title.text()}/"
        ("[{title.text()}]", after)
      }
      :number(key, value, after) => {
        written["{prefix}{key.text()}{index}"] = number(value)
        ("{key.text()}{index} = {value}", after)
      }
      :flag(key, value, after) => {
        written["{prefix}{key.text()}{index}"] = :keyword("{value}")
        ("{key.text()}{index}={value}", after)
      }
      :text(key, value) => {
        written["{prefix}{key.text()}{index}"] = :text(value.text())
        ("{key.text()}{index} = {value.text()}", none)
      }
    }

    if line.is_latin1 { contents.extend(latin1(text)) } else { contents.extend(text) }
    if comment is some(given) { contents.extend(given.written()) }
    contents.extend(line.ending.written)
  }

  expect parse(:ini, contents) == written
}
