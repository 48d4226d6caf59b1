// Splits a JSON or INI file into named values.
//
// A name is the path to its value, as in cooling/setpoint or zones[0]/limit. No two places in a
// file get the same name, or a change to one could hide behind the other.
import json
import ./values { Value, Values }

pub type Format = json | ini

// Returns none for a file that isn't split into values.
pub fn format_of(path: Str) -> Format? {
  match (try path.cut_last('.').1).lower_ascii() {
    "json" => :json
    "ini" | "conf" | "cfg" => :ini
    else => none
  }
}

// Returns none if the file is malformed, or would take too much memory.
pub fn parse(format: Format, contents: [u8]) -> Values? {
  match format {
    :json => parse_json(contents)
    :ini => parse_ini(contents.replace("\r", "\n"))  // A lone CR ends a line too.
  } catch TooLarge(_) {
    none
  }
}

// What earlier versions made of an INI file, when a lone CR didn't end a line.
pub fn parse_ini_as_before(contents: [u8]) -> Values? {
  parse_ini(contents) catch TooLarge(_) { none }
}

// Each name repeats the keys above it, so a small file with a long key could fill the memory.
const max_name_bytes = 64 << 20

data Collected { values: Values = Map(), name_bytes: Int = 0 }
data TooLarge {}

fn Collected.add(edit self, name: Str, value: Value) {
  @name_bytes += name.size
  if @name_bytes > max_name_bytes { fail TooLarge {} }
  @values[name] = value
}

// Escapes a key as a JSON Pointer does, and `[` as well.
fn escaped(key: Str) -> Text { key.replace("~", "~0").replace("/", "~1").replace("[", "~2") }

fn name_below(parent: Str?, key: Str) -> Text {
  if parent is some(above) { "{above}/{escaped(key)}" } else { escaped(key) }
}

// Reads a JSON value that has nothing inside it. Returns none for any other.
pub fn leaf_value(tree: json.Tree) -> Value? {
  match tree {
    :null => :keyword("null")
    :bool(flag) => :keyword("{flag}")
    :number(number) => :number(number)
    :text(text) => :text(text)
    :list(items) => if items.is_empty() { :keyword("[]") } else { none }
    :object(fields) => if fields.names.is_empty() { :keyword(`{}`) } else { none }
  }
}

fn parse_json(contents: [u8]) -> Values? {
  // The first parse refuses a repeated name and deep nesting. Normalizing then gives each number
  // one spelling, since tools that rewrite JSON turn 20.0 into 20.
  _ = json.parse_with(contents, json.Options {}) catch _ { return none }
  normal = json.normalize(contents) catch _ { return none }
  if has_lone_surrogate(normal) { return none }
  tree = json.parse(normal).tree() catch _ { return none }
  if tree is not :object(_) | :list(_) { return none }

  var found = Collected {}
  add_leaves(edit found, none, tree)
  found.values
}

// A Text can't hold half of a surrogate pair, so all of them would read the same. In normalized
// JSON, theirs are the only escapes that begin with \ud.
fn has_lone_surrogate(normal: Str) -> Bool { normal.replace(`\\`, "").contains(`\ud`) }

fn add_leaves(edit found: Collected, name: Str?, tree: json.Tree) {
  if name is some(own) and leaf_value(tree) is some(value) {
    found.add(own, value)
  } else if tree is :list(items) {
    for index, item in items { add_leaves(edit found, "{name else ""}[{index}]", item) }
  } else if tree is :object(fields) {
    for index, key in fields.names {
      add_leaves(edit found, name_below(name, key), fields.values[index])
    }
  }
}

const byte_order_mark = "\u{feff}"

// Each line is read as UTF-8 if it's valid UTF-8, and otherwise as Latin-1.
fn parse_ini(contents: [u8]) -> Values? {
  // Any bytes would pass for Latin-1, but a zero shows that they're something else, such as UTF-16.
  if contents.has(0) and contents.utf8() is none { return none }

  var found = Collected {}, times_seen = Map<Text, Int>()
  var section: Text? = none
  for untrimmed in (contents.strip_prefix(byte_order_mark) else contents).split('\n') {
    line = untrimmed.trim()
    if line.is_empty() or is_comment(line) { continue }
    if line.strip_prefix("[") is some(header) {
      (title, some(rest)) = header.cut(']') else return none
      if not rest.is_empty() and not is_comment(rest.trim()) { return none }
      section = escaped(decoded(title.trim(), title.utf8() is not none))
      continue
    }

    (key, some(value)) = line.cut('=') else return none
    if key.is_empty() { return none }

    // A comment has no say in its line's encoding, or adding one could rename the setting.
    literal = ini_literal(value.trim())
    uncommented = if literal is none { line } else { key }
    is_utf8 = uncommented.utf8() is not none

    // Controllers differ on which of two lines with the same key wins, so both are followed.
    name = name_below(section, decoded(key.trim(), is_utf8))
    earlier = times_seen.get(name) else 0
    times_seen[name] = earlier + 1
    found.add(
      if earlier == 0 { name } else { "{name}[{earlier}]" },
      literal else :text(decoded(value.trim(), is_utf8)),
    )
  }

  found.values
}

fn decoded(part: [u8], is_utf8: Bool) -> Text {
  if is_utf8 and part.utf8() is some(text) { text } else { Text.from_latin1(part) }
}

fn is_comment(text: [u8]) -> Bool { text.starts_with(";") or text.starts_with("#") }

// Reads a number, true or false, which a comment can follow. A number keeps its spelling, since
// 1.10 may be a version. Anything else is a text, and what looks like a comment may be part of it.
fn ini_literal(value: [u8]) -> Value? {
  word = try (try value.words().first()).utf8()
  rest = value[word.size..].trim()
  if not rest.is_empty() and not is_comment(rest) { return none }
  if json.Number.of(word) is some(number) { return :number(number) }
  if word is "true" | "false" { :keyword(word) } else { none }
}
