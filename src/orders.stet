// Work orders, and the files that they're written in.
import json { Json }
import time
import ./formats
import ./values { Value }

// A window includes the moment that it opens, and not the one that it closes.
pub data Window { opens: Moment, closes: Moment } where opens < closes

pub data Setting { file: Text, name: Text }

// Both ends are included, and an end that's none is unbounded.
pub data Range { min: json.Number?, max: json.Number? }

pub type Allowed = range(Range) | one_of(List<Value>) | removal

// One setting that an order lets its technician alter. An optional one may be left alone, unless
// another with the same `together` label is altered.
pub data Item {
  setting: Setting,
  allowed: Allowed,
  is_optional: Bool = false,
  together: Text? = none,
}

// An order's items. There may be tens of thousands, and as many changes to judge, so they're
// indexed.
pub type Items {
  pub readonly list: List<Item>,
  by_setting: Map<Setting, List<Item>>,
  files: Set<Text>,
  folders: Set<Text>,
}
  claim every item in @list {
    @by_setting.get(item.setting) is some(group) and group.has(item)
  }
  claim every setting, group in @by_setting {
    every item in group { item.setting == setting and @list.has(item) }
  }
  claim every file: Text {
    @files.has(file) == any item in @list { item.setting.file == file }
  }
  claim every folder: Text {
    @folders.has(folder) == any item in @list { is_below(item.setting.file, folder) }
  }

pub Items is StandIn {
  fn stand_in(self) -> List<Item> { copy @list }
  fn from_stand_in(take list: List<Item>) -> Items? { Items.new(list) }
}

// An order is copied for each save in its window, so the copies share their items.
pub data Order { id: Text, technician: Text, window: Window, items: Frozen<Items> }
pub Order is Json

pub fn Items.new(take list: List<Item>) -> Items {
  claim result.list == list

  files = Set.of(list.map(item => item.setting.file))
  folders = Set.of(list.flat_map(item => folders_above(item.setting.file)))
  by_setting = list.group_by(item => item.setting)
  Items { list, by_setting, files, folders }
}

pub spec fn is_below(file: Str, folder: Str) -> Bool {
  folder.size < file.size and file.starts_with(folder) and file[folder.size] == '/'
}

fn folders_above(file: Str) -> List<Text> {
  claim every folder: Text { result.has(folder) == is_below(file, folder) }

  var folders = List<Text>()
  for at, byte in file.bytes {
    if byte == '/' { folders.push(file[..at]) }
  }

  folders
}

pub fn Items.accepts(self, setting: Setting, value: Value?) -> Bool {
  claim result == any item in @list { item.setting == setting and allows(item.allowed, value) }

  @by_setting.get(setting) is some(group) and group.any(item => item.allowed.accepts(value))
}

pub fn Items.names_file(self, file: Str) -> Bool {
  claim result == any item in @list { item.setting.file == file }

  @files.has(file)
}

pub fn Items.files_where(self, test: fn(Text) -> Bool) -> List<Text> {
  claim result.is_empty() == every item in @list { not test(item.setting.file) }

  found = @files.keys().filter(file => test(file))
  prove every item in @list {
    @files.has(item.setting.file) and @files.keys().has(item.setting.file)
  }

  prove if found.first() is some(file) { test(file) and @files.has(file) }
  found
}

pub fn Items.names_file_below(self, folder: Str) -> Bool {
  claim result == any item in @list { is_below(item.setting.file, folder) }

  @folders.has(folder)
}

// README.md's table of rules. It shares nothing with the code but std's comparison of two numbers.
pub spec fn allows(rule: Allowed, value: Value?) -> Bool {
  // These are checks on the definition below, and not further rules: leave to alter a setting is
  // never leave to remove it, or to give it a value of another kind.
  claim if result { (value is none) == (rule is :removal) }
  claim if result and rule is :range(_) { value is some(:number(_)) }

  match (rule, value) {
    (:range(range), some(:number(number))) => is_in_range(number, range.min, range.max)
    (:one_of(choices), some(given)) => any choice in choices { is_same_value(choice, given) }
    (:removal, none) => true
    else => false
  }
}

spec fn is_in_range(number: json.Number, least: json.Number?, most: json.Number?) -> Bool {
  is_too_low = least is some(low) and (low.compare(number) else 1) > 0
  is_too_high = most is some(high) and (number.compare(high) else 1) > 0
  not is_too_low and not is_too_high
}

spec fn is_same_value(a: Value, b: Value) -> Bool {
  match (a, b) {
    (:number(x), :number(y)) => x.compare(y) == 0
    (:text(x), :text(y)) | (:keyword(x), :keyword(y)) => x == y
    else => false
  }
}

// `value` is none for a setting that was removed.
pub fn Allowed.accepts(self, value: Value?) -> Bool {
  claim result == allows(self, value)

  match self {
    :range(range) => value is some(:number(number)) and range.has(number)
    :one_of(choices) => value is some(given) and choices.any(choice => choice.means(given))
    :removal => value is none
  }
}

fn Range.has(self, number: json.Number) -> Bool {
  if @min is some(low) and not is_at_most(low, number) { return false }
  if @max is some(high) and not is_at_most(number, high) { return false }
  true
}

// False if an exponent is too large for the two to be compared.
fn is_at_most(a: json.Number, b: json.Number) -> Bool { a.compare(b) is some(sign) and sign <= 0 }

// An order as a planner writes it.
data OrderFile is Json {
  technician: Text,
  opens: time.Timestamp,
  closes: time.Timestamp,
  changes: List<ItemFile>,
}

data ItemFile {
  file: Text,
  setting: Text,
  min: json.Number?,
  max: json.Number?,
  one_of: List<json.Tree>?,
  remove: Bool = false,
  optional: Bool = false,
  together: Text?,
}

pub data InvalidOrder { reason: Text }

// Returns the ID of the order in a file of this name, or none if such a file isn't an order.
pub fn id_of(file_name: Str) -> Str? {
  if file_name.starts_with(".") { none } else { file_name.strip_suffix(".json") }
}

pub fn parse(id: Str, contents: [u8]) -> Order {
  claim if succeeds { result.id == id }

  // Strict, because a misspelled "max" would otherwise approve any value.
  written = json.decode_strict<OrderFile>(contents) catch e { fail InvalidOrder { reason: "{e}" } }
  order_of(id, written)
}

fn order_of(id: Str, written: OrderFile) -> Order {
  // It has the window that was written, and each of the changes.
  claim if succeeds {
    result.id == id
      and result.window.opens == written.opens.moment()
      and result.window.closes == written.closes.moment()
      and result.items.list.size == written.changes.size
      and every at, item in result.items.list { is_as_written(item, written.changes[at]) }
  }

  (opens, closes) = (written.opens.moment(), written.closes.moment())
  if closes <= opens {
    fail InvalidOrder { reason: "it has to close after it opens" }
  }

  if written.changes.is_empty() { fail InvalidOrder { reason: "it lists no changes" } }

  var items = List<Item>(), named = Set<Setting>()
  for index, change in written.changes {
    item = parse_item(change) catch e {
      fail InvalidOrder { reason: "changes[{index}]: {e.reason}" }
    }

    if named.has(item.setting) {
      fail InvalidOrder { reason: "changes[{index}]: that setting is already listed" }
    }

    named.add(item.setting)
    items.push(item)
  }

  Order {
    id,
    technician: written.technician,
    window: Window { opens, closes },
    items: Frozen.of(Items.new(items)),
  }
}

// It has the rule that the planner wrote, which was the only one, and no range is open at both
// ends.
spec fn is_as_written(item: Item, written: ItemFile) -> Bool {
  has_no_range = written.min is none and written.max is none
  has_rule = match item.allowed {
    :range(range) => range.min == written.min
      and range.max == written.max
      and not has_no_range
      and written.one_of is none
      and not written.remove
    :one_of(choices) => has_no_range
      and not written.remove
      and written.one_of is some(listed)
      and choices.size == listed.size
      and every at, choice in choices { formats.leaf_value(listed[at]) == choice }
    :removal => written.remove and has_no_range and written.one_of is none
  }

  has_rule
    and item.setting.file == written.file
    and item.setting.name == written.setting
    and item.is_optional == written.optional
    and item.together == written.together
}

fn parse_item(written: ItemFile) -> Item {
  claim if succeeds { is_as_written(result, written) }

  // Files are matched by spelling, so each has to have just one.
  if written.file.split('/').any(part => part is "" | "." | "..") {
    fail InvalidOrder { reason: "file has to be a plain path in the tree, such as line1/ahu.ini" }
  }

  Item {
    setting: Setting { file: written.file, name: written.setting },
    allowed: parse_allowed(written),
    is_optional: written.optional,
    together: written.together,
  }
}

fn parse_allowed(written: ItemFile) -> Allowed {
  has_range = written.min is not none or written.max is not none
  if [has_range, written.one_of is not none, written.remove].count(is_given => is_given) != 1 {
    fail InvalidOrder { reason: "give just one of a range (min, max), one_of and remove" }
  }

  if written.remove { return :removal }
  if written.one_of is some(choices) {
    if choices.is_empty() { fail InvalidOrder { reason: "one_of is empty" } }
    return :one_of(choices.map(choice => {
      formats.leaf_value(choice) else fail InvalidOrder { reason: "one_of takes single values" }
    }))
  }

  if written.min is some(low) and written.max is some(high) and not is_at_most(low, high) {
    fail InvalidOrder { reason: "min is above max" }
  }

  :range(Range { min: written.min, max: written.max })
}
