// Puts the ledger into words.
import json
import printf
import time
import ./findings { Finding, Interval }
import ./ledger { BlindSpot, Entry, Ledger }
import ./orders { Order, Setting }
import ./signoffs { Decision, Outstanding, SignOffs }
import ./values { Value }
import ./verdicts { Outcome, Progress }

// The watcher sees nothing while it prints, so that mustn't grow with the square of the orders.
const most_edges_named = 5
const most_elsewhere_at_close = 100

// A change that no order covers.
data Exception { number: Int, finding: read Finding, put_back: Interval? = none }

// Prints what the watcher has to say once it has recorded these entries.
pub fn announce(books: Ledger, entries: [Entry], print: fn(Str)) {
  first_opening = entries
    .filter_map(entry => if entry is :closed(closing) { closing.order.window.opens } else { none })
    .min()
  skipped = if first_opening is some(opens) { books.count_before(opens) } else { books.found.size }
  exceptions = exceptions_in(books.found, skipped)
  for entry in entries {
    for line in announcement(books, entry, exceptions) { print(line) }
  }
}

fn announcement(books: Ledger, entry: Entry, exceptions: [Exception]) -> List<Text> {
  match entry {
    :baseline(baseline) => {
      count = baseline.files.values().sum(found => found.size).with_noun("value", "values")
      ["baseline at {moment_text(baseline.at)}: {count}"]
    }
    :filed(order) => ["{heading(order)}: filed"]
    :withdrawn(id) => ["{word(id)}: withdrawn"]
    :change(finding) => [finding_text(finding)]
    :gap(interval) => [gap_text(interval)]
    :ignoring(run) => run.patterns.map(pattern => "ignoring {value_text(:text(pattern))}")
    :closed(closing) =>
      order_lines(books, SignOffs.new(), closing.order, exceptions, most_elsewhere_at_close)
    :opened(_)
      | :missed(_)
      | :split(_)
      | :reads_latin1(_)
      | :reads_cr(_)
      | :unread(_)
      | :skips_large(_) => []
  }
}

// Returns none if there's no such order.
pub fn of_order(books: Ledger, signed: SignOffs, id: Str) -> List<Text>? {
  order_lines(books, signed, try books.order(id), exceptions_in(books.found))
}

// Each order lists all of its window's changes, so the whole may be too long to hold in memory.
pub fn of_everything(books: Ledger, signed: SignOffs, print: fn(Str)) {
  exceptions = exceptions_in(books.found)
  all = books.closed.map((_, closing) => closing.order) + books.open.values()
  for order in all.sorted_by(each => (each.window.opens, each.id)) {
    for line in order_lines(books, signed, order, exceptions) { print(line) }
  }

  print("Changes that no order covers: {exceptions.size}")
  for exception in exceptions {
    print("  {exception_text(exception)}")
    for line in sign_off_lines(signed, exception.number) { print(line) }
  }
}

pub fn of_outstanding(books: Ledger, signed: SignOffs, left: [Outstanding]) -> List<Text> {
  exceptions = Map.of(exceptions_in(books.found), exception => (exception.number, exception))
  var lines: List<Text> = ["Outstanding: {left.size}"]
  for change in left {
    note = if change.is_in_force { "; in force" } else { "" }
    lines.push("  #{change.number} {exception_text(exceptions[change.number])}{note}")
    lines.append(sign_off_lines(signed, change.number))
  }

  lines
}

pub fn signed_line(decision: Decision, count: Size) -> Text {
  changes = if count == 1 { "1 change" } else { "{count} changes" }
  match decision {
    :accepted => "Accepted {changes}"
    :rejected => "Rejected {changes}"
  }
}

pub fn checked_line(checked_until: Moment) -> Text { "Checked until {moment_text(checked_until)}" }

// Leaves out the first `skipped` changes.
fn exceptions_in(found: [Finding], skipped: Size = 0) -> List<Exception> {
  require skipped <= found.size

  // Every change that isn't covered is listed, whatever came after it.
  claim result.size == found[skipped..].count(finding => finding.covered_by.is_empty())

  var exceptions = List<Exception>()
  var awaiting = Map<(Setting, Text), List<Size>>()  // by the value that would put them back
  for at, finding in found[skipped..] {
    change = finding.change
    for index in awaiting.swap_remove((change.setting, value_text(change.after))) else [] {
      exceptions[index].put_back = change.when
    }

    if finding.standing() != :covered {
      awaiting.get_or_insert((change.setting, value_text(change.before)), []).push(exceptions.size)
      exceptions.push(Exception { number: skipped + at + 1, finding })
    }
  }

  exceptions
}

fn order_lines(
  books: Ledger,
  signed: SignOffs,
  order: Order,
  exceptions: [Exception],
  most_elsewhere: Size = Size.largest(),
) -> List<Text> {
  outcome = books.closed.get(order.id)?.outcome else books.outcome_so_far(order)
  status = if books.closed.has(order.id) { verdict_text(outcome) } else { "not closed yet" }
  var lines: List<Text> = ["{heading(order)}: {status}"]
  for index, item in order.items.list {
    together = if item.together is some(label) { ", together: {word(label)}" } else { "" }
    note = if item.is_optional { " (optional{together})" } else { "" }
    lines.push("  {progress_text(outcome.progress[index])}: {setting_text(item.setting)}{note}")
  }

  skipped = books.count_before(order.window.opens)
  var elsewhere = 0
  for exception in exceptions[exceptions.partition_point(each => each.number <= skipped)..] {
    if not exception.finding.change.when.overlaps(order.window) { continue }
    is_elsewhere = not verdicts.names_file_of(order, exception.finding)
    if is_elsewhere {
      elsewhere += 1
      if elsewhere > most_elsewhere { continue }
    }

    place = if is_elsewhere { "elsewhere, " } else { "" }
    lines.push("  {place}{exception_text(exception)}")
    lines.append(sign_off_lines(signed, exception.number))
  }

  if elsewhere > most_elsewhere {
    lines.push("  and {elsewhere - most_elsewhere} more elsewhere")
  }

  if books.started is some(started) and order.window.opens < started {
    lines.push("  not watched before {moment_text(started)}")
  }

  for gap in books.gaps {
    if gap.overlaps(order.window) { lines.push("  {gap_text(gap)}") }
  }

  if outcome.is_uncertain {
    for spot in books.blind_spots_of(order) { lines.push("  {blind_spot_text(spot)}") }
  }

  lines
}

fn sign_off_lines(signed: SignOffs, number: Int) -> List<Text> {
  signed.history(number).map(sign_off => {
    "    #{number} {sign_off.decision.name} by {word(sign_off.by)} at {moment_text(sign_off.at)}: "
      + value_text(:text(sign_off.reason))
  })
}

fn heading(order: Order) -> Text {
  window = "{moment_text(order.window.opens)} to {moment_text(order.window.closes)}"
  "{word(order.id)} ({printf.replace_control_chars(order.technician)}), {window}"
}

fn verdict_text(outcome: Outcome) -> Text {
  if outcome.is_uncertain { "{outcome.verdict.name} (uncertain)" } else { outcome.verdict.name }
}

table progress_text(progress: Progress) -> Str {
  :done       => "done"
  :not_done   => "not done"
  :undone     => "undone"
  :maybe_done => "maybe done"
}

fn exception_text(exception: Exception) -> Text {
  text = finding_text(exception.finding)
  if exception.put_back is some(when) { "{text}; put back {interval_text(when)}" } else { text }
}

fn finding_text(finding: Finding) -> Text {
  standing = match finding.standing() {
    :covered => "covered by {ids_text(finding.covered_by)}"
    :uncertain => "maybe covered by {ids_text(finding.maybe_covered_by)}"
    :unapproved => "unapproved"
  }

  change = finding.change
  text = "{standing}: {setting_text(change.setting)} {value_text(change.before)} -> "
    + "{value_text(change.after)} {interval_text(change.when)}"
  if finding.crosses.is_empty() { return text }
  named = finding.crosses.first_items(most_edges_named)
  more = finding.crosses.size - named.size
  rest = if more > 0 { " and {more} more" } else { "" }
  "{text} (uncertain: crosses an edge of {ids_text(named)}{rest})"
}

fn blind_spot_text(spot: BlindSpot) -> Text {
  when = if spot.until is some(until) {
    between_text(Interval.between(spot.since, until))
  } else {
    "since {moment_text(spot.since)}"
  }

  "out of view: {word(spot.path)} {when}"
}

fn gap_text(gap: Interval) -> Text { "not watched {between_text(gap)}" }
fn ids_text(ids: [Text]) -> Text { ids.map(id => word(id)).join(", ") }
fn setting_text(setting: Setting) -> Text { "{word(setting.file)} {word(setting.name)}" }

fn value_text(value: Value?) -> Text {
  if value is some(given) { visible(given.shown()) } else { "(none)" }
}

// Technicians choose names and values, so these mustn't be able to pass for other parts of a
// report.
fn word(name: Str) -> Text {
  quoted = visible(json.quote(name))
  if name.is_empty() or name.has(' ') or quoted.size != name.size + 2 { quoted } else { name }
}

fn visible(text: Str) -> Text {
  var shown = ""
  for char in text.chars {
    if not char.is_unsafe_to_print() {
      shown.push_char(char)
    } else if Int(char) <= 0xffff {
      shown.add("\\u{Int(char).hex(4)}")
    } else {
      shown.add("\\U{Int(char).hex(8)}")
    }
  }

  shown
}

fn interval_text(when: Interval) -> Text {
  if when.latest - when.earliest < 1s {
    "at {moment_text(when.latest)}"
  } else {
    between_text(when)
  }
}

fn between_text(when: Interval) -> Text {
  "between {moment_text(when.earliest)} and {moment_text(when.latest.round_up(1s))}"
}

fn moment_text(moment: Moment) -> Text { time.Timestamp.of(moment.round_down(1s)).text() }
