import ./samples { at, during, minute, number }

fn x_is(value: Int) -> Reading { :values(Map.of_pairs([("x", number(value))])) }

// Returns the name and the time of each change.
fn Snapshot.save(edit self, reading: Reading, when: Int) -> List<(Text, Interval)> {
  changes = @changes("a.ini", reading, at(when))
  for change in changes { @apply(change) }
  changes.map(change => (change.setting.name, change.when))
}

fn starting_with(reading: Reading) -> Snapshot {
  var baseline = Baseline { at: minute(0), files: Map() }
  baseline.add("a.ini", reading)
  Snapshot.of(baseline)
}

test "a value that changed while its file was opaque gets all of that time" {
  var known = starting_with(x_is(1))
  expect known.save(:opaque("unreadable"), 5) == [("[file]", at(5))]
  expect known.save(:opaque("sha256:00"), 6) == [("[file]", at(6))]
  expect known.save(x_is(2), 9) == [("x", during(5, 9)), ("[file]", at(9))]
  expect known.save(x_is(3), 10) == [("x", at(10))]
}

test "a file may be opaque from the start" {
  var known = starting_with(:opaque("unreadable"))
  expect known.save(x_is(2), 9) == [("x", during(0, 9)), ("[file]", at(9))]
}

test "a removed file is forgotten" {
  var known = starting_with(x_is(1))
  expect known.save(:values(Map()), 5) == [("x", at(5))]
  expect known.file_names().is_empty()
}

test "each kind of effect is told apart" {
  known = starting_with(x_is(1))
  expect known.effect_of("a.ini", x_is(2)) == :sets_values
  expect known.effect_of("a.ini", :values(Map.of_pairs([("y", number(1))]))) == :removes_values
  expect known.effect_of("a.ini", each(Reading.values(Map()), Reading.opaque("?")))
    == :replaces_file
  expect known.effect_of("b.ini", x_is(1)) == :adds_split_file
  expect known.effect_of("b.ini", :opaque("?")) == :adds_opaque_file
}

test "a file that's read both ways is only believed at once if its checksum is the known one" {
  known = starting_with(:opaque("sha256:00"))
  found: Values = Map.of_pairs([("x", number(1))])
  expect known.effect_of("a.ini", :both(found, "sha256:00")) == :nothing
  expect known.effect_of("a.ini", :both(found, "sha256:01")) == :removes_values
  expect known.effect_of("a.ini", :both(Map(), "sha256:01")) == :replaces_file
}

type Key = a | b | c
type Save = parsed(List<(Key, Bool)>) | garbled(Bool)

test "once its changes are applied, a save has nothing more to record" (saves: List<Save>) {
  var known = Snapshot.empty()
  for index, save in saves {
    reading: Reading = match save {
      :parsed(pairs) =>
        :values(Map.of(pairs, ((key, is_on)) => ("{key}", values.Value.keyword("{is_on}"))))
      :garbled(variant) => :opaque("{variant}")
    }

    is_same = known.effect_of("a.ini", reading) == :nothing
    expect known.save(reading, index).is_empty() == is_same
    expect known.save(reading, index).is_empty()
  }
}
