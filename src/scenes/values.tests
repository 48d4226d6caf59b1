// Encodings, line ends, the ways to spell a number, and JSON's empty values.
import server/scenarios { wait, write_file }
import ../samples { latin1 }
import ./plant {
  ahu, checksum, comment, commented, file_order, in_plant, reported, rule, setpoint_rule, short,
  start_watcher, stop, until, with_ahu_alone,
}

// Watches ahu.ini alone under order A, and saves it every half second from second 6. Returns what
// the watcher printed.
fn watch_saves(rules: [Text], first: [u8], saves: [List<u8>]) -> Text {
  write_file("plant/line/fan.json", `{}`)
  write_file("plant/ahu.ini", first)
  file_order("A", 5, 15, rules)
  watching = start_watcher()
  until(6)
  for contents in saves {
    write_file("plant/ahu.ini", contents)
    wait(500ms)
  }

  until(16)
  stop(watching)
  expect watching.stderr() == ""
  short(watching.stdout())
}

test "a job is fulfilled though its file has, or gains, a Latin-1 comment" with scenarios {
  in_plant(() => {
    first = each(commented(ahu(20)), latin1(ahu(20)))
    expect watch_saves([setpoint_rule], first, [commented(ahu(21))]) == """
      baseline at 00:00: 2 values
      A (Ann), 00:05 to 00:15: filed
      covered by A: ahu.ini cooling/setpoint 20 -> 21 at 00:06
      A (Ann), 00:05 to 00:15: fulfilled
        done: ahu.ini cooling/setpoint
      """
    expect reported().contains("Changes that no order covers: 0\n")
  })
}

test "a Latin-1 comment doesn't hide a value that's soon put back" with scenarios {
  in_plant(() => {
    saves = [commented(ahu(99)), commented(ahu(20))]
    _ = watch_saves([setpoint_rule], commented(ahu(20)), saves)
    expect reported("A") == """
      A (Ann), 00:05 to 00:15: exceeded
        not done: ahu.ini cooling/setpoint
        unapproved: ahu.ini cooling/setpoint 20 -> 99 at 00:06; put back at 00:06
      Checked until 00:16
      """
  })
}

test "an order in UTF-8 covers a value in Latin-1" with scenarios {
  in_plant(() => {
    unit_rule = rule("ahu.ini", "cooling/unit", `"one_of": ["°F"]`)
    printed = watch_saves([unit_rule], commented(ahu(20) + "unit = °C\n"), [
      commented(ahu(20) + "unit = °F\n"),
    ])
    expect printed.lines()[2..] == [
      `covered by A: ahu.ini cooling/unit "°C" -> "°F" at 00:06`,
      "A (Ann), 00:05 to 00:15: fulfilled",
      "  done: ahu.ini cooling/unit",
    ]
  })
}

test "an order in UTF-8 covers a setting whose section is in Latin-1" with scenarios {
  in_plant(() => {
    soll_rule = rule("ahu.ini", "Kühlung/soll", `"min": 18, "max": 22`)
    printed =
      watch_saves([soll_rule], latin1("[Kühlung]\nsoll = 20\n"), [latin1("[Kühlung]\nsoll = 21\n")])
    expect printed.lines()[2..] == [
      "covered by A: ahu.ini Kühlung/soll 20 -> 21 at 00:06",
      "A (Ann), 00:05 to 00:15: fulfilled",
      "  done: ahu.ini Kühlung/soll",
    ]
  })
}

test "saving the same characters in the other encoding changes nothing" with scenarios {
  in_plant(() => {
    text = ahu(20) + "unit = °C\n"
    saves = [concat([comment, text]), concat([latin1(comment), text])]
    expect watch_saves([setpoint_rule], commented(text), saves) == """
      baseline at 00:00: 3 values
      A (Ann), 00:05 to 00:15: filed
      A (Ann), 00:05 to 00:15: partial
        not done: ahu.ini cooling/setpoint
      """
  })
}

test "a comment doesn't hide the lines after it in a file that ends them with CR" with scenarios {
  in_plant(() => {
    text = "; site 4\r[cooling]\rsetpoint = 20\r"
    saves = [text.replace("\r", "\n"), text.replace("20", "99")].map(save => copy save.bytes)
    expect watch_saves([setpoint_rule], text, saves) == """
      baseline at 00:00: 1 value
      A (Ann), 00:05 to 00:15: filed
      unapproved: ahu.ini cooling/setpoint 20 -> 99 at 00:06
      A (Ann), 00:05 to 00:15: exceeded
        not done: ahu.ini cooling/setpoint
        unapproved: ahu.ini cooling/setpoint 20 -> 99 at 00:06
      """
  })
}

fn utf16(text: Str) -> List<u8> {
  var encoded: List<u8> = [0xff, 0xfe]
  for char in text.chars { encoded.put_le16(u16(Int(char))) }
  encoded
}

test "a file in UTF-16 is followed whole" with scenarios {
  in_plant(() => {
    (before, after) = (utf16(comment + ahu(20)), utf16(comment + ahu(21)))
    _ = watch_saves([setpoint_rule], before, [after])
    expect reported().ends_with("""
      Changes that no order covers: 1
        unapproved: ahu.ini [file] {checksum(before)} -> {checksum(after)} at 00:06
      Checked until 00:16
      """)
  })
}

test "a new spelling is a covered change, but doesn't do a job" with scenarios {
  in_plant(() => {
    allowed = each(`"min": 30, "max": 35`, `"one_of": [30, 35]`)
    rules: List<Text> = [setpoint_rule, rule("ahu.ini", "cooling/alarm", allowed)]
    expect watch_saves(rules, ahu(20), [ahu("21.0", "30.0").into_bytes()]).lines()[2..] == [
      "covered by A: ahu.ini cooling/setpoint 20 -> 21.0 at 00:06",
      "covered by A: ahu.ini cooling/alarm 30 -> 30.0 at 00:06",
      "A (Ann), 00:05 to 00:15: partial",
      "  done: ahu.ini cooling/setpoint",
      "  not done: ahu.ini cooling/alarm",
    ]
  })
}

test "a job goes by the number that its setting ends at" with scenarios {
  in_plant(() => {
    (saves, verdict, progress) = each(
      ([ahu(21), ahu("20.0")], "partial", "undone"),
      ([ahu(21), ahu("21.0")], "fulfilled", "done"),
      ([ahu("20.0"), ahu(20)], "partial", "not done"),
      ([ahu(21, "30.0"), ahu(21, "30.0")], "exceeded", "done"),
    )

    _ = watch_saves([setpoint_rule], ahu(20), saves.map(save => copy save.bytes))
    expect reported("A").lines()[..2]
      == ["A (Ann), 00:05 to 00:15: {verdict}", "  {progress}: ahu.ini cooling/setpoint"]
  })
}

test "README.md's four changes allow emptying an object and filling a list" with scenarios {
  with_ahu_alone(() => {
    write_file("plant/fan.json", `{"overrides":{"night":10},"zones":[]}`)
    file_order("A", 5, 15, [
      rule("fan.json", "overrides/night", `"remove": true`),
      rule("fan.json", "overrides", `"one_of": [{}]`),
      rule("fan.json", "zones[0]", `"min": 1, "max": 5`),
      rule("fan.json", "zones", `"remove": true`),
    ])

    watching = start_watcher()
    until(6)
    write_file("plant/fan.json", `{"overrides":{},"zones":[3]}`)
    until(16)
    stop(watching)
    expect reported() == """
      A (Ann), 00:05 to 00:15: fulfilled
        done: fan.json overrides/night
        done: fan.json overrides
        done: fan.json zones[0]
        done: fan.json zones
      Changes that no order covers: 0
      Checked until 00:16
      """
  })
}
