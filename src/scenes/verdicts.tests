// The verdicts on orders, by example and against the model.
import tasks
import server/scenarios { HostProcess, wait, write_file }
import ../model { Job, Knob, Level, Move, Plan, Span }
import ./plant {
  Mishap, books_on_record, end_by, file_order, in_plant, reported, rule, save_ahu, save_fan,
  seconds_at, setpoint_rule, short, speed_rule, start_watcher, stop, until, verdict_of,
  with_ahu_alone,
}

test "a job that's done in its window is fulfilled" with scenarios {
  in_plant(() => {
    file_order("A", 5, 15, [setpoint_rule, speed_rule])
    watching = start_watcher()
    until(6)
    save_ahu(21)
    until(7)
    save_fan(55)
    until(16)
    stop(watching)
    expect short(watching.stdout()) == """
      baseline at 00:00: 3 values
      A (Ann), 00:05 to 00:15: filed
      covered by A: ahu.ini cooling/setpoint 20 -> 21 at 00:06
      covered by A: line/fan.json speed 50 -> 55 at 00:07
      A (Ann), 00:05 to 00:15: fulfilled
        done: ahu.ini cooling/setpoint
        done: line/fan.json speed
      """
    expect watching.stderr() == ""
  })
}

test "an extra change exceeds the order, though it's put back at once" with scenarios {
  in_plant(() => {
    watching = start_watcher()
    file_order("A", 5, 15, [setpoint_rule, speed_rule])
    until(6)
    save_ahu(21, alarm: 99)
    wait(50ms)
    save_ahu(21)
    until(16)
    stop(watching)
    expect reported("A") == """
      A (Ann), 00:05 to 00:15: exceeded
        done: ahu.ini cooling/setpoint
        not done: line/fan.json speed
        unapproved: ahu.ini cooling/alarm 30 -> 99 at 00:06; put back at 00:06
        unapproved: ahu.ini cooling/alarm 99 -> 30 at 00:06
      Checked until 00:16
      """
  })
}

test "an order that opened before the first start is marked, and says when that was"
    with scenarios {
  with_ahu_alone(() => {
    file_order("A", 0, 66, [setpoint_rule])
    until(60)
    watching = start_watcher()
    until(63)
    save_ahu(21)
    until(67)
    stop(watching)
    expect short(watching.stdout()).starts_with("baseline at 01:00: ")
    expect reported("A") == """
      A (Ann), 00:00 to 01:06: fulfilled (uncertain)
        done: ahu.ini cooling/setpoint
        not watched before 01:00
      Checked until 01:07
      """
  })
}

test "a job is partial if only one of two optional changes that go together is done"
    with scenarios {
  with_ahu_alone(() => {
    allowed = `"min": 50, "max": 60, "optional": true, "together": "fans"`
    for file in ["f1.cfg", "f2.cfg"] { write_file("plant/{file}", "speed = 50\n") }
    file_order("A", 5, 15, [
      setpoint_rule,
      rule("f1.cfg", "speed", allowed),
      rule("f2.cfg", "speed", allowed),
    ])

    watching = start_watcher()
    until(6)
    save_ahu(21)
    write_file("plant/f1.cfg", "speed = 55\n")
    until(16)
    stop(watching)
    expect reported("A") == """
      A (Ann), 00:05 to 00:15: partial
        done: ahu.ini cooling/setpoint
        done: f1.cfg speed (optional, together: fans)
        not done: f2.cfg speed (optional, together: fans)
      Checked until 00:16
      """
  })
}

type Second = Int where 1 <= it <= 6
data Draft { opens: Second, lasts: Second, first: Job, second: Job, third: Job? }

// A turn that `has_decimals` is saved by a tool that writes 2 as 2.0. Its mishap ends the
// watcher, or else starts it again.
data Turn { setpoint: Level?, alarm: Level?, speed: Level?, has_decimals: Bool, mishap: Mishap? }
type Turns = List<Turn> where 4 <= it.size <= 10

fn file_plan(id: Str, draft: Draft) -> Plan {
  var jobs = List<Job>()
  for job in [draft.first, draft.second, draft.third else draft.first] {
    if jobs.all(other => other.knob != job.knob) { jobs.push(job) }
  }

  plan = Plan { id, opens: draft.opens, closes: draft.opens + draft.lasts, jobs }
  file_order(id, plan.opens, plan.closes, jobs.map(job => {
    rule(job.knob.file, job.knob.setting, "{job.rule.written}, {job.need.written}")
  }))

  plan
}

data Saved { levels: List<Level>, has_decimals: Bool }

fn moves_between(before: Saved, after: Saved, span: Span) -> List<Move> {
  is_respelled = before.has_decimals != after.has_decimals
  Knob.all
    .map(knob => Move {
      knob,
      before: before.levels[Int(knob)],
      after: after.levels[Int(knob)],
      span,
    })
    .filter(move => move.before != move.after or (is_respelled and move.knob.file == "ahu.ini"))
}

// Turn n has its saves early in second n + 1, and its mishap late in that second.
fn check_against_model(drafts: [Draft], turns: [Turn]) {
  plans = List.filled_by(drafts.size, at => file_plan("WO-{at}", drafts[at]))
  var current = Saved { levels: [0, 0, 0], has_decimals: false }, recorded = copy current
  save_ahu(0, 0)
  save_fan(0)
  var watching: HostProcess? = start_watcher(), scanned = 0
  var made = List<Move>(), seen = List<Move>(), downtime = List<Span>()
  last = Turn { setpoint: none, alarm: none, speed: none, has_decimals: false, mishap: none }
  for index, turn in turns + [last] {
    at = index + 1
    until(at)
    levels: List<Level> = [
      turn.setpoint else current.levels[0],
      turn.alarm else current.levels[1],
      turn.speed else current.levels[2],
    ]

    next = Saved { levels, has_decimals: turn.has_decimals }
    made.append(moves_between(current, next, Span { from: at, to: at }))
    current = next
    words = levels.map(level => if turn.has_decimals { "{level}.0" } else { "{level}" })
    _ = tasks.all(
      () => save_ahu(words[0], words[1]),
      () => write_file("plant/line/fan.json", "\{\"speed\": {words[2]}}"),
    )

    wait(600ms)

    var from = at
    if watching is some(process) {
      edges = plans.flat_map(plan => [plan.opens, plan.closes])
      if turn.mishap == :stop or edges.has(at) or edges.has(at + 1) { scanned = at }

      if turn.mishap is some(mishap) {
        end_by(mishap, process)
        watching = none
      }
    } else if turn.mishap is not none or index == turns.size {
      watching = start_watcher()
      (from, scanned) = (scanned, at)
      downtime.push(Span { from, to: at })
    } else {
      continue
    }

    seen.append(moves_between(recorded, current, Span { from, to: at }))
    recorded = copy current
  }

  until(13)
  stop(watching else panic("the last turn starts it"))
  books = books_on_record()
  found = books.found.map(finding => {
    change = finding.change
    move = Move {
      knob: Knob.all.first_where(knob => knob.setting == change.setting.name)
        else panic("there are no other settings"),
      before: change.before?.shown().trim_suffix(".0").to_int() else panic("it was a level"),
      after: change.after?.shown().trim_suffix(".0").to_int() else panic("it's a level"),
      span: Span { from: seconds_at(change.when.earliest), to: seconds_at(change.when.latest) },
    }

    expect [finding.covered_by, finding.maybe_covered_by, finding.crosses.value][..]
      == model.standing(move, plans)
    move
  })

  expect found.sorted_by(move => (move.span.to, Int(move.knob))) == seen
  for plan in plans {
    verdict = verdict_of(plan.id)
    expect verdict == plan.verdict(seen, downtime, plans)

    // Whatever the watcher missed, a verdict with no mark is the one that the real saves deserve.
    expect verdict.ends_with("(uncertain)") or verdict == plan.verdict(made, [], plans)
  }
}

test "overlapping orders get a model's verdicts" (a: Draft, b: Draft, c: Draft?, turns: Turns)
    with scenarios {
  set_time_limit(120s)
  drafts = if c is some(third) { [a, b, third][..] } else { [a, b][..] }
  in_plant(() => check_against_model(drafts, turns.map(turn => Turn { ..turn, mishap: none })))
}

test "orders get a model's verdicts through stops, kills and power cuts" (
  a: Draft,
  b: Draft,
  turns: Turns,
) with scenarios {
  set_time_limit(120s)
  in_plant(() => check_against_model([a, b], turns))
}
