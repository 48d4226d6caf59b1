// Coverage, verdicts and sign-offs, worked out from README.md and NOTES.md with none of the
// program's code. Times are whole seconds, and each stands for some moment within it.

pub type Level = Int where 0 <= it <= 3

pub table Knob | file: Str       | setting: Str {
  setpoint     | "ahu.ini"       | "cooling/setpoint"
  alarm        | "ahu.ini"       | "cooling/alarm"
  speed        | "line/fan.json" | "speed"
}

pub table Rule | written: Str {
  wide         | `"min": 0, "max": 3`
  low          | `"max": 2`
  listed       | `"one_of": [2, 3]`
}

fn Rule.allows(self, level: Level) -> Bool {
  match self {
    :wide => true
    :low => level is 0 | 1 | 2
    :listed => level is 2 | 3
  }
}

pub table Need | written: Str {
  paired       | `"optional": true, "together": "pair"`
  required     | `"optional": false`
  optional     | `"optional": true`
  leading      | `"together": "pair"`
}

pub data Job { knob: Knob, rule: Rule, need: Need }
pub data Plan { id: Text, opens: Int, closes: Int, jobs: List<Job> }

// The seconds from `from` to `to`, both included.
pub data Span { from: Int, to: Int }

// A new spelling is a move from a level to the same one.
pub data Move { knob: Knob, before: Level, after: Level, span: Span }

fn Plan.seconds_of(self, span: Span) -> Int {
  List.filled_by(span.to - span.from + 1, at => span.from + at).count(at => @opens <= at < @closes)
}

fn Plan.holds(self, span: Span) -> Bool { @seconds_of(span) == span.to - span.from + 1 }
fn Plan.touches(self, span: Span) -> Bool { @seconds_of(span) > 0 }
fn Plan.crosses(self, span: Span) -> Bool { @touches(span) and not @holds(span) }
fn Plan.names_file(self, move: Move) -> Bool { @jobs.any(job => job.knob.file == move.knob.file) }

fn Plan.allows(self, move: Move) -> Bool {
  @jobs.any(job => job.knob == move.knob and job.rule.allows(move.after))
}

fn Plan.covers(self, move: Move) -> Bool { @allows(move) and @holds(move.span) }
fn Plan.may_cover(self, move: Move) -> Bool { @allows(move) and @touches(move.span) }

// The IDs of the orders that cover a change, of those that may, and of those whose edges it
// crosses.
pub fn standing(move: Move, plans: [Plan]) -> List<List<Text>> {
  [
    plans.filter(plan => plan.covers(move)),
    plans.filter(plan => plan.allows(move) and plan.crosses(move.span)),
    plans.filter(plan => plan.crosses(move.span)),
  ].map(some_plans => some_plans.map(plan => plan.id))
}

fn Plan.has_done(self, job: Job, moves: [Move], plans: [Plan]) -> Bool {
  var began: Level? = none, is_done = false
  for move in moves {
    if move.knob != job.knob or not @holds(move.span) { continue }
    began = began else move.before
    if @covers(move) {
      is_done = move.after != began
    } else if not plans.any(other => other.covers(move)) {
      is_done = false
    }
  }

  is_done
}

// Returns the verdict as a report words it.
pub fn Plan.verdict(self, moves: [Move], downtime: [Span], plans: [Plan]) -> Text {
  own = moves.filter(move => @names_file(move) and @touches(move.span))
  if own.any(move => @holds(move.span) and not plans.any(other => other.may_cover(move))) {
    return "exceeded"
  }

  (done, left) = (
    @jobs.filter(job => @has_done(job, moves, plans)),
    @jobs.filter(job => not @has_done(job, moves, plans)),
  )

  is_pair_begun = done.any(job => job.need is :paired | :leading)
  is_half_done =
    left.any(job => job.need is :required | :leading or (job.need is :paired and is_pair_begun))
  verdict = if done.is_empty() or is_half_done { "partial" } else { "fulfilled" }
  if downtime.any(span => @touches(span)) { "{verdict} (uncertain)" } else { verdict }
}

// A change on record, and whether its last sign-off accepted it.
pub data Row { move: Move, is_covered: Bool, is_accepted: Bool? = none }

// A number, or a range that has `more` after it.
pub type Count = Int where 0 <= it <= 5
pub data Pick { number: Count, more: Count? }

// Returns how many changes it signed off, which is 0 if it's refused.
pub fn sign(edit rows: List<Row>, picks: [Pick], is_accepted: Bool) -> Int {
  for pick in picks {
    if pick.number == 0 or pick.number + (pick.more else 0) > rows.size { return 0 }
    if pick.more is none and rows[pick.number - 1].is_covered { return 0 }
  }

  var count = 0
  for number in 1..=rows.size {
    edit row = rows[number - 1]
    is_named = picks.any(pick => pick.more is none and pick.number == number)
    is_in_range = picks.any(pick => pick.more is some(more) and 0 <= number - pick.number <= more)
    if is_named or (is_in_range and not row.is_covered and row.is_accepted is none) {
      row.is_accepted = is_accepted
      count += 1
    }
  }

  count
}

pub fn outstanding(rows: [Row]) -> List<Int> {
  List.filled_by(rows.size, at => at + 1).filter(number => {
    row = rows[number - 1]
    has_gone = rows[number..].any(later => {
      later.move.knob == row.move.knob and later.move.after != row.move.after
    })

    not row.is_covered and (row.is_accepted is none or (row.is_accepted == false and not has_gone))
  })
}
