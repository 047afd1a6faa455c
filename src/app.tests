// Compares the app with a model that's written from the rules, and goes through a week one minute
// at a time.
import time { Date }
import zone { Zone }
import ./entry { Entry, Kind }
import ./preferences { Preferences }
import ./rounding { Direction }
import ./sheet { Billing, Sheet }
import ./timeline { Week }

// The week is short and has few projects, so that things often overlap.
const week_length = 60
type At = Int where -5 <= it <= 65
type Length = Int where 1 <= it <= 30

table Target | choice: Choice {
  a          | :project("A")
  b          | :project("B")
  c          | :project("C")
  rest       | :on_break
}

data Drawn { start: At, length: Length, kind: Kind, target: Target? }

type Step = choose(Target) | divide(Nudge, Target) | select(u8) | next | clear | undo

type Verdict = settled(Choice) | question | nothing

// She works from minute 10 to minute 50. `said` is her answer for this minute.
fn model(entries: [Drawn], now: Int, minute: Int, said: Choice?) -> Verdict {
  if said is some(choice) { return :settled(choice) }
  here = entries.filter(drawn => drawn.start <= minute < drawn.start + drawn.length)
  is_working = 10 <= minute < 50
  if minute >= now or (here.is_empty() and not is_working) { return :nothing }
  for target in Target.all {
    if here.all(drawn => drawn.target == some(target))
        and here.any(drawn => drawn.kind is :timer | :appointment)
        and (is_working or target is :rest) {
      return :settled(target.choice)
    }
  }

  :question
}

fn app_for(entries: [Drawn], now: At, billing: Billing) -> App {
  var known = Names.new(Preferences {})
  for target in Target.all { _ = known.intern(target.choice.label()) }
  week = Week {
    span: Span { start: 0, end: week_length },
    midnights: [0, 30],
    hours: [Span { start: 10, end: 50 }],
    entries: entries.map(drawn => Entry {
      span: Span { start: drawn.start, end: drawn.start + drawn.length },
      kind: drawn.kind,
      title: "",
      choice: drawn.target?.choice,
    }),
    now,
  }

  App.new(Inputs {
    monday: Date { year: 1969, month: 12, day: 29 },
    place: Zone.new_utc(),
    week,
    billing,
    names: known,
  })
}

// `past` has what she had said about each minute, after each change.
fn say(edit past: List<List<Choice?>>, span: Span, choice: Choice?) {
  before = past[past.size - 1]
  past.push(List.filled_by(week_length, minute => if span.has(minute) {
    choice
  } else {
    before[minute]
  }))
}

fn apply(step: Step, edit app: App, edit past: List<List<Choice?>>) {
  if step is :undo {
    app.undo()
    if past.size > 1 { _ = past.pop() }
  }

  selected = (app.current() else panic("she has working hours")).span
  match step {
    :choose(target) => {
      app.choose(target.choice)
      say(edit past, selected, target.choice)
    }
    :divide(nudge, target) => {
      app.start_dividing()
      app.move_division(nudge)
      part = app.first_part else return
      expect part.start == selected.start and part.end < selected.end
      app.choose(target.choice)
      say(edit past, part, target.choice)
      expect app.current()?.span == Span { start: part.end, end: selected.end }
    }
    :clear => {
      app.clear()
      if past[past.size - 1][selected.start] is not none { say(edit past, selected, none) }
    }
    :select(at) => app.select(Int(at) % app.stretches.size)
    :next => app.next_question()
    :undo => {}
  }
}

fn verdict_shown(app: App, minute: Int) -> Verdict {
  holders = app.stretches.filter(stretch => stretch.span.has(minute))
  expect holders.size <= 1
  status = (holders.first() else return :nothing).status
  if status.choice() is some(choice) {
    :settled(choice)
  } else if status is :open(_) {
    :question
  } else {
    :nothing
  }
}

test "each minute and each total is as in the model" (
  entries: List<Drawn>,
  steps: List<Step>,
  now: At,
  unit: Length,
  direction: Direction,
) {
  var app = app_for(entries, now, Billing { unit, direction })
  var past: List<List<Choice?>> = [List.filled(week_length, none)]
  for step in steps { apply(step, edit app, edit past) }

  said = past[past.size - 1]
  verdicts = List.filled_by(week_length, minute => model(entries, now, minute, said[minute]))
  expect List.filled_by(week_length, minute => verdict_shown(app, minute)) == verdicts
  expect (app.finished_sheet() is none) == verdicts.has(:question)

  rows = report.rows(app.inputs.week, app.stretches, Sheet.of(app.stretches, app.inputs.billing))
  projects = rows[..rows.size - 1]
  for row in projects {
    charged = Verdict.settled(:project(row.title))
    expect row.by_day[..2]
      == [verdicts[..30], verdicts[30..]].map(day => day.count(verdict => verdict == charged))
    expect row.worked == row.by_day.sum() and (row.billed - row.worked).abs() < unit
  }

  worked = verdicts.count(verdict => verdict is :settled(:project(_)))
  billed = (worked + if direction is :nearest { unit / 2 } else { 0 }) / unit * unit
  expect projects.sum(row => row.worked) == worked and projects.sum(row => row.billed) == billed
  expect rows[rows.size - 1].billed == billed
}

test "answering each question in turn finishes the sheet" (
  entries: List<Drawn>,
  now: At,
  target: Target,
) {
  var app = app_for(entries, now, Billing { unit: 15, direction: :down })
  for _ in 0..app.questions().size {
    expect app.finished_sheet() is none
    app.choose(target.choice)
  }

  expect app.finished_sheet() is not none
}
