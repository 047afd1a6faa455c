// Compares the app with a model that's written from the rules, and goes through a week one minute
// at a time.
import csv
import time { Date }
import zone { Zone }
import ./agenda { Agenda }
import ./answer_file
import ./entry { Entry, Kind }
import ./preferences { Preferences }
import ./rounding { Direction }
import ./sheet { Billing, Sheet }
import ./sheet_times { SheetTimes }

// The week is short and has few projects, so that things often overlap.
const week_length = 60
type At = Int where -5 <= it <= 65
type Length = Int where 1 <= it <= 30

table Target | choice: Choice {
  a          | :project("A")
  b          | :project("B")
  c          | :project("C")
  rest       | :on_break
}

table Title | written: Str | meant: Int {
  gym       | "Gym"        | 1
  loud_gym  | "GYM"        | 1
  sync      | "Sync"       | 2
  untitled  | ""           | 0
}

data Drawn { start: At, length: Length, kind: Kind, target: Target?, title: Title, dice: u8 }

// One entry in four began long before the week, and lasts for a little under or over 12 hours.
fn Drawn.span(self) -> Span {
  Span { start: @start - if @dice % 4 == 1 { 705 } else { 0 }, end: @start + @length }
}

fn Drawn.is_firm(self) -> Bool {
  @kind is :appointment or (@kind is :timer and @span().length() <= 12 * 60)
}

// What can happen between two runs of the program.
type Meanwhile = add(Drawn) | remove(u8) | wait(Length)

type Step =
  | choose(Target)
  | divide(Nudge, Target)
  | alike(Target)
  | range(start: At, length: Length, is_hours_only: Bool, Target)
  | fill_gaps
  | select(u8)
  | next
  | clear
  | undo
  | reopen(Meanwhile)

type Verdict = settled(Choice) | question | nothing

// Her answer for one minute, and the entries that were on it when she gave it.
data Said { target: Target, saw: List<Drawn> }

// `past` has what she had said about each minute, at the start of the run and after each change.
data Model {
  entries: List<Drawn>,
  now: Int,
  past: List<List<Said?>> = [List.filled(week_length, none)],
}

fn Model.said(self) -> List<Said?> { @past[@past.size - 1] }

fn Model.entries_at(self, minute: Int) -> List<Drawn> {
  @entries.filter(drawn => drawn.span().has(minute))
}

// She works from minute 10 to minute 50.
fn Model.verdict(self, minute: Int) -> Verdict {
  here = @entries_at(minute)
  if @past[@past.size - 1][minute] is some(said) {
    known = [none, some(said.target)] + said.saw.map(drawn => drawn.target)
    if here.all(drawn => known.has(drawn.target)) { return :settled(said.target.choice) }
    return :question
  }

  is_working = 10 <= minute < 50
  if minute >= @now or (here.is_empty() and not is_working) { return :nothing }
  for target in Target.all {
    if here.all(drawn => drawn.target == some(target))
        and here.any(drawn => drawn.is_firm())
        and (is_working or target is :rest) {
      return :settled(target.choice)
    }
  }

  :question
}

fn Model.verdicts(self) -> List<Verdict> { List.filled_by(week_length, minute => @verdict(minute)) }

fn Model.say(edit self, span: Span, target: Target?) {
  @say_each(List.filled_by(span.length(), at => (span.start + at, target)))
}

fn Model.say_each(edit self, changes: [(Int, Target?)]) {
  var said = @said()
  for (minute, target) in changes {
    said[minute] = target.map(given => Said { target: given, saw: @entries_at(minute) })
  }

  @past.push(said)
}

fn Model.unanswered(self) -> List<Int> {
  said = @said()
  List.filled_by(week_length, minute => Int(minute)).filter(minute => said[minute] is none)
}

fn Model.titles_at(self, minute: Int) -> Set<Int> {
  appointments = @entries_at(minute).filter(drawn => drawn.kind is :appointment | :tentative)
  Set.of(appointments.map(drawn => drawn.title.meant))
}

fn Model.minutes_like(self, chosen: Int) -> List<Int> {
  titles = @titles_at(chosen)
  if @verdict(chosen) is not :question or titles.all(title => title == 0) { return [] }
  @unanswered().filter(minute => @verdict(minute) is :question and @titles_at(minute) == titles)
}

// A break is left out even if it's still to come.
fn Model.minutes_in(self, span: Span, is_hours_only: Bool) -> List<Int> {
  afterward = Model { ..self, now: week_length }
  @unanswered().filter(minute => {
    span.has(minute)
      and (10 <= minute < 50 or not is_hours_only)
      and afterward.verdict(minute) != :settled(:on_break)
  })
}

// Returns each minute of the small gaps, with its project. A gap ends at midnight, at minute 30.
fn Model.small_gaps(self) -> List<(Int, Target?)> {
  unclaimed = @unanswered().filter(minute => {
    @verdict(minute) is :question and @entries_at(minute).is_empty()
  })

  unclaimed.filter_map(minute => {
    var start = minute, end = minute + 1
    while start != 30 and unclaimed.has(start - 1) { start -= 1 }
    while end != 30 and unclaimed.has(end) { end += 1 }
    if end - start > 10 { return none }
    projects = [start - 1, end].filter_map(beside => {
      [Target.a, :b, :c].first_where(target => @verdict(beside) == :settled(target.choice))
    })

    (minute, some(try projects.first()))
  })
}

// The answers go through the text of their file, as they do between two runs.
fn app_for(
  model: Model,
  billing: Billing,
  given: Answers = Answers.new(),
  times: SheetTimes = :clock,
) -> App {
  var known = Names.new(Preferences {})
  for target in Target.all { _ = known.intern(target.choice.label()) }

  // The drawn timers go in as entries too, since none of them is ended here.
  agenda = Agenda {
    span: Span { start: 0, end: week_length },
    midnights: [0, 30],
    hours: [Span { start: 10, end: 50 }],
    appointments: model.entries.map(drawn => Entry {
      span: drawn.span(),
      kind: drawn.kind,
      title: drawn.title.written,
      choice: drawn.target?.choice,
    }),
    now: model.now,
  }

  saved = answer_file.decode(answer_file.encode(given), edit known)
  App.new(Inputs {
    monday: Date { year: 1969, month: 12, day: 29 },
    place: Zone.new_utc(),
    agenda,
    billing,
    sheet_times: times,
    names: known,
    answers: saved,
  })
}

// Checks the list that she's shown against the model's minutes, and answers it.
fn answer_list(edit app: App, edit model: Model, expected: [(Int, Target?)], target: Target?) {
  listed = if app.mode.subject() is :list(shown) { copy shown.stretches } else { [] }
  expect listed.flat_map(one => List.filled_by(one.span.length(), at => one.span.start + at))
    == expected.map(one => one.0)
  if listed.is_empty() { return }

  before = app.answers.list
  if target is some(given) { app.choose(given.choice) } else { app.fill_gaps() }
  model.say_each(expected)

  // Her earlier answers stand, and each listed stretch can be cleared alone.
  expect before.all(answer => app.answers.list.has(answer))
  expect listed.all(one => app.stretches.any(stretch => stretch.span == one.span))
}

fn apply(step: Step, edit app: App, edit model: Model) {
  selected = (app.current() else panic("she has working hours")).span
  match step {
    :choose(target) => {
      app.choose(target.choice)
      model.say(selected, target)
    }
    :divide(nudge, target) => {
      app.start_dividing()
      app.move_division(nudge)
      :first_part(part) = app.mode.subject() else return
      expect part.start == selected.start and part.end < selected.end
      app.choose(target.choice)
      model.say(part, target)
      expect app.current()?.span == Span { start: part.end, end: selected.end }
    }
    :alike(target) => {
      app.list_alike() catch _ {}
      minutes = model.minutes_like(selected.start)
      answer_list(edit app, edit model, minutes.map(minute => (minute, some(target))), target)
    }
    :range(start, length, is_hours_only, target) => {
      span = Span { start, end: start + length }
      app.list_range(Range { span, is_hours_only }) catch _ {}
      minutes = model.minutes_in(span, is_hours_only)
      answer_list(edit app, edit model, minutes.map(minute => (minute, some(target))), target)
    }
    :fill_gaps => {
      app.list_gaps() catch _ {}
      answer_list(edit app, edit model, model.small_gaps(), none)
    }
    :clear => {
      app.clear()
      if model.said()[selected.start] is not none { model.say(selected, none) }
    }
    :select(at) => app.select(Int(at) % app.stretches.size)
    :next => app.next_question()
    :undo => {
      app.undo()
      if model.past.size > 1 { _ = model.past.pop() }
    }
    :reopen(change) => {
      match change {
        :add(drawn) => model.entries.push(drawn)
        :remove(at) => if not model.entries.is_empty() {
          _ = model.entries.remove(Int(at) % model.entries.size)
        }
        :wait(minutes) => model.now += minutes
      }

      model.past = [model.said()]
      app = app_for(model, app.inputs.billing, app.answers, app.inputs.sheet_times)
    }
  }
}

fn verdict_shown(app: App, minute: Int) -> Verdict {
  holders = app.stretches.filter(stretch => stretch.span.has(minute))
  expect holders.size <= 1
  status = (holders.first() else return :nothing).status
  if status.choice() is some(choice) {
    :settled(choice)
  } else if status is :open(_) {
    :question
  } else {
    :nothing
  }
}

test "each minute and each total is as in the model" (
  entries: List<Drawn>,
  steps: List<Step>,
  now: At,
  unit: Length,
  direction: Direction,
  times: SheetTimes,
) {
  var model = Model { entries, now }
  var app = app_for(model, Billing { unit, direction }, times: times)
  for step in steps { apply(step, edit app, edit model) }

  verdicts = model.verdicts()
  expect List.filled_by(week_length, minute => verdict_shown(app, minute)) == verdicts
  expect (app.finished_sheet() is none) == verdicts.has(:question)

  rows = report.rows(app.week, app.stretches, Sheet.of(app.stretches, app.inputs.billing))
  projects = rows[..rows.size - 1]
  for row in projects {
    charged = Verdict.settled(:project(row.project else panic("only the last row is the week's")))
    expect row.by_day[..2]
      == [verdicts[..30], verdicts[30..]].map(day => day.count(verdict => verdict == charged))
    expect row.worked == row.by_day.sum() and (row.billed - row.worked).abs() < unit
  }

  worked = verdicts.count(verdict => verdict is :settled(:project(_)))
  billed = (worked + if direction is :nearest { unit / 2 } else { 0 }) / unit * unit
  expect projects.sum(row => row.worked) == worked and projects.sum(row => row.billed) == billed
  expect rows[rows.size - 1].billed == billed
}

test "answering each question in turn finishes the sheet" (
  entries: List<Drawn>,
  now: At,
  target: Target,
) {
  var app = app_for(Model { entries, now }, Billing { unit: 15, direction: :down })
  for _ in 0..app.questions().size {
    expect app.finished_sheet() is none
    app.choose(target.choice)
  }

  expect app.finished_sheet() is not none
}

test "after any answers, a later entry raises just the questions that the model does" (
  entries: List<Drawn>,
  target: Target,
  later: Drawn,
  now: At,
) {
  var model = Model { entries, now }
  var app = app_for(model, Billing { unit: 15, direction: :down })
  while app.stretches.find_where(stretch => stretch.status is :open(_) | :to_come) is some(at) {
    app.select(at)
    apply(:choose(target), edit app, edit model)
  }

  apply(:reopen(:add(later)), edit app, edit model)
  expect List.filled_by(week_length, minute => verdict_shown(app, minute)) == model.verdicts()
  expect (app.finished_sheet() is none) == model.verdicts().has(:question)
}

test "after any list is answered, a later entry raises just the questions that the model does" (
  entries: List<Drawn>,
  at: u8,
  range: (At, Length, Bool),
  target: Target,
  later: Drawn,
  now: At,
) {
  var model = Model { entries: entries.first_items(4), now: week_length - now }
  var app = app_for(model, Billing { unit: 15, direction: :down })
  listing = each(Step.alike(target), :range(range.0, range.1, range.2, target), :fill_gaps)
  for step in [Step.select(at), listing, :reopen(:add(later))] {
    apply(step, edit app, edit model)
    expect List.filled_by(week_length, minute => verdict_shown(app, minute)) == model.verdicts()
  }
}

fn model_time(minutes: Int, times: SheetTimes) -> Text {
  match times {
    :clock => "{minutes / 60}:{minutes % 60 / 10}{minutes % 10}"
    :decimal => (F64(minutes) / 60.0).to_fixed(2)
  }
}

// In decimal, hands out the total's hundredths one at a time, each to the first row that's owed the
// most.
fn model_billed(billed: [Int], times: SheetTimes) -> List<Text> {
  if times is :clock { return billed.map(minutes => model_time(minutes, times)) }
  var given = List.filled(billed.size, 0)
  while (F64(given.sum()) / 100.0).to_fixed(2) != model_time(billed.sum(), times) {
    rows = List.filled_by(billed.size, at => given[at] * 60 - billed[at] * 100)
    given[rows.find_min_by(surplus => surplus) else panic("time is billed for no work")] += 1
  }

  given.map(hundredths => (F64(hundredths) / 100.0).to_fixed(2))
}

// The line of the file for the minutes that pass `is_counted`.
fn line_for(
  title: Str,
  verdicts: [Verdict],
  billed: Text,
  units: Int,
  times: SheetTimes,
  is_counted: fn(Verdict) -> Bool,
) -> List<Text> {
  days = [verdicts[..30].count(is_counted), verdicts[30..].count(is_counted), 0, 0, 0, 0, 0]
  worked = (days[..] + [days.sum()]).map(minutes => model_time(minutes, times))
  [copy title] + worked + [billed, "{units}"]
}

// Hands out the week's units one at a time, each to the project that's owed the most.
fn model_file(verdicts: [Verdict], billing: Billing, times: SheetTimes) -> List<List<Text>> {
  charged = verdicts.filter_map(verdict => if verdict is :settled(:project(name)) {
    some(copy name)
  } else {
    none
  })

  units =
    (charged.size + if billing.direction is :nearest { billing.unit / 2 } else { 0 }) / billing.unit
  var billed = Map.of(charged, name => (name, 0))
  for _ in 0..units {
    neediest = billed.keys().min_by(
      name => (billed[name] - charged.count(other => other == name), charged.find(name) else 0)
    ) else panic("a unit is billed for no work")
    billed[neediest] += billing.unit
  }

  by_name = billed.keys().sorted()
  figures = model_billed(by_name.map(name => billed[name]), times)
  var lines = List<List<Text>>()
  for at, name in by_name {
    share = billed[name] / billing.unit
    charge = Verdict.settled(:project(name))
    lines.push(line_for(name, verdicts, figures[at], share, times, verdict => verdict == charge))
  }

  total = model_time(units * billing.unit, times)
  lines + [
    line_for("Total", verdicts, total, units, times, verdict => verdict is :settled(:project(_))),
  ]
}

test "the finished file reads back as the model's sheet" (
  entries: List<Drawn>,
  steps: List<Step>,
  now: At,
  unit: Length,
  direction: Direction,
) {
  billing = Billing { unit, direction }
  var model = Model { entries, now }
  times = each(SheetTimes.all)
  var app = app_for(model, billing, times: times)
  for step in steps { apply(step, edit app, edit model) }

  for turn in 0..app.questions().size {
    app.next_question()
    apply(:choose(Target.all[turn % Target.all.size]), edit app, edit model)
  }

  text = app.finished_sheet() else panic("she has answered every question")
  expect csv.rows(text, ',')[1..] == model_file(model.verdicts(), billing, times)
}

test "a division stays on its stretch, or else ends" {
  var app = app_for(Model { entries: [], now: week_length }, Billing { unit: 15, direction: :down })
  app.start_dividing()
  if each(true, false) { app.next_question() } else { app.previous_question() }
  expect app.current()?.span == Span { start: 10, end: 30 }

  app.choose(:on_break)
  app.start_dividing()
  app.undo()
  expect app.mode is :choosing(:stretch) and app.answers.list.is_empty()
}
