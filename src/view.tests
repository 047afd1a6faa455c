// A Session runs the view with no terminal.
import csv
import system { FakeDisk }
import time { Date }
import ./agenda { Agenda }
import ./answers { Answers }
import ./calendar/copies { Skipped }
import ./calendar/schedule { Problem }
import ./inputs { EarlierWeek, Inputs }
import ./keywords { Keywords }
import ./names { Names }
import ./preferences
import ./sheet_times { SheetTimes }
import ./testing/folders { load_morning }
import ./testing/places { berlin, monday_in, this_monday }
import ./testing/screens { squeezed }
import ./timers

with Fs, Disk, FileInfo, FileControl = FakeDisk.new()

const up = "\x1b[A"
const down = "\x1b[B"
const right = "\x1b[C"
const left = "\x1b[D"
const escape = "\x1b"

const settings = `{"hours": {"mon": ["09:00-12:00"], "tue": ["09:00-12:00"]}}`

// Monday has an overlap and a gap, and Tuesday a forgotten timer. It's now 11:00 on Tuesday.
const timer_file = """
  project,start,end,note
  Acme,2026-12-07 09:00,2026-12-07 10:40,
  Globex,2026-12-07 10:00,2026-12-07 11:00,Audit
  Acme,2026-12-08 09:00,,
  """

fn app_with(settings_json: Str = settings, timers_csv: Str = timer_file) -> App {
  (place, monday) = (zone.Zone.new_utc(), this_monday)
  now = local_time.minute_at(place, monday, 0) + (24 + 11) * 60
  chosen = preferences.parse(settings_json)
  var known = Names.new(chosen)
  last_week = Agenda.new(chosen.hours, place, monday_in(-1), [], now)
  App.new(Inputs {
    monday,
    place,
    earlier: [EarlierWeek { agenda: last_week, answers: Answers.new() }],
    agenda: Agenda.new(chosen.hours, place, monday, [], now),
    timers: timers.parse(timers_csv, Keywords.new(chosen), place, now, edit known),
    billing: chosen.billing(),
    sheet_times: chosen.sheet_times,
    names: known,
  })
}

fn render(edit session: ui.Session, edit app: App) -> tui.Frame {
  session.render((edit provider) => with ui.View = edit provider {
    show(edit app, (edit _app) => {})
  })
}

fn after_keys(keys: Str, take app: App = app_with()) -> (App, Text) {
  var session = ui.Session.new((80, 24))
  session.send_keys(keys, uses_alt: false)
  screen = render(edit session, edit app).text()
  (app, screen)
}

fn screen_after(keys: Str) -> Text { after_keys(keys).1 }

fn answers_after(keys: Str) -> List<Text> {
  (app, _) = after_keys(keys)
  app.answers.list.map(answer => "{app.describe(answer.span)} {answer.choice.label()}")
}

test "it opens at the first question, with its entries and suggestions" {
  expect screen_after("").contains(
    each(
      "3 questions (3:40)",
      "Mon 10:00-10:40 (0:40)",
      "Claimed twice. Which was it?",
      "Timer 09:00-10:40 Acme",
      "Timer 10:00-11:00 Globex: Audit",
      "1 Globex  on your timer",
      "2 Acme  on your timer",
      "Tue 11:00-12:00   Still to come",
    )
  )
}

test "one key answers each question, and goes on to the next" {
  expect answers_after("2b1")
    == ["Mon 10:00-10:40 Acme", "Mon 11:00-12:00 Break", "Tue 09:00-11:00 Acme"]
  expect screen_after("2b1").contains("No questions left")
  expect screen_after("2").contains("Mon 10:00-10:40 is now Acme.")
  expect not screen_after("2{down}").contains("is now")
}

test "looking around, or a number that isn't offered, answers nothing" {
  expect answers_after("{right}{right}{up}{down}{left}\r 3x9").is_empty()
}

test "Left and Right go round the questions" {
  expect answers_after("{left}b") == ["Tue 09:00-11:00 Break"]
  expect answers_after("{right}{right}{right}b") == ["Mon 10:00-10:40 Break"]
}

test "she can overrule a timer, or assign time that's still to come" {
  expect answers_after("{up}b") == ["Mon 09:00-10:00 Break"]
  expect answers_after("{left}{down}1") == ["Tue 11:00-12:00 Acme"]
}

test "x clears an answer, and u undoes each change in turn" {
  expect answers_after("1{up}{up}x").is_empty()
  expect answers_after("1{up}{up}xu") == ["Mon 10:00-10:40 Globex"]
  expect answers_after("1buu2") == ["Mon 10:00-10:40 Acme"]
  expect screen_after("u").contains("There's nothing to undo.")
}

test "d divides a stretch, and the rest is the next question" {
  expect screen_after("{right}d").contains(each("11:00-11:30 (0:30)", "11:30-12:00 (0:30)"))
  expect answers_after("{right}d{left}{down}{down}bd{right}12")
    == ["Mon 11:00-11:17 Break", "Mon 11:17-11:59 Globex", "Mon 11:59-12:00 Acme"]
  expect answers_after("d{up}1") == ["Mon 10:00-10:14 Globex"]
}

test "a division stays inside its stretch, and can be canceled" {
  expect answers_after("d{left}{left}{left}{up}b") == ["Mon 10:00-10:01 Break"]
  expect screen_after("d{right}{right}{right}bd").contains("A single minute can't be divided.")
  expect answers_after("d{escape}b") == ["Mon 10:00-10:40 Break"]
}

test "Esc closes the search over a division, and leaves the division open" {
  (empty, keys) = (App.new(load_morning()), "dpGlo{escape}")
  (_, screen) = after_keys(keys, empty)
  expect screen.contains("Divide Mon 09:00-12:00") and not screen.contains("Which project?")
  expect after_keys("{keys}b", empty).1
    .contains(each("Mon 09:00-10:30 ✓ Break", "Mon 10:30-12:00 ? Unclaimed"))
  expect after_keys("{keys}bu", empty).1
    .contains(each("1 question (3:00)", "Mon 09:00-12:00 ? Unclaimed"))
}

test "p finds a project by part of its name, or makes a new one" {
  expect answers_after("pcm\rpquib 1 \r") == ["Mon 10:00-10:40 Acme", "Mon 11:00-12:00 quib 1"]
  expect answers_after("pGlo{down}\r") == ["Mon 10:00-10:40 Glo"]
  expect answers_after("p{down}e\r") == ["Mon 10:00-10:40 Acme"]
  expect answers_after("dpInitech\r") == ["Mon 10:00-10:15 Initech"]
  expect answers_after("pAcme{escape}").is_empty()
  expect screen_after("pInitech").contains("New project: Initech")
}

test "a new project is suggested from then on, unless it's undone" {
  expect screen_after("pInitech\r").contains("2 Acme")
    and screen_after("pInitech\r").contains("3 Initech")
  expect not screen_after("pInitech\ru").contains("Initech")
}

test "e names the timer, and lets her correct a time that's refused" {
  expect screen_after("{left}e").contains(each("│ Acme  ", "Started on Tue 8 December at 09:00"))
  (typed, refusal) = each(
    ("half ten", "Type a time such as 16:30 or 9:05."),
    ("11:01", "That's later than this timer reaches."),
    ("8:00", "That's more than 12 hours after its start."),
    ("", "You haven't ended this timer, so type a time."),
  )

  expect screen_after("{left}e{typed}\r").contains(refusal)
  expect screen_after("{left}e{typed}\r{escape}u").contains("There's nothing to undo.")
  expect screen_after("{left}e{typed}\r{"\x7f".repeat(typed.size)}9:05\r")
    .contains(each("Tue 09:00-09:05   Acme", "Tue 09:05-11:00 ? Unclaimed"))
}

test "e says why it doesn't apply to a gap, or to a timer that was stopped" {
  expect screen_after(each("e", "{right}e")).contains("No timer here is running, forgotten")
}

test "an end is shown as hers, goes on to the next question, and is one step for undo" {
  expect screen_after("{left}e10:00\r")
    .contains(each("You ended the timer at Tue 10:00.", "Tue 10:00-11:00 (1:00)"))
  expect screen_after("{left}e10:00\r{up}").contains("You ended 09:00-10:00 Acme")
  expect screen_after("{left}e10:00\r{up}e10:30\r").contains("Tue 09:00-10:30   Acme")
  expect screen_after("{left}e10:00\r{each("u", "{up}e\r", "{up}e10:30\ruu")}")
    .contains("Tue 09:00-11:00 ? Timer left on")
}

test "a stopped timer is shown as hers only if it's just like the one that she ended" {
  (note, count) = each(("", 2), ("Audit", 1))
  lines = "Acme,2026-12-07 09:00,2026-12-07 10:00,{note}\nAcme,2026-12-07 09:00,,"
  twins = app_with(settings, "project,start,end,note\n{lines}")
  expect after_keys("e10:00\r{up}{up}", twins).1.count("You ended 09:00-10:00 Acme") == count
}

test "ending last week's timer changes the suggestions at once, and skips no question" {
  forgetful = app_with(settings, "project,start,end\nAcme,2026-12-01 09:00,2026-12-07 09:00")
  expect after_keys("e12:00\r", forgetful).1.contains("Mon 09:00-12:00 (3:00)")
  expect after_keys("e12:00\r{right}", forgetful).1.contains("1 Acme  as in 1 earlier week")
  expect not after_keys("e12:00\ru{left}", forgetful).1.contains("earlier week")
}

test "a range's suggestions are for its first stretch, and Esc goes back one dialog" {
  expect answers_after("rmon 10:50-11:10\r1")
    == ["Mon 10:50-11:00 Globex", "Mon 11:00-11:10 Globex"]
  expect screen_after("rMon 08:00-09:30\r")
    .contains(each("Mon 08:00-09:00   Outside your hours", "1 Acme  after this"))
  expect answers_after("rTue\rp{escape}b") == ["Tue 09:00-11:00 Break", "Tue 11:00-12:00 Break"]
  expect answers_after("{each("rTue", "rTue\r")}{escape}b") == ["Mon 10:00-10:40 Break"]
}

test "a range can be billed in a week with nothing in it" {
  expect after_keys("rSun 23:00-24:00\rpAcme\r", app_with(`{"hours": {}}`, "")).1
    .contains("Sun 23:00-24:00 ✓ Acme")
}

test "the gaps are filled only by Enter, and g says when there are none" {
  expect screen_after("g").contains("No gap of 10 minutes or less touches a project.")
  gappy = app_with(settings, "project,start,end\nAcme,2026-12-07 09:05,2026-12-07 12:00")
  expect after_keys("g1bpx", gappy).0.answers.list.is_empty()
  expect after_keys("g\r", gappy).1.contains("Mon 09:00-09:05 ✓ Acme")
}

test "the fullest screen names every key, and still has all five suggestions" {
  days =
    ["mon", "tue", "wed", "thu", "fri", "sat", "sun"].map(day => "\"{day}\": [\"09:00-12:00\"]")
  lines =
    List.filled_by(5, at => "P{at},2026-12-07 09:00,{if at < 3 { "2026-12-07 12:00" } else { "" }}")
  full = app_with("\{\"hours\": \{{days.join(", ")}}}", "project,start,end\n{lines.join("\n")}")
  skipped: List<Skipped> = [Skipped { title: "Call", problem: Problem.all[0] }]
  app = App.new(Inputs { ..full.inputs.value, skipped })
  expect after_keys("e12:00\r{up}", app).1.contains(
    each(
      "You ended 09:00-12:00 P",
      "and 3 more",
      "5 P4",
      "←→ question  p project  b break  d divide  x clear  u undo  s sheet  q quit",
      "e end a timer  a all alike  r a day or a range  g small gaps",
    )
  )
}

test "a long list scrolls" {
  lines = List.filled_by(
    40,
    at => "A,2026-12-08 09:{at.zero_pad(2)},2026-12-08 09:{(at + 1).zero_pad(2)}",
  )
  busy = app_with(settings, "project,start,end\n{lines.join("\n")}")
  expect after_keys("rTue\r", busy).1.contains(each("42 stretches (3:00)", "esc cancel"))
  expect not after_keys("rTue\r", busy).1.contains("Still to come")
  expect after_keys("rTue\r{down.repeat(32)}", busy).1.contains("Tue 11:00-12:00   Still to come")
}

test "s shows the totals, and says what they leave out" {
  expect squeezed(screen_after("s")).contains(
    each(
      "Draft sheet",
      "Acme 1:00 · · · · 1:00 1:00 ·",
      "Globex 0:20 · · · · 0:20 0:15 -0:05",
      "Open questions: 3:40, which isn't counted.",
      "Still to come: 1:00, which isn't counted.",
    )
  )
  expect squeezed(screen_after("2b1s"))
    .contains(each("Acme 1:40 2:00 · · · 3:40 3:45 +0:05", "Total 2:00 2:00 · · · 4:00 4:00 ·"))
  expect answers_after("s1bsb") == ["Mon 10:00-10:40 Break"]
}

const decimal_settings =
  `{"hours": {"mon": ["09:00-12:00"], "tue": ["09:00-12:00"]}, "sheet_times": "decimal"}`

test "only the sheet's table is in decimal hours" {
  in_decimal = app_with(decimal_settings)
  expect squeezed(after_keys("s", in_decimal).1).contains(
    each(
      "3 questions (3:40)",
      "Draft sheet in decimal hours",
      "Project Mon Tue Wed Thu Fri Worked Billed Change",
      "Globex 0.33 · · · · 0.33 0.25 -0.08",
      "Open questions: 3:40, which isn't counted.",
      "Still to come: 1:00, which isn't counted.",
    )
  )
  expect not screen_after("s").contains("decimal")

  keys = each("", "2", "d", "{left}e10:00\r", "rTue\r", "rTue\rb")
  expect after_keys(keys, in_decimal).1 == screen_after(keys)
}

test "only the week's row is titled Total, on the screen and in the file" {
  (name, title) = each(
    ("Total", "Total (project)"),
    ("TOTAL", "TOTAL (project)"),
    ("total", "total (project)"),
    ("Totals", "Totals"),
    ("Total 2", "Total 2"),
  )

  // A weekend leaves less room for titles, and so does a scroll bar.
  days = each(5, 6, 7)
  others = List.filled_by(each(0, 30), number => "Z{number.zero_pad(2)}")
  hours = ["mon", "tue", "wed", "thu", "fri", "sat", "sun"][..days].map(
    day => "\"{day}\": [\"09:00-12:00\"]"
  )
  var timer_lines = "project,start,end\nTotal 1,2026-12-07 09:00,2026-12-07 09:15\n"
  for at, other in others {
    timer_lines.add("{other},2026-12-07 10:{at.zero_pad(2)},2026-12-07 10:{(at + 1).zero_pad(2)}\n")
  }

  form = "\"sheet_times\": \"{each(SheetTimes.all).name}\""
  var app = app_with("\{\"hours\": \{{hours.join(", ")}}, {form}}", timer_lines)
  while app.stretches.find_where(stretch => stretch.status is :open(_) | :to_come) is some(at) {
    app.select(at)
    app.choose(:project(name))
  }

  // The rows are sorted by their names, and not by their titles.
  first: List<Text> = if title == name { ["Total 1", title] } else { [title, "Total 1"] }
  lines = csv.rows(app.finished_sheet() else panic("it's finished"), ',')[1..]
  expect lines.map(cells => cells[0]) == first + others + ["Total"]

  cells = lines.first_where(found => found[0] == title) else panic("it's one of them")
  expect squeezed(after_keys("s", app).1)
    .contains((cells[..1 + days] + cells[8..10]).join(" ") + " ·")
  expect after_keys("", app).1.contains("✓ {name}  ")
}

test "the chart shows each day, with the questions and the selection" {
  expect screen_after("{right}").lines()[1..4] == [
    "     9                       10                       11",
    " Mon Acme                    !!!!!!!!!!!!!!!!!Globex  █████████████████████████",
    " Tue ?????????????????????????????????????????????????░░░░░░░░░░░░░░░░░░░░░░░░░",
  ]
}

test "the evening of a forgotten timer is offered as a break, and then leaves the chart" {
  forgetful = app_with(settings, "project,start,end\nAcme,2026-12-07 09:00,")
  expect after_keys("", forgetful).1
    .contains(each("A timer was left on", "1 Acme  on your timer", " 23"))
  expect after_keys("1", forgetful).1.contains(each("1 Break  outside your hours", "2 Acme"))
  expect after_keys("11", forgetful).1.lines()[1].words().list() == ["9", "10", "11"]
}

test "a week with nothing in it takes any key" {
  (app, screen) = after_keys("1bdxuss{left}{right}{down}", app_with(`{"hours": {}}`, ""))
  expect app.answers.list.is_empty() and screen.contains("No questions left")
}

test "a screen of any size can be drawn" (columns: u8, rows: u8) {
  var app = app_with(), session = ui.Session.new((Int(columns), Int(rows)))
  _ = render(edit session, edit app)
}

test "no keys or clicks crash it, and only a key that answers adds an answer" (choices: List<u8>) {
  var app = app_with(), session = ui.Session.new((80, 24))
  _ = render(edit session, edit app)
  for choice in choices.first_items(40) {
    events = session.active_events()
    event = events[choice % events.size]
    before = app.answers.list
    session.send_event(event)
    _ = render(edit session, edit app)
    expect app.current() is not none
    if event is not :key(:char('1'..='5' | 'b' | 'x' | 'u') | :enter, _) {
      expect app.answers.list == before
    }
  }
}

test "the chart is drawn in the hour that the clocks repeat" (columns: u8) {
  monday = Date { year: 2026, month: 10, day: 19 }
  chosen = preferences.parse(`{"hours": {}}`)
  var known = Names.new(chosen)
  all = timers.parse(
    "project,start,end\nA,2026-10-25 02:50,2026-10-25 02:10",
    Keywords.new(chosen),
    berlin(),
    0,
    edit known,
  )
  var app = App.new(Inputs {
    monday,
    place: berlin(),
    agenda: Agenda.new(chosen.hours, berlin(), monday, [], all[0].reach),
    timers: all,
    billing: chosen.billing(),
    names: known,
  })

  var session = ui.Session.new((Int(columns), 24))
  expect columns < 10 or render(edit session, edit app).text().contains("█")
}
