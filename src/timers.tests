import system { FakeDisk }
import time { Date }
import ./agenda { Agenda }
import ./app { App }
import ./inputs { Inputs }
import ./local_time { minute_at }
import ./preferences { Preferences }
import ./testing/folders { claimed_in, load_folder, load_morning, morning_settings }
import ./testing/ics { call, file_of }
import ./testing/places { berlin, monday_in }
import ./timeline { Stretch }

with Fs, Disk, FileInfo, FileControl = FakeDisk.new()

// Reads timers in Berlin, at 15:00 on Friday 11 December 2026.
fn read_file(text: Str) -> List<Text> {
  (now, _) = readings("2026-12-11 15:00", berlin()) else panic("that's a time")
  var known = Names.new(Preferences {})
  parse(text, Keywords.new(Preferences {}), berlin(), now, edit known)
    .flat_map(timer => timer.entries())
    .map(timer => {
      start = berlin().format("%a %H:%M", local_time.moment_of(timer.span.start))
      project = if timer.choice is some(choice) { choice.label() } else { "?" }
      "{timer.kind.label} {project} {start} +{timer.span.length()} {timer.title}".trim()
    })
}

fn read_lines(lines: [Str]) -> List<Text> { read_file("project,start,end\n{lines.join("\n")}") }

test "times are local unless they have an offset, and seconds are dropped" {
  expect read_lines([
    "Acme,2026-12-07 09:00,2026-12-07 10:30",
    "acme, 2026-12-07T10:00:59Z ,2026-12-07T11:10:01+01:00",
    ",2026-12-07 12:00,2026-12-07 12:05",
    "Acme,2026-12-07 13:00:10,2026-12-07 13:00:50",
  ]) == ["Timer Acme Mon 09:00 +90", "Timer Acme Mon 11:00 +10", "Timer ? Mon 12:00 +5"]
}

test "a spreadsheet's file is read too" {
  expect read_file(
    "\u{feff}Note;End;Start;Project\r\nAudit;2026-12-07 10:00;2026-12-07 09:00;Acme\r\n"
  ) == ["Timer Acme Mon 09:00 +60 Audit"]
  expect read_file(each("", "project,start,end\n")).is_empty()
}

test "a running timer reaches to the next timer, to midnight or to now" {
  expect read_lines([
    "Globex,2026-12-07 11:00,",
    "Acme,2026-12-07 09:00,",
    "Acme,2026-12-11 14:00,",
    "Acme,2026-12-11 16:00,",
  ])
    == [
      "Running Globex Mon 11:00 +780",
      "Running Acme Mon 09:00 +120",
      "Running Acme Fri 14:00 +60",
    ]
}

test "a timer can run through the hour that the clocks repeat" {
  expect read_lines(["Acme,2026-10-25 02:50,2026-10-25 02:10"]) == ["Timer Acme Sun 02:50 +20"]
}

test "a mistake is reported with its line" {
  expect read_file("project,begin,end\n") fails BadTimer { line: 1, problem: :no_column }
  expect read_lines([
    "Acme,2026-12-07 09:00,",
    each("A,2026-12-07,", "A,,", "A,2026-12-07 09:00,noon"),
  ]) fails BadTimer { line: 3, problem: :bad_time }
  expect read_lines(["Acme,2026-12-07 09:00,2026-12-07 08:59"]) fails BadTimer {
    line: 2,
    problem: :backward,
  }
}

// Returns what an hour's timer on Monday claims. Her words for breaks are "lunch" and "dentist".
fn claimed_by_timer(project: Str) -> List<Text> {
  settings = `{"projects": [{"name": "Lunch Box Ltd"}], "breaks": ["lunch", "dentist"]}`
  claimed_in(load_folder([], ["{project},2026-12-07 12:00,2026-12-07 13:00"], settings))
}

test "a timer named \"Lunch break\" isn't billed without a question" {
  expect claimed_by_timer("Lunch break") == ["Mon 12:00-13:00 ? Claimed twice"]
}

test "a timer with a word for a break is charged unasked only if it's a project of hers" {
  words: List<Text> = ["", "Lunch", "DENTIST", "Lunchtime", "Box Ltd", "(team)"]
  written = [each(words), each(words)].filter(word => not word.is_empty())
  name = written.join(" ")
  status = if written.is_empty() {
    "? No project"
  } else if name == "Lunch Box Ltd" or not (written.has("Lunch") or written.has("DENTIST")) {
    name
  } else if written.size == 1 {
    "Break"
  } else {
    "? Claimed twice"
  }

  expect claimed_by_timer(name) == ["Mon 12:00-13:00 {status}"]
}

test "a timer isn't matched to a project's keywords, and \"Coffee break\" is a project" {
  settings = morning_settings.replace(`"Acme"`, `"Acme", "keywords": ["warehouse"]`)
  lines: List<Text> = [
    "warehouse,2026-12-07 09:00,2026-12-07 11:00",
    "Coffee break,2026-12-07 11:00,2026-12-07 12:00",
  ]
  expect claimed_in(load_morning([], lines, settings))
    == ["Mon 09:00-11:00 warehouse", "Mon 11:00-12:00 Coffee break"]
}

// Returns the first suggestion for each question about a timer that was left on.
fn first_suggestions(inputs: Inputs) -> List<Text> {
  var app = App.new(inputs), firsts = List<Text>()
  for at, stretch in copy app.stretches {
    if stretch.status is not :open(:timer_left_on) { continue }
    app.select(at)
    firsts.push(app.suggestions()[0].choice.label())
  }

  firsts
}

test "a timer that was stopped days later is asked about, in both weeks" {
  over_the_weekend: List<Text> = ["Acme,2026-12-04 15:00,2026-12-08 09:05"]
  inputs = load_folder([file_of([call(7, 10)])], over_the_weekend, place: berlin())
  expect claimed_in(inputs) == [
    "Mon 00:00-09:00 ? Timer left on",
    "Mon 09:00-10:00 ? Timer left on",
    "Mon 10:00-11:00 Acme",
    "Mon 11:00-17:00 ? Timer left on",
    "Mon 17:00-24:00 ? Timer left on",
    "Tue 00:00-09:00 ? Timer left on",
    "Tue 09:00-09:05 ? Timer left on",
  ]
  expect first_suggestions(inputs) == ["Break", "Acme", "Acme", "Break", "Break", "Acme"]
  expect claimed_in(
    load_folder(timers: over_the_weekend, monday: monday_in(-1), place: berlin())
  )[0] == "Fri 15:00-17:00 ? Timer left on"
}

test "a timer is believed for 12 hours, and not a minute more" {
  lines: List<Text> = [
    "Acme,2026-12-07 09:00,2026-12-07 21:00",
    "Acme,2026-12-08 09:00,2026-12-08 21:01",
  ]
  expect claimed_in(load_folder(timers: lines, place: berlin())) == [
    "Mon 09:00-17:00 Acme",
    "Mon 17:00-21:00 ? After hours",
    "Tue 09:00-17:00 ? Timer left on",
    "Tue 17:00-21:01 ? Timer left on",
  ]
}

// Each stretch of the week, with its suggestions in order.
fn stretches_and_offers(take inputs: Inputs) -> List<(Stretch, List<Choice>)> {
  var app = App.new(inputs), shown = List<(Stretch, List<Choice>)>()
  for at, stretch in copy app.stretches {
    app.select(at)
    shown.push((stretch, app.suggestions().map(suggestion => suggestion.choice)))
  }

  shown
}

test "a timer is treated as a running one exactly when more than 12 hours really passed" {
  // The first two run through a change of the clocks, and the last begins in the week before.
  (month, day) = each((3, 28), (10, 24), (12, 7), (12, 6))
  minutes = each(720, 721, 3000)
  place = berlin()
  start = minute_at(place, Date { year: 2026, month, day }, 22 * 60)
  [from, to] = [start, start + minutes].map(minute => {
    place.format("%Y-%m-%d %H:%M", local_time.moment_of(minute))
  }) else panic("there are two")

  line = "{each("Acme", "break", "")},{from},{to}"
  monday = place.to_local(local_time.moment_of(start + 720)).date.monday()
  maybe = call(7, 23, "STATUS:TENTATIVE SUMMARY:Globex")
  inputs = load_folder([file_of([maybe, call(8, 9)])], [line], monday: monday, place: place)
  running = inputs.week(inputs.ends).entries.map(found => if found.kind is :timer {
    Entry { ..found, kind: :running_timer }
  } else {
    found
  })

  as_running = Inputs {
    ..inputs,
    agenda: Agenda { ..inputs.agenda, appointments: running },
    timers: [],
  }

  is_alike = stretches_and_offers(inputs) == stretches_and_offers(as_running)
  expect is_alike == (minutes > 720)
}
