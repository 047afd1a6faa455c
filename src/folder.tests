// Loads folders of calendars, for the week of Monday 7 December 2026 with the default hours.
import system { FakeDisk }
import ./app { App }
import ./entry { Choice, Entry, Kind }
import ./suggestions { Reason }
import ./testing/folders { claimed, claimed_in, load_folder }
import ./testing/ics { call, file_of, new_file, old_file }
import ./testing/places { berlin, monday_in, this_monday }
import ./timeline { Stretch }

with Fs, Disk, FileInfo, FileControl = FakeDisk.new()

// An hour's appointment for each title, one after another from 09:00 on Monday.
fn titled(titles: [Text]) -> List<Text> {
  List.filled_by(titles.size, at => {
    file_of([call(7, 9 + at, "UID:{at}")]).replace("Acme-call", titles[at])
  })
}

test "an emoji is a keyword for just that emoji" {
  settings = """
    \{"projects": [\{"name": "Acme", "keywords": ["⚙\u{fe0f}"]},
    \{"name": "Globex", "keywords": ["🚀"]}], "breaks": ["lunch", "☕\u{fe0f}"]}
    """
  unrelated = each("✈\u{fe0f} Flight to Rome", "☎\u{fe0f} Call with Sam")
  expect claimed_in(load_folder(titled([unrelated, "⚙Standup", "🚀 Launch"]), settings: settings))
    == ["Mon 09:00-10:00 ? No project", "Mon 10:00-11:00 Acme", "Mon 11:00-12:00 Globex"]
}

test "an emoji or an invisible character doesn't hide the word after it" {
  settings = `{"projects": [{"name": "Acme"}, {"name": "Globex"}], "breaks": ["lunch"]}`
  title = each("🍽\u{fe0f}Lunch at Acme", "\u{200e}Lunch at Acme", "⚙\u{fe0f}Globex call with Acme")
  expect claimed_in(load_folder(titled([title]), settings: settings))
    == ["Mon 09:00-10:00 ? Claimed twice"]
}

// Returns what an hour's timer on Monday claims. Her words for breaks are "lunch" and "dentist".
fn claimed_by_timer(project: Str) -> List<Text> {
  settings = `{"projects": [{"name": "Lunch Box Ltd"}], "breaks": ["lunch", "dentist"]}`
  claimed_in(load_folder([], ["{project},2026-12-07 12:00,2026-12-07 13:00"], settings))
}

test "a timer named \"Lunch break\" isn't billed without a question" {
  expect claimed_by_timer("Lunch break") == ["Mon 12:00-13:00 ? Claimed twice"]
}

test "a timer with a word for a break is charged unasked only if it's a project of hers" {
  words: List<Text> = ["", "Lunch", "DENTIST", "Lunchtime", "Box Ltd", "(team)"]
  written = [each(words), each(words)].filter(word => not word.is_empty())
  name = written.join(" ")
  status = if written.is_empty() {
    "? No project"
  } else if name == "Lunch Box Ltd" or not (written.has("Lunch") or written.has("DENTIST")) {
    name
  } else if written.size == 1 {
    "Break"
  } else {
    "? Claimed twice"
  }

  expect claimed_by_timer(name) == ["Mon 12:00-13:00 {status}"]
}

// Returns the first suggestion for each question about a timer that was left on.
fn first_suggestions(inputs: Inputs) -> List<Text> {
  var app = App.new(inputs), firsts = List<Text>()
  for at, stretch in copy app.stretches {
    if stretch.status is not :open(:timer_left_on) { continue }
    app.select(at)
    firsts.push(app.suggestions()[0].choice.label())
  }

  firsts
}

test "a timer that was stopped days later is asked about, in both weeks" {
  over_the_weekend: List<Text> = ["Acme,2026-12-04 15:00,2026-12-08 09:05"]
  inputs = load_folder([file_of([call(7, 10)])], over_the_weekend, place: berlin())
  expect claimed_in(inputs) == [
    "Mon 00:00-09:00 ? Timer left on",
    "Mon 09:00-10:00 ? Timer left on",
    "Mon 10:00-11:00 Acme",
    "Mon 11:00-17:00 ? Timer left on",
    "Mon 17:00-24:00 ? Timer left on",
    "Tue 00:00-09:00 ? Timer left on",
    "Tue 09:00-09:05 ? Timer left on",
  ]
  expect first_suggestions(inputs) == ["Break", "Acme", "Acme", "Break", "Break", "Acme"]
  expect claimed_in(
    load_folder(timers: over_the_weekend, monday: monday_in(-1), place: berlin())
  )[0] == "Fri 15:00-17:00 ? Timer left on"
}

test "a timer is believed for 12 hours, and not a minute more" {
  lines: List<Text> = [
    "Acme,2026-12-07 09:00,2026-12-07 21:00",
    "Acme,2026-12-08 09:00,2026-12-08 21:01",
  ]
  expect claimed_in(load_folder(timers: lines, place: berlin())) == [
    "Mon 09:00-17:00 Acme",
    "Mon 17:00-21:00 ? After hours",
    "Tue 09:00-17:00 ? Timer left on",
    "Tue 17:00-21:01 ? Timer left on",
  ]
}

// Each stretch of the week, with its suggestions in order.
fn stretches_and_offers(take inputs: Inputs) -> List<(Stretch, List<Choice>)> {
  var app = App.new(inputs), shown = List<(Stretch, List<Choice>)>()
  for at, stretch in copy app.stretches {
    app.select(at)
    shown.push((stretch, app.suggestions().map(suggestion => suggestion.choice)))
  }

  shown
}

test "a timer is treated as a running one exactly when more than 12 hours really passed" {
  // The first two run through a change of the clocks, and the last begins in the week before.
  (month, day) = each((3, 28), (10, 24), (12, 7), (12, 6))
  minutes = each(720, 721, 3000)
  place = berlin()
  start = minute_at(place, Date { year: 2026, month, day }, 22 * 60)
  [from, to] = [start, start + minutes].map(minute => {
    place.format("%Y-%m-%d %H:%M", local_time.moment_of(minute))
  }) else panic("there are two")

  line = "{each("Acme", "break", "")},{from},{to}"
  monday = place.to_local(local_time.moment_of(start + 720)).date.monday()
  maybe = call(7, 23, "STATUS:TENTATIVE SUMMARY:Globex")
  inputs = load_folder([file_of([maybe, call(8, 9)])], [line], monday: monday, place: place)
  running = inputs.week(inputs.ends).entries.map(found => if found.kind is :timer {
    Entry { ..found, kind: :running_timer }
  } else {
    found
  })

  as_running = Inputs {
    ..inputs,
    bare_week: timeline.Week { ..inputs.bare_week, entries: running },
    timers: [],
  }

  is_alike = stretches_and_offers(inputs) == stretches_and_offers(as_running)
  expect is_alike == (minutes > 720)
}

test "her end counts in the timer's week, in later weeks and in their suggestions" {
  over_the_weekend: List<Text> = ["Acme,2026-12-04 15:00,2026-12-08 09:05"]
  timer = load_folder(timers: over_the_weekend).timers[0]
  var ends = Ends {}
  ends.set(timer, timer.start + 120)
  folders.save_ends(ends)
  expect claimed_in(load_folder(timers: over_the_weekend, monday: monday_in(-1)))
    == ["Fri 15:00-17:00 Acme"]
  expect claimed_in(load_folder(timers: over_the_weekend)).is_empty()

  var app = App.new(load_folder(timers: over_the_weekend))
  app.select(4)
  expect app.suggestions()[0].reason == :habit(1)
}

// Returns the reason for each suggestion at this hour of next Monday.
fn reasons_next_week(files: [Text], hour: Int) -> List<Reason> {
  inputs = load_folder(files, monday: monday_in(1))
  start = minute_at(inputs.place, inputs.monday, hour * 60)
  stretch = Stretch { span: Span { start, end: start + 60 }, status: :open(:gap) }
  suggestions.suggest(
    inputs.week(inputs.ends),
    [stretch],
    stretch.span,
    inputs.history(inputs.ends),
    [],
    inputs.place,
  ).map(suggestion => suggestion.reason)
}

test "suggestions draw only on the meetings that took place" {
  free = call(7, 12, "UID:free X-MICROSOFT-CDO-BUSYSTATUS:FREE")
  files = [old_file([call(7, 10)]), new_file([call(7, 14), free])]
  expect reasons_next_week(files, each(10, 12)).is_empty()
  expect reasons_next_week(files, 14) == [:habit(1)]
}

test "her answer stands when a newer export moves the call" {
  old = old_file([call(7, 10)])
  var app = App.new(load_folder([old]))
  app.select(1)
  app.choose(:project("Globex"))
  io.make_folders("work/answers")
  save_answers("work", this_monday, app.answers)
  expect claimed([old, new_file([call(7, 14)])])
    == ["Mon 10:00-11:00 ✓ Globex", "Mon 14:00-15:00 Acme"]
}
