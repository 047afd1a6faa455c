import ./agenda { Agenda }
import ./answers { Answer }
import ./entry { Entry }
import ./testing/places { berlin }
import ./wording

const acme = Choice.project("Acme")

fn entry_at(
  start: Int,
  end: Int,
  title: Str,
  kind: entry.Kind = :appointment,
  choice: Choice? = none,
) -> Entry {
  Entry { span: Span { start, end }, kind, title, choice }
}

// A week of 100 minutes, of which 90 have passed. She works throughout.
fn week_with(entries: List<Entry>) -> Week {
  span = Span { start: 0, end: 100 }
  Week { span, midnights: [0], hours: [span], entries, now: 90 }
}

fn answered(start: Int, end: Int, choice: Choice) -> Answers {
  Answers.of([Answer { span: Span { start, end }, choice }]) else panic("there's only one")
}

// Returns the starts of the questions that are like the stretch with this minute.
fn alike_at(minute: Int, entries: List<Entry>, given: Answers = Answers.new()) -> List<Int> {
  week = week_with(entries)
  chosen =
    week.cut(given).first_where(stretch => stretch.span.has(minute)) else panic("it's in the week")
  alike(week, given, chosen).stretches.map(stretch => Int(stretch.span.start))
}

test "questions are alike if they have just the same titles, whatever timers run" {
  entries: List<Entry> = [
    entry_at(0, 5, "Gym"),
    entry_at(10, 15, " GYM", :tentative),
    entry_at(13, 25, "Sync", :timer, acme),
    entry_at(20, 40, "gym"),
    entry_at(25, 30, "Sync"),
    entry_at(30, 35, "Gym", :tentative),
    entry_at(35, 40, ""),
    entry_at(40, 45, "Gym", :timer),
    entry_at(50, 55, "Gym class"),
    entry_at(60, 65, "Sync"),
    entry_at(60, 65, "Gym"),
    entry_at(70, 75, "Gym", choice: acme),
    entry_at(85, 95, "Gym"),
  ]

  expect alike_at(each(0, 20), entries) == [0, 10, 13, 20, 30, 85]
  expect alike_at(60, entries) == [25, 60] and alike_at(35, entries) == [35]
  expect alike_at(each(15, 70, 90), entries) fails Refusal.not_a_question
  expect alike_at(each(5, 40), entries) fails Refusal.no_title
  expect alike_at(0, [entry_at(0, 5, " ")]) fails Refusal.no_title
}

test "a new claim finds the questions like it, and isn't listed itself" {
  first = entry_at(0, 5, "Call", :tentative, acme)
  given = answered(0, 5, :on_break)
  expect alike_at(each(0, 10), [first, entry_at(10, 15, "Call")], given) == [10]
  expect alike_at(0, [first], given) fails Refusal.none_alike
}

fn outline(listed: Batch) -> List<(Int, Int, timeline.Status)> {
  listed.stretches.map(stretch => (stretch.span.start, stretch.span.end, stretch.status))
}

test "a range lists all but breaks and answers, and cuts what's partly inside" {
  entries: List<Entry> = [
    entry_at(0, 20, "", :timer, acme),
    entry_at(20, 30, "Lunch", choice: :on_break),
    entry_at(30, 35, "Lunch", :tentative, :on_break),
    entry_at(40, 45, "Call", choice: acme),
    entry_at(92, 95, "Lunch", choice: :on_break),
  ]

  week = Week {
    ..week_with(entries),
    hours: [Span { start: 0, end: 60 }, Span { start: 90, end: 100 }],
  }

  given = answered(40, 50, :on_break)
  expect outline(in_range(Range { span: Span { start: 15, end: 97 } }, week, given)) == [
    (15, 20, :claimed(acme)),
    (30, 35, :open(:tentative)),
    (35, 40, :open(:gap)),
    (50, 60, :open(:gap)),
    (60, 90, :off),
    (90, 92, :to_come),
    (95, 97, :to_come),
  ]

  span = each(Span { start: 20, end: 30 }, Span { start: 40, end: 50 })
  expect in_range(Range { span }, week, given) fails Refusal.none_in_range
}

// Lists a range in an empty week in Berlin, on whose Sunday the clocks change.
fn typed_range(typed: Str, monday: Date = Date { year: 2026, month: 10, day: 19 }) -> List<Text> {
  settings = preferences.parse(`{"hours": {"thu": ["13:00-17:00", "09:00-12:00", "11:00-12:30"]}}`)
  week = Agenda.new(settings.hours, berlin(), monday, [], 0).with_timers([])
  in_range(read_range(typed, week, monday, berlin()), week, Answers.new()).stretches
    .map(stretch => {
      "{wording.day_and_time(berlin(), stretch.span.start)} +{stretch.span.length()}"
    })
}

test "a day is its shifts, and a range's times are read as those of her hours" {
  expect typed_range(each("Thu", " tHU "))
    == ["Thu 09:00 +120", "Thu 11:00 +60", "Thu 12:00 +30", "Thu 13:00 +240"]
  expect typed_range(each("sat 9:05-24:00", "SAT  09:05 - 24:00")) == ["Sat 09:05 +895"]
  expect typed_range("Sun 02:30-03:00") == ["Sun 02:30 +90"]

  spring = Date { year: 2026, month: 3, day: 23 }
  expect typed_range("Sun 00:00-24:00", spring) == ["Sun 00:00 +1380"]
  expect typed_range("Sun 02:00-03:00", spring) fails Refusal.skipped_times
}

test "a range that isn't within one day is refused" {
  expect typed_range(each("", "Th", "10:00-12:00", "Thu-Fri")) fails Refusal.not_a_day
  expect typed_range(
    "Thu {each("12:00-11:00", "12:00-12:00", "22:00-00:00", "22:00-24:01", "9-5", "Fri")}"
  ) fails Refusal.bad_times
  expect typed_range("Sat") fails Refusal.no_hours
}

test "a small gap gets the project before it, or else the one after it" {
  globex = Choice.project("Globex")
  entries: List<Entry> = [
    entry_at(2, 5, "", choice: acme),
    entry_at(15, 20, "", choice: globex),
    entry_at(31, 35, "", choice: :on_break),
    entry_at(36, 40, "", :tentative, acme),
    entry_at(41, 45, "Sync"),
    entry_at(50, 60, "Sync"),
    entry_at(60, 85, "", choice: acme),
  ]

  (week, given) = (week_with(entries), answered(41, 45, globex))
  expect small_gaps(week, given).stretches
      .map(gap => (gap.span.start, gap.span.end, project_beside(week, given, gap.span)))
    == [(0, 2, acme), (5, 15, acme), (40, 41, globex), (45, 50, globex), (85, 90, acme)]
  expect small_gaps(week_with([entry_at(5, 90, "Sync")]), Answers.new()) fails Refusal.no_gaps
}

test "a gap isn't given the project of a gap that's filled with it" {
  week = Week {
    ..week_with([entry_at(0, 40, "", choice: acme), entry_at(50, 90, "Sync")]),
    midnights: [0, 45],
  }

  expect outline(small_gaps(week, Answers.new())) == [(40, 45, :open(:gap))]
}
