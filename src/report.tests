import time { Date }
import zone { Zone }
import ./agenda { Agenda }
import ./answers { Answer }
import ./entry { Choice, Entry }
import ./preferences
import ./span { Span }

test "the sheet is finished once the last minute is answered" {
  // Monday 5 January 1970 began at minute 5760.
  settings = preferences.parse(`{"hours": {"mon": ["00:00-01:00"], "sun": ["23:00-24:00"]}}`)
  timer = Entry {
    span: Span { start: 5760, end: 5819 },
    kind: :timer,
    title: "",
    choice: :project("b, Inc."),
  }

  monday = Date { year: 1970, month: 1, day: 5 }
  bare = Agenda.new(settings.hours, Zone.new_utc(), monday, [], 99_999).with_timers([])
  week = Week { ..bare, entries: [timer] }
  var given = Answers.new()
  given.record(Answer { span: Span { start: 15_780, end: 15_815 }, choice: :project("=A1") })
  given.record(Answer { span: Span { start: 15_815, end: 15_840 }, choice: :project("b, Inc.") })
  expect finished_csv(week, given, settings.billing(), each(SheetTimes.all)) is none

  given.record(Answer { span: Span { start: 5819, end: 5820 }, choice: :on_break })
  text = finished_csv(week, given, settings.billing(), :clock) else panic("it isn't finished")
  expect text.starts_with("\u{feff}")
  expect csv.rows(text, ',').map(cells => cells.join("|")) == [
    "Project|Mon|Tue|Wed|Thu|Fri|Sat|Sun|Worked|Billed|Units",
    "'=A1|0:00|0:00|0:00|0:00|0:00|0:00|0:35|0:35|0:30|2",
    "b, Inc.|0:59|0:00|0:00|0:00|0:00|0:00|0:25|1:24|1:15|5",
    "Total|0:59|0:00|0:00|0:00|0:00|0:00|1:00|1:59|1:45|7",
  ]
}

test "no project's name can shift the figures, or add a row" (name: Text) {
  row = Row { project: name, by_day: [1, 2, 3, 4, 5, 6, 600], worked: 621, billed: 615 }
  (times, figures) = each(
    (SheetTimes.clock, "0:01|0:02|0:03|0:04|0:05|0:06|10:00|10:21|10:15|41"),
    (SheetTimes.decimal, "0.02|0.03|0.05|0.07|0.08|0.10|10.00|10.35|10.25|41"),
  )

  lines = csv.rows(csv_text(cells([row, row], 15, times)), ',')
  expect lines.size == 3
  for line in lines[1..] { expect line[1..].join("|") == figures }
}

test "a name with quotes, commas or accents reads back as it was" {
  title = each(`Müller "A", Inc.`, "a;b", "two\nlines", "東京")
  expect csv.rows(csv_text([[title, "1:00"]]), ',') == [[title, "1:00"]]
}
