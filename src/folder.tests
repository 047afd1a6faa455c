// Loads folders of calendars, for the week of Monday 7 December 2026 with the default hours.
import system { FakeDisk }
import ./wording
import ./app { App }

with Fs, Disk, FileInfo, FileControl = FakeDisk.new()

const this_monday = Date { year: 2026, month: 12, day: 7 }

// Each event's lines are separated by spaces. Of two lines with one name, the first is read.
fn file_of(events: [Text]) -> Text {
  body = events.map(event => "BEGIN:VEVENT\n{event.replace(" ", "\n")}\nEND:VEVENT\n").join("")
  "BEGIN:VCALENDAR\n{body}END:VCALENDAR\n"
}

// An hour's call, on this day of December.
fn call(day: Int, hour: Int, extra: Str = "") -> Text {
  "{extra} UID:call SUMMARY:Acme-call DTSTART:{december(day, hour)} DURATION:PT1H"
}

fn december(day: Int, hour: Int) -> Text { "202612{day.zero_pad(2)}T{hour.zero_pad(2)}0000" }

// The files are named in this order, and replace any earlier calendars. The week is over.
fn load_files(files: [Text], monday: Date = this_monday) -> Inputs {
  Fs.files.retain((name, _) => not name.ends_with(".ics"))
  Fs.write_file(
    "work/settings.json",
    `{"projects": [{"name": "Acme"}, {"name": "Globex"}], "email": "ann@example.com"}`,
  )
  for at, file in files { Fs.write_file("work/{at}.ics", file) }
  load("work", monday, Zone.new_utc(), minute_at(Zone.new_utc(), weeks_before(monday, -1), 0))
}

// Lists the stretches that aren't unclaimed, as in "Mon 10:00-11:00 Acme".
fn claimed_in(inputs: Inputs) -> List<Text> {
  inputs.week.cut(inputs.answers)
    .filter(stretch => stretch.status is not :open(:gap) | :off)
    .map(stretch => {
      day = wording.day_name(inputs.place, stretch.span)
      times = wording.times(inputs.place, stretch.span)
      "{day} {times} {wording.status_text(stretch.status).trim()}"
    })
}

test "what Outlook shows as tentative or free is a question" {
  shown_as = "STATUS:CONFIRMED TRANSP:OPAQUE X-MICROSOFT-CDO-BUSYSTATUS"
  file = file_of([
    call(7, 10, "UID:a {shown_as}:TENTATIVE"),
    call(8, 10, "UID:b {shown_as}:FREE"),
    call(9, 10, "UID:c {shown_as}:BUSY"),
  ])
  expect claimed_in(load_files([file]))
    == ["Mon 10:00-11:00 ? Tentative", "Tue 10:00-11:00 ? Tentative", "Wed 10:00-11:00 Acme"]
}

// What one line of an event says about whether the meeting took place.
type Signal = took_place | in_doubt | called_off

const statuses: List<(Text, Signal)> = [
  ("", :took_place),
  ("STATUS:CONFIRMED", :took_place),
  ("STATUS:TENTATIVE", :in_doubt),
  ("STATUS:CANCELLED", :called_off),
]

const transparencies: List<(Text, Signal)> = [
  ("", :took_place),
  ("TRANSP:OPAQUE", :took_place),
  ("TRANSP:TRANSPARENT", :in_doubt),
]

const replies: List<(Text, Signal)> = [
  ("", :took_place),
  ("ATTENDEE;PARTSTAT=ACCEPTED:mailto:ann@example.com", :took_place),
  ("ATTENDEE;PARTSTAT=TENTATIVE:mailto:ann@example.com", :in_doubt),
  ("ATTENDEE;PARTSTAT=DECLINED:mailto:ann@example.com", :called_off),
]

const outlook_statuses: List<(Text, Signal)> = [
  ("", :took_place),
  ("X-MICROSOFT-CDO-BUSYSTATUS:BUSY", :took_place),
  ("X-MICROSOFT-CDO-BUSYSTATUS:OOF", :took_place),
  ("X-MICROSOFT-CDO-BUSYSTATUS:WORKINGELSEWHERE", :took_place),
  ("X-MICROSOFT-CDO-BUSYSTATUS:TENTATIVE", :in_doubt),
  ("X-MICROSOFT-CDO-BUSYSTATUS:FREE", :in_doubt),
]

test "a meeting is charged only if none of its lines puts it in doubt, in any case" {
  lines = [each(statuses), each(transparencies), each(replies), each(outlook_statuses)]
  text = lines.map(line => line.0).join(" ")
  expected: List<Text> = if lines.any(line => line.1 is :called_off) {
    []
  } else if lines.any(line => line.1 is :in_doubt) {
    ["Mon 10:00-11:00 ? Tentative"]
  } else {
    ["Mon 10:00-11:00 Acme"]
  }

  for spelling in [text, text.lower_ascii()] {
    expect claimed_in(load_files([file_of([call(7, 10, spelling)])])) == expected
  }
}

const last_friday = "DTSTAMP:20261204T160000Z"
const this_friday = "DTSTAMP:20261211T160000Z"

fn old_file(events: [Text]) -> Text { file_of(events.map(event => "{event} {last_friday}")) }

fn new_file(events: [Text]) -> Text { file_of(events.map(event => "{event} {this_friday}")) }

// Daily at 10:00, three times from Monday.
fn series(extra: Str = "") -> Text { call(7, 10, "{extra} RRULE:FREQ=DAILY;COUNT=3") }

// The series' occurrence on this day, at another hour.
fn moved(day: Int, hour: Int, extra: Str = "") -> Text {
  call(day, hour, "{extra} RECURRENCE-ID:{december(day, 10)}")
}

const not_tuesday = "EXDATE:20261208T100000"
const canceled = "STATUS:CANCELLED"
const monday_and_wednesday: List<Text> = ["Mon 10:00-11:00 Acme", "Wed 10:00-11:00 Acme"]

// The outcome has to be the same with the files' names swapped.
fn claimed(files: [Text]) -> List<Text> {
  found = claimed_in(load_files(files))
  expect claimed_in(load_files(files.reversed())) == found
  found
}

test "a call that was moved is billed once" {
  files = [old_file([call(7, 10)]), new_file([call(7, 14, "SEQUENCE:1")])]
  expect claimed(files) == ["Mon 14:00-15:00 Acme"]

  var app = App.new(load_files(files))
  while not app.questions().is_empty() { app.choose(:on_break) }
  expect (app.finished_sheet() else "").replace("\"", "").lines()[1..] == [
    "Acme,1:00,0:00,0:00,0:00,0:00,0:00,0:00,1:00,1:00,4",
    "Total,1:00,0:00,0:00,0:00,0:00,0:00,0:00,1:00,1:00,4",
  ]
}

test "a call that the newer export cancels isn't charged" {
  expect claimed([old_file([call(8, 10)]), new_file([call(8, 10, canceled)])]).is_empty()
}

test "a series follows its newest copy" {
  expect claimed([old_file([series()]), new_file([series(not_tuesday), moved(9, 15)])])
    == ["Mon 10:00-11:00 Acme", "Wed 15:00-16:00 Acme"]
}

test "a moved occurrence is dropped when a newer series excludes its date" {
  expect claimed([old_file([series(), moved(8, 15)]), new_file([series(not_tuesday)])])
    == monday_and_wednesday
}

test "a canceled occurrence replaces that of a series in another file" {
  expect claimed([old_file([series()]), new_file([moved(8, 10, canceled)])]) == monday_and_wednesday
}

test "an occurrence that tied copies disagree about is tentative" {
  expect claimed([old_file([series()]), old_file([series(not_tuesday)])])
    == ["Mon 10:00-11:00 Acme", "Tue 10:00-11:00 ? Tentative", "Wed 10:00-11:00 Acme"]
}

test "a higher SEQUENCE outranks a later DTSTAMP" {
  expect claimed([
    old_file([call(7, 10, "SEQUENCE:2")]),
    new_file([call(7, 14, "SEQUENCE:1"), call(8, 10, "UID:other")]),
  ]) == ["Mon 10:00-11:00 Acme", "Tue 10:00-11:00 Acme"]
}
