import tasks
import time { Date }
import ../local_time
import ../testing/ics { file_of, with_zone }
import ../testing/places { berlin }
import ./copies { Calendar }

// Reads a calendar in Berlin, for the fortnight from Monday 19 October 2026. The clocks go back on
// the 25th there, and on 1 November in New York.
fn read_bytes(bytes: [u8]) -> Calendar {
  settings = preferences.parse(
    `{"projects": [{"name": "Acme"}, {"name": "Globex"}], "email": "ann@example.com"}`
  )
  start = local_time.minute_at(berlin(), Date { year: 2026, month: 10, day: 19 }, 0)
  window = Span { start, end: start + 14 * 1440 + 60 }
  var known = Zones.new(berlin(), [], window)
  copies.combine(parse(bytes, settings, edit known), settings, window)
}

fn times_in(calendar: Calendar) -> List<Text> {
  calendar.entries.map(found => {
    "{berlin().format("%d %H:%M", local_time.moment_of(found.span.start))} +{found.span.length()}"
  })
}

fn times(events: [Text]) -> List<Text> { times_in(read_bytes(file_of(events))) }

const an_hour = "DTSTART:20261019T090000 DURATION:PT1H"

test "a time is in UTC, in a named zone or in her own" {
  expect times([
    "DTSTART:20261019T090000Z DTEND:20261019T093000Z",
    "DTSTART;TZID=America/New_York:20261019T090000 DTEND:20261019T160000",
    an_hour,
  ]) == ["19 11:00 +30", "19 15:00 +60", "19 09:00 +60"]
}

test "all-day events, reminders and other weeks claim nothing" {
  expect read_bytes(file_of([
    "DTSTART;VALUE=DATE:20261019 DTEND;VALUE=DATE:20261020",
    "DTSTART:20261019T090000",
    "DTSTART:20261018T230000 DTEND:20261019T000000",
  ])) == Calendar {}
}

test "a series follows the clocks of its own zone" {
  expect times(["DTSTART;TZID=America/New_York:20200106T090000 DURATION:PT1H RRULE:FREQ=WEEKLY"])
    == ["19 15:00 +60", "26 14:00 +60"]
}

test "a zone with Outlook's name is read from the file" {
  // Outlook dates its rules from 1601, and gives them an INTERVAL.
  eastern = eastern_zone("Eastern Standard Time")
    .replace("20071104", "16010101")
    .replace("20070311", "16010101")
    .replace("YEARLY;", "YEARLY;INTERVAL=1;")
  weekends = "DTSTART;TZID=ZONE:20200104T090000 DURATION:PT1H RRULE:FREQ=WEEKLY;BYDAY=SA,SU"
  file = with_zone(eastern, file_of([weekends]).replace("ZONE", "Eastern Standard Time"))
  expect times_in(read_bytes(file))
    == ["24 15:00 +60", "25 14:00 +60", "31 14:00 +60", "01 15:00 +60"]
  expect read_bytes(file.replace("TO:-0400", "TO:east")).skipped[0].problem == :unknown_zone
}

// Defines a zone that's five hours behind UTC in winter, and four in summer, until 1 November.
fn eastern_zone(name: Str) -> Text {
  """
    BEGIN:VTIMEZONE
    TZID:{name}
    BEGIN:STANDARD
    DTSTART:20071104T020000
    TZOFFSETFROM:-0400
    TZOFFSETTO:-0500
    RRULE:FREQ=YEARLY;BYDAY=1SU;BYMONTH=11
    END:STANDARD
    BEGIN:DAYLIGHT
    DTSTART:20070311T020000
    TZOFFSETFROM:-0500
    TZOFFSETTO:-0400
    RRULE:FREQ=YEARLY;BYDAY=2SU;BYMONTH=3
    END:DAYLIGHT
    END:VTIMEZONE
    """
}

// An hour at 09:00 in this zone, on Monday 19 October and on Sunday 1 November.
fn file_in(name: Str, definition: Str) -> Text {
  event = "DTSTART;TZID={name}:20261019T090000 DURATION:PT1H RRULE:FREQ=DAILY;INTERVAL=13"
  with_zone(definition, file_of([event]))
}

const eastern_times: List<Text> = ["19 15:00 +60", "01 15:00 +60"]

test "a zone named EST has summer time if its file says so" {
  expect times_in(read_bytes(file_in("EST", eastern_zone("EST")))) == eastern_times
}

test "a zone's short name means what its file says, whatever it means elsewhere" {
  name = each("EST", "MST", "HST", "GMT", "CET", "WET", "Cuba", "Eastern")
  expect times_in(read_bytes(file_in(name, eastern_zone(name)))) == eastern_times
}

test "the tz database has the zones that name a place, and those that a file doesn't define" {
  as_in_berlin: List<Text> = ["19 09:00 +60", "01 09:00 +60"]
  unreadable = eastern_zone("CET").replace("TO:-0400", "TO:east")
  expect times_in(read_bytes(file_in("CET", each("", unreadable)))) == as_in_berlin
  expect times_in(read_bytes(file_in("Europe/Berlin", eastern_zone("Europe/Berlin"))))
    == as_in_berlin
}

test "a zone east of Greenwich may list its changes, and its rules may have ended" {
  eastward = """
    BEGIN:VTIMEZONE
    TZID:Own
    BEGIN:STANDARD
    DTSTART:20200101T000000
    TZOFFSETFROM:+0630
    TZOFFSETTO:+0530
    RDATE:20250101T000000,20261022T000000
    END:STANDARD
    BEGIN:DAYLIGHT
    DTSTART:20201024T000000
    TZOFFSETFROM:+0530
    TZOFFSETTO:+063000
    RRULE:FREQ=YEARLY;UNTIL=20260101T000000Z
    END:DAYLIGHT
    END:VTIMEZONE
    """
  event = "DTSTART;TZID=Own:20261020T120000 DURATION:PT1H RRULE:FREQ=DAILY;INTERVAL=2;COUNT=3"
  file = with_zone(eastward, file_of([event]))
  expect times_in(read_bytes(file)) == ["20 07:30 +60", "22 08:30 +60", "24 08:30 +60"]
}

test "a repeat that began before the window reaches into it" {
  expect times(["DTSTART:20260915T090000 DURATION:P5D RRULE:FREQ=MONTHLY"]) == ["15 09:00 +7200"]
}

test "UNTIL includes its own time" {
  until = each("20261020", "20261020T090000", "20261020T070000Z", "20261021T065959Z")
  expect times(["{an_hour} RRULE:FREQ=DAILY;UNTIL={until}"]) == ["19 09:00 +60", "20 09:00 +60"]
}

test "an occurrence can be dropped, added, moved or canceled" {
  expect times([
    "UID:a {an_hour} RRULE:FREQ=DAILY;COUNT=5 EXDATE:20261019T070000Z,20261023 RDATE:20261030T120000",
    "UID:a RECURRENCE-ID:20261020T090000 DTSTART:20261020T090000 DURATION:PT2H",
    "UID:a RECURRENCE-ID:20261021T090000 DTSTART:20261021T090000 DURATION:PT1H STATUS:CANCELLED",
    "UID:b DTSTART:20261021T090000 DURATION:PT5M",
  ]) == ["22 09:00 +60", "30 12:00 +60", "20 09:00 +120", "21 09:00 +5"]
}

fn kinds(extra: Str) -> List<Kind> {
  read_bytes(file_of(["{an_hour} {extra}"])).entries.map(found => found.kind)
}

test "what she declined is left out, and what she may not have attended is tentative" {
  expect kinds("ATTENDEE;PARTSTAT=DECLINED:MAILTO:Ann@example.com").is_empty()
  expect kinds("ATTENDEE;PARTSTAT=DECLINED:mailto:bob@example.com") == [:appointment]
  expect kinds("ATTENDEE;PARTSTAT=ACCEPTED:mailto:ann@example.com") == [:appointment]
  expect kinds(each("STATUS:TENTATIVE", "TRANSP:TRANSPARENT", "ATTENDEE:mailto:ann@example.com"))
    == [:tentative]
}

test "the title and the categories name the projects" {
  calendar = read_bytes(file_of(["{an_hour} SUMMARY:acme CATEGORIES:Work,Globex", an_hour]))
  expect calendar.entries.map(found => found.choice) == [:project("Acme"), :project("Globex"), none]
}

test "an event that can't be read is reported, and the others are kept" {
  calendar = read_bytes(file_of([
    "SUMMARY:a DTSTART:20261019T090000 DTEND:20261019T080000",
    "SUMMARY:b DTSTART;TZID=Mars:20261019T090000",
    "SUMMARY:c {an_hour} RRULE:FREQ=HOURLY",
    an_hour,
  ]))
  expect calendar.entries.size == 1
  expect calendar.skipped.map(event => (event.title, event.problem))
    == [("a", :bad_time), ("b", :unknown_zone), ("c", :unsupported_repeat)]
}

test "an event isn't charged at a guess of its length or its exceptions" {
  (rest, problem) = each(
    ("DURATION:1H", Problem.bad_time),
    ("DTEND;VALUE=DATE:20261020", Problem.bad_time),
    ("DURATION:PT1H RRULE:FREQ=DAILY EXRULE:FREQ=WEEKLY", Problem.unsupported_repeat),
  )
  calendar = read_bytes(file_of(["DTSTART:20261019T090000 {rest}"]))
  expect calendar.entries.is_empty() and calendar.skipped.map(event => event.problem) == [problem]
}

test "the most distant times are read" {
  expect times(["DTSTART:00000101T000000Z DTEND:99991231T235959Z"]).size == 1
  expect times(["DTSTART:20261019T090000 DURATION:P99999999999999W RRULE:FREQ=YEARLY"]).size == 1
  expect times(["DTSTART:99991231T230000 DURATION:P1D RRULE:FREQ=DAILY"]).is_empty()
}

test "a damaged file doesn't crash or hang" (position: u16, new_byte: u8?) {
  var bytes = copy file_of([
    "UID:a SUMMARY:é {an_hour} RRULE:FREQ=MONTHLY;COUNT=9;BYDAY=-1MO;BYSETPOS=1 EXDATE:20261023",
    "UID:a RECURRENCE-ID;TZID=\"Asia/Tokyo\":20261020T090000 DTSTART:20261020T090000Z",
  ]).bytes
  at = Int(position) % bytes.size
  if new_byte is some(byte) { bytes[at] = byte } else { bytes.truncate(at) }
  _ = read_bytes(bytes) catch syntax.Damage(_) { return }
}
