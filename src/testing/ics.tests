// Writes iCalendar files for tests. An event is written on one line, with spaces between its lines.

// Of two lines with one name, the first is read, so an `extra` below overrides the usual ones.
pub fn file_of(events: [Text]) -> Text {
  body = events.map(event => "BEGIN:VEVENT\n{event.replace(" ", "\n")}\nEND:VEVENT\n").join("")
  "BEGIN:VCALENDAR\n{body}END:VCALENDAR\n"
}

// An hour's call, on this day of December.
pub fn call(day: Int, hour: Int, extra: Str = "") -> Text {
  "{extra} UID:call SUMMARY:Acme-call DTSTART:{december(day, hour)} DURATION:PT1H"
}

pub fn december(day: Int, hour: Int) -> Text { "202612{day.zero_pad(2)}T{hour.zero_pad(2)}0000" }

pub const canceled = "STATUS:CANCELLED"
pub const bob_declines = "ATTENDEE;PARTSTAT=DECLINED:mailto:bob@example.com"
pub const she_declines = "ATTENDEE;PARTSTAT=DECLINED:mailto:ann@example.com"
pub const she_organizes = "ORGANIZER:mailto:ann@example.com"
pub const last_friday = "DTSTAMP:20261204T160000Z"
pub const this_friday = "DTSTAMP:20261211T160000Z"

pub fn old_file(events: [Text]) -> Text { file_of(events.map(event => "{event} {last_friday}")) }

pub fn new_file(events: [Text]) -> Text { file_of(events.map(event => "{event} {this_friday}")) }

// Daily at 10:00, three times from Monday.
pub fn series(extra: Str = "") -> Text { call(7, 10, "{extra} RRULE:FREQ=DAILY;COUNT=3") }

// The series' occurrence on this day, at another hour.
pub fn moved(day: Int, hour: Int, extra: Str = "") -> Text {
  call(day, hour, "{extra} RECURRENCE-ID:{december(day, 10)}")
}

pub const not_tuesday = "EXDATE:20261208T100000"

// What the series claims without its Tuesday.
pub const monday_and_wednesday: List<Text> = ["Mon 10:00-11:00 Acme", "Wed 10:00-11:00 Acme"]

// An Acme call on Mondays at 09:00, from 2 November.
pub fn weekly(extra: Str = "") -> Text {
  "{extra} UID:call SUMMARY:Acme-call DTSTART:20261102T090000 DURATION:PT1H RRULE:FREQ=WEEKLY"
}

pub const not_this_week = "EXDATE:20261207T090000"

// The file as a message with this METHOD, such as an invitation that she saved from her mail.
pub fn sent_as(method: Str, file: Str) -> Text {
  file.replace("BEGIN:VCALENDAR\n", "BEGIN:VCALENDAR\nMETHOD:{method}\n")
}

// The calendar with this VTIMEZONE after its events.
pub fn with_zone(definition: Str, calendar: Str) -> Text {
  calendar.replace("END:VCALENDAR", "{definition}\nEND:VCALENDAR")
}

// The calendar with a zone named Own, which is this many hours ahead of UTC.
pub fn with_own_zone(hours: Int, calendar: Str) -> Text {
  own = "BEGIN:VTIMEZONE TZID:Own BEGIN:STANDARD DTSTART:19700101T000000 TZOFFSETFROM:+0000 "
    + "TZOFFSETTO:+0{hours}00 END:STANDARD END:VTIMEZONE"
  with_zone(own.replace(" ", "\n"), calendar)
}

pub fn in_own_zone(event: Str) -> Text { event.replace("DTSTART", "DTSTART;TZID=Own") }
