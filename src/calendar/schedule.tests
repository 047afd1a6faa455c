// When an event takes place: whether it's all-day, its repeats, and exceptions that miss.
import random
import system { FakeDisk }
import ../entry { Kind }
import ../local_time { minute_at }
import ../testing/draws { pick }
import ../testing/folders { claimed, claimed_in, load_folder }
import ../testing/fortnight { an_hour, read_bytes, times }
import ../testing/ics {
  call, canceled, december, file_of, moved, new_file, not_tuesday, old_file, series,
}
import ../testing/places { berlin, this_monday }
import ../timer_ends { Ends }
import ./copies { Appointments }

with Fs, Disk, FileInfo, FileControl = FakeDisk.new()

test "all-day events, reminders and other weeks claim nothing" {
  expect read_bytes(file_of([
    "DTSTART;VALUE=DATE:20261019 DTEND;VALUE=DATE:20261020",
    "DTSTART:20261019T090000",
    "DTSTART:20261018T230000 DTEND:20261019T000000",
  ])) == Appointments {}
}

test "an all-day event that Outlook writes from midnight to midnight isn't charged" {
  day = "DTSTART:20261207T000000 DTEND:20261208T000000 X-MICROSOFT-CDO-ALLDAYEVENT:TRUE"
  expect claimed_in(load_folder([file_of(["SUMMARY:Acme-invoice-due {day}"])])).is_empty()
}

const ways_to_write_monday: List<Text> = [
  "DTSTART;VALUE=DATE:20261207 DTEND;VALUE=DATE:20261208",
  "DTSTART:20261207T000000 DURATION:P1D",
  "DTSTART:20261206T230000Z DTEND:20261207T230000Z",
  "DTSTART;TZID=Asia/Tokyo:20261207T000000 DTEND;TZID=Asia/Tokyo:20261208T000000",
  "DTSTART;TZID=Mars:20261207T000000 DURATION:P1D",
]

test "an event is ignored exactly when one of its lines says that it's all-day" {
  times = each(ways_to_write_monday)
  marks = [each("", "TRUE", "true", "FALSE"), each("", "TRUE", "FALSE")]
  lines = "X-MICROSOFT-CDO-ALLDAYEVENT:{marks[0]} X-MICROSOFT-MSNCALENDAR-ALLDAYEVENT:{marks[1]}"
  inputs = load_folder([file_of(["SUMMARY:Acme {times} {lines} {each("", "RRULE:FREQ=DAILY")}"])])

  is_all_day = times.contains("VALUE=DATE") or marks.any(mark => mark.upper_ascii() == "TRUE")
  expect (inputs.week(inputs.ends).entries.is_empty() and inputs.skipped.is_empty()) == is_all_day
}

test "a series follows the clocks of its own zone" {
  expect times(["DTSTART;TZID=America/New_York:20200106T090000 DURATION:PT1H RRULE:FREQ=WEEKLY"])
    == ["19 15:00 +60", "26 14:00 +60"]
}

test "a repeat that began before the window reaches into it" {
  expect times(["DTSTART:20260915T090000 DURATION:P5D RRULE:FREQ=MONTHLY"]) == ["15 09:00 +7200"]
}

test "UNTIL includes its own time" {
  until = each("20261020", "20261020T090000", "20261020T070000Z", "20261021T065959Z")
  expect times(["{an_hour} RRULE:FREQ=DAILY;UNTIL={until}"]) == ["19 09:00 +60", "20 09:00 +60"]
}

test "a series' first day and its moved occurrences count, whatever its UNTIL" {
  expect times([
    "UID:a {an_hour} RRULE:FREQ=DAILY;UNTIL=20261001",
    "UID:a RECURRENCE-ID:20261021T090000 DTSTART:20261021T110000 DURATION:PT1H",
  ]) == ["19 09:00 +60", "21 11:00 +60"]
}

test "an occurrence can be dropped, added, moved or canceled" {
  expect times([
    "UID:a {an_hour} RRULE:FREQ=DAILY;COUNT=5 EXDATE:20261019T070000Z,20261023 RDATE:20261030T120000",
    "UID:a RECURRENCE-ID:20261020T090000 DTSTART:20261020T090000 DURATION:PT2H",
    "UID:a RECURRENCE-ID:20261021T090000 DTSTART:20261021T090000 DURATION:PT1H STATUS:CANCELLED",
    "UID:b DTSTART:20261021T090000 DURATION:PT5M",
  ]) == ["22 09:00 +60", "30 12:00 +60", "20 09:00 +120", "21 09:00 +5"]
}

test "an event isn't charged at a guess of its length or its exceptions" {
  (rest, problem) = each(
    ("DURATION:1H", Problem.bad_time),
    ("DTEND;VALUE=DATE:20261020", Problem.bad_time),
    ("DURATION:PT1H RRULE:FREQ=DAILY EXRULE:FREQ=WEEKLY", Problem.unsupported_repeat),
  )
  calendar = read_bytes(file_of(["DTSTART:20261019T090000 {rest}"]))
  expect calendar.entries.is_empty() and calendar.skipped.map(event => event.problem) == [problem]
}

test "the most distant times are read" {
  expect times(["DTSTART:00000101T000000Z DTEND:99991231T235959Z"]).size == 1
  expect times(["DTSTART:20261019T090000 DURATION:P99999999999999W RRULE:FREQ=YEARLY"]).size == 1
  expect times(["DTSTART:99991231T230000 DURATION:P1D RRULE:FREQ=DAILY"]).is_empty()
}

test "an exception that matches no occurrence puts that day's in doubt" {
  file = new_file([series("EXDATE:20261208T090000"), call(9, 15, "RECURRENCE-ID:20261209T000000")])
  expect claimed([file], berlin()) == [
    "Mon 10:00-11:00 Acme",
    "Tue 10:00-11:00 ? Tentative",
    "Wed 10:00-11:00 ? Tentative",
    "Wed 15:00-16:00 Acme",
  ]
}

test "an exception in an old copy, or one that's dropped, puts nothing in doubt" {
  old = old_file([series("EXDATE:20261208T090000"), call(9, 15, "RECURRENCE-ID:20261209T000000")])
  expect claimed([old, new_file([series()])])
    == ["Mon 10:00-11:00 Acme", "Tue 10:00-11:00 Acme", "Wed 10:00-11:00 Acme"]
}

test "an exception that matches puts no other occurrence of its day in doubt" {
  twice = series("RDATE:20261208T140000 {each("", not_tuesday, "EXDATE:20261208")}")
  expect claimed([new_file([twice, moved(8, 10, canceled)])])
    == ["Mon 10:00-11:00 Acme", "Tue 14:00-15:00 Acme", "Wed 10:00-11:00 Acme"]
}

test "an exception that misses puts all of its day in doubt, but for what was moved there" {
  twice = series("RDATE:20261208T140000,20261210T140000 EXDATE:20261208T090000,20261210")
  from_monday = call(8, 16, "RECURRENCE-ID:20261207T100000 EXDATE:20261208T090000")
  expect claimed([new_file([twice, from_monday])]) == [
    "Tue 10:00-11:00 ? Tentative",
    "Tue 14:00-15:00 ? Tentative",
    "Tue 16:00-17:00 Acme",
    "Wed 10:00-11:00 Acme",
    "Thu 14:00-15:00 ? Tentative",
  ]
}

// The hours by which these zones are ahead of UTC in December. With no zone, a time is in Berlin.
const zone_offsets: List<(Text, Int)> = [
  ("", 1),
  (";TZID=UTC", 0),
  (";TZID=Asia/Tokyo", 9),
  (";TZID=America/Los_Angeles", -8),
]

test "an exception takes its occurrence away, or else doubts the date that's written" (seed: u64) {
  var rng = random.new(seed)
  for _ in 0..20 {
    (own_zone, own_offset) = pick(edit rng, zone_offsets)
    (its_zone, its_offset) = pick(edit rng, zone_offsets)
    own_hour = pick(edit rng, [0, 7, 23])
    (its_day, its_hour) = (8 + rng.below(4), pick(edit rng, [0, 6, 7, 15, 16, 23]))
    daily = call(8, own_hour, "RRULE:FREQ=DAILY;COUNT=3").replace("DTSTART", "DTSTART{own_zone}")
    written = "{its_zone}:{december(its_day, its_hour)}"
    elsewhere = call(21, 10, "RECURRENCE-ID{written} {pick(edit rng, ["", canceled])}")
    files: List<Text> = if rng.below(2) == 0 {
      [new_file(["{daily} EXDATE{written}"])]
    } else {
      [old_file([daily]), new_file([elsewhere])]
    }

    hit = [8, 9, 10].first_where(day => {
      day * 24 + own_hour - own_offset == its_day * 24 + its_hour - its_offset
    })

    expected = [8, 9, 10]
      .filter(day => hit != some(day))
      .map(
        day => (
          minute_at(Zone.new_utc(), Date { ..this_monday, day }, own_hour * 60) - own_offset * 60,
          if hit is none and day == its_day { Kind.tentative } else { Kind.appointment },
        )
      )
    entries = load_folder(files, place: berlin()).week(Ends {}).entries
    expect entries.map(found => (Int(found.span.start), found.kind)) == expected
  }
}
