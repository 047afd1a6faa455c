// Which zone a calendar's time is in. Telling which is her own is tested in scenes/own_zone.tests.
import system { FakeDisk }
import ../testing/folders { claimed, claimed_in, load_folder }
import ../testing/fortnight { an_hour, read_bytes, times, times_in }
import ../testing/ics { call, file_of, in_own_zone, new_file, old_file, with_own_zone, with_zone }

with Fs, Disk, FileInfo, FileControl = FakeDisk.new()

test "a time is in UTC, in a named zone or in her own" {
  expect times([
    "DTSTART:20261019T090000Z DTEND:20261019T093000Z",
    "DTSTART;TZID=America/New_York:20261019T090000 DTEND:20261019T160000",
    an_hour,
  ]) == ["19 11:00 +30", "19 15:00 +60", "19 09:00 +60"]
}

// Defines a zone that's five hours behind UTC in winter, and four in summer, until 1 November.
fn eastern_zone(name: Str) -> Text {
  """
    BEGIN:VTIMEZONE
    TZID:{name}
    BEGIN:STANDARD
    DTSTART:20071104T020000
    TZOFFSETFROM:-0400
    TZOFFSETTO:-0500
    RRULE:FREQ=YEARLY;BYDAY=1SU;BYMONTH=11
    END:STANDARD
    BEGIN:DAYLIGHT
    DTSTART:20070311T020000
    TZOFFSETFROM:-0500
    TZOFFSETTO:-0400
    RRULE:FREQ=YEARLY;BYDAY=2SU;BYMONTH=3
    END:DAYLIGHT
    END:VTIMEZONE
    """
}

test "a zone with Outlook's name is read from the file" {
  // Outlook dates its rules from 1601, and gives them an INTERVAL.
  eastern = eastern_zone("Eastern Standard Time")
    .replace("20071104", "16010101")
    .replace("20070311", "16010101")
    .replace("YEARLY;", "YEARLY;INTERVAL=1;")
  weekends = "DTSTART;TZID=ZONE:20200104T090000 DURATION:PT1H RRULE:FREQ=WEEKLY;BYDAY=SA,SU"
  file = with_zone(eastern, file_of([weekends]).replace("ZONE", "Eastern Standard Time"))
  expect times_in(read_bytes(file))
    == ["24 15:00 +60", "25 14:00 +60", "31 14:00 +60", "01 15:00 +60"]
  expect read_bytes(file.replace("TO:-0400", "TO:east")).skipped[0].problem == :unknown_zone
}

// An hour at 09:00 in this zone, on Monday 19 October and on Sunday 1 November.
fn file_in(name: Str, definition: Str) -> Text {
  event = "DTSTART;TZID={name}:20261019T090000 DURATION:PT1H RRULE:FREQ=DAILY;INTERVAL=13"
  with_zone(definition, file_of([event]))
}

const eastern_times: List<Text> = ["19 15:00 +60", "01 15:00 +60"]

test "a zone named EST has summer time if its file says so" {
  expect times_in(read_bytes(file_in("EST", eastern_zone("EST")))) == eastern_times
}

test "a zone's short name means what its file says, whatever it means elsewhere" {
  name = each("EST", "MST", "HST", "GMT", "CET", "WET", "Cuba", "Eastern")
  expect times_in(read_bytes(file_in(name, eastern_zone(name)))) == eastern_times
}

test "the tz database has the zones that name a place, and those that a file doesn't define" {
  as_in_berlin: List<Text> = ["19 09:00 +60", "01 09:00 +60"]
  unreadable = eastern_zone("CET").replace("TO:-0400", "TO:east")
  expect times_in(read_bytes(file_in("CET", each("", unreadable)))) == as_in_berlin
  expect times_in(read_bytes(file_in("Europe/Berlin", eastern_zone("Europe/Berlin"))))
    == as_in_berlin
}

test "a zone east of Greenwich may list its changes, and its rules may have ended" {
  eastward = """
    BEGIN:VTIMEZONE
    TZID:Own
    BEGIN:STANDARD
    DTSTART:20200101T000000
    TZOFFSETFROM:+0630
    TZOFFSETTO:+0530
    RDATE:20250101T000000,20261022T000000
    END:STANDARD
    BEGIN:DAYLIGHT
    DTSTART:20201024T000000
    TZOFFSETFROM:+0530
    TZOFFSETTO:+063000
    RRULE:FREQ=YEARLY;UNTIL=20260101T000000Z
    END:DAYLIGHT
    END:VTIMEZONE
    """
  event = "DTSTART;TZID=Own:20261020T120000 DURATION:PT1H RRULE:FREQ=DAILY;INTERVAL=2;COUNT=3"
  file = with_zone(eastward, file_of([event]))
  expect times_in(read_bytes(file)) == ["20 07:30 +60", "22 08:30 +60", "24 08:30 +60"]
}

test "each file's zone is its own, whatever other files mean by that name" {
  offsets = [each(0..4), each(0..4), each(0..4)]
  var files = List<Text>(), expected = List<Text>()
  for at, offset in offsets {
    file = file_of([in_own_zone(call(7 + at, 14, "UID:{at}"))])

    // With no offset, the file doesn't define the zone, and its call is left out.
    if offset == 0 {
      files.push(file)
    } else {
      files.push(with_own_zone(offset, file))
      expected.push("{["Mon", "Tue", "Wed"][at]} {14 - offset}:00-{15 - offset}:00 Acme")
    }
  }

  expect claimed_in(load_folder(files)) == expected
}

test "an old export's zone doesn't move the calls of a newer one in the same file" {
  old = with_own_zone(1, old_file([in_own_zone(call(7, 12))]))
  newer = with_own_zone(2, new_file([in_own_zone(call(7, 16))]))
  expect claimed([each(old + newer, newer + old)]) == ["Mon 14:00-15:00 Acme"]
}

test "a calendar that doesn't define its zone takes it from its own file" {
  bare = new_file([in_own_zone(call(7, 14))])
  (first, second) = (with_own_zone(1, file_of([])) + bare, bare + with_own_zone(2, file_of([])))
  expect claimed([first]) == ["Mon 13:00-14:00 Acme"]
  expect claimed([second]) == ["Mon 12:00-13:00 Acme"]
  expect claimed([first, second]) == ["Mon 12:00-13:00 ? Tentative", "Mon 13:00-14:00 ? Tentative"]
}
