// When a moved or canceled occurrence stands, when it's in doubt and when its series drops it.
import system { FakeDisk }
import ../testing/folders { claimed, claimed_in, load_folder, load_morning }
import ../testing/ics {
  call, canceled, file_of, last_friday, monday_and_wednesday, moved, new_file, not_this_week,
  not_tuesday, old_file, sent_as, series, she_declines, weekly,
}
import ../testing/places { berlin, monday_in }

with Fs, Disk, FileInfo, FileControl = FakeDisk.new()

test "a canceled occurrence replaces that of a series in another file" {
  expect claimed([old_file([series()]), new_file([moved(8, 10, canceled)])]) == monday_and_wednesday
}

test "an occurrence is the same one however its RECURRENCE-ID is written" {
  id = each(":20261208T100000Z", ";TZID=Asia/Tokyo:20261208T190000", ";VALUE=DATE:20261208")
  expect claimed([old_file([series(), moved(8, 15)]), new_file([call(8, 12, "RECURRENCE-ID{id}")])])
    == ["Mon 10:00-11:00 Acme", "Tue 12:00-13:00 Acme", "Wed 10:00-11:00 Acme"]
}

test "a moved occurrence that repeats its series' RRULE isn't billed in later weeks" {
  once = weekly("RECURRENCE-ID:20261109T090000").replace("20261102T09", "20261109T11")
  files = [new_file([weekly(), once])]
  expect claimed(files, berlin()) == ["Mon 09:00-10:00 Acme"]
  expect claimed_in(load_folder(files, monday: monday_in(-4), place: berlin()))
    == ["Mon 11:00-12:00 Acme"]
}

test "a series is left out if another file changes it in a way that can't be followed" {
  id = each(";RANGE=THISANDFUTURE:20261208T100000", ";TZID=Mars:20261208T100000")
  rule = each("", "RRULE:FREQ=DAILY")
  files = [old_file([series()]), new_file([call(8, 12, "RECURRENCE-ID{id} {rule}")])]
  expect claimed(files) == ["Tue 12:00-13:00 Acme"] and load_folder(files).skipped.size == 1
}

test "a moved occurrence is dropped when a newer series excludes its date" {
  expect claimed([old_file([series(), moved(8, 15)]), new_file([series(not_tuesday)])])
    == monday_and_wednesday
}

test "a moved occurrence is dropped when a newer series no longer has it for another reason" {
  old = old_file([series(), moved(8, 15)])
  newer = each(
    series(canceled),
    call(7, 10, "RRULE:FREQ=DAILY;UNTIL=20261207"),
    call(7, 11, "RRULE:FREQ=DAILY;COUNT=3"),
    series("DTEND:never"),
  )
  expect claimed([old, new_file([newer])]) == claimed([new_file([newer])])
}

test "a move or a cancellation that the newer export has undone is dropped" {
  old = old_file([series(), each(moved(8, 15), moved(8, 10, canceled))])
  expect claimed([old, new_file([series()])], berlin())
    == ["Mon 10:00-11:00 Acme", "Tue 10:00-11:00 Acme", "Wed 10:00-11:00 Acme"]
  expect claimed([old, new_file([series("TRANSP:TRANSPARENT")])], berlin())
    == ["Mon 10:00-11:00 ? Tentative", "Tue 10:00-11:00 ? Tentative", "Wed 10:00-11:00 ? Tentative"]
}

test "an old export's move is dropped by a series with a higher SEQUENCE, whatever the DTSTAMPs" {
  stamp = each(last_friday, "")
  (old_sequence, exdate, expected): (Int, Text, List<Text>) = each(
    (0, not_this_week, []),
    (0, "", ["Mon 09:00-10:00 Acme"]),
    (2, "", ["Mon 11:00-12:00 Acme"]),
  )
  old = file_of([
    weekly("SEQUENCE:{old_sequence} {stamp}"),
    call(7, 11, "SEQUENCE:1 {stamp} RECURRENCE-ID:20261207T090000"),
  ])
  expect claimed([old, file_of([weekly("SEQUENCE:2 {stamp} {exdate}")])], berlin()) == expected
}

test "a moved occurrence stands unless its series is in a later file that lacks it" {
  expect claimed(
    each(
      [old_file([moved(8, 15)]), old_file([series()])],
      [old_file([moved(8, 15)]), old_file([series(not_tuesday)])],
      [old_file([moved(8, 15, "SEQUENCE:1")]), new_file([series(not_tuesday), moved(8, 12)])],
    )
  ) == ["Mon 10:00-11:00 Acme", "Tue 15:00-16:00 Acme", "Wed 10:00-11:00 Acme"]
}

test "an occurrence that was moved here from far away follows its series too" {
  day = each("20200106", "00000101", "99991231")
  old = old_file([call(8, 15, "RECURRENCE-ID:{day}T100000")])
  once = "UID:call DTSTART:{day}T100000 DURATION:PT1H RRULE:FREQ=WEEKLY;COUNT=2"
  expect claimed([old, old_file([once])]) == ["Tue 15:00-16:00 Acme"]
  expect claimed([old, new_file([each(once, "{once} EXDATE:{day}")])]).is_empty()
}

test "tied series speak for the day if both drop its moved occurrence" {
  expect claimed([old_file([moved(8, 15)]), new_file([series()]), new_file([series(not_tuesday)])])
    == ["Mon 10:00-11:00 Acme", "Tue 10:00-11:00 ? Tentative", "Wed 10:00-11:00 Acme"]
}

test "a moved occurrence is tentative if only one of two tied series drops it" {
  keeping = new_file([series(), moved(8, 15, last_friday)])
  expect claimed([keeping, new_file([series(each("", not_tuesday))])])
    == ["Mon 10:00-11:00 Acme", "Tue 15:00-16:00 ? Tentative", "Wed 10:00-11:00 Acme"]
}

test "an old export puts its move in doubt only if no other file has that move" {
  (old, lacking) = (old_file([series(), moved(8, 15)]), old_file([series("SEQUENCE:2")]))
  keeping = old_file([series("SEQUENCE:2"), moved(8, 15)])
  expect claimed([old, keeping, lacking]) == claimed([keeping, lacking])

  earlier_move = old_file([series("SEQUENCE:2"), moved(8, 12, "DTSTAMP:20261201")])
  expect claimed([old, earlier_move, lacking])
    == ["Mon 10:00-11:00 Acme", "Tue 15:00-16:00 ? Tentative", "Wed 10:00-11:00 Acme"]
}

test "two moves that tie are both asked about, even if one is in an old export" {
  (new_sequence, expected): (Int, List<Text>) = each(
    (1, ["Mon 10:00-11:00 ? Tentative", "Mon 11:00-12:00 ? Tentative"]),
    (2, ["Mon 10:00-11:00 Acme"]),
  )
  id = "RECURRENCE-ID:20261207T090000"
  old = old_file([weekly("SEQUENCE:0"), call(7, 11, "SEQUENCE:1 {id}")])
  newer = old_file([weekly("SEQUENCE:2"), call(7, 10, "SEQUENCE:{new_sequence} {id}")])
  expect claimed_in(load_morning(each([old, newer], [newer, old]))) == expected
}

test "a moved occurrence of a canceled series is a question" {
  expect claimed([new_file([series(canceled), moved(8, 15)])], berlin())
    == ["Tue 15:00-16:00 ? Tentative"]
}

test "a moved occurrence is in doubt exactly when a newest copy of its series is canceled" {
  (method, lines) = each(
    ("PUBLISH", ""),
    ("PUBLISH", "STATUS:TENTATIVE"),
    ("PUBLISH", she_declines),
    ("PUBLISH", canceled),
    ("PUBLISH", "{canceled} {she_declines}"),
    ("PUBLISH", "{canceled} DTEND:never"),
    ("CANCEL", ""),
  )
  version = each(0, 1, 2)  // The other copy of the series is older, ties or is newer.
  files = [
    sent_as(method, old_file([series("SEQUENCE:1 {lines}")])),
    old_file([series("SEQUENCE:{version}")]),
    new_file([moved(8, 15)]),
  ]

  is_canceled = version < 2 and (method == "CANCEL" or lines.contains(canceled))
  expect claimed(files).filter(line => line.starts_with("Tue"))
    == [if is_canceled { "Tue 15:00-16:00 ? Tentative" } else { "Tue 15:00-16:00 Acme" }]
}
