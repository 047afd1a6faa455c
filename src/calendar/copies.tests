// Which copy of an appointment counts, when several calendars have it.
import system { FakeDisk }
import ../app { App }
import ../testing/folders { claimed, claimed_in, load_folder }
import ../testing/ics {
  call, canceled, file_of, monday_and_wednesday, moved, new_file, not_tuesday, old_file, series,
  she_declines,
}
import ../testing/places { berlin }

with Fs, Disk, FileInfo, FileControl = FakeDisk.new()

test "a call that was moved is billed once" {
  files = [old_file([call(7, 10)]), new_file([call(7, 14, "SEQUENCE:1")])]
  expect claimed(files) == ["Mon 14:00-15:00 Acme"]

  var app = App.new(load_folder(files))
  while not app.questions().is_empty() { app.choose(:on_break) }
  expect (app.finished_sheet() else "").replace("\"", "").lines()[1..] == [
    "Acme,1:00,0:00,0:00,0:00,0:00,0:00,0:00,1:00,1:00,4",
    "Total,1:00,0:00,0:00,0:00,0:00,0:00,0:00,1:00,1:00,4",
  ]
}

test "a call that was moved is charged once if both exports are in one file" {
  (old, newer) = (old_file([call(7, 10)]), new_file([call(7, 14)]))
  expect claimed([each(old + newer, newer + old)], berlin()) == ["Mon 14:00-15:00 Acme"]
}

test "a call that the newer export cancels isn't charged" {
  expect claimed([old_file([call(8, 10)]), new_file([call(8, 10, canceled)])]).is_empty()
}

test "a series follows its newest copy" {
  expect claimed([old_file([series()]), new_file([series(not_tuesday), moved(9, 15)])])
    == ["Mon 10:00-11:00 Acme", "Wed 15:00-16:00 Acme"]
}

test "a higher SEQUENCE outranks a later DTSTAMP" {
  expect claimed([
    old_file([call(7, 10, "SEQUENCE:2")]),
    new_file([call(7, 14, "SEQUENCE:1"), call(8, 10, "UID:other")]),
  ]) == ["Mon 10:00-11:00 Acme", "Tue 10:00-11:00 Acme"]
}

test "a DTSTAMP that isn't marked as UTC is read as UTC" {
  stamped = file_of([call(7, 14, each("DTSTAMP:20261205", "DTSTAMP:20261204T160001"))])
  expect claimed([old_file([call(7, 10)]), stamped]) == ["Mon 14:00-15:00 Acme"]
}

test "a newer copy counts even if it's declined, in another week or unreadable" {
  old = old_file([call(7, 10)])
  expect claimed([old, new_file([each(call(7, 10, she_declines), call(21, 10))])]).is_empty()

  files = [old, new_file([call(7, 10, "RRULE:FREQ=HOURLY")])]
  expect claimed(files).is_empty()
  expect load_folder(files).skipped.map(event => event.problem) == [:unsupported_repeat]
}

test "an old export in a zone that's unknown isn't listed, and doesn't hide the new one" {
  old = old_file([series(), moved(8, 15)]).replace(":20261208T1", ";TZID=Mars:20261208T1")
  files = [old, new_file([series(not_tuesday)])]
  expect claimed(files) == monday_and_wednesday and load_folder(files).skipped.is_empty()
}

test "events within one calendar all count, as do those with no UID and those that just vanished" {
  both: List<Text> = ["Mon 10:00-11:00 Acme", "Mon 14:00-15:00 Acme"]
  twice = new_file([call(7, 10), call(7, 14, "SEQUENCE:2")])
  expect claimed([twice, each(file_of([]), twice, old_file([call(8, 10, "SEQUENCE:1")]))]) == both
  expect claimed([old_file([call(7, 10, "UID:")]), new_file([call(7, 14, "UID:")])]) == both
  expect claimed([old_file([call(7, 10, "UID:gone")]), new_file([call(7, 14)])]) == both
}

test "an occurrence that tied copies disagree about is tentative" {
  expect claimed([old_file([series()]), old_file([series(not_tuesday)])])
    == ["Mon 10:00-11:00 Acme", "Tue 10:00-11:00 ? Tentative", "Wed 10:00-11:00 Acme"]
}

test "tied copies count once whatever their titles, and are firm only if all are" {
  expect claimed([old_file([call(7, 10, "SUMMARY:Chat")]), old_file([call(7, 10, "SUMMARY:Talk")])])
    == ["Mon 10:00-11:00 ? No project"]

  firm = old_file([call(7, 10)])
  expect claimed([firm, old_file([call(7, 10, "SUMMARY:Acme-review")])]) == ["Mon 10:00-11:00 Acme"]
  doubt = each("X-MICROSOFT-CDO-BUSYSTATUS:FREE", canceled, "DTEND:never")
  expect claimed([firm, old_file([call(7, 10, doubt)])]) == ["Mon 10:00-11:00 ? Tentative"]
}

test "tied copies have to agree on the end, and on every project" {
  firm = old_file([call(7, 10)])
  expect claimed([firm, old_file([call(7, 10, "DTEND:20261207T103000")])])
    == ["Mon 10:00-10:30 ? Tentative", "Mon 10:30-11:00 ? Tentative"]

  inputs = load_folder([firm, old_file([call(7, 10, "CATEGORIES:Globex")])])
  expect claimed_in(inputs) == ["Mon 10:00-11:00 ? Claimed twice"]
  expect inputs.week(inputs.ends).entries.all(found => found.kind is :tentative)
}
