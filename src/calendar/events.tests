// Which events count, and how firmly: their statuses, her replies and their calendar's METHOD.
import system { FakeDisk }
import ../testing/folders { claimed, claimed_in, expect_same_week, load_folder, usual_settings }
import ../testing/fortnight { an_hour, read_bytes }
import ../testing/ics {
  bob_declines, call, file_of, in_own_zone, new_file, not_this_week, old_file, sent_as,
  she_declines, she_organizes, weekly, with_own_zone,
}
import ../testing/places { berlin }

with Fs, Disk, FileInfo, FileControl = FakeDisk.new()

test "the title and the categories name the projects" {
  calendar = read_bytes(file_of(["{an_hour} SUMMARY:acme CATEGORIES:Work,Globex", an_hour]))
  expect calendar.entries.map(found => found.choice) == [:project("Acme"), :project("Globex"), none]
}

fn kinds(extra: Str) -> List<Kind> {
  read_bytes(file_of(["{an_hour} {extra}"])).entries.map(found => found.kind)
}

test "what she declined is left out, and what she may not have attended is tentative" {
  expect kinds("ATTENDEE;PARTSTAT=DECLINED:MAILTO:Ann@example.com").is_empty()
  expect kinds("ATTENDEE;PARTSTAT=DECLINED:mailto:bob@example.com") == [:appointment]
  expect kinds("ATTENDEE;PARTSTAT=ACCEPTED:mailto:ann@example.com") == [:appointment]
  expect kinds(each("STATUS:TENTATIVE", "TRANSP:TRANSPARENT", "ATTENDEE:mailto:ann@example.com"))
    == [:tentative]
}

test "what Outlook shows as tentative or free is a question" {
  shown_as = "STATUS:CONFIRMED TRANSP:OPAQUE X-MICROSOFT-CDO-BUSYSTATUS"
  file = file_of([
    call(7, 10, "UID:a {shown_as}:TENTATIVE"),
    call(8, 10, "UID:b {shown_as}:FREE"),
    call(9, 10, "UID:c {shown_as}:BUSY"),
  ])
  expect claimed_in(load_folder([file]))
    == ["Mon 10:00-11:00 ? Tentative", "Tue 10:00-11:00 ? Tentative", "Wed 10:00-11:00 Acme"]
}

// What one line of an event says about whether the meeting took place.
type Signal = took_place | in_doubt | called_off

const statuses: List<(Text, Signal)> = [
  ("", :took_place),
  ("STATUS:CONFIRMED", :took_place),
  ("STATUS:TENTATIVE", :in_doubt),
  ("STATUS:CANCELLED", :called_off),
]

const transparencies: List<(Text, Signal)> = [
  ("", :took_place),
  ("TRANSP:OPAQUE", :took_place),
  ("TRANSP:TRANSPARENT", :in_doubt),
]

const replies: List<(Text, Signal)> = [
  ("", :took_place),
  ("ATTENDEE;PARTSTAT=ACCEPTED:mailto:ann@example.com", :took_place),
  ("ATTENDEE;PARTSTAT=TENTATIVE:mailto:ann@example.com", :in_doubt),
  ("ATTENDEE;PARTSTAT=DECLINED:mailto:ann@example.com", :called_off),
]

const outlook_statuses: List<(Text, Signal)> = [
  ("", :took_place),
  ("X-MICROSOFT-CDO-BUSYSTATUS:BUSY", :took_place),
  ("X-MICROSOFT-CDO-BUSYSTATUS:OOF", :took_place),
  ("X-MICROSOFT-CDO-BUSYSTATUS:WORKINGELSEWHERE", :took_place),
  ("X-MICROSOFT-CDO-BUSYSTATUS:TENTATIVE", :in_doubt),
  ("X-MICROSOFT-CDO-BUSYSTATUS:FREE", :in_doubt),
]

test "a meeting is charged only if none of its lines puts it in doubt, in any case" {
  lines = [each(statuses), each(transparencies), each(replies), each(outlook_statuses)]
  text = lines.map(line => line.0).join(" ")
  expected: List<Text> = if lines.any(line => line.1 is :called_off) {
    []
  } else if lines.any(line => line.1 is :in_doubt) {
    ["Mon 10:00-11:00 ? Tentative"]
  } else {
    ["Mon 10:00-11:00 Acme"]
  }

  for spelling in [text, text.lower_ascii()] {
    expect claimed_in(load_folder([file_of([call(7, 10, spelling)])])) == expected
  }
}

test "a call that she declined in iCloud isn't charged" {
  guest = "ATTENDEE;CN=Ann;EMAIL=ann@example.com;PARTSTAT=DECLINED:/aMTIz/principal/"
  expect claimed_in(load_folder([file_of([call(7, 10, guest)])])).is_empty()
}

// A guest's line, in each of the ways that it can give the address.
fn guest_lines(address: Str, reply: Str) -> List<Text> {
  [
    "ATTENDEE{reply}:mailto:{address}",
    "ATTENDEE;EMAIL={address}{reply}:/aMTIz/principal/",
    "ATTENDEE{reply};EMAIL=\"{address.upper_ascii()}\":urn:uuid:1",
    "ATTENDEE;EMAIL={address}{reply}:mailto:alias@example.com",
  ]
}

test "her reply counts however her address is given, and nobody else's does" {
  (reply, expected): (Text, List<Text>) = each(
    (";PARTSTAT=ACCEPTED", ["Mon 10:00-11:00 Acme"]),
    (";PARTSTAT=TENTATIVE", ["Mon 10:00-11:00 ? Tentative"]),
    ("", ["Mon 10:00-11:00 ? Tentative"]),
    (";PARTSTAT=DECLINED", []),
  )
  hers = each(guest_lines("ann@example.com", reply))
  others = guest_lines("joann@example.com", each(";PARTSTAT=ACCEPTED", ";PARTSTAT=DECLINED"))
  guests = (others + [hers] + others).join(" ")
  expect claimed_in(load_folder([file_of([call(7, 10, guests)])])) == expected
}

test "an email that isn't exactly her address matches no guest" {
  email = each("ann@example.com ", "Ann <ann@example.com>")
  settings = usual_settings.replace("ann@example.com", email)
  expect claimed_in(load_folder([file_of([call(7, 10, she_declines)])], settings: settings))
    == ["Mon 10:00-11:00 Acme"]
}

test "a call that she was taken off isn't charged" {
  notice = sent_as("CANCEL", new_file([call(8, 10, "SEQUENCE:1")]))
  expect claimed([old_file([call(8, 10)]), notice]).is_empty()
}

test "an event after a message's end is ignored with it, but isn't canceled by it" {
  (method, expected): (Text, List<Text>) =
    each(("COUNTER", []), ("REPLY", []), ("CANCEL", ["Mon 14:00-15:00 Acme"]))
  loose = file_of([call(7, 14)]).replace("BEGIN:VCALENDAR\n", "").replace("END:VCALENDAR\n", "")
  expect claimed([sent_as(method, file_of([call(7, 10)])) + loose]) == expected
}

test "a guest's proposal isn't billed in place of her call" {
  hers = old_file([call(7, 9, she_organizes)])
  proposed = call(7, 10, "{she_organizes} DURATION:PT2H ATTENDEE:mailto:bob@example.com")
  proposal = sent_as("COUNTER", new_file([proposed]))
  expect claimed([hers, proposal], berlin()) == ["Mon 09:00-10:00 Acme"]
  expect claimed([proposal], berlin()).is_empty()
}

test "a guest's reply doesn't get a tentative call billed, or a day that she deleted" {
  tentative = old_file([call(7, 9, "{she_organizes} X-MICROSOFT-CDO-BUSYSTATUS:TENTATIVE")])
  reply = sent_as("REPLY", new_file([call(7, 9, "{she_organizes} {bob_declines}")]))
  expect claimed([tentative, reply], berlin()) == ["Mon 09:00-10:00 ? Tentative"]

  to_series = sent_as("REPLY", new_file([weekly(bob_declines)]))
  expect claimed([old_file([weekly(not_this_week)]), to_series], berlin()).is_empty()
}

test "a call isn't charged if she declined it in a reply" {
  reply = sent_as("REPLY", new_file([call(7, 9, "{she_organizes} {she_declines}")]))
  expect claimed([old_file([call(7, 9, she_organizes)]), reply], berlin()).is_empty()
}

test "a guest's message doesn't define a zone for the calendar that it's joined to" {
  method = each("COUNTER", "DECLINECOUNTER", "REFRESH", "REPLY")
  message = sent_as(method, with_own_zone(2, new_file([call(8, 10, "UID:his {bob_declines}")])))
  hers = each("", with_own_zone(1, file_of([]))) + old_file([in_own_zone(call(7, 14))])
  expect_same_week([each(hers + message, message + hers)], [hers])
}

test "an event that can't be read is reported, and the others are kept" {
  calendar = read_bytes(file_of([
    "SUMMARY:a DTSTART:20261019T090000 DTEND:20261019T080000",
    "SUMMARY:b DTSTART;TZID=Mars:20261019T090000",
    "SUMMARY:c {an_hour} RRULE:FREQ=HOURLY",
    an_hour,
  ]))
  expect calendar.entries.size == 1
  expect calendar.skipped.map(event => (event.title, event.problem))
    == [("a", :bad_time), ("b", :unknown_zone), ("c", :unsupported_repeat)]
}

test "a damaged file doesn't crash or hang" (position: u16, new_byte: u8?) {
  var bytes = copy file_of([
    "UID:a SUMMARY:é {an_hour} RRULE:FREQ=MONTHLY;COUNT=9;BYDAY=-1MO;BYSETPOS=1 EXDATE:20261023",
    "UID:a RECURRENCE-ID;TZID=\"Asia/Tokyo\":20261020T090000 DTSTART:20261020T090000Z",
  ]).bytes
  at = Int(position) % bytes.size
  if new_byte is some(byte) { bytes[at] = byte } else { bytes.truncate(at) }
  _ = read_bytes(bytes) catch syntax.Damage(_) { return }
}
