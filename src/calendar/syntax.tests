import system { FakeDisk }
import ../folder { Unusable }
import ../testing/folders { claimed, load_folder }
import ../testing/ics { call, file_of, new_file, old_file }
import ../testing/places { berlin }

with Fs, Disk, FileInfo, FileControl = FakeDisk.new()

test "folded lines, quoted parameters and escapes are read" {
  [calendar] = parse(concat([
    "\u{feff}BEGIN:VCALENDAR\r\nbegin:vevent\r\nSUMMARY:Caf",
    [0xc3],
    "\r\n ",
    [0xa9],
    "\\, then\\nwork\r\n",
    "DTSTART;tzid=\"(UTC+01:00) Bern; Rome\":20261207T090000\r\n",
    "BEGIN:VALARM\nSUMMARY:Ring\nEND:VALARM\nEND:VEVENT\r\nEND:VCALENDAR\r\n",
  ])) else panic("there's one calendar")
  components = calendar.components
  expect components.map(part => (part.name, part.parent))
    == [("VCALENDAR", none), ("VEVENT", 0), ("VALARM", 1)]
  expect components[1].text("SUMMARY") == "Café, then work"
  expect components[1].find("DTSTART")?.parameters
    == Map.of_pairs([("TZID", "(UTC+01:00) Bern; Rome")])
}

test "a file that's damaged is refused" {
  expect parse(each("", "<html>")) fails :not_a_calendar
  expect parse("BEGIN:VCALENDAR\nhello\nEND:VCALENDAR") fails :bad_line
  expect parse("BEGIN:VCALENDAR\nBEGIN:VEVENT\nEND:VEVENT\n") fails :unbalanced
  expect parse("BEGIN:VCALENDAR\nBEGIN:VEVENT\nEND:VCALENDAR\n") fails :unbalanced
}

test "each kind of joint is parted, and nothing else is" {
  (end, start, mark) = ("END:VCALENDAR", "BEGIN:VCALENDAR", "\u{feff}")
  expect lines_of("{end}{each("", mark, " {mark} ")}{start}") == [end, start]
  expect lines_of("{end}{each("", " ", mark)}\n{start}") == [end, "", start]
  expect lines_of("{end}\n{mark}{start}") == [end, "", start]
  expect lines_of("{end}{mark} ") == ["{end}{mark}"]
  expect lines_of("SUMMARY:{start}") == ["SUMMARY:{start}"]
}

// What an export may have before its first line, and after its last.
const openings: List<Text> = ["", "\u{feff}", "\n", " \r\n", "\u{feff}\r\n", "\u{feff}\n ", "\n\t"]

const endings: List<Text> = [
  "",
  "\n",
  "\r\n",
  "\r",
  " ",
  "\n  ",
  "\n\n  ",
  "\n\r",
  "\n\u{200b}",
  "\nBEGIN:VEVENT\nEND:VEVENT",
]

// Its title looks like the place where two exports meet.
const body = "BEGIN:VCALENDAR\nBEGIN:VEVENT\nSUMMARY:END:VCALENDAR\u{feff}BEGIN:VCALENDAR\n"
  + "END:VEVENT\nEND:VCALENDAR"

test "exports that each open are read just the same when they're joined" (
  picks: List<(u8, u8, u8)>,
) {
  spellings = [
    copy body,
    body.lower_ascii(),
    body.replace("\n", "\r\n"),
    body.replace("VCAL", "VC\r\n AL"),
  ]
  exports = [copy body] + picks.map(((opening, spelling, ending)) => {
    openings[opening % openings.size]
      + spellings[spelling % spellings.size]
      + endings[ending % endings.size]
  })

  expect parse(exports.join("")) == exports.flat_map(export => parse(export))
  expect parse(body)[0].components[1].text("SUMMARY") == "END:VCALENDAR\u{feff}BEGIN:VCALENDAR"
}

test "joined exports are refused if the last is cut anywhere, or the first has lost its end" {
  (ending, second) = (each("", "\n"), each("", "\u{feff}") + body)
  for size in 1..second.size {
    // On a line of its own, a byte-order mark is just a blank line.
    if ending == "\n" and second.bytes[..size] == "\u{feff}".bytes { continue }
    expect parse(concat([body, ending, second.bytes[..size]])) fails Damage(_)
  }

  expect parse(body.trim_suffix("\nEND:VCALENDAR") + ending + second) fails :unbalanced
}

test "a time is a day, a local time or a time in UTC" {
  expect parse_stamp("20261207") is some(:day(Date { year: 2026, month: 12, day: 7 }))
  expect parse_stamp("20261207T093000") is some(:local(wall)) and wall.time.minute == 30
  expect parse_stamp("19700101T000100Z") == :utc(Moment.from_seconds(60))
  expect parse_stamp(each("", "20261307", "20261207T2500")) is none
}

test "durations are read" {
  expect parse_duration("PT1H30M") == 90m and parse_duration("P1DT5S") == 24h + 5s
  expect parse_duration("+P2W") == 336h
  expect parse_duration(each("", "1H", "P1M", "-PT5M", "PT5")) is none
}

test "joined exports open without a newline between them, or with a byte-order mark" {
  joined = file_of([call(7, 9)]).trim_end()
    + each("", "\n")
    + each("", "\u{feff}")
    + file_of([call(7, 10, "UID:other SUMMARY:Globex-call")])
  expect claimed([joined], berlin()) == ["Mon 09:00-10:00 Acme", "Mon 10:00-11:00 Globex"]
  expect load_folder([joined.trim_suffix("END:VCALENDAR\n")]) fails Unusable { .. }
}

test "an event outside any calendar goes with the one before it" {
  loose = new_file([call(7, 14)]).replace("BEGIN:VCALENDAR\n", "").replace("END:VCALENDAR\n", "")
  expect claimed([old_file([call(7, 10)]) + loose])
    == ["Mon 10:00-11:00 Acme", "Mon 14:00-15:00 Acme"]
}

test "a calendar that's pasted inside another counts by itself" {
  outer = old_file([call(7, 10)]).replace("BEGIN:VEVENT", "{new_file([call(7, 14)])}BEGIN:VEVENT")
  expect claimed([outer]) == ["Mon 14:00-15:00 Acme"]
}
