test "folded lines, quoted parameters and escapes are read" {
  [calendar] = parse(concat([
    "\u{feff}BEGIN:VCALENDAR\r\nbegin:vevent\r\nSUMMARY:Caf",
    [0xc3],
    "\r\n ",
    [0xa9],
    "\\, then\\nwork\r\n",
    "DTSTART;tzid=\"(UTC+01:00) Bern; Rome\":20261207T090000\r\n",
    "BEGIN:VALARM\nSUMMARY:Ring\nEND:VALARM\nEND:VEVENT\r\nEND:VCALENDAR\r\n",
  ])) else panic("there's one calendar")
  components = calendar.components
  expect components.map(part => (part.name, part.parent))
    == [("VCALENDAR", none), ("VEVENT", 0), ("VALARM", 1)]
  expect components[1].text("SUMMARY") == "Café, then work"
  expect components[1].find("DTSTART")?.parameters
    == Map.of_pairs([("TZID", "(UTC+01:00) Bern; Rome")])
}

test "a file that's damaged is refused" {
  expect parse(each("", "<html>")) fails :not_a_calendar
  expect parse("BEGIN:VCALENDAR\nhello\nEND:VCALENDAR") fails :bad_line
  expect parse("BEGIN:VCALENDAR\nBEGIN:VEVENT\nEND:VEVENT\n") fails :unbalanced
  expect parse("BEGIN:VCALENDAR\nBEGIN:VEVENT\nEND:VCALENDAR\n") fails :unbalanced
}

test "a time is a day, a local time or a time in UTC" {
  expect parse_stamp("20261207") is some(:day(Date { year: 2026, month: 12, day: 7 }))
  expect parse_stamp("20261207T093000") is some(:local(wall)) and wall.time.minute == 30
  expect parse_stamp("19700101T000100Z") == :utc(Moment.from_seconds(60))
  expect parse_stamp(each("", "20261307", "20261207T2500")) is none
}

test "durations are read" {
  expect parse_duration("PT1H30M") == 90m and parse_duration("P1DT5S") == 24h + 5s
  expect parse_duration("+P2W") == 336h
  expect parse_duration(each("", "1H", "P1M", "-PT5M", "PT5")) is none
}
