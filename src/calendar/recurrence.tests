// Most of these series are examples from RFC 5545, section 3.8.5.3.

fn date_of(text: Str) -> Date { Date.read(text) else panic("that's a date") }

fn series(rule: Str, first: Str, to: Str, from: Str = "1990-01-01") -> Text {
  parsed = Rule.parse(rule) else panic("that's a rule")
  parsed.dates(date_of(first), date_of(from), date_of(to)).map(date => "{date}").join(" ")
}

test "a daily series is counted from its beginning, whatever part is asked for" {
  expect series("FREQ=DAILY;INTERVAL=10;COUNT=5", "1997-09-02", "1998-01-01", from: "1997-09-20")
    == "1997-09-22 1997-10-02 1997-10-12"
}

test "a weekly series keeps its weekday, and has nothing before its beginning" {
  expect series("FREQ=WEEKLY;", "1997-09-02", "1997-09-16") == "1997-09-02 1997-09-09 1997-09-16"
  expect series("FREQ=WEEKLY;INTERVAL=2", "1997-09-02", "1997-09-30", from: "1997-09-09")
    == "1997-09-16 1997-09-30"
}

test "the day on which a week starts decides which weeks are skipped" {
  rule = "FREQ=WEEKLY;INTERVAL=2;COUNT=4;BYDAY=TU,SU"
  expect series(rule, "1997-08-05", "1998-01-01") == "1997-08-05 1997-08-10 1997-08-19 1997-08-24"
  expect series("{rule};WKST=SU", "1997-08-05", "1998-01-01")
    == "1997-08-05 1997-08-17 1997-08-19 1997-08-31"
}

test "a monthly series goes by a day, a weekday or a position" {
  expect series("FREQ=MONTHLY", "1998-01-31", "1998-04-30") == "1998-01-31 1998-03-31"
  expect series("FREQ=MONTHLY;BYMONTHDAY=-3", "1997-09-28", "1997-10-31") == "1997-09-28 1997-10-29"
  expect series("FREQ=MONTHLY;INTERVAL=2;BYDAY=1SU,-1SU", "1997-09-07", "1997-12-31")
    == "1997-09-07 1997-09-28 1997-11-02 1997-11-30"
  expect series("FREQ=MONTHLY;BYDAY=FR;BYMONTHDAY=13", "1998-02-13", "1998-12-31")
    == "1998-02-13 1998-03-13 1998-11-13"
  expect series("FREQ=MONTHLY;BYDAY=MO,TU,WE,TH,FR;BYSETPOS=-2", "1997-09-29", "1997-12-31")
    == "1997-09-29 1997-10-30 1997-11-27 1997-12-30"
}

test "a yearly series counts weekdays in the year, or in the months that it names" {
  expect series("FREQ=YEARLY", "1996-02-29", "2000-12-31") == "1996-02-29 2000-02-29"
  expect series("FREQ=YEARLY;BYDAY=20MO", "1997-05-19", "1998-12-31") == "1997-05-19 1998-05-18"
  expect series("FREQ=YEARLY;BYMONTH=3;BYDAY=-1SU", "1601-01-01", "2026-12-31", from: "2026-01-01")
    == "2026-03-29"
}

test "a leap year's last weekday may be its 366th day" {
  expect series("FREQ=YEARLY;BYDAY=-1TU", "2023-12-26", "2025-12-31")
    == "2023-12-26 2024-12-31 2025-12-30"
}

test "a rule that isn't understood in full is refused" {
  expect Rule.parse(
    each(
      "",
      "FREQ=HOURLY",
      "FREQ=DAILY;BYHOUR=9,15",
      "FREQ=DAILY;INTERVAL=0",
      "FREQ=WEEKLY;BYDAY=0MO",
      "FREQ=WEEKLY;BYDAY=",
    )
  ) is none
}
