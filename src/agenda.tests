import ./preferences { parse }
import ./testing/places { berlin }

fn berlin_week(settings: Str, monday: Str) -> Agenda {
  Agenda.new(parse(settings).hours, berlin(), Date.read(monday) else panic("that's a date"), [], 0)
}

test "with no settings, she works 9 to 5 on weekdays" {
  week = berlin_week(`{}`, "2026-12-07")
  expect week.hours.map(hours => hours.length()) == [480, 480, 480, 480, 480]
  expect time.format(local_time.moment_of(week.hours[1].start)) == "2026-12-08T08:00:00.000Z"
}

test "a day can have several shifts, and one that's left out has none" {
  week = berlin_week(`{"hours": {"tue": ["8:00-12:00", "22:30-24:00"]}}`, "2026-12-07")
  expect week.hours.map(hours => hours.length()) == [240, 90]
  expect week.hours[1].end == week.midnights[2]
}

test "a change of the clocks neither adds time nor loses it" {
  night = `{"hours": {"sun": ["00:00-06:00"]}}`
  spring = berlin_week(night, "2026-03-23")
  expect spring.span.length() == 167 * 60 and spring.hours[0].length() == 5 * 60
  autumn = berlin_week(night, "2026-10-19")
  expect autumn.span.length() == 169 * 60 and autumn.hours[0].length() == 7 * 60
}
