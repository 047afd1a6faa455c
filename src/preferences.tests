import tzdata

fn berlin_week(settings: Str, monday: Str) -> Week {
  berlin = tzdata.load("Europe/Berlin") else panic("that's a zone")
  parse(settings).week(berlin, Date.read(monday) else panic("that's a date"), [], 0)
}

test "with no settings, she works 9 to 5 on weekdays and bills quarters of an hour" {
  week = berlin_week(`{}`, "2026-12-07")
  expect week.hours.map(hours => hours.length()) == [480, 480, 480, 480, 480]
  expect time.format(local_time.moment_of(week.hours[1].start)) == "2026-12-08T08:00:00.000Z"
  expect parse(`{}`).billing() == Billing { unit: 15, direction: :down }
}

test "a day can have several shifts, and one that's left out has none" {
  week = berlin_week(`{"hours": {"tue": ["8:00-12:00", "22:30-24:00"]}}`, "2026-12-07")
  expect week.hours.map(hours => hours.length()) == [240, 90]
  expect week.hours[1].end == week.midnights[2]
}

test "a change of the clocks neither adds time nor loses it" {
  night = `{"hours": {"sun": ["00:00-06:00"]}}`
  spring = berlin_week(night, "2026-03-23")
  expect spring.span.length() == 167 * 60 and spring.hours[0].length() == 5 * 60
  autumn = berlin_week(night, "2026-10-19")
  expect autumn.span.length() == 169 * 60 and autumn.hours[0].length() == 7 * 60
}

test "settings that make no sense are refused" {
  expect parse(
    each(
      `{"billing_unit_minutes": 0}`,
      `{"billing_unit": 6}`,
      `{"round_week": "up"}`,
      `{"sheet_times": "hours"}`,
      `{"sheet_times": "Decimal"}`,
      `{"sheet_times": ""}`,
      `{"sheet_times": null}`,
      `{"sheet_times": 1}`,
      `{"sheet_times": {"decimal": null}}`,
      `{"hours": {"mon": ["17:00-09:00"]}}`,
      `{"hours": {"monday": []}}`,
      `{"projects": [{"name": " "}]}`,
    )
  ) fails json.Error { .. }
}

test "a title mentions a project by whole words, in any case" {
  settings = parse(
    `{"projects": [{"name": "Art"}, {"name": "Müller", "keywords": ["web shop", "?"]}], "breaks": ["lunch"]}`
  )
  expect settings.mentioned_in("Party").is_empty()
  expect settings.mentioned_in("").is_empty()
  expect settings.mentioned_in("[ART] review") == [:project("Art")]
  expect settings.mentioned_in("Web-shop launch") == [:project("Müller")]
  expect settings.mentioned_in("Lunch with MÜLLER") == [:project("Müller"), :on_break]
}

test "a plain word doesn't mention a project whose name has signs" {
  settings = parse(`{"projects": [{"name": "C++"}, {"name": "Acme", "keywords": ["#12"]}]}`)
  expect settings.mentioned_in(each("Interview in room C", "Haircut at 12")).is_empty()
}

// No name here is part of another, though some have the same letters and digits.
const signed_names: List<Text> = [
  "C++", "C#", "A+", "#12", "$12", "@home", "Canal+", "R&D", "Acme Inc.",
]

const other_words: List<Text> = ["C", "a", "12", "home", "canal", "D", "Inc", "review"]

test "a title mentions just the names that are written in it" (picks: List<(u8, u8)>) {
  projects = signed_names.map(name => Project { name })
  (words, joints) = (signed_names + other_words, [" ", ", ", " - ", "/", ": ", " (", "'s "])
  written = picks.map(pick => words[pick.0 % words.size])
  title = picks.map(pick => words[pick.0 % words.size] + joints[pick.1 % joints.size]).join("")
  expect Preferences { projects }.mentioned_in(title)
    == signed_names.filter(name => written.has(name)).map(name => Choice.project(name))
}

test "signs around a name, and its own punctuation, don't hide it" {
  settings = parse(`{"projects": [{"name": "Acme™ Inc."}, {"name": "C++"}]}`)
  expect settings.mentioned_in(each("#acme+inc/c++", "📞Acme Inc|C++!", "C++ @Acme, Inc"))
    == [:project("Acme™ Inc."), :project("C++")]
}
