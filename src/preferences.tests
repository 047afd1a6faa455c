import ./testing/places { berlin }

fn berlin_week(settings: Str, monday: Str) -> Week {
  parse(settings).week(berlin(), Date.read(monday) else panic("that's a date"), [], 0)
}

test "with no settings, she works 9 to 5 on weekdays and bills quarters of an hour" {
  week = berlin_week(`{}`, "2026-12-07")
  expect week.hours.map(hours => hours.length()) == [480, 480, 480, 480, 480]
  expect time.format(local_time.moment_of(week.hours[1].start)) == "2026-12-08T08:00:00.000Z"
  expect parse(`{}`).billing() == Billing { unit: 15, direction: :down }
}

test "a day can have several shifts, and one that's left out has none" {
  week = berlin_week(`{"hours": {"tue": ["8:00-12:00", "22:30-24:00"]}}`, "2026-12-07")
  expect week.hours.map(hours => hours.length()) == [240, 90]
  expect week.hours[1].end == week.midnights[2]
}

test "a change of the clocks neither adds time nor loses it" {
  night = `{"hours": {"sun": ["00:00-06:00"]}}`
  spring = berlin_week(night, "2026-03-23")
  expect spring.span.length() == 167 * 60 and spring.hours[0].length() == 5 * 60
  autumn = berlin_week(night, "2026-10-19")
  expect autumn.span.length() == 169 * 60 and autumn.hours[0].length() == 7 * 60
}

test "settings that make no sense are refused" {
  expect parse(
    each(
      `{"billing_unit_minutes": 0}`,
      `{"billing_unit": 6}`,
      `{"round_week": "up"}`,
      `{"sheet_times": "hours"}`,
      `{"sheet_times": "Decimal"}`,
      `{"sheet_times": ""}`,
      `{"sheet_times": null}`,
      `{"sheet_times": 1}`,
      `{"sheet_times": {"decimal": null}}`,
      `{"hours": {"mon": ["17:00-09:00"]}}`,
      `{"hours": {"monday": []}}`,
      `{"projects": [{"name": " "}]}`,
    )
  ) fails json.Error { .. }
}

test "a title mentions a project by whole words, in any case" {
  settings = parse(
    `{"projects": [{"name": "Art"}, {"name": "Müller", "keywords": ["web shop", "?"]}], "breaks": ["lunch"]}`
  )
  expect settings.mentioned_in("Party").is_empty()
  expect settings.mentioned_in("").is_empty()
  expect settings.mentioned_in("[ART] review") == [:project("Art")]
  expect settings.mentioned_in("Web-shop launch") == [:project("Müller")]
  expect settings.mentioned_in("Lunch with MÜLLER") == [:project("Müller"), :on_break]
}

test "a plain word doesn't mention a project whose name has signs" {
  settings = parse(`{"projects": [{"name": "C++"}, {"name": "Acme", "keywords": ["#12"]}]}`)
  expect settings.mentioned_in(each("Interview in room C", "Haircut at 12")).is_empty()
}

// No name here is part of another, though some have the same letters and digits.
const signed_names: List<Text> = [
  "C++", "C#", "A+", "#12", "$12", "@home", "Canal+", "R&D", "Acme Inc.",
]

const other_words: List<Text> = ["C", "a", "12", "home", "canal", "D", "Inc", "review"]

test "a title mentions just the names that are written in it" (picks: List<(u8, u8)>) {
  projects = signed_names.map(name => Project { name })
  (words, joints) = (signed_names + other_words, [" ", ", ", " - ", "/", ": ", " (", "'s "])
  written = picks.map(pick => words[pick.0 % words.size])
  title = picks.map(pick => words[pick.0 % words.size] + joints[pick.1 % joints.size]).join("")
  expect Preferences { projects }.mentioned_in(title)
    == signed_names.filter(name => written.has(name)).map(name => Choice.project(name))
}

test "signs around a name, and its own punctuation, don't hide it" {
  settings = parse(`{"projects": [{"name": "Acme™ Inc."}, {"name": "C++"}]}`)
  expect settings.mentioned_in(each("#acme+inc/c++", "📞Acme Inc|C++!", "C++ @Acme, Inc"))
    == [:project("Acme™ Inc."), :project("C++")]
}

// Some of these are parts of others, and some are a letter, a digit or a sign underneath.
const some_emoji: List<Text> = [
  "⚙\u{fe0f}",
  "✈\u{fe0f}",
  "🚀",
  "ℹ\u{fe0f}",
  "Ⓜ\u{fe0f}",
  "1\u{fe0f}\u{20e3}",
  "#\u{fe0f}\u{20e3}",
  "👩",
  "👩🏽",
  "👩\u{200d}⚕\u{fe0f}",
  "🇩🇪",
  "🇪🇸",
  "🇸🇪",
  "🏴",
  "🏴\u{e0067}\u{e0062}\u{e0073}\u{e0063}\u{e0074}\u{e007f}",
]

const some_words: List<Text> = ["Acme", "1", "C++", "Cafe", "Cafe\u{301}", "कम", "कमी"]

test "a title mentions just the emoji and the words that are in it" (picks: List<(u8, u8)>) {
  names = some_emoji + some_words
  written = picks.map(pick => names[pick.0 % names.size])
  var title = ""
  for at, name in written {
    // Only two words need anything between them.
    needs_joint = at > 0 and some_words.has(name) and some_words.has(written[at - 1])
    joints: List<Str> = [
      " ",
      "\u{200b}",
      "\u{200e}",
      "\u{feff}",
      if needs_joint { "," } else { "" },
    ]
    title.add(joints[picks[at].1 % joints.size])
    title.add(if picks[at].1 < 128 { copy name } else { name.replace("\u{fe0f}", "") })
  }

  projects = names.map(name => Project { name })
  expect Preferences { projects }.mentioned_in(title)
    == names.filter(name => written.has(name)).map(name => Choice.project(name))
}

fn is_mentioned(keyword: Str, title: Str) -> Bool {
  Preferences { breaks: [keyword] }.mentions_break(title)
}

// Leaves out ASCII, whose digits count as emoji since they can be on a keycap.
fn characters_that_are(property: Str) -> List<Char> {
  ranges = unicode.property_ranges(property) else panic("that's a property")
  var found = List<Char>()
  for at in 0..ranges.size by 2 {
    for code in max(ranges[at], 128)..=ranges[at + 1] {
      found.push(Char.of(u32(code)) else panic("that's a character"))
    }
  }

  found
}

test "no emoji or invisible character hides a word that it's beside" {
  for c in characters_that_are(each("Emoji", "Default_Ignorable_Code_Point")) {
    for beside in ["{c}", "{c}\u{fe0f}"] {
      expect is_mentioned("web shop", "{beside}Web{beside} {beside}shop{beside}")
      expect is_mentioned("{beside}web shop{beside}", "Web shop")
    }
  }
}

test "each emoji is found by itself, and not by the next" {
  skin_tones = characters_that_are("Emoji_Modifier")
  all = characters_that_are("Emoji").filter(c => not skin_tones.has(c))
  for at, c in all {
    for keyword in ["{c}", " {c}\u{fe0f} "] {
      expect is_mentioned(keyword, "a{c}b") and is_mentioned(keyword, "a {c}\u{fe0f} b")
      expect not is_mentioned(keyword, "a {all[(at + 1) % all.size]}\u{fe0f} b")
    }
  }
}

test "a keyword of several emoji needs them all, and one with neither emoji nor words finds nothing" {
  expect is_mentioned("🚀🔥", each("Go 🚀🔥", "🚀 Go 🔥"))
  expect not is_mentioned("🚀🔥", each("🚀", "🔥🚀", "🚀✈🔥"))
  expect is_mentioned("#🚀", "#🚀Go") and not is_mentioned("#🚀", each("#✈", "🚀"))
  expect not is_mentioned(each("\u{fe0f}", "\u{200e}", "?\u{fe0f}"), "✈\u{fe0f} \u{200e} ?\u{fe0f}")
}

test "what joins the letters of a word doesn't cut it in two" {
  word = "p{each("\u{ad}", "\u{200c}", "\u{200d}", "\u{34f}", "\u{e0100}", "\u{301}")}art"
  expect is_mentioned(word, "A {word}") and not is_mentioned(each("p", "art"), word)
}
