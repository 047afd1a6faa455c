// Which projects a title mentions.
import system { FakeDisk }
import ./names { Names }
import ./preferences { Project }
import ./testing/folders { claimed_in, load_folder, load_morning, morning_settings }
import ./testing/ics { call, file_of }

with Fs, Disk, FileInfo, FileControl = FakeDisk.new()

fn keywords_in(settings: Str) -> Keywords { Keywords.new(preferences.parse(settings)) }

test "a title mentions a project by whole words, in any case" {
  known = keywords_in(
    `{"projects": [{"name": "Art"}, {"name": "Müller", "keywords": ["web shop", "?"]}], "breaks": ["lunch"]}`
  )
  expect known.mentioned_in("Party").is_empty()
  expect known.mentioned_in("").is_empty()
  expect known.mentioned_in("[ART] review") == [:project("Art")]
  expect known.mentioned_in("Web-shop launch") == [:project("Müller")]
  expect known.mentioned_in("Lunch with MÜLLER") == [:project("Müller"), :on_break]
}

test "a plain word doesn't mention a project whose name has signs" {
  known = keywords_in(`{"projects": [{"name": "C++"}, {"name": "Acme", "keywords": ["#12"]}]}`)
  expect known.mentioned_in(each("Interview in room C", "Haircut at 12")).is_empty()
}

// No name here is part of another, though some have the same letters and digits.
const signed_names: List<Text> = [
  "C++", "C#", "A+", "#12", "$12", "@home", "Canal+", "R&D", "Acme Inc.",
]

const other_words: List<Text> = ["C", "a", "12", "home", "canal", "D", "Inc", "review"]

test "a title mentions just the names that are written in it" (picks: List<(u8, u8)>) {
  projects = signed_names.map(name => Project { name })
  (words, joints) = (signed_names + other_words, [" ", ", ", " - ", "/", ": ", " (", "'s "])
  written = picks.map(pick => words[pick.0 % words.size])
  title = picks.map(pick => words[pick.0 % words.size] + joints[pick.1 % joints.size]).join("")
  expect Keywords.new(Preferences { projects }).mentioned_in(title)
    == signed_names.filter(name => written.has(name)).map(name => Choice.project(name))
}

test "signs around a name, and its own punctuation, don't hide it" {
  known = keywords_in(`{"projects": [{"name": "Acme™ Inc."}, {"name": "C++"}]}`)
  expect known.mentioned_in(each("#acme+inc/c++", "📞Acme Inc|C++!", "C++ @Acme, Inc"))
    == [:project("Acme™ Inc."), :project("C++")]
}

// Some of these are parts of others, and some are a letter, a digit or a sign underneath.
const some_emoji: List<Text> = [
  "⚙\u{fe0f}",
  "✈\u{fe0f}",
  "🚀",
  "ℹ\u{fe0f}",
  "Ⓜ\u{fe0f}",
  "1\u{fe0f}\u{20e3}",
  "#\u{fe0f}\u{20e3}",
  "👩",
  "👩🏽",
  "👩\u{200d}⚕\u{fe0f}",
  "🇩🇪",
  "🇪🇸",
  "🇸🇪",
  "🏴",
  "🏴\u{e0067}\u{e0062}\u{e0073}\u{e0063}\u{e0074}\u{e007f}",
]

const some_words: List<Text> = ["Acme", "1", "C++", "Cafe", "Cafe\u{301}", "कम", "कमी"]

test "a title mentions just the emoji and the words that are in it" (picks: List<(u8, u8)>) {
  names = some_emoji + some_words
  written = picks.map(pick => names[pick.0 % names.size])
  var title = ""
  for at, name in written {
    // Only two words need anything between them.
    needs_joint = at > 0 and some_words.has(name) and some_words.has(written[at - 1])
    joints: List<Str> = [
      " ",
      "\u{200b}",
      "\u{200e}",
      "\u{feff}",
      if needs_joint { "," } else { "" },
    ]
    title.add(joints[picks[at].1 % joints.size])
    title.add(if picks[at].1 < 128 { copy name } else { name.replace("\u{fe0f}", "") })
  }

  projects = names.map(name => Project { name })
  expect Keywords.new(Preferences { projects }).mentioned_in(title)
    == names.filter(name => written.has(name)).map(name => Choice.project(name))
}

fn is_mentioned(keyword: Str, title: Str) -> Bool {
  Keywords.new(Preferences { breaks: [keyword] }).mentions_break(title)
}

// Leaves out ASCII, whose digits count as emoji since they can be on a keycap.
fn characters_that_are(property: Str) -> List<Char> {
  ranges = unicode.property_ranges(property) else panic("that's a property")
  var found = List<Char>()
  for at in 0..ranges.size by 2 {
    for code in max(ranges[at], 128)..=ranges[at + 1] {
      found.push(Char.of(u32(code)) else panic("that's a character"))
    }
  }

  found
}

test "no emoji or invisible character hides a word that it's beside" {
  for c in characters_that_are(each("Emoji", "Default_Ignorable_Code_Point")) {
    for beside in ["{c}", "{c}\u{fe0f}"] {
      expect is_mentioned("web shop", "{beside}Web{beside} {beside}shop{beside}")
      expect is_mentioned("{beside}web shop{beside}", "Web shop")
    }
  }
}

test "each emoji is found by itself, and not by the next" {
  skin_tones = characters_that_are("Emoji_Modifier")
  all = characters_that_are("Emoji").filter(c => not skin_tones.has(c))
  for at, c in all {
    for keyword in ["{c}", " {c}\u{fe0f} "] {
      expect is_mentioned(keyword, "a{c}b") and is_mentioned(keyword, "a {c}\u{fe0f} b")
      expect not is_mentioned(keyword, "a {all[(at + 1) % all.size]}\u{fe0f} b")
    }
  }
}

test "a keyword of several emoji needs them all, and one with neither emoji nor words finds nothing" {
  expect is_mentioned("🚀🔥", each("Go 🚀🔥", "🚀 Go 🔥"))
  expect not is_mentioned("🚀🔥", each("🚀", "🔥🚀", "🚀✈🔥"))
  expect is_mentioned("#🚀", "#🚀Go") and not is_mentioned("#🚀", each("#✈", "🚀"))
  expect not is_mentioned(each("\u{fe0f}", "\u{200e}", "?\u{fe0f}"), "✈\u{fe0f} \u{200e} ?\u{fe0f}")
}

test "what joins the letters of a word doesn't cut it in two" {
  word = "p{each("\u{ad}", "\u{200c}", "\u{200d}", "\u{34f}", "\u{e0100}", "\u{301}")}art"
  expect is_mentioned(word, "A {word}") and not is_mentioned(each("p", "art"), word)
}

test "an appointment, a timer and an answer agree on a project's name" (picks: List<(u8, u8)>) {
  spellings = ["Acme", "ACME", " acme ", "Caf\u{e9}", "CAFE\u{301}", "Globex"]
  keywords = ["audit", "stock", "review"]
  settings = Preferences {
    projects: picks.map(pick => Project {
      name: spellings[pick.0 % spellings.size],
      keywords: [keywords[pick.1 % keywords.size]],
    }),
  }

  var names = Names.new(settings)
  for keyword in keywords {
    listed = settings.projects.filter(project => project.keywords[0] == keyword)
    expect Keywords.new(settings).mentioned_in(keyword)
      == Set.of(listed.filter_map(project => names.intern(project.name))).keys()
  }
}

test "a project that's listed twice is found in the order of the keyword that's mentioned" {
  known = keywords_in(
    `{"projects": [{"name": "Acme"}, {"name": "Globex"}, {"name": "ACME", "keywords": ["audit"]}]}`
  )
  expect known.mentioned_in("Globex audit") == [:project("Globex"), :project("Acme")]
  expect known.mentioned_in("Globex and Acme audit") == [:project("Acme"), :project("Globex")]
}

// An hour's appointment for each title, one after another from 09:00 on Monday.
fn titled(titles: [Text]) -> List<Text> {
  List.filled_by(titles.size, at => {
    file_of([call(7, 9 + at, "UID:{at}")]).replace("Acme-call", titles[at])
  })
}

test "an emoji is a keyword for just that emoji" {
  settings = """
    \{"projects": [\{"name": "Acme", "keywords": ["⚙\u{fe0f}"]},
    \{"name": "Globex", "keywords": ["🚀"]}], "breaks": ["lunch", "☕\u{fe0f}"]}
    """
  unrelated = each("✈\u{fe0f} Flight to Rome", "☎\u{fe0f} Call with Sam")
  expect claimed_in(load_folder(titled([unrelated, "⚙Standup", "🚀 Launch"]), settings: settings))
    == ["Mon 09:00-10:00 ? No project", "Mon 10:00-11:00 Acme", "Mon 11:00-12:00 Globex"]
}

test "an emoji or an invisible character doesn't hide the word after it" {
  settings = `{"projects": [{"name": "Acme"}, {"name": "Globex"}], "breaks": ["lunch"]}`
  title = each("🍽\u{fe0f}Lunch at Acme", "\u{200e}Lunch at Acme", "⚙\u{fe0f}Globex call with Acme")
  expect claimed_in(load_folder(titled([title]), settings: settings))
    == ["Mon 09:00-10:00 ? Claimed twice"]
}

test "an emoji is found among the categories" {
  settings = morning_settings.replace(`"Globex"`, `"Globex", "keywords": ["🚀"]`)
  file = file_of([call(7, 9, "SUMMARY:Planning CATEGORIES:Work,🚀")])
  expect claimed_in(load_morning([file], settings: settings)) == ["Mon 09:00-10:00 Globex"]
}
