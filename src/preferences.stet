// The user's settings.json: her hours, her billing unit and her projects.
import json { Json }
import time { Date }
import unicode
import zone { Zone }
import ./emoji
import ./entry { Choice, Entry }
import ./local_time { ClockTime, clock_text, minute_at, parse_clock }
import ./rounding { Direction, Unit }
import ./sheet { Billing }
import ./sheet_times { SheetTimes }
import ./span { Minute, Span }
import ./timeline { Week }

// A run of working hours within one day.
pub data Shift { from: ClockTime, to: ClockTime } where from < to

Shift is Shown {
  fn text(self) -> Text { "{clock_text(@from)}-{clock_text(@to)}" }
}

pub Shift is FromText {
  misfit = "must be hours within one day, such as 09:00-17:00"

  fn read(text: Str) -> Shift? {
    (first, some(second)) = text.cut('-') else return none
    from = try parse_clock(first)
    to = try parse_clock(second)
    if from < to { Shift { from, to } } else { none }
  }
}

pub data Hours {
  mon: List<Shift> = [],
  tue: List<Shift> = [],
  wed: List<Shift> = [],
  thu: List<Shift> = [],
  fri: List<Shift> = [],
  sat: List<Shift> = [],
  sun: List<Shift> = [],
}

const office_day: List<Shift> = [Shift { from: 9 * 60, to: 17 * 60 }]

pub type Phrase = Text where not unicode.trim(it).is_empty(), "can't be blank"

// An appointment belongs to a project if it mentions the name or one of the keywords.
pub data Project { name: Phrase, keywords: List<Phrase> = [] }

pub data Preferences {
  hours: Hours = Hours {
    mon: office_day,
    tue: office_day,
    wed: office_day,
    thu: office_day,
    fri: office_day,
  },
  billing_unit_minutes: Unit = 15,
  round_week: Direction = :down,
  sheet_times: SheetTimes = :clock,
  projects: List<Project> = [],
  breaks: List<Phrase> = [],  // keywords of appointments that aren't work
  email: Text? = none,        // tells which invitations she accepted
}

Preferences is Json

// A misspelled setting is refused, since its default would give a wrong sheet.
pub fn parse(bytes: [u8]) -> Preferences { json.decode_strict<Preferences>(bytes) }

pub fn Preferences.billing(self) -> Billing {
  Billing { unit: @billing_unit_minutes, direction: @round_week }
}

// Returns each project that the text mentions, and a break if it mentions one.
pub fn Preferences.mentioned_in(self, text: Str) -> List<Choice> {
  title = Title.new(text)
  var found = List<Choice>()
  for project in @projects {
    if title.mentions(project.name) or project.keywords.any(keyword => title.mentions(keyword)) {
      first = @project_named(project.name) else panic("it's one of the projects")
      found.push_unique(:project(first.name))
    }
  }

  if @mentions_break(text) { found.push(:on_break) }
  found
}

pub fn Preferences.mentions_break(self, text: Str) -> Bool {
  title = Title.new(text)
  @breaks.any(keyword => title.mentions(keyword))
}

// A project may be listed more than once, as "Acme" and as "ACME". This returns the first.
pub fn Preferences.project_named(self, name: Str) -> read Project? {
  key = unicode.name_key(name)
  @projects.first_where(project => unicode.name_key(project.name) == key)
}

// These tell "C++" from "C#" and from "C", and "#12" from "12".
const signs: List<Char> = ['+', '#', '@', '$']

// A text that's searched for many phrases. `words` is for those that have no sign.
type Title { parts: emoji.Parts, words: Text }

fn Title.new(text: Str) -> Title {
  parts = emoji.split(text)
  words = spaced_words(parts.rest, [])
  Title { parts, words }
}

// A sign is part of a word only if the phrase has it, so "#acme" still mentions Acme.
fn Title.mentions(self, phrase: Str) -> Bool {
  parts = emoji.split(phrase)
  kept = signs.filter(sign => parts.rest.chars.any(c => c == sign))
  wanted = spaced_words(parts.rest, kept)

  // Emoji are punctuation, unless the phrase has no letters or digits.
  needs_emoji = not parts.emoji.is_blank() and spaced_words(parts.rest, []).is_blank()
  if needs_emoji and not @parts.emoji.contains(parts.emoji) { return false }
  if wanted.is_blank() { return needs_emoji }
  if kept.is_empty() {
    @words.contains(wanted)
  } else {
    spaced_words(@parts.rest, kept).contains(wanted)
  }
}

// Puts one space around each word, so that " art " isn't found in " party ".
fn spaced_words(text: Str, kept: [Char]) -> Text {
  key = unicode.name_key(text)
  words = unicode
    .split_where(key, c => {
      c.is_space()
        or (unicode.is_punctuation_or_symbol(c) and not kept.has(c))
        or (is_invisible(c) and not joins_letters(c))
    })
    .map(word => unicode.trim_where(word, is_invisible))

  " {words.filter(word => not word.is_empty()).join(" ")} "
}

fn is_invisible(c: Char) -> Bool {
  unicode.is_default_ignorable(c) or unicode.category(c) is :control
}

// A soft hyphen, the joiners of Persian and Indian scripts, and marks can be inside a word.
fn joins_letters(c: Char) -> Bool {
  c is '\u{ad}' | '\u{200c}' | '\u{200d}' or unicode.category(c) is :nonspacing_mark
}

// Returns the week that begins on `monday`, with her hours and the entries that reach into it.
pub fn Preferences.week(self, place: Zone, monday: Date, entries: [Entry], now: Minute) -> Week {
  var midnights = List<Minute>(), hours = List<Span>()
  days = [@hours.mon, @hours.tue, @hours.wed, @hours.thu, @hours.fri, @hours.sat, @hours.sun]
  for day, shifts in days {
    date = monday.plus_days(day) else panic("a week ends before the year 10000")
    midnights.push(minute_at(place, date, 0))

    // A shift that lies in an hour which the clocks skip has no minutes.
    hours += shifts.filter_map(
      shift => Span.between(minute_at(place, date, shift.from), minute_at(place, date, shift.to))
    )
  }

  sunday = monday.plus_days(6) else panic("a week ends before the year 10000")
  span = Span { start: midnights[0], end: minute_at(place, sunday, 1440) }
  Week { span, midnights, hours, entries: entries.filter(entry => entry.span.overlaps(span)), now }
}
