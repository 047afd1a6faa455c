// Finds the time zone that a calendar's time is in.
import system
import time { Date }
import tzdata
import zone { LocalTime, Offset, Zone }
import ../local_time
import ../span { Span }
import ./recurrence { Rule }
import ./syntax { Vcalendar }

// A STANDARD or DAYLIGHT part of a VTIMEZONE, as it's written.
data Observance { first: Text, before: Text, after: Text, rules: List<Text>, dates: List<Text> }

// The parts of each VTIMEZONE, by TZID.
type Definitions = Map<Text, List<Observance>>

// `in_file` is for the file that's being read, and `in_calendar` and `found` are for one of its
// calendars. A definition can go back centuries, and thousands of files may repeat it, so
// `worked_out` is kept for them all.
pub type Zones {
  home: Frozen<Zone>,
  home_names: List<Text>,
  horizon: Date,
  in_file: Definitions = Map(),
  in_calendar: Definitions = Map(),
  found: Map<Text, Frozen<Zone>?> = Map(),
  worked_out: Map<(Text, List<Observance>), Frozen<Zone>?> = Map(),
}

// `home` is the user's own zone, which applies to a time that names none, or one of `home_names`.
// The zones that files define are worked out for `window`, and the year after it.
pub fn Zones.new(home: Zone, home_names: [Text], window: Span) -> Zones {
  horizon = time.date(local_time.moment_of(window.end) + 24h * 366)
  Zones { home: Frozen.of(home), home_names, horizon }
}

// Returns the name that her zone is set by, and each place that's the same zone in either tz
// database. Comparing the files also finds the name of one that was copied to /etc/localtime.
pub fn own_names() -> List<Text> {
  on_computer = system.time_zone()
  given = system.time_zone_name()
  built_in = tzdata.tzif(given else "")
  var names = tzdata.names().filter(name => {
    name.contains("/")
      and (system.time_zone_named(name) == on_computer or tzdata.tzif(name) == built_in)
  })

  if given is some(name) { names.push_unique(name) }
  names
}

pub fn Zones.begin_file(edit self, calendars: [Vcalendar]) {
  @in_file.clear()
  for calendar in calendars { add_definitions(calendar, edit @in_file) }
}

// From here on, a name means what it does in this calendar, or else in the rest of its file.
pub fn Zones.begin_calendar(edit self, calendar: Vcalendar) {
  @in_calendar.clear()
  @found.clear()
  add_definitions(calendar, edit @in_calendar)
}

fn add_definitions(calendar: Vcalendar, edit defined: Definitions) {
  for part in calendar.components {
    parent = calendar.components[part.parent else continue]
    if parent.name != "VTIMEZONE" { continue }
    defined.get_or_insert(parent.text("TZID"), []).push_unique(Observance {
      first: part.text("DTSTART"),
      before: part.text("TZOFFSETFROM"),
      after: part.text("TZOFFSETTO"),
      rules: part.all("RRULE").map(property => property.value),
      dates: part.all("RDATE").map(property => property.value),
    })
  }
}

fn Zones.definition(self, name: Str) -> List<Observance> {
  @in_calendar.get(name) else @in_file.get(name) else []
}

// Spells out the definitions that have been looked up for this calendar.
pub fn Zones.definitions_used(self) -> Text { "{@found.map((name, _) => @definition(name))}" }

pub fn Zones.find(edit self, name: Text?) -> Frozen<Zone>? {
  wanted = name else return @home

  // Her timers go by her computer's rules, which may not be those of the file or of `tzdata`.
  if @home_names.has(wanted) { return @home }
  if not @found.has(wanted) {
    parts = @definition(wanted)
    @found[wanted] = @worked_out.get_or_insert_by((wanted, copy parts), () => {
      zone_named(wanted, parts, @horizon).map(place => Frozen.of(place))
    })
  }

  @found[wanted]
}

// The tz database is trusted about a place, such as Europe/Berlin. But a name such as EST means
// different things to different programs, so there the file's own definition comes first.
fn zone_named(name: Str, parts: [Observance], horizon: Date) -> Zone? {
  if name.contains("/") {
    tzdata.load(name) else zone_from(parts, horizon)
  } else {
    zone_from(parts, horizon) else tzdata.load(name)
  }
}

fn zone_from(parts: [Observance], horizon: Date) -> Zone? {
  var changes = List<(Moment, Offset)>()
  for part in parts {
    before = try parse_offset(part.before)
    after = try parse_offset(part.after)
    for wall in try onsets(part, before, horizon) { changes.push((instant(wall, before), after)) }
  }

  earliest = try parts.min_by(part => part.first[..])
  Zone.from_changes(try parse_offset(earliest.before), changes)
}

// Returns the times at which this part comes into force, on the clock as it was before.
fn onsets(part: Observance, before: Offset, horizon: Date) -> List<LocalTime>? {
  some(:local(first)) = syntax.parse_stamp(part.first) else return none
  var walls: List<LocalTime> = [first]
  for text in part.rules {
    rule = try Rule.parse(text)
    for date in rule.dates(first.date, first.date, horizon) {
      wall = LocalTime { date, time: first.time }
      if not rule.has_ended(wall, instant(wall, before)) { walls.push(wall) }
    }
  }

  for list in part.dates {
    for text in list.split(',') {
      some(:local(wall)) = syntax.parse_stamp(text) else return none
      walls.push(wall)
    }
  }

  walls
}

fn instant(wall: LocalTime, offset: Offset) -> Moment {
  wall.date.at(wall.time) - 1s * offset.seconds
}

// Reads +0100, or +010000 with seconds.
fn parse_offset(text: Str) -> Offset? {
  if text.size != 5 and text.size != 7 or text[0] is not '+' | '-' { return none }
  digits = try text[1..].pad_end(6, '0').parse_digits(10)
  size = digits / 10_000 * 3600 + digits / 100 % 100 * 60 + digits % 100
  Offset { seconds: if text[0] == '-' { -size } else { size }, name: "" }
}
