// Finds the time zone that a calendar's time is in.
import time { Date }
import tzdata
import zone { LocalTime, Offset, Zone }
import ./recurrence { Rule }
import ./syntax { Component }

// `defined` has the STANDARD and DAYLIGHT parts of each VTIMEZONE, by its TZID.
pub type Zones {
  home: Frozen<Zone>,
  defined: Map<Text, List<Component>>,
  horizon: Date,
  found: Map<Text, Frozen<Zone>> = Map(),
}

// `home` is the user's own zone, which applies to a time that names none. The zones that the file
// defines are worked out as far as `horizon`.
pub fn Zones.new(home: Zone, components: [Component], horizon: Date) -> Zones {
  var defined = Map<Text, List<Component>>()
  for part in components {
    parent = components[part.parent else continue]
    if parent.name == "VTIMEZONE" { defined.get_or_insert(parent.text("TZID"), []).push(part) }
  }

  Zones { home: Frozen.of(home), defined, horizon }
}

// The tz database is trusted about a place, such as Europe/Berlin. But a name such as EST means
// different things to different programs, so there the file's own definition comes first.
pub fn Zones.find(edit self, name: Text?) -> Frozen<Zone>? {
  wanted = name else return @home
  if not @found.has(wanted) {
    parts = @defined.get(wanted) else []
    place = if wanted.contains("/") {
      tzdata.load(wanted) else try zone_from(parts, @horizon)
    } else {
      zone_from(parts, @horizon) else try tzdata.load(wanted)
    }

    @found[wanted] = Frozen.of(place)
  }

  @found[wanted]
}

fn zone_from(parts: [Component], horizon: Date) -> Zone? {
  var changes = List<(Moment, Offset)>()
  for part in parts {
    before = try parse_offset(part.text("TZOFFSETFROM"))
    after = try parse_offset(part.text("TZOFFSETTO"))
    for wall in try onsets(part, before, horizon) { changes.push((instant(wall, before), after)) }
  }

  earliest = try parts.min_by(part => part.text("DTSTART"))
  Zone.from_changes(try parse_offset(earliest.text("TZOFFSETFROM")), changes)
}

// Returns the times at which this part comes into force, on the clock as it was before.
fn onsets(part: Component, before: Offset, horizon: Date) -> List<LocalTime>? {
  some(:local(first)) = syntax.parse_stamp(part.text("DTSTART")) else return none
  var walls: List<LocalTime> = [first]
  for property in part.all("RRULE") {
    rule = try Rule.parse(property.value)
    for date in rule.dates(first.date, first.date, horizon) {
      wall = LocalTime { date, time: first.time }
      if not rule.has_ended(wall, instant(wall, before)) { walls.push(wall) }
    }
  }

  for property in part.all("RDATE") {
    for text in property.value.split(',') {
      some(:local(wall)) = syntax.parse_stamp(text) else return none
      walls.push(wall)
    }
  }

  walls
}

fn instant(wall: LocalTime, offset: Offset) -> Moment {
  wall.date.at(wall.time) - 1s * offset.seconds
}

// Reads +0100, or +010000 with seconds.
fn parse_offset(text: Str) -> Offset? {
  if text.size != 5 and text.size != 7 or text[0] is not '+' | '-' { return none }
  digits = try text[1..].pad_end(6, '0').parse_digits(10)
  size = digits / 10_000 * 3600 + digits / 100 % 100 * 60 + digits % 100
  Offset { seconds: if text[0] == '-' { -size } else { size }, name: "" }
}
