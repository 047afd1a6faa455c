// The syntax of iCalendar (RFC 5545): components, properties, times and durations.
import time { Date, TimeOfDay }
import zone { LocalTime }

// The names of properties and of their parameters are in capitals.
pub data Property { name: Text, parameters: Map<Text, Text>, value: Text }

// `parent` is the position of the component that this one is inside.
pub data Component { name: Text, parent: Size?, properties: List<Property> = [] }

// One calendar as it's written, with its components in the order in which they begin. `lines` is
// its text, unfolded and with no blank lines.
pub data Vcalendar { components: List<Component> = [], lines: Text = "" }

pub table Damage | message: LogLine {
  not_a_calendar | "it isn't an iCalendar file"
  bad_line       | "it has a line that isn't iCalendar"
  unbalanced     | "it's cut short, or a BEGIN and an END don't match"
}

Damage is Shown {
  fn text(self) -> LogLine { @message }
}

pub fn Component.find(self, name: Str) -> read Property? {
  @properties.first_where(property => property.name == name)
}

pub fn Component.all(self, name: Str) -> List<Property> {
  @properties.filter(property => property.name == name)
}

// Returns a property's text without its escapes, on one line. It's empty if there's none.
pub fn Component.text(self, name: Str) -> Text {
  property = @find(name) else return ""
  var text = "", is_escaped = false
  for c in property.value.chars {
    if c == '\\' and not is_escaped {
      is_escaped = true
    } else {
      text.push_char(if is_escaped and c is 'n' | 'N' { ' ' } else { c })
      is_escaped = false
    }
  }

  text
}

// The position of a calendar in its file, and of a component in that calendar.
data Place { calendar: Size, component: Size }

const first_line = "BEGIN:VCALENDAR"

// Returns a file's calendars. A component that's outside them all goes with the one before it.
pub fn parse(bytes: [u8]) -> List<Vcalendar> {
  text = unfold(bytes)
  if not text.trim().first_bytes(first_line.size).equals_no_case_ascii(first_line) {
    fail Damage.not_a_calendar
  }

  var calendars = List<Vcalendar>(), open = List<Place>()
  for line in lines_of(text) {
    if line.is_blank() { continue }
    property = parse_line(line) else fail Damage.bad_line
    if property.name == "BEGIN" {
      open.push(begin(property.value.upper_ascii(), open.last(), edit calendars))
    }

    place = open.last() else fail Damage.unbalanced
    edit calendar = calendars[place.calendar]
    calendar.lines.add(line)
    calendar.lines.push('\n')
    edit component = calendar.components[place.component]
    if property.name == "END" {
      if property.value.upper_ascii() != component.name { fail Damage.unbalanced }
      _ = open.pop()
    } else if property.name != "BEGIN" {
      component.properties.push(property)
    }
  }

  if not open.is_empty() { fail Damage.unbalanced }
  calendars
}

// Adds a component that begins inside `outer`, and returns its place.
fn begin(name: Str, outer: Place?, edit calendars: List<Vcalendar>) -> Place {
  is_calendar = name == "VCALENDAR" or calendars.is_empty()
  if is_calendar { calendars.push(Vcalendar {}) }
  parent = if is_calendar { none } else { outer }
  calendar = parent?.calendar else calendars.size - 1
  edit components = calendars[calendar].components
  components.push(Component { name, parent: parent?.component })
  Place { calendar, component: components.size - 1 }
}

// Lines are joined before they're decoded, since some programs fold in the middle of a character.
fn unfold(bytes: [u8]) -> Text {
  joined = bytes.replace("\r\n", "\n").replace("\n ", "").replace("\n\t", "")
  joined.utf8_lossy().trim_prefix("\u{feff}")
}

// Returns the lines of exports that may have been joined, as they would be in files of their own.
fn lines_of(text: Str) -> List<Str> {
  var lines = List<Str>()
  written = text.lines()
  for at, line in written {
    if cut_at_joint(line) is some((last, first)) {
      lines.push(without_next_opening(last))
      lines.push(first)
    } else if not is_end(line) {
      lines.push(line)
    } else if at < written.size - 1 {
      lines.push(without_next_opening(line))
    } else {
      // No export follows. A byte-order mark here is one that was cut off, so it stays, to be
      // refused.
      lines.push(line.trim_end())
    }
  }

  lines
}

// Cuts a line before an export's BEGIN:VCALENDAR. What's before that is an END, if the export
// before had no newline after it, or else just blanks or a byte-order mark. After anything else,
// such as "SUMMARY:", it's only part of a value.
fn cut_at_joint(line: Str) -> (Str, Str)? {
  trimmed = line.trim_end()
  first = trimmed.last_bytes(first_line.size)
  if not first.equals_no_case_ascii(first_line) { return none }
  last = trimmed.trim_suffix(first)
  if last.is_blank() or is_end(last) { (last, first) } else { none }
}

// An END with no newline runs into whatever the next export has before its first line. That may be
// a byte-order mark, with blanks of the one export before it and of the other after it.
fn without_next_opening(line: Str) -> Str { line.trim_end().trim_suffix("\u{feff}").trim_end() }

fn is_end(line: Str) -> Bool {
  line.first_bytes(3).equals_no_case_ascii("END") and line.get(3) is some(':' | ';')
}

// Reads NAME;KEY=VALUE;KEY="VALUE":VALUE.
fn parse_line(line: Str) -> Property? {
  var fields = List<Str>(), start = 0, is_quoted = false
  for at, byte in line.bytes {
    if byte == '"' { is_quoted = not is_quoted }
    if is_quoted or byte is not ';' | ':' { continue }
    fields.push(line[start..at])
    start = at + 1
    if byte == ':' {
      parameters = Map.of(fields[1..], field => parse_parameter(field))
      return Property { name: fields[0].upper_ascii(), parameters, value: line[start..].trim() }
    }
  }

  none
}

fn parse_parameter(field: Str) -> (Text, Text) {
  (key, value) = field.cut('=')
  (key.upper_ascii(), (value else "").trim_chars("\""))
}

pub type Stamp = day(Date) | local(LocalTime) | utc(Moment)

// Reads 20261207, 20261207T093000 or 20261207T093000Z.
pub fn parse_stamp(text: Str) -> Stamp? {
  if text.size == 8 {
    return :day((try zone.parse("%Y%m%d", text)).local_time().date)
  }

  wall = (try zone.parse("%Y%m%dT%H%M%S", text.trim_suffix("Z"))).local_time()
  if text.ends_with("Z") { :utc(wall.date.at(wall.time)) } else { :local(wall) }
}

// Reads a duration that isn't negative, such as PT1H30M or P1W. A day is taken as 24 hours.
pub fn parse_duration(text: Str) -> Duration? {
  var rest = try text.trim_prefix("+").strip_prefix("P"), total = 0s
  for (letter, unit) in [("W", 168h), ("D", 24h), ("H", 1h), ("M", 1m), ("S", 1s)] {
    if letter == "H" and not rest.is_empty() { rest = try rest.strip_prefix("T") }
    if rest.cut_text(letter) is (digits, some(after)) {
      total += unit * try digits.parse_digits(10)
      rest = after
    }
  }

  if rest.is_empty() { total } else { none }
}
