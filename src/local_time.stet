// Converts between the minutes that are counted and the times that a clock on the wall shows.
import time { Date, TimeOfDay }
import zone { LocalTime, Zone }
import ./span { Minute }

pub const day_names: List<Text> = ["Mon", "Tue", "Wed", "Thu", "Fri", "Sat", "Sun"]

// Minutes after midnight on the clock. The day's end is 24:00.
pub type ClockTime = Int where 0 <= it <= 1440

// Seconds are dropped, at a start and at an end alike, so that timers which touch don't overlap.
pub fn minute_of(moment: Moment) -> Minute { moment.seconds().floor_div(60) }

pub fn moment_of(minute: Minute) -> Moment { Moment.from_seconds(minute * 60) }

// As in iCalendar, a time that the clocks show twice is the first of the two, and one that they
// skip is read as if they hadn't changed yet.
pub fn resolve(place: Zone, wall: LocalTime) -> Moment {
  match place.to_moment(wall) {
    :unique(moment) | :ambiguous(moment, _) | :skipped(_, moment) => moment
  }
}

// It's none only for the end of the year 9999.
pub fn wall_time(date: Date, clock: ClockTime) -> LocalTime? {
  LocalTime { date, time: TimeOfDay.from_ms_since_midnight(0) }.plus(1m * clock)
}

pub fn minute_at(place: Zone, date: Date, clock: ClockTime) -> Minute {
  wall = wall_time(date, clock) else panic("a week ends before the year 10000")
  minute_of(resolve(place, wall))
}

pub fn clock_time(place: Zone, minute: Minute) -> ClockTime {
  shown = place.to_local(moment_of(minute)).time
  shown.hour * 60 + shown.minute
}

// Reads a time such as 9:00 or 17:30.
pub fn parse_clock(text: Str) -> ClockTime? {
  (hours, some(minutes)) = text.trim().cut(':') else return none
  if hours.size > 2 or minutes.size != 2 { return none }
  hour = try hours.parse_digits(10)
  minute = try minutes.parse_digits(10)
  if minute < 60 { ClockTime.of(hour * 60 + minute) } else { none }
}

pub fn clock_text(clock: ClockTime) -> Text { duration_text(clock).pad_start(5, '0') }

// Writes a number of minutes as in 7:05.
pub fn duration_text(minutes: Size) -> Text {
  claim spells_duration(result, minutes)

  "{minutes / 60}:{(minutes % 60).zero_pad(2)}"
}

// Whether the text is some hours, a colon and two digits, which come to this many minutes.
pub spec fn spells_duration(text: [u8], minutes: Int) -> Bool {
  colon = text.size - 3
  colon > 0
    and text[colon] == ':'
    and text[colon + 1] is '0'..='5'
    and text[colon + 2] is '0'..='9'
    and parsed_int(text[..colon]) is some(hours)
    and hours * 60 + (Int(text[colon + 1]) - '0') * 10 + (Int(text[colon + 2]) - '0') == minutes
}

test "clock times are read and written" {
  expect parse_clock("9:05") == 545 and parse_clock("24:00") == 1440
  expect parse_clock(each("", "9", "9:5", "9:60", "24:01", "-1:00", "009:00")) is none
  expect clock_text(545) == "09:05" and duration_text(2405) == "40:05"
}
