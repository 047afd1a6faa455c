// Works out the days on which an iCalendar RRULE repeats.
import time { Date }
import zone { LocalTime }
import ./syntax { Stamp }

type Frequency = daily | weekly | monthly | yearly
type Positive = Int where it >= 1

// A place in a month, a year or a list: 1 is the first, and -1 is the last.
type Ordinal = Int where -366 <= it <= 366 and it != 0

// Monday is 1. With an ordinal, it's just that one of the month's or the year's.
data Weekday { number: Int, ordinal: Ordinal? }

pub type Rule {
  frequency: Frequency,
  interval: Positive = 1,
  count: Positive? = none,
  until: Stamp? = none,
  weekdays: List<Weekday> = [],
  month_days: List<Ordinal> = [],
  months: List<time.Month> = [],
  positions: List<Ordinal> = [],
  week_start: Int = 1,
}

// Returns none for a rule that's malformed, or has a part that isn't supported, such as BYHOUR.
pub fn Rule.parse(text: Str) -> Rule? {
  lowered = text.lower_ascii()
  parts = lowered.split(';').filter(part => not part.is_empty())
  frequency =
    try Frequency.from_name(try parts.filter_map(part => part.strip_prefix("freq=")).first())
  var rule = Rule { frequency }
  for part in parts {
    (key, some(value)) = part.cut('=') else return none
    for item in value.split(',') {
      match key {
        "freq" => {}
        "interval" => rule.interval = try Positive.of(try item.to_int())
        "count" => rule.count = try Positive.of(try item.to_int())
        "until" => rule.until = try syntax.parse_stamp(item.upper_ascii())
        "byday" => rule.weekdays.push(try parse_weekday(item))
        "bymonthday" => rule.month_days.push(try Ordinal.of(try item.to_int()))
        "bymonth" => rule.months.push(try time.Month.of(try item.to_int()))
        "bysetpos" => rule.positions.push(try Ordinal.of(try item.to_int()))
        "wkst" => rule.week_start = (try parse_weekday(item)).number
        else => return none
      }
    }
  }

  rule
}

fn parse_weekday(text: Str) -> Weekday? {
  name = text.last_bytes(2)
  number = (try ["mo", "tu", "we", "th", "fr", "sa", "su"].find(name)) + 1
  prefix = text.trim_suffix(name)
  if prefix.is_empty() { return Weekday { number, ordinal: none } }
  Weekday { number, ordinal: try Ordinal.of(try prefix.to_int()) }
}

// Whether a repeat, at this time on the clock and this instant, comes after the rule's UNTIL.
pub fn Rule.has_ended(self, wall: LocalTime, moment: Moment) -> Bool {
  until = @until else return false
  match until {
    :day(last) => wall.date > last
    :local(last) => (wall.date, wall.time) > (last.date, last.time)
    :utc(last) => moment > last
  }
}

// Returns the dates from `from` through `to` of a series that begins on `first`. The caller asks
// `has_ended` of each, since that needs a time zone.
pub fn Rule.dates(self, first: Date, from: Date, to: Date) -> List<Date> {
  // A series has to be followed from its beginning only if it's counted.
  start = if @count is none and first < from { from } else { first }
  var found = List<Date>(), seen = 0
  for number in start.day_number()..=to.day_number() {
    date = Date.from_day_number(number)
    if date != first and not @repeats_on(first, date) { continue }
    if date >= from { found.push(date) }
    seen += 1
    if @count == some(seen) { break }
  }

  found
}

fn Rule.repeats_on(self, first: Date, date: Date) -> Bool {
  if (@period(date) - @period(first)) % @interval != 0 or not @fits(first, date) { return false }
  if @positions.is_empty() { return true }
  before = @fitting_beside(first, date, -1)
  after = @fitting_beside(first, date, 1)
  @positions.any(position => is_at(position, before, after))
}

// Numbers the days, weeks, months or years.
fn Rule.period(self, date: Date) -> Int {
  match @frequency {
    :daily => date.day_number()
    :weekly => (date.day_number() - (date.weekday() - @week_start).floor_mod(7)).floor_div(7)
    :monthly => date.year * 12 + date.month
    :yearly => date.year
  }
}

// Counts the other dates of the same period that fit, going back or forward.
fn Rule.fitting_beside(self, first: Date, date: Date, step: Int) -> Int {
  var count = 0, other = date
  while other.plus_days(step) is some(next) and @period(next) == @period(date) {
    if @fits(first, next) { count += 1 }
    other = next
  }

  count
}

fn Rule.fits(self, first: Date, date: Date) -> Bool {
  if not @months.is_empty() and not @months.has(date.month) { return false }

  // What the rule doesn't say is taken from the first date.
  if @weekdays.is_empty() and @month_days.is_empty() {
    return match @frequency {
      :daily => true
      :weekly => date.weekday() == first.weekday()
      :monthly => date.day == first.day
      :yearly => date.day == first.day and (date.month == first.month or not @months.is_empty())
    }
  }

  in_month = days_around_in_month(date)
  (before, after) = if @frequency is :yearly and @months.is_empty() {
    days_around_in_year(date)
  } else {
    in_month
  }

  fits_day = @month_days.any(day => is_at(day, in_month.0, in_month.1))
  fits_weekday = @weekdays.any(weekday => {
    weekday.number == date.weekday()
      and (if weekday.ordinal is some(ordinal) {
        is_at(ordinal, before / 7, after / 7)
      } else {
        true
      })
  })

  (fits_day or @month_days.is_empty()) and (fits_weekday or @weekdays.is_empty())
}

// Whether the ordinal picks an item that has this many others before it and after it.
fn is_at(ordinal: Ordinal, before: Int, after: Int) -> Bool {
  ordinal == before + 1 or ordinal == -after - 1
}

fn days_around_in_month(date: Date) -> (Int, Int) {
  (date.day - 1, time.days_in_month(date.year, date.month) - date.day)
}

fn days_around_in_year(date: Date) -> (Int, Int) {
  days = if time.days_in_month(date.year, 2) == 29 { 366 } else { 365 }
  (date.day_of_year() - 1, days - date.day_of_year())
}
