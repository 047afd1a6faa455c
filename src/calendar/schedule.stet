// When an event takes place: its first time, its repeats and their exceptions.
import time { Date }
import zone { LocalTime, Zone }
import ../local_time { minute_of, resolve }
import ../span { Span }
import ./recurrence { Rule }
import ./syntax { Component, Property }
import ./zones { Zones }

pub table Problem    | message: Str {
  bad_time           | "its times can't be read"
  unknown_zone       | "its time zone is unknown"
  unsupported_repeat | "it repeats in a way that isn't supported"
}

// A time as the file gives it. An all-day event's has no time of day.
pub type When = day(Date) | timed(LocalTime, Frozen<Zone>)

// The date as it's written, whatever the zone.
pub fn When.date(self) -> Date {
  match self {
    :day(date) => date
    :timed(wall, _) => wall.date
  }
}

pub type Schedule {
  wall: LocalTime,
  place: Frozen<Zone>,
  length: Duration,
  rules: List<Rule> = [],
  added: List<When> = [],
  excluded: List<When> = [],
}

// Outlook may give an all-day event times, from midnight to midnight, and one of these properties.
const all_day_marks: List<Text> = [
  "X-MICROSOFT-CDO-ALLDAYEVENT", "X-MICROSOFT-MSNCALENDAR-ALLDAYEVENT",
]

// Returns none for an all-day event, which claims no minute in particular.
pub fn Schedule.parse(event: Component, edit zones: Zones) -> Schedule? {
  if all_day_marks.any(mark => event.text(mark).upper_ascii() == "TRUE") { return none }
  :timed(wall, place) = single_time(event, "DTSTART", edit zones) else return none

  // A moved occurrence may carry its series' rules, but is just the one occurrence.
  if event.find("RECURRENCE-ID") is not none {
    return Schedule { wall, place, length: length_of(event, resolve(place, wall), edit zones) }
  }

  if event.find("EXRULE") is not none { fail Problem.unsupported_repeat }
  Schedule {
    wall,
    place,
    length: length_of(event, resolve(place, wall), edit zones),
    rules: event.all("RRULE").map(property => {
      Rule.parse(property.value) else fail Problem.unsupported_repeat
    }),
    added: all_times(event.all("RDATE"), edit zones),
    excluded: all_times(event.all("EXDATE"), edit zones),
  }
}

// Returns the occurrences that reach into `window`, apart from those that were replaced.
pub fn Schedule.spans(self, window: Span, replaced: [When]) -> List<Span> {
  var starts =
    @starts(local_time.moment_of(window.start) - @length, local_time.moment_of(window.end))
  for gone in @excluded { _ = starts.swap_remove(@start_at(gone)) }
  for gone in replaced { _ = starts.swap_remove(@start_at(gone)) }
  starts.keys()
    .sorted()
    .filter_map(start => Span.between(minute_of(start), minute_of(start + @length)))
    .filter(span => span.overlaps(window))
}

// Whether an occurrence starts at this time, even one that's excluded.
pub fn Schedule.has(self, when: When) -> Bool {
  start = @start_at(when)
  @starts(start, start).has(start)
}

// Whether an EXDATE that's written with this date matches no occurrence.
pub fn Schedule.has_stray_exdate(self, date: Date) -> Bool {
  @excluded.any(when => when.date() == date and not @has(when))
}

// The date on which an occurrence starts, by the series' own clock.
pub fn Schedule.date_of(self, span: Span) -> Date {
  @place.to_local(local_time.moment_of(span.start)).date
}

// Returns every start from `from` through `to`, and perhaps others, before any is excluded.
fn Schedule.starts(self, from: Moment, to: Moment) -> Set<Moment> {
  var starts = Set.of([resolve(@place, @wall)])
  for rule in @rules {
    // No zone's date is more than a day from the date in UTC.
    for date in rule.dates(@wall.date, time.date(from - 24h), time.date(to + 24h)) {
      repeat = LocalTime { date, time: @wall.time }
      if not rule.has_ended(repeat, resolve(@place, repeat)) { starts.add(resolve(@place, repeat)) }
    }
  }

  for extra in @added { starts.add(@start_at(extra)) }
  starts
}

// A date by itself stands for the series' usual time on that day.
pub fn Schedule.start_at(self, when: When) -> Moment {
  match when {
    :day(date) => resolve(@place, LocalTime { date, time: @wall.time })
    :timed(wall, place) => resolve(place, wall)
  }
}

fn length_of(event: Component, start: Moment, edit zones: Zones) -> Duration {
  if event.find("DTEND") is none {
    duration = event.find("DURATION") else return 0s
    return syntax.parse_duration(duration.value) else fail Problem.bad_time
  }

  :timed(wall, place) = single_time(event, "DTEND", edit zones) else fail Problem.bad_time
  end = resolve(place, wall)
  if end < start { fail Problem.bad_time }
  end - start
}

fn single_time(event: Component, name: Str, edit zones: Zones) -> When {
  [when] = all_times(event.all(name), edit zones) else fail Problem.bad_time
  when
}

pub fn all_times(properties: [Property], edit zones: Zones) -> List<When> {
  var times = List<When>()
  for property in properties {
    for text in property.value.split(',') {
      stamp = syntax.parse_stamp(text) else fail Problem.bad_time
      times.push(match stamp {
        :day(date) => :day(date)
        :utc(moment) => :timed(Zone.new_utc().to_local(moment), Frozen.of(Zone.new_utc()))
        :local(wall) =>
          :timed(wall, zones.find(property.parameters.get("TZID")) else fail Problem.unknown_zone)
      })
    }
  }

  times
}
