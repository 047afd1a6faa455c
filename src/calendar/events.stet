// Turns the events of an iCalendar file into entries.
import time { Date }
import zone { LocalTime, Zone }
import ../entry { Choice, Entry, Kind }
import ../local_time { minute_of, resolve }
import ../preferences { Preferences }
import ../span { Span }
import ./recurrence { Rule }
import ./syntax { Component, Property, Stamp }
import ./zones { Zones }

pub table Problem    | message: Str {
  bad_time           | "its times can't be read"
  unknown_zone       | "its time zone is unknown"
  unsupported_repeat | "it repeats in a way that isn't supported"
}

// One odd event in years of appointments mustn't stop the sheet, so it's left out and reported.
pub data Skipped { title: Text, problem: Problem }

pub data Calendar { entries: List<Entry> = [], skipped: List<Skipped> = [] }

// A time as the file gives it. An all-day event's has no time of day.
type When = day(Date) | timed(LocalTime, Frozen<Zone>)

// Returns the entries that reach into `window`.
pub fn parse(bytes: [u8], settings: Preferences, place: Zone, window: Span) -> Calendar {
  components = syntax.parse(bytes)
  events = components.filter(component => component.name == "VEVENT")
  horizon = time.date(local_time.moment_of(window.end) + 24h * 366)
  var zones = Zones.new(place, components, horizon), calendar = Calendar {}

  // An occurrence that was moved or canceled is an event of its own, with its series' UID.
  var replaced = Map<Text, List<Property>>()
  for event in events {
    replaced.get_or_insert(event.text("UID"), []).append(event.all("RECURRENCE-ID"))
  }

  for event in events {
    kind = kind_of(event, settings) else continue
    title = event.text("SUMMARY")
    var exceptions = event.all("EXDATE")
    if event.find("RECURRENCE-ID") is none { exceptions += replaced[event.text("UID")] }
    spans = occurrences(event, exceptions, window, edit zones) catch problem {
      calendar.skipped.push(Skipped { title, problem })
      continue
    }

    if spans.is_empty() { continue }
    for choice in choices_of(event, settings) {
      for span in spans { calendar.entries.push(Entry { span, kind, title, choice }) }
    }
  }

  calendar
}

// Returns none for an appointment that was canceled, or that she declined.
fn kind_of(event: Component, settings: Preferences) -> Kind? {
  status = event.text("STATUS").upper_ascii()
  reply = her_reply(event, settings) else "ACCEPTED"
  if status == "CANCELLED" or reply == "DECLINED" { return none }

  // This is Outlook's "Show as", which the standard properties may not reflect.
  shown_as = event.text("X-MICROSOFT-CDO-BUSYSTATUS").upper_ascii()
  is_tentative = status == "TENTATIVE" or shown_as == "TENTATIVE" or reply != "ACCEPTED"
  is_free = event.text("TRANSP").upper_ascii() == "TRANSPARENT" or shown_as == "FREE"
  if is_tentative or is_free { :tentative } else { :appointment }
}

fn her_reply(event: Component, settings: Preferences) -> Text? {
  address = "mailto:{try settings.email}"
  attendees = event.all("ATTENDEE")
  attendee = try attendees.first_where(guest => guest.value.equals_no_case_ascii(address))
  (attendee.parameters.get("PARTSTAT") else "NEEDS-ACTION").upper_ascii()
}

// An appointment that mentions two projects makes two entries, and so it's claimed twice.
fn choices_of(event: Component, settings: Preferences) -> List<Choice?> {
  categories = event.all("CATEGORIES").map(property => property.value).join(" ")
  mentioned = settings.mentioned_in("{event.text("SUMMARY")} {categories}")
  if mentioned.is_empty() { [none] } else { mentioned.map(choice => some(choice)) }
}

fn occurrences(
  event: Component,
  exceptions: [Property],
  window: Span,
  edit zones: Zones,
) -> List<Span> {
  // An all-day event claims no minute in particular.
  :timed(wall, place) = single_time(event, "DTSTART", edit zones) else return []
  is_open_ended = exceptions.any(exception => exception.parameters.has("RANGE"))
  if is_open_ended or event.find("EXRULE") is not none { fail Problem.unsupported_repeat }

  first = resolve(place, wall)
  length = length_of(event, first, edit zones)
  var starts = Set.of([first])
  for property in event.all("RRULE") {
    rule = Rule.parse(property.value) else fail Problem.unsupported_repeat

    // No zone's date is more than a day from the date in UTC.
    from = time.date(local_time.moment_of(window.start) - length - 24h)
    to = time.date(local_time.moment_of(window.end) + 24h)
    for date in rule.dates(wall.date, from, to) {
      repeat = LocalTime { date, time: wall.time }
      if not rule.has_ended(repeat, resolve(place, repeat)) { starts.add(resolve(place, repeat)) }
    }
  }

  for extra in all_times(event.all("RDATE"), edit zones) {
    starts.add(start_at(extra, wall, place))
  }

  for gone in all_times(exceptions, edit zones) {
    _ = starts.swap_remove(start_at(gone, wall, place))
  }

  starts.keys()
    .sorted()
    .filter_map(start => Span.between(minute_of(start), minute_of(start + length)))
    .filter(span => span.overlaps(window))
}

// A date by itself stands for the series' usual time on that day.
fn start_at(when: When, usual: LocalTime, usual_place: Zone) -> Moment {
  match when {
    :day(date) => resolve(usual_place, LocalTime { date, time: usual.time })
    :timed(wall, place) => resolve(place, wall)
  }
}

fn length_of(event: Component, start: Moment, edit zones: Zones) -> Duration {
  if event.find("DTEND") is none {
    duration = event.find("DURATION") else return 0s
    return syntax.parse_duration(duration.value) else fail Problem.bad_time
  }

  :timed(wall, place) = single_time(event, "DTEND", edit zones) else fail Problem.bad_time
  end = resolve(place, wall)
  if end < start { fail Problem.bad_time }
  end - start
}

fn single_time(event: Component, name: Str, edit zones: Zones) -> When {
  [when] = all_times(event.all(name), edit zones) else fail Problem.bad_time
  when
}

fn all_times(properties: [Property], edit zones: Zones) -> List<When> {
  var times = List<When>()
  for property in properties {
    for text in property.value.split(',') {
      stamp = syntax.parse_stamp(text) else fail Problem.bad_time
      times.push(match stamp {
        :day(date) => :day(date)
        :utc(moment) => :timed(Zone.new_utc().to_local(moment), Frozen.of(Zone.new_utc()))
        :local(wall) =>
          :timed(wall, zones.find(property.parameters.get("TZID")) else fail Problem.unknown_zone)
      })
    }
  }

  times
}
