// Reads the events of an iCalendar file.
import sha256
import ../entry { Choice, Kind }
import ../keywords { Keywords }
import ../preferences { Preferences }
import ../span { Span }
import ./schedule { Problem, Schedule, When }
import ./syntax { Component, Property, Vcalendar }
import ./zones { Zones }

// The events of one export or saved message. A file may have several. The digest covers all that
// the events were read from, and so stands for the calendar, whichever file it's in.
pub data Calendar { digest: [u8; 32], events: List<Event> }

// An occurrence that was moved or canceled is an event of its own, with its series' UID.
pub data Event {
  uid: Text,  // empty if it has none
  replaces: Replaced?,
  version: Version,
  is_canceled: Bool,
  kind: Kind?,  // none if it's canceled or declined
  title: Text,
  categories: Text,
  timing: Timing,
}

// A RECURRENCE-ID. If it has a problem, its series can't be followed.
pub data Replaced { text: Text, times: List<When>, problem: Problem? }

// The higher SEQUENCE is newer, and then the later DTSTAMP.
pub data Version { sequence: Int, stamp: Moment }

pub Version is Ordered

pub type Timing = timed(Schedule) | all_day | unreadable(Problem)

pub fn parse(bytes: [u8], settings: Preferences, edit zones: Zones) -> List<Calendar> {
  var calendars = syntax.parse(bytes)

  // A message that's ignored mustn't define zones for the rest of its file either.
  calendars.retain(
    calendar => calendar.components.any(part => effect_on(part, calendar, settings) is not :ignored)
  )
  zones.begin_file(calendars)
  calendars.map(calendar => read_calendar(calendar, settings, edit zones))
}

// What a saved message is for. An export, or an invitation, is `plain`.
type Method = plain | cancellation | reply | proposal

fn method_of(holder: Component) -> Method {
  match holder.text("METHOD").upper_ascii() {
    "CANCEL" => :cancellation
    "REPLY" => :reply
    "COUNTER" | "DECLINECOUNTER" | "REFRESH" => :proposal
    else => :plain
  }
}

type Effect = as_written | canceled | ignored

// Returns what a calendar's METHOD does to one of its parts.
fn effect_on(part: Component, calendar: Vcalendar, settings: Preferences) -> Effect {
  // A reply or a proposal changes nothing in her calendar, unless it's her own refusal. That covers
  // all that goes with it, even an event after its end.
  is_ignored = match method_of(calendar.components[0]) {
    :proposal => true
    :reply => her_reply(part, settings) != "DECLINED"
    :plain | :cancellation => false
  }

  if is_ignored { return :ignored }

  // A notice that takes her off a meeting may have no STATUS. It cancels only what's directly in
  // it.
  holder = calendar.components[part.parent else return :as_written]
  if method_of(holder) is :cancellation { :canceled } else { :as_written }
}

fn read_calendar(calendar: Vcalendar, settings: Preferences, edit zones: Zones) -> Calendar {
  zones.begin_calendar(calendar)
  var events = List<Event>()
  for event in calendar.components {
    if event.name != "VEVENT" { continue }
    is_canceled = match effect_on(event, calendar, settings) {
      :ignored => continue
      :canceled => true
      :as_written => event.text("STATUS").upper_ascii() == "CANCELLED"
    }

    events.push(Event {
      uid: event.text("UID"),
      replaces: replaced_by(event, edit zones),
      version: version_of(event),
      is_canceled,
      kind: if is_canceled { none } else { kind_of(event, settings) },
      title: event.text("SUMMARY"),
      categories: event.all("CATEGORIES").map(property => property.value).join(" "),
      timing: timing_of(event, edit zones),
    })
  }

  Calendar { digest: sha256.sha256(calendar.lines + zones.definitions_used()), events }
}

fn replaced_by(event: Component, edit zones: Zones) -> Replaced? {
  ids = event.all("RECURRENCE-ID")
  text = (try ids.first()).value
  times = schedule.all_times(ids, edit zones) catch problem {
    return Replaced { text, times: [], problem }
  }

  is_open_ended = ids.any(id => id.parameters.has("RANGE"))
  Replaced { text, times, problem: if is_open_ended { :unsupported_repeat } else { none } }
}

// This is before the year 0, and so older than any DTSTAMP that can be read.
const undated = Moment.from_seconds(-100_000_000_000)

fn version_of(event: Component) -> Version {
  // A DTSTAMP is in UTC, even if it doesn't say so.
  stamp = match syntax.parse_stamp(event.text("DTSTAMP")) {
    some(:utc(moment)) => moment
    some(:local(wall)) => wall.date.at(wall.time)
    some(:day(date)) => date.start_of_day()
    none => undated
  }

  Version { sequence: event.text("SEQUENCE").to_int() else 0, stamp }
}

fn timing_of(event: Component, edit zones: Zones) -> Timing {
  parsed = Schedule.parse(event, edit zones) catch problem { return :unreadable(problem) }
  :timed(parsed else return :all_day)
}

// Returns none for an appointment that she declined.
fn kind_of(event: Component, settings: Preferences) -> Kind? {
  status = event.text("STATUS").upper_ascii()
  reply = her_reply(event, settings) else "ACCEPTED"
  if reply == "DECLINED" { return none }

  // This is Outlook's "Show as", which the standard properties may not reflect.
  shown_as = event.text("X-MICROSOFT-CDO-BUSYSTATUS").upper_ascii()
  is_tentative = status == "TENTATIVE" or shown_as == "TENTATIVE" or reply != "ACCEPTED"
  is_free = event.text("TRANSP").upper_ascii() == "TRANSPARENT" or shown_as == "FREE"
  if is_tentative or is_free { :tentative } else { :appointment }
}

fn her_reply(event: Component, settings: Preferences) -> Text? {
  address = try settings.email
  attendees = event.all("ATTENDEE")
  attendee = try attendees.first_where(guest => has_address(guest, address))
  (attendee.parameters.get("PARTSTAT") else "NEEDS-ACTION").upper_ascii()
}

// Apple's calendars name a guest by an account, and give the address beside it.
fn has_address(guest: Property, address: Str) -> Bool {
  guest.value.equals_no_case_ascii("mailto:{address}")
    or (guest.parameters.get("EMAIL") is some(given) and given.equals_no_case_ascii(address))
}

// An appointment that mentions two projects makes two entries, and so it's claimed twice.
pub fn Event.choices(self, keywords: Keywords) -> List<Choice?> {
  mentioned = keywords.mentioned_in("{@title} {@categories}")
  if mentioned.is_empty() { [none] } else { mentioned.map(choice => some(choice)) }
}

// Whether this series is known to have the occurrence that an exception is for.
pub fn Event.has(self, when: When) -> Bool {
  @kind is not none and @timing is :timed(times) and times.has(when)
}

// Returns the occurrences that reach into `window`, apart from those that were replaced.
pub fn Event.spans(self, window: Span, replaced: [Replaced]) -> List<Span> {
  match @timing {
    :all_day => []
    :unreadable(problem) => fail problem
    :timed(times) => {
      if replaced.filter_map(one => one.problem).first() is some(problem) { fail problem }
      times.spans(window, replaced.flat_map(one => one.times))
    }
  }
}
