// Draws folders of calendars whose events overlap, replace and contradict each other.
import random
import ../entry { Choice }
import ../inputs { Inputs }
import ./draws { pick }
import ./folders { load_folder }
import ./ics { call, december, file_of }

// Drawn events have few UIDs, versions and times, so that they're often copies of each other.
pub table Uid | line: Str {
  shared      | "UID:call"
  other       | "UID:other"
  missing     | "UID:"
}

pub table Sequence | line: Str       | number: Int {
  missing          | ""              | 0
  unreadable       | "SEQUENCE:soon" | 0
  two              | "SEQUENCE:2"    | 2
  ten              | "SEQUENCE:10"   | 10
}

pub table Stamped | line: Str                  | rank: Int {
  missing         | ""                         | 0
  unreadable      | "DTSTAMP:today"            | 0
  earlier         | "DTSTAMP:20261204T160000Z" | 1
  later           | "DTSTAMP:20261211T160000Z" | 2
}

pub table Standing | line: Str {
  firm             | ""
  tentative        | "X-MICROSOFT-CDO-BUSYSTATUS:TENTATIVE"
  canceled         | "STATUS:CANCELLED"
  declined         | "ATTENDEE;PARTSTAT=DECLINED:mailto:ann@example.com"
  unreadable       | "DTEND:never"
}

pub table Topic | title: Str | choice: Choice? {
  acme          | "Acme"     | :project("Acme")
  globex        | "Globex"   | :project("Globex")
  chat          | "Chat"     | none
  catch_up      | "Catch-up" | none
}

// An event is on Monday or Tuesday, or next Monday. A series is on both days.
pub table Day | number: Int {
  monday      | 7
  tuesday     | 8
  too_late    | 14
}

// A `near_miss` is a series whose EXDATE is an hour early.
pub type Shape = single(Day) | daily(excluded: Day?) | near_miss(Day) | occurrence(of: Day, on: Day)

pub data Drawn {
  uid: Uid,
  sequence: Sequence,
  stamped: Stamped,
  shape: Shape,
  hour: Int,
  standing: Standing,
  topic: Topic,
}

pub fn draw_event(edit rng: random.Rng) -> Drawn {
  day = pick(edit rng, Day.all)
  replaced = pick(edit rng, [Day.monday, :tuesday])
  Drawn {
    uid: pick(edit rng, Uid.all[..] + [Uid.shared, :shared, :shared, :shared]),
    sequence: pick(edit rng, Sequence.all),
    stamped: pick(edit rng, Stamped.all),
    shape: pick(edit rng, [
      Shape.single(day),
      :daily(none),
      :daily(day),
      :near_miss(day),
      :occurrence(replaced, day),
      :occurrence(replaced, replaced),
    ]),
    hour: pick(edit rng, [10, 10, 14]),
    standing: pick(edit rng, Standing.all[..] + [Standing.firm, :firm, :firm, :firm]),
    topic: pick(edit rng, Topic.all[..] + [Topic.acme, :acme, :acme]),
  }
}

// Each folder has three files, of up to three events.
pub fn draw_folders(edit rng: random.Rng) -> List<List<List<Drawn>>> {
  List.filled_by(20, _ => {
    List.filled_by(3, _ => List.filled_by(rng.below(4), _ => draw_event(edit rng)))
  })
}

pub fn Drawn.text(self) -> Text {
  lines =
    [@uid.line, @sequence.line, @stamped.line, @standing.line, "SUMMARY:{@topic.title}"].join(" ")
  match @shape {
    :single(day) => call(day.number, @hour, lines)
    :daily(excluded) => {
      exdate = excluded.map(day => "EXDATE:{december(day.number, @hour)}") else ""
      call(7, @hour, "{lines} RRULE:FREQ=DAILY;COUNT=2 {exdate}")
    }
    :near_miss(day) =>
      call(7, @hour, "{lines} RRULE:FREQ=DAILY;COUNT=2 EXDATE:{december(day.number, @hour - 1)}")
    :occurrence(of, on) => call(on.number, @hour, "{lines} RECURRENCE-ID:{december(of.number, 10)}")
  }
}

pub fn drawn_file(events: [Drawn]) -> Text { file_of(events.map(event => event.text())) }

pub fn load_drawn(files: [List<Drawn>]) -> Inputs {
  load_folder(files.map(file => drawn_file(file)))
}

pub fn Drawn.version(self) -> (Int, Int) { (@sequence.number, @stamped.rank) }

pub fn Drawn.replaces(self) -> Day? {
  if @shape is :occurrence(of, _) { of } else { none }
}
