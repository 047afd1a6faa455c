// Compares drawn folders with a model of the rules in NOTES.md for copies and moves. The model asks
// about one event and one hour at a time, and shares no code with the program.
import random
import system { FakeDisk }
import time { Date }
import zone { Zone }
import ../entry { Choice, Kind }
import ../local_time { minute_at }
import ../span { Minute }
import ../testing/drawn_calendars { Day, Drawn, Shape, draw_folders, load_drawn }
import ../testing/places { this_monday }

with Fs, Disk, FileInfo, FileControl = FakeDisk.new()

data Filed { file: Int, event: Drawn }

// The events with this one's UID that replace this occurrence, or none.
fn relatives(all: [Filed], one: Filed, occurrence: Day?) -> List<Filed> {
  all.filter(other => {
    other.event.uid == one.event.uid
      and other.event.replaces() == occurrence
      and (one.event.uid is not :missing or other.file == one.file)
  })
}

fn is_ignored(all: [Filed], one: Filed) -> Bool {
  copies = relatives(all, one, one.event.replaces())
  copies.any(newer => {
    newer.file != one.file
      and newer.event.version() > one.event.version()
      and not copies.any(
        own => own.file == one.file and own.event.version() > newer.event.version()
      )
  })
}

// Whether the event has this hour, going by its own lines.
fn Drawn.has(self, day: Day, hour: Int) -> Bool {
  if @standing is :canceled | :declined | :unreadable or hour != @hour { return false }
  match @shape {
    :single(on) | :occurrence(_, on) => day == on
    :daily(excluded) => day is not :too_late and excluded != some(day)
    :near_miss(_) => day is not :too_late
  }
}

// The newest copies of a moved or canceled occurrence's series.
fn newest_series(all: [Filed], one: Filed) -> List<Filed> {
  if one.event.replaces() is none { return [] }
  copies = relatives(all, one, none)
  copies.filter(newest => copies.all(other => other.event.version() <= newest.event.version()))
}

// Says of each of those whether it drops the occurrence.
fn verdicts(all: [Filed], one: Filed) -> List<Bool> {
  newest_series(all, one).map(newest => {
    relatives(all, one, one.event.replaces()).all(other => other.file != newest.file)
      and (newest.event.stamped.rank > one.event.stamped.rank or is_behind(all, one, newest))
  })
}

// Whether the occurrence's own file has its series, but only at a lower SEQUENCE than this copy's.
fn is_behind(all: [Filed], one: Filed, newest: Filed) -> Bool {
  own = relatives(all, one, none).filter(other => other.file == one.file)
  not own.is_empty()
    and own.all(other => other.event.sequence.number < newest.event.sequence.number)
}

// Whether some series would drop the occurrence, and each copy that ties with it too.
fn is_disputed(all: [Filed], one: Filed) -> Bool {
  verdicts(all, one).has(true) and relatives(all, one, one.event.replaces()).all(other => {
    other.file == one.file or is_ignored(all, other) or verdicts(all, other).has(true)
  })
}

fn counts(all: [Filed], one: Filed) -> Bool {
  not is_ignored(all, one) and (verdicts(all, one).is_empty() or verdicts(all, one).has(false))
}

// Whether an exception for this day matches no occurrence. Every RECURRENCE-ID is for 10:00.
fn is_missed(all: [Filed], one: Filed, day: Day) -> Bool {
  if one.event.replaces() is not none { return false }
  is_matched = relatives(all, one, none).any(other => {
    shape = if other.event.shape is :daily(_) { Shape.daily(none) } else { other.event.shape }
    counts(all, other) and Drawn { ..other.event, shape }.has(day, 10)
  })

  one.event.shape == :near_miss(day)
    or (not is_matched and relatives(all, one, day).any(other => counts(all, other)))
}

fn is_firm(all: [Filed], one: Filed, day: Day) -> Bool {
  one.event.standing is :firm
    and not is_disputed(all, one)
    and not is_missed(all, one, day)
    and newest_series(all, one).all(newest => newest.event.standing is not :canceled)
}

fn modeled_kind(all: [Filed], one: Filed, day: Day, hour: Int) -> Kind? {
  if not counts(all, one) or not one.event.has(day, hour) { return none }
  is_replaced = hour == 10 and relatives(all, one, day).any(other => counts(all, other))
  if one.event.replaces() is none and is_replaced { return none }
  if not is_firm(all, one, day) { return :tentative }

  tied = relatives(all, one, one.event.replaces()).filter(other => counts(all, other))
  if tied.all(other => other.file == one.file) { return :appointment }
  alike = tied.filter(
    other => other.event.has(day, hour) and other.event.topic.choice == one.event.topic.choice
  )
  is_agreed = tied.all(other => alike.any(same => same.file == other.file))
  if is_agreed and alike.all(same => is_firm(all, same, day)) { :appointment } else { :tentative }
}

test "each hour is claimed as in the model" (seed: u64) {
  var rng = random.new(seed)
  for files in draw_folders(edit rng) {
    var all = List<Filed>()
    for file, events in Set.of(files).keys() { all += events.map(event => Filed { file, event }) }

    var expected = Set<(Minute, Kind, Choice?)>()
    for one in all {
      for (day, hour) in [(Day.monday, 10), (:monday, 14), (:tuesday, 10), (:tuesday, 14)] {
        kind = modeled_kind(all, one, day, hour) else continue
        start = minute_at(Zone.new_utc(), Date { ..this_monday, day: day.number }, hour * 60)
        expected.add((start, kind, one.event.topic.choice))
      }
    }

    inputs = load_drawn(files)
    expect Set.of(
      inputs.week(inputs.ends).entries.map(found => (found.span.start, found.kind, found.choice))
    ) == expected
    expect inputs.skipped.size
      == all.count(one => one.event.standing is :unreadable and counts(all, one))
  }
}
