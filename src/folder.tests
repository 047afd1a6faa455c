// Loads folders of calendars, for the week of Monday 7 December 2026 with the default hours.
import random
import system { FakeDisk }
import ./app { App }
import ./entry { Choice, Entry, Kind }
import ./suggestions { Reason }
import ./testing/draws { pick }
import ./testing/folders { claimed, claimed_in, expect_same_week, load_folder }
import ./testing/ics {
  bob_declines, call, canceled, december, file_of, new_file, old_file, sent_as, she_declines,
}
import ./testing/places { berlin, monday_in, this_monday }
import ./timeline { Stretch }

with Fs, Disk, FileInfo, FileControl = FakeDisk.new()

// An hour's appointment for each title, one after another from 09:00 on Monday.
fn titled(titles: [Text]) -> List<Text> {
  List.filled_by(titles.size, at => {
    file_of([call(7, 9 + at, "UID:{at}")]).replace("Acme-call", titles[at])
  })
}

test "an emoji is a keyword for just that emoji" {
  settings = """
    \{"projects": [\{"name": "Acme", "keywords": ["⚙\u{fe0f}"]},
    \{"name": "Globex", "keywords": ["🚀"]}], "breaks": ["lunch", "☕\u{fe0f}"]}
    """
  unrelated = each("✈\u{fe0f} Flight to Rome", "☎\u{fe0f} Call with Sam")
  expect claimed_in(load_folder(titled([unrelated, "⚙Standup", "🚀 Launch"]), settings: settings))
    == ["Mon 09:00-10:00 ? No project", "Mon 10:00-11:00 Acme", "Mon 11:00-12:00 Globex"]
}

test "an emoji or an invisible character doesn't hide the word after it" {
  settings = `{"projects": [{"name": "Acme"}, {"name": "Globex"}], "breaks": ["lunch"]}`
  title = each("🍽\u{fe0f}Lunch at Acme", "\u{200e}Lunch at Acme", "⚙\u{fe0f}Globex call with Acme")
  expect claimed_in(load_folder(titled([title]), settings: settings))
    == ["Mon 09:00-10:00 ? Claimed twice"]
}

// Returns what an hour's timer on Monday claims. Her words for breaks are "lunch" and "dentist".
fn claimed_by_timer(project: Str) -> List<Text> {
  settings = `{"projects": [{"name": "Lunch Box Ltd"}], "breaks": ["lunch", "dentist"]}`
  claimed_in(load_folder([], ["{project},2026-12-07 12:00,2026-12-07 13:00"], settings))
}

test "a timer named \"Lunch break\" isn't billed without a question" {
  expect claimed_by_timer("Lunch break") == ["Mon 12:00-13:00 ? Claimed twice"]
}

test "a timer with a word for a break is charged unasked only if it's a project of hers" {
  words: List<Text> = ["", "Lunch", "DENTIST", "Lunchtime", "Box Ltd", "(team)"]
  written = [each(words), each(words)].filter(word => not word.is_empty())
  name = written.join(" ")
  status = if written.is_empty() {
    "? No project"
  } else if name == "Lunch Box Ltd" or not (written.has("Lunch") or written.has("DENTIST")) {
    name
  } else if written.size == 1 {
    "Break"
  } else {
    "? Claimed twice"
  }

  expect claimed_by_timer(name) == ["Mon 12:00-13:00 {status}"]
}

// Returns the first suggestion for each question about a timer that was left on.
fn first_suggestions(inputs: Inputs) -> List<Text> {
  var app = App.new(inputs), firsts = List<Text>()
  for at, stretch in copy app.stretches {
    if stretch.status is not :open(:timer_left_on) { continue }
    app.select(at)
    firsts.push(app.suggestions()[0].choice.label())
  }

  firsts
}

test "a timer that was stopped days later is asked about, in both weeks" {
  over_the_weekend: List<Text> = ["Acme,2026-12-04 15:00,2026-12-08 09:05"]
  inputs = load_folder([file_of([call(7, 10)])], over_the_weekend, place: berlin())
  expect claimed_in(inputs) == [
    "Mon 00:00-09:00 ? Timer left on",
    "Mon 09:00-10:00 ? Timer left on",
    "Mon 10:00-11:00 Acme",
    "Mon 11:00-17:00 ? Timer left on",
    "Mon 17:00-24:00 ? Timer left on",
    "Tue 00:00-09:00 ? Timer left on",
    "Tue 09:00-09:05 ? Timer left on",
  ]
  expect first_suggestions(inputs) == ["Break", "Acme", "Acme", "Break", "Break", "Acme"]
  expect claimed_in(
    load_folder(timers: over_the_weekend, monday: monday_in(-1), place: berlin())
  )[0] == "Fri 15:00-17:00 ? Timer left on"
}

test "a timer is believed for 12 hours, and not a minute more" {
  lines: List<Text> = [
    "Acme,2026-12-07 09:00,2026-12-07 21:00",
    "Acme,2026-12-08 09:00,2026-12-08 21:01",
  ]
  expect claimed_in(load_folder(timers: lines, place: berlin())) == [
    "Mon 09:00-17:00 Acme",
    "Mon 17:00-21:00 ? After hours",
    "Tue 09:00-17:00 ? Timer left on",
    "Tue 17:00-21:01 ? Timer left on",
  ]
}

// Each stretch of the week, with its suggestions in order.
fn stretches_and_offers(take inputs: Inputs) -> List<(Stretch, List<Choice>)> {
  var app = App.new(inputs), shown = List<(Stretch, List<Choice>)>()
  for at, stretch in copy app.stretches {
    app.select(at)
    shown.push((stretch, app.suggestions().map(suggestion => suggestion.choice)))
  }

  shown
}

test "a timer is treated as a running one exactly when more than 12 hours really passed" {
  // The first two run through a change of the clocks, and the last begins in the week before.
  (month, day) = each((3, 28), (10, 24), (12, 7), (12, 6))
  minutes = each(720, 721, 3000)
  place = berlin()
  start = minute_at(place, Date { year: 2026, month, day }, 22 * 60)
  [from, to] = [start, start + minutes].map(minute => {
    place.format("%Y-%m-%d %H:%M", local_time.moment_of(minute))
  }) else panic("there are two")

  line = "{each("Acme", "break", "")},{from},{to}"
  monday = place.to_local(local_time.moment_of(start + 720)).date.monday()
  maybe = call(7, 23, "STATUS:TENTATIVE SUMMARY:Globex")
  inputs = load_folder([file_of([maybe, call(8, 9)])], [line], monday: monday, place: place)
  running = inputs.week(inputs.ends).entries.map(found => if found.kind is :timer {
    Entry { ..found, kind: :running_timer }
  } else {
    found
  })

  as_running = Inputs {
    ..inputs,
    bare_week: timeline.Week { ..inputs.bare_week, entries: running },
    timers: [],
  }

  is_alike = stretches_and_offers(inputs) == stretches_and_offers(as_running)
  expect is_alike == (minutes > 720)
}

test "her end counts in the timer's week, in later weeks and in their suggestions" {
  over_the_weekend: List<Text> = ["Acme,2026-12-04 15:00,2026-12-08 09:05"]
  timer = load_folder(timers: over_the_weekend).timers[0]
  var ends = Ends {}
  ends.set(timer, timer.start + 120)
  folders.save_ends(ends)
  expect claimed_in(load_folder(timers: over_the_weekend, monday: monday_in(-1)))
    == ["Fri 15:00-17:00 Acme"]
  expect claimed_in(load_folder(timers: over_the_weekend)).is_empty()

  var app = App.new(load_folder(timers: over_the_weekend))
  app.select(4)
  expect app.suggestions()[0].reason == :habit(1)
}

// Returns the reason for each suggestion at this hour of next Monday.
fn reasons_next_week(files: [Text], hour: Int) -> List<Reason> {
  inputs = load_folder(files, monday: monday_in(1))
  start = minute_at(inputs.place, inputs.monday, hour * 60)
  stretch = Stretch { span: Span { start, end: start + 60 }, status: :open(:gap) }
  suggestions.suggest(
    inputs.week(inputs.ends),
    [stretch],
    stretch.span,
    inputs.history(inputs.ends),
    [],
    inputs.place,
  ).map(suggestion => suggestion.reason)
}

test "suggestions draw only on the meetings that took place" {
  free = call(7, 12, "UID:free X-MICROSOFT-CDO-BUSYSTATUS:FREE")
  files = [old_file([call(7, 10)]), new_file([call(7, 14), free])]
  expect reasons_next_week(files, each(10, 12)).is_empty()
  expect reasons_next_week(files, 14) == [:habit(1)]
}

test "her answer stands when a newer export moves the call" {
  old = old_file([call(7, 10)])
  var app = App.new(load_folder([old]))
  app.select(1)
  app.choose(:project("Globex"))
  io.make_folders("work/answers")
  save_answers("work", this_monday, app.answers)
  expect claimed([old, new_file([call(7, 14)])])
    == ["Mon 10:00-11:00 ✓ Globex", "Mon 14:00-15:00 Acme"]
}

// Drawn events have few UIDs, versions and times, so that they're often copies of each other.
table Uid | line: Str {
  shared  | "UID:call"
  other   | "UID:other"
  missing | "UID:"
}

table Sequence | line: Str       | number: Int {
  missing      | ""              | 0
  unreadable   | "SEQUENCE:soon" | 0
  two          | "SEQUENCE:2"    | 2
  ten          | "SEQUENCE:10"   | 10
}

table Stamped | line: Str                  | rank: Int {
  missing     | ""                         | 0
  unreadable  | "DTSTAMP:today"            | 0
  earlier     | "DTSTAMP:20261204T160000Z" | 1
  later       | "DTSTAMP:20261211T160000Z" | 2
}

table Standing | line: Str {
  firm         | ""
  tentative    | "X-MICROSOFT-CDO-BUSYSTATUS:TENTATIVE"
  canceled     | "STATUS:CANCELLED"
  declined     | "ATTENDEE;PARTSTAT=DECLINED:mailto:ann@example.com"
  unreadable   | "DTEND:never"
}

table Topic | title: Str | choice: Choice? {
  acme      | "Acme"     | :project("Acme")
  globex    | "Globex"   | :project("Globex")
  chat      | "Chat"     | none
  catch_up  | "Catch-up" | none
}

// An event is on Monday or Tuesday, or next Monday. A series is on both days.
table Day  | number: Int {
  monday   | 7
  tuesday  | 8
  too_late | 14
}

// A `near_miss` is a series whose EXDATE is an hour early.
type Shape = single(Day) | daily(excluded: Day?) | near_miss(Day) | occurrence(of: Day, on: Day)

data Drawn {
  uid: Uid,
  sequence: Sequence,
  stamped: Stamped,
  shape: Shape,
  hour: Int,
  standing: Standing,
  topic: Topic,
}

fn draw_event(edit rng: random.Rng) -> Drawn {
  day = pick(edit rng, Day.all)
  replaced = pick(edit rng, [Day.monday, :tuesday])
  Drawn {
    uid: pick(edit rng, Uid.all[..] + [Uid.shared, :shared, :shared, :shared]),
    sequence: pick(edit rng, Sequence.all),
    stamped: pick(edit rng, Stamped.all),
    shape: pick(edit rng, [
      Shape.single(day),
      :daily(none),
      :daily(day),
      :near_miss(day),
      :occurrence(replaced, day),
      :occurrence(replaced, replaced),
    ]),
    hour: pick(edit rng, [10, 10, 14]),
    standing: pick(edit rng, Standing.all[..] + [Standing.firm, :firm, :firm, :firm]),
    topic: pick(edit rng, Topic.all[..] + [Topic.acme, :acme, :acme]),
  }
}

// Each folder has three files, of up to three events.
fn draw_folders(edit rng: random.Rng) -> List<List<List<Drawn>>> {
  List.filled_by(20, _ => {
    List.filled_by(3, _ => List.filled_by(rng.below(4), _ => draw_event(edit rng)))
  })
}

fn Drawn.text(self) -> Text {
  lines =
    [@uid.line, @sequence.line, @stamped.line, @standing.line, "SUMMARY:{@topic.title}"].join(" ")
  match @shape {
    :single(day) => call(day.number, @hour, lines)
    :daily(excluded) => {
      exdate = excluded.map(day => "EXDATE:{december(day.number, @hour)}") else ""
      call(7, @hour, "{lines} RRULE:FREQ=DAILY;COUNT=2 {exdate}")
    }
    :near_miss(day) =>
      call(7, @hour, "{lines} RRULE:FREQ=DAILY;COUNT=2 EXDATE:{december(day.number, @hour - 1)}")
    :occurrence(of, on) => call(on.number, @hour, "{lines} RECURRENCE-ID:{december(of.number, 10)}")
  }
}

fn drawn_file(events: [Drawn]) -> Text { file_of(events.map(event => event.text())) }

fn load_drawn(files: [List<Drawn>]) -> Inputs { load_folder(files.map(file => drawn_file(file))) }

fn Drawn.version(self) -> (Int, Int) { (@sequence.number, @stamped.rank) }

fn Drawn.replaces(self) -> Day? {
  if @shape is :occurrence(of, _) { of } else { none }
}

// All that she's shown about each stretch.
fn outcome(files: [List<Drawn>]) -> List<(Stretch, List<Entry>)> {
  inputs = load_drawn(files)
  week = inputs.week(inputs.ends)
  week.cut(inputs.answers).map(stretch => (stretch, week.entries_at(stretch.span.start)))
}

test "renaming the files, or duplicating one, changes nothing" (seed: u64) {
  var rng = random.new(seed)
  for files in draw_folders(edit rng) {
    var renamed = files + [pick(edit rng, files)]
    rng.shuffle(edit renamed)
    expect outcome(renamed) == outcome(files)
  }
}

test "joining calendars into files changes nothing, even if one is there twice" (seed: u64) {
  var rng = random.new(seed)
  for files in draw_folders(edit rng) {
    var calendars = files + [pick(edit rng, files)], joined: List<Text> = [""]
    rng.shuffle(edit calendars)
    for at, calendar in calendars {
      if at > 0 and rng.below(3) == 0 { joined.push("") }
      joined[joined.size - 1] += drawn_file(calendar)
    }

    (together, apart) = (load_folder(joined), load_drawn(files))
    expect together.week(Ends {}).entries == apart.week(Ends {}).entries
      and together.skipped == apart.skipped
  }
}

test "a file of older copies changes nothing, whatever they say" (seed: u64) {
  var rng = random.new(seed)
  for files in draw_folders(edit rng) {
    older = List.filled_by(8, _ => draw_event(edit rng)).filter(event => {
      event.uid is not :missing and files.any(file => file.any(newer => {
        newer.uid == event.uid
          and newer.replaces() == event.replaces()
          and newer.version() > event.version()
      }))
    })

    expect outcome(files + [older]) == outcome(files)
    expect load_drawn(files + [older]).skipped == load_drawn(files).skipped
  }
}

test "an old export of a series changes nothing, whatever exceptions it had" (seed: u64) {
  var rng = random.new(seed)
  for drawn in draw_folders(edit rng) {
    whole = Drawn { ..draw_event(edit rng), uid: :shared, shape: :daily(none) }
    files = (drawn + [[whole]]).map(file => file.map(event => Drawn { ..event, stamped: :later }))
    older = List.filled_by(4, _ => {
      Drawn { ..draw_event(edit rng), uid: :shared, sequence: :missing, stamped: :earlier }
    })

    expect outcome(files + [older]) == outcome(files)
    expect load_drawn(files + [older]).skipped == load_drawn(files).skipped
  }
}

test "an export with a lower SEQUENCE for its series changes nothing, whatever its DTSTAMPs" (
  seed: u64,
) {
  var rng = random.new(seed)
  for drawn in draw_folders(edit rng) {
    whole = Drawn { ..draw_event(edit rng), uid: :shared, shape: :daily(none) }
    files = drawn + [[Drawn { ..whole, sequence: :ten }]]
    old_series = Drawn { ..whole, sequence: :two, stamped: pick(edit rng, Stamped.all) }

    // An exception is old too, unless it's as new as any of the other files' copies of it.
    exceptions = List
      .filled_by(8, _ => Drawn { ..draw_event(edit rng), uid: :shared })
      .filter(event => {
        copies = files.flat_map(file => file.filter(other => {
          other.uid is :shared and other.replaces() == event.replaces()
        }))

        event.replaces() is not none
          and (copies.is_empty() or copies.any(other => other.version() > event.version()))
      })

    older = [old_series] + exceptions
    expect outcome(files + [older]) == outcome(files)
    expect load_drawn(files + [older]).skipped == load_drawn(files).skipped
  }
}

test "a cancellation calls off each of its own events, and no others" (seed: u64) {
  var rng = random.new(seed)
  for files in draw_folders(edit rng) {
    [first, second, third] =
      files.map(file => file.map(event => event.text())) else panic("a folder has three files")
    published = sent_as(pick(edit rng, ["PUBLISH", "REQUEST"]), file_of(second))
    notice = sent_as(pick(edit rng, ["CANCEL", "cancel"]), file_of(third))
    called_off = file_of(third.map(event => "{canceled} {event}"))

    // The notice may share its file with another calendar.
    expect claimed_in(load_folder([file_of(first), published + notice]))
      == claimed_in(load_folder([file_of(first), file_of(second) + called_off]))
  }
}

test "a reply or a proposal changes nothing, apart from what she declines in a reply" (seed: u64) {
  var rng = random.new(seed)
  guests = [bob_declines, bob_declines.replace("DECLINED", "ACCEPTED"), ""]
    + ["ACCEPTED", "TENTATIVE"].map(reply => she_declines.replace("DECLINED", reply))
  for files in draw_folders(edit rng) {
    [first, second, third] = files else panic("a folder has three files")
    method = pick(edit rng, ["COUNTER", "DECLINECOUNTER", "REFRESH", "REPLY", "REPLY"])
    events = third.map(event => "{event.text()} {pick(edit rng, guests)}")
    message = sent_as(pick(edit rng, [copy method, method.lower_ascii()]), file_of(events))
    counted = events.filter(event => method == "REPLY" and event.contains(she_declines))
    expect_same_week(
      [drawn_file(first), drawn_file(second) + message],
      [drawn_file(first), drawn_file(second), file_of(counted)],
    )
  }
}

// Each would add to a drawn event's occurrences, take one away or make it unreadable.
const repeat_lines: List<Text> = [
  "RRULE:FREQ=DAILY",
  "RRULE:FREQ=HOURLY",
  "RDATE:20261209T100000",
  "RDATE;VALUE=PERIOD:20261209T100000/PT1H",
  "EXDATE:20261207,20261208",
  "EXDATE;TZID=Mars:20261208T100000",
  "EXRULE:FREQ=DAILY",
]

test "a moved occurrence is just that one, whatever it says about repeats" (seed: u64) {
  var rng = random.new(seed)
  for drawn in draw_folders(edit rng) {
    files = Set.of(drawn).keys()  // Duplicates would stop being duplicates.
    repeating = files.map(file => file_of(file.map(event => {
      lines = repeat_lines.filter(_ => event.replaces() is not none and rng.below(3) == 0)
      "{event.text()} {lines.join(" ")}"
    })))

    // These lines change a file's digest, and so may change the order and the titles of entries.
    (one, other) = (load_folder(repeating), load_drawn(files))
    expect claimed_in(one) == claimed_in(other) and one.skipped.size == other.skipped.size
  }
}

// The rest is a model of the rules in NOTES.md, which asks about one event and one hour at a time.
data Filed { file: Int, event: Drawn }

// The events with this one's UID that replace this occurrence, or none.
fn relatives(all: [Filed], one: Filed, occurrence: Day?) -> List<Filed> {
  all.filter(other => {
    other.event.uid == one.event.uid
      and other.event.replaces() == occurrence
      and (one.event.uid is not :missing or other.file == one.file)
  })
}

fn is_ignored(all: [Filed], one: Filed) -> Bool {
  copies = relatives(all, one, one.event.replaces())
  copies.any(newer => {
    newer.file != one.file
      and newer.event.version() > one.event.version()
      and not copies.any(
        own => own.file == one.file and own.event.version() > newer.event.version()
      )
  })
}

// Whether the event has this hour, going by its own lines.
fn Drawn.has(self, day: Day, hour: Int) -> Bool {
  if @standing is :canceled | :declined | :unreadable or hour != @hour { return false }
  match @shape {
    :single(on) | :occurrence(_, on) => day == on
    :daily(excluded) => day is not :too_late and excluded != some(day)
    :near_miss(_) => day is not :too_late
  }
}

// The newest copies of a moved or canceled occurrence's series.
fn newest_series(all: [Filed], one: Filed) -> List<Filed> {
  if one.event.replaces() is none { return [] }
  copies = relatives(all, one, none)
  copies.filter(newest => copies.all(other => other.event.version() <= newest.event.version()))
}

// Says of each of those whether it drops the occurrence.
fn verdicts(all: [Filed], one: Filed) -> List<Bool> {
  newest_series(all, one).map(newest => {
    relatives(all, one, one.event.replaces()).all(other => other.file != newest.file)
      and (newest.event.stamped.rank > one.event.stamped.rank or is_behind(all, one, newest))
  })
}

// Whether the occurrence's own file has its series, but only at a lower SEQUENCE than this copy's.
fn is_behind(all: [Filed], one: Filed, newest: Filed) -> Bool {
  own = relatives(all, one, none).filter(other => other.file == one.file)
  not own.is_empty()
    and own.all(other => other.event.sequence.number < newest.event.sequence.number)
}

// Whether some series would drop the occurrence, and each copy that ties with it too.
fn is_disputed(all: [Filed], one: Filed) -> Bool {
  verdicts(all, one).has(true) and relatives(all, one, one.event.replaces()).all(other => {
    other.file == one.file or is_ignored(all, other) or verdicts(all, other).has(true)
  })
}

fn counts(all: [Filed], one: Filed) -> Bool {
  not is_ignored(all, one) and (verdicts(all, one).is_empty() or verdicts(all, one).has(false))
}

// Whether an exception for this day matches no occurrence. Every RECURRENCE-ID is for 10:00.
fn is_missed(all: [Filed], one: Filed, day: Day) -> Bool {
  if one.event.replaces() is not none { return false }
  is_matched = relatives(all, one, none).any(other => {
    shape = if other.event.shape is :daily(_) { Shape.daily(none) } else { other.event.shape }
    counts(all, other) and Drawn { ..other.event, shape }.has(day, 10)
  })

  one.event.shape == :near_miss(day)
    or (not is_matched and relatives(all, one, day).any(other => counts(all, other)))
}

fn is_firm(all: [Filed], one: Filed, day: Day) -> Bool {
  one.event.standing is :firm
    and not is_disputed(all, one)
    and not is_missed(all, one, day)
    and newest_series(all, one).all(newest => newest.event.standing is not :canceled)
}

fn modeled_kind(all: [Filed], one: Filed, day: Day, hour: Int) -> Kind? {
  if not counts(all, one) or not one.event.has(day, hour) { return none }
  is_replaced = hour == 10 and relatives(all, one, day).any(other => counts(all, other))
  if one.event.replaces() is none and is_replaced { return none }
  if not is_firm(all, one, day) { return :tentative }

  tied = relatives(all, one, one.event.replaces()).filter(other => counts(all, other))
  if tied.all(other => other.file == one.file) { return :appointment }
  alike = tied.filter(
    other => other.event.has(day, hour) and other.event.topic.choice == one.event.topic.choice
  )
  is_agreed = tied.all(other => alike.any(same => same.file == other.file))
  if is_agreed and alike.all(same => is_firm(all, same, day)) { :appointment } else { :tentative }
}

test "each hour is claimed as in the model" (seed: u64) {
  var rng = random.new(seed)
  for files in draw_folders(edit rng) {
    var all = List<Filed>()
    for file, events in Set.of(files).keys() { all += events.map(event => Filed { file, event }) }

    var expected = Set<(Minute, Kind, Choice?)>()
    for one in all {
      for (day, hour) in [(Day.monday, 10), (:monday, 14), (:tuesday, 10), (:tuesday, 14)] {
        kind = modeled_kind(all, one, day, hour) else continue
        start = minute_at(Zone.new_utc(), Date { ..this_monday, day: day.number }, hour * 60)
        expected.add((start, kind, one.event.topic.choice))
      }
    }

    inputs = load_drawn(files)
    expect Set.of(
      inputs.week(inputs.ends).entries.map(found => (found.span.start, found.kind, found.choice))
    ) == expected
    expect inputs.skipped.size
      == all.count(one => one.event.standing is :unreadable and counts(all, one))
  }
}
