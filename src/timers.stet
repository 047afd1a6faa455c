// Reads timers.csv, which has the columns project, start and end, and may have a note.
import csv
import zone { Zone }
import ./entry { Choice, Entry, Kind }
import ./keywords { Keywords }
import ./local_time { minute_of }
import ./names { Names }
import ./span { Minute, Span }

pub data BadTimer { line: Size, problem: Problem }

pub table Problem | message: LogLine {
  no_column       | "the columns have to include project, start and end"
  bad_time        | "a time has to look like 2026-12-07 09:30"
  backward        | "this timer ends before it starts"
}

BadTimer is Shown {
  fn text(self) -> LogLine { "line {@line}: {@problem.message}" }
}

// A line of the file. `end` is none if the timer is still running.
data Row { project: Text, note: Text, start: Minute, end: Minute? }

// An end of hers makes the same entries as one in the file, so that it can't change how the week is
// judged.
pub table State | kind: Kind {
  running       | :running_timer
  stopped       | :timer
  ended_by_her  | :timer
}

// `reach` is its end, or how far it reaches if it's still running.
pub data Timer {
  name: Text,
  note: Text,
  choices: List<Choice?>,
  start: Minute,
  reach: Minute,
  state: State,
}

pub fn Timer.is_left_on(self) -> Bool { @state.kind.is_left_on(@reach - @start) }

// Returns an entry for each choice, or none if it ran for less than a minute.
pub fn Timer.entries(self) -> List<Entry> {
  span = Span.between(@start, @reach) else return []
  @choices.map(choice => Entry { span, kind: @state.kind, title: @note, choice })
}

// Returns the entries that reach into `window`, in the order of the file.
pub fn entries_in(window: Span, timers: [Timer]) -> List<Entry> {
  timers.flat_map(timer => {
    if timer.start < window.end and window.start < timer.reach { timer.entries() } else { [] }
  })
}

pub fn parse(
  text: Str,
  keywords: Keywords,
  place: Zone,
  now: Minute,
  edit names: Names,
) -> List<Timer> {
  rows = read_rows(text, place)
  starts = rows.map(row => row.start).sorted()
  rows.map(row => Timer {
    name: row.project,
    note: row.note,
    choices: choices_for(row.project, keywords, edit names),
    start: row.start,
    reach: row.end else latest_end(row.start, starts, place, now),
    state: if row.end is none { :running } else { :stopped },
  })
}

// A name such as "Lunch break" or "Dentist Smith" may be a break or a client, so it claims both,
// unless it's a project in her settings.
fn choices_for(name: Str, keywords: Keywords, edit names: Names) -> List<Choice?> {
  choice = names.intern(name)
  is_in_doubt =
    choice is some(:project(_)) and keywords.mentions_break(name) and not keywords.has_project(name)
  if is_in_doubt { [choice, Choice.on_break] } else { [choice] }
}

// A timer that's still running was forgotten by the time that she started another, or by midnight.
fn latest_end(start: Minute, sorted_starts: [Minute], place: Zone, now: Minute) -> Minute {
  var end = now
  if sorted_starts.get(sorted_starts.partition_point(other => other <= start)) is some(next) {
    end = min(end, next)
  }

  if place.to_local(local_time.moment_of(start)).date.plus_days(1) is some(tomorrow) {
    end = min(end, minute_of(place.start_of_day(tomorrow)))
  }

  end
}

fn read_rows(text: Str, place: Zone) -> List<Row> {
  if text.is_blank() { return [] }
  var reader = csv.named_reader(text, csv.guess_separator(text)), rows = List<Row>()
  reader.rename_columns(name => name.trim().lower_ascii())
  if not ["project", "start", "end"].all(column => reader.names.has(column)) {
    fail BadTimer { line: 1, problem: :no_column }
  }

  while reader.next() {
    (start, _) = readings(cell(reader, "start"), place)
      else fail BadTimer { line: reader.line, problem: :bad_time }
    var end: Minute? = none
    if not cell(reader, "end").is_empty() {
      (first, second) = readings(cell(reader, "end"), place)
        else fail BadTimer { line: reader.line, problem: :bad_time }
      if second < start { fail BadTimer { line: reader.line, problem: :backward } }
      end = if first < start { second } else { first }
    }

    rows.push(Row {
      project: cell(reader, "project"),
      note: reader.get("note") else "",
      start,
      end,
    })
  }

  rows
}

fn cell(reader: csv.Reader, column: Str) -> Text {
  (reader.get(column) else panic("the columns have been checked")).trim()
}

// Returns the first and the last minute that a time can mean. They differ when the clocks go back.
fn readings(text: Str, place: Zone) -> (Minute, Minute)? {
  if not text.contains(":") { return none }  // A date alone would be read as midnight.
  match (try zone.parse_iso8601(text)).moment_in(place) {
    :unique(moment) | :skipped(_, moment) => (minute_of(moment), minute_of(moment))
    :ambiguous(first, second) => (minute_of(first), minute_of(second))
  }
}
