// Reads timers.csv, which has the columns project, start and end, and may have a note.
import csv
import zone { Zone }
import ./entry { Choice, Entry }
import ./local_time { minute_of }
import ./names { Names }
import ./preferences { Preferences }
import ./span { Minute, Span }

pub data BadTimer { line: Size, problem: Problem }

pub table Problem | message: LogLine {
  no_column       | "the columns have to include project, start and end"
  bad_time        | "a time has to look like 2026-12-07 09:30"
  backward        | "this timer ends before it starts"
}

BadTimer is Shown {
  fn text(self) -> LogLine { "line {@line}: {@problem.message}" }
}

// `end` is none if the timer is still running.
data Timer { project: Text, note: Text, start: Minute, end: Minute? }

pub fn parse(
  text: Str,
  settings: Preferences,
  place: Zone,
  now: Minute,
  edit names: Names,
) -> List<Entry> {
  timers = read_rows(text, place)
  starts = timers.map(timer => timer.start).sorted()
  var entries = List<Entry>()
  for timer in timers {
    end = timer.end else latest_end(timer.start, starts, place, now)
    choices = choices_for(timer.project, settings, edit names)
    span = Span.between(timer.start, end) else continue  // It ran for less than a minute.
    kind = if timer.end is none { entry.Kind.running_timer } else { entry.Kind.timer }
    entries += choices.map(choice => Entry { span, kind, title: timer.note, choice })
  }

  entries
}

// A name such as "Lunch break" or "Dentist Smith" may be a break or a client, so it claims both,
// unless it's a project in her settings.
fn choices_for(name: Str, settings: Preferences, edit names: Names) -> List<Choice?> {
  choice = names.intern(name)
  is_in_doubt = choice is some(:project(_))
    and settings.mentions_break(name)
    and settings.project_named(name) is none
  if is_in_doubt { [choice, Choice.on_break] } else { [choice] }
}

// A timer that's still running was forgotten by the time that she started another, or by midnight.
fn latest_end(start: Minute, sorted_starts: [Minute], place: Zone, now: Minute) -> Minute {
  var end = now
  if sorted_starts.get(sorted_starts.partition_point(other => other <= start)) is some(next) {
    end = min(end, next)
  }

  if place.to_local(local_time.moment_of(start)).date.plus_days(1) is some(tomorrow) {
    end = min(end, minute_of(place.start_of_day(tomorrow)))
  }

  end
}

fn read_rows(text: Str, place: Zone) -> List<Timer> {
  if text.is_blank() { return [] }
  var reader = csv.named_reader(text, csv.guess_separator(text)), timers = List<Timer>()
  reader.rename_columns(name => name.trim().lower_ascii())
  if not ["project", "start", "end"].all(column => reader.names.has(column)) {
    fail BadTimer { line: 1, problem: :no_column }
  }

  while reader.next() {
    (start, _) = readings(cell(reader, "start"), place)
      else fail BadTimer { line: reader.line, problem: :bad_time }
    var end: Minute? = none
    if not cell(reader, "end").is_empty() {
      (first, second) = readings(cell(reader, "end"), place)
        else fail BadTimer { line: reader.line, problem: :bad_time }
      if second < start { fail BadTimer { line: reader.line, problem: :backward } }
      end = if first < start { second } else { first }
    }

    timers.push(Timer {
      project: cell(reader, "project"),
      note: reader.get("note") else "",
      start,
      end,
    })
  }

  timers
}

fn cell(reader: csv.Reader, column: Str) -> Text {
  (reader.get(column) else panic("the columns have been checked")).trim()
}

// Returns the first and the last minute that a time can mean. They differ when the clocks go back.
fn readings(text: Str, place: Zone) -> (Minute, Minute)? {
  if not text.contains(":") { return none }  // A date alone would be read as midnight.
  match (try zone.parse_iso8601(text)).moment_in(place) {
    :unique(moment) | :skipped(_, moment) => (minute_of(moment), minute_of(moment))
    :ambiguous(first, second) => (minute_of(first), minute_of(second))
  }
}
