// The user's folder, which has her settings.json, her timers.csv and any number of .ics files.
// The program saves what she says in answers/ and her finished sheets in sheets/, with a file in
// each for each week. Her ends for timers count in every week, so they have one file in answers/.
import io
import time { Date }
import zone { Zone }
import ./agenda { Agenda }
import ./answer_file
import ./answers { Answers }
import ./calendar/copies
import ./calendar/events { Calendar }
import ./calendar/zones { Zones }
import ./ends_file
import ./inputs { EarlierWeek, Inputs }
import ./keywords { Keywords }
import ./local_time { minute_at }
import ./names { Names }
import ./preferences { Preferences }
import ./span { Minute, Span }
import ./timer_ends { Ends }
import ./timers { Timer }

// How many earlier weeks the suggestions draw on.
const history_weeks = 8

const ends_name = "timer-ends.json"

pub data Unusable { message: LogLine }

// Keeps other runs out until the result is dropped, since they would save over each other's
// answers.
pub fn lock(folder: Path) -> io.Lock {
  _ = io.list_names(folder)  // A misspelled folder is reported, and not created.
  io.make_folders("{folder}/answers")
  io.lock("{folder}/answers/", 0s) catch io.Error { reason: :busy, .. } {
    fail Unusable { message: "that folder is already open in another terminal" }
  }
}

// Reads the week that begins on `monday`. `zone_names` are what a calendar may call `place`.
pub fn load(folder: Path, monday: Date, place: Zone, zone_names: [Text], now: Minute) -> Inputs {
  settings = read_settings(folder)
  keywords = Keywords.new(settings)
  var known = Names.new(settings)
  window = Span {
    start: minute_at(place, weeks_before(monday, history_weeks), 0),
    end: minute_at(place, weeks_before(monday, -1), 0),
  }

  calendars = read_calendars(folder, settings, Zones.new(place, zone_names, window))
  appointments = copies.combine(calendars, keywords, window)
  all_timers = read_timers(folder, keywords, place, now, edit known)

  var earlier = List<EarlierWeek>()
  for back in reverse 1..history_weeks + 1 {
    its_monday = weeks_before(monday, back)
    earlier.push(EarlierWeek {
      agenda: Agenda.new(settings.hours, place, its_monday, appointments.entries, now),
      answers: read_answers(folder, its_monday, edit known),
    })
  }

  answers = read_answers(folder, monday, edit known)
  Inputs {
    monday,
    place,
    agenda: Agenda.new(settings.hours, place, monday, appointments.entries, now),
    timers: all_timers,
    billing: settings.billing(),
    sheet_times: settings.sheet_times,
    names: known,
    answers,
    ends: read_ends(folder),
    written_sheet: read_if_there("{folder}/sheets/{sheet_name(monday)}"),
    earlier,
    skipped: appointments.skipped,
  }
}

pub fn save_answers(folder: Path, monday: Date, answers: Answers) {
  io.save("{folder}/answers/{week_name(monday)}.json", answer_file.encode(answers))
}

pub fn save_ends(folder: Path, ends: Ends) {
  io.save("{folder}/answers/{ends_name}", ends_file.encode(ends))
}

pub fn save_sheet(folder: Path, monday: Date, csv: Str) {
  io.make_folders("{folder}/sheets")
  io.save("{folder}/sheets/{sheet_name(monday)}", csv)
}

pub fn sheet_name(monday: Date) -> Text { "{week_name(monday)}.csv" }

// The week's ISO name, such as 2026-W50.
fn week_name(monday: Date) -> Text {
  (year, week) = monday.iso_week()
  "{year.zero_pad(4)}-W{week.zero_pad(2)}"
}

fn weeks_before(monday: Date, weeks: Int) -> Date {
  monday.plus_days(-7 * weeks) else panic("main refuses the first and the last year")
}

fn read_if_there(path: Path) -> List<u8>? {
  io.read(path) catch io.Error { reason: :missing, .. } { return none }
}

fn read_settings(folder: Path) -> Preferences {
  bytes = read_if_there("{folder}/settings.json") else return Preferences {}
  preferences.parse(bytes) catch e { fail Unusable { message: "settings.json: {e}" } }
}

fn read_answers(folder: Path, monday: Date, edit known: Names) -> Answers {
  name = "{week_name(monday)}.json"
  bytes = read_if_there("{folder}/answers/{name}") else return Answers.new()
  answer_file.decode(bytes, edit known) catch e {
    fail Unusable { message: "can't read answers/{name}: {e}" }
  }
}

fn read_ends(folder: Path) -> Ends {
  bytes = read_if_there("{folder}/answers/{ends_name}") else return Ends {}
  ends_file.decode(bytes) catch e {
    fail Unusable { message: "can't read answers/{ends_name}: {e}" }
  }
}

fn read_timers(
  folder: Path,
  keywords: Keywords,
  place: Zone,
  now: Minute,
  edit known: Names,
) -> List<Timer> {
  bytes = read_if_there("{folder}/timers.csv") else return []
  text = bytes.utf8() else fail Unusable { message: "timers.csv: it isn't UTF-8" }
  timers.parse(text, keywords, place, now, edit known) catch e {
    fail Unusable { message: "timers.csv: {e}" }
  }
}

fn read_calendars(folder: Path, settings: Preferences, take zones: Zones) -> List<Calendar> {
  var calendars = List<Calendar>()
  for name in io.list_names(folder) {
    if name.starts_with(".") or not name.lower_ascii().ends_with(".ics") { continue }
    bytes = io.read("{folder}/{name}")
    calendars += events.parse(bytes, settings, edit zones) catch e {
      fail Unusable { message: "can't read {name}: {e}" }
    }
  }

  calendars
}
