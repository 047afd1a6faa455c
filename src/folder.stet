// The user's folder, which has her settings.json, her timers.csv and any number of .ics files.
import io
import time { Date }
import zone { Zone }
import ./answers { Answers }
import ./calendar/events { Calendar }
import ./entry { Entry }
import ./inputs { Inputs }
import ./local_time { minute_at }
import ./names { Names }
import ./preferences { Preferences }
import ./span { Minute, Span }
import ./suggestions { History }
import ./timers

// How many earlier weeks the suggestions draw on.
const history_weeks = 8

pub data Unreadable { message: LogLine }

// Reads the week that begins on `monday`.
pub fn load(folder: Path, monday: Date, place: Zone, now: Minute) -> Inputs {
  settings = read_settings(folder)
  var known = Names.new(settings)
  window = Span {
    start: minute_at(place, weeks_before(monday, history_weeks), 0),
    end: minute_at(place, weeks_before(monday, -1), 0),
  }

  calendar = read_calendars(folder, settings, place, window)
  entries = calendar.entries + read_timers(folder, place, now, edit known)

  var history = History.new()
  for back in reverse 1..history_weeks + 1 {
    earlier = settings.week(place, weeks_before(monday, back), entries, now)
    history.add(earlier, earlier.cut(Answers.new()), place)
  }

  Inputs {
    monday,
    place,
    week: settings.week(place, monday, entries, now),
    billing: settings.billing(),
    names: known,
    history,
    skipped: calendar.skipped,
  }
}

fn weeks_before(monday: Date, weeks: Int) -> Date {
  monday.plus_days(-7 * weeks) else panic("main refuses the first and the last year")
}

fn read_if_there(path: Path) -> List<u8>? {
  io.read(path) catch io.Error { reason: :missing, .. } { return none }
}

fn read_settings(folder: Path) -> Preferences {
  bytes = read_if_there("{folder}/settings.json") else return Preferences {}
  preferences.parse(bytes) catch e { fail Unreadable { message: "settings.json: {e}" } }
}

fn read_timers(folder: Path, place: Zone, now: Minute, edit known: Names) -> List<Entry> {
  bytes = read_if_there("{folder}/timers.csv") else return []
  text = bytes.utf8() else fail Unreadable { message: "timers.csv: it isn't UTF-8" }
  timers.parse(text, place, now, edit known) catch e {
    fail Unreadable { message: "timers.csv: {e}" }
  }
}

fn read_calendars(folder: Path, settings: Preferences, place: Zone, window: Span) -> Calendar {
  var all = Calendar {}
  for name in io.list_names(folder) {
    if name.starts_with(".") or not name.lower_ascii().ends_with(".ics") { continue }
    bytes = io.read("{folder}/{name}")
    calendar = events.parse(bytes, settings, place, window) catch e {
      fail Unreadable { message: "can't read {name}: {e}" }
    }

    all.entries += calendar.entries
    all.skipped += calendar.skipped
  }

  // An appointment that's in two calendars is still one appointment.
  Calendar { ..all, entries: Set.of(all.entries).keys() }
}
