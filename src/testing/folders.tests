// Loads folders from a fake disk, and says what's in their week. A file of tests that uses these
// needs a `with` like the one below.
import io
import system { FakeDisk }
import time { Date }
import zone { Zone }
import ../folder
import ../inputs { Inputs }
import ../local_time { minute_at }
import ../span { Minute }
import ../timer_ends { Ends }
import ../wording
import ./places { berlin, this_monday }

with Fs, Disk, FileInfo, FileControl = FakeDisk.new()

// Her hours are the default ones, 9 to 5 on weekdays.
pub const usual_settings =
  `{"projects": [{"name": "Acme"}, {"name": "Globex"}], "email": "ann@example.com"}`

// Her hours are just 09:00-12:00 on Monday.
pub const morning_settings = `{"hours": {"mon": ["09:00-12:00"]}, "breaks": ["lunch"], `
  + `"projects": [{"name": "Acme"}, {"name": "Globex"}]}`

// Writes these files to the folder "work", in place of any earlier ones, and loads it. What has
// been saved in answers/ stays. The calendars are named in this order, and each timer is a line of
// timers.csv. Unless `now` is given, the week has just ended.
pub fn load_folder(
  calendars: [Text] = [],
  timers: [Text] = [],
  settings: Str = usual_settings,
  monday: Date = this_monday,
  place: Zone = Zone.new_utc(),
  now: Minute? = none,
) -> Inputs {
  Fs.files.retain((name, _) => not name.ends_with(".ics") and name != "work/timers.csv")
  Fs.write_file("work/settings.json", settings)
  for at, file in calendars { Fs.write_file("work/{at}.ics", file) }
  if not timers.is_empty() {
    Fs.write_file("work/timers.csv", "project,start,end\n{timers.join("\n")}")
  }

  next_monday = monday.plus_days(7) else panic("that's a date")
  folder.load("work", monday, place, [], now else minute_at(place, next_monday, 0))
}

// Loads a folder in Berlin, where she works just on Monday morning.
pub fn load_morning(
  calendars: [Text] = [],
  timers: [Text] = [],
  settings: Str = morning_settings,
) -> Inputs {
  load_folder(calendars, timers, settings, place: berlin())
}

pub fn save_ends(ends: Ends) {
  io.make_folders("work/answers")
  folder.save_ends("work", ends)
}

// Lists the stretches that aren't unclaimed, as in "Mon 10:00-11:00 Acme".
pub fn claimed_in(inputs: Inputs) -> List<Text> {
  inputs.week(inputs.ends)
    .cut(inputs.answers)
    .filter(stretch => stretch.status is not :open(:gap) | :off)
    .map(stretch => {
      day = wording.day_name(inputs.place, stretch.span)
      times = wording.times(inputs.place, stretch.span)
      "{day} {times} {wording.status_text(stretch.status).trim()}"
    })
}

// The same for a folder of these calendars, which has to come out the same with their names
// swapped.
pub fn claimed(files: [Text], place: Zone = Zone.new_utc()) -> List<Text> {
  found = claimed_in(load_folder(files, place: place))
  expect claimed_in(load_folder(files.reversed(), place: place)) == found
  found
}

pub fn expect_same_week(files: [Text], others: [Text]) {
  (one, other) = (load_folder(files), load_folder(others))
  expect one.week(Ends {}).entries == other.week(Ends {}).entries and one.skipped == other.skipped
}
