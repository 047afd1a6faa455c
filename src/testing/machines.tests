// Sets up a simulated machine that has the real main, and a folder for it named "work".
import time { Date }
import server/scenarios { HostProcess, read_file, write_file }
import ../main { on_machine }
import ./folders { morning_settings }
import ./terminals { open }

pub const settings =
  `{"hours": {"mon": ["09:00-12:00"]}, "projects": [{"name": "Acme"}, {"name": "Globex"}]}`

pub const timers = "project,start,end\nacme,2020-12-07 09:00,2020-12-07 10:40\n"

pub const calendar = """
  BEGIN:VCALENDAR
  BEGIN:VEVENT
  SUMMARY:Globex review
  DTSTART:20201207T100000
  DTEND:20201207T110000
  END:VEVENT
  END:VCALENDAR
  """

// The clocks show UTC. Monday has an overlap from 10:00 to 10:40, and a gap from 11:00 to 12:00.
pub fn with_folder(scene: fn()) {
  on_machine(
    [],
    [("work/settings.json", settings), ("work/timers.csv", timers), ("work/office.ics", calendar)],
    scene,
  )
}

pub const friday_week = "work --week 2026-12-07"

pub fn set_clock(now: Moment) {
  scenarios.move_clock(now - Moment.from_ms(scenarios.checkpoint().at))
}

// She's in Berlin, with the default hours. It's this long after 15:00 on Friday 11 December 2026.
pub fn on_friday(after: Duration, scene: fn()) {
  on_machine(["TZ=CET-1CEST,M3.5.0,M10.5.0/3"], [], () => {
    write_file("work/settings.json", `{"projects": [{"name": "Acme"}, {"name": "Globex"}]}`)
    set_clock(Date { year: 2026, month: 12, day: 11 }.start_of_day() + 14h + after)
    scene()
  })
}

// That week and the next three have passed, and she works just on Monday mornings.
pub fn after_morning(scene: fn()) {
  on_friday(24h * 25, () => {
    write_file("work/settings.json", morning_settings)
    scene()
  })
}

pub fn written_rows() -> List<Text> {
  (read_file("work/sheets/2026-W50.csv") else "").replace("\"", "")
    .lines()[1..]
    .map(row => copy row)
}

const ordinary_settings = """
  \{"projects": [\{"name": "Acme"}, \{"name": "Globex"}, \{"name": "Initech"}], "breaks": ["lunch"]}
  """

pub const ordinary_timers = """
  project,start,end
  Acme,2026-12-07 09:02,2026-12-07 12:28
  Acme,2026-12-07 13:18,2026-12-07 16:57
  Acme,2026-12-09 09:05,2026-12-09 12:30
  Globex,2026-12-08 09:03,2026-12-08 12:30
  Globex,2026-12-08 13:15,2026-12-09 09:05
  Initech,2026-12-11 09:00,2026-12-11 12:27
  Initech,2026-12-11 13:20,
  """

// It's on this day of December 2026, and on as many days in a row.
pub fn write_appointment(title: Str, day: Int, from: Str, to: Str, days: Int = 1) {
  date = "202612{day.zero_pad(2)}"
  write_file(
    "work/{title}.ics",
    "BEGIN:VCALENDAR\nBEGIN:VEVENT\nSUMMARY:{title}\nRRULE:FREQ=DAILY;COUNT={days}\n"
      + "DTSTART:{date}T{from}00\nDTEND:{date}T{to}00\nEND:VEVENT\nEND:VCALENDAR\n",
  )
}

pub const all_open = "30 questions (43:51)"

// Opens a week that has passed, with the gym, small gaps and two timers that were left on.
pub fn in_ordinary_week(scene: fn(HostProcess)) {
  on_friday(72h, () => {
    write_file("work/settings.json", ordinary_settings)
    write_file("work/timers.csv", ordinary_timers)
    write_appointment("Standup", 7, "0930", "0945", days: 5)
    write_appointment("Lunch", 7, "1230", "1315", days: 5)
    write_appointment("Gym", 7, "1800", "1900", days: 5)
    write_appointment("Globex steering", 8, "1100", "1200")
    write_appointment("Initech workshop", 9, "1400", "1600")
    scene(open(all_open, friday_week))
  })
}

pub const ends_path = "work/answers/timer-ends.json"
