// A calendar's time in her own zone goes by her computer's rules, however that zone is set.
import file_details
import io
import time { Date }
import tzdata
import server/scenarios { read_file, write_file }
import ../main { on_machine }
import ../testing/ics { with_zone }
import ../testing/machines { calendar, friday_week, set_clock, settings }
import ../testing/terminals { open, quit, screen }

// The file of a zone in Stet's tz database.
fn rules_of(name: Str) -> List<u8> { tzdata.tzif(name) else panic("that's a zone") }

// Monday 7 December 2026 has passed, and she has an Acme timer for 10:00-11:00 on it.
fn on_computer(variables: [Str], zone_files: [(Str, [u8])], scene: fn()) {
  on_machine(variables, zone_files, () => {
    write_file("work/settings.json", settings)
    write_file("work/timers.csv", "project,start,end\nAcme,2026-12-07 10:00,2026-12-07 11:00\n")
    set_clock(Date { year: 2026, month: 12, day: 15 }.start_of_day())
    scene()
  })
}

// It's at 10:00-11:00 on that Monday, in the zone with this name.
fn write_call(title: Str, zone_name: Str) {
  write_file(
    "work/office.ics",
    calendar.replace("Globex review", title).replace(":20201207", ";TZID={zone_name}:20261207"),
  )
}

fn expect_rows(rows: [Str]) {
  process = open("Stretches", friday_week)
  shown = screen(process)
  for row in rows { expect shown.contains("│{row} ") }
  quit(process)
}

test "a call in her own zone matches its timer, though her computer's rules are old"
    with scenarios {
  // In the database 2025b, each has the same offset that day as the zone beside it has in Stet's.
  (name, as_if) = each(
    ("America/Vancouver", "America/Los_Angeles"),
    ("America/Edmonton", "America/Denver"),
    ("America/Winnipeg", "America/Chicago"),
    ("Africa/Casablanca", "Africa/Lagos"),
    ("America/Toronto", "America/Toronto"),
  )
  on_computer(["TZ={name}"], [("/usr/share/zoneinfo/{name}", rules_of(as_if))], () => {
    write_call("Acme call", name)
    expect_rows([
      "Mon 09:00-10:00 ? Unclaimed",
      "Mon 10:00-11:00   Acme",
      "Mon 11:00-12:00 ? Unclaimed",
    ])
  })
}

// The ways in which her zone can be set. The last two are by /etc/localtime.
type ZoneSetting = variable(Text) | link | copied

// She's in Vancouver. Her computer has these rules under that name and these others.
fn in_vancouver(setting: ZoneSetting, rules: [u8], other_names: [Str], scene: fn()) {
  variables: List<Text> = if setting is :variable(value) { ["TZ={value}"] } else { [] }
  on_computer(variables.map(variable => variable[..]), [], () => {
    write_file("/usr/share/zoneinfo/America/Vancouver", rules)
    for name in other_names { write_file("/usr/share/zoneinfo/{name}", rules) }
    if setting is :copied { write_file("/etc/localtime", rules) }
    if setting is :link {
      io.make_folders("/etc")
      file_details.make_symlink("/usr/share/zoneinfo/America/Vancouver", "/etc/localtime")
    }

    scene()
  })
}

const call_meets_timer: List<Str> = [
  "Mon 09:00-10:00 ? Unclaimed",
  "Mon 10:00-11:00 ? Claimed twice",
  "Mon 11:00-12:00 ? Unclaimed",
]

test "a time in her own zone is that of her timers, whatever its rules and however it's set"
    with scenarios {
  setting: ZoneSetting = each(
    :variable("America/Vancouver"),
    :variable(":/usr/share/zoneinfo/America/Vancouver"),
    :variable("posix/America/Vancouver"),
    :variable("Canada/Pacific"),
    :link,
    :copied,
  )
  rules = rules_of(each("America/Vancouver", "America/Los_Angeles", "Asia/Kathmandu"))
  in_vancouver(setting, rules, ["Canada/Pacific", "posix/America/Vancouver"], () => {
    write_call("Globex review", each("America/Vancouver", "Canada/Pacific"))
    expect_rows(call_meets_timer)
  })
}

test "an old name for her zone is hers too, even if her computer has dropped it" with scenarios {
  setting: ZoneSetting = each(:variable("America/Vancouver"), :link)
  in_vancouver(setting, rules_of("America/Los_Angeles"), [], () => {
    write_call("Globex review", "Canada/Pacific")
    expect_rows(call_meets_timer)
  })
}

test "her timers go by her computer's rules, and another zone by Stet's" with scenarios {
  in_vancouver(:variable("America/Vancouver"), rules_of("America/Los_Angeles"), [], () => {
    write_file("/usr/share/zoneinfo/America/Phoenix", rules_of("Asia/Tokyo"))
    write_file("work/timers.csv", "project,start,end\nAcme,2026-12-07 19:00Z,2026-12-07 20:00Z\n")
    write_call("Globex review", "America/Phoenix")
    expect_rows([
      "Mon 09:00-10:00   Globex",
      "Mon 10:00-11:00 ? Unclaimed",
      "Mon 11:00-12:00   Acme",
    ])
  })
}

test "a short name is her zone only if hers is set by it" with scenarios {
  // The file's EST is an hour ahead of the database's, which is the same as Panama.
  defined = "BEGIN:VTIMEZONE TZID:EST BEGIN:STANDARD DTSTART:19700101T000000 TZOFFSETFROM:-0400 "
    + "TZOFFSETTO:-0400 END:STANDARD END:VTIMEZONE"
  (name, row) =
    each(("EST", "Mon 10:00-11:00 ? Claimed twice"), ("America/Panama", "Mon 09:00-10:00   Globex"))
  on_computer(["TZ={name}"], [], () => {
    for same in ["EST", "America/Panama"] {
      write_file("/usr/share/zoneinfo/{same}", rules_of("America/Panama"))
    }

    write_call("Globex review", "EST")
    file = read_file("work/office.ics") else panic("it was just written")
    write_file("work/office.ics", with_zone(defined.replace(" ", "\n"), file))
    expect_rows([row])
  })
}
