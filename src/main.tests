// Starts the real main on a simulated machine. The files in scenes/ go on from there, by subject.
import server/scenarios { read_file, write_file }
import ./testing/machines { after_morning, calendar, friday_week, settings, timers, with_folder }
import ./testing/terminals { open, press, quit, refusal, screen }

// Runs the scene on a machine that has these environment variables and files. It's here because no
// other file can name `main`.
pub fn on_machine(variables: [Str], files: [(Str, [u8])], scene: fn()) {
  scenarios.run(main, autostart: false, settings: variables, files: files, scene)
}

test "the folder's week is cut into stretches" with scenarios {
  with_folder(() => {
    process = open("2 questions (1:40)")
    expect screen(process).contains(
      each(
        "Week of 7 December 2020",
        "Mon 09:00-10:00   Acme",
        "Mon 10:00-10:40 ? Claimed twice",
        "Mon 10:40-11:00   Globex",
        "Mon 11:00-12:00 ? Unclaimed",
      )
    )
    quit(process)
  })
}

test "an appointment that's in two calendars is one appointment" with scenarios {
  with_folder(() => {
    for name in ["office.ics", "PHONE.ICS"] {
      write_file("work/{name}", calendar.replace("Globex", "Big"))
    }

    quit(open("Mon 10:40-11:00 ? No project"))
  })
}

test "a project that's listed twice, in different cases, is one project" with scenarios {
  with_folder(() => {
    twice = `{"name": "Acme"}, {"name": "ACME", "keywords": ["review"]}`
    write_file("work/settings.json", `{"projects": [` + twice + "]}")
    quit(open("Mon 10:40-11:00   Acme"))
  })
}

test "the files of a week at the turn of the year have its ISO year" with scenarios {
  after_morning(() => {
    process = open("Week of 28 December 2026", "work --week 2027-01-01")
    press(process, "1sw", "Wrote sheets/2026-W53.csv.")
    quit(process)
    expect read_file("work/answers/2026-W53.json") is not none
      and read_file("work/sheets/2026-W53.csv") is not none
  })
}

test "Ctrl-C isn't a success" with scenarios {
  with_folder(() => {
    process = open("2 questions")
    process.type_text("\x03")
    expect process.wait_for_exit(5s) == 130
  })
}

test "what can't be read stops the program, and is named" with scenarios {
  with_folder(() => {
    expect refusal().starts_with("daywent: can't use the terminal")
    expect refusal("nowhere") == "daywent: \"nowhere\": no such file or folder\n"
    expect refusal("work --week 9999-12-31")
      == "daywent: the week has to be in the years 1 to 9998\n"

    write_file("work/timers.csv", "{timers}Acme,soon,\n")
    expect refusal() == "daywent: timers.csv: line 3: a time has to look like 2026-12-07 09:30\n"
    write_file("work/office.ics", calendar.trim_suffix("END:VCALENDAR"))
    expect refusal()
      == "daywent: can't read office.ics: it's cut short, or a BEGIN and an END don't match\n"
    write_file("work/settings.json", `{"unit": 6}`)
    expect refusal().starts_with("daywent: settings.json: ")
  })
}

test "an appointment that can't be read is pointed out" with scenarios {
  with_folder(() => {
    write_file("work/office.ics", calendar.replace("END:VEVENT", "RRULE:FREQ=HOURLY\nEND:VEVENT"))
    process = open("1 appointment couldn't be read")
    press(process, "!", "Globex review: it repeats in a way that isn't supported")
    press(process, "\x1b", "Mon 10:40-12:00 ? Unclaimed")
    quit(process)
  })
}

test "a timers.csv in Latin-1 stops the program" with scenarios {
  after_morning(() => {
    write_file("work/timers.csv", concat([
      "project,start,end\nM",
      [0xfc],
      "ller,2026-12-07 09:00,2026-12-07 10:00\n",
    ]))
    expect refusal(friday_week) == "daywent: timers.csv: it isn't UTF-8\n"
  })
}
