// These tests run the real main on a simulated machine, whose clocks show UTC.
import extra/tui
import server/scenarios {
  CommandResult, HostProcess, becomes_true, read_file, run_command, set_disk_fault, start_command,
  write_file,
}

const this_week = "work --week 2020-12-09"

const settings =
  `{"hours": {"mon": ["09:00-12:00"]}, "projects": [{"name": "Acme"}, {"name": "Globex"}]}`

const timers = "project,start,end\nacme,2020-12-07 09:00,2020-12-07 10:40\n"
const calendar = """
  BEGIN:VCALENDAR
  BEGIN:VEVENT
  SUMMARY:Globex review
  DTSTART:20201207T100000
  DTEND:20201207T110000
  END:VEVENT
  END:VCALENDAR
  """

// Monday has an overlap from 10:00 to 10:40, and a gap from 11:00 to 12:00.
fn with_folder(scene: fn()) {
  scenarios.run(
    main,
    autostart: false,
    files: [
      ("work/settings.json", settings),
      ("work/timers.csv", timers),
      ("work/office.ics", calendar),
    ],
    scene,
  )
}

fn screen(process: HostProcess) -> Text {
  var pane = tui.Pane.new(80, 24, 0)
  _ = pane.push(process.terminal_output().bytes)
  pane.frame(0).text()
}

// Types the keys, and waits for the screen to show the text.
fn press(process: HostProcess, keys: Str, expected: Str) {
  process.type_text(keys)
  _ = becomes_true(5s, () => screen(process).contains(expected))
  expect screen(process).contains(expected)
}

fn open(expected: Str, arguments: Str = this_week) -> HostProcess {
  process = start_command(arguments, has_terminal: true)
  press(process, "", expected)
  process
}

fn quit(process: HostProcess) {
  process.type_text("q")
  expect process.wait_for_exit(5s) == 0
}

test "the folder's week is cut into stretches" with scenarios {
  with_folder(() => {
    process = open("2 questions (1:40)")
    expect screen(process).contains(
      each(
        "Week of 7 December 2020",
        "Mon 09:00-10:00   Acme",
        "Mon 10:00-10:40 ? Claimed twice",
        "Mon 10:40-11:00   Globex",
        "Mon 11:00-12:00 ? Unclaimed",
      )
    )
    quit(process)
  })
}

test "an appointment that's in two calendars is one appointment" with scenarios {
  with_folder(() => {
    for name in ["office.ics", "PHONE.ICS"] {
      write_file("work/{name}", calendar.replace("Globex", "Big"))
    }

    quit(open("Mon 10:40-11:00 ? No project"))
  })
}

test "a project that's listed twice, in different cases, is one project" with scenarios {
  with_folder(() => {
    twice = `{"name": "Acme"}, {"name": "ACME", "keywords": ["review"]}`
    write_file("work/settings.json", `{"projects": [` + twice + "]}")
    quit(open("Mon 10:40-11:00   Acme"))
  })
}

test "Ctrl-C isn't a success" with scenarios {
  with_folder(() => {
    process = open("2 questions")
    process.type_text("\x03")
    expect process.wait_for_exit(5s) == 130
  })
}

fn refusal(arguments: Str = this_week) -> Text {
  result = run_command(arguments)
  expect result.exit_code == 1 and result.stdout.is_empty()
  result.stderr
}

test "what can't be read stops the program, and is named" with scenarios {
  with_folder(() => {
    expect refusal().starts_with("daywent: can't use the terminal")
    expect refusal("nowhere") == "daywent: \"nowhere\": no such file or folder\n"
    expect refusal("work --week 9999-12-31")
      == "daywent: the week has to be in the years 1 to 9998\n"

    write_file("work/timers.csv", "{timers}Acme,soon,\n")
    expect refusal() == "daywent: timers.csv: line 3: a time has to look like 2026-12-07 09:30\n"
    write_file("work/office.ics", calendar.trim_suffix("END:VCALENDAR"))
    expect refusal()
      == "daywent: can't read office.ics: it's cut short, or a BEGIN and an END don't match\n"
    write_file("work/settings.json", `{"unit": 6}`)
    expect refusal().starts_with("daywent: settings.json: ")
  })
}

const answers_path = "work/answers/2020-W50.json"

test "an answer that's on the screen survives a kill or a power cut" with scenarios {
  with_folder(() => {
    process = open("2 questions")
    press(process, "2", "1 question ")
    if each(true, false) { process.signal(:kill) } else { scenarios.power_loss() }
    _ = process.wait_for_exit(5s)
    quit(open("Mon 10:00-10:40 ✓ Acme"))
  })
}

test "an undo is saved too" with scenarios {
  with_folder(() => {
    process = open("2 questions")
    press(process, "2", "1 question ")
    press(process, "u", "2 questions")
    quit(process)
    quit(open("2 questions"))
  })
}

test "a timer that's added after an answer raises the question again" with scenarios {
  with_folder(() => {
    process = open("2 questions")
    press(process, "2b", "No questions left")
    quit(process)
    write_file("work/timers.csv", "{timers}Initech,2020-12-07 11:30,2020-12-07 12:00\n")
    again = open("Mon 11:30-12:00 ? New claim")
    press(again, "b", "No questions left")
    quit(again)
    quit(open("No questions left"))
  })
}

test "last week's answers are this week's suggestions" with scenarios {
  with_folder(() => {
    process = open("2 questions")
    press(process, "bb", "No questions left")
    quit(process)
    write_file("work/timers.csv", "{timers}Acme,2020-12-14 09:00,2020-12-14 11:00\n")
    quit(open("2 Break  as in 1 earlier week", "work --week 2020-12-14"))
  })
}

test "a second run can't save over the first one's answers" with scenarios {
  with_folder(() => {
    first = open("2 questions")
    second = open("already open in another terminal")
    second.type_text("b")
    press(first, "2", "1 question ")
    expect second.wait_for_exit(5s) == 1
    quit(first)
    quit(open("Mon 10:00-10:40 ✓ Acme"))
  })
}

test "a save that fails is shown, and tried again" with scenarios {
  with_folder(() => {
    process = open("2 questions")
    set_disk_fault(:full)
    press(process, "2", "Not saved")
    set_disk_fault(:ok)
    press(process, "", "is now Acme")
    expect read_file(answers_path) is some(saved) and saved.contains("Acme")
    quit(process)
  })
}

test "answers that can't be saved by the end are printed" with scenarios {
  with_folder(() => {
    process = open("2 questions")
    set_disk_fault(:full)
    process.type_text("2q")
    expect process.wait_for_exit(5s) == 1
    expect process.terminal_output().contains(`"to": "2020-12-07T10:40:00Z"`)
    set_disk_fault(:ok)
  })
}

test "a damaged file of answers is left alone" with scenarios {
  with_folder(() => {
    write_file(answers_path, "shopping list")
    expect refusal().starts_with("daywent: can't read answers/2020-W50.json: ")
    expect read_file(answers_path) == "shopping list"
  })
}

const ends_path = "work/answers/timer-ends.json"

test "a damaged file of timers' ends is left alone" with scenarios {
  with_folder(() => {
    write_file(ends_path, "shopping list")
    expect refusal().starts_with("daywent: can't read answers/timer-ends.json: ")
    expect read_file(ends_path) == "shopping list"
  })
}

const sheet_path = "work/sheets/2020-W50.csv"

test "the sheet is written only when every question is answered" with scenarios {
  with_folder(() => {
    process = open("2 questions")
    press(process, "2sw", "Answer the open questions first.")
    expect read_file(sheet_path) is none
    press(process, "sbsw", "Wrote sheets/2020-W50.csv.")
    expect (read_file(sheet_path) else "").replace("\"", "").lines()[1..] == [
      "Acme,1:40,0:00,0:00,0:00,0:00,0:00,0:00,1:40,1:45,7",
      "Globex,0:20,0:00,0:00,0:00,0:00,0:00,0:00,0:20,0:15,1",
      "Total,2:00,0:00,0:00,0:00,0:00,0:00,0:00,2:00,2:00,8",
    ]
    quit(process)
  })
}

test "she's told when the written sheet no longer matches" with scenarios {
  with_folder(() => {
    process = open("2 questions")
    press(process, "2bsw", "Sheet written")
    press(process, "s1", "out of date")
    press(process, "u", "Sheet written")
    quit(process)
    quit(open("Sheet written"))
    write_file("work/timers.csv", timers.replace("09:00", "09:30"))
    quit(open("out of date"))
  })
}

test "a sheet that can't be written isn't reported as written" with scenarios {
  with_folder(() => {
    process = open("2 questions")
    press(process, "2b", "No questions left")
    set_disk_fault(:full)
    press(process, "sw", "Not written")
    expect not screen(process).contains("Sheet written")
    set_disk_fault(:ok)
    press(process, "w", "Sheet written")
    quit(process)
  })
}

test "an appointment that can't be read is pointed out" with scenarios {
  with_folder(() => {
    write_file("work/office.ics", calendar.replace("END:VEVENT", "RRULE:FREQ=HOURLY\nEND:VEVENT"))
    process = open("1 appointment couldn't be read")
    press(process, "!", "Globex review: it repeats in a way that isn't supported")
    press(process, "\x1b", "Mon 10:40-12:00 ? Unclaimed")
    quit(process)
  })
}

const friday_week = "work --week 2026-12-07"

// She's in Berlin, with the default hours. It's this long after 15:00 on Friday 11 December 2026.
fn on_friday(after: Duration, scene: fn()) {
  scenarios.run(
    main,
    autostart: false,
    settings: ["TZ=CET-1CEST,M3.5.0,M10.5.0/3"],
    files: [("work/settings.json", `{"projects": [{"name": "Acme"}, {"name": "Globex"}]}`)],
    () => {
      friday = Date { year: 2026, month: 12, day: 11 }.start_of_day() + 14h
      scenarios.move_clock(friday + after - Moment.from_ms(scenarios.checkpoint().at))
      scene()
    },
  )
}

fn written_rows() -> List<Text> {
  (read_file("work/sheets/2026-W50.csv") else "").replace("\"", "")
    .lines()[1..]
    .map(row => copy row)
}

test "a new claim on time that she assigned ahead holds up the sheet" with scenarios {
  on_friday(0s, () => {
    first = open("5 questions", friday_week)
    press(first, "bbbbb\x1b[BpAcme\r", "Fri 15:00-17:00 ✓ Acme")
    quit(first)

    write_file(
      "work/new.ics",
      calendar.replace("20201207T10", "20261211T16").replace("20201207T11", "20261211T17"),
    )
    scenarios.move_clock(10m)
    second = open("1 question (1:00)", friday_week)
    expect screen(second).contains(
      each("Fri 15:00-15:10 ✓ Acme", "Fri 15:10-16:00 ✓ Acme", "Fri 16:00-17:00 ? New claim")
    )
    press(second, "sw", "Answer the open questions first.")
    expect read_file("work/sheets/2026-W50.csv") is none

    press(second, "sx", "Fri 16:00-17:00   Still to come")
    expect screen(second).contains("No questions left")
    press(second, "u1sw", "Wrote sheets/2026-W50.csv.")
    expect written_rows() == [
      "Acme,0:00,0:00,0:00,0:00,1:00,0:00,0:00,1:00,1:00,4",
      "Globex,0:00,0:00,0:00,0:00,1:00,0:00,0:00,1:00,1:00,4",
      "Total,0:00,0:00,0:00,0:00,2:00,0:00,0:00,2:00,2:00,8",
    ]
    quit(second)
  })
}

test "a project named Total is told from the week's total" with scenarios {
  on_friday(72h, () => {
    write_file("work/timers.csv", "project,start,end\nTotal,2026-12-07 09:00,2026-12-07 17:00\n")
    process = open("Mon 09:00-17:00   Total ", friday_week)
    press(process, "bbbbsw", "Wrote sheets/2026-W50.csv.")
    expect written_rows() == [
      "Total (project),8:00,0:00,0:00,0:00,0:00,0:00,0:00,8:00,8:00,32",
      "Total,8:00,0:00,0:00,0:00,0:00,0:00,0:00,8:00,8:00,32",
    ]
    expect screen(process)
      .words()
      .list()
      .join(" ")
      .contains("Total (project) 8:00 · · · · 8:00 8:00 · │ │ Total 8:00 · · · · 8:00 8:00 ·")
    quit(process)
  })
}
