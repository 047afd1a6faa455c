// These tests run the real main on a simulated machine.
import server/scenarios { HostProcess, read_file, set_disk_fault, write_file }
import ./testing/machines {
  all_open, calendar, ends_path, friday_week, in_ordinary_week, on_friday, ordinary_timers,
  settings, timers, with_folder, write_appointment, written_rows,
}
import ./testing/screens { squeezed }
import ./testing/terminals { drawn_after, end_timer, go_to, open, press, quit, refusal, screen }

// Runs the scene on a machine that has these environment variables and files. It's here because no
// other file can name `main`.
pub fn on_machine(variables: [Str], files: [(Str, [u8])], scene: fn()) {
  scenarios.run(main, autostart: false, settings: variables, files: files, scene)
}

test "the folder's week is cut into stretches" with scenarios {
  with_folder(() => {
    process = open("2 questions (1:40)")
    expect screen(process).contains(
      each(
        "Week of 7 December 2020",
        "Mon 09:00-10:00   Acme",
        "Mon 10:00-10:40 ? Claimed twice",
        "Mon 10:40-11:00   Globex",
        "Mon 11:00-12:00 ? Unclaimed",
      )
    )
    quit(process)
  })
}

test "an appointment that's in two calendars is one appointment" with scenarios {
  with_folder(() => {
    for name in ["office.ics", "PHONE.ICS"] {
      write_file("work/{name}", calendar.replace("Globex", "Big"))
    }

    quit(open("Mon 10:40-11:00 ? No project"))
  })
}

test "a project that's listed twice, in different cases, is one project" with scenarios {
  with_folder(() => {
    twice = `{"name": "Acme"}, {"name": "ACME", "keywords": ["review"]}`
    write_file("work/settings.json", `{"projects": [` + twice + "]}")
    quit(open("Mon 10:40-11:00   Acme"))
  })
}

test "Ctrl-C isn't a success" with scenarios {
  with_folder(() => {
    process = open("2 questions")
    process.type_text("\x03")
    expect process.wait_for_exit(5s) == 130
  })
}

test "what can't be read stops the program, and is named" with scenarios {
  with_folder(() => {
    expect refusal().starts_with("daywent: can't use the terminal")
    expect refusal("nowhere") == "daywent: \"nowhere\": no such file or folder\n"
    expect refusal("work --week 9999-12-31")
      == "daywent: the week has to be in the years 1 to 9998\n"

    write_file("work/timers.csv", "{timers}Acme,soon,\n")
    expect refusal() == "daywent: timers.csv: line 3: a time has to look like 2026-12-07 09:30\n"
    write_file("work/office.ics", calendar.trim_suffix("END:VCALENDAR"))
    expect refusal()
      == "daywent: can't read office.ics: it's cut short, or a BEGIN and an END don't match\n"
    write_file("work/settings.json", `{"unit": 6}`)
    expect refusal().starts_with("daywent: settings.json: ")
  })
}

const sheet_path = "work/sheets/2020-W50.csv"

test "the sheet is written only when every question is answered" with scenarios {
  with_folder(() => {
    process = open("2 questions")
    press(process, "2sw", "Answer the open questions first.")
    expect read_file(sheet_path) is none
    press(process, "sbsw", "Wrote sheets/2020-W50.csv.")
    expect (read_file(sheet_path) else "").replace("\"", "").lines()[1..] == [
      "Acme,1:40,0:00,0:00,0:00,0:00,0:00,0:00,1:40,1:45,7",
      "Globex,0:20,0:00,0:00,0:00,0:00,0:00,0:00,0:20,0:15,1",
      "Total,2:00,0:00,0:00,0:00,0:00,0:00,0:00,2:00,2:00,8",
    ]
    quit(process)
  })
}

test "she's told when the written sheet no longer matches" with scenarios {
  with_folder(() => {
    process = open("2 questions")
    press(process, "2bsw", "Sheet written")
    press(process, "s1", "out of date")
    press(process, "u", "Sheet written")
    quit(process)
    quit(open("Sheet written"))
    write_file("work/timers.csv", timers.replace("09:00", "09:30"))
    quit(open("out of date"))
  })
}

test "a sheet that can't be written isn't reported as written" with scenarios {
  with_folder(() => {
    process = open("2 questions")
    press(process, "2b", "No questions left")
    set_disk_fault(:full)
    press(process, "sw", "Not written")
    expect not screen(process).contains("Sheet written")
    set_disk_fault(:ok)
    press(process, "w", "Sheet written")
    quit(process)
  })
}

test "an appointment that can't be read is pointed out" with scenarios {
  with_folder(() => {
    write_file("work/office.ics", calendar.replace("END:VEVENT", "RRULE:FREQ=HOURLY\nEND:VEVENT"))
    process = open("1 appointment couldn't be read")
    press(process, "!", "Globex review: it repeats in a way that isn't supported")
    press(process, "\x1b", "Mon 10:40-12:00 ? Unclaimed")
    quit(process)
  })
}

test "a new claim on time that she assigned ahead holds up the sheet" with scenarios {
  on_friday(0s, () => {
    first = open("5 questions", friday_week)
    press(first, "bbbbb\x1b[BpAcme\r", "Fri 15:00-17:00 ✓ Acme")
    quit(first)

    write_file(
      "work/new.ics",
      calendar.replace("20201207T10", "20261211T16").replace("20201207T11", "20261211T17"),
    )
    scenarios.move_clock(10m)
    second = open("1 question (1:00)", friday_week)
    expect screen(second).contains(
      each("Fri 15:00-15:10 ✓ Acme", "Fri 15:10-16:00 ✓ Acme", "Fri 16:00-17:00 ? New claim")
    )
    press(second, "sw", "Answer the open questions first.")
    expect read_file("work/sheets/2026-W50.csv") is none

    press(second, "sx", "Fri 16:00-17:00   Still to come")
    expect screen(second).contains("No questions left")
    press(second, "u1sw", "Wrote sheets/2026-W50.csv.")
    expect written_rows() == [
      "Acme,0:00,0:00,0:00,0:00,1:00,0:00,0:00,1:00,1:00,4",
      "Globex,0:00,0:00,0:00,0:00,1:00,0:00,0:00,1:00,1:00,4",
      "Total,0:00,0:00,0:00,0:00,2:00,0:00,0:00,2:00,2:00,8",
    ]
    quit(second)
  })
}

test "a project named Total is told from the week's total" with scenarios {
  on_friday(72h, () => {
    write_file("work/timers.csv", "project,start,end\nTotal,2026-12-07 09:00,2026-12-07 17:00\n")
    process = open("Mon 09:00-17:00   Total ", friday_week)
    press(process, "bbbbsw", "Wrote sheets/2026-W50.csv.")
    expect written_rows() == [
      "Total (project),8:00,0:00,0:00,0:00,0:00,0:00,0:00,8:00,8:00,32",
      "Total,8:00,0:00,0:00,0:00,0:00,0:00,0:00,8:00,8:00,32",
    ]
    expect squeezed(screen(process))
      .contains("Total (project) 8:00 · · · · 8:00 8:00 · │ │ Total 8:00 · · · · 8:00 8:00 ·")
    quit(process)
  })
}

test "a forgotten timer is ended, and stays ended" with scenarios {
  in_ordinary_week(process => {
    end_timer(process, "Tue 19:00-24:00", "01:16", "more than 12 hours after its start")
    expect screen(process).contains("│ Globex  ")
      and screen(process).contains("Started on Tue 8 December at 13:15")
    press(process, "\x15half four\r", "Type a time such as 16:30 or 9:05.")
    expect screen(process).contains(all_open) and read_file(ends_path) is none
    press(process, "\x1516:30\r", "27 questions (25:36)")
    expect screen(process).contains("╭ Wed 09:00-09:05 (")
    quit(process)

    again = open("27 questions (25:36)", friday_week)
    go_to(again, "Tue 16:30-17:00 ? Unclaimed")
    go_to(again, "Wed 09:00-09:05 ? Unclaimed")
    go_to(again, "Tue 18:00-19:00 ? No project")
    go_to(again, "Tue 13:15-16:30   Globex")
    expect screen(again).contains("You ended 13:15-16:30 Globex")
    quit(again)
    expect read_file("work/timers.csv") == ordinary_timers
  })
}

test "an end may be after her hours, but not past a running timer's midnight" with scenarios {
  in_ordinary_week(process => {
    end_timer(process, "Tue 19:00-24:00", "17:30", "You ended the timer at Tue 17:30.")
    go_to(process, "Tue 17:00-17:30 ? After hours")
    end_timer(process, "Fri 13:20-17:00", "00:01", "later than this timer reaches")
    press(process, "\x7f0\r", "You ended the timer at Sat 00:00.")
    go_to(process, "Fri 19:00-24:00 ? After hours")
    quit(process)
  })
}

test "an end that's taken back is a new claim on what she answered since" with scenarios {
  in_ordinary_week(process => {
    end_timer(process, "Tue 19:00-24:00", "16:30", "27 questions")
    go_to(process, "Tue 16:30-17:00")
    press(process, "pAcme\r", "26 questions")
    end_timer(process, "Tue 13:15-16:30", "", "31 questions (43:51)")
    go_to(process, "Tue 16:30-17:00 ? New claim")
    press(process, "u", "Tue 16:30-17:00 ✓ Acme")
    quit(process)
    quit(open("26 questions (25:06)", friday_week))
  })
}

test "her end outlasts a forgotten one in the file, but not one within 12 hours" with scenarios {
  on_friday(72h, () => {
    (last_week, running) = ("work --week 2026-12-04", "project,start,end\nAcme,2026-12-04 15:00,")
    write_file("work/timers.csv", running)
    process = open("Timer left on", last_week)
    end_timer(process, "Fri 15:00-17:00", "17:00", "Fri 15:00-17:00   Acme")
    quit(process)

    write_file("work/timers.csv", "{running}2026-12-08 09:05")
    quit(open("Fri 15:00-17:00   Acme", last_week))
    later = open("5 questions (40:00)", friday_week)
    expect screen(later).count("09:00-17:00 ? Unclaimed") == 5
    quit(later)

    write_file("work/timers.csv", "{running}2026-12-04 16:00")
    quit(open("Fri 16:00-17:00 ? Unclaimed", last_week))
  })
}

// Returns the rows of the list that's shown, with single spaces.
fn listed(process: HostProcess) -> List<Text> {
  lines = screen(process).lines().map(line => line.char_list())
  top = lines.find_where(line => line.get(10) == '╭') else panic("there's no list")
  var rows = List<Text>()
  for line in lines[top + 1..] {
    row = squeezed(line[11..68].map(c => "{c}").join(""))
    if row.is_empty() { break }
    rows.push(row)
  }

  rows
}

test "a answers for all five days at the gym, as one step" with scenarios {
  in_ordinary_week(process => {
    press(process, "a", "This question has no appointment with a title.")
    go_to(process, "Mon 18:00-19:00")
    press(process, "a", "5 stretches (5:00)")
    expect listed(process) == [
      "Mon 18:00-19:00 ? No project",
      "Tue 18:00-19:00 ? Claimed twice",
      "Wed 18:00-19:00 ? No project",
      "Thu 18:00-19:00 ? No project",
      "Fri 18:00-19:00 ? Claimed twice",
    ]
    expect screen(process).contains(all_open) and read_file("work/answers/2026-W50.json") is none

    press(process, "b", "25 questions (38:51)")
    expect screen(process).contains("╭ Tue 09:00-09:03 (")
    press(process, "u", all_open)
    quit(process)
  })
}

test "a leaves out the standup that she has answered" with scenarios {
  in_ordinary_week(process => {
    go_to(process, "Tue 09:30-09:45")
    press(process, "pGlobex\r", "29 questions")
    go_to(process, "Mon 09:30-09:45")
    press(process, "a", "4 stretches (1:00)")
    expect listed(process).map(row => row.first_bytes(3)) == ["Mon", "Wed", "Thu", "Fri"]
    press(process, "pAdmin\r", "25 questions")
    go_to(process, "Tue 09:30-09:45 ✓ Globex")
    go_to(process, "Thu 09:30-09:45 ✓ Admin")
    press(process, "x", "26 questions")
    quit(process)
  })
}

test "r lists a day's hours, bills a Saturday, and says why it refuses a range" with scenarios {
  in_ordinary_week(process => {
    press(process, "rthu\r", "4 stretches (7:15)")
    expect listed(process) == [
      "Thu 09:00-09:30 ? Unclaimed",
      "Thu 09:30-09:45 ? No project",
      "Thu 09:45-12:30 ? Unclaimed",
      "Thu 13:15-17:00 ? Unclaimed",
    ]
    _ = drawn_after(process, "\x1b")

    press(process, "rSat\r", "You have no hours on that day")
    press(process, "\x15Thu 12:00-11:00\r", "The times have to be in order")
    press(process, "\x15Thu 12:30-13:00\r", "That's all breaks")
    expect screen(process).contains(all_open) and read_file("work/answers/2026-W50.json") is none

    press(process, "\x15Sat 10:00-12:00\rpAcme\rs", "Draft sheet")
    expect squeezed(screen(process))
      .contains("Fri Sat Worked Billed Change │ │ Acme 6:50 · 3:10 · · 2:00 12:00")
    press(process, "s", "Stretches")
    go_to(process, "Sat 10:00-12:00 ✓ Acme")
    press(process, "xs", "Draft sheet")
    expect not screen(process).contains("Sat")
    quit(process)
  })
}

test "a range overrules what she saw, and a later claim on it asks again" with scenarios {
  in_ordinary_week(process => {
    press(process, "rWed\r", "7 stretches (7:15)")
    expect listed(process).has("Wed 09:45-12:30 Acme")
      and listed(process).has("Wed 14:00-16:00 Initech")
    press(process, "pGlobex\r", "Answered 7 stretches (7:15).")
    go_to(process, "Wed 12:30-13:15   Break")
    quit(process)

    write_appointment("Initech call", 9, "1530", "1630")
    again = open("questions", friday_week)
    go_to(again, "Wed 15:30-16:00 ✓ Globex")
    go_to(again, "Wed 16:00-16:30 ? New claim")
    quit(again)
  })
}

test "g lists six small gaps, which Enter fills and Esc doesn't" with scenarios {
  in_ordinary_week(process => {
    press(process, "g", "6 stretches (0:16)")
    expect listed(process) == [
      "Mon 09:00-09:02 ? Unclaimed → Acme",
      "Mon 12:28-12:30 ? Unclaimed → Acme",
      "Mon 13:15-13:18 ? Unclaimed → Acme",
      "Mon 16:57-17:00 ? Unclaimed → Acme",
      "Tue 09:00-09:03 ? Unclaimed → Globex",
      "Fri 12:27-12:30 ? Unclaimed → Initech",
    ]
    _ = drawn_after(process, "\x1b")
    expect screen(process).contains(all_open) and not screen(process).contains("Small gaps")

    press(process, "g\r", "24 questions (43:35)")
    go_to(process, "Fri 12:27-12:30 ✓ Initech")
    press(process, "u", all_open)
    quit(process)
  })
}

test "the ordinary week is finished with the four keys and two more answers" with scenarios {
  in_ordinary_week(process => {
    end_timer(process, "Tue 19:00-24:00", "17:00", "You ended the timer at Tue 17:00.")
    end_timer(process, "Fri 13:20-17:00", "17:00", "You ended the timer at Fri 17:00.")
    press(process, "rThu\rb", "Answered 4 stretches (7:15).")
    go_to(process, "Mon 18:00-19:00")
    press(process, "ab", "Answered 5 stretches (5:00).")
    go_to(process, "Mon 09:30-09:45")
    press(process, "apAcme\r", "Answered 4 stretches (1:00).")
    press(process, "g\r", "Answered 8 stretches (0:26).")
    expect screen(process).contains("2 questions (1:45)")
      and screen(process).contains("╭ Wed 13:15-14:00 (")
    press(process, "pInitech\r", "╭ Wed 16:00-17:00 (")
    press(process, "pInitech\rsw", "Wrote sheets/2026-W50.csv.")
    expect written_rows() == [
      "Acme,7:15,0:15,3:30,0:00,0:15,0:00,0:00,11:15,11:15,45",
      "Globex,0:00,7:00,0:00,0:00,0:00,0:00,0:00,7:00,7:00,28",
      "Initech,0:00,0:00,3:45,0:00,7:00,0:00,0:00,10:45,10:45,43",
      "Total,7:15,7:15,7:15,0:00,7:15,0:00,0:00,29:00,29:00,116",
    ]
    quit(process)
  })
}

const short_timers = """
  project,start,end
  Acme,2026-12-07 09:00,2026-12-07 10:30
  Globex,2026-12-07 10:30,2026-12-07 12:00
  Acme,2026-12-08 09:00,2026-12-08 11:15
  Initech,2026-12-08 11:15,2026-12-08 12:00
  """

const in_decimal = `"sheet_times": "decimal"`

// Her hours are two mornings. Each of the other settings is a name and its value.
fn write_short_settings(others: [Text]) {
  hours: Text = `"hours": {"mon": ["09:00-12:00"], "tue": ["09:00-12:00"]}`
  write_file("work/settings.json", "\{{([hours] + others).join(", ")}}")
}

// The week has passed, and timers fill her hours.
fn in_short_week(others: [Text], scene: fn()) {
  on_friday(72h, () => {
    write_short_settings(others)
    write_file("work/timers.csv", short_timers)
    scene()
  })
}

fn open_and_write(expected: Str = "No questions left") {
  process = open(expected, friday_week)
  press(process, "sw", "Sheet written")
  expect not screen(process).contains("out of date")
  quit(process)
}

const decimal_rows: List<Text> = [
  "Acme,1.50,2.25,0.00,0.00,0.00,0.00,0.00,3.75,3.75,15",
  "Globex,1.50,0.00,0.00,0.00,0.00,0.00,0.00,1.50,1.50,6",
  "Initech,0.00,0.75,0.00,0.00,0.00,0.00,0.00,0.75,0.75,3",
  "Total,3.00,3.00,0.00,0.00,0.00,0.00,0.00,6.00,6.00,24",
]

test "the file is written in decimal hours, under its usual headings" with scenarios {
  in_short_week([in_decimal], () => {
    open_and_write()
    expect written_rows() == decimal_rows
    expect (read_file("work/sheets/2026-W50.csv") else "").replace("\"", "").lines()[0]
      == "Project,Mon,Tue,Wed,Thu,Fri,Sat,Sun,Worked,Billed,Units"
    quit(open("Sheet written", friday_week))
  })
}

test "a unit of 6 minutes is billed in tenths of an hour" with scenarios {
  in_short_week([in_decimal, `"billing_unit_minutes": 6`], () => {
    open_and_write()
    expect written_rows() == [
      "Acme,1.50,2.25,0.00,0.00,0.00,0.00,0.00,3.75,3.80,38",
      "Globex,1.50,0.00,0.00,0.00,0.00,0.00,0.00,1.50,1.50,15",
      "Initech,0.00,0.75,0.00,0.00,0.00,0.00,0.00,0.75,0.70,7",
      "Total,3.00,3.00,0.00,0.00,0.00,0.00,0.00,6.00,6.00,60",
    ]
  })
}

test "a sheet in the other form is out of date until it's written again" with scenarios {
  on_the_clock: List<Text> = if each(true, false) { [`"sheet_times": "clock"`] } else { [] }
  in_short_week(on_the_clock, () => {
    open_and_write()
    expect written_rows() == [
      "Acme,1:30,2:15,0:00,0:00,0:00,0:00,0:00,3:45,3:45,15",
      "Globex,1:30,0:00,0:00,0:00,0:00,0:00,0:00,1:30,1:30,6",
      "Initech,0:00,0:45,0:00,0:00,0:00,0:00,0:00,0:45,0:45,3",
      "Total,3:00,3:00,0:00,0:00,0:00,0:00,0:00,6:00,6:00,24",
    ]

    write_short_settings([in_decimal])
    open_and_write("The written sheet is out of date")
    expect written_rows() == decimal_rows

    write_short_settings(on_the_clock)
    quit(open("The written sheet is out of date", friday_week))
  })
}

test "an unknown form for the sheet's times stops the program" with scenarios {
  in_short_week([`"sheet_times": "hours"`], () => {
    message = refusal(friday_week)
    expect message.starts_with("daywent: settings.json: ") and message.contains("sheet_times")
  })
}

// Returns the lines inside the sheet's border, with single spaces.
fn sheet_lines(process: HostProcess) -> List<Text> {
  screen(process).lines().map(line => squeezed(line.replace("│", " ")))
}

test "the screen has decimal hours, and a change keeps its sign or its dot" with scenarios {
  in_short_week([in_decimal], () => {
    write_file("work/timers.csv", short_timers.replace("10:30", "10:20"))
    process = open("No questions left", friday_week)
    press(process, "s", "Sheet in decimal hours")
    expect sheet_lines(process)[2..7] == [
      "Project Mon Tue Wed Thu Fri Worked Billed Change",
      "Acme 1.33 2.25 · · · 3.58 3.50 -0.08",
      "Globex 1.67 · · · · 1.67 1.75 +0.08",
      "Initech · 0.75 · · · 0.75 0.75 ·",
      "Total 3.00 3.00 · · · 6.00 6.00 ·",
    ]
    quit(process)
  })
}

test "a draft in decimal hours has its questions in hours and minutes" with scenarios {
  in_short_week([in_decimal], () => {
    write_file("work/timers.csv", short_timers.lines()[..4].join("\n"))
    process = open("1 question (0:45)", friday_week)
    expect screen(process).contains("Tue 11:15-12:00 ? Unclaimed")
    press(process, "sw", "Answer the open questions first.")
    expect screen(process).contains("Draft sheet in decimal hours")
      and screen(process).contains("Open questions: 0:45")
      and sheet_lines(process).has("Total 3.00 2.25 · · · 5.25 5.25 ·")
    expect read_file("work/sheets/2026-W50.csv") is none
    quit(process)
  })
}

test "a week of 168 hours fits the screen, with space between its figures" with scenarios {
  in_short_week([in_decimal], () => {
    process = open("No questions left", friday_week)
    for day in report.day_names { _ = drawn_after(process, "r{day} 00:00-24:00\rpAcme\r") }
    press(process, "s", "Sheet in decimal hours")
    expect sheet_lines(process)[2..5] == [
      "Project Mon Tue Wed Thu Fri Sat Sun Worked Billed Change",
      "Acme 24.00 24.00 24.00 24.00 24.00 24.00 24.00 168.00 168.00 ·",
      "Total 24.00 24.00 24.00 24.00 24.00 24.00 24.00 168.00 168.00 ·",
    ]
    quit(process)
  })
}

test "what's billed in units of 10 minutes adds up, on the screen and in the file" with scenarios {
  in_short_week([in_decimal, `"billing_unit_minutes": 10`], () => {
    write_file("work/timers.csv", short_timers.replace("10:30", "10:20").replace("11:15", "11:20"))
    process = open("No questions left", friday_week)
    press(process, "sw", "Sheet written")

    // With 0.67 for Initech, she would invoice 6.01.
    expect sheet_lines(process)[3..7] == [
      "Acme 1.33 2.33 · · · 3.67 3.67 ·",
      "Globex 1.67 · · · · 1.67 1.67 ·",
      "Initech · 0.67 · · · 0.67 0.66 ·",
      "Total 3.00 3.00 · · · 6.00 6.00 ·",
    ]
    expect written_rows() == [
      "Acme,1.33,2.33,0.00,0.00,0.00,0.00,0.00,3.67,3.67,22",
      "Globex,1.67,0.00,0.00,0.00,0.00,0.00,0.00,1.67,1.67,10",
      "Initech,0.00,0.67,0.00,0.00,0.00,0.00,0.00,0.67,0.66,4",
      "Total,3.00,3.00,0.00,0.00,0.00,0.00,0.00,6.00,6.00,36",
    ]
    quit(process)
  })
}
