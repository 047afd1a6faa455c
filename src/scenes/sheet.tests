// When the sheet is written, and what its screen and its file say.
import server/scenarios { HostProcess, read_file, set_disk_fault, write_file }
import ../local_time { day_names }
import ../testing/folders { morning_settings }
import ../testing/machines {
  after_morning, calendar, friday_week, on_friday, timers, with_folder, written_rows,
}
import ../testing/screens { squeezed }
import ../testing/terminals { drawn_after, open, press, quit, refusal, screen }

const sheet_path = "work/sheets/2020-W50.csv"

test "the sheet is written only when every question is answered" with scenarios {
  with_folder(() => {
    process = open("2 questions")
    press(process, "2sw", "Answer the open questions first.")
    expect read_file(sheet_path) is none
    press(process, "sbsw", "Wrote sheets/2020-W50.csv.")
    expect (read_file(sheet_path) else "").replace("\"", "").lines()[1..] == [
      "Acme,1:40,0:00,0:00,0:00,0:00,0:00,0:00,1:40,1:45,7",
      "Globex,0:20,0:00,0:00,0:00,0:00,0:00,0:00,0:20,0:15,1",
      "Total,2:00,0:00,0:00,0:00,0:00,0:00,0:00,2:00,2:00,8",
    ]
    quit(process)
  })
}

test "she's told when the written sheet no longer matches" with scenarios {
  with_folder(() => {
    process = open("2 questions")
    press(process, "2bsw", "Sheet written")
    press(process, "s1", "out of date")
    press(process, "u", "Sheet written")
    quit(process)
    quit(open("Sheet written"))
    write_file("work/timers.csv", timers.replace("09:00", "09:30"))
    quit(open("out of date"))
  })
}

test "a sheet that can't be written isn't reported as written" with scenarios {
  with_folder(() => {
    process = open("2 questions")
    press(process, "2b", "No questions left")
    set_disk_fault(:full)
    press(process, "sw", "Not written")
    expect not screen(process).contains("Sheet written")
    set_disk_fault(:ok)
    press(process, "w", "Sheet written")
    quit(process)
  })
}

test "a new claim on time that she assigned ahead holds up the sheet" with scenarios {
  on_friday(0s, () => {
    first = open("5 questions", friday_week)
    press(first, "bbbbb\x1b[BpAcme\r", "Fri 15:00-17:00 ✓ Acme")
    quit(first)

    write_file(
      "work/new.ics",
      calendar.replace("20201207T10", "20261211T16").replace("20201207T11", "20261211T17"),
    )
    scenarios.move_clock(10m)
    second = open("1 question (1:00)", friday_week)
    expect screen(second).contains(
      each("Fri 15:00-15:10 ✓ Acme", "Fri 15:10-16:00 ✓ Acme", "Fri 16:00-17:00 ? New claim")
    )
    press(second, "sw", "Answer the open questions first.")
    expect read_file("work/sheets/2026-W50.csv") is none

    press(second, "sx", "Fri 16:00-17:00   Still to come")
    expect screen(second).contains("No questions left")
    press(second, "u1sw", "Wrote sheets/2026-W50.csv.")
    expect written_rows() == [
      "Acme,0:00,0:00,0:00,0:00,1:00,0:00,0:00,1:00,1:00,4",
      "Globex,0:00,0:00,0:00,0:00,1:00,0:00,0:00,1:00,1:00,4",
      "Total,0:00,0:00,0:00,0:00,2:00,0:00,0:00,2:00,2:00,8",
    ]
    quit(second)
  })
}

test "a project named Total is told from the week's total" with scenarios {
  on_friday(72h, () => {
    write_file("work/timers.csv", "project,start,end\nTotal,2026-12-07 09:00,2026-12-07 17:00\n")
    process = open("Mon 09:00-17:00   Total ", friday_week)
    press(process, "bbbbsw", "Wrote sheets/2026-W50.csv.")
    expect written_rows() == [
      "Total (project),8:00,0:00,0:00,0:00,0:00,0:00,0:00,8:00,8:00,32",
      "Total,8:00,0:00,0:00,0:00,0:00,0:00,0:00,8:00,8:00,32",
    ]
    expect squeezed(screen(process))
      .contains("Total (project) 8:00 · · · · 8:00 8:00 · │ │ Total 8:00 · · · · 8:00 8:00 ·")
    quit(process)
  })
}

test "the week is rounded down or to the nearest unit, and the screen says which" with scenarios {
  (direction, words, acme, total) = each(
    ("nearest", "to the nearest", "1:45,7", "3:00,12"),
    ("down", "down to a whole", "1:30,6", "2:45,11"),
  )
  after_morning(() => {
    rounding = "\"round_week\": \"{direction}\", \"breaks\""
    write_file("work/settings.json", morning_settings.replace(`"breaks"`, rounding))
    write_file(
      "work/timers.csv",
      "project,start,end\nAcme,2026-12-07 09:00,2026-12-07 10:40\n"
        + "Globex,2026-12-07 10:40,2026-12-07 11:53\n",
    )
    process = open("1 question (0:07)", friday_week)
    press(process, "bsw", "Sheet written")
    expect screen(process).contains("The week is rounded {words} unit of 15 min.")
    expect written_rows() == [
      "Acme,1:40,0:00,0:00,0:00,0:00,0:00,0:00,1:40,{acme}",
      "Globex,1:13,0:00,0:00,0:00,0:00,0:00,0:00,1:13,1:15,5",
      "Total,2:53,0:00,0:00,0:00,0:00,0:00,0:00,2:53,{total}",
    ]
    quit(process)
  })
}

const short_timers = """
  project,start,end
  Acme,2026-12-07 09:00,2026-12-07 10:30
  Globex,2026-12-07 10:30,2026-12-07 12:00
  Acme,2026-12-08 09:00,2026-12-08 11:15
  Initech,2026-12-08 11:15,2026-12-08 12:00
  """

const in_decimal = `"sheet_times": "decimal"`

// Her hours are two mornings. Each of the other settings is a name and its value.
fn write_short_settings(others: [Text]) {
  hours: Text = `"hours": {"mon": ["09:00-12:00"], "tue": ["09:00-12:00"]}`
  write_file("work/settings.json", "\{{([hours] + others).join(", ")}}")
}

// The week has passed, and timers fill her hours.
fn in_short_week(others: [Text], scene: fn()) {
  on_friday(72h, () => {
    write_short_settings(others)
    write_file("work/timers.csv", short_timers)
    scene()
  })
}

fn open_and_write(expected: Str = "No questions left") {
  process = open(expected, friday_week)
  press(process, "sw", "Sheet written")
  expect not screen(process).contains("out of date")
  quit(process)
}

const decimal_rows: List<Text> = [
  "Acme,1.50,2.25,0.00,0.00,0.00,0.00,0.00,3.75,3.75,15",
  "Globex,1.50,0.00,0.00,0.00,0.00,0.00,0.00,1.50,1.50,6",
  "Initech,0.00,0.75,0.00,0.00,0.00,0.00,0.00,0.75,0.75,3",
  "Total,3.00,3.00,0.00,0.00,0.00,0.00,0.00,6.00,6.00,24",
]

test "the file is written in decimal hours, under its usual headings" with scenarios {
  in_short_week([in_decimal], () => {
    open_and_write()
    expect written_rows() == decimal_rows
    expect (read_file("work/sheets/2026-W50.csv") else "").replace("\"", "").lines()[0]
      == "Project,Mon,Tue,Wed,Thu,Fri,Sat,Sun,Worked,Billed,Units"
    quit(open("Sheet written", friday_week))
  })
}

test "a unit of 6 minutes is billed in tenths of an hour" with scenarios {
  in_short_week([in_decimal, `"billing_unit_minutes": 6`], () => {
    open_and_write()
    expect written_rows() == [
      "Acme,1.50,2.25,0.00,0.00,0.00,0.00,0.00,3.75,3.80,38",
      "Globex,1.50,0.00,0.00,0.00,0.00,0.00,0.00,1.50,1.50,15",
      "Initech,0.00,0.75,0.00,0.00,0.00,0.00,0.00,0.75,0.70,7",
      "Total,3.00,3.00,0.00,0.00,0.00,0.00,0.00,6.00,6.00,60",
    ]
  })
}

test "a sheet in the other form is out of date until it's written again" with scenarios {
  on_the_clock: List<Text> = if each(true, false) { [`"sheet_times": "clock"`] } else { [] }
  in_short_week(on_the_clock, () => {
    open_and_write()
    expect written_rows() == [
      "Acme,1:30,2:15,0:00,0:00,0:00,0:00,0:00,3:45,3:45,15",
      "Globex,1:30,0:00,0:00,0:00,0:00,0:00,0:00,1:30,1:30,6",
      "Initech,0:00,0:45,0:00,0:00,0:00,0:00,0:00,0:45,0:45,3",
      "Total,3:00,3:00,0:00,0:00,0:00,0:00,0:00,6:00,6:00,24",
    ]

    write_short_settings([in_decimal])
    open_and_write("The written sheet is out of date")
    expect written_rows() == decimal_rows

    write_short_settings(on_the_clock)
    quit(open("The written sheet is out of date", friday_week))
  })
}

test "an unknown form for the sheet's times stops the program" with scenarios {
  in_short_week([`"sheet_times": "hours"`], () => {
    message = refusal(friday_week)
    expect message.starts_with("daywent: settings.json: ") and message.contains("sheet_times")
  })
}

// Returns the lines inside the sheet's border, with single spaces.
fn sheet_lines(process: HostProcess) -> List<Text> {
  screen(process).lines().map(line => squeezed(line.replace("│", " ")))
}

test "the screen has decimal hours, and a change keeps its sign or its dot" with scenarios {
  in_short_week([in_decimal], () => {
    write_file("work/timers.csv", short_timers.replace("10:30", "10:20"))
    process = open("No questions left", friday_week)
    press(process, "s", "Sheet in decimal hours")
    expect sheet_lines(process)[2..7] == [
      "Project Mon Tue Wed Thu Fri Worked Billed Change",
      "Acme 1.33 2.25 · · · 3.58 3.50 -0.08",
      "Globex 1.67 · · · · 1.67 1.75 +0.08",
      "Initech · 0.75 · · · 0.75 0.75 ·",
      "Total 3.00 3.00 · · · 6.00 6.00 ·",
    ]
    quit(process)
  })
}

test "a draft in decimal hours has its questions in hours and minutes" with scenarios {
  in_short_week([in_decimal], () => {
    write_file("work/timers.csv", short_timers.lines()[..4].join("\n"))
    process = open("1 question (0:45)", friday_week)
    expect screen(process).contains("Tue 11:15-12:00 ? Unclaimed")
    press(process, "sw", "Answer the open questions first.")
    expect screen(process).contains("Draft sheet in decimal hours")
      and screen(process).contains("Open questions: 0:45")
      and sheet_lines(process).has("Total 3.00 2.25 · · · 5.25 5.25 ·")
    expect read_file("work/sheets/2026-W50.csv") is none
    quit(process)
  })
}

test "a week of 168 hours fits the screen, with space between its figures" with scenarios {
  in_short_week([in_decimal], () => {
    process = open("No questions left", friday_week)
    for day in day_names { _ = drawn_after(process, "r{day} 00:00-24:00\rpAcme\r") }
    press(process, "s", "Sheet in decimal hours")
    expect sheet_lines(process)[2..5] == [
      "Project Mon Tue Wed Thu Fri Sat Sun Worked Billed Change",
      "Acme 24.00 24.00 24.00 24.00 24.00 24.00 24.00 168.00 168.00 ·",
      "Total 24.00 24.00 24.00 24.00 24.00 24.00 24.00 168.00 168.00 ·",
    ]
    quit(process)
  })
}

test "what's billed in units of 10 minutes adds up, on the screen and in the file" with scenarios {
  in_short_week([in_decimal, `"billing_unit_minutes": 10`], () => {
    write_file("work/timers.csv", short_timers.replace("10:30", "10:20").replace("11:15", "11:20"))
    process = open("No questions left", friday_week)
    press(process, "sw", "Sheet written")

    // With 0.67 for Initech, she would invoice 6.01.
    expect sheet_lines(process)[3..7] == [
      "Acme 1.33 2.33 · · · 3.67 3.67 ·",
      "Globex 1.67 · · · · 1.67 1.67 ·",
      "Initech · 0.67 · · · 0.67 0.66 ·",
      "Total 3.00 3.00 · · · 6.00 6.00 ·",
    ]
    expect written_rows() == [
      "Acme,1.33,2.33,0.00,0.00,0.00,0.00,0.00,3.67,3.67,22",
      "Globex,1.67,0.00,0.00,0.00,0.00,0.00,0.00,1.67,1.67,10",
      "Initech,0.00,0.67,0.00,0.00,0.00,0.00,0.00,0.67,0.66,4",
      "Total,3.00,3.00,0.00,0.00,0.00,0.00,0.00,6.00,6.00,36",
    ]
    quit(process)
  })
}
