// Answering a list with a, r or g.
import server/scenarios { HostProcess, read_file }
import ../testing/machines {
  all_open, friday_week, in_ordinary_week, write_appointment, written_rows,
}
import ../testing/screens { squeezed }
import ../testing/terminals { drawn_after, end_timer, go_to, open, press, quit, screen }

// Returns the rows of the list that's shown, with single spaces.
fn listed(process: HostProcess) -> List<Text> {
  lines = screen(process).lines().map(line => line.char_list())
  top = lines.find_where(line => line.get(10) == '╭') else panic("there's no list")
  var rows = List<Text>()
  for line in lines[top + 1..] {
    row = squeezed(line[11..68].map(c => "{c}").join(""))
    if row.is_empty() { break }
    rows.push(row)
  }

  rows
}

test "a answers for all five days at the gym, as one step" with scenarios {
  in_ordinary_week(process => {
    press(process, "a", "This question has no appointment with a title.")
    go_to(process, "Mon 18:00-19:00")
    press(process, "a", "5 stretches (5:00)")
    expect listed(process) == [
      "Mon 18:00-19:00 ? No project",
      "Tue 18:00-19:00 ? Claimed twice",
      "Wed 18:00-19:00 ? No project",
      "Thu 18:00-19:00 ? No project",
      "Fri 18:00-19:00 ? Claimed twice",
    ]
    expect screen(process).contains(all_open) and read_file("work/answers/2026-W50.json") is none

    press(process, "b", "25 questions (38:51)")
    expect screen(process).contains("╭ Tue 09:00-09:03 (")
    press(process, "u", all_open)
    quit(process)
  })
}

test "a leaves out the standup that she has answered" with scenarios {
  in_ordinary_week(process => {
    go_to(process, "Tue 09:30-09:45")
    press(process, "pGlobex\r", "29 questions")
    go_to(process, "Mon 09:30-09:45")
    press(process, "a", "4 stretches (1:00)")
    expect listed(process).map(row => row.first_bytes(3)) == ["Mon", "Wed", "Thu", "Fri"]
    press(process, "pAdmin\r", "25 questions")
    go_to(process, "Tue 09:30-09:45 ✓ Globex")
    go_to(process, "Thu 09:30-09:45 ✓ Admin")
    press(process, "x", "26 questions")
    quit(process)
  })
}

test "r lists a day's hours, bills a Saturday, and says why it refuses a range" with scenarios {
  in_ordinary_week(process => {
    press(process, "rthu\r", "4 stretches (7:15)")
    expect listed(process) == [
      "Thu 09:00-09:30 ? Unclaimed",
      "Thu 09:30-09:45 ? No project",
      "Thu 09:45-12:30 ? Unclaimed",
      "Thu 13:15-17:00 ? Unclaimed",
    ]
    _ = drawn_after(process, "\x1b")

    press(process, "rSat\r", "You have no hours on that day")
    press(process, "\x15Thu 12:00-11:00\r", "The times have to be in order")
    press(process, "\x15Thu 12:30-13:00\r", "That's all breaks")
    expect screen(process).contains(all_open) and read_file("work/answers/2026-W50.json") is none

    press(process, "\x15Sat 10:00-12:00\rpAcme\rs", "Draft sheet")
    expect squeezed(screen(process))
      .contains("Fri Sat Worked Billed Change │ │ Acme 6:50 · 3:10 · · 2:00 12:00")
    press(process, "s", "Stretches")
    go_to(process, "Sat 10:00-12:00 ✓ Acme")
    press(process, "xs", "Draft sheet")
    expect not screen(process).contains("Sat")
    quit(process)
  })
}

test "a range overrules what she saw, and a later claim on it asks again" with scenarios {
  in_ordinary_week(process => {
    press(process, "rWed\r", "7 stretches (7:15)")
    expect listed(process).has("Wed 09:45-12:30 Acme")
      and listed(process).has("Wed 14:00-16:00 Initech")
    press(process, "pGlobex\r", "Answered 7 stretches (7:15).")
    go_to(process, "Wed 12:30-13:15   Break")
    quit(process)

    write_appointment("Initech call", 9, "1530", "1630")
    again = open("questions", friday_week)
    go_to(again, "Wed 15:30-16:00 ✓ Globex")
    go_to(again, "Wed 16:00-16:30 ? New claim")
    quit(again)
  })
}

test "g lists six small gaps, which Enter fills and Esc doesn't" with scenarios {
  in_ordinary_week(process => {
    press(process, "g", "6 stretches (0:16)")
    expect listed(process) == [
      "Mon 09:00-09:02 ? Unclaimed → Acme",
      "Mon 12:28-12:30 ? Unclaimed → Acme",
      "Mon 13:15-13:18 ? Unclaimed → Acme",
      "Mon 16:57-17:00 ? Unclaimed → Acme",
      "Tue 09:00-09:03 ? Unclaimed → Globex",
      "Fri 12:27-12:30 ? Unclaimed → Initech",
    ]
    _ = drawn_after(process, "\x1b")
    expect screen(process).contains(all_open) and not screen(process).contains("Small gaps")

    press(process, "g\r", "24 questions (43:35)")
    go_to(process, "Fri 12:27-12:30 ✓ Initech")
    press(process, "u", all_open)
    quit(process)
  })
}

test "the ordinary week is finished with the four keys and two more answers" with scenarios {
  in_ordinary_week(process => {
    end_timer(process, "Tue 19:00-24:00", "17:00", "You ended the timer at Tue 17:00.")
    end_timer(process, "Fri 13:20-17:00", "17:00", "You ended the timer at Fri 17:00.")
    press(process, "rThu\rb", "Answered 4 stretches (7:15).")
    go_to(process, "Mon 18:00-19:00")
    press(process, "ab", "Answered 5 stretches (5:00).")
    go_to(process, "Mon 09:30-09:45")
    press(process, "apAcme\r", "Answered 4 stretches (1:00).")
    press(process, "g\r", "Answered 8 stretches (0:26).")
    expect screen(process).contains("2 questions (1:45)")
      and screen(process).contains("╭ Wed 13:15-14:00 (")
    press(process, "pInitech\r", "╭ Wed 16:00-17:00 (")
    press(process, "pInitech\rsw", "Wrote sheets/2026-W50.csv.")
    expect written_rows() == [
      "Acme,7:15,0:15,3:30,0:00,0:15,0:00,0:00,11:15,11:15,45",
      "Globex,0:00,7:00,0:00,0:00,0:00,0:00,0:00,7:00,7:00,28",
      "Initech,0:00,0:00,3:45,0:00,7:00,0:00,0:00,10:45,10:45,43",
      "Total,7:15,7:15,7:15,0:00,7:15,0:00,0:00,29:00,29:00,116",
    ]
    quit(process)
  })
}
