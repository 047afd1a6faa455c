// Ending a timer with e.
import server/scenarios { read_file, write_file }
import ../testing/machines {
  after_morning, all_open, ends_path, friday_week, in_ordinary_week, on_friday, ordinary_timers,
}
import ../testing/terminals { end_timer, go_to, open, press, quit, screen }

test "a forgotten timer is ended, and stays ended" with scenarios {
  in_ordinary_week(process => {
    end_timer(process, "Tue 19:00-24:00", "01:16", "more than 12 hours after its start")
    expect screen(process).contains("│ Globex  ")
      and screen(process).contains("Started on Tue 8 December at 13:15")
    press(process, "\x15half four\r", "Type a time such as 16:30 or 9:05.")
    expect screen(process).contains(all_open) and read_file(ends_path) is none
    press(process, "\x1516:30\r", "27 questions (25:36)")
    expect screen(process).contains("╭ Wed 09:00-09:05 (")
    quit(process)

    again = open("27 questions (25:36)", friday_week)
    go_to(again, "Tue 16:30-17:00 ? Unclaimed")
    go_to(again, "Wed 09:00-09:05 ? Unclaimed")
    go_to(again, "Tue 18:00-19:00 ? No project")
    go_to(again, "Tue 13:15-16:30   Globex")
    expect screen(again).contains("You ended 13:15-16:30 Globex")
    quit(again)
    expect read_file("work/timers.csv") == ordinary_timers
  })
}

test "an end may be after her hours, but not past a running timer's midnight" with scenarios {
  in_ordinary_week(process => {
    end_timer(process, "Tue 19:00-24:00", "17:30", "You ended the timer at Tue 17:30.")
    go_to(process, "Tue 17:00-17:30 ? After hours")
    end_timer(process, "Fri 13:20-17:00", "00:01", "later than this timer reaches")
    press(process, "\x7f0\r", "You ended the timer at Sat 00:00.")
    go_to(process, "Fri 19:00-24:00 ? After hours")
    quit(process)
  })
}

test "an end that's taken back is a new claim on what she answered since" with scenarios {
  in_ordinary_week(process => {
    end_timer(process, "Tue 19:00-24:00", "16:30", "27 questions")
    go_to(process, "Tue 16:30-17:00")
    press(process, "pAcme\r", "26 questions")
    end_timer(process, "Tue 13:15-16:30", "", "31 questions (43:51)")
    go_to(process, "Tue 16:30-17:00 ? New claim")
    press(process, "u", "Tue 16:30-17:00 ✓ Acme")
    quit(process)
    quit(open("26 questions (25:06)", friday_week))
  })
}

test "her end outlasts a forgotten one in the file, but not one within 12 hours" with scenarios {
  on_friday(72h, () => {
    (last_week, running) = ("work --week 2026-12-04", "project,start,end\nAcme,2026-12-04 15:00,")
    write_file("work/timers.csv", running)
    process = open("Timer left on", last_week)
    end_timer(process, "Fri 15:00-17:00", "17:00", "Fri 15:00-17:00   Acme")
    quit(process)

    write_file("work/timers.csv", "{running}2026-12-08 09:05")
    quit(open("Fri 15:00-17:00   Acme", last_week))
    later = open("5 questions (40:00)", friday_week)
    expect screen(later).count("09:00-17:00 ? Unclaimed") == 5
    quit(later)

    write_file("work/timers.csv", "{running}2026-12-04 16:00")
    quit(open("Fri 16:00-17:00 ? Unclaimed", last_week))
  })
}

test "a timer that she ended is listed first, when another turns up inside it" with scenarios {
  after_morning(() => {
    running = "project,start,end\nAcme,2026-12-07 09:00,\n"
    write_file("work/timers.csv", running)
    first = open("Timer left on", friday_week)
    press(first, "e11:00\r", "You ended the timer at Mon 11:00.")
    quit(first)

    write_file("work/timers.csv", "{running}Globex,2026-12-07 10:00,2026-12-07 10:30\n")
    again = open("Mon 10:00-10:30 ? Claimed twice", friday_week)
    shown = screen(again)
    expect shown.contains("Mon 09:00-10:00   Acme") and shown.contains("Mon 10:30-11:00   Acme")
    expect shown.cut_text("You ended 09:00-11:00 Acme") is (_, some(below))
      and below.contains("Timer 10:00-10:30 Globex")
    quit(again)
  })
}
