// Her answers and her ends outlast a kill, a power cut, a full disk and a second run.
import server/scenarios { read_file, set_disk_fault, write_file }
import ../testing/machines {
  all_open, ends_path, friday_week, in_ordinary_week, timers, with_folder,
}
import ../testing/terminals { drawn_after, open, press, quit, refusal, screen }

const answers_path = "work/answers/2020-W50.json"

test "an answer that's on the screen survives a kill or a power cut" with scenarios {
  with_folder(() => {
    process = open("2 questions")
    press(process, "2", "1 question ")
    if each(true, false) { process.signal(:kill) } else { scenarios.power_loss() }
    _ = process.wait_for_exit(5s)
    quit(open("Mon 10:00-10:40 ✓ Acme"))
  })
}

test "an undo is saved too" with scenarios {
  with_folder(() => {
    process = open("2 questions")
    press(process, "2", "1 question ")
    press(process, "u", "2 questions")
    quit(process)
    quit(open("2 questions"))
  })
}

test "a timer that's added after an answer raises the question again" with scenarios {
  with_folder(() => {
    process = open("2 questions")
    press(process, "2b", "No questions left")
    quit(process)
    write_file("work/timers.csv", "{timers}Initech,2020-12-07 11:30,2020-12-07 12:00\n")
    again = open("Mon 11:30-12:00 ? New claim")
    press(again, "b", "No questions left")
    quit(again)
    quit(open("No questions left"))
  })
}

test "last week's answers are this week's suggestions" with scenarios {
  with_folder(() => {
    process = open("2 questions")
    press(process, "bb", "No questions left")
    quit(process)
    write_file("work/timers.csv", "{timers}Acme,2020-12-14 09:00,2020-12-14 11:00\n")
    quit(open("2 Break  as in 1 earlier week", "work --week 2020-12-14"))
  })
}

test "a second run can't save over the first one's answers" with scenarios {
  with_folder(() => {
    first = open("2 questions")
    second = open("already open in another terminal")
    second.type_text("b")
    press(first, "2", "1 question ")
    expect second.wait_for_exit(5s) == 1
    quit(first)
    quit(open("Mon 10:00-10:40 ✓ Acme"))
  })
}

test "a save that fails is shown, and tried again" with scenarios {
  with_folder(() => {
    process = open("2 questions")
    set_disk_fault(:full)
    press(process, "2", "Not saved")
    set_disk_fault(:ok)
    press(process, "", "is now Acme")
    expect read_file(answers_path) is some(saved) and saved.contains("Acme")
    quit(process)
  })
}

test "answers that can't be saved by the end are printed" with scenarios {
  with_folder(() => {
    process = open("2 questions")
    set_disk_fault(:full)
    process.type_text("2q")
    expect process.wait_for_exit(5s) == 1
    expect process.terminal_output().contains(`"to": "2020-12-07T10:40:00Z"`)
    set_disk_fault(:ok)
  })
}

test "a damaged file of answers is left alone" with scenarios {
  with_folder(() => {
    write_file(answers_path, "shopping list")
    expect refusal().starts_with("daywent: can't read answers/2020-W50.json: ")
    expect read_file(answers_path) == "shopping list"
  })
}

test "a damaged file of timers' ends is left alone" with scenarios {
  with_folder(() => {
    write_file(ends_path, "shopping list")
    expect refusal().starts_with("daywent: can't read answers/timer-ends.json: ")
    expect read_file(ends_path) == "shopping list"
  })
}

test "an end that's on the screen survives a kill or a power cut" with scenarios {
  in_ordinary_week(process => {
    press(process, "\x1b[De17:00\r", "You ended the timer at Fri 17:00.")
    if each(true, false) { process.signal(:kill) } else { scenarios.power_loss() }
    _ = process.wait_for_exit(5s)
    quit(open("27 questions (34:11)", friday_week))
  })
}

test "an end that can't be saved is tried again, or else printed" with scenarios {
  in_ordinary_week(process => {
    set_disk_fault(:full)
    press(process, "\x1b[De17:00\r", "Not saved")
    if each(true, false) {
      set_disk_fault(:ok)
      press(process, "", "You ended the timer")
      quit(process)
      quit(open("27 questions (34:11)", friday_week))
    } else {
      process.type_text("q")
      expect process.wait_for_exit(5s) == 1
      expect process.terminal_output().contains(`"end": "2026-12-11T16:00:00Z"`)
      set_disk_fault(:ok)
      quit(open(all_open, friday_week))
    }
  })
}

test "an end and a list are each saved whole or not at all, wherever the disk fails"
    with scenarios {
  in_ordinary_week(process => {
    set_disk_fault(:error_after(each(0..14)), optional: true, checks_next_run: false)
    _ = drawn_after(process, "\x1b[De17:00\rrThu\rb")
    scenarios.power_loss()
    _ = process.wait_for_exit(5s)
    set_disk_fault(:ok)

    again = open("questions", friday_week)
    whole = [all_open, "27 questions (34:11)", "26 questions (36:36)", "23 questions (26:56)"]
    expect whole.any(count => screen(again).contains(count))
    quit(again)
  })
}

test "an end and a list that both wait for the disk are both saved" with scenarios {
  in_ordinary_week(process => {
    set_disk_fault(:full)
    press(process, "\x1b[De17:00\rrThu\rb", "23 questions")
    set_disk_fault(:ok)
    press(process, "", "Answered 4 stretches")
    process.signal(:kill)
    _ = process.wait_for_exit(5s)
    quit(open("23 questions (26:56)", friday_week))
  })
}
