import ./testing/places { berlin }

// Reads timers in Berlin, at 15:00 on Friday 11 December 2026.
fn read_file(text: Str) -> List<Text> {
  (now, _) = readings("2026-12-11 15:00", berlin()) else panic("that's a time")
  var known = Names.new(Preferences {})
  parse(text, Preferences {}, berlin(), now, edit known)
    .flat_map(timer => timer.entries())
    .map(timer => {
      start = berlin().format("%a %H:%M", local_time.moment_of(timer.span.start))
      project = if timer.choice is some(choice) { choice.label() } else { "?" }
      "{timer.kind.label} {project} {start} +{timer.span.length()} {timer.title}".trim()
    })
}

fn read_lines(lines: [Str]) -> List<Text> { read_file("project,start,end\n{lines.join("\n")}") }

test "times are local unless they have an offset, and seconds are dropped" {
  expect read_lines([
    "Acme,2026-12-07 09:00,2026-12-07 10:30",
    "acme, 2026-12-07T10:00:59Z ,2026-12-07T11:10:01+01:00",
    ",2026-12-07 12:00,2026-12-07 12:05",
    "Acme,2026-12-07 13:00:10,2026-12-07 13:00:50",
  ]) == ["Timer Acme Mon 09:00 +90", "Timer Acme Mon 11:00 +10", "Timer ? Mon 12:00 +5"]
}

test "a spreadsheet's file is read too" {
  expect read_file(
    "\u{feff}Note;End;Start;Project\r\nAudit;2026-12-07 10:00;2026-12-07 09:00;Acme\r\n"
  ) == ["Timer Acme Mon 09:00 +60 Audit"]
  expect read_file(each("", "project,start,end\n")).is_empty()
}

test "a running timer reaches to the next timer, to midnight or to now" {
  expect read_lines([
    "Globex,2026-12-07 11:00,",
    "Acme,2026-12-07 09:00,",
    "Acme,2026-12-11 14:00,",
    "Acme,2026-12-11 16:00,",
  ])
    == [
      "Running Globex Mon 11:00 +780",
      "Running Acme Mon 09:00 +120",
      "Running Acme Fri 14:00 +60",
    ]
}

test "a timer can run through the hour that the clocks repeat" {
  expect read_lines(["Acme,2026-10-25 02:50,2026-10-25 02:10"]) == ["Timer Acme Sun 02:50 +20"]
}

test "a mistake is reported with its line" {
  expect read_file("project,begin,end\n") fails BadTimer { line: 1, problem: :no_column }
  expect read_lines([
    "Acme,2026-12-07 09:00,",
    each("A,2026-12-07,", "A,,", "A,2026-12-07 09:00,noon"),
  ]) fails BadTimer { line: 3, problem: :bad_time }
  expect read_lines(["Acme,2026-12-07 09:00,2026-12-07 08:59"]) fails BadTimer {
    line: 2,
    problem: :backward,
  }
}
