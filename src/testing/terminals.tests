// Runs the program on a simulated machine's terminal, types into it and reads its screen.
import tasks
import extra/tui
import server/scenarios { HostProcess, becomes_true, run_command, start_command }

// The week of the folder that `machines.with_folder` writes.
pub const this_week = "work --week 2020-12-09"

pub fn screen(process: HostProcess) -> Text {
  var pane = tui.Pane.new(80, 24, 0)
  _ = pane.push(process.terminal_output().bytes)
  pane.frame(0).text()
}

// Types the keys, and waits for the screen to show the text.
pub fn press(process: HostProcess, keys: Str, expected: Str) {
  process.type_text(keys)
  _ = becomes_true(5s, () => screen(process).contains(expected))
  expect screen(process).contains(expected)
}

pub fn open(expected: Str, arguments: Str = this_week) -> HostProcess {
  process = start_command(arguments, has_terminal: true)
  press(process, "", expected)
  process
}

pub fn quit(process: HostProcess) {
  process.type_text("q")
  expect process.wait_for_exit(5s) == 0
}

pub fn refusal(arguments: Str = this_week) -> Text {
  result = run_command(arguments)
  expect result.exit_code == 1 and result.stdout.is_empty()
  result.stderr
}

// Returns just what's drawn in reply to the keys, which is quicker to search than the screen.
pub fn drawn_after(process: HostProcess, keys: Str) -> Text {
  before = process.terminal_output().size
  process.type_text(keys)
  _ = tasks.sleep(200ms)
  process.terminal_output()[before..]
}

// Selects a stretch, which is given as it's listed, or by just its times.
pub fn go_to(process: HostProcess, row: Str) {
  title = "{row.first_bytes("Mon 09:00-17:00".size)} ("
  var drawn = drawn_after(process, "\x1b[H")
  for _ in 0..60 {
    if drawn.contains(title) { break }
    drawn = drawn_after(process, "\x1b[B")
  }

  shown = screen(process)
  expect shown.contains("╭ {title}") and shown.contains("│{row}")
}

pub fn end_timer(process: HostProcess, stretch: Str, time: Str, expected: Str) {
  go_to(process, stretch)
  press(process, "e{time}\r", expected)
}
