import system { FakeDisk }
import ./app { App }
import ./keywords { Keywords }
import ./names { Names }
import ./preferences { Preferences }
import ./testing/folders { claimed_in, load_folder, save_ends }
import ./testing/places { berlin, monday_in }

with Fs, Disk, FileInfo, FileControl = FakeDisk.new()

fn minute(text: Str) -> Minute {
  local_time.minute_of(local_time.resolve(berlin(), LocalTime.read(text) else panic("it's a time")))
}

// It's 15:00 on Friday 11 December 2026.
fn read_lines(lines: [Str]) -> List<Timer> {
  var known = Names.new(Preferences {})
  text = "project,start,end,note\n{lines.join("\n")}"
  timers.parse(
    text,
    Keywords.new(Preferences {}),
    berlin(),
    minute("2026-12-11T15:00:00"),
    edit known,
  )
}

// Returns how many minutes the first timer lasts if she types this.
fn length_after(typed: Str, lines: [Str]) -> Int {
  timer = read_lines(lines)[0]
  read_end(typed, timer, berlin()) - timer.start
}

test "a time is the first such time after the start, and within 12 hours" {
  forgotten: List<Str> = ["Globex,2026-12-08 13:15:40,2026-12-10 09:05,"]
  expect ["13:16", " 16:30 ", "24:00", "0:00", "1:15"].map(typed => length_after(typed, forgotten))
    == [1, 195, 645, 645, 720]
  expect length_after(each("01:16", "13:14", "13:15"), forgotten) fails Refusal.too_long
  expect length_after(each("half four", "16", "25:00"), forgotten) fails Refusal.not_a_time
}

test "a running timer can't be ended after the next timer, midnight or now" {
  (line, last, refused, minutes) = each(
    ("A,2026-12-07 09:00,,", "11:00", "11:01", 120),
    ("A,2026-12-07 13:20,,", "00:00", "00:01", 640),
    ("A,2026-12-11 14:00,,", "15:00", "15:01", 60),
  )

  lines: List<Str> = [line, "B,2026-12-07 11:00,2026-12-07 12:00,"]
  expect length_after(last, lines) == minutes
  expect length_after(refused, lines) fails Refusal.out_of_reach
}

test "the hours are those that really passed when the clocks changed" {
  autumn = "A,2026-10-24 22:00,2026-10-27 09:00,"
  expect length_after("02:30", [autumn]) == 270 and length_after("09:00", [autumn]) == 720
  expect length_after("09:01", [autumn]) fails Refusal.too_long
  expect length_after("02:10", ["A,2026-10-25 02:50,,"]) == 20

  spring = "A,2026-03-28 22:00,2026-03-31 09:00,"
  expect length_after("02:30", [spring]) == 270 and length_after("11:00", [spring]) == 720
  expect length_after("02:30", ["A,2026-03-29 03:10,,"]) fails Refusal.too_long
}

test "an end that couldn't be saved is refused" {
  expect length_after("0:30", ["A,0000-01-01 00:00,2026-12-08 10:00,"]) fails Refusal.too_old
  expect length_after("0:30", ["A,0001-01-01 00:00,2026-12-08 10:00,"]) == 30
}

test "her end applies while the file has that timer as running or forgotten" {
  var ends = Ends {}
  ends.set(read_lines(["Acme,2026-12-04 15:00,,"])[0], minute("2026-12-04T17:00:00"))
  (line, expected) = each(
    ("ACME,2026-12-04 15:00:30,,", "Timer 120"),
    ("Acme,2026-12-04 15:00,2026-12-05 03:01,", "Timer 120"),
    ("Acme,2026-12-04 15:00,2026-12-05 03:00,", "Timer 720"),
    ("Acme,2026-12-04 15:00,2026-12-04 16:00,", "Timer 60"),
    ("Acme,2026-12-04 15:01,,", "Running 539"),
    ("Globex,2026-12-04 15:00,,", "Running 540"),
  )

  found = ends.applied_to(read_lines([line]))[0].entries()[0]
  expect "{found.kind.label} {found.span.length()}" == expected
}

test "of several timers, she ends the last started, and then the first in the file" {
  all = read_lines([
    "Early,2026-12-07 08:00,2026-12-09 08:00,",
    "First,2026-12-07 09:00,2026-12-08 09:00,",
    "Second,2026-12-07 09:00,,",
    "Stopped,2026-12-07 12:00,2026-12-07 14:00,",
  ])

  var ends = Ends {}
  expect ends.timer_at(all, minute("2026-12-07T07:59:00")) is none
  expect ends.timer_at(all, minute("2026-12-07T{each("09", "13")}:00:00"))?.name == "First"

  ends.set(all[1], minute("2026-12-07T10:00:00"))
  expect ["09:59", "10:00", "12:00"].map(
    clock => ends.timer_at(all, minute("2026-12-07T{clock}:00"))?.name else ""
  ) == ["First", "Second", "Early"]

  ends.set(all[1], none)
  expect ends == Ends {}
}

test "her end counts in the timer's week, in later weeks and in their suggestions" {
  over_the_weekend: List<Text> = ["Acme,2026-12-04 15:00,2026-12-08 09:05"]
  timer = load_folder(timers: over_the_weekend).timers[0]
  var ends = Ends {}
  ends.set(timer, timer.start + 120)
  save_ends(ends)
  expect claimed_in(load_folder(timers: over_the_weekend, monday: monday_in(-1)))
    == ["Fri 15:00-17:00 Acme"]
  expect claimed_in(load_folder(timers: over_the_weekend)).is_empty()

  var app = App.new(load_folder(timers: over_the_weekend))
  app.select(4)
  expect app.suggestions()[0].reason == :habit(1)
}
