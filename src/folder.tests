// Which of her files are read, and what the saved ones are called.
import system { FakeDisk }
import ./app { App }
import ./testing/folders { claimed, claimed_in, load_folder, load_morning, morning_settings }
import ./testing/ics { call, file_of, new_file, old_file }
import ./testing/places { berlin, monday_in, this_monday }
import ./wording

with Fs, Disk, FileInfo, FileControl = FakeDisk.new()

test "her answer stands when a newer export moves the call" {
  old = old_file([call(7, 10)])
  var app = App.new(load_folder([old]))
  app.select(1)
  app.choose(:project("Globex"))
  io.make_folders("work/answers")
  save_answers("work", this_monday, app.answers)
  expect claimed([old, new_file([call(7, 14)])])
    == ["Mon 10:00-11:00 ✓ Globex", "Mon 14:00-15:00 Acme"]
}

test "a calendar file whose name begins with a dot isn't read" {
  Fs.write_file("work/work.ics", file_of([call(7, 9)]))
  Fs.write_file("work/._work.ics", "not a calendar")
  Fs.write_file("work/settings.json", morning_settings)
  inputs = load("work", this_monday, berlin(), [], minute_at(berlin(), monday_in(1), 0))
  expect claimed_in(inputs) == ["Mon 09:00-10:00 Acme"]
}

test "suggestions draw on the last eight weeks, and no more" {
  (day, first, reason) =
    each(("2026-10-12", "Globex", "as in 1 earlier week"), ("2026-10-05", "Acme", ""))
  offers = App.new(load_morning(timers: ["Globex,{day} 09:00,{day} 12:00"])).suggestions()
  expect offers[0].choice.label() == first
  expect offers.map(offer => wording.reason_text(offer.reason)) == [reason, ""]
}
