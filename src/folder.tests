// Which of her files are read, and what the saved ones are called.
import system { FakeDisk }
import ./app { App }
import ./testing/folders { claimed, load_folder }
import ./testing/ics { call, new_file, old_file }
import ./testing/places { this_monday }

with Fs, Disk, FileInfo, FileControl = FakeDisk.new()

test "her answer stands when a newer export moves the call" {
  old = old_file([call(7, 10)])
  var app = App.new(load_folder([old]))
  app.select(1)
  app.choose(:project("Globex"))
  io.make_folders("work/answers")
  save_answers("work", this_monday, app.answers)
  expect claimed([old, new_file([call(7, 14)])])
    == ["Mon 10:00-11:00 ✓ Globex", "Mon 14:00-15:00 Acme"]
}
