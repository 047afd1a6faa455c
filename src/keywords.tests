// Which projects a title mentions.
import system { FakeDisk }
import ./testing/folders { claimed_in, load_folder, load_morning, morning_settings }
import ./testing/ics { call, file_of }

with Fs, Disk, FileInfo, FileControl = FakeDisk.new()

// An hour's appointment for each title, one after another from 09:00 on Monday.
fn titled(titles: [Text]) -> List<Text> {
  List.filled_by(titles.size, at => {
    file_of([call(7, 9 + at, "UID:{at}")]).replace("Acme-call", titles[at])
  })
}

test "an emoji is a keyword for just that emoji" {
  settings = """
    \{"projects": [\{"name": "Acme", "keywords": ["⚙\u{fe0f}"]},
    \{"name": "Globex", "keywords": ["🚀"]}], "breaks": ["lunch", "☕\u{fe0f}"]}
    """
  unrelated = each("✈\u{fe0f} Flight to Rome", "☎\u{fe0f} Call with Sam")
  expect claimed_in(load_folder(titled([unrelated, "⚙Standup", "🚀 Launch"]), settings: settings))
    == ["Mon 09:00-10:00 ? No project", "Mon 10:00-11:00 Acme", "Mon 11:00-12:00 Globex"]
}

test "an emoji or an invisible character doesn't hide the word after it" {
  settings = `{"projects": [{"name": "Acme"}, {"name": "Globex"}], "breaks": ["lunch"]}`
  title = each("🍽\u{fe0f}Lunch at Acme", "\u{200e}Lunch at Acme", "⚙\u{fe0f}Globex call with Acme")
  expect claimed_in(load_folder(titled([title]), settings: settings))
    == ["Mon 09:00-10:00 ? Claimed twice"]
}

test "an emoji is found among the categories" {
  settings = morning_settings.replace(`"Globex"`, `"Globex", "keywords": ["🚀"]`)
  file = file_of([call(7, 9, "SUMMARY:Planning CATEGORIES:Work,🚀")])
  expect claimed_in(load_morning([file], settings: settings)) == ["Mon 09:00-10:00 Globex"]
}
