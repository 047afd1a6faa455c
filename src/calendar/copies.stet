// Turns the events of her calendar files into entries.
import ../entry { Entry }
import ../preferences { Preferences }
import ../span { Span }
import ./events { Event, Replaced }
import ./schedule { Problem }

// One odd event in years of appointments mustn't stop the sheet, so it's left out and reported.
pub data Skipped { title: Text, problem: Problem }

pub data Calendar { entries: List<Entry> = [], skipped: List<Skipped> = [] }

// Returns the entries that reach into `window`.
pub fn combine(files: [List<Event>], settings: Preferences, window: Span) -> Calendar {
  var calendar = Calendar {}
  for file in files {
    var replaced = Map<Text, List<Replaced>>()
    for event in file {
      if event.replaces is some(one) { replaced.get_or_insert(event.uid, []).push(one) }
    }

    for event in file {
      kind = event.kind else continue
      gone = if event.replaces is none { replaced.get(event.uid) else [] } else { [] }
      spans = event.spans(window, gone) catch problem {
        calendar.skipped.push(Skipped { title: event.title, problem })
        continue
      }

      if spans.is_empty() { continue }
      for choice in event.choices(settings) {
        for span in spans {
          calendar.entries.push(Entry { span, kind, title: event.title, choice })
        }
      }
    }
  }

  // An appointment that's in two calendars is still one appointment.
  Calendar { ..calendar, entries: Set.of(calendar.entries).keys() }
}
