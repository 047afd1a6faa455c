import ./answers { Answer, Answers }
import ./entry { Choice, Entry }

const acme = Choice.project("Acme")

fn entry_at(
  start: Int,
  end: Int,
  title: Str,
  kind: entry.Kind = :appointment,
  choice: Choice? = none,
) -> Entry {
  Entry { span: Span { start, end }, kind, title, choice }
}

// A week of 100 minutes, of which 90 have passed. She works throughout.
fn week_with(entries: List<Entry>) -> Week {
  span = Span { start: 0, end: 100 }
  Week { span, midnights: [0], hours: [span], entries, now: 90 }
}

fn answered(start: Int, end: Int, choice: Choice) -> Answers {
  Answers.of([Answer { span: Span { start, end }, choice }]) else panic("there's only one")
}

// Returns the starts of the questions that are like the stretch with this minute.
fn alike_at(minute: Int, entries: List<Entry>, given: Answers = Answers.new()) -> List<Int> {
  week = week_with(entries)
  stretches = week.cut(given)
  chosen = stretches.first_where(stretch => stretch.span.has(minute)) else panic("it's in the week")
  alike(week, stretches, chosen).stretches.map(stretch => Int(stretch.span.start))
}

test "questions are alike if they have just the same titles, whatever timers run" {
  entries: List<Entry> = [
    entry_at(0, 5, "Gym"),
    entry_at(10, 15, " GYM", :tentative),
    entry_at(13, 25, "Sync", :timer, acme),
    entry_at(20, 40, "gym"),
    entry_at(25, 30, "Sync"),
    entry_at(30, 35, "Gym", :tentative),
    entry_at(35, 40, ""),
    entry_at(40, 45, "Gym", :timer),
    entry_at(50, 55, "Gym class"),
    entry_at(60, 65, "Sync"),
    entry_at(60, 65, "Gym"),
    entry_at(70, 75, "Gym", choice: acme),
    entry_at(85, 95, "Gym"),
  ]

  expect alike_at(each(0, 20), entries) == [0, 10, 13, 20, 30, 85]
  expect alike_at(60, entries) == [25, 60] and alike_at(35, entries) == [35]
  expect alike_at(each(15, 70, 90), entries) fails Refusal.not_a_question
  expect alike_at(each(5, 40), entries) fails Refusal.no_title
  expect alike_at(0, [entry_at(0, 5, " ")]) fails Refusal.no_title
}

test "a new claim finds the questions like it, and isn't listed itself" {
  first = entry_at(0, 5, "Call", :tentative, acme)
  given = answered(0, 5, :on_break)
  expect alike_at(each(0, 10), [first, entry_at(10, 15, "Call")], given) == [10]
  expect alike_at(0, [first], given) fails Refusal.none_alike
}
