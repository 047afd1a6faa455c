import ./entry { Kind }

const acme = Choice.project("Acme")
const globex = Choice.project("Globex")

fn entry_at(start: Int, end: Int, choice: Choice?, kind: Kind = :appointment) -> Entry {
  Entry { span: Span { start, end }, kind, title: "", choice }
}

// A week of 100 minutes, of which she works from 10 to 50.
fn week_with(entries: List<Entry>, now: Minute = 100) -> Week {
  Week {
    span: Span { start: 0, end: 100 },
    midnights: [0],
    hours: [Span { start: 10, end: 50 }],
    entries,
    now,
  }
}

fn outline(week: Week, given: Answers = Answers.new()) -> List<(Int, Int, Status)> {
  week.cut(given)
    .filter(stretch => stretch.status is not :off)
    .map(stretch => (stretch.span.start, stretch.span.end, stretch.status))
}

test "entries are cut into gaps and overlaps" {
  expect outline(week_with([entry_at(25, 40, globex, :timer), entry_at(15, 30, acme)])) == [
    (10, 15, :open(:gap)),
    (15, 25, :claimed(acme)),
    (25, 30, :open(:overlap)),
    (30, 40, :claimed(globex)),
    (40, 50, :open(:gap)),
  ]
}

test "two entries for one project are counted once" {
  expect outline(week_with([entry_at(10, 50, acme), entry_at(10, 50, acme, :running_timer)]))
    == [(10, 50, :claimed(acme))]
}

test "an entry with no project is asked about, alone or beside another" {
  expect outline(week_with([entry_at(10, 50, none), entry_at(30, 50, each(none, some(acme)))]))
    == [(10, 30, :open(:no_project)), (30, 50, :open(:overlap))]
}

test "a running timer or a tentative appointment isn't charged by itself" {
  expect outline(week_with([
    entry_at(10, 30, acme, :running_timer),
    entry_at(30, 50, acme, :tentative),
  ])) == [(10, 30, :open(:timer_left_on)), (30, 50, :open(:tentative))]
}

test "a timer that ran through the night is asked about, but a break isn't" {
  expect outline(week_with([entry_at(10, 500, acme, :timer), entry_at(-5, 5, :on_break)]))
    == [(0, 5, :claimed(:on_break)), (10, 50, :claimed(acme)), (50, 100, :open(:after_hours))]
}

test "what's still to come is neither charged nor asked" {
  expect outline(week_with([entry_at(10, 40, acme)], now: 30))
    == [(10, 30, :claimed(acme)), (30, 40, :to_come), (40, 50, :to_come)]
}

test "no stretch runs past midnight" {
  expect outline(Week { ..week_with([]), midnights: [0, 20] })
    == [(10, 20, :open(:gap)), (20, 50, :open(:gap))]
}

test "an answer stands until a claim turns up that she didn't see" {
  var given = Answers.new()
  given.record(Answer { span: Span { start: 10, end: 50 }, choice: :on_break, seen: [acme] })
  expect outline(week_with([entry_at(10, 20, acme), entry_at(20, 30, globex)]), given)
    == [(10, 20, :answered(:on_break)), (20, 30, :open(:changed)), (30, 50, :answered(:on_break))]
}

test "a claim that she didn't see is a question at once, even for time to come" {
  var given = Answers.new()
  given.record(Answer { span: Span { start: 10, end: 50 }, choice: acme })
  expect outline(week_with([entry_at(20, 40, globex)], now: 30), given) == [
    (10, 20, :answered(acme)),
    (20, 30, :open(:changed)),
    (30, 40, :open(:changed)),
    (40, 50, :answered(acme)),
  ]
}
