import system { FakeDisk }
import time { Date }
import ./agenda { Agenda }
import ./answers { Answer, Answers }
import ./local_time { minute_at }
import ./preferences { Preferences }
import ./testing/folders { load_folder }
import ./testing/ics { call, new_file, old_file }
import ./testing/places { berlin, monday_in }

with Fs, Disk, FileInfo, FileControl = FakeDisk.new()

const acme = Choice.project("Acme")
const globex = Choice.project("Globex")
const initech = Choice.project("Initech")

// The clocks went back on the 25th, between the first two of these Mondays and the last.
fn october(day: Int) -> Date { Date { year: 2026, month: 10, day } }

fn hours(day: Int, from: Int, to: Int) -> Span {
  Span {
    start: local_time.minute_at(berlin(), october(day), from * 60),
    end: local_time.minute_at(berlin(), october(day), to * 60),
  }
}

fn meeting(span: Span, choice: Choice?, title: Str = "") -> Entry {
  Entry { span, kind: :appointment, title, choice }
}

// The week from this Monday, with the default hours. It's now the 31st.
fn week_from(monday: Int, entries: [Entry]) -> Week {
  now = hours(31, 0, 1).start
  Agenda.new(Preferences {}.hours, berlin(), october(monday), entries, now).with_timers([])
}

// Returns the suggestions for noon on Tuesday the 27th.
fn at_noon(entries: [Entry], given: [Answer] = [], known: [Choice] = []) -> List<(Choice, Reason)> {
  var said = Answers.new(), history = History.new()
  for answer in given { said.record(answer) }
  for monday in [12, 19] {
    earlier = week_from(monday, entries)
    history.add(earlier, earlier.cut(said), berlin())
  }

  week = week_from(26, entries)
  stretches = week.cut(said)
  noon = stretches.first_where(stretch => stretch.span.has(hours(27, 12, 13).start))
    else panic("it's in the week")
  suggest(week, stretches, noon.span, history, known, berlin())
    .map(found => (found.choice, found.reason))
}

test "a gap is offered its neighbors, and then the other projects" {
  morning = meeting(hours(27, 9, 12), acme)
  expect at_noon([morning, meeting(hours(27, 13, 14), globex)], known: [initech, acme])
    == [(acme, :before), (globex, :after), (initech, :known)]
  expect at_noon([morning, meeting(hours(27, 13, 14), acme)]) == [(acme, :both_sides)]
}

test "another day's work is no neighbor" {
  expect at_noon([meeting(hours(26, 16, 17), acme), meeting(hours(28, 9, 10), acme)]).is_empty()
}

test "an overlap is offered what claims it, the shorter first" {
  expect at_noon([meeting(hours(27, 9, 17), acme), meeting(hours(27, 12, 13), globex)])
    == [(globex, :claims_it(:appointment)), (acme, :claims_it(:appointment))]
}

test "a habit of two weeks comes before the neighbors, and of one week after them" {
  today = [meeting(hours(27, 9, 12), acme), meeting(hours(27, 13, 17), acme)]
  lunches = [13, 20].map(day => Answer { span: hours(day, 12, 13), choice: :on_break })
  expect at_noon(today, lunches) == [(:on_break, :habit(2)), (acme, :both_sides)]
  expect at_noon(today + [meeting(hours(20, 12, 13), globex), meeting(hours(21, 12, 13), initech)])
    == [(acme, :both_sides), (globex, :habit(1))]
}

test "a title is offered what she last answered for it" {
  syncs = [14, 26, 27].map(day => meeting(hours(day, 12, 13), none, "Sync"))
  earlier = Answer { span: hours(14, 12, 13), choice: acme }
  expect at_noon(syncs, [earlier]) == [(acme, :same_title)]
  expect at_noon(syncs, [earlier, Answer { span: hours(26, 12, 13), choice: globex }])
    == [(globex, :same_title)]
}

// Returns the reason for each suggestion at this hour of next Monday.
fn reasons_next_week(files: [Text], hour: Int) -> List<Reason> {
  inputs = load_folder(files, monday: monday_in(1))
  start = minute_at(inputs.place, inputs.monday, hour * 60)
  stretch = Stretch { span: Span { start, end: start + 60 }, status: :open(:gap) }
  suggest(
    inputs.week(inputs.ends),
    [stretch],
    stretch.span,
    inputs.lay_out(inputs.ends).history,
    [],
    inputs.place,
  ).map(suggestion => suggestion.reason)
}

test "suggestions draw only on the meetings that took place" {
  free = call(7, 12, "UID:free X-MICROSOFT-CDO-BUSYSTATUS:FREE")
  files = [old_file([call(7, 10)]), new_file([call(7, 14), free])]
  expect reasons_next_week(files, each(10, 12)).is_empty()
  expect reasons_next_week(files, 14) == [:habit(1)]
}
