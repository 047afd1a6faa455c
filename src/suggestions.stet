// Guesses where a stretch went. A suggestion is only ever shown, and takes a key to be applied.
import unicode
import zone { Zone }
import ./entry { Choice, Entry }
import ./local_time
import ./span { Span }
import ./timeline { Stretch, Week }

pub type Reason =
  | claims_it(entry.Kind)
  | after_hours
  | same_title
  | habit(weeks: Size)
  | both_sides
  | before
  | after
  | known

pub data Suggestion { choice: Choice, reason: Reason }

// A settled stretch. Its slot counts minutes on the clock from Monday's midnight, so that weeks
// line up across a change of the clocks.
data Settled { slot: Span, choice: Choice }

// What earlier weeks were spent on, the oldest first.
pub type History { weeks: List<List<Settled>> = [], by_title: Map<Text, Choice> = Map() }

pub fn History.new() -> History { History {} }

pub fn History.add(edit self, week: Week, stretches: [Stretch], place: Zone) {
  @weeks.push(stretches.filter_map(stretch => {
    stretch.status.choice()
      .map(choice => Settled { slot: slot_of(week, stretch.span, place), choice })
  }))

  for title, choice in answers_by_title(week, stretches) { @by_title[title] = choice }
}

fn slot_of(week: Week, span: Span, place: Zone) -> Span {
  start = week.day_of(span.start) * 1440 + local_time.clock_time(place, span.start)
  Span { start, end: start + span.length() }
}

// Returns her latest answer for each title that names no project.
fn answers_by_title(week: Week, stretches: [Stretch]) -> Map<Text, Choice> {
  var by_title = Map<Text, Choice>()
  for stretch in stretches {
    :answered(choice) = stretch.status else continue
    for title in unmatched_titles(week.entries_at(stretch.span.start)) { by_title[title] = choice }
  }

  by_title
}

fn unmatched_titles(entries: [Entry]) -> List<Text> {
  entries
    .filter(found => found.choice is none and not found.title.is_blank())
    .map(found => unicode.name_key(found.title))
}

// Returns suggestions for a stretch, or for a part of one, the likeliest first. They end with the
// rest of the `known` projects.
pub fn suggest(
  week: Week,
  stretches: [Stretch],
  span: Span,
  history: History,
  known: [Choice],
  place: Zone,
) -> List<Suggestion> {
  present = week.entries_at(span.start)
  habits = history.habits(slot_of(week, span, place))
  all = forgotten_timer(present, week.is_working(span.start))
    + claims(present)
    + same_titles(present, week, stretches, history)
    + habits.filter(habit => habit.reason != :habit(1))
    + neighbors(week, stretches, span)
    + habits
    + known.map(choice => Suggestion { choice, reason: :known })

  var offered = Set<Choice>(), distinct = List<Suggestion>()
  for suggestion in all {
    if offered.add(suggestion.choice) { distinct.push(suggestion) }
  }

  distinct
}

// A timer that runs on into the evening was more likely forgotten than worked through.
fn forgotten_timer(present: [Entry], is_working: Bool) -> List<Suggestion> {
  if is_working or present.is_empty() or present.any(found => not found.is_left_on()) { return [] }
  [Suggestion { choice: :on_break, reason: :after_hours }]
}

// A short meeting inside a long timer is likelier to be right than the timer is.
fn claims(present: [Entry]) -> List<Suggestion> {
  present
    .sorted_by(found => (not found.is_certain(), found.span.length()))
    .filter_map(found => found.choice.map(choice => Suggestion {
      choice,
      reason: :claims_it(found.kind),
    }))
}

fn same_titles(
  present: [Entry],
  week: Week,
  stretches: [Stretch],
  history: History,
) -> List<Suggestion> {
  titles = unmatched_titles(present)
  if titles.is_empty() { return [] }
  this_week = answers_by_title(week, stretches)
  titles.filter_map(title => {
    choice = this_week.get(title) else try history.by_title.get(title)
    Suggestion { choice, reason: :same_title }
  })
}

// Each earlier week votes for what took up most of the slot. A tie goes to the more recent.
fn History.habits(self, slot: Span) -> List<Suggestion> {
  var votes = Map<Choice, Size>()
  for week in reverse @weeks {
    var minutes = Map<Choice, Int>()
    for settled in week {
      shared = Span.between(max(slot.start, settled.slot.start), min(slot.end, settled.slot.end))
        else continue
      minutes.get_or_insert(settled.choice, 0) += shared.length()
    }

    if minutes.entry_list().max_by(total => total.value) is some(most) {
      votes.get_or_insert(most.key, 0) += 1
    }
  }

  votes.entry_list()
    .sorted_by(vote => -vote.value)
    .map(vote => Suggestion { choice: vote.key, reason: :habit(vote.value) })
}

// Suggests the nearest project on each side, on the same day.
fn neighbors(week: Week, stretches: [Stretch], span: Span) -> List<Suggestion> {
  day = week.day_of(span.start)
  earlier = stretches[..stretches.partition_point(other => other.span.end <= span.start)]
  later = stretches[stretches.partition_point(other => other.span.start < span.end)..]
  before = earlier.last_where(other => is_project_on(day, week, other))?.status.choice()
  after = later.first_where(other => is_project_on(day, week, other))?.status.choice()
  if before is some(choice) and before == after {
    return [Suggestion { choice, reason: :both_sides }]
  }

  var found = List<Suggestion>()
  if before is some(choice) { found.push(Suggestion { choice, reason: :before }) }
  if after is some(choice) { found.push(Suggestion { choice, reason: :after }) }
  found
}

fn is_project_on(day: Size, week: Week, stretch: Stretch) -> Bool {
  stretch.status.choice() is some(:project(_)) and week.day_of(stretch.span.start) == day
}
