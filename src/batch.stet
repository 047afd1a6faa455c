// Picks the stretches that she can settle with one answer.
import time { Date }
import unicode
import zone { Zone }
import ./answers { Answers }
import ./entry { Choice }
import ./local_time { day_names, minute_at }
import ./preferences { Shift }
import ./span { Span }
import ./timeline { Stretch, Week, has_same_entries }

const max_gap_minutes = 10

pub table Kind | title: Str {
  alike        | "All alike"
  range        | "A range"
  gaps         | "Small gaps"
}

pub data Batch { kind: Kind, stretches: List<Stretch> } where stretches.size > 0

// Whether the stretches are in order, each has one set of entries, and none has a minute that she
// has answered for.
pub spec fn can_be_listed(stretches: [Stretch], week: Week, given: Answers) -> Bool {
  (every i in 0..stretches.size {
    every j in 0..i { stretches[j].span.end <= stretches[i].span.start }
  })
    and every stretch in stretches {
      has_same_entries(week, stretch.span.start, stretch.span.end)
        and every answer in given.list { not answer.span.overlaps(stretch.span) }
    }
}

// Returns the week's stretches that she hasn't answered for, which are all that a list draws on.
fn unanswered(week: Week, given: Answers) -> List<Stretch> {
  claim can_be_listed(result, week, given)

  stretches = week.cut(given)
  prove every stretch in stretches {
    every answer in given.list {
      // If they overlap, they share the later of their starts.
      shared = max(answer.span.start, stretch.span.start)
      if answer.span.overlaps(stretch.span) {
        stretch.status == week.status_at(given, shared) and stretch.status.has_answer()
      }
    }
  }

  stretches.filter(stretch => not stretch.status.has_answer())
}

pub table Refusal | message: Str {
  not_a_question  | "This isn't a question, so there are none like it."
  no_title        | "This question has no appointment with a title."
  none_alike      | "You've already answered for all that are like this."
  not_a_day       | "Type a day such as Thu, or a range such as Sat 10:00-12:00."
  bad_times       | "The times have to be in order, in one day, as in 10:00-12:00."
  skipped_times   | "The clocks skip that time."
  no_hours        | "You have no hours on that day, so add times to it."
  none_in_range   | "That's all breaks, or time that you've answered for."
  no_gaps         | "No gap of 10 minutes or less touches a project."
}

// Lists the questions whose appointments have just the titles that the chosen one's have.
pub fn alike(week: Week, given: Answers, chosen: Stretch) -> Batch {
  claim if succeeds { can_be_listed(result.stretches, week, given) }

  if chosen.status is not :open(_) { fail Refusal.not_a_question }
  titles = titles_on(week, chosen.span)
  if titles.all(title => title.is_empty()) { fail Refusal.no_title }

  listed = unanswered(week, given).filter(stretch => {
    stretch.status is :open(_) and titles_on(week, stretch.span) == titles
  })

  if listed.is_empty() { fail Refusal.none_alike }
  Batch { kind: :alike, stretches: listed }
}

fn titles_on(week: Week, span: Span) -> Set<Text> {
  appointments =
    week.entries_at(span.start).filter(found => found.kind is :appointment | :tentative)
  Set.of(appointments.map(found => unicode.name_key(found.title)))
}

// With `is_hours_only`, it has just the minutes of `span` that are within her hours.
pub data Range { span: Span, is_hours_only: Bool = false }

// Reads a range such as "Sat 10:00-12:00" or "Thu", in the week that begins on `monday`.
pub fn read_range(typed: Str, week: Week, monday: Date, place: Zone) -> Range {
  (name, times) = typed.trim().cut(' ')
  day = day_names.find_where(known => known.equals_no_case_ascii(name)) else fail Refusal.not_a_day
  date = monday.plus_days(day) else panic("a week ends before the year 10000")
  if times is some(text) {
    shift = Shift.read(text) else fail Refusal.bad_times
    span = Span.between(minute_at(place, date, shift.from), minute_at(place, date, shift.to))
      else fail Refusal.skipped_times
    return Range { span }
  }

  whole_day =
    Span.between(minute_at(place, date, 0), minute_at(place, date, 1440)) else fail Refusal.no_hours
  if not week.hours.any(hours => hours.overlaps(whole_day)) { fail Refusal.no_hours }
  Range { span: whole_day, is_hours_only: true }
}

// Lists all the time in the range, apart from breaks and what she has answered for.
pub fn in_range(range: Range, week: Week, given: Answers) -> Batch {
  claim if succeeds { can_be_listed(result.stretches, week, given) }

  var listed = List<Stretch>()
  for stretch in unanswered(week, given) {
    span = Span.between(
      max(stretch.span.start, range.span.start),
      min(stretch.span.end, range.span.end),
    ) else continue
    is_in_range = not range.is_hours_only or week.is_working(span.start)
    if is_in_range and not week.is_break(span.start) {
      listed.push(Stretch { span, status: stretch.status })
    }
  }

  if listed.is_empty() { fail Refusal.none_in_range }
  Batch { kind: :range, stretches: listed }
}

// Lists the small gaps that touch a project.
pub fn small_gaps(week: Week, given: Answers) -> Batch {
  claim if succeeds { can_be_listed(result.stretches, week, given) }

  listed = unanswered(week, given).filter(stretch => {
    stretch.status is :open(:gap)
      and stretch.span.length() <= max_gap_minutes
      and project_beside(week, given, stretch.span) is not none
  })

  if listed.is_empty() { fail Refusal.no_gaps }
  Batch { kind: :gaps, stretches: listed }
}

// Returns the project that ends where the gap starts, or else the one that starts where it ends.
pub fn project_beside(week: Week, given: Answers, gap: Span) -> Choice? {
  project_at(week, given, gap.start - 1) else project_at(week, given, gap.end)
}

fn project_at(week: Week, given: Answers, minute: Int) -> Choice? {
  if not week.span.has(minute) { return none }
  choice = try week.status_at(given, minute).choice()
  if choice is :project(_) { choice } else { none }
}
