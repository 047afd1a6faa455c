// Picks the stretches that she can settle with one answer.
import unicode
import ./span { Span }
import ./timeline { Stretch, Week }

pub table Kind | title: Str {
  alike        | "All alike"
}

// The stretches are in order, and she hasn't answered for any of their minutes.
pub data Batch { kind: Kind, stretches: List<Stretch> } where stretches.size > 0

pub table Refusal | message: Str {
  not_a_question  | "This isn't a question, so there are none like it."
  no_title        | "This question has no appointment with a title."
  none_alike      | "You've already answered for all that are like this."
}

// Lists the questions whose appointments have just the titles that the chosen one's have.
pub fn alike(week: Week, stretches: [Stretch], chosen: Stretch) -> Batch {
  if chosen.status is not :open(_) { fail Refusal.not_a_question }
  titles = titles_on(week, chosen.span)
  if titles.all(title => title.is_empty()) { fail Refusal.no_title }

  listed = stretches.filter(stretch => {
    stretch.status is :open(_)
      and not stretch.status.has_answer()
      and titles_on(week, stretch.span) == titles
  })

  if listed.is_empty() { fail Refusal.none_alike }
  Batch { kind: :alike, stretches: listed }
}

fn titles_on(week: Week, span: Span) -> Set<Text> {
  appointments =
    week.entries_at(span.start).filter(found => found.kind is :appointment | :tentative)
  Set.of(appointments.map(found => unicode.name_key(found.title)))
}
