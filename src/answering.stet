// How a choice becomes answers. Each keeps the claims that were on its minutes, as she saw them.
import ./answers { Answer, Answers, differ_only_in }
import ./batch { can_be_listed }
import ./entry { Choice }
import ./span { Minute, Span }
import ./timeline { Stretch, Week, has_same_entries }

// Answers for a stretch or a part of one, in place of whatever she said about it before.
pub fn with_answer(week: Week, take given: Answers, span: Span, choice: Choice) -> Answers {
  proved require has_same_entries(week, span.start, span.end)

  claim is_answered(week, result, span, choice) and differ_only_in(span, old given, result)

  // She counts as having seen only what's there now, so that any later claim is news.
  claim every answer in result.list {
    if answer.span.overlaps(span) {
      every seen in answer.seen {
        any found in week.entries { found.span.overlaps(span) and found.choice == some(seen) }
      }
    }
  }

  answer = Answer { span, choice, seen: claims_at(week, span.start) }
  given.record(answer)
  given
}

// Gives each listed stretch an answer of its own.
pub fn with_answers(
  week: Week,
  take given: Answers,
  listed: [Stretch],
  choices: [Choice],
) -> Answers {
  proved require can_be_listed(listed, week, given) and choices.size == listed.size

  claim adds_just(listed, week, old given, result)
  claim every at in 0..listed.size { is_answered(week, result, listed[at].span, choices[at]) }

  given.add_all(List.filled_by(listed.size, at => Answer {
    span: listed[at].span,
    choice: choices[at],
    seen: claims_at(week, listed[at].span.start),
  }))

  given
}

fn claims_at(week: Week, minute: Minute) -> List<Choice> {
  claim every found in week.entries {
    if found.span.has(minute) and found.choice is some(choice) { result.has(choice) }
  }

  claim every choice in result {
    any found in week.entries { found.span.has(minute) and found.choice == some(choice) }
  }

  Set.of(week.entries_at(minute).filter_map(found => found.choice)).keys()
}

pub spec fn is_answered(week: Week, given: Answers, span: Span, choice: Choice) -> Bool {
  every minute in span.start..span.end { week.status_at(given, minute) == :answered(choice) }
}

// Whether her earlier answers are as they were, and there's one more for each listed stretch, as if
// she had answered it by itself.
pub spec fn adds_just(listed: [Stretch], week: Week, before: Answers, after: Answers) -> Bool {
  kept = before.list.size
  after.list.size == kept + listed.size
    and after.list[..kept] == before.list
    and every at in 0..listed.size {
      added = after.list[kept + at]
      added.span == listed[at].span and every seen in added.seen {
        any found in week.entries {
          found.span.overlaps(added.span) and found.choice == some(seen)
        }
      }
    }
}

// An answer for a list settles or reopens no minute that wasn't listed, and none that she had
// answered for.
pub proof fn the_rest_stands(
  listed: [Stretch],
  week: Week,
  before: Answers,
  after: Answers,
  minute: Minute,
) {
  require adds_just(listed, week, before, after)
  require (every stretch in listed { not stretch.span.has(minute) })
    or any answer in before.list { answer.span.has(minute) }

  claim week.status_at(after, minute) == week.status_at(before, minute)
}
