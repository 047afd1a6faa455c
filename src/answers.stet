// What the user has said about her week.
import ./entry { Choice }
import ./span { Span }

// `seen` is what the entries claimed when she answered. A claim that turns up later is news to her,
// so it raises the question again.
pub data Answer { span: Span, choice: Choice, seen: List<Choice> = [] }

pub type Answers { pub readonly list: List<Answer> = [] }
  // No minute has two answers.
  claim are_apart(@list)

spec fn are_apart(list: [Answer]) -> Bool {
  every i in 0..list.size {
    every j in 0..i { not list[i].span.overlaps(list[j].span) }
  }
}

// Whether one of these answers gives the minute to this choice.
pub spec fn gives(list: [Answer], minute: Int, choice: Choice) -> Bool {
  any answer in list { answer.span.has(minute) and answer.choice == choice }
}

// The same, for an answer that she gave with just these claims before her.
pub spec fn says(list: [Answer], minute: Int, choice: Choice, seen: [Choice]) -> Bool {
  any answer in list {
    answer.span.has(minute) and answer.choice == choice and answer.seen == seen
  }
}

// Whether each minute outside `span` has the same answer in both, or none in either.
pub spec fn differ_only_in(span: Span, a: Answers, b: Answers) -> Bool {
  every minute: Int, choice: Choice, seen: List<Choice> {
    span.has(minute) or says(a.list, minute, choice, seen) == says(b.list, minute, choice, seen)
  }
}

pub fn Answers.new() -> Answers { Answers {} }

// Returns none if two of the answers are for the same minute.
pub fn Answers.of(list: [Answer]) -> Answers? {
  // Each answer is kept as it is, and none is made up.
  claim if are_apart(list) { result is not none }
  claim if result is some(answers) { is_permutation(answers.list, list) }

  var kept = List<Answer>()
  for answer in list.sorted_by(given => given.span.start) {
    if kept.last() is some(last) and answer.span.start < last.span.end { return none }
    kept.push(answer)
  }

  Answers { list: kept }
}

// Records an answer, in place of whatever was said about its minutes before.
pub fn Answers.record(edit self, answer: Answer) {
  claim @list.has(answer)
    and every other in @list { other == answer or not other.span.overlaps(answer.span) }
  claim every minute: Int, choice: Choice, seen: List<Choice> {
    says(@list, minute, choice, seen)
      == if answer.span.has(minute) {
        choice == answer.choice and seen == answer.seen
      } else {
        says(old @list, minute, choice, seen)
      }
  }

  @list = outside(@list, answer.span) + [answer]
}

// Records answers for minutes that have none yet.
pub fn Answers.add_all(edit self, more: [Answer]) {
  proved require are_apart(more)
  proved require every added in more {
    every answer in @list { not answer.span.overlaps(added.span) }
  }

  claim @list == old @list + more

  @list.extend(more)
}

// Takes back whatever was said about these minutes.
pub fn Answers.withdraw(edit self, span: Span) {
  claim every minute: Int, choice: Choice, seen: List<Choice> {
    says(@list, minute, choice, seen)
      == (not span.has(minute) and says(old @list, minute, choice, seen))
  }

  @list = outside(@list, span)
}

// Returns the parts of the answers that lie before or after `span`.
fn outside(list: [Answer], span: Span) -> List<Answer> {
  proved require are_apart(list)

  claim are_apart(result)
  claim every kept in result { not kept.span.overlaps(span) }
  claim every minute: Int, choice: Choice, seen: List<Choice> {
    says(result, minute, choice, seen)
      == (not span.has(minute) and says(list, minute, choice, seen))
  }

  var parts = List<Answer>()
  for at, answer in list {
    invariant every part in parts {
      every later in at..list.size { not part.span.overlaps(list[later].span) }
    }

    if Span.between(answer.span.start, min(answer.span.end, span.start)) is some(before) {
      parts.push(Answer { ..answer, span: before })
    }

    if Span.between(max(answer.span.start, span.end), answer.span.end) is some(after) {
      parts.push(Answer { ..answer, span: after })
    }
  }

  parts
}
