// The JSON in which a week's answers are saved.
import json { Json }
import time { Timestamp }
import ./answers { Answer, Answers }
import ./entry { Choice }
import ./local_time { minute_of, moment_of }
import ./names { Names }
import ./span { Span }

data SavedAnswer { from: Timestamp, to: Timestamp, choice: Choice, seen: List<Choice> = [] }
data SavedWeek { answers: List<SavedAnswer> }

SavedWeek is Json { is_saved = true }

pub table Contradiction | message: LogLine {
  backward              | "an answer doesn't end after it starts"
  blank_project         | "a project has no name"
  overlap               | "two answers are for the same minute"
}

Contradiction is Shown {
  fn text(self) -> LogLine { @message }
}

pub fn encode(given: Answers) -> Text {
  saved = given.list.sorted_by(answer => answer.span.start).map(answer => SavedAnswer {
    from: Timestamp.of(moment_of(answer.span.start)),
    to: Timestamp.of(moment_of(answer.span.end)),
    choice: answer.choice,
    seen: answer.seen,
  })

  "{json.pretty(json.encode(SavedWeek { answers: saved }))}\n"
}

// The file may have been edited by hand, and her settings may now spell a project differently.
pub fn decode(bytes: [u8], edit known: Names) -> Answers {
  var list = List<Answer>()
  for saved in json.decode_saved<SavedWeek>(bytes).answers {
    span = Span.between(minute_of(saved.from.moment()), minute_of(saved.to.moment()))
      else fail Contradiction.backward
    choice = respelled(saved.choice, edit known)
    seen = saved.seen.map(other => respelled_claim(other, edit known))
    list.push(Answer { span, choice, seen })
  }

  Answers.of(list) else fail Contradiction.overlap
}

fn respelled(choice: Choice, edit known: Names) -> Choice {
  :project(name) = choice else return choice
  known.intern_project(name) else fail Contradiction.blank_project
}

// A claim that she only saw doesn't make a project of what is now a word for a break.
fn respelled_claim(choice: Choice, edit known: Names) -> Choice {
  if known.intern(choice.label()) is some(:on_break) {
    choice
  } else {
    respelled(choice, edit known)
  }
}
