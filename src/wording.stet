// How times and stretches are put into words.
import zone { Zone }
import ./entry { Entry }
import ./local_time { clock_text, clock_time, duration_text, moment_of }
import ./span { Minute, Span }
import ./suggestions { Reason }
import ./timeline { Question, Status, Stretch }

pub fn day_name(place: Zone, span: Span) -> Text { place.format("%a", moment_of(span.start)) }

pub fn day_and_time(place: Zone, minute: Minute) -> Text {
  place.format("%a %H:%M", moment_of(minute))
}

// Writes a span as in 09:00-10:30. If it ends on another day, both days are named.
pub fn times(place: Zone, span: Span) -> Text {
  (start, end) = (moment_of(span.start), moment_of(span.end))
  if place.to_local(start).date != place.to_local(end - 1m).date {
    return "{day_and_time(place, span.start)}-{day_and_time(place, span.end)}"
  }

  last = clock_time(place, span.end)
  "{clock_text(clock_time(place, span.start))}-{clock_text(if last == 0 { 1440 } else { last })}"
}

pub fn count_and_total(stretches: [Stretch]) -> Text {
  total = duration_text(stretches.sum(stretch => stretch.span.length()))
  "{stretches.size.with_noun("stretch", "stretches")} ({total})"
}

// An appointment's title has its project in it already, but a timer's note doesn't.
pub fn entry_text(found: Entry) -> Text {
  choice = found.choice else return found.title
  if found.title.is_blank() { return choice.label() }
  if found.kind is :timer | :running_timer {
    "{choice.label()}: {found.title}"
  } else {
    found.title
  }
}

pub fn status_text(status: Status) -> Text {
  match status {
    :answered(choice) => "✓ {choice.label()}"
    :claimed(choice) => "  {choice.label()}"
    :open(question) => "? {question.label}"
    :to_come => "  Still to come"
    :off => "  Outside your hours"
  }
}

pub fn status_heading(status: Status) -> Text {
  match status {
    :answered(choice) => "You said {choice.label()}"
    :claimed(choice) => choice.label()
    :open(question) => question_text(question)
    :to_come => "Not counted yet, unless you assign it"
    :off => "Outside your hours"
  }
}

table question_text(question: Question) -> Str {
  :gap           => "Nothing claims this. Where did it go?"
  :overlap       => "Claimed twice. Which was it?"
  :no_project    => "Which project was this for?"
  :timer_left_on => "A timer was left on. Were you working?"
  :tentative     => "This was tentative. Did it happen?"
  :after_hours   => "Outside your hours. Were you working?"
  :changed       => "There's a new claim since you answered."
}

pub fn reason_text(reason: Reason) -> Text {
  match reason {
    :claims_it(:appointment | :tentative) => "in your calendar"
    :claims_it(:timer | :running_timer) => "on your timer"
    :after_hours => "outside your hours"
    :same_title => "as for this title before"
    :habit(weeks) => "as in {weeks.with_noun("earlier week", "earlier weeks")}"
    :both_sides => "before and after this"
    :before => "before this"
    :after => "after this"
    :known => ""
  }
}
