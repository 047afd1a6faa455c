// How times and stretches are put into words.
import zone { Zone }
import ./local_time { clock_text, clock_time, moment_of }
import ./span { Span }
import ./timeline { Status }

pub fn day_name(place: Zone, span: Span) -> Text { place.format("%a", moment_of(span.start)) }

// Writes a span as in 09:00-10:30. If it ends on another day, both days are named.
pub fn times(place: Zone, span: Span) -> Text {
  (start, end) = (moment_of(span.start), moment_of(span.end))
  if place.to_local(start).date != place.to_local(end - 1m).date {
    return "{place.format("%a %H:%M", start)}-{place.format("%a %H:%M", end)}"
  }

  last = clock_time(place, span.end)
  "{clock_text(clock_time(place, span.start))}-{clock_text(if last == 0 { 1440 } else { last })}"
}

pub fn status_text(status: Status) -> Text {
  match status {
    :answered(choice) => "✓ {choice.label()}"
    :claimed(choice) => "  {choice.label()}"
    :open(question) => "? {question.label}"
    :to_come => "  Still to come"
    :off => "  Off"
  }
}
