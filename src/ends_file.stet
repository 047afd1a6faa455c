// The JSON in which her ends for timers are saved. One file has those of all weeks.
import json { Json }
import time { Timestamp }
import ./entry { max_timer_minutes }
import ./local_time { minute_of, moment_of }
import ./timer_ends { Ends, TimerId }

data SavedEnd { timer: Text, start: Timestamp, end: Timestamp }
data SavedEnds { ends: List<SavedEnd> }

SavedEnds is Json { is_saved = true }

pub table Contradiction | message: LogLine {
  bad_length            | "an end isn't within the 12 hours after its timer's start"
  two_ends              | "a timer has two ends"
}

Contradiction is Shown {
  fn text(self) -> LogLine { @message }
}

pub fn encode(ends: Ends) -> Text {
  saved = ends.by_timer.entry_list()
    .sorted_by(one => (one.key.start, one.key.name_key[..]))
    .map(one => SavedEnd {
      timer: one.key.name_key,
      start: Timestamp.of(moment_of(one.key.start)),
      end: Timestamp.of(moment_of(one.value)),
    })

  "{json.pretty(json.encode(SavedEnds { ends: saved }))}\n"
}

// The file may have been edited by hand.
pub fn decode(bytes: [u8]) -> Ends {
  var ends = Ends {}
  for saved in json.decode_saved<SavedEnds>(bytes).ends {
    id = TimerId.new(saved.timer, minute_of(saved.start.moment()))
    end = minute_of(saved.end.moment())
    if not 0 < end - id.start <= max_timer_minutes { fail Contradiction.bad_length }
    if ends.by_timer.has(id) { fail Contradiction.two_ends }
    ends.by_timer[id] = end
  }

  ends
}
