// All that's known about a week when the program starts.
import time { Date }
import zone { Zone }
import ./answers { Answers }
import ./calendar/copies { Skipped }
import ./names { Names }
import ./sheet { Billing }
import ./suggestions { History }
import ./timeline { Week }
import ./timer_ends { Ends }
import ./timers { Timer }

// One of the weeks that suggestions draw on.
pub data EarlierWeek { bare_week: Week, answers: Answers }

pub data Inputs {
  monday: Date,
  place: Zone,
  bare_week: Week,  // has her hours and appointments, and not yet her timers
  timers: List<Timer> = [],
  billing: Billing,
  names: Names,
  answers: Answers = Answers.new(),
  ends: Ends = Ends {},
  written_sheet: List<u8>? = none,  // what the week's file in sheets/ holds
  earlier: List<EarlierWeek> = [],  // the oldest first
  skipped: List<Skipped> = [],
}

pub fn Inputs.week(self, ends: Ends) -> Week { with_timers(@bare_week, ends.applied_to(@timers)) }

pub fn Inputs.history(self, ends: Ends) -> History {
  ended = ends.applied_to(@timers)
  var history = History.new()
  for earlier in @earlier {
    week = with_timers(earlier.bare_week, ended)
    history.add(week, week.cut(earlier.answers), @place)
  }

  history
}

fn with_timers(bare_week: Week, all: [Timer]) -> Week {
  Week { ..bare_week, entries: bare_week.entries + timers.entries_in(bare_week.span, all) }
}
