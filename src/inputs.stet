// All that's known about a week when the program starts.
import time { Date }
import zone { Zone }
import ./agenda { Agenda }
import ./answers { Answers }
import ./calendar/copies { Skipped }
import ./entry { Entry }
import ./names { Names }
import ./sheet { Billing }
import ./sheet_times { SheetTimes }
import ./suggestions { History }
import ./timeline { Week }
import ./timer_ends { Ends, TimerId }
import ./timers { Timer }

// One of the weeks that suggestions draw on.
pub data EarlierWeek { agenda: Agenda, answers: Answers }

pub data Inputs {
  monday: Date,
  place: Zone,
  agenda: Agenda,
  timers: List<Timer> = [],
  billing: Billing,
  sheet_times: SheetTimes = :clock,
  names: Names,
  answers: Answers = Answers.new(),
  ends: Ends = Ends {},
  written_sheet: List<u8>? = none,  // what the week's file in sheets/ holds
  earlier: List<EarlierWeek> = [],  // the oldest first
  skipped: List<Skipped> = [],
}

// The week as it is with these ends. The claims and the tests speak of it by this name.
pub fn Inputs.week(self, ends: Ends) -> Week { @agenda.with_timers(ends.applied_to(@timers)) }

// All that depends on her ends. The week itself has no trace of which ends are hers, so that it's
// just as if they were in her file. For the screen, `ended` has the entries that came from them.
pub data LaidOut { week: Week, history: History, ended: Set<Entry> }

// Lays her timers over this week and the earlier ones, since a timer may run through several.
pub fn Inputs.lay_out(self, ends: Ends) -> LaidOut {
  claim result.week == @week(ends)

  all = ends.applied_to(@timers)
  var history = History.new()
  for earlier in @earlier {
    week = earlier.agenda.with_timers(all)
    history.add(week, week.cut(earlier.answers), @place)
  }

  ended = timers.entries_in(@agenda.span, all.filter(timer => timer.state is :ended_by_her))
  LaidOut { week: @agenda.with_timers(all), history, ended: Set.of(ended) }
}

// Her questions are worked out from the week and her answers, and her units from those and her
// billing. So the form of the sheet's times changes neither.
pub proof fn sheet_times_change_no_week(hers: Inputs, times: SheetTimes, ends: Ends) {
  claim Inputs { ..hers, sheet_times: times }.week(ends) == hers.week(ends)
}

// With her ends, the week is just what it would be if they were written in her file. Its questions
// and its sheet are worked out from nothing else but her answers.
pub proof fn ending_is_writing(hers: Inputs, ends: Ends, written: Inputs) {
  require written.agenda == hers.agenda and written.timers.size == hers.timers.size
  require every at in 0..hers.timers.size {
    is_written_in(hers.timers[at], ends, written.timers[at])
  }

  claim hers.week(ends) == written.week(Ends {})
}

// Her end is written in just if the file has that timer as running, or as longer than 12 hours.
spec fn is_written_in(timer: Timer, ends: Ends, written: Timer) -> Bool {
  is_open_to_her = timer.state is :running or timer.reach - timer.start > 12 * 60
  if is_open_to_her and ends.by_timer.get(TimerId.new(timer.name, timer.start)) is some(end) {
    written == Timer { ..timer, reach: end, state: :stopped }
  } else {
    written == timer
  }
}
