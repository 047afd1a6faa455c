// All that's known about a week when the program starts.
import time { Date }
import zone { Zone }
import ./answers { Answers }
import ./calendar/copies { Skipped }
import ./names { Names }
import ./sheet { Billing }
import ./suggestions { History }
import ./timeline { Week }

pub data Inputs {
  monday: Date,
  place: Zone,
  week: Week,
  billing: Billing,
  names: Names,
  answers: Answers = Answers.new(),
  written_sheet: List<u8>? = none,  // what the week's file in sheets/ holds
  history: History = History.new(),
  skipped: List<Skipped> = [],
}
