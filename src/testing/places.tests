// The zones and the week that most tests are set in.
import time { Date }
import tzdata
import zone { Zone }

pub const this_monday = Date { year: 2026, month: 12, day: 7 }

// Returns the Monday that's this many weeks after that one, or before it if they're negative.
pub fn monday_in(weeks: Int) -> Date {
  this_monday.plus_days(7 * weeks) else panic("that's a date")
}

pub fn berlin() -> Zone { tzdata.load("Europe/Berlin") else panic("that's a zone") }
