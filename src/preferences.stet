// The user's settings.json: her hours, her billing unit and her projects.
import json { Json }
import unicode
import ./local_time { ClockTime, clock_text, parse_clock }
import ./rounding { Direction, Unit }
import ./sheet { Billing }
import ./sheet_times { SheetTimes }

// A run of working hours within one day.
pub data Shift { from: ClockTime, to: ClockTime } where from < to

Shift is Shown {
  fn text(self) -> Text { "{clock_text(@from)}-{clock_text(@to)}" }
}

pub Shift is FromText {
  misfit = "must be hours within one day, such as 09:00-17:00"

  fn read(text: Str) -> Shift? {
    (first, some(second)) = text.cut('-') else return none
    from = try parse_clock(first)
    to = try parse_clock(second)
    if from < to { Shift { from, to } } else { none }
  }
}

pub data Hours {
  mon: List<Shift> = [],
  tue: List<Shift> = [],
  wed: List<Shift> = [],
  thu: List<Shift> = [],
  fri: List<Shift> = [],
  sat: List<Shift> = [],
  sun: List<Shift> = [],
}

const office_day: List<Shift> = [Shift { from: 9 * 60, to: 17 * 60 }]

pub type Phrase = Text where not unicode.trim(it).is_empty(), "can't be blank"

// An appointment belongs to a project if it mentions the name or one of the keywords.
pub data Project { name: Phrase, keywords: List<Phrase> = [] }

pub data Preferences {
  hours: Hours = Hours {
    mon: office_day,
    tue: office_day,
    wed: office_day,
    thu: office_day,
    fri: office_day,
  },
  billing_unit_minutes: Unit = 15,
  round_week: Direction = :down,
  sheet_times: SheetTimes = :clock,
  projects: List<Project> = [],
  breaks: List<Phrase> = [],  // keywords of appointments and timers that aren't work
  email: Text? = none,        // tells which invitations she accepted
}

Preferences is Json

// A misspelled setting is refused, since its default would give a wrong sheet.
pub fn parse(bytes: [u8]) -> Preferences { json.decode_strict<Preferences>(bytes) }

pub fn Preferences.billing(self) -> Billing {
  Billing { unit: @billing_unit_minutes, direction: @round_week }
}
