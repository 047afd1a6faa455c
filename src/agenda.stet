// The part of a week that stays the same for a whole run. Her timers don't, since she can end them.
import time { Date }
import zone { Zone }
import ./entry { Entry }
import ./local_time { minute_at }
import ./preferences { Hours }
import ./span { Minute, Span }
import ./timeline { Week }
import ./timers { Timer }

// It has to be given her timers before it can be cut into stretches.
pub data Agenda {
  span: Span,
  midnights: List<Minute>,
  hours: List<Span>,
  appointments: List<Entry>,
  now: Minute,
} where midnights.size > 0

// It's for the week that begins on `monday`, and has the appointments that reach into that.
pub fn Agenda.new(weekly: Hours, place: Zone, monday: Date, all: [Entry], now: Minute) -> Agenda {
  var midnights = List<Minute>(), hours = List<Span>()
  days = [weekly.mon, weekly.tue, weekly.wed, weekly.thu, weekly.fri, weekly.sat, weekly.sun]
  for day, shifts in days {
    date = monday.plus_days(day) else panic("a week ends before the year 10000")
    midnights.push(minute_at(place, date, 0))

    // A shift that lies in an hour which the clocks skip has no minutes.
    hours += shifts.filter_map(
      shift => Span.between(minute_at(place, date, shift.from), minute_at(place, date, shift.to))
    )
  }

  sunday = monday.plus_days(6) else panic("a week ends before the year 10000")
  span = Span { start: midnights[0], end: minute_at(place, sunday, 1440) }
  appointments = all.filter(entry => entry.span.overlaps(span))
  Agenda { span, midnights, hours, appointments, now }
}

pub fn Agenda.with_timers(self, all: [Timer]) -> Week {
  entries = @appointments + timers.entries_in(@span, all)
  Week { span: @span, midnights: @midnights, hours: @hours, entries, now: @now }
}
