// Reads one calendar file with no folder, in a fortnight when the clocks change.
import time { Date }
import ../calendar/copies { Appointments }
import ../calendar/events
import ../calendar/zones { Zones }
import ../keywords { Keywords }
import ../local_time
import ../preferences
import ../span { Span }
import ./folders { usual_settings }
import ./ics { file_of }
import ./places { berlin }

// Reads a calendar in Berlin, for the fortnight from Monday 19 October 2026. The clocks go back on
// the 25th there, and on 1 November in New York.
pub fn read_bytes(bytes: [u8]) -> Appointments {
  settings = preferences.parse(usual_settings)
  start = local_time.minute_at(berlin(), Date { year: 2026, month: 10, day: 19 }, 0)
  window = Span { start, end: start + 14 * 1440 + 60 }
  var known = Zones.new(berlin(), [], window)
  copies.combine(events.parse(bytes, settings, edit known), Keywords.new(settings), window)
}

pub fn times_in(calendar: Appointments) -> List<Text> {
  calendar.entries.map(found => {
    "{berlin().format("%d %H:%M", local_time.moment_of(found.span.start))} +{found.span.length()}"
  })
}

pub fn times(lines: [Text]) -> List<Text> { times_in(read_bytes(file_of(lines))) }

pub const an_hour = "DTSTART:20261019T090000 DURATION:PT1H"
