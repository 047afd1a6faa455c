// The ends that she has given to timers that were left on. Her file of timers is never written.
import time { Date }
import unicode
import zone { LocalTime, Zone }
import ./entry { max_timer_minutes }
import ./local_time { ClockTime, minute_of, moment_of }
import ./span { Minute }
import ./timers { Timer }

// A timer is known by its name, in any case, and its start.
pub data TimerId { name_key: Text, start: Minute }

pub fn TimerId.new(name: Str, start: Minute) -> TimerId {
  TimerId { name_key: unicode.name_key(name), start }
}

pub data Ends { by_timer: Map<TimerId, Minute> = Map() }

// Returns her end for the timer, unless the file has one that's believed.
pub fn Ends.end_of(self, timer: Timer) -> Minute? {
  if not timer.is_left_on() { return none }
  @by_timer.get(TimerId.new(timer.name, timer.start))
}

// With none, this takes her end back.
pub fn Ends.set(edit self, timer: Timer, end: Minute?) {
  id = TimerId.new(timer.name, timer.start)
  if end is some(minute) { @by_timer[id] = minute } else { _ = @by_timer.swap_remove(id) }
}

// Returns the timers with her ends in place of the file's.
pub fn Ends.applied_to(self, all: [Timer]) -> List<Timer> {
  all.map(timer => {
    end = @end_of(timer) else return timer
    Timer { ..timer, reach: end, state: :ended_by_her }
  })
}

// Returns the timer that she can end from this minute: the last started, and then the first listed.
pub fn Ends.timer_at(self, all: [Timer], minute: Minute) -> Timer? {
  all
    .filter(timer => {
      timer.is_left_on() and timer.start <= minute < (@end_of(timer) else timer.reach)
    })
    .max_by(timer => timer.start)
}

// A start before this can't be written in the file of ends.
const first_day = Date { year: 0, month: 1, day: 1 }

pub table Refusal | message: Str {
  not_a_time      | "Type a time such as 16:30 or 9:05."
  too_long        | "That's more than 12 hours after its start."
  out_of_reach    | "That's later than this timer reaches."
  too_old         | "It starts before the year 0, so mend it in timers.csv."
  not_ended       | "You haven't ended this timer, so type a time."
}

// Reads the time that she typed as an end for this timer.
pub fn read_end(typed: Str, timer: Timer, place: Zone) -> Minute {
  claim if succeeds {
    timer.start < result <= min(timer.start + 12 * 60, timer.reach)
  }

  if timer.start < minute_of(first_day.start_of_day()) { fail Refusal.too_old }
  clock = local_time.parse_clock(typed) else fail Refusal.not_a_time
  end = first_after(timer.start, clock, place) else fail Refusal.too_long
  if end - timer.start > max_timer_minutes { fail Refusal.too_long }
  if end > timer.reach { fail Refusal.out_of_reach }
  end
}

// Returns when the clocks first show this time after `start`, on that day or the next.
fn first_after(start: Minute, clock: ClockTime, place: Zone) -> Minute? {
  began = place.to_local(moment_of(start))
  for day in 0..2 {
    wall = try local_time.wall_time(try began.date.plus_days(day), clock)
    readings: List<Moment> = match place.to_moment(wall) {
      :unique(moment) => [moment]
      :ambiguous(first, second) => [first, second]

      // This is read as it is in her file, unless the clocks had skipped it before the start.
      :skipped(_, moment) => if day > 0 or clock > local_time.clock_time(place, start) {
        [moment]
      } else {
        []
      }
    }

    if readings.map(minute_of).first_where(minute => minute > start) is some(end) { return end }
  }

  none
}
