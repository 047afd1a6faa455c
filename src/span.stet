// Time is counted in whole minutes that really passed, so a change of the clocks adds none.

// Minutes since 1970 began in UTC. The range covers every Moment.
pub type Minute = Int where -10_000_000_000 <= it <= 10_000_000_000

// The minutes from `start` up to, but not including, `end`.
pub data Span { start: Minute, end: Minute } where start < end

pub fn Span.between(start: Minute, end: Minute) -> Span? {
  if start < end { Span { start, end } } else { none }
}

pub fn Span.has(self, minute: Int) -> Bool { @start <= minute < @end }

pub fn Span.length(self) -> Size { @end - @start }

pub fn Span.overlaps(self, other: Span) -> Bool { @start < other.end and other.start < @end }

test "spans that only touch don't overlap" {
  morning = Span { start: 540, end: 720 }
  expect morning.has(540) and not morning.has(720) and morning.length() == 180
  expect not morning.overlaps(Span { start: 720, end: 780 })
  expect morning.overlaps(Span { start: 719, end: 780 })
  expect Span.between(540, each(539, 540)) is none
}
