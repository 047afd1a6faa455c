// Rounds minutes to billing units, so that the projects still add up to the week.

// A billing unit, in minutes.
pub type Unit = Int where it >= 1

// Which way the weekly total goes. Half a unit is nearest to the unit above.
pub type Direction = down | nearest

pub fn round_total(minutes: Size, unit: Unit, direction: Direction) -> Int {
  claim result % unit == 0
  claim match direction {
    :down => minutes - unit < result <= minutes
    :nearest => -unit < 2 * (result - minutes) <= unit
  }

  remainder = minutes % unit
  goes_up = direction is :nearest and remainder >= unit - remainder
  minutes - remainder + if goes_up { unit } else { 0 }
}

// Returns the minutes to bill for each project. All are rounded down, and the units that the week
// still lacks go to those that lost the most, or to the earlier of two that lost the same.
pub fn share_out(worked: [Size], unit: Unit, direction: Direction) -> List<Int> {
  claim result.size == worked.size
  claim result.sum() == round_total(worked.sum(), unit, direction)
  claim every billed in result { billed >= 0 and billed % unit == 0 }
  claim every i in 0..worked.size { -unit < result[i] - worked[i] < unit }

  // A project isn't rounded up while one with a larger remainder is rounded down, or an earlier one
  // with the same remainder.
  claim is_fair(worked, result, unit)

  total = round_total(worked.sum(), unit, direction)
  var billed = rounded_down(worked, unit)
  while billed.sum() < total {
    invariant billed.size == worked.size and billed.sum() <= total and billed.sum() % unit == 0

    // Each share is whole, and within a unit of what was worked.
    invariant every share in billed { share >= 0 and share % unit == 0 }
    invariant every i in 0..worked.size { -unit < billed[i] - worked[i] < unit }
    invariant is_fair(worked, billed, unit)
    decreases total - billed.sum()

    billed[furthest_short(worked, billed)] += unit
  }

  billed
}

fn rounded_down(worked: [Size], unit: Unit) -> List<Int> {
  claim result.size == worked.size
  claim every i in 0..worked.size { result[i] == worked[i] - worked[i] % unit }
  claim result.sum() <= worked.sum() and result.sum() % unit == 0

  var shares = List<Int>()
  for minutes in worked { shares.push(minutes - minutes % unit) }

  shares
}

spec fn is_fair(worked: [Size], billed: [Int], unit: Int) -> Bool {
  every up in 0..worked.size {
    every down in 0..worked.size {
      if billed[up] > worked[up] and billed[down] < worked[down] {
        lead = (worked[up] - (billed[up] - unit)) - (worked[down] - billed[down])
        lead > 0 or (lead == 0 and up < down)
      }
    }
  }
}

fn furthest_short(worked: [Size], billed: [Int]) -> Size {
  require 0 < worked.size == billed.size

  claim result < worked.size
  claim every i in 0..worked.size { worked[i] - billed[i] <= worked[result] - billed[result] }
  claim every i in 0..result { worked[i] - billed[i] < worked[result] - billed[result] }

  var found = 0
  for i in 1..worked.size {
    if worked[i] - billed[i] > worked[found] - billed[found] { found = i }
  }

  found
}
