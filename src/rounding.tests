test "the week is rounded down, or to the nearest unit" {
  expect round_total(2399, 15, :down) == 2385
  expect round_total(2399, 15, :nearest) == 2400
  expect round_total(2, 6, :nearest) == 0
  expect round_total(3, 6, :nearest) == 6
  expect round_total(30, 15, each(Direction.all)) == 30
}

test "the spare units go to the largest remainders" {
  expect share_out([68, 40, 27], 15, :down) == [60, 45, 30]
}

test "of equal remainders, the earlier goes up" {
  expect share_out([10, 10, 10], 15, :down) == [15, 15, 0]
}

test "a total that's already whole isn't touched" {
  expect share_out([60, 0, 14], 15, :nearest) == [60, 0, 15]
}

test "an empty week bills nothing" { expect share_out([], 15, each(Direction.all)).is_empty() }

test "the shares add up, and none moves by a unit" (
  minutes: List<u8>,
  size: u8,
  direction: Direction,
) {
  unit = Int(size) + 1
  worked = minutes.map(each_one => Size(each_one))
  billed = share_out(worked, unit, direction)
  extra = if direction is :nearest { unit / 2 } else { 0 }
  expect billed.sum() == (worked.sum() + extra) / unit * unit
  for i, share in billed {
    expect share % unit == 0 and (share - worked[i]).abs() < unit
  }
}
