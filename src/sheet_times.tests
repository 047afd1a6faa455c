const in_decimal = SheetTimes.decimal

type WeekMinutes = Int where 0 <= it <= 169 * 60

test "decimal hours have a point and two places" {
  expect [0, 1, 6, 59, 410, 450, 675, 2400, 10_080].map(minutes => in_decimal.time_text(minutes))
    == ["0.00", "0.02", "0.10", "0.98", "6.83", "7.50", "11.25", "40.00", "168.00"]
  expect SheetTimes.clock.time_text(675) == "11:15"
}

test "each time in a week is written as a calculator would round it" {
  for minutes in 0..=169 * 60 {
    expect in_decimal.time_text(minutes) == (F64(minutes) / 60.0).to_fixed(2)
  }
}

test "shares give or take a hundredth, so that they add up" {
  expect in_decimal.share_texts([10, 10, 10]) == ["0.17", "0.17", "0.16"]
  expect in_decimal.share_texts([0, 20, 30, 20, 20]) == ["0.00", "0.34", "0.50", "0.33", "0.33"]
  expect in_decimal.share_texts([20, 10]) == ["0.33", "0.17"]
  expect SheetTimes.clock.share_texts([10, 10, 10]) == ["0:10", "0:10", "0:10"]
  expect each(SheetTimes.all).share_texts([]).is_empty()
}

fn without_point(text: Str) -> Int { text.replace(".", "").to_int() else panic("it's a figure") }

test "no more shares leave their usual rounding than it takes to add up" (
  drawn: List<WeekMinutes>,
) {
  shares: List<Size> = drawn.map(minutes => Size(minutes))
  written = in_decimal.share_texts(shares).map(text => without_point(text))
  usual = shares.map(minutes => without_point(in_decimal.time_text(minutes)))
  total = without_point(in_decimal.time_text(shares.sum()))
  expect written.sum() == total

  moves = List.filled_by(shares.size, at => (written[at] - usual[at]).abs())
  expect moves.sum() == (usual.sum() - total).abs()
  for at, minutes in shares { expect (written[at] * 60 - minutes * 100).abs() < 60 }
}
