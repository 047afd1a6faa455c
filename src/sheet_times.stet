// How the times in the sheet's table are written: as 11:15, or as 11.25.
import ./local_time { duration_text, spells_duration }
import ./rounding

pub type SheetTimes = clock | decimal

// A hundredth of an hour, in hundredths of a minute.
const hundredth = 60

pub fn SheetTimes.time_text(self, minutes: Size) -> Text {
  claim @is_nearest(result, minutes)

  match self {
    :clock => duration_text(minutes)
    :decimal => decimal_text(rounding.round_total(minutes * 100, hundredth, :nearest) / hundredth)
  }
}

// Writes times that have to add up to the text of their sum. Three times of 0:10 come to 0.50, so
// they can't all be 0.17, and the hundredths are shared out as billing units are.
pub fn SheetTimes.share_texts(self, shares: [Size]) -> List<Text> {
  claim result.size == shares.size
  claim every at in 0..shares.size { @is_close(result[at], shares[at]) }
  claim every total: Text {
    if @is_nearest(total, shares.sum()) { @adds_up(result, total) }
  }

  if self is :clock { return shares.map(duration_text) }
  shared_hundredths(shares).map(decimal_text)
}

fn shared_hundredths(shares: [Size]) -> List<Size> {
  claim result.size == shares.size
  claim every at in 0..shares.size { -60 < result[at] * 60 - shares[at] * 100 < 60 }
  claim -30 < result.sum() * 60 - shares.sum() * 100 <= 30

  // The steps follow the sum through the rounding. Without them, the proof takes a long search.
  exact: List<Size> = shares.map(minutes => minutes * 100)
  prove exact.sum() == shares.sum() * 100
  rounded = rounding.share_out(exact, hundredth, :nearest)
  prove -30 < rounding.round_total(exact.sum(), hundredth, :nearest) - exact.sum() <= 30
  hundredths: List<Size> = rounded.map(share => share / hundredth)
  prove hundredths.sum() * 60 == rounded.sum()
  hundredths
}

fn decimal_text(hundredths: Size) -> Text {
  claim hundredths_in(result) == some(hundredths)

  "{hundredths / 100}.{(hundredths % 100).zero_pad(2)}"
}

// Reads some hours, a point and two digits.
spec fn hundredths_in(text: [u8]) -> Int? {
  point = text.size - 3
  if point > 0
      and text[point] == '.'
      and text[point + 1] is '0'..='9'
      and text[point + 2] is '0'..='9'
      and parsed_int(text[..point]) is some(hours) {
    hours * 100 + (Int(text[point + 1]) - '0') * 10 + (Int(text[point + 2]) - '0')
  } else {
    none
  }
}

// No other figure in this form is nearer to the minutes.
pub spec fn SheetTimes.is_nearest(self, text: [u8], minutes: Int) -> Bool {
  match self {
    :clock => spells_duration(text, minutes)
    :decimal => hundredths_in(text) is some(shown) and -30 < shown * 60 - minutes * 100 < 30
  }
}

// The text is exact on the clock, and less than a hundredth of an hour off in decimal.
pub spec fn SheetTimes.is_close(self, text: [u8], minutes: Int) -> Bool {
  match self {
    :clock => spells_duration(text, minutes)
    :decimal => hundredths_in(text) is some(shown) and -60 < shown * 60 - minutes * 100 < 60
  }
}

// Times on the clock are exact, so it's only in decimal that rounding could spoil a sum.
pub spec fn SheetTimes.adds_up(self, texts: [Text], total: Text) -> Bool {
  self is :clock or hundredths_in(total) == some(sum_of(texts))
}

spec fn sum_of(texts: [Text]) -> Int { texts.sum(text => hundredths_in(text) else 0) }
