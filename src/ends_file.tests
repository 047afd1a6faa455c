const noon = `{"timer": "Acme", "start": "1970-01-01T12:00:00Z", "end": "1970-01-01T13:00:00Z"}`

fn read_back(saved: [Str]) -> Ends { decode("\{\"ends\": [{saved.join(", ")}]}") }

test "ends read back as they were" (given: List<(Text, u8, u8)>) {
  var ends = Ends {}
  for (name, start, length) in given {
    ends.by_timer[TimerId.new(name, start)] = Int(start) + length + 1
  }

  expect decode(encode(ends)) == ends
}

test "a name is found again in any case" {
  name = each("Straße", "İPEK", "ΟΔΟΣ", "CAFE\u{301}", "ǰ", "ᾈ", "")
  ends = Ends { by_timer: Map.of_pairs([(TimerId.new(name, 0), 720)]) }
  expect decode(encode(ends)) == ends
  expect read_back([noon]).by_timer.get(TimerId.new("ACME", 720)) == 780
}

test "a file that contradicts itself is refused" {
  expect read_back([noon, noon.replace("Acme", "acme")]) fails Contradiction.two_ends
  expect read_back([
    noon.replace("01T13:00", each("01T12:00", "02T00:01")),
  ]) fails Contradiction.bad_length
}
