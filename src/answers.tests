fn answer(start: Int, end: Int, name: Str) -> Answer {
  Answer { span: Span { start, end }, choice: :project(name) }
}

test "a new answer cuts a hole in an old one" {
  var answers = Answers.new()
  answers.record(answer(0, 60, "Acme"))
  answers.record(answer(20, 30, "Globex"))
  expect answers.list == [answer(0, 20, "Acme"), answer(30, 60, "Acme"), answer(20, 30, "Globex")]
}

test "withdrawing takes back just those minutes" {
  var answers = Answers.new()
  answers.record(answer(0, 30, "Acme"))
  answers.record(answer(30, 40, "Globex"))
  answers.record(answer(40, 60, "Acme"))
  answers.withdraw(Span { start: 20, end: 50 })
  expect answers.list == [answer(0, 20, "Acme"), answer(50, 60, "Acme")]
}

test "both sides of a hole keep what she had seen" {
  first = Answer { ..answer(0, 60, "Acme"), seen: [:on_break] }
  var answers = Answers.of([first]) else panic("one answer overlaps nothing")
  answers.withdraw(Span { start: 20, end: 30 })
  expect answers.list.map(part => part.seen) == [first.seen, first.seen]
}

test "answers may come in any order and touch, but not overlap" {
  late = answer(30, 60, "Acme")
  expect Answers.of([late, answer(0, 30, "Globex")])?.list == [answer(0, 30, "Globex"), late]
  expect Answers.of([late, answer(0, each(31, 60, 90), "Globex")]) is none
}
