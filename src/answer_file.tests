import ./preferences

fn read_back(text: Str, settings: Str = `{}`) -> List<Answer> {
  var known = Names.new(preferences.parse(settings))
  decode(text, edit known).list
}

const noon =
  `{"from": "1970-01-01T12:00:00Z", "to": "1970-01-01T13:00:00Z", "choice": {"project": "acme"}}`

test "answers read back as they were" (steps: List<(u8, u8, Bool)>) {
  var given = Answers.new()
  for (start, length, is_break) in steps {
    span = Span { start: Int(start), end: Int(start) + Int(length) + 1 }
    choice: Choice = if is_break { :on_break } else { :project("Müller \"A\"") }
    given.record(Answer { span, choice, seen: [:project("Acme"), :on_break] })
  }

  expect read_back(encode(given)) == given.list.sorted_by(answer => answer.span.start)
}

test "a project takes the spelling in her settings" {
  expect read_back("\{\"answers\": [{noon}]}", `{"projects": [{"name": "ACME"}]}`)
    == [Answer { span: Span { start: 720, end: 780 }, choice: :project("ACME") }]
}

test "a new word for a break doesn't take away time that she gave to a project" {
  expect read_back("\{\"answers\": [{noon}]}", `{"breaks": ["Acme"]}`)[0].choice == :project("acme")
}

test "a word for a break stays one, though she once saw it as a project" {
  var known = Names.new(preferences.parse(`{"breaks": ["lunch"]}`))
  var given = Answers.new()
  given.record(Answer {
    span: Span { start: 0, end: 60 },
    choice: :on_break,
    seen: [:project("Lunch")],
  })

  _ = decode(encode(given), edit known)
  expect known.matching("lunch") == [:on_break]
}

test "loading makes a project of a word for a break only if she charged time to it" (
  steps: List<(u8, u8)>,
) {
  words = ["Lunch", "Dentist", "Gym"]
  choices = words.map(word => Choice.project(word)) + [Choice.on_break, :project("Acme")]
  var given = Answers.new()
  for at, (said, saw) in steps {
    span = Span { start: at, end: at + 1 }
    given.record(Answer {
      span,
      choice: choices[said % choices.size],
      seen: [choices[saw % choices.size]],
    })
  }

  var known = Names.new(preferences.parse(`{"breaks": ["lunch", "dentist", "gym"]}`))
  expect decode(encode(given), edit known).list == given.list
  for word in words {
    is_charged = given.list.any(answer => answer.choice == :project(word))
    expect known.intern(word) == if is_charged { Choice.project(word) } else { :on_break }
  }
}

test "a file that contradicts itself is refused" {
  expect read_back(
    "\{\"answers\": [{noon}, {noon.replace("T12:00", "T12:59")}]}"
  ) fails Contradiction.overlap
  expect read_back("\{\"answers\": [{noon.replace("T13", "T11")}]}") fails Contradiction.backward
  expect read_back("\{\"answers\": [{noon.replace("acme", "")}]}") fails Contradiction.blank_project
}
