import ./span { Span }
import ./timeline { Status }

const quarters = Billing { unit: 15, direction: :down }

// Lays stretches of these lengths end to end.
fn in_a_row(parts: [(Int, Status)]) -> List<Stretch> {
  var stretches = List<Stretch>(), start = 0
  for (length, status) in parts {
    stretches.push(Stretch { span: Span { start, end: start + length }, status })
    start += length
  }

  stretches
}

test "only the minutes of projects are counted" {
  sheet = Sheet.of(
    in_a_row([
      (50, :claimed(:project("Globex"))),
      (30, :answered(:on_break)),
      (25, :answered(:project("Acme"))),
      (40, :open(:overlap)),
      (18, :answered(:project("Globex"))),
      (60, :to_come),
      (60, :off),
    ]),
    quarters,
  )
  expect sheet.lines == [
    Line { project: "Globex", worked: 68, billed: 60 },
    Line { project: "Acme", worked: 25, billed: 30 },
  ]
  expect sheet.open_questions == 1
}

test "a week off has no lines" {
  expect Sheet.of(in_a_row([(60, :off)]), quarters).lines.is_empty()
}

test "in a tie, the project that came first in the week goes up" {
  zeta = Status.claimed(:project("Zeta"))
  sheet = Sheet.of(in_a_row([(1, zeta), (25, :claimed(:project("Acme"))), (9, zeta)]), quarters)
  expect sheet.lines.map(line => (line.project, line.billed)) == [("Zeta", 15), ("Acme", 15)]
}
