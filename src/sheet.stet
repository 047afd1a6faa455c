// Adds up the stretches of a week, and rounds the totals.
import ./rounding { Direction, Unit }
import ./timeline { Stretch }

pub data Billing { unit: Unit, direction: Direction }

// Both totals are in minutes.
pub data Line { project: Text, worked: Size, billed: Int = 0 }

// It's a draft while there are open questions, whose minutes aren't counted.
pub type Sheet { pub readonly lines: List<Line>, pub readonly open_questions: Size }

pub fn Sheet.of(stretches: [Stretch], billing: Billing) -> Sheet {
  claim result.open_questions == stretches.count(stretch => stretch.status is :open(_))

  // Each project has one line, with just the minutes that are charged to it.
  claim has_each_project_once(result.lines)
  claim every line in result.lines { line.worked == minutes_for(stretches, line.project) }
  claim result.lines.sum(line => line.worked) == charged_minutes(stretches)

  claim result.lines.sum(line => line.billed)
    == rounding.round_total(result.lines.sum(line => line.worked), billing.unit, billing.direction)
  claim every line in result.lines {
    line.billed % billing.unit == 0 and -billing.unit < line.billed - line.worked < billing.unit
  }

  // A project isn't rounded up while one with a larger remainder is rounded down. In a tie, the one
  // that came first in the week goes up.
  claim every up in result.lines {
    every down in result.lines {
      if up.billed > up.worked and down.billed < down.worked {
        lead = (up.worked - (up.billed - billing.unit)) - (down.worked - down.billed)
        lead > 0 or (lead == 0 and comes_before(stretches, up.project, down.project))
      }
    }
  }

  // Unless she asks for the nearest unit, the week never bills time that she didn't work.
  claim if billing.direction is :down {
    result.lines.sum(line => line.billed) <= charged_minutes(stretches)
  }

  totals = totals_by_project(stretches)
  shares = rounding.share_out(totals.map(line => line.worked), billing.unit, billing.direction)
  var lines = List<Line>()
  for at, line in totals { lines.push(Line { ..line, billed: shares[at] }) }
  Sheet { lines, open_questions: stretches.count(stretch => stretch.status is :open(_)) }
}

fn totals_by_project(stretches: [Stretch]) -> List<Line> {
  claim has_each_project_once(result)
  claim every line in result { line.worked == minutes_for(stretches, line.project) }
  claim result.sum(line => line.worked) == charged_minutes(stretches)

  // The projects are in the order in which they first appear.
  claim every i in 0..result.size {
    every j in 0..i {
      comes_before(stretches, result[j].project, result[i].project)
    }
  }

  var lines = List<Line>()
  for at, stretch in stretches {
    invariant has_each_project_once(lines)
    invariant every line in lines { line.worked == minutes_for(stretches[..at], line.project) }
    invariant every name: Text {
      (any line in lines { line.project == name }) or minutes_for(stretches[..at], name) == 0
    }

    invariant every line in lines {
      any i in 0..at { is_for(stretches[i], line.project) }
    }

    invariant every i in 0..at {
      every name: Text {
        if is_for(stretches[i], name) {
          any line in lines { line.project == name }
        }
      }
    }

    some(:project(project)) = stretch.status.choice() else continue
    if lines.find_where(line => line.project == project) is some(found) {
      lines[found].worked += stretch.span.length()
    } else {
      lines.push(Line { project, worked: stretch.span.length() })
    }
  }

  lines
}

pub spec fn has_each_project_once(lines: [Line]) -> Bool {
  every i in 0..lines.size {
    every j in 0..i { lines[i].project != lines[j].project }
  }
}

spec fn is_for(stretch: Stretch, project: Text) -> Bool {
  stretch.status is :answered(:project(name)) | :claimed(:project(name)) and name == project
}

// Whether `first` has a stretch before any of `second`'s.
spec fn comes_before(stretches: [Stretch], first: Text, second: Text) -> Bool {
  any i in 0..stretches.size {
    is_for(stretches[i], first) and every j in 0..i { not is_for(stretches[j], second) }
  }
}

pub spec fn minutes_for(stretches: [Stretch], project: Text) -> Int {
  stretches.sum(stretch => match stretch.status {
    :answered(:project(name)) | :claimed(:project(name)) if name == project =>
      stretch.span.end - stretch.span.start
    else => 0
  })
}

pub spec fn charged_minutes(stretches: [Stretch]) -> Int {
  stretches.sum(stretch => match stretch.status {
    :answered(:project(_)) | :claimed(:project(_)) => stretch.span.end - stretch.span.start
    else => 0
  })
}
