// The sheet as a table, for the screen and for a spreadsheet.
import csv
import unicode
import ./answers { Answers }
import ./local_time { duration_text }
import ./sheet { Billing, Line, Sheet }
import ./timeline { Status, Stretch, Week }

pub const day_names: List<Text> = ["Mon", "Tue", "Wed", "Thu", "Fri", "Sat", "Sun"]

// All are minutes. Only the week's total is rounded, and not each day's.
pub data Row { title: Text, by_day: [Size; 7], worked: Size, billed: Size }

// Returns a row for each project, by name, and then one for the total.
pub fn rows(week: Week, stretches: [Stretch], sheet: Sheet) -> List<Row> {
  // The rows are the sheet's lines, with none added, lost or changed.
  claim result.size == sheet.lines.size + 1
  claim is_permutation(result[..sheet.lines.size].map(line_of), sheet.lines)
  claim every row in result[..sheet.lines.size] {
    every day in 0..7 { row.by_day[day] == time_on(week, stretches, day, row.title) }
  }

  claim result.last() is some(total)
    and total.title == "Total"
    and total.worked == sheet.lines.sum(line => line.worked)
    and total.billed == sheet.lines.sum(line => line.billed)
    and every day in 0..7 { total.by_day[day] == time_on(week, stretches, day, none) }

  var by_project = Map<Text, [Size; 7]>(), all_projects: [Size; 7] = [0; 7]
  for at, stretch in stretches {
    invariant every day in 0..7 {
      all_projects[day] == time_on(week, stretches[..at], day, none)
    }

    invariant every name: Text {
      every day in 0..7 {
        time_on(week, stretches[..at], day, name)
          == if by_project.get(name) is some(days) { days[day] } else { 0 }
      }
    }

    some(:project(project)) = stretch.status.choice() else continue
    day = week.day_of(stretch.span.start)
    by_project.get_or_insert(project, [0; 7])[day] += stretch.span.length()
    all_projects[day] += stretch.span.length()
  }

  projects = sheet.lines.sorted_by(line => unicode.name_key(line.project)).map(line => Row {
    title: line.project,
    by_day: by_project[line.project],
    worked: line.worked,
    billed: line.billed,
  })

  total = Row {
    title: "Total",
    by_day: all_projects,
    worked: sheet.lines.sum(line => line.worked),
    billed: sheet.lines.sum(line => line.billed),
  }

  projects + [total]
}

spec fn line_of(row: Row) -> Line {
  Line { project: row.title, worked: row.worked, billed: row.billed }
}

// Whether time with this status is charged to the project, or with none, to any project.
spec fn is_charged(status: Status, project: Text?) -> Bool {
  status is :answered(:project(name)) | :claimed(:project(name))
    and (project is none or project == some(name))
}

spec fn time_on(week: Week, stretches: [Stretch], day: Int, project: Text?) -> Int {
  stretches.sum(
    stretch => if is_charged(stretch.status, project) and week.day_of(stretch.span.start) == day {
      stretch.span.end - stretch.span.start
    } else {
      0
    }
  )
}

// Returns the text of the finished sheet, or none while a question is open.
pub fn finished_csv(week: Week, answers: Answers, billing: Billing) -> Text? {
  claim (result is not none) == every minute in week.span.start..week.span.end {
    week.status_at(answers, minute) is not :open(_)
  }

  stretches = week.cut(answers)
  sheet = Sheet.of(stretches, billing)
  prove every stretch in stretches {
    stretch.status == week.status_at(answers, stretch.span.start)
  }

  if sheet.open_questions > 0 { return none }

  var writer = csv.Writer.for_people(',')
  writer.write_row(["Project"] + day_names + ["Worked", "Billed", "Units"])
  for row in rows(week, stretches, sheet) {
    writer.write_cell(row.title)
    for minutes in row.by_day[..] + [row.worked, row.billed] {
      writer.write_cell(duration_text(minutes))
    }

    writer.write_cell("{row.billed / billing.unit}")
    writer.end_row()
  }

  // Without the byte-order mark, Excel misreads names that aren't ASCII.
  "\u{feff}{writer.take_text()}"
}
