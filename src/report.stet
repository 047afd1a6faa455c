// The sheet as a table, for the screen and for a spreadsheet.
import csv
import unicode
import ./answers { Answers }
import ./local_time { duration_text }
import ./sheet { Billing, Sheet }
import ./timeline { Stretch, Week }

pub const day_names: List<Text> = ["Mon", "Tue", "Wed", "Thu", "Fri", "Sat", "Sun"]

// All are minutes. Only the week's total is rounded, and not each day's.
pub data Row { title: Text, by_day: [Size; 7], worked: Size, billed: Size }

// Returns a row for each project, by name, and then one for the total.
pub fn rows(week: Week, stretches: [Stretch], sheet: Sheet) -> List<Row> {
  var by_project = Map<Text, [Size; 7]>(), all_projects: [Size; 7] = [0; 7]
  for stretch in stretches {
    some(:project(project)) = stretch.status.choice() else continue
    day = week.day_of(stretch.span.start)
    by_project.get_or_insert(project, [0; 7])[day] += stretch.span.length()
    all_projects[day] += stretch.span.length()
  }

  projects = sheet.lines.sorted_by(line => unicode.name_key(line.project)).map(line => Row {
    title: line.project,
    by_day: by_project[line.project],
    worked: line.worked,
    billed: line.billed,
  })

  total = Row {
    title: "Total",
    by_day: all_projects,
    worked: sheet.lines.sum(line => line.worked),
    billed: sheet.lines.sum(line => line.billed),
  }

  projects + [total]
}

// Returns the text of the finished sheet, or none while a question is open.
pub fn finished_csv(week: Week, answers: Answers, billing: Billing) -> Text? {
  claim (result is not none) == every minute in week.span.start..week.span.end {
    week.status_at(answers, minute) is not :open(_)
  }

  stretches = week.cut(answers)
  sheet = Sheet.of(stretches, billing)
  prove every stretch in stretches {
    stretch.status == week.status_at(answers, stretch.span.start)
  }

  if sheet.open_questions > 0 { return none }

  var writer = csv.Writer.for_people(',')
  writer.write_row(["Project"] + day_names + ["Worked", "Billed", "Units"])
  for row in rows(week, stretches, sheet) {
    writer.write_cell(row.title)
    for minutes in row.by_day[..] + [row.worked, row.billed] {
      writer.write_cell(duration_text(minutes))
    }

    writer.write_cell("{row.billed / billing.unit}")
    writer.end_row()
  }

  // Without the byte-order mark, Excel misreads names that aren't ASCII.
  "\u{feff}{writer.take_text()}"
}
