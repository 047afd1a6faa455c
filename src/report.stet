// The sheet as a table, for the screen and for a spreadsheet.
import csv
import unicode
import ./answers { Answers }
import ./local_time { day_names }
import ./rounding { Unit }
import ./sheet { Billing, Line, Sheet, charged_minutes, has_each_project_once, minutes_for }
import ./sheet_times { SheetTimes }
import ./span { Minute }
import ./timeline { Status, Stretch, Week, tiles }

const headings: List<Text> = ["Project"] + day_names + ["Worked", "Billed", "Units"]

// `project` is none for the whole week. The figures are minutes. Only the week's total is rounded,
// and not each day's.
pub data Row { project: Text?, by_day: [Size; 7], worked: Size, billed: Size }

pub fn Row.title(self) -> Text {
  // No project can be taken for the whole week, and each is still called by its name.
  claim (result == "Total") == (@project is none)
  claim if @project is some(name) { result == name or result == name + " (project)" }

  name = @project else return "Total"
  if @is_named_total() { name + " (project)" } else { name }
}

pub fn Row.is_named_total(self) -> Bool {
  @project is some(name) and unicode.name_key(name) == unicode.name_key("Total")
}

// Returns a row for each project, by name, and then one for the total.
pub fn rows(week: Week, stretches: [Stretch], sheet: Sheet) -> List<Row> {
  claim result.size > 0 and shows_lines(result[..result.size - 1], sheet.lines)
  claim every row in result[..result.size - 1] {
    every day in 0..7 {
      row.by_day[day] == time_on(week, stretches, day, row.project)
    }
  }

  claim result.last() is some(total)
    and total.project is none
    and total.worked == sheet.lines.sum(line => line.worked)
    and total.billed == sheet.lines.sum(line => line.billed)
    and every day in 0..7 { total.by_day[day] == time_on(week, stretches, day, none) }

  (by_project, all_projects) = totals_by_day(week, stretches)
  total = Row {
    project: none,
    by_day: all_projects,
    worked: sheet.lines.sum(line => line.worked),
    billed: sheet.lines.sum(line => line.billed),
  }

  project_rows(sheet.lines, by_project) + [total]
}

// Returns the minutes on each day, for each project and for all of them.
fn totals_by_day(week: Week, stretches: [Stretch]) -> (Map<Text, [Size; 7]>, [Size; 7]) {
  claim every name, days in result.0 {
    every day in 0..7 { days[day] == time_on(week, stretches, day, name) }
  }

  claim every day in 0..7 { result.1[day] == time_on(week, stretches, day, none) }

  var by_project = Map<Text, [Size; 7]>(), all_projects: [Size; 7] = [0; 7]
  for at, stretch in stretches {
    invariant every name: Text {
      every day in 0..7 {
        time_on(week, stretches[..at], day, name)
          == if by_project.get(name) is some(days) { days[day] } else { 0 }
      }
    }

    some(:project(project)) = stretch.status.choice() else continue
    day = week.day_of(stretch.span.start)
    by_project.get_or_insert(project, [0; 7])[day] += stretch.span.length()
    all_projects[day] += stretch.span.length()
  }

  (by_project, all_projects)
}

fn project_rows(lines: [Line], by_project: Map<Text, [Size; 7]>) -> List<Row> {
  claim shows_lines(result, lines)
  claim every row in result {
    row.project is some(name) and by_project.get(name) == row.by_day
  }

  by_name = lines.sorted_by(line => unicode.name_key(line.project))
  projects = by_name.map(line => Row {
    project: line.project,
    by_day: by_project[line.project],
    worked: line.worked,
    billed: line.billed,
  })

  prove projects.map(line_of) == by_name
  prove projects.sum(row => row.billed) == by_name.sum(line => line.billed)
  projects
}

// The rows are the sheet's lines, with none added, lost or changed.
spec fn shows_lines(table: [Row], lines: [Line]) -> Bool {
  is_permutation(table.map(line_of), lines)
    and (every row in table { row.project is not none and lines.has(line_of(row)) })
    and (not has_each_project_once(lines) or has_one_row_each(table))
    and table.sum(row => row.worked) == lines.sum(line => line.worked)
    and table.sum(row => row.billed) == lines.sum(line => line.billed)
}

spec fn line_of(row: Row) -> Line {
  Line { project: row.project else "", worked: row.worked, billed: row.billed }
}

spec fn has_one_row_each(table: [Row]) -> Bool {
  every i in 0..table.size {
    every j in 0..i { table[i].project != table[j].project }
  }
}

// Whether time with this status is charged to the project, or with none, to any project.
spec fn is_charged(status: Status, project: Text?) -> Bool {
  status is :answered(:project(name)) | :claimed(:project(name))
    and (project is none or project == some(name))
}

spec fn time_on(week: Week, stretches: [Stretch], day: Int?, project: Text?) -> Int {
  stretches.sum(
    stretch => if is_charged(stretch.status, project) and is_on(week, stretch.span.start, day) {
      stretch.span.end - stretch.span.start
    } else {
      0
    }
  )
}

// Returns the rows of the finished sheet, or none while a question is open.
fn finished_rows(week: Week, answers: Answers, billing: Billing) -> List<Row>? {
  claim (result is not none) == every minute in week.span.start..week.span.end {
    week.status_at(answers, minute) is not :open(_)
  }

  claim if result is some(table) { counts_each_minute(table, week, answers) }
  claim if result is some(table) { is_billed_fairly(table, billing) }

  // Which projects go up is as `Sheet.of` says.
  claim if result is some(table) {
    is_permutation(table[..table.size - 1].map(line_of), Sheet.of(week.cut(answers), billing).lines)
  }

  stretches = week.cut(answers)
  sheet = Sheet.of(stretches, billing)
  prove every stretch in stretches {
    stretch.status == week.status_at(answers, stretch.span.start)
  }

  if sheet.open_questions > 0 { return none }

  // Each minute is in some stretch, and none of those is open.
  prove every minute in week.span.start..week.span.end {
    week.status_at(answers, minute) is not :open(_)
  } by {
    prove any stretch in stretches { stretch.span.has(minute) and stretch.status is not :open(_) }
  }

  prove every day: Int?, project: Text? {
    time_on(week, stretches, day, project) == minutes_on(week, answers, day, project)
  } by {
    stretches_have_the_minutes(week, answers, stretches, day, project)
  }

  prove every project: Text {
    minutes_for(stretches, project) == time_on(week, stretches, none, project)
  }

  prove charged_minutes(stretches) == time_on(week, stretches, none, none)

  rows(week, stretches, sheet)
}

pub spec fn has_no_question(week: Week, answers: Answers) -> Bool {
  every minute in week.span.start..week.span.end { week.status_at(answers, minute) is not :open(_) }
}

// Each project that has a minute has one row, and the last row is for all of them.
spec fn counts_each_minute(table: [Row], week: Week, answers: Answers) -> Bool {
  total = table.last() else return false
  projects = table[..table.size - 1]
  total.project is none
    and has_minutes_of(total, week, answers, none)
    and (every row in projects {
      row.project is not none and has_minutes_of(row, week, answers, row.project)
    })
    and has_one_row_each(projects)
    and projects.sum(row => row.worked) == total.worked
}

spec fn has_minutes_of(row: Row, week: Week, answers: Answers, project: Text?) -> Bool {
  row.worked == minutes_on(week, answers, none, project)
    and every day in 0..7 { row.by_day[day] == minutes_on(week, answers, day, project) }
}

// How many minutes are charged to the project on that day. None stands for any project or any day.
spec fn minutes_on(week: Week, answers: Answers, day: Int?, project: Text?) -> Int {
  range_list(week.span.start, week.span.end).count(
    minute => is_charged(week.status_at(answers, minute), project) and is_on(week, minute, day)
  )
}

spec fn is_on(week: Week, minute: Minute, day: Int?) -> Bool {
  day is none or day == some(week.day_of(minute))
}

spec fn is_billed_fairly(table: [Row], billing: Billing) -> Bool {
  total = table.last() else return false
  total.billed == rounding.round_total(total.worked, billing.unit, billing.direction)
    and table[..table.size - 1].sum(row => row.billed) == total.billed
    and every row in table {
      row.billed % billing.unit == 0 and -billing.unit < row.billed - row.worked < billing.unit
    }
}

proof fn stretches_have_the_minutes(
  week: Week,
  answers: Answers,
  stretches: [Stretch],
  day: Int?,
  project: Text?,
) {
  require tiles(stretches, week.span.start, week.span.end)
  require every stretch in stretches {
    every minute in stretch.span.start..stretch.span.end {
      stretch.status == week.status_at(answers, minute)
    }
  }

  require every stretch in stretches {
    every midnight in week.midnights { not stretch.span.start < midnight < stretch.span.end }
  }

  claim time_on(week, stretches, day, project) == minutes_on(week, answers, day, project)

  // A stretch has no midnight in it, so its minutes are all on one day.
  prove every stretch in stretches {
    every minute in stretch.span.start..stretch.span.end {
      week.day_of(minute) == week.day_of(stretch.span.start)
    }
  }

  timeline.sum_by_minute(
    stretches,
    week.span.start,
    week.span.end,
    stretch => if is_charged(stretch.status, project) and is_on(week, stretch.span.start, day) {
      stretch.span.end - stretch.span.start
    } else {
      0
    },
    minute => is_charged(week.status_at(answers, minute), project) and is_on(week, minute, day),
  )
}

// Returns the text of the finished sheet, or none while a question is open.
pub fn finished_csv(week: Week, answers: Answers, billing: Billing, times: SheetTimes) -> Text? {
  claim (result is not none) == has_no_question(week, answers)
  claim if result is some(text) {
    finished_rows(week, answers, billing) is some(table)
      and text == csv_text(cells(table, billing.unit, times))
  }

  csv_text(cells(try finished_rows(week, answers, billing), billing.unit, times))
}

// Returns the headings, and then the cells of each row.
fn cells(table: [Row], unit: Unit, times: SheetTimes) -> List<List<Text>> {
  proved require ends_with_total(table)

  claim result.size == 1 + table.size and result[0] == headings
  claim every i, row in table { reads_as(result[1 + i], row, unit, times) }
  claim times.is_nearest(result[table.size][9], table[table.size - 1].billed)
  claim times.adds_up(result[1..table.size].map(line => line[9]), result[table.size][9])

  billed = billed_column(table, times)
  var lines: List<List<Text>> = [headings]
  for at, row in table { lines.push(row_cells(row, billed[at], unit, times)) }

  lines
}

// Returns what each row is billed. She invoices these figures, so they add up as they're written.
pub fn billed_column(table: [Row], times: SheetTimes) -> List<Text> {
  proved require ends_with_total(table)

  claim result.size == table.size
  claim every i, row in table { times.is_close(result[i], row.billed) }
  claim times.is_nearest(result[table.size - 1], table[table.size - 1].billed)
  claim times.adds_up(result[..table.size - 1], result[table.size - 1])

  last = table.size - 1
  times.share_texts(table[..last].map(row => row.billed)) + [times.time_text(table[last].billed)]
}

spec fn ends_with_total(table: [Row]) -> Bool {
  table.last() is some(total) and table[..table.size - 1].sum(row => row.billed) == total.billed
}

fn row_cells(row: Row, billed: Text, unit: Unit, times: SheetTimes) -> List<Text> {
  proved require times.is_close(billed, row.billed)

  claim reads_as(result, row, unit, times) and result[9] == billed

  days = row.by_day.map(minutes => times.time_text(minutes))
  [row.title()] + days + [times.time_text(row.worked), billed, "{row.billed / unit}"]
}

// Whether someone who reads these cells under the headings gets the row's figures.
spec fn reads_as(line: [Text], row: Row, unit: Unit, times: SheetTimes) -> Bool {
  line.size == 11
    and line[0] == row.title()
    and (every day in 0..7 { times.is_nearest(line[1 + day], row.by_day[day]) })
    and times.is_nearest(line[8], row.worked)
    and times.is_close(line[9], row.billed)
    and line[10] == signed_decimal(row.billed / unit)
}

fn csv_text(lines: [List<Text>]) -> Text {
  var writer = csv.Writer.for_people(',')
  for line in lines {
    for cell in line { writer.write_cell(cell) }
    writer.end_row()
  }

  // Without the byte-order mark, Excel misreads names that aren't ASCII.
  "\u{feff}{writer.take_text()}"
}
