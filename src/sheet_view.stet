// The table of totals.
import extra/term_ui as ui
import extra/tui { Style }
import ./app { App }
import ./local_time { day_names, duration_text }
import ./report { Row }
import ./sheet { Sheet }
import ./sheet_times { SheetTimes }
import ./styles { asking, bold, muted }

pub fn show(app: App) {
  billing = app.inputs.billing
  times = app.inputs.sheet_times
  sheet = Sheet.of(app.stretches, billing)
  rows = report.rows(app.week, app.stretches, sheet)
  total = rows[rows.size - 1]
  billed = report.billed_column(rows, times)

  // A weekend takes up room only if she worked on it.
  days = [0, 1, 2, 3, 4, 5, 6].filter(day => day < 5 or total.by_day[day] > 0)
  layout = layout_for(rows, days.size)
  heading = if sheet.open_questions > 0 { "Draft sheet" } else { "Sheet" }
  form = if times is :decimal { " in decimal hours" } else { "" }
  ui.panel("{heading}{form}", padding: (layout.padding, 0), () => {
    names = days.map(day => day_names[day])
    line("Project", names, ["Worked", "Billed", "Change"], layout, muted)
    ui.scroll_list("projects", rows.size, at => {
      style = if at == rows.size - 1 { bold } else { Style {} }
      figures(rows[at], billed[at], times, days, layout, style)
    })

    direction = if billing.direction is :down { "down to a whole" } else { "to the nearest" }
    ui.label("The week is rounded {direction} unit of {billing.unit} min.", style: muted)
    left_out("Open questions", app.questions().sum(stretch => stretch.span.length()))
    left_out("Still to come", app.stretches.sum(stretch => if stretch.status is :to_come {
      stretch.span.length()
    } else {
      0
    }))
  })
}

// Widths are columns of the screen. The table is laid out for 80, however many there are.
const screen_width = 80
const border_and_scroll_bar = 3
const usual_padding = 1  // on each side
const day_width = 6      // a space and "24.00"
const totals_width = 7   // a space and "168.00", for each of Worked, Billed and Change

// A long name may be cut short. But this one's end is what tells it from the week's total.
const marked_title = "Total (project)"

data Layout { title: Size, padding: Size = usual_padding, first_day: Size = day_width }

fn layout_for(rows: [Row], days: Size) -> Layout {
  // If either day of the weekend is shown, room is kept for both. One column is left spare.
  usual = room_for_titles(if days == 5 { 5 } else { 7 }) - 1
  title = if rows.any(row => row.is_named_total()) { max(usual, marked_title.size) } else { usual }
  missing = title - room_for_titles(days)
  if missing <= 0 { return Layout { title } }

  // The titles take the padding, and then the space before the first day's figure.
  Layout { title, padding: 0, first_day: day_width - (missing - 2 * usual_padding) }
}

fn room_for_titles(days: Size) -> Int {
  screen_width - border_and_scroll_bar - 2 * usual_padding - days * day_width - 3 * totals_width
}

fn left_out(what: Str, minutes: Size) {
  if minutes > 0 {
    ui.label("{what}: {duration_text(minutes)}, which isn't counted.", style: asking)
  }
}

fn figures(row: Row, billed: Str, times: SheetTimes, days: [Int], layout: Layout, style: Style) {
  change = row.billed - row.worked
  sign = if change < 0 { "-" } else { "+" }
  line(
    row.title(),
    days.map(day => if row.by_day[day] == 0 { "·" } else { times.time_text(row.by_day[day]) }),
    [
      times.time_text(row.worked),
      billed,
      if change == 0 { "·" } else { "{sign}{times.time_text(change.abs())}" },
    ],
    layout,
    style,
  )
}

fn line(title: Str, days: [Text], totals: [Text], layout: Layout, style: Style) {
  ui.row(() => {
    ui.label(title, style: style, width: :fixed(layout.title))
    for at, cell in days {
      ui.label(
        cell,
        style: style,
        align: :right,
        width: :fixed(if at == 0 { layout.first_day } else { day_width }),
      )
    }

    for cell in totals {
      ui.label(cell, style: style, align: :right, width: :fixed(totals_width))
    }
  })
}
