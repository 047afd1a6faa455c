// Draws the week as a bar for each day, below a scale of hours.
import unicode
import extra/term_ui as ui
import extra/tui { Color, Frame, Style }
import ./app { App }
import ./entry { Choice }
import ./local_time { ClockTime, clock_time, day_names }
import ./span { Span }
import ./styles { asking, bad, bold, muted }
import ./timeline { Status }

const label_width = 5
const project_colors: List<Color> = [:cyan, :green, :magenta, :blue, :numbered(173), :numbered(144)]

// What a cell of a bar shows.
type Mark = empty | settled(Choice) | question | overlap | to_come | selected

// The hours that the bars cover, and how many cells they have for that.
data Scale { first_hour: Int, hours: Int, cells: Size }

pub fn show(app: App) {
  week = app.week
  days = [0, 1, 2, 3, 4, 5, 6].filter(
    day => app.stretches.any(stretch => week.day_of(stretch.span.start) == day)
  )
  if days.is_empty() { return }
  ui.canvas(height: :fixed(days.size + 1), (edit frame) => {
    if frame.columns <= label_width + 1 { return }
    scale = scale_for(app, frame.columns - label_width - 1)
    draw_hours(edit frame, scale)
    for at, day in days {
      frame.put(1, at + 1, day_names[day], Style {})
      draw_bar(edit frame, at + 1, marks_of(app, day, scale), app.names.projects())
    }
  })
}

// When the clocks go back, a span can end earlier on the clock than it began, so the end is counted
// from the last minute, and may be before the start.
fn on_clock(app: App, span: Span) -> (Int, Int) {
  (clock_time(app.inputs.place, span.start), clock_time(app.inputs.place, span.end - 1) + 1)
}

fn scale_for(app: App, cells: Size) -> Scale {
  var earliest = 1440, latest = 0
  for at, stretch in app.stretches {
    // An evening that she has called a break would only squeeze the working day.
    is_free_time =
      stretch.status.choice() is some(:on_break) and not app.week.is_working(stretch.span.start)
    if is_free_time and at != app.selected { continue }
    (start, end) = on_clock(app, stretch.span)
    earliest = min(earliest, min(start, end - 1))
    latest = max(latest, max(start + 1, end))
  }

  Scale { first_hour: earliest / 60, hours: latest.ceil_div(60) - earliest / 60, cells }
}

fn Scale.cell(self, clock: Int) -> Int {
  ((clock - @first_hour * 60) * @cells).floor_div(@hours * 60)
}

fn draw_hours(edit frame: Frame, scale: Scale) {
  step = (scale.hours * 4).ceil_div(scale.cells)  // Each number needs four cells.
  for hour in scale.first_hour..scale.first_hour + scale.hours by step {
    frame.put(label_width + scale.cell(hour * 60), 0, "{hour}", muted)
  }
}

// Questions and the selection are painted last, so that even a minute of them shows.
fn marks_of(app: App, day: Int, scale: Scale) -> List<Mark> {
  var layers = app.stretches
    .sorted_by(stretch => stretch.status is :open(_))
    .map(stretch => (stretch.span, mark_of(stretch.status)))
  if app.current() is some(stretch) {
    span = if app.mode.subject() is :first_part(part) { part } else { stretch.span }
    layers.push((span, :selected))
  }

  var marks = List.filled(scale.cells, Mark.empty)
  for (span, mark) in layers {
    if app.week.day_of(span.start) != day { continue }
    (start, end) = on_clock(app, span)
    first = scale.cell(start)
    for cell in max(first, 0)..min(max(scale.cell(end), first + 1), scale.cells) {
      marks[cell] = mark
    }
  }

  marks
}

fn mark_of(status: Status) -> Mark {
  match status {
    :answered(choice) | :claimed(choice) => :settled(choice)
    :open(:overlap) => :overlap
    :open(_) => :question
    :to_come => :to_come
    :off => :empty
  }
}

fn draw_bar(edit frame: Frame, row: Int, marks: [Mark], projects: [Choice]) {
  var column = label_width
  for run in marks.chunks_by(mark => copy mark) {
    (text, style) = look_of(run[0], run.size, projects)
    frame.put(column, row, text, style)
    column += run.size
  }
}

fn look_of(mark: Mark, cells: Size, projects: [Choice]) -> (Text, Style) {
  match mark {
    :empty => ("", Style {})
    :settled(:on_break) => ("·".repeat(cells), muted)
    :settled(:project(name)) => {
      position = projects.find(:project(name)) else panic("each project that's charged is known")
      color = project_colors[position % project_colors.size]
      (unicode.fit(name, cells, ""), Style { color, reverse: true })
    }
    :question => ("?".repeat(cells), asking)
    :overlap => ("!".repeat(cells), bad)
    :to_come => ("░".repeat(cells), muted)
    :selected => ("█".repeat(cells), bold)
  }
}
