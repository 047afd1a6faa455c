// What the screen shows, and what each key does.
import zone
import extra/term_ui as ui
import extra/tui { Style }
import ./app { App }
import ./local_time { duration_text }
import ./timeline { Stretch }
import ./wording { day_name, status_text, times }

const asking = Style { color: :yellow, bold: true }
const muted = Style { dim: true }

pub fn show(edit app: App) {
  heading(app)
  stretch_list(edit app)
  if ui.is_pressed(:right) { app.next_question() }
  if ui.is_pressed(:left) { app.previous_question() }
  if ui.is_pressed(:char('q'), help: "quit") { ui.quit() }
  ui.key_help()
}

fn heading(app: App) {
  questions = app.questions()
  ui.row(gap: 2, () => {
    ui.label("Where the Day Went", style: Style { bold: true })
    ui.label(zone.format("Week of %-d %B %Y", app.inputs.monday.start_of_day()))
    ui.spacer()
    if questions.is_empty() {
      return ui.label("No questions left", style: Style { color: :green })
    }

    minutes = duration_text(questions.sum(question => question.span.length()))
    ui.label("{questions.size.with_noun("question", "questions")} ({minutes})", style: asking)
  })
}

fn stretch_list(edit app: App) {
  ui.panel("Stretches", width: :fixed(36), () => {
    app.select(ui.list("stretches", app.stretches.size, app.selected, at => {
      stretch_row(app, app.stretches[at])
    }))
  })
}

fn stretch_row(app: App, stretch: Stretch) {
  style = match stretch.status {
    :open(_) => asking
    :to_come | :off | :answered(:on_break) | :claimed(:on_break) => muted
    :answered(_) | :claimed(_) => Style {}
  }

  place = app.inputs.place
  ui.label(
    "{day_name(place, stretch.span)} {times(place, stretch.span)} {status_text(stretch.status)}",
    style: style,
  )
}
