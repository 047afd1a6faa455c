// What the screen shows, and what each key does.
import zone
import extra/term_ui as ui
import extra/tui { Run, Style }
import ./app { App, Prompt, Search }
import ./batch { Batch }
import ./chart
import ./local_time { duration_text }
import ./sheet_view
import ./span { Minute, Span }
import ./styles { asking, bad, bold, good, muted }
import ./suggestions { Suggestion }
import ./timeline { Stretch }
import ./wording

// These fit on a screen of 24 rows.
const entry_rows = 3
const batch_rows = 10
const suggestion_keys: [Char; 5] = ['1', '2', '3', '4', '5']

// `write_sheet` is called when she asks for the sheet's file.
pub fn show(edit app: App, write_sheet: fn(edit App)) {
  // A notice lasts until the next key.
  ui.intercept_keys(_ => {
    app.notice.clear()
    false
  })

  heading(app)
  if not app.inputs.skipped.is_empty() {
    count = app.inputs.skipped.size.with_noun("appointment", "appointments")
    ui.label("{count} couldn't be read. Press ! for the list.", style: bad)
  }

  match app.page {
    :review => review(edit app)
    :sheet => sheet_page(edit app, write_sheet)
    :skipped_events => skipped_page(edit app)
  }

  if not app.inputs.skipped.is_empty() and ui.is_pressed(:char('!')) { app.page = :skipped_events }
  if ui.is_pressed(:char('q')) { ui.quit() }
  dialogs(edit app)
}

// The last that's drawn is on top.
fn dialogs(edit app: App) {
  if app.mode is :typing_end(prompt) { end_dialog(edit app, prompt) }
  if app.mode is :typing_range(prompt) { range_dialog(edit app, prompt) }
  match app.mode.subject() {
    :stretch => {}
    :first_part(part) => division_dialog(edit app, part)
    :list(listed) => batch_dialog(edit app, listed)
  }

  if app.mode is :searching(_, search) { search_dialog(edit app, search) }
}

fn heading(app: App) {
  questions = app.questions()
  ui.row(gap: 2, () => {
    ui.label("Where the Day Went", style: bold)
    ui.label(zone.format("Week of %-d %B %Y", app.inputs.monday.start_of_day()))
    ui.spacer()
    if questions.is_empty() {
      return ui.label(
        if app.sheet_file is :current { "Sheet written" } else { "No questions left" },
        style: good,
      )
    }

    minutes = duration_text(questions.sum(question => question.span.length()))
    ui.label("{questions.size.with_noun("question", "questions")} ({minutes})", style: asking)
  })
}

fn review(edit app: App) {
  chart.show(app)
  ui.row(() => {
    stretch_list(edit app)
    if app.current() is some(stretch) { details(edit app, stretch) }
  })

  if ui.is_pressed(:right) { app.next_question() }
  if ui.is_pressed(:left) { app.previous_question() }
  if ui.is_pressed(:char('d')) { app.start_dividing() }
  if ui.is_pressed(:char('e')) { app.ask_for_end() }
  if ui.is_pressed(:char('a')) {
    app.list_alike() catch e { app.notice = e.message }
  }

  if ui.is_pressed(:char('r')) { app.ask_for_range() }
  if ui.is_pressed(:char('g')) {
    app.list_gaps() catch e { app.notice = e.message }
  }

  if ui.is_pressed(:char('x')) { app.clear() }
  if ui.is_pressed(:char('u')) { app.undo() }
  if ui.is_pressed(:char('s')) { app.page = :sheet }
  notice_line(app)
  key_line([
    ("←→", "question"),
    ("p", "project"),
    ("b", "break"),
    ("d", "divide"),
    ("x", "clear"),
    ("u", "undo"),
    ("s", "sheet"),
    ("q", "quit"),
  ])
  key_line([
    ("e", "end a timer"),
    ("a", "all alike"),
    ("r", "a day or a range"),
    ("g", "small gaps"),
  ])
}

fn sheet_page(edit app: App, write_sheet: fn(edit App)) {
  sheet_view.show(app)
  if ui.is_pressed(:char('w')) { write_sheet(edit app) }
  if ui.is_pressed(:char('s')) or ui.is_pressed(:escape) { app.page = :review }
  notice_line(app)
  key_line([("w", "write the file"), ("s", "back"), ("q", "quit")])
}

fn skipped_page(edit app: App) {
  skipped = app.inputs.skipped
  ui.panel("Left out", padding: (1, 0), () => ui.scroll_list("skipped", skipped.size, at => {
    ui.text("{skipped[at].title}: {skipped[at].problem.message}")
  }))

  if ui.is_pressed(:escape) { app.page = :review }
  key_line([("esc", "back"), ("q", "quit")])
}

fn notice_line(app: App) {
  if app.save_failure is some(failure) { return ui.label(failure, style: bad) }

  ui.row(gap: 1, () => {
    ui.label(app.notice, width: :fill)
    if app.sheet_file is :out_of_date { ui.label("The written sheet is out of date", style: bad) }
  })
}

fn key_line(keys: [(Str, Str)]) {
  var runs = List<Run>()
  for (key, action) in keys {
    runs += [Run { text: key, style: bold }, Run { text: " {action}  ", style: muted }]
  }

  ui.styled_text(runs, wraps: false)
}

fn stretch_list(edit app: App) {
  ui.panel("Stretches", width: :fixed(36), () => {
    app.select(ui.list("stretches", app.stretches.size, app.selected, at => {
      stretch_row(app, app.stretches[at])
    }))
  })
}

fn stretch_row(app: App, stretch: Stretch) {
  style = match stretch.status {
    :open(_) => asking
    :to_come | :off | :answered(:on_break) | :claimed(:on_break) => muted
    :answered(_) | :claimed(_) => Style {}
  }

  ui.label("{app.describe(stretch.span)} {wording.status_text(stretch.status)}", style: style)
}

fn details(edit app: App, stretch: Stretch) {
  title = "{app.describe(stretch.span)} ({duration_text(stretch.span.length())})"
  ui.panel(title, width: :fill, padding: (1, 0), () => {
    ui.label(
      wording.status_heading(stretch.status),
      style: if stretch.status is :open(_) { asking } else { bold },
    )
    entry_list(app, stretch.span.start)
    offer_choices(edit app, app.suggestions())
  })
}

// A timer that she ended comes first, so that it's shown however many entries there are.
fn entry_list(app: App, minute: Minute) {
  entries = app.week.entries_at(minute).sorted_by(found => not app.is_ended_by_her(found))
  shown = entries.first_items(if entries.size > entry_rows { entry_rows - 1 } else { entry_rows })
  for found in shown {
    label = if app.is_ended_by_her(found) { "You ended" } else { found.kind.label }
    ui.styled_text(
      [
        Run { text: "{label} {wording.times(app.inputs.place, found.span)} ", style: muted },
        Run { text: wording.entry_text(found) },
      ],
      wraps: false,
    )
  }

  if shown.size < entries.size {
    ui.label("and {entries.size - shown.size} more", style: muted)
  }

  if entries.size < entry_rows { ui.label("") }
}

fn offer_choices(edit app: App, suggestions: [Suggestion]) {
  for at, suggestion in suggestions.first_items(suggestion_keys.size) {
    ui.styled_text(
      [
        Run { text: "{at + 1} ", style: bold },
        Run { text: suggestion.choice.label() },
        Run { text: "  {wording.reason_text(suggestion.reason)}", style: muted },
      ],
      wraps: false,
    )
    if ui.is_pressed(:char(suggestion_keys[at])) { app.choose(suggestion.choice) }
  }

  if ui.is_pressed(:char('b')) { app.choose(:on_break) }
  if ui.is_pressed(:char('p')) { app.show_search() }
}

fn division_dialog(edit app: App, part: Span) {
  whole = (app.current() else panic("only a stretch can be divided")).span
  rest = Span { start: part.end, end: whole.end }
  ui.dialog("divide", "Divide {app.describe(whole)}", width: :fixed(60), () => {
    ui.row(() => {
      ui.label(part_text(app, part), style: asking)
      ui.spacer()
      ui.label(part_text(app, rest), style: muted)
    })

    ui.progress_bar(part.length(), whole.length(), style: Style { color: :yellow })
    ui.label("")
    ui.label("Where did the first part go?")
    offer_choices(edit app, app.suggestions())
    ui.label("")
    key_line([
      ("←→", "15 min"),
      ("↑↓", "1 min"),
      ("p", "project"),
      ("b", "break"),
      ("esc", "cancel"),
    ])
    if ui.is_pressed(:left) { app.move_division(:quarter_earlier) }
    if ui.is_pressed(:right) { app.move_division(:quarter_later) }
    if ui.is_pressed(:up) { app.move_division(:minute_earlier) }
    if ui.is_pressed(:down) { app.move_division(:minute_later) }
    if ui.is_pressed(:escape) { app.close_dialog() }
  })
}

fn part_text(app: App, part: Span) -> Text {
  "{wording.times(app.inputs.place, part)} ({duration_text(part.length())})"
}

fn end_dialog(edit app: App, take prompt: Prompt) {
  timer = app.timer_to_end() else panic("she's only asked for the end of a timer")
  ui.dialog("end", "When did this timer end?", width: :fixed(66), () => {
    ui.label(if timer.name.is_empty() { "A timer with no name" } else { timer.name }, style: bold)
    ui.label(
      app.inputs.place.format("Started on %a %-d %B at %H:%M", local_time.moment_of(timer.start))
    )
    is_entered = ui.text_input("time", edit prompt.typed, placeholder: "Type a time such as 16:30")
    ui.label(prompt.refusal, style: bad)
    action = if app.ends.end_of(timer) is none {
      "end it"
    } else {
      "end it, or with no time take your end back"
    }

    key_line([("enter", action), ("esc", "cancel")])

    app.update_prompt(prompt)
    if is_entered {
      app.end_timer(prompt.typed) catch e {
        app.update_prompt(Prompt { ..prompt, refusal: e.message })
      }
    }

    if ui.is_pressed(:escape) { app.close_dialog() }
  })
}

fn range_dialog(edit app: App, take prompt: Prompt) {
  ui.dialog("range", "Which day or range?", width: :fixed(66), () => {
    is_entered = ui.text_input("range", edit prompt.typed, placeholder: "Thu, or Sat 10:00-12:00")
    ui.label(prompt.refusal, style: bad)
    key_line([("enter", "list it"), ("esc", "cancel")])

    app.update_prompt(prompt)
    if is_entered {
      app.list_range(
        batch.read_range(prompt.typed, app.week, app.inputs.monday, app.inputs.place)
      ) catch e {
        app.update_prompt(Prompt { ..prompt, refusal: e.message })
      }
    }

    if ui.is_pressed(:escape) { app.close_dialog() }
  })
}

fn batch_dialog(edit app: App, listed: Frozen<Batch>) {
  stretches = listed.stretches
  title = "{listed.kind.title}: {wording.count_and_total(stretches)}"
  ui.dialog("batch", title, width: :fixed(60), () => {
    rows = min(stretches.size, batch_rows)
    ui.scroll_list("listed", stretches.size, height: :fixed(rows), at => ui.row(gap: 1, () => {
      stretch_row(app, stretches[at])
      if listed.kind is :gaps {
        ui.label("→ {app.project_for(stretches[at].span).label()}", width: :fill)
      }
    }))

    ui.label("")
    if listed.kind is :gaps {
      key_line([("↑↓", "scroll"), ("enter", "give each its project"), ("esc", "cancel")])
      if ui.is_pressed(:enter) { app.fill_gaps() }
    } else {
      ui.label("Where did all of this go?")
      offer_choices(edit app, app.suggestions_for(stretches[0].span))
      ui.label("")
      key_line([("↑↓", "scroll"), ("p", "project"), ("b", "break"), ("esc", "cancel")])
    }

    if ui.is_pressed(:escape) { app.close_dialog() }
  })
}

fn search_dialog(edit app: App, take search: Search) {
  ui.dialog("search", "Which project?", () => {
    before = search.typed
    is_entered =
      ui.text_input("name", edit search.typed, placeholder: "Type any part of a name, or a new one")
    if search.typed != before { search.selected = 0 }
    matches = app.names.matching(search.typed)
    search.selected = ui.list(
      "matches",
      matches.size,
      search.selected,
      takes_focus: false,
      height: :fixed(6),
      at => {
        ui.label(
          if app.names.knows(matches[at]) {
            matches[at].label()
          } else {
            "New project: {matches[at].label()}"
          }
        )
      },
    )
    key_line([("↑↓", "select"), ("enter", "assign"), ("esc", "cancel")])

    app.show_search(search)
    if is_entered and matches.get(search.selected) is some(choice) { app.choose(choice) }
    if ui.is_pressed(:escape) { app.close_dialog() }
  })
}
