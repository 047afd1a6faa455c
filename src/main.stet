// daywent FOLDER [--week DATE]
//
// Turns a week of appointments and timers into a timesheet.
import cli
import io
import screen_io { ScreenIo }
import system
import terminal
import time { Date }
import zone
import extra/term_ui as ui
import ./answer_file
import ./answers { Answers }
import ./app { App }
import ./calendar/zones
import ./ends_file
import ./folder
import ./local_time
import ./report
import ./timeline
import ./timer_ends { Ends }
import ./view

// Apart from its lock, her folder changes only through `write_sheet` and `save_changes`.
claim never uses files except [
  files.read,
  folder.lock,
  folder.save_answers,
  folder.save_ends,
  folder.save_sheet,
]

claim never uses folder.save_sheet except [write_sheet]
claim never uses folder.save_answers except [save_changes]
claim never uses folder.save_ends except [save_changes]

// Turns a week of appointments and timers into a timesheet.
data Options {
  folder: cli.File,  // has your .ics calendars, timers.csv and settings.json
  week: Date?,       // any day of the week to fill in, if it isn't this one
}

Options is cli.Cli { folder as "FOLDER", week as "--week DATE" }

// How long the program has to finish after a signal such as SIGTERM.
const time_to_stop = 5s

const retry_interval = 2s

data Failure { message: LogLine }

// `saved` is what the week's file holds, and `saved_ends` what the file of ends does, if that's
// known.
type State { app: App, saved: Answers?, saved_ends: Ends? }

fn State.has_saved_answers(self) -> Bool {
  @saved is some(saved) and saved.list == @app.answers.list
}

fn State.has_saved_ends(self) -> Bool { @saved_ends is some(saved) and saved == @app.ends }

fn State.is_saved(self) -> Bool { @has_saved_answers() and @has_saved_ends() }

fn run(options: Options) -> ui.Ending {
  place = zone.local(system.time_zone())
  now = Clock.now()
  day = options.week else place.to_local(now).date

  // The weeks on either side have to be on the calendar too.
  if day.year is 0 | 9999 {
    fail Failure { message: "the week has to be in the years 1 to 9998" }
  }

  path = options.folder.path()
  _lock = folder.lock(path)
  inputs = folder.load(path, day.monday(), place, zones.own_names(), local_time.minute_of(now))
  var state = State { saved: inputs.answers, saved_ends: inputs.ends, app: App.new(inputs) }
  ending = run_on_screen(path, edit state) catch e {
    fail Failure { message: "can't use the terminal: {e}" }
  }

  save_changes(path, edit state) catch e {
    if not state.has_saved_answers() { Console.print(answer_file.encode(state.app.answers)) }
    if not state.has_saved_ends() { Console.print(ends_file.encode(state.app.ends)) }
    fail Failure { message: "can't save your answers, so they're printed above: {e}" }
  }

  ending
}

fn run_on_screen(path: Path, edit state: State) -> ui.Ending {
  (ending, received) = terminal.full_screen(time_to_stop, screen => with ScreenIo = screen.io() {
    ui.run(edit state, (edit draft, edit provider) => with ui.View = edit provider {
      view.show(edit draft.app, (edit app) => write_sheet(path, edit app))
      autosave(path, edit draft)
    })
  })

  // This takes effect when main returns.
  if received is some(signal) { Signals.exit_with_signal(signal) }
  ending
}

fn write_sheet(path: Path, edit app: App) {
  // What's written is this week's finished sheet, and never while a question is open.
  claim before folder.save_sheet(_, monday, text) {
    inputs = old app.inputs
    monday == inputs.monday
      and report.has_no_question(old app.week, old app.answers)
      and report.finished_csv(old app.week, old app.answers, inputs.billing, inputs.sheet_times)
        is some(finished)
      and finished == text
  }

  // Nor while a new claim contradicts an answer of hers, even for time that's still to come.
  claim before folder.save_sheet(_, _, _) {
    timeline.contradicts_no_answer(old app.week, old app.answers)
  }

  csv = app.finished_sheet() else {
    app.notice = "Answer the open questions first."
    return
  }

  folder.save_sheet(path, app.inputs.monday, csv) catch e {
    app.notice = "Not written: {e}"
    return
  }

  app.note_written(csv)
  app.notice = "Wrote sheets/{folder.sheet_name(app.inputs.monday)}."
}

// Saves a change before it's drawn. If that fails, she can go on answering while it's tried again.
fn autosave(path: Path, edit state: State) {
  if state.is_saved() { return }
  if state.app.save_failure is none or ui.every("retry", retry_interval) {
    save_changes(path, edit state) catch e { state.app.save_failure = "Not saved: {e}" }
  }
}

// Each change is to her answers or to her ends, and never to both, so it's saved whole.
fn save_changes(path: Path, edit state: State) {
  // What's saved is all of this week's answers, and they count as saved only once that succeeds.
  claim before folder.save_answers(_, monday, given) {
    monday == old state.app.inputs.monday and given.list == old state.app.answers.list
  }

  claim state.app.answers.list == old state.app.answers.list and state.is_saved() == succeeds
  claim if succeeds and not (old state).has_saved_answers() { folder.save_answers returned _ }

  // The same goes for her ends.
  claim before folder.save_ends(_, ends) { identical(ends, old state.app.ends) }
  claim identical(state.app.ends, old state.app.ends)
  claim if succeeds and not (old state).has_saved_ends() { folder.save_ends returned _ }

  // A save that fails may still have replaced the file.
  if not state.has_saved_answers() {
    state.saved = none
    folder.save_answers(path, state.app.inputs.monday, state.app.answers)
    state.saved = state.app.answers
  }

  if not state.has_saved_ends() {
    state.saved_ends = none
    folder.save_ends(path, state.app.ends)
    state.saved_ends = state.app.ends
  }

  state.app.save_failure = none
}

fn main() -> u8 {
  options = cli.read<Options>("daywent") catch e { return cli.report(e) }
  ending = run(options) catch e {
    message: LogLine = match e {
      Failure(failure) => failure.message
      folder.Unusable(unusable) => unusable.message
      io.Error(reason) => "{reason}"
      zone.UnknownZone(unknown) => system.unquoted_line("{unknown}")
    }

    return io.report(1, "daywent: {message}")
  }

  match ending {
    :quit => 0
    :interrupted => 130  // as a shell reports Ctrl-C
  }
}
