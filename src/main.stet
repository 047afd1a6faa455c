// daywent FOLDER [--week DATE]
//
// Turns a week of appointments and timers into a timesheet.
import cli
import io
import screen_io { ScreenIo }
import system
import terminal
import time { Date }
import zone
import extra/term_ui as ui
import ./app { App }
import ./folder
import ./local_time
import ./view

// Turns a week of appointments and timers into a timesheet.
data Options {
  folder: cli.File,  // has your .ics calendars, timers.csv and settings.json
  week: Date?,       // any day of the week to fill in, if it isn't this one
}

Options is cli.Cli { folder as "FOLDER", week as "--week DATE" }

// How long the program has to finish after a signal such as SIGTERM.
const time_to_stop = 5s

data Failure { message: LogLine }

fn run(options: Options) -> ui.Ending {
  place = zone.local(system.time_zone())
  now = Clock.now()
  day = options.week else place.to_local(now).date

  // The weeks on either side have to be on the calendar too.
  if day.year is 0 | 9999 {
    fail Failure { message: "the week has to be in the years 1 to 9998" }
  }

  var app =
    App.new(folder.load(options.folder.path(), day.monday(), place, local_time.minute_of(now)))
  run_on_screen(edit app) catch e { fail Failure { message: "can't use the terminal: {e}" } }
}

fn run_on_screen(edit app: App) -> ui.Ending {
  (ending, received) = terminal.full_screen(time_to_stop, screen => with ScreenIo = screen.io() {
    ui.run(edit app, (edit draft, edit provider) => with ui.View = edit provider {
      view.show(edit draft)
    })
  })

  // This takes effect when main returns.
  if received is some(signal) { Signals.exit_with_signal(signal) }
  ending
}

fn main() -> u8 {
  options = cli.read<Options>("daywent") catch e { return cli.report(e) }
  ending = run(options) catch e {
    message: LogLine = match e {
      Failure(failure) => failure.message
      folder.Unreadable(unreadable) => unreadable.message
      io.Error(reason) => "{reason}"
      zone.UnknownZone(unknown) => system.unquoted_line("{unknown}")
    }

    return io.report(1, "daywent: {message}")
  }

  match ending {
    :quit => 0
    :interrupted => 130  // as a shell reports Ctrl-C
  }
}
