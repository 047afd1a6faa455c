// Ends drawn timers in the app, and compares it with a folder whose timers.csv has those ends.
import system { FakeDisk }
import zone { Zone }
import ./app { App }
import ./entry { Choice }
import ./local_time { minute_at, moment_of }
import ./suggestions { Suggestion }
import ./testing/folders { load_folder, save_ends }
import ./testing/places { this_monday }
import ./timeline { Stretch }

with Fs, Disk, FileInfo, FileControl = FakeDisk.new()

// Times are whole hours since Monday began, and may be in the week before. It's noon on Wednesday.
const now = 60
type Hour = Int where 0 <= it < 24

table Start | hour: Int {
  morning   | 9
  noon      | 12
  evening   | 20
  sunday    | -4
  friday    | -57
  today     | 57
}

table Name    | written: Str  | meant: Int {
  acme        | "Acme"        | 0
  loud_acme   | "ACME"        | 0
  globex      | "Globex"      | 1
  lunch       | "lunch"       | 2
  lunch_break | "Lunch break" | 3
  blank       | ""            | 4
}

table Stop  | hours: Int? {
  never_did | none
  days_late | 70
  late      | 13
  in_time   | 12
  soon      | 2
}

data Drawn { name: Name, start: Start, stop: Stop }

fn Drawn.is_left_on(self) -> Bool { @stop is :never_did | :days_late | :late }

// `ends` has the hour for each name and start.
data Model { timers: List<Drawn>, ends: Map<(Int, Int), Int> = Map() }

fn Model.her_end(self, timer: Drawn) -> Int? {
  if timer.is_left_on() { @ends.get((timer.name.meant, timer.start.hour)) } else { none }
}

fn Model.reach(self, timer: Drawn) -> Int {
  start = timer.start.hour
  if timer.stop.hours is some(hours) { return start + hours }
  next = @timers.map(other => other.start.hour).filter(hour => hour > start).min()
  min(min(next else now, now), (start.floor_div(24) + 1) * 24)
}

// Returns false if it's refused.
fn Model.end(edit self, selected: Int, typed: Hour?) -> Bool {
  var found: Drawn? = none
  for timer in @timers {
    is_here = timer.start.hour <= selected < (@her_end(timer) else @reach(timer))
    is_later = timer.start.hour > (found?.start.hour else -100)
    if timer.is_left_on() and is_here and is_later { found = timer }
  }

  timer = found else return false
  key = (timer.name.meant, timer.start.hour)
  clock = typed else return @ends.swap_remove(key) is not none
  var end = timer.start.hour + 1
  while end.floor_mod(24) != clock { end += 1 }
  if end > timer.start.hour + 12 or end > @reach(timer) { return false }
  @ends[key] = end
  true
}

fn minute(hour: Int) -> Int { minute_at(Zone.new_utc(), this_monday, 0) + hour * 60 }

fn written(hour: Int?) -> Text {
  zone.format("%Y-%m-%d %H:%M", moment_of(minute(hour else return "")))
}

// Opens a folder whose timers.csv has the model's ends written in.
fn open(model: Model) -> App {
  lines = model.timers.map(timer => {
    end = model.her_end(timer) else timer.stop.hours.map(hours => timer.start.hour + hours)
    "{timer.name.written},{written(timer.start.hour)},{written(end)}"
  })

  App.new(load_folder(timers: lines, settings: `{"breaks": ["lunch"]}`, now: minute(now)))
}

fn outcome(app: App) -> (List<(Stretch, List<Suggestion>)>, Text?) {
  var finished = copy app
  for _ in 0..app.questions().size {
    finished.next_question()
    finished.choose(Choice.project("Initech"))
  }

  offers = app.stretches.map(stretch => (stretch, app.suggestions_for(stretch.span)))
  (offers, finished.finished_sheet())
}

type Step = end(at: u8, Hour) | take_back(at: u8) | undo

test "ending timers is the same as writing those ends in the file" (
  timers: List<Drawn>,
  steps: List<Step>,
) {
  first = Model { timers: timers.first_items(4) }
  var app = open(first), past: List<Model> = [first]
  for step in steps.first_items(12) {
    (at, typed): (u8, Hour?) = match step {
      :end(at, hour) => (at, hour)
      :take_back(at) => (at, none)
      :undo => {
        app.undo()
        if past.size > 1 { _ = past.pop() }
        continue
      }
    }

    // She stays among the first stretches, where the timers are.
    app.select(at % min(app.stretches.size, 6))
    selected = (app.stretches[app.selected].span.start - minute(0)) / 60
    var model = past[past.size - 1], is_accepted = app.timer_to_end() is not none
    if is_accepted {
      app.end_timer(typed.map(hour => "{hour}:00") else "") catch _ { is_accepted = false }
    }

    expect is_accepted == model.end(selected, typed)
    if is_accepted { past.push(model) }
  }

  expected = outcome(open(past[past.size - 1]))
  expect outcome(app) == expected

  save_ends(app.ends)
  expect outcome(open(first)) == expected
}
