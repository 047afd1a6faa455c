// What the calendar and the timers say about the week.
import json { Json }
import ./span { Span }

// Where a minute went.
pub type Choice = project(Text) | on_break

pub Choice is Json { on_break as "break" }

pub fn Choice.label(self) -> Str {
  match self {
    :project(name) => name
    :on_break => "Break"
  }
}

// An entry that isn't certain may not have happened, so it's never charged without a question.
pub table Kind  | label: Str  | is_certain: Bool {
  appointment   | "Calendar"  | true
  tentative     | "Tentative" | false
  timer         | "Timer"     | true
  running_timer | "Running"   | false
}

// `choice` is none if the entry names no project.
pub data Entry { span: Span, kind: Kind, title: Text, choice: Choice? }
