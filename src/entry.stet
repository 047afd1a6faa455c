// What the calendar and the timers say about the week.
import json { Json }
import ./span { Span }

// Where a minute went.
pub type Choice = project(Text) | on_break

pub Choice is Json { on_break as "break" }

pub fn Choice.label(self) -> Str {
  match self {
    :project(name) => name
    :on_break => "Break"
  }
}

pub table Kind  | label: Str {
  appointment   | "Calendar"
  tentative     | "Tentative"
  timer         | "Timer"
  running_timer | "Running"
}

// `span` is its whole length, even outside the week. `choice` is none if it names no project.
pub data Entry { span: Span, kind: Kind, title: Text, choice: Choice? }

pub const max_timer_minutes = 12 * 60

// Whether something of this kind and length is a timer that's still running, or that's forgotten
// because it ran for too long before it was stopped.
pub fn Kind.is_left_on(self, minutes: Int) -> Bool {
  self is :running_timer or (self is :timer and minutes > max_timer_minutes)
}

pub fn Entry.is_left_on(self) -> Bool { @kind.is_left_on(@span.length()) }

// An entry that isn't certain may not have happened, so it's never charged without a question.
pub fn Entry.is_certain(self) -> Bool { @kind is :appointment | :timer and not @is_left_on() }
