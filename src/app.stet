// The state of the interface, and what the user can do to it. It knows nothing about the screen.
import ./answers { Answers }
import ./inputs { Inputs }
import ./timeline { Stretch }

pub type App {
  pub readonly inputs: Frozen<Inputs>,
  pub readonly stretches: List<Stretch> = [],  // all but those that are off
  pub readonly selected: Size = 0,
}

// Starts at the first question.
pub fn App.new(take inputs: Inputs) -> App {
  stretches = inputs.week.cut(Answers.new()).filter(stretch => stretch.status is not :off)
  App { inputs: Frozen.of(inputs), selected: stretches.find_where(is_open) else 0, stretches }
}

fn is_open(stretch: Stretch) -> Bool { stretch.status is :open(_) }

// It's none only in a week that has no working hours and no entries.
pub fn App.current(self) -> Stretch? { @stretches.get(@selected) }

pub fn App.questions(self) -> List<Stretch> { @stretches.filter(is_open) }

pub fn App.select(edit self, at: Size) { @selected = at }

// Goes on to the next question, or round to the first.
pub fn App.next_question(edit self) {
  if @stretches.is_empty() { return }
  later = @stretches[@selected + 1..].find_where(is_open).map(at => @selected + 1 + at)
  @selected = later else @stretches.find_where(is_open) else @selected
}

pub fn App.previous_question(edit self) {
  earlier = @stretches[..@selected].find_last_where(is_open)
  @selected = earlier else @stretches.find_last_where(is_open) else @selected
}
