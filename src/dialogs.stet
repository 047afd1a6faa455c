// Which dialogs are open, and how each is opened and closed. Nothing here changes an answer.
part of app

// The search opens over whatever she's choosing for. No other two dialogs are ever open together.
pub type Mode =
  | choosing(Subject)
  | searching(Subject, Search)
  | typing_end(Prompt)
  | typing_range(Prompt)

// What a choice answers for. The last two are each shown in a dialog.
pub type Subject =
  | stretch           // the selected one
  | first_part(Span)  // of that stretch, while she's dividing it
  | list(Frozen<Batch>)

const no_dialog = Mode.choosing(:stretch)

// While she types a project's name. `selected` is a position among the matches.
pub data Search { typed: Text = "", selected: Size = 0 }

// While she types a time or a range. `refusal` says what was wrong with the last that she entered.
pub data Prompt { typed: Text = "", refusal: Text = "" }

pub fn Mode.subject(self) -> Subject {
  match self {
    :choosing(subject) | :searching(subject, _) => subject
    :typing_end(_) | :typing_range(_) => :stretch
  }
}

// Closes the dialog that's on top.
pub fn App.close_dialog(edit self) {
  @mode = if @mode is :searching(subject, _) { :choosing(subject) } else { no_dialog }
}

// Opens the search for a project, or brings it up to date with what she has typed.
pub fn App.show_search(edit self, take search: Search = Search {}) {
  @mode = :searching(@mode.subject(), search)
}

pub fn App.ask_for_end(edit self) {
  if @timer_to_end() is none {
    @notice = "No timer here is running, forgotten or ended by you."
  } else {
    @mode = :typing_end(Prompt {})
  }
}

pub fn App.ask_for_range(edit self) { @mode = :typing_range(Prompt {}) }

// Brings the prompt that's open up to date.
pub fn App.update_prompt(edit self, take prompt: Prompt) {
  @mode = match @mode {
    :typing_end(_) => :typing_end(prompt)
    :typing_range(_) => :typing_range(prompt)
    :choosing(_) | :searching(_, _) => panic("only a prompt that's open is typed into")
  }
}

pub fn App.list_alike(edit self) {
  chosen = @current() else fail batch.Refusal.not_a_question
  @mode = choosing_for(batch.alike(@week, @answers, chosen))
}

pub fn App.list_range(edit self, range: Range) {
  @mode = choosing_for(batch.in_range(range, @week, @answers))
}

pub fn App.list_gaps(edit self) { @mode = choosing_for(batch.small_gaps(@week, @answers)) }

fn choosing_for(take listed: Batch) -> Mode { :choosing(:list(Frozen.of(listed))) }

// A division starts on a quarter of an hour, and moves by one, wherever the stretch allows.
const quarter = 15

pub fn App.start_dividing(edit self) {
  span = (@current() else return).span
  if span.length() == 1 {
    @notice = "A single minute can't be divided."
    return
  }

  middle = span.start + span.length() / 2
  rounded = (middle + quarter / 2).floor_div(quarter) * quarter
  @divide_at(if span.start < rounded < span.end { rounded } else { middle })
}

pub type Nudge = minute_earlier | minute_later | quarter_earlier | quarter_later

pub fn App.move_division(edit self, nudge: Nudge) {
  :first_part(Span { end, .. }) = @mode.subject() else return
  @divide_at(match nudge {
    :minute_earlier => end - 1
    :minute_later => end + 1
    :quarter_earlier => (end - 1).floor_div(quarter) * quarter
    :quarter_later => (end + 1).round_up(quarter)
  })
}

// Each part keeps at least a minute.
fn App.divide_at(edit self, minute: Int) {
  span = @stretches[@selected].span
  end = minute.clamp(span.start + 1, span.end - 1)
  @mode = :choosing(:first_part(Span { start: span.start, end }))
}
