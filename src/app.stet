// The state of the interface, and what the user can do to it. It knows nothing about the screen.
// Its dialogs are in dialogs.stet.
import ./answering { adds_just, is_answered, with_answer, with_answers }
import ./answers { Answers, differ_only_in }
import ./batch { Batch, Range, can_be_listed }
import ./entry { Choice, Entry }
import ./inputs { Inputs, LaidOut }
import ./names { Names }
import ./report
import ./span { Minute, Span }
import ./suggestions { History, Suggestion }
import ./timeline { Stretch, Week, has_same_entries }
import ./timer_ends { Ends }
import ./timers { Timer }
import ./wording

part dialogs

// What undo goes back to: how things stood before a change, and where that change was made.
data Earlier { answers: Answers, ends: Ends, names: Names, minute: Minute }

pub type Page = review | sheet | skipped_events

// Whether the week's file in sheets/ says what the screen does.
pub type SheetFile = missing | current | out_of_date

pub type App {
  pub readonly inputs: Frozen<Inputs>,
  pub readonly ends: Ends,
  pub readonly week: Frozen<Week>,
  history: Frozen<History>,
  ended: Frozen<Set<Entry>>,
  pub readonly answers: Answers,
  pub readonly stretches: List<Stretch>,
  pub readonly selected: Size = 0,
  pub readonly mode: Mode = no_dialog,
  pub readonly sheet_file: SheetFile = :missing,
  written_sheet: List<u8>?,
  pub page: Page = :review,
  pub notice: Text = "",
  pub save_failure: Text? = none,
  pub readonly names: Names,
  past: List<Frozen<Earlier>> = [],
}
  // The screen is never behind her answers or her ends.
  claim @week.value == @inputs.week(@ends)
  claim @stretches == shown_stretches(@week, @answers)
  claim every stretch in @stretches {
    has_same_entries(@week, stretch.span.start, stretch.span.end)
  }

  // What she's dividing is the stretch that's selected.
  claim if @mode.subject() is :first_part(part) {
    @stretches.get(@selected) is some(whole)
      and part.start == whole.span.start
      and part.end < whole.span.end
  }

  // A list that she can answer has no minute that she has answered for.
  claim if @mode.subject() is :list(listed) { can_be_listed(listed.stretches, @week, @answers) }

  claim every method { identical(@inputs, old @inputs) }

  // Only answering, clearing, ending a timer and undoing change her answers, or what undo goes back
  // to.
  claim every method except [
    choose,
    record,
    fill_gaps,
    record_batch,
    clear,
    end_timer,
    undo,
    remember,
    set_answers,
  ] {
    @answers.list == old @answers.list and identical(@past, old @past)
  }

  // Only ending a timer and undoing change her ends.
  claim every method except [end_timer, undo, set_ends] { identical(@ends, old @ends) }

// Starts at the first question.
pub fn App.new(take inputs: Inputs) -> App {
  claim result.answers.list == old inputs.answers.list and result.ends == old inputs.ends
  claim result.week.value == (old inputs).week(old inputs.ends)

  LaidOut { week, history, ended } = inputs.lay_out(inputs.ends)
  var app = App {
    answers: inputs.answers,
    ends: inputs.ends,
    stretches: shown_stretches(week, inputs.answers),
    week: Frozen.of(week),
    history: Frozen.of(history),
    ended: Frozen.of(ended),
    names: inputs.names,
    written_sheet: inputs.written_sheet,
    inputs: Frozen.of(inputs),
  }

  app.compare_sheet()
  app.selected = app.stretches.find_where(is_open) else 0
  app
}

fn shown_stretches(week: Week, given: Answers) -> List<Stretch> {
  week.cut(given).filter(stretch => stretch.status is not :off)
}

fn is_open(stretch: Stretch) -> Bool { stretch.status is :open(_) }

// It's none only in a week that has no working hours and no entries.
pub fn App.current(self) -> Stretch? { @stretches.get(@selected) }

pub fn App.questions(self) -> List<Stretch> { @stretches.filter(is_open) }

pub fn App.suggestions(self) -> List<Suggestion> {
  @suggestions_for((@current() else return []).span)
}

pub fn App.suggestions_for(self, span: Span) -> List<Suggestion> {
  suggestions.suggest(@week, @stretches, span, @history, @names.projects(), @inputs.place)
}

pub fn App.select(edit self, at: Size) {
  if @mode.subject() is not :first_part(_) { @selected = at }
}

// Goes on to the next question, or round to the first.
pub fn App.next_question(edit self) {
  if @current() is some(stretch) { @select_question_after(stretch.span.start) }
}

fn App.select_question_after(edit self, minute: Minute) {
  later = @stretches.find_where(stretch => is_open(stretch) and stretch.span.start > minute)
  @select(later else @stretches.find_where(is_open) else @selected)
}

pub fn App.previous_question(edit self) {
  earlier = @stretches[..@selected].find_last_where(is_open)
  @select(earlier else @stretches.find_last_where(is_open) else @selected)
}

// Answers for whatever she's choosing for. After a first part, she goes on to the rest of its
// stretch, and after a question or a list, to the next question.
pub fn App.choose(edit self, choice: Choice) {
  claim if (old @mode).subject() is :list(listed) {
    adds_just(listed.stretches, @week, old @answers, @answers)
      and (every stretch in listed.stretches { is_answered(@week, @answers, stretch.span, choice) })
      and can_undo_to(@past, old @past, old @answers, old @ends)
  } else if (old self).current() is some(stretch) {
    span = if (old @mode).subject() is :first_part(part) { part } else { stretch.span }
    differ_only_in(span, old @answers, @answers)
      and is_answered(@week, @answers, span, choice)
      and can_undo_to(@past, old @past, old @answers, old @ends)
  } else {
    @answers.list == old @answers.list
  }

  match replace(edit @mode, no_dialog).subject() {
    :stretch => {
      stretch = @current() else return
      @record(stretch.span, choice)
      if is_open(stretch) { @next_question() }
    }
    :first_part(part) => {
      @record(part, choice)
      @selected += 1
    }
    :list(listed) => @record_batch(listed.stretches, List.filled(listed.stretches.size, choice))
  }
}

fn App.record(edit self, span: Span, choice: Choice) {
  proved require has_same_entries(@week, span.start, span.end)

  claim identical(@inputs, old @inputs) and @mode.subject() is :stretch
  claim is_answered(@week, @answers, span, choice)
  claim differ_only_in(span, old @answers, @answers)
  claim can_undo_to(@past, old @past, old @answers, old @ends)

  @remember(span.start)
  _ = @names.intern(choice.label())
  @set_answers(with_answer(@week, @answers, span, choice), span.start)
  @notice = "{@describe(span)} is now {choice.label()}."
}

pub fn App.project_for(self, gap: Span) -> Choice {
  batch.project_beside(@week, @answers, gap) else panic("a gap is listed only if it has a project")
}

// Gives each of the listed gaps its project.
pub fn App.fill_gaps(edit self) {
  claim (old @mode).subject() is :list(listed)
    and adds_just(listed.stretches, @week, old @answers, @answers)
    and can_undo_to(@past, old @past, old @answers, old @ends)

  :list(gaps) = @mode.subject() else panic("she's looking at the gaps")
  @record_batch(gaps.stretches, gaps.stretches.map(gap => @project_for(gap.span)))
}

// Gives each stretch its choice, as one step for undo, and goes on to the next question.
fn App.record_batch(edit self, listed: [Stretch], choices: [Choice]) {
  proved require can_be_listed(listed, @week, @answers) and choices.size == listed.size

  claim identical(@week, old @week) and adds_just(listed, @week, old @answers, @answers)
  claim every at in 0..listed.size { is_answered(@week, @answers, listed[at].span, choices[at]) }
  claim can_undo_to(@past, old @past, old @answers, old @ends)

  minute = (@current() else listed[0]).span.start
  @remember(minute)
  for choice in choices { _ = @names.intern(choice.label()) }
  @set_answers(with_answers(@week, @answers, listed, choices), minute)
  @select_question_after(minute)
  @notice = "Answered {wording.count_and_total(listed)}."
}

// Takes back her answer for the selected stretch.
pub fn App.clear(edit self) {
  claim if (old self).current() is some(stretch) {
    differ_only_in(stretch.span, old @answers, @answers)
      and every answer in @answers.list { not answer.span.overlaps(stretch.span) }
  } else {
    @answers.list == old @answers.list
  }

  claim @answers.list == old @answers.list or can_undo_to(@past, old @past, old @answers, old @ends)

  stretch = @current() else return
  if not @answers.list.any(answer => answer.span.overlaps(stretch.span)) {
    @notice = "You haven't answered for this stretch."
    return
  }

  @remember(stretch.span.start)
  var given = @answers
  given.withdraw(stretch.span)
  @set_answers(given, stretch.span.start)
  @notice = "Your answer for {@describe(stretch.span)} is cleared."
}

pub fn App.is_ended_by_her(self, found: Entry) -> Bool { @ended.has(found) }

pub fn App.timer_to_end(self) -> Timer? {
  @ends.timer_at(@inputs.timers, (try @current()).span.start)
}

// Ends the selected stretch's timer at the time that she typed. With no time, takes her end back.
pub fn App.end_timer(edit self, typed: Str) {
  claim @answers.list == old @answers.list
  claim if fails {
    identical(self, old self)
  } else {
    can_undo_to(@past, old @past, old @answers, old @ends)
  }

  // Just that timer's end changes, and it's to the time that she typed.
  claim if succeeds and (old self).timer_to_end() is some(timer) {
    id = timer_ends.TimerId.new(timer.name, timer.start)
    (every other: timer_ends.TimerId {
      other == id or @ends.by_timer.get(other) == (old @ends).by_timer.get(other)
    })
      and if typed.is_blank() {
        not @ends.by_timer.has(id)
      } else {
        timer_ends.read_end(typed, timer, @inputs.place) returns end
          and @ends.by_timer.get(id) == some(end)
      }
  }

  timer = @timer_to_end() else panic("she's only asked for the end of a timer")
  minute = @stretches[@selected].span.start
  end = if typed.is_blank() { none } else { some(timer_ends.read_end(typed, timer, @inputs.place)) }
  if end is none and @ends.end_of(timer) is none { fail timer_ends.Refusal.not_ended }

  @remember(minute)
  var ends = @ends
  ends.set(timer, end)
  @set_ends(ends, minute)
  @select_question_after(minute)
  @notice = if end is some(at) {
    "You ended the timer at {wording.day_and_time(@inputs.place, at)}."
  } else {
    "Your end for the timer is taken back."
  }
}

pub fn App.undo(edit self) {
  claim if (old @past).is_empty() {
    @answers.list == old @answers.list and @ends == old @ends
  } else {
    can_undo_to(old @past, @past, @answers, @ends)
  }

  earlier = @past.pop() else {
    @notice = "There's nothing to undo."
    return
  }

  @names = earlier.names
  if earlier.ends != @ends { @set_ends(earlier.ends, earlier.minute) }
  @set_answers(earlier.answers, earlier.minute)
  @notice = "Undone."
}

// Whether `past` has one more step than `before`, which goes back to these answers and ends.
spec fn can_undo_to(
  past: [Frozen<Earlier>],
  before: [Frozen<Earlier>],
  given: Answers,
  ends: Ends,
) -> Bool {
  past.last() is some(step)
    and step.answers.list == given.list
    and step.ends == ends
    and identical(past[..past.size - 1], before)
}

fn App.remember(edit self, minute: Minute) {
  @past.push(Frozen.of(Earlier { answers: @answers, ends: @ends, names: @names, minute }))
}

fn App.set_ends(edit self, take ends: Ends, minute: Minute) {
  LaidOut { week, history, ended } = @inputs.lay_out(ends)
  @history = Frozen.of(history)
  @ended = Frozen.of(ended)
  @ends = ends
  @stretches = shown_stretches(week, @answers)
  @week = Frozen.of(week)
  @mode = no_dialog
  @show_change_at(minute)
}

fn App.set_answers(edit self, take given: Answers, minute: Minute) {
  @answers = given
  @stretches = shown_stretches(@week, @answers)
  @mode = no_dialog
  @show_change_at(minute)
}

// Selects the stretch that has this minute, or else the one before it.
fn App.show_change_at(edit self, minute: Minute) {
  @select(@stretches.find_last_where(stretch => stretch.span.start <= minute) else 0)
  @compare_sheet()
}

// Returns the text for the sheet's file, or none while a question is open.
pub fn App.finished_sheet(self) -> Text? {
  report.finished_csv(@week, @answers, @inputs.billing, @inputs.sheet_times)
}

pub fn App.note_written(edit self, csv: Str) {
  @written_sheet = copy csv.bytes
  @compare_sheet()
}

fn App.compare_sheet(edit self) {
  written = @written_sheet else return
  @sheet_file = if @finished_sheet() is some(csv) and csv.bytes == written {
    :current
  } else {
    :out_of_date
  }
}

pub fn App.describe(self, span: Span) -> Text {
  "{wording.day_name(@inputs.place, span)} {wording.times(@inputs.place, span)}"
}
