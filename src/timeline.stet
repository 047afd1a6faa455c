// Lays the entries and the answers over the working hours, and cuts the week into stretches.
import ./answers { Answer, Answers, differ_only_in, gives, says }
import ./entry { Choice, Entry }
import ./span { Minute, Span }

// What's known about a week before she has answered anything. `midnights` has the start of each of
// its days, Monday first.
pub data Week {
  span: Span,
  midnights: List<Minute>,
  hours: List<Span>,
  entries: List<Entry>,
  now: Minute,
} where midnights.size > 0

pub table Question | label: Str {
  gap              | "Unclaimed"
  overlap          | "Claimed twice"
  no_project       | "No project"
  timer_left_on    | "Timer left on"
  tentative        | "Tentative"
  after_hours      | "After hours"
  changed          | "New claim"
}

pub type Status =
  | answered(Choice)  // by her
  | claimed(Choice)   // by entries that leave no doubt
  | open(Question)
  | to_come
  | off  // outside her hours, with nothing on it

pub fn Status.choice(self) -> Choice? {
  match self {
    :answered(choice) | :claimed(choice) => choice
    :open(_) | :to_come | :off => none
  }
}

// Whether she has answered for it, even if there's a new claim since.
pub fn Status.has_answer(self) -> Bool { self is :answered(_) | :open(:changed) }

pub data Stretch { span: Span, status: Status }

// Monday is day 0.
pub fn Week.day_of(self, minute: Minute) -> Size {
  // A day has the minutes from its midnight up to the next.
  claim if @midnights.is_sorted() {
    every day in 1..@midnights.size { (@midnights[day] <= minute) == (day <= result) }
  }

  @midnights[1..].count(midnight => midnight <= minute)
}

pub fn Week.is_working(self, minute: Minute) -> Bool { @hours.any(hours => hours.has(minute)) }

pub fn Week.entries_at(self, minute: Minute) -> List<Entry> {
  @entries.filter(entry => entry.span.has(minute))
}

// Whether the entries make this minute a break, or will once it has passed.
pub fn Week.is_break(self, minute: Minute) -> Bool {
  judge(@entries_at(minute), @is_working(minute)) == :claimed(:on_break)
}

pub fn Week.status_at(self, answers: Answers, minute: Minute) -> Status {
  // Nothing is charged unless she said so, or the entries leave no doubt.
  claim if result is :answered(choice) { gives(answers.list, minute, choice) }
  claim if result is :claimed(choice) { leaves_no_doubt(self, minute, choice) }

  // No minute is charged on the word of forgotten timers alone.
  claim if result is :claimed(_) {
    any entry in @entries {
      entry.span.has(minute)
        and entry.kind is not :running_timer
        and not (entry.kind is :timer and entry.span.length() > 12 * 60)
    }
  }

  // She isn't asked about a minute that leaves no doubt. It's charged, unless she has answered.
  claim every choice: Choice {
    if leaves_no_doubt(self, minute, choice) {
      result == :claimed(choice) or any answer in answers.list { answer.span.has(minute) }
    }
  }

  // Of the minutes that she hasn't answered for, she's asked about just those that have passed, are
  // within her hours or have an entry, and aren't settled.
  claim (result is :to_come | :off)
    == (result.choice() is none
      and not needs_settling(self, minute)
      and not any answer in answers.list { answer.span.has(minute) })

  claim result.has_answer() == any answer in answers.list { answer.span.has(minute) }

  // Her answer stands unless an entry makes a claim that she didn't see. Then she's asked again,
  // even if the minute is still to come.
  claim every answer in answers.list {
    if answer.span.has(minute) {
      if knew_every_claim(self, minute, answer) {
        result == :answered(answer.choice)
      } else {
        result == :open(:changed)
      }
    }
  }

  present = @entries_at(minute)
  is_working = @is_working(minute)
  if answers.list.first_where(given => given.span.has(minute)) is some(answer) {
    is_changed = present.any(entry => is_news(entry, answer))
    return if is_changed { :open(:changed) } else { :answered(answer.choice) }
  }

  if present.is_empty() and not is_working { return :off }
  if minute >= @now { return :to_come }
  judge(present, is_working)
}

fn is_news(entry: Entry, answer: Answer) -> Bool {
  entry.choice is some(choice) and choice != answer.choice and not answer.seen.has(choice)
}

// Decides a minute that has passed by the entries on it.
fn judge(present: [Entry], is_working: Bool) -> Status {
  first = present.first() else return :open(:gap)
  if present.any(entry => entry.choice != first.choice) { return :open(:overlap) }
  choice = first.choice else return :open(if present.size > 1 { :overlap } else { :no_project })
  if not present.any(entry => entry.is_certain()) {
    is_timer = present.any(entry => entry.is_left_on())
    return :open(if is_timer { :timer_left_on } else { :tentative })
  }

  if not is_working and choice is :project(_) { return :open(:after_hours) }
  :claimed(choice)
}

spec fn leaves_no_doubt(week: Week, minute: Int, choice: Choice) -> Bool {
  minute < week.now
    and (choice is :on_break or any hours in week.hours { hours.has(minute) })
    and (any entry in week.entries { entry.span.has(minute) and is_believed(entry) })
    and every entry in week.entries { not entry.span.has(minute) or entry.choice == some(choice) }
}

// A firm appointment, or a timer that was stopped within 12 hours.
spec fn is_believed(entry: Entry) -> Bool {
  entry.kind is :appointment or (entry.kind is :timer and entry.span.end - entry.span.start <= 720)
}

spec fn knew_every_claim(week: Week, minute: Int, answer: Answer) -> Bool {
  every entry in week.entries {
    if entry.span.has(minute) and entry.choice is some(claimed) {
      claimed == answer.choice or any seen in answer.seen { seen == claimed }
    }
  }
}

// Whether no answer for any minute of the week has a claim against it that she didn't see.
pub spec fn contradicts_no_answer(week: Week, answers: Answers) -> Bool {
  every minute in week.span.start..week.span.end {
    every answer in answers.list {
      not answer.span.has(minute) or knew_every_claim(week, minute, answer)
    }
  }
}

spec fn needs_settling(week: Week, minute: Int) -> Bool {
  minute < week.now
    and ((any hours in week.hours { hours.has(minute) })
      or any entry in week.entries { entry.span.has(minute) })
}

// An answer settles or reopens no minute but its own.
pub proof fn others_stand(week: Week, span: Span, before: Answers, after: Answers, minute: Minute) {
  require differ_only_in(span, before, after) and not span.has(minute)

  claim week.status_at(after, minute) == week.status_at(before, minute)

  prove every answer in before.list {
    if answer.span.has(minute) { says(after.list, minute, answer.choice, answer.seen) }
  }

  prove every answer in after.list {
    if answer.span.has(minute) { says(before.list, minute, answer.choice, answer.seen) }
  }
}

// Cuts the week wherever a day, an entry, an answer or her hours begin or end.
pub fn Week.cut(self, answers: Answers) -> List<Stretch> {
  // Each minute of the week is in exactly one stretch, which has that minute's status.
  claim tiles(result, @span.start, @span.end)
  claim every i in 0..result.size {
    every j in 0..i { result[j].span.end <= result[i].span.start }
  }

  claim every minute in @span.start..@span.end {
    any stretch in result { stretch.span.has(minute) }
  }

  claim every stretch in result {
    @span.start <= stretch.span.start and stretch.span.end <= @span.end
  }

  claim result.sum(stretch => stretch.span.length()) == @span.length()
  claim every stretch in result {
    every minute in stretch.span.start..stretch.span.end {
      stretch.status == @status_at(answers, minute)
    }
  }

  // No stretch runs past midnight, and all of its minutes have the same entries.
  claim every stretch in result {
    every midnight in @midnights { not stretch.span.start < midnight < stretch.span.end }
  }

  claim every stretch in result { has_same_entries(self, stretch.span.start, stretch.span.end) }

  var stretches = List<Stretch>(), start: Minute = @span.start
  while start < @span.end {
    // The stretches so far cover the week up to `start`.
    invariant @span.start <= start <= @span.end and tiles(stretches, @span.start, start)
    invariant stretches.sum(stretch => stretch.span.length()) == start - @span.start

    end = @next_edge(answers, start)
    stretches.push(Stretch { span: Span { start, end }, status: @status_at(answers, start) })
    start = end
  }

  stretches
}

// Whether no entry begins or ends between these two minutes.
pub spec fn has_same_entries(week: Week, start: Int, end: Int) -> Bool {
  every entry in week.entries {
    not start < entry.span.start < end and not start < entry.span.end < end
  }
}

pub spec fn tiles(stretches: [Stretch], start: Int, end: Int) -> Bool {
  if stretches.size == 0 { return start == end }
  stretches[0].span.start == start
    and stretches[stretches.size - 1].span.end == end
    and every i in 1..stretches.size { stretches[i - 1].span.end == stretches[i].span.start }
}

// Adding up stretches comes to the same as counting their minutes one by one.
pub proof fn sum_by_minute(
  stretches: [Stretch],
  start: Int,
  end: Int,
  time: fn(Stretch) -> Int,
  counts: fn(Int) -> Bool,
) {
  require tiles(stretches, start, end)
  require every stretch in stretches {
    every minute in stretch.span.start..stretch.span.end {
      time(stretch) == if counts(minute) { stretch.span.end - stretch.span.start } else { 0 }
    }
  }

  claim start <= end and stretches.sum(time) == range_list(start, end).count(counts)

  last = stretches.last() else return
  sum_by_minute(stretches[..stretches.size - 1], start, last.span.start, time, counts)
  prove range_list(last.span.start, end).count(counts) == time(last)
}

// Returns the first minute after `start` at which anything begins or ends.
fn Week.next_edge(self, answers: Answers, start: Minute) -> Minute {
  require start < @span.end

  claim start < result <= @span.end
  claim every minute in start..result { @status_at(answers, minute) == @status_at(answers, start) }
  claim every midnight in @midnights { not start < midnight < result }
  claim has_same_entries(self, start, result)

  var edge = sooner(@span.end, @now, start)
  for midnight in @midnights { edge = sooner(edge, midnight, start) }
  edge = first_edge(@hours, start, edge)
  edge = first_edge(@entries.map(entry => entry.span), start, edge)
  edge = first_edge(answers.list.map(answer => answer.span), start, edge)
  prove every minute in start..edge {
    @status_at(answers, minute) == @status_at(answers, start)
  } by {
    same_status(self, answers, minute, start)
  }

  edge
}

proof fn same_status(week: Week, answers: Answers, a: Minute, b: Minute) {
  require (a < week.now) == (b < week.now)
  require every hours in week.hours { hours.has(a) == hours.has(b) }
  require every entry in week.entries { entry.span.has(a) == entry.span.has(b) }
  require every answer in answers.list { answer.span.has(a) == answer.span.has(b) }

  claim week.status_at(answers, a) == week.status_at(answers, b)

  filter_same(week.entries, entry => entry.span.has(a), entry => entry.span.has(b))
}

// Returns the first start or end of a span that's after `start`, or `limit` if none is before that.
fn first_edge(spans: [Span], start: Minute, limit: Minute) -> Minute {
  require start < limit

  claim start < result <= limit
  claim every span in spans {
    not start < span.start < result and not start < span.end < result
  }

  var edge = limit
  for span in spans {
    edge = sooner(sooner(edge, span.start, start), span.end, start)
  }

  edge
}

fn sooner(edge: Minute, other: Minute, after: Minute) -> Minute {
  if after < other < edge { other } else { edge }
}
