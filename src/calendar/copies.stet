// Turns her calendars into entries. An old export may lie beside a new one, so several calendars
// can have a copy of one event. Which file a calendar came from plays no part.
import time { Date }
import ../entry { Choice, Entry, Kind }
import ../keywords { Keywords }
import ../local_time { resolve }
import ../span { Span }
import ./events { Calendar, Event, Replaced, Version }
import ./schedule { Problem }

part moves, proofs/copies

// One odd event in years of appointments mustn't stop the sheet, so it's left out and reported.
pub data Skipped { title: Text, problem: Problem }

// What all of her calendars come to.
pub data Appointments { entries: List<Entry> = [], skipped: List<Skipped> = [] }

// An event, with its calendar's number and its position among the events of all the calendars. Only
// a moved occurrence can be in doubt, and `fate` says when.
data Sourced { calendar: Size, position: Size, event: read Event, is_in_doubt: Bool = false }

// One occurrence of an event.
data Meeting {
  calendar: Size,
  position: Size,
  span: Span,
  kind: Kind,
  title: Text,
  choices: List<Choice?>,
}

// What has been found so far. An event that's skipped comes with its position.
type Findings { meetings: List<Meeting> = [], skipped: List<(Size, Skipped)> = [] }

// Returns the entries that reach into `window`.
pub fn combine(take calendars: List<Calendar>, keywords: Keywords, window: Span) -> Appointments {
  // Each entry comes from an event that isn't canceled, declined or ignored, and it's firm only if
  // that event is.
  claim if have_true_digests(old calendars) {
    every entry in result.entries {
      any calendar in old calendars {
        any event in calendar.events {
          is_entry_of(entry, event, keywords, window)
            and not is_ignored(event, calendar, old calendars)
        }
      }
    }
  }

  // From here on, neither the calendars' order nor a duplicate of one can make any difference.
  findings = findings_in(distinct(calendars), keywords, window)
  Appointments {
    entries: entries_of(findings.meetings),
    skipped: findings.skipped.sorted_by(one => one.0).map(one => one.1),
  }
}

// Whether calendars with the same digest have the same events.
spec fn have_true_digests(calendars: [Calendar]) -> Bool {
  every a in calendars {
    every b in calendars { a.digest != b.digest or identical(a, b) }
  }
}

spec fn is_entry_of(entry: Entry, event: Event, keywords: Keywords, window: Span) -> Bool {
  shows(event, window, entry.span, entry.kind, entry.title)
    and event.choices(keywords) returns _
    and event.choices(keywords).has(entry.choice)
}

// Whether the event takes place at this time, with this title, and is at least as firm.
spec fn shows(event: Event, window: Span, span: Span, kind: Kind, title: Text) -> Bool {
  opaque

  event.kind is some(stated)
    and (kind == stated or kind is :tentative)
    and title == event.title
    and takes_place(event, window, span)
}

spec fn takes_place(event: Event, window: Span, span: Span) -> Bool {
  any replaced: List<Replaced> {
    event.spans(window, replaced) returns spans and spans.has(span)
  }
}

// Whether some calendar has a copy of the event that's newer than any in the event's own calendar.
spec fn is_ignored(event: Event, home: Calendar, calendars: [Calendar]) -> Bool {
  not event.uid.is_empty() and any calendar in calendars {
    any other in calendar.events {
      other.uid == event.uid
        and identical(other.replaces, event.replaces)
        and not any own in home.events { own.uid == event.uid and keeps_up(own, other) }
    }
  }
}

spec fn keeps_up(own: Event, other: Event) -> Bool {
  (own.replaces is none) == (other.replaces is none) and own.version >= other.version
}

fn distinct(take calendars: List<Calendar>) -> List<Calendar> {
  claim every kept in result {
    any given in old calendars { identical(kept, given) }
  }

  claim every given in old calendars {
    any kept in result { kept.digest == given.digest }
  }

  calendars.sort_by(calendar => calendar.digest)
  calendars.dedup_by(calendar => calendar.digest)
  calendars
}

fn findings_in(calendars: [Calendar], keywords: Keywords, window: Span) -> Findings {
  claim every meeting in result.meetings { has_source(meeting, calendars, keywords, window) }

  var findings = Findings {}
  for _, family in families(calendars) {
    findings.add_family(family, keywords, window)
    prove every one in family {
      one.calendar < calendars.size
        and (not is_current(one, family)
          or not is_ignored(one.event, calendars[one.calendar], calendars))
    } by {
      current_is_not_ignored(one, family, calendars)
    }
  }

  findings
}

fn entries_of(meetings: [Meeting]) -> List<Entry> {
  claim every entry in result {
    any meeting in meetings {
      entry.span == meeting.span
        and entry.kind == meeting.kind
        and entry.title == meeting.title
        and meeting.choices.has(entry.choice)
    }
  }

  var entries = Set<Entry>()
  for meeting in meetings.sorted_by(one => one.position) {
    for choice in meeting.choices {
      entries.add(Entry { span: meeting.span, kind: meeting.kind, title: meeting.title, choice })
    }
  }

  entries.keys()
}

// Groups the events by UID. Those that have none are only related within their own calendar.
fn families(calendars: [Calendar]) -> Map<(Text, Size?), List<Sourced>> {
  claim every _, family in result { is_family(family, calendars) }

  var by_uid = Map<(Text, Size?), List<Sourced>>(), position = 0
  for number, calendar in calendars {
    invariant are_grouped(by_uid, calendars)

    for at, event in calendar.events {
      invariant every done in 0..number { has_all(by_uid, done, calendars[done].events) }
      invariant has_all(by_uid, number, calendar.events[..at])

      scope: Size? = if event.uid.is_empty() { number } else { none }
      by_uid.get_or_insert((event.uid, scope), [])
        .push(Sourced { calendar: number, position, event })
      position += 1
    }
  }

  by_uid
}

// A family has the copies of a series or a single event, and of its moved or canceled occurrences.
fn Findings.add_family(edit self, family: [Sourced], keywords: Keywords, window: Span) {
  claim every meeting in @meetings {
    (old @meetings).has(meeting) or any one in family {
      is_of(meeting, one.event, keywords, window) and is_current(one, family)
    }
  }

  series_copies = family.filter(one => one.event.replaces is none)
  series = newest(series_copies)
  prove every one in series { is_among(one, family) and is_current(one, family) }

  latest = LatestSeries.of(series_copies)
  var replaced = List<Replaced>()
  for _, copies in by_occurrence(family, series) {
    // Each meeting that has been added comes from a copy that's current.
    invariant every meeting in @meetings {
      (old @meetings).has(meeting) or any one in family {
        is_of(meeting, one.event, keywords, window) and is_current(one, family)
      }
    }

    kept = not_dropped(copies, latest)
    prove every one in kept { is_among(one, family) and is_current(one, family) } by {
      newest_is_current(one, copies, family)
    }

    replaced += kept.filter_map(one => one.event.replaces)
    @add_copies(kept, [], keywords, window)
  }

  @add_copies(series, replaced, keywords, window)
}

// Returns the copies that aren't ignored. They're all in one calendar, unless the newest tie.
fn newest(copies: [Sourced]) -> List<Sourced> {
  // Nothing is kept from a calendar if another is ahead of it, and no newest copy is lost.
  claim every kept in result {
    is_among(kept, copies) and has_a_newest(kept.calendar, copies)
  }

  claim every one in copies {
    if every other in copies { other.event.version <= one.event.version } {
      any kept in result { identical(kept, one) }
    }
  }

  // An older copy never counts beside a newer one from another calendar.
  claim every a in result {
    every b in result {
      a.calendar == b.calendar or a.event.version == b.event.version
    }
  }

  latest = of_last_version(copies)
  best = latest.first() else return []
  if latest.any(one => one.calendar != best.calendar) { return latest }

  // Events within one calendar aren't copies of each other.
  copies.filter(one => one.calendar == best.calendar)
}

// Whether this calendar has a copy that's as new as any.
spec fn has_a_newest(calendar: Size, copies: [Sourced]) -> Bool {
  every other in copies {
    any own in copies {
      own.calendar == calendar and own.event.version >= other.event.version
    }
  }
}

fn of_last_version(copies: [Sourced]) -> List<Sourced> {
  best = copies.max_by(one => one.event.version) else return []
  copies.filter(one => one.event.version == best.event.version)
}

fn Findings.add_copies(
  edit self,
  copies: [Sourced],
  replaced: [Replaced],
  keywords: Keywords,
  window: Span,
) {
  claim every meeting in @meetings {
    (old @meetings).has(meeting)
      or any one in copies { is_of(meeting, one.event, keywords, window) }
  }

  var meetings = List<Meeting>()
  for Sourced { calendar, position, event, is_in_doubt } in copies {
    invariant every meeting in meetings {
      any one in copies { is_of(meeting, one.event, keywords, window) }
    }

    stated = event.kind else continue
    spans = event.spans(window, replaced) catch problem {
      @skipped.push((position, Skipped { title: event.title, problem }))
      continue
    }

    if spans.is_empty() { continue }
    choices = event.choices(keywords)
    meetings += spans.map(span => Meeting {
      calendar,
      position,
      span,
      kind: if is_in_doubt or has_stray_exception(event, span, replaced, copies) {
        :tentative
      } else {
        stated
      },
      title: event.title,
      choices,
    })
  }

  calendars = Set.of(copies.map(one => one.calendar)).keys()
  @meetings += if calendars.size > 1 { reconcile(meetings, calendars) } else { meetings }
}

// Whether an EXDATE or a RECURRENCE-ID is written with the date of this occurrence of a series, but
// matches no occurrence. It may have been meant for this one.
fn has_stray_exception(event: Event, span: Span, replaced: [Replaced], series: [Sourced]) -> Bool {
  if event.replaces is not none { return false }
  :timed(times) = event.timing else return false
  date = times.date_of(span)
  times.has_stray_exdate(date) or replaced.any(id => {
    id.times.any(when => when.date() == date and not series.any(one => one.event.has(when)))
  })
}

// Merges the meetings of copies that tie, which are in these calendars.
fn reconcile(meetings: [Meeting], calendars: [Size]) -> List<Meeting> {
  // A meeting is firm exactly when each of the calendars has it, and none has it in doubt.
  claim every merged in result {
    (merged.kind is :appointment) == is_undoubted(merged, meetings, calendars)
  }

  claim every merged in result { merged.kind is :appointment | :tentative }

  // None is made up, and each is there just once.
  claim every merged in result {
    any one in meetings { is_alike(one, merged) and one.title == merged.title }
  }

  claim every one in meetings {
    any merged in result { is_alike(one, merged) }
  }

  claim every i in 0..result.size {
    every j in 0..i { not is_alike(result[i], result[j]) }
  }

  meetings
    .group_by(one => (one.span, one.choices))
    .map((_, alike) => Meeting { ..alike[0], kind: agreed_kind(alike, calendars) })
}

spec fn is_alike(a: Meeting, b: Meeting) -> Bool { a.span == b.span and a.choices == b.choices }

spec fn is_undoubted(merged: Meeting, meetings: [Meeting], calendars: [Size]) -> Bool {
  (every calendar in calendars {
    any one in meetings { one.calendar == calendar and is_alike(one, merged) }
  }) and every one in meetings { not is_alike(one, merged) or one.kind is :appointment }
}

fn agreed_kind(alike: [Meeting], calendars: [Size]) -> Kind {
  is_in_all = calendars.all(calendar => alike.any(one => one.calendar == calendar))
  if is_in_all and alike.all(one => one.kind is :appointment) { :appointment } else { :tentative }
}
