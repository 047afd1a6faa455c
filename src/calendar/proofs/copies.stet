// What the steps of `combine` tell each other, so that an entry can be traced back to its event.
part of copies

spec fn has_source(
  meeting: Meeting,
  calendars: [Calendar],
  keywords: Keywords,
  window: Span,
) -> Bool {
  any calendar in calendars {
    any event in calendar.events {
      is_of(meeting, event, keywords, window) and not is_ignored(event, calendar, calendars)
    }
  }
}

spec fn is_of(meeting: Meeting, event: Event, keywords: Keywords, window: Span) -> Bool {
  shows(event, window, meeting.span, meeting.kind, meeting.title)
    and event.choices(keywords) returns _
    and event.choices(keywords) == meeting.choices
}

// Whether these events have one UID, and no other event has it.
spec fn is_family(family: [Sourced], calendars: [Calendar]) -> Bool {
  every one in family {
    is_in_its_calendar(one, calendars)
      and (every other in family { other.event.uid == one.event.uid })
      and (one.event.uid.is_empty() or every number, calendar in calendars {
        every event in calendar.events {
          event.uid != one.event.uid or holds(family, number, event)
        }
      })
  }
}

spec fn is_in_its_calendar(one: Sourced, calendars: [Calendar]) -> Bool {
  one.calendar < calendars.size
    and any event in calendars[one.calendar].events { identical(event, one.event) }
}

// Whether each event so far is under its own UID.
spec fn are_grouped(by_uid: Map<(Text, Size?), List<Sourced>>, calendars: [Calendar]) -> Bool {
  every key, family in by_uid {
    every one in family {
      is_in_its_calendar(one, calendars)
        and one.event.uid == key.0
        and (key.0.is_empty() or key.1 is none)
    }
  }
}

// Whether each of these events that has a UID is in its family.
spec fn has_all(by_uid: Map<(Text, Size?), List<Sourced>>, calendar: Int, events: [Event]) -> Bool {
  every event in events {
    event.uid.is_empty()
      or (by_uid.get((event.uid, none)) is some(family) and holds(family, calendar, event))
  }
}

spec fn is_among(one: Sourced, list: [Sourced]) -> Bool { holds(list, one.calendar, one.event) }

spec fn holds(family: [Sourced], calendar: Int, event: Event) -> Bool {
  any one in family { one.calendar == calendar and identical(one.event, event) }
}

// Whether this one's calendar is as far on as every copy of it in the family.
spec fn is_current(one: Sourced, family: [Sourced]) -> Bool {
  every other in family {
    if identical(other.event.replaces, one.event.replaces) {
      any own in family {
        own.calendar == one.calendar and keeps_up(own.event, other.event)
      }
    }
  }
}

// Whether these are occurrences of the family, and none of their copies is left out.
spec fn are_copies(copies: [Sourced], family: [Sourced]) -> Bool {
  every one in copies {
    is_among(one, family) and one.event.replaces is not none and every other in family {
      not identical(other.event.replaces, one.event.replaces) or is_among(other, copies)
    }
  }
}

proof fn current_is_not_ignored(one: Sourced, family: [Sourced], calendars: [Calendar]) {
  require is_family(family, calendars) and is_among(one, family)

  claim one.calendar < calendars.size
    and (not is_current(one, family)
      or not is_ignored(one.event, calendars[one.calendar], calendars))
}

proof fn newest_is_current(one: Sourced, copies: [Sourced], family: [Sourced]) {
  require are_copies(copies, family)
    and is_among(one, copies)
    and has_a_newest(one.calendar, copies)

  claim is_among(one, family) and is_current(one, family)
}
