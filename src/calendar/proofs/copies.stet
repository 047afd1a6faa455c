// What the steps of `combine` tell each other, so that an entry can be traced back to its event.
part of copies

spec fn has_source(
  meeting: Meeting,
  exports: [Export],
  settings: Preferences,
  window: Span,
) -> Bool {
  any export in exports {
    any event in export.events {
      is_of(meeting, event, settings, window) and not is_ignored(event, export, exports)
    }
  }
}

spec fn is_of(meeting: Meeting, event: Event, settings: Preferences, window: Span) -> Bool {
  shows(event, window, meeting.span, meeting.kind, meeting.title)
    and event.choices(settings) returns _
    and event.choices(settings) == meeting.choices
}

// Whether these events have one UID, and no other event has it.
spec fn is_family(family: [Filed], exports: [Export]) -> Bool {
  every one in family {
    is_in_its_file(one, exports)
      and (every other in family { other.event.uid == one.event.uid })
      and (one.event.uid.is_empty() or every file, export in exports {
        every event in export.events { event.uid != one.event.uid or holds(family, file, event) }
      })
  }
}

spec fn is_in_its_file(one: Filed, exports: [Export]) -> Bool {
  one.file < exports.size and any event in exports[one.file].events { identical(event, one.event) }
}

// Whether each event so far is under its own UID.
spec fn are_filed(by_uid: Map<(Text, Size?), List<Filed>>, exports: [Export]) -> Bool {
  every key, family in by_uid {
    every one in family {
      is_in_its_file(one, exports)
        and one.event.uid == key.0
        and (key.0.is_empty() or key.1 is none)
    }
  }
}

// Whether each of these events that has a UID is in its family.
spec fn has_all(by_uid: Map<(Text, Size?), List<Filed>>, file: Int, events: [Event]) -> Bool {
  every event in events {
    event.uid.is_empty()
      or (by_uid.get((event.uid, none)) is some(family) and holds(family, file, event))
  }
}

spec fn is_among(one: Filed, list: [Filed]) -> Bool { holds(list, one.file, one.event) }

spec fn holds(family: [Filed], file: Int, event: Event) -> Bool {
  any one in family { one.file == file and identical(one.event, event) }
}

// Whether this one's file is as far on as every copy of it in the family.
spec fn is_current(one: Filed, family: [Filed]) -> Bool {
  every other in family {
    if identical(other.event.replaces, one.event.replaces) {
      any own in family { own.file == one.file and keeps_up(own.event, other.event) }
    }
  }
}

// Whether these are occurrences of the family, and none of their copies is left out.
spec fn are_copies(copies: [Filed], family: [Filed]) -> Bool {
  every one in copies {
    is_among(one, family) and one.event.replaces is not none and every other in family {
      not identical(other.event.replaces, one.event.replaces) or is_among(other, copies)
    }
  }
}

proof fn current_is_not_ignored(one: Filed, family: [Filed], exports: [Export]) {
  require is_family(family, exports) and is_among(one, family)

  claim one.file < exports.size
    and (not is_current(one, family) or not is_ignored(one.event, exports[one.file], exports))
}

proof fn newest_is_current(one: Filed, copies: [Filed], family: [Filed]) {
  require are_copies(copies, family) and is_among(one, copies) and is_not_behind(one.file, copies)

  claim is_among(one, family) and is_current(one, family)
}
