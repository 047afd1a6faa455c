// Changes to a drawn folder of calendars that have to leave her week as it was.
import random
import system { FakeDisk }
import ../entry { Entry }
import ../testing/drawn_calendars {
  Drawn, Stamped, draw_event, draw_folders, drawn_file, load_drawn,
}
import ../testing/draws { pick }
import ../testing/folders { claimed_in, expect_same_week, load_folder }
import ../testing/ics { bob_declines, canceled, file_of, sent_as, she_declines }
import ../timeline { Stretch }
import ../timer_ends { Ends }

with Fs, Disk, FileInfo, FileControl = FakeDisk.new()

// All that she's shown about each stretch.
fn outcome(files: [List<Drawn>]) -> List<(Stretch, List<Entry>)> {
  inputs = load_drawn(files)
  week = inputs.week(inputs.ends)
  week.cut(inputs.answers).map(stretch => (stretch, week.entries_at(stretch.span.start)))
}

test "renaming the files, or duplicating one, changes nothing" (seed: u64) {
  var rng = random.new(seed)
  for files in draw_folders(edit rng) {
    var renamed = files + [pick(edit rng, files)]
    rng.shuffle(edit renamed)
    expect outcome(renamed) == outcome(files)
  }
}

test "joining calendars into files changes nothing, even if one is there twice" (seed: u64) {
  var rng = random.new(seed)
  for files in draw_folders(edit rng) {
    var calendars = files + [pick(edit rng, files)], joined: List<Text> = [""]
    rng.shuffle(edit calendars)
    for at, calendar in calendars {
      if at > 0 and rng.below(3) == 0 { joined.push("") }
      joined[joined.size - 1] += drawn_file(calendar)
    }

    (together, apart) = (load_folder(joined), load_drawn(files))
    expect together.week(Ends {}).entries == apart.week(Ends {}).entries
      and together.skipped == apart.skipped
  }
}

test "a file of older copies changes nothing, whatever they say" (seed: u64) {
  var rng = random.new(seed)
  for files in draw_folders(edit rng) {
    older = List.filled_by(8, _ => draw_event(edit rng)).filter(event => {
      event.uid is not :missing and files.any(file => file.any(newer => {
        newer.uid == event.uid
          and newer.replaces() == event.replaces()
          and newer.version() > event.version()
      }))
    })

    expect outcome(files + [older]) == outcome(files)
    expect load_drawn(files + [older]).skipped == load_drawn(files).skipped
  }
}

test "an old export of a series changes nothing, whatever exceptions it had" (seed: u64) {
  var rng = random.new(seed)
  for drawn in draw_folders(edit rng) {
    whole = Drawn { ..draw_event(edit rng), uid: :shared, shape: :daily(none) }
    files = (drawn + [[whole]]).map(file => file.map(event => Drawn { ..event, stamped: :later }))
    older = List.filled_by(4, _ => {
      Drawn { ..draw_event(edit rng), uid: :shared, sequence: :missing, stamped: :earlier }
    })

    expect outcome(files + [older]) == outcome(files)
    expect load_drawn(files + [older]).skipped == load_drawn(files).skipped
  }
}

test "an export with a lower SEQUENCE for its series changes nothing, whatever its DTSTAMPs" (
  seed: u64,
) {
  var rng = random.new(seed)
  for drawn in draw_folders(edit rng) {
    whole = Drawn { ..draw_event(edit rng), uid: :shared, shape: :daily(none) }
    files = drawn + [[Drawn { ..whole, sequence: :ten }]]
    old_series = Drawn { ..whole, sequence: :two, stamped: pick(edit rng, Stamped.all) }

    // An exception is old too, unless it's as new as any of the other files' copies of it.
    exceptions = List
      .filled_by(8, _ => Drawn { ..draw_event(edit rng), uid: :shared })
      .filter(event => {
        copies = files.flat_map(file => file.filter(other => {
          other.uid is :shared and other.replaces() == event.replaces()
        }))

        event.replaces() is not none
          and (copies.is_empty() or copies.any(other => other.version() > event.version()))
      })

    older = [old_series] + exceptions
    expect outcome(files + [older]) == outcome(files)
    expect load_drawn(files + [older]).skipped == load_drawn(files).skipped
  }
}

test "a cancellation calls off each of its own events, and no others" (seed: u64) {
  var rng = random.new(seed)
  for files in draw_folders(edit rng) {
    [first, second, third] =
      files.map(file => file.map(event => event.text())) else panic("a folder has three files")
    published = sent_as(pick(edit rng, ["PUBLISH", "REQUEST"]), file_of(second))
    notice = sent_as(pick(edit rng, ["CANCEL", "cancel"]), file_of(third))
    called_off = file_of(third.map(event => "{canceled} {event}"))

    // The notice may share its file with another calendar.
    expect claimed_in(load_folder([file_of(first), published + notice]))
      == claimed_in(load_folder([file_of(first), file_of(second) + called_off]))
  }
}

test "a reply or a proposal changes nothing, apart from what she declines in a reply" (seed: u64) {
  var rng = random.new(seed)
  guests = [bob_declines, bob_declines.replace("DECLINED", "ACCEPTED"), ""]
    + ["ACCEPTED", "TENTATIVE"].map(reply => she_declines.replace("DECLINED", reply))
  for files in draw_folders(edit rng) {
    [first, second, third] = files else panic("a folder has three files")
    method = pick(edit rng, ["COUNTER", "DECLINECOUNTER", "REFRESH", "REPLY", "REPLY"])
    events = third.map(event => "{event.text()} {pick(edit rng, guests)}")
    message = sent_as(pick(edit rng, [copy method, method.lower_ascii()]), file_of(events))
    counted = events.filter(event => method == "REPLY" and event.contains(she_declines))
    expect_same_week(
      [drawn_file(first), drawn_file(second) + message],
      [drawn_file(first), drawn_file(second), file_of(counted)],
    )
  }
}

// Each would add to a drawn event's occurrences, take one away or make it unreadable.
const repeat_lines: List<Text> = [
  "RRULE:FREQ=DAILY",
  "RRULE:FREQ=HOURLY",
  "RDATE:20261209T100000",
  "RDATE;VALUE=PERIOD:20261209T100000/PT1H",
  "EXDATE:20261207,20261208",
  "EXDATE;TZID=Mars:20261208T100000",
  "EXRULE:FREQ=DAILY",
]

test "a moved occurrence is just that one, whatever it says about repeats" (seed: u64) {
  var rng = random.new(seed)
  for drawn in draw_folders(edit rng) {
    files = Set.of(drawn).keys()  // Duplicates would stop being duplicates.
    repeating = files.map(file => file_of(file.map(event => {
      lines = repeat_lines.filter(_ => event.replaces() is not none and rng.below(3) == 0)
      "{event.text()} {lines.join(" ")}"
    })))

    // These lines change a file's digest, and so may change the order and the titles of entries.
    (one, other) = (load_folder(repeating), load_drawn(files))
    expect claimed_in(one) == claimed_in(other) and one.skipped.size == other.skipped.size
  }
}
