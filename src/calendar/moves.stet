// Decides what becomes of a move, which is a moved or canceled occurrence of a series.
//
// A calendar that has a series is taken to have all of its moves. So if the series is later than a
// move, and its calendar lacks that occurrence, the move has been undone.
part of copies

type Fate = stands | in_doubt | dropped

// Which of the series' newest copies are in a calendar that lacks the occurrence. There are several
// only if they tie.
type Lacking = no_copy | some_copies | every_copy

// A move is seconded if another calendar has a copy that ties with it, and that the series isn't
// later than. Then an old export beside that calendar mustn't put it in doubt.
table fate(
  is_series_later: Bool,
  lacking: Lacking,
  is_seconded: Bool,
  is_series_canceled: Bool,
) -> Fate {
  true | :every_copy  | _     | _    => :dropped
  true | :some_copies | false | _    => :in_doubt
  _    | _            | _     | true => :in_doubt
  _    | _            | _     | _    => :stands
}

// What the copies of a series say about its moves. `calendars` have the newest, and `sequences` has
// the highest SEQUENCE that the series has in each calendar.
data LatestSeries {
  version: Version,
  calendars: List<Size>,
  is_canceled: Bool,  // in any of the newest
  sequences: Map<Size, Int>,
}

// Returns none if there are no copies.
fn LatestSeries.of(copies: [Sourced]) -> LatestSeries? {
  latest = of_last_version(copies)
  version = (try latest.first()).event.version
  var sequences = Map<Size, Int>()
  for one in copies {
    edit highest = sequences.get_or_insert(one.calendar, one.event.version.sequence)
    highest = max(highest, one.event.version.sequence)
  }

  LatestSeries {
    version,
    calendars: latest.map(one => one.calendar),
    is_canceled: latest.any(one => one.event.is_canceled),
    sequences,
  }
}

// A move's own SEQUENCE counts only the changes to that move. So it's the series in the move's
// calendar whose SEQUENCE is compared, which tells an old export even if the DTSTAMPs are all
// alike.
fn LatestSeries.is_later_than(self, move: Sourced) -> Bool {
  @version.stamp > move.event.version.stamp
    or (@sequences.get(move.calendar) is some(beside_it) and @version.sequence > beside_it)
}

fn LatestSeries.lacking(self, copies: [Sourced]) -> Lacking {
  count = @calendars.count(calendar => copies.all(move => move.calendar != calendar))
  if count == 0 { :no_copy } else if count < @calendars.size { :some_copies } else { :every_copy }
}

// Returns the newest of one occurrence's moves, apart from those that are dropped.
fn not_dropped(copies: [Sourced], latest: LatestSeries?) -> List<Sourced> {
  claim every kept in result {
    is_among(kept, copies) and has_a_newest(kept.calendar, copies)
  }

  moves = newest(copies)
  series = latest else return moves
  lacking = series.lacking(copies)
  seconders = moves.filter(move => not series.is_later_than(move))
  moves.filter_map(move => {
    is_seconded = seconders.any(other => other.calendar != move.calendar)
    match fate(series.is_later_than(move), lacking, is_seconded, series.is_canceled) {
      :stands => move
      :in_doubt => Sourced { ..move, is_in_doubt: true }
      :dropped => none
    }
  })
}

// Groups a family's moved and canceled occurrences by the one that they replace.
fn by_occurrence(family: [Sourced], series: [Sourced]) -> Map<List<Occurrence>, List<Sourced>> {
  claim every _, copies in result { are_copies(copies, family) }

  var groups = Map<List<Occurrence>, List<Sourced>>()
  for at, one in family {
    invariant every key, copies in groups {
      every member in copies {
        is_among(member, family)
          and member.event.replaces is some(id)
          and occurrences_of(id, series) == key
      }
    }

    invariant every i in 0..at {
      if family[i].event.replaces is some(id) {
        groups.get(occurrences_of(id, series)) is some(copies) and is_among(family[i], copies)
      }
    }

    id = one.event.replaces else continue
    groups.get_or_insert(occurrences_of(id, series), []).push(one)
  }

  groups
}

// Two calendars may write one occurrence's RECURRENCE-ID in different zones, or as just a date.
type Occurrence = at(Moment) | on(Date) | unreadable(Text)

fn occurrences_of(id: Replaced, series: [Sourced]) -> List<Occurrence> {
  if id.times.is_empty() { return [:unreadable(id.text)] }
  id.times.map(when => match when {
    :timed(wall, place) => :at(resolve(place, wall))
    :day(date) => {
      for one in series {
        if one.event.timing is :timed(times) { return :at(times.start_at(when)) }
      }

      :on(date)
    }
  })
}
