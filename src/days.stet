// Shares a station's outages and moves out among the days.
import ./bounds { Bounds }
import ./outages { Outage, State, is_in }
import ./spans { Span, are_in_order }
import ./trips { Window }

// A move to or from a station.
pub data Passage { window: Window, is_doubtful: Bool }

spec fn touches(window: Window, span: Span) -> Bool {
  window.earliest < span.end and span.start <= window.latest
}

// Returns the position of the first day that the window touches, and the one after the last.
fn touched(days: [Span], window: Window) -> (Size, Size) {
  proved require are_in_order(days)

  claim result.1 <= days.size
  claim every at, day in days { (result.0 <= at < result.1) == touches(window, day) }

  (
    days.partition_point(day => day.end <= window.earliest),
    days.partition_point(day => day.start <= window.latest),
  )
}

fn Passage.is_surely_in(self, span: Span) -> Bool {
  not @is_doubtful and span.has(@window.earliest) and span.has(@window.latest)
}

spec fn is_tally(moves: Bounds, passages: [Passage], day: Span) -> Bool {
  moves.lowest == passages.count(passage => passage.is_surely_in(day))
    and moves.highest == passages.count(passage => touches(passage.window, day))
}

// Returns how many of the moves were made on each day.
pub fn count_moves(passages: [Passage], days: [Span]) -> List<Bounds> {
  require are_in_order(days)

  claim result.size == days.size
  claim every at, day in days { is_tally(result[at], passages, day) }

  var counts = List.filled(days.size, Bounds {})
  for passage in passages {
    (first, end) = touched(days, passage.window)
    for at in first..end {
      counts[at].highest += 1
      if passage.is_surely_in(days[at]) { counts[at].lowest += 1 }
    }
  }

  counts
}

// A move, with the moment when it was really made. A doubtful one may not have been made at all.
pub data RealMove { passage: Passage, made_at: Moment? }
  where if made_at is some(at) { passage.window.has(at) } else { passage.is_doubtful }

// However the moves fell within their windows, each day's total is within its bounds.
pub proof fn a_day_bounds_its_moves(
  real: [RealMove],
  passages: [Passage],
  days: [Span],
  day: Size,
) {
  require passages == real.map(move => move.passage), are_in_order(days), day < days.size

  spec found = count_moves(passages, days)[day]
  spec made = real.count(move => move.made_at is some(at) and days[day].has(at))
  claim found.lowest <= made <= found.highest
}

spec fn are_parts(parts: [Outage], outages: [Outage], day: Span) -> Bool {
  every state: State {
    every at: Moment {
      is_in(parts, state, at) == (day.has(at) and is_in(outages, state, at))
    }
  }
}

// Returns each day's parts of the outages.
pub fn split_outages(outages: [Outage], days: [Span]) -> List<List<Outage>> {
  require are_in_order(days)

  claim result.size == days.size and every i, day in days { are_parts(result[i], outages, day) }

  var parts = List.filled(days.size, List<Outage>())
  for done, outage in outages {
    invariant every i, day in days { are_parts(parts[i], outages[..done], day) }

    span = outage.span
    (first, end) = touched(days, span.moments())
    for at in first..end {
      shared = Span { start: max(span.start, days[at].start), end: min(span.end, days[at].end) }
      parts[at].push(Outage { ..outage, span: shared })
    }
  }

  parts
}
