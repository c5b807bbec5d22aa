// Shares a station's outages and moves out among the days.
import ./bounds { Bounds }
import ./outages { Outage }
import ./period { Day, Span }
import ./trips { Window }

// A move to or from a station.
pub data Passage { window: Window, is_doubtful: Bool }

// Returns the position of the first day that the window touches, and the one after the last. The
// days are in order.
fn touched(days: [Day], window: Window) -> (Size, Size) {
  (
    days.partition_point(day => day.span.end <= window.earliest),
    days.partition_point(day => day.span.start <= window.latest),
  )
}

fn Passage.is_surely_in(self, span: Span) -> Bool {
  not @is_doubtful and span.has(@window.earliest) and span.has(@window.latest)
}

// Returns how many of the moves were made on each day.
pub fn count_moves(passages: [Passage], days: [Day]) -> List<Bounds> {
  var counts = List.filled(days.size, Bounds {})
  for passage in passages {
    (first, end) = touched(days, passage.window)
    for at in first..end {
      counts[at].highest += 1
      if passage.is_surely_in(days[at].span) { counts[at].lowest += 1 }
    }
  }

  counts
}

// Returns each day's parts of the outages.
pub fn split_outages(outages: [Outage], days: [Day]) -> List<List<Outage>> {
  var parts = List.filled(days.size, List<Outage>())
  for outage in outages {
    span = outage.span
    (first, end) = touched(days, Window { earliest: span.start, latest: span.end - 1us })
    for at in first..end {
      day = days[at].span
      shared = Span { start: max(span.start, day.start), end: min(span.end, day.end) }
      parts[at].push(Outage { ..outage, span: shared })
    }
  }

  parts
}
