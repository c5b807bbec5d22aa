// Checks a station's counts of bikes against its trips and each other, and decides how to use them.
import ./bounds { Anchor, Bounds, highest_by, lowest_by }
import ./spans { Span }
import ./stay_cursor { Cursor, arrive_in_order, possible_at }
import ./stays { Stay }
import ./sweep { Bracket, is_bounds_by, only_possible_stays_count }

// The bikes that someone saw at a station, after any trips of that very moment.
pub data Count { at: Moment, bikes: u32, line: Size }

// A count that's outside what the trips allow, or what they and the count before it allow.
pub data Conflict { count: Count, expected: Bounds, earlier: Count? }

pub spec fn Count.has_anchor(self, anchor: Anchor, stays: [Stay]) -> Bool {
  anchor.counted_at == @at
    and anchor.offset.lowest == @bikes - highest_by(none, stays, @at)
    and anchor.offset.highest == @bikes - lowest_by(none, stays, @at)
}

pub spec fn Count.fits(self, anchor: Anchor?, stays: [Stay]) -> Bool {
  lowest_by(anchor, stays, @at) <= @bikes <= highest_by(anchor, stays, @at)
}

// True if the counts fit the trips and each other.
pub spec fn all_fit(counts: [Count], stays: [Stay]) -> Bool {
  every count in counts {
    count.fits(none, stays) and every other in counts {
      every anchor: Anchor {
        if other.has_anchor(anchor, stays) { count.fits(anchor, stays) }
      }
    }
  }
}

// True if any anchors that the bracket has are at the count at this position, and the one before.
pub spec fn lies_before(bracket: Bracket, counts: [Count], index: Int) -> Bool {
  (bracket.earlier is not some(first) or counts.get(index - 1)?.at == first.counted_at)
    and (bracket.later is not some(last) or counts.get(index)?.at == last.counted_at)
}

// True if the bracket is narrowed by the count at this position and the one before, and not
// widened.
pub spec fn is_anchored(bracket: Bracket, counts: [Count], index: Int, stays: [Stay]) -> Bool {
  bracket.slack == Bounds {}
    and (counts.get(index - 1) is not some(before)
      or (bracket.earlier is some(first) and before.has_anchor(first, stays)))
    and (counts.get(index) is not some(after)
      or (bracket.later is some(last) and after.has_anchor(last, stays)))
}

// Returns the bracket before each count and the one after the last, and the counts that don't fit.
pub fn fit_counts(counts: [Count], stays: [Stay]) -> (List<Bracket>, List<Conflict>) {
  proved require counts.sorted((a, b) => a.at < b.at), arrive_in_order(stays)

  claim result.0.size == counts.size + 1
  claim every index, bracket in result.0 { lies_before(bracket, counts, index) }

  // Counts that fit are all used, and a count that the trips rule out is reported.
  claim if all_fit(counts, stays) {
    result.1.is_empty() and every i, bracket in result.0 { is_anchored(bracket, counts, i, stays) }
  }

  claim every count in counts {
    count.fits(none, stays) or any conflict in result.1 { conflict.count == count }
  }

  var cursor = Cursor(stays), brackets = List<Bracket>(), conflicts = List<Conflict>()
  var open = Bracket {}
  spec do_all_fit = all_fit(counts, stays)
  for index, count in counts {
    invariant brackets.size == index and open.later is none and lies_before(open, counts, index)
    invariant every at: Moment {
      if index == 0 or counts[index - 1].at <= at {
        cursor.possible_at(at) == possible_at(stays, at)
      }
    }

    invariant if do_all_fit {
      conflicts.is_empty() and is_anchored(open, counts[..index], index, stays)
    }

    invariant if do_all_fit {
      every i, bracket in brackets { is_anchored(bracket, counts, i, stays) }
    }

    cursor.advance(Span { start: count.at, end: count.at + 1us })
    by_trips = Bracket {}.bounds_at(cursor.current, count.at)
    proof only_possible_stays_count(Bracket {}, cursor.current, stays, count.at)
    proof only_possible_stays_count(open, cursor.current, stays, count.at)
    prove is_bounds_by(by_trips, none, stays, count.at)
    if not by_trips.has(count.bikes) {
      conflicts.push(Conflict { count, expected: by_trips, earlier: none })
      slack = Bounds {
        lowest: min(count.bikes - by_trips.lowest, 0),
        highest: max(count.bikes - by_trips.highest, 0),
      }

      brackets.push(Bracket { slack: slack.joined(open.slack) })
      open = Bracket { slack }
      continue
    }

    anchor = Anchor(count.at, count.bikes, by_trips)
    expected = open.bounds_at(cursor.current, count.at)
    if not expected.has(count.bikes) {
      conflicts.push(Conflict { count, expected, earlier: counts[index - 1] })
      open = Bracket {}
    } else if open.slack == Bounds {} {
      open.later = anchor
    }

    brackets.push(open)
    open = Bracket { earlier: anchor }
  }

  brackets.push(open)
  (brackets, conflicts)
}
