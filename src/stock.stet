// One station's history: its stays, and its counts of bikes and docks. The parts bound its stock.
import ./bounds { Anchor, Bounds, Visit, highest_by, lowest_by, real_stock }
import ./dock_limits { Capacity, allow_for, are_counted_in_order, docks_at, has_room, within_docks }
import ./fitting { Conflict, Count, all_fit, fit_counts, is_anchored, lies_before }
import ./spans { Span, are_in_order }
import ./stay_cursor { Cursor, arrive_in_order, others_have_no_share, possible_at }
import ./stays { Stay }
import ./sweep { Bracket, Extent, Level, fill, only_possible_stays_count }

part stock_by_hour, stock_by_moment, proofs/stock

// All that's known about one station. Each count ends the bracket that has the same position.
pub type History {
  stays: List<Stay>,
  counts: List<Count>,
  brackets: List<Bracket>,
  capacities: List<Capacity>,
  pub readonly conflicts: List<Conflict>,
}
  claim arrive_in_order(@stays)
  claim are_counted_in_order(@capacities)
  claim @counts.sorted((a, b) => a.at < b.at)
  claim @brackets.size == @counts.size + 1
  claim every index, bracket in @brackets { lies_before(bracket, @counts, index) }
  // Counts that fit are all used, and a count that the trips rule out is reported.
  claim if all_fit(@counts, @stays) {
    @conflicts.is_empty()
      and every i, bracket in @brackets { is_anchored(bracket, @counts, i, @stays) }
  }
  claim every count in @counts {
    count.fits(none, @stays) or any conflict in @conflicts { conflict.count == count }
  }

pub spec fn History.is_made_of(
  self,
  stays: [Stay],
  counts: [Count],
  capacities: [Capacity],
) -> Bool {
  is_permutation(@stays, stays)
    and is_permutation(@counts, counts)
    and is_permutation(@capacities, capacities)
}

spec fn History.bracket_at(self, at: Moment) -> Bracket {
  @brackets[@counts.find_where(count => at < count.at) else @counts.size]
}

spec fn History.lowest_at(self, at: Moment) -> Int { @bracket_at(at).lowest_at(@stays, at) }

spec fn History.highest_at(self, at: Moment) -> Int { @bracket_at(at).highest_at(@stays, at) }

// No two counts may be at the same moment.
pub fn History.new(
  take stays: List<Stay>,
  take counts: List<Count>,
  take capacities: List<Capacity> = [],
) -> History {
  claim result.is_made_of(old stays, old counts, old capacities)

  stays.sort_by_int(stay => stay.arrival.earliest.micros())
  counts.sort_by(count => count.at)
  capacities.sort_by(capacity => capacity.at)

  (brackets, conflicts) = fit_counts(counts, stays)
  History { stays, counts, brackets, capacities, conflicts }
}

// Splits an hour at its counts, and returns each part with its bracket.
fn History.parts_of(self, hour: Span) -> List<(Span, Bracket)> {
  claim every part in result {
    hour.start <= part.0.start
      and part.0.end <= hour.end
      and part.1.contains(part.0)
      and every at: Moment {
        if part.0.has(at) { part.1 == @bracket_at(at) }
      }
  }

  claim every at: Moment {
    if hour.has(at) {
      any part in result { part.0.has(at) }
    }
  }

  var parts = List<(Span, Bracket)>(), start = hour.start
  var next = @counts.partition_point(count => count.at <= hour.start)
  while @counts.get(next) is some(count) and count.at < hour.end {
    invariant every i in 0..next { @counts[i].at <= start }

    parts.push((Span { start, end: count.at }, @brackets[next]))
    start = count.at
    next += 1
  }

  parts.push((Span { start, end: hour.end }, @brackets[next]))
  parts
}

pub fn History.has_docks_by(self, at: Moment) -> Bool { docks_at(@capacities, at).0 is not none }

pub fn History.has_counts(self) -> Bool { not @counts.is_empty() }
