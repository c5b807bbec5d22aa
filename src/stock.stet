// Follows one station through the hours, and bounds its stock in each.
import ./bounds { Anchor, Bounds, Visit, highest_by, lowest_by, real_stock }
import ./dock_limits { Capacity, allow_for, are_counted_in_order, docks_at, has_room, within_docks }
import ./fitting { Conflict, Count, all_fit, fit_counts, is_anchored, lies_before }
import ./spans { Span, are_in_order }
import ./stay_cursor { Cursor, arrive_in_order, others_have_no_share, possible_at }
import ./stays { Stay }
import ./sweep { Bracket, Extent, Level, fill, only_possible_stays_count }

part proofs/stock

// All that's known about one station. Each count ends the bracket that has the same position.
pub type History {
  stays: List<Stay>,
  counts: List<Count>,
  brackets: List<Bracket>,
  capacities: List<Capacity>,
  pub readonly conflicts: List<Conflict>,
}
  claim arrive_in_order(@stays)
  claim are_counted_in_order(@capacities)
  claim @counts.sorted((a, b) => a.at < b.at)
  claim @brackets.size == @counts.size + 1
  claim every index, bracket in @brackets { lies_before(bracket, @counts, index) }
  // Counts that fit are all used, and a count that the trips rule out is reported.
  claim if all_fit(@counts, @stays) {
    @conflicts.is_empty()
      and every i, bracket in @brackets { is_anchored(bracket, @counts, i, @stays) }
  }
  claim every count in @counts {
    count.fits(none, @stays) or any conflict in @conflicts { conflict.count == count }
  }

pub spec fn History.is_made_of(
  self,
  stays: [Stay],
  counts: [Count],
  capacities: [Capacity],
) -> Bool {
  is_permutation(@stays, stays)
    and is_permutation(@counts, counts)
    and is_permutation(@capacities, capacities)
}

spec fn History.bracket_at(self, at: Moment) -> Bracket {
  @brackets[@counts.find_where(count => at < count.at) else @counts.size]
}

spec fn History.lowest_at(self, at: Moment) -> Int { @bracket_at(at).lowest_at(@stays, at) }

spec fn History.highest_at(self, at: Moment) -> Int { @bracket_at(at).highest_at(@stays, at) }

// No two counts may be at the same moment.
pub fn History.new(
  take stays: List<Stay>,
  take counts: List<Count>,
  take capacities: List<Capacity> = [],
) -> History {
  claim result.is_made_of(old stays, old counts, old capacities)

  stays.sort_by_int(stay => stay.arrival.earliest.micros())
  counts.sort_by(count => count.at)
  capacities.sort_by(capacity => capacity.at)

  (brackets, conflicts) = fit_counts(counts, stays)
  History { stays, counts, brackets, capacities, conflicts }
}

// Splits an hour at its counts, and returns each part with its bracket.
fn History.parts_of(self, hour: Span) -> List<(Span, Bracket)> {
  claim every part in result {
    hour.start <= part.0.start
      and part.0.end <= hour.end
      and part.1.contains(part.0)
      and every at: Moment {
        if part.0.has(at) { part.1 == @bracket_at(at) }
      }
  }

  claim every at: Moment {
    if hour.has(at) {
      any part in result { part.0.has(at) }
    }
  }

  var parts = List<(Span, Bracket)>(), start = hour.start
  var next = @counts.partition_point(count => count.at <= hour.start)
  while @counts.get(next) is some(count) and count.at < hour.end {
    invariant every i in 0..next { @counts[i].at <= start }

    parts.push((Span { start, end: count.at }, @brackets[next]))
    start = count.at
    next += 1
  }

  parts.push((Span { start, end: hour.end }, @brackets[next]))
  parts
}

// `stays` has all of the station's that are possible during the hour.
fn History.extent(self, stays: [Stay], hour: Span) -> Extent {
  proved require every at: Moment {
    if hour.has(at) { possible_at(stays, at) == possible_at(@stays, at) }
  }

  claim every at: Moment {
    if hour.has(at) { @is_within(result.widest, at) }
  }

  claim any at: Moment { hour.has(at) and @lowest_at(at) == result.widest.lowest }
  claim any at: Moment { hour.has(at) and @highest_at(at) == result.widest.highest }

  parts = @parts_of(hour)
  extents = parts.map(((span, bracket)) => bracket.extent(stays, span))
  prove every at: Moment {
    if hour.has(at) {
      @bracket_at(at).lowest_at(stays, at) == @lowest_at(at)
        and @bracket_at(at).highest_at(stays, at) == @highest_at(at)
    }
  } by {
    only_possible_stays_count(@bracket_at(at), stays, @stays, at)
  }

  prove every i, part in parts {
    part.1.stays_within(extents[i], stays, part.0.start, part.0.end)
      and part.1.reaches(extents[i], stays, part.0)
  }

  var extent = extents[0]
  for index in 1..extents.size {
    invariant every i in 0..index {
      extent.widest.lowest <= extents[i].widest.lowest
        and extents[i].widest.highest <= extent.widest.highest
    }

    invariant any i in 0..index { extent.widest.lowest == extents[i].widest.lowest }
    invariant any i in 0..index { extent.widest.highest == extents[i].widest.highest }

    extent = extent.joined(extents[index])
  }

  extent
}

spec fn History.is_within(self, bounds: Bounds, at: Moment) -> Bool {
  bounds.lowest <= @lowest_at(at) and @highest_at(at) <= bounds.highest
}

// True if `bounds` has the extremes of the hour's moments, apart from what the docks have no room
// for.
spec fn History.has_extremes(self, bounds: Bounds, hour: Span) -> Bool {
  every at: Moment {
    if hour.has(at) {
      bounds.lowest <= @lowest_at(at)
        and (@highest_at(at) <= bounds.highest or not has_room(@capacities, at, bounds.highest + 1))
    }
  }
    and any at: Moment { hour.has(at) and bounds.lowest == @lowest_at(at) }
    and any at: Moment { hour.has(at) and bounds.highest <= @highest_at(at) }
}

// Returns the bounds for each of the hours.
pub fn History.by_hour(self, hours: [Span]) -> List<Bounds> {
  require are_in_order(hours)

  claim result.size == hours.size and every i, hour in hours { @has_extremes(result[i], hour) }

  var cursor = Cursor(@stays), found = List<Bounds>()
  for done, hour in hours {
    invariant found.size == done and every i in 0..done { @has_extremes(found[i], hours[i]) }
    invariant every at: Moment {
      if done == 0 or hours[done - 1].start <= at {
        cursor.possible_at(at) == possible_at(@stays, at)
      }
    }

    cursor.advance(hour)
    extent = @extent(cursor.current, hour)
    found.push(within_docks(extent, hour, @capacities, cursor.current, @counts))
  }

  found
}

pub spec fn History.has_level(self, level: Level) -> Bool {
  every at: Moment {
    if level.span.has(at) {
      level.stock.lowest == @lowest_at(at)
        and level.stock.highest == @highest_at(at)
        and level.certain == lowest_by(none, @stays, at)
        and allow_for(level.docks, @capacities, at)
    }
  }
}

// `stays` has all of the station's that are possible during the hour.
fn History.levels(self, stays: [Stay], hour: Span) -> List<Level> {
  proved require every at: Moment {
    if hour.has(at) { possible_at(stays, at) == possible_at(@stays, at) }
  }

  claim fill(result, hour.start, hour.end) and every level in result { @has_level(level) }

  prove every at: Moment {
    if hour.has(at) {
      @bracket_at(at).lowest_at(stays, at) == @lowest_at(at)
        and @bracket_at(at).highest_at(stays, at) == @highest_at(at)
        and lowest_by(none, stays, at) == lowest_by(none, @stays, at)
    }
  } by {
    only_possible_stays_count(@bracket_at(at), stays, @stays, at)

    // The sum over the hour's stays comes down to those that are possible.
    others_have_no_share(none, stays, at)

    // So does the sum over all of them.
    others_have_no_share(none, @stays, at)
  }

  var levels = List<Level>(), start = hour.start
  while start < hour.end {
    invariant hour.start <= start <= hour.end and fill(levels, hour.start, start)
    invariant every level in levels { @has_level(level) }

    (docks, next_count) = docks_at(@capacities, start)
    end = min(next_count else hour.end, hour.end)
    parts = @parts_of(Span { start, end })
    for done, (span, bracket) in parts {
      invariant every level in levels {
        hour.start <= level.span.start and level.span.end <= end and @has_level(level)
      }

      invariant every at: Moment {
        if hour.start <= at < start or any i in 0..done { parts[i].0.has(at) } {
          any level in levels { level.span.has(at) }
        }
      }

      levels.append(bracket.levels(stays, span, docks))
    }

    start = end
  }

  levels
}

// Returns the bounds at each moment of each of the hours. Docks don't limit these. That would only
// lower a highest stock to the larger count or more, which leaves an open station as full as
// before.
pub fn History.levels_by_hour(self, hours: [Span]) -> List<List<Level>> {
  require are_in_order(hours)

  claim result.size == hours.size
  claim every i, hour in hours { fill(result[i], hour.start, hour.end) }
  claim every levels in result {
    every level in levels { @has_level(level) }
  }

  var cursor = Cursor(@stays), found = List<List<Level>>()
  for done, hour in hours {
    invariant found.size == done
    invariant every at: Moment {
      if done == 0 or hours[done - 1].start <= at {
        cursor.possible_at(at) == possible_at(@stays, at)
      }
    }

    cursor.advance(hour)
    found.push(@levels(cursor.current, hour))
  }

  found
}

pub fn History.has_docks_by(self, at: Moment) -> Bool { docks_at(@capacities, at).0 is not none }

pub fn History.has_counts(self) -> Bool { not @counts.is_empty() }

pub fn History.by_trips_alone(self, hours: [Span]) -> List<Bounds> {
  History(@stays, []).by_hour(hours)
}
