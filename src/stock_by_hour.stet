// A station's bounds for each whole hour, as stock.csv gives them.
part of stock

// `stays` has all of the station's that are possible during the hour.
fn History.extent(self, stays: [Stay], hour: Span) -> Extent {
  proved require every at: Moment {
    if hour.has(at) { possible_at(stays, at) == possible_at(@stays, at) }
  }

  claim every at: Moment {
    if hour.has(at) { @is_within(result.widest, at) }
  }

  claim any at: Moment { hour.has(at) and @lowest_at(at) == result.widest.lowest }
  claim any at: Moment { hour.has(at) and @highest_at(at) == result.widest.highest }

  parts = @parts_of(hour)
  extents = parts.map(((span, bracket)) => bracket.extent(stays, span))
  prove every at: Moment {
    if hour.has(at) {
      @bracket_at(at).lowest_at(stays, at) == @lowest_at(at)
        and @bracket_at(at).highest_at(stays, at) == @highest_at(at)
    }
  } by {
    only_possible_stays_count(@bracket_at(at), stays, @stays, at)
  }

  prove every i, part in parts {
    part.1.stays_within(extents[i], stays, part.0.start, part.0.end)
      and part.1.reaches(extents[i], stays, part.0)
  }

  var extent = extents[0]
  for index in 1..extents.size {
    invariant every i in 0..index {
      extent.widest.lowest <= extents[i].widest.lowest
        and extents[i].widest.highest <= extent.widest.highest
    }

    invariant any i in 0..index { extent.widest.lowest == extents[i].widest.lowest }
    invariant any i in 0..index { extent.widest.highest == extents[i].widest.highest }

    extent = extent.joined(extents[index])
  }

  extent
}

spec fn History.is_within(self, bounds: Bounds, at: Moment) -> Bool {
  bounds.lowest <= @lowest_at(at) and @highest_at(at) <= bounds.highest
}

// True if `bounds` has the extremes of the hour's moments, apart from what the docks have no room
// for.
spec fn History.has_extremes(self, bounds: Bounds, hour: Span) -> Bool {
  every at: Moment {
    if hour.has(at) {
      bounds.lowest <= @lowest_at(at)
        and (@highest_at(at) <= bounds.highest or not has_room(@capacities, at, bounds.highest + 1))
    }
  }
    and any at: Moment { hour.has(at) and bounds.lowest == @lowest_at(at) }
    and any at: Moment { hour.has(at) and bounds.highest <= @highest_at(at) }
}

// Returns the bounds for each of the hours.
pub fn History.by_hour(self, hours: [Span]) -> List<Bounds> {
  require are_in_order(hours)

  claim result.size == hours.size and every i, hour in hours { @has_extremes(result[i], hour) }

  var cursor = Cursor(@stays), found = List<Bounds>()
  for done, hour in hours {
    invariant found.size == done and every i in 0..done { @has_extremes(found[i], hours[i]) }
    invariant every at: Moment {
      if done == 0 or hours[done - 1].start <= at {
        cursor.possible_at(at) == possible_at(@stays, at)
      }
    }

    cursor.advance(hour)
    extent = @extent(cursor.current, hour)
    found.push(within_docks(extent, hour, @capacities, cursor.current, @counts))
  }

  found
}

pub fn History.by_trips_alone(self, hours: [Span]) -> List<Bounds> {
  History(@stays, []).by_hour(hours)
}
