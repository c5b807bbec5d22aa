// A station's bounds at each moment, from which its outages and contested hours are found.
part of stock

pub spec fn History.has_level(self, level: Level) -> Bool {
  every at: Moment {
    if level.span.has(at) {
      level.stock.lowest == @lowest_at(at)
        and level.stock.highest == @highest_at(at)
        and level.certain == lowest_by(none, @stays, at)
        and allow_for(level.docks, @capacities, at)
    }
  }
}

// `stays` has all of the station's that are possible during the hour.
fn History.levels(self, stays: [Stay], hour: Span) -> List<Level> {
  proved require every at: Moment {
    if hour.has(at) { possible_at(stays, at) == possible_at(@stays, at) }
  }

  claim fill(result, hour.start, hour.end) and every level in result { @has_level(level) }

  prove every at: Moment {
    if hour.has(at) {
      @bracket_at(at).lowest_at(stays, at) == @lowest_at(at)
        and @bracket_at(at).highest_at(stays, at) == @highest_at(at)
        and lowest_by(none, stays, at) == lowest_by(none, @stays, at)
    }
  } by {
    only_possible_stays_count(@bracket_at(at), stays, @stays, at)

    // The sum over the hour's stays comes down to those that are possible.
    others_have_no_share(none, stays, at)

    // So does the sum over all of them.
    others_have_no_share(none, @stays, at)
  }

  var levels = List<Level>(), start = hour.start
  while start < hour.end {
    invariant hour.start <= start <= hour.end and fill(levels, hour.start, start)
    invariant every level in levels { @has_level(level) }

    (docks, next_count) = docks_at(@capacities, start)
    end = min(next_count else hour.end, hour.end)
    parts = @parts_of(Span { start, end })
    for done, (span, bracket) in parts {
      invariant every level in levels {
        hour.start <= level.span.start and level.span.end <= end and @has_level(level)
      }

      invariant every at: Moment {
        if hour.start <= at < start or any i in 0..done { parts[i].0.has(at) } {
          any level in levels { level.span.has(at) }
        }
      }

      levels.append(bracket.levels(stays, span, docks))
    }

    start = end
  }

  levels
}

// Returns the bounds at each moment of each of the hours. Docks don't limit these. That would only
// lower a highest stock to the larger count or more, which leaves an open station as full as
// before.
pub fn History.levels_by_hour(self, hours: [Span]) -> List<List<Level>> {
  require are_in_order(hours)

  claim result.size == hours.size
  claim every i, hour in hours { fill(result[i], hour.start, hour.end) }
  claim every levels in result {
    every level in levels { @has_level(level) }
  }

  var cursor = Cursor(@stays), found = List<List<Level>>()
  for done, hour in hours {
    invariant found.size == done
    invariant every at: Moment {
      if done == 0 or hours[done - 1].start <= at {
        cursor.possible_at(at) == possible_at(@stays, at)
      }
    }

    cursor.advance(hour)
    found.push(@levels(cursor.current, hour))
  }

  found
}
