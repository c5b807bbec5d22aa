// What a station's outages mean for its real stock.
part of service

// Whenever the bikes really came and went, and as long as the counts are true, a station really was
// empty or full throughout a sure outage, and a possible one has each moment when it was. `docks`
// is how many it really had, which may be anything between the counts on either side.
pub proof fn outages_are_true(
  visits: [Visit],
  stays: [Stay],
  counts: [Count],
  capacities: [Capacity],
  history: History,
  covered: Period,
  chosen: Chosen,
  found: [Outage],
  at: Moment,
  docks: Int,
) {
  spec is_counted = any capacity in capacities { capacity.at <= at }

  require stays == visits.map(visit => visit.stay)
  require every count in counts { count.bikes == real_stock(visits, count.at) }
  require if is_counted {
    any count in capacities { count.is_nearest(capacities, at) and count.docks <= docks }
      and any count in capacities { count.is_nearest(capacities, at) and docks <= count.docks }
  }

  require history.is_made_of(stays, counts, capacities),
    follow_from(found, history, covered, chosen)

  // No outage has any time outside the chosen days.
  claim every state: State {
    if is_in(found, state, at) { chosen.has(at) }
  }

  spec bikes = real_stock(visits, at)
  claim if is_in(found, :surely_empty, at) { bikes == 0 }
  claim if is_in(found, :surely_full, at) { is_counted and bikes >= docks }

  spec is_open = covers(covered, chosen, covered.hours, at) and (not is_counted or docks > 0)
  claim if is_open and bikes == 0 { is_in(found, :possibly_empty, at) }
  claim if is_open and is_counted and bikes >= docks { is_in(found, :possibly_full, at) }

  // It's at least as sure of being empty, or of not being so, as the trips alone make it.
  claim if is_open and highest_by(none, stays, at) == 0 { is_in(found, :surely_empty, at) }
  claim if lowest_by(none, stays, at) > 0 { not is_in(found, :possibly_empty, at) }

  prove every level: Level {
    if history.allows(level) and level.span.has(at) {
      0 <= lowest_by(none, stays, at) <= level.stock.lowest <= bikes
        and bikes <= level.stock.highest <= highest_by(none, stays, at)
        and allow_for(level.docks, capacities, at)
    }
  } by {
    stock.a_level_bounds_the_real_stock(visits, stays, counts, capacities, history, level, at)
  }
}

// True if the moment is in one of the hours, and that's chosen and isn't in a lull.
spec fn covers(covered: Period, chosen: Chosen, hours: [Span], at: Moment) -> Bool {
  any hour in hours {
    hour.has(at) and chosen.covers(hour) and not covered.is_in_lull(hour.start)
  }
}

// True if the outages have just the covered moments, and go by levels that the history allows.
spec fn follow_from(found: [Outage], history: History, covered: Period, chosen: Chosen) -> Bool {
  every state: State {
    every at: Moment {
      if is_in(found, state, at) {
        covers(covered, chosen, covered.hours, at) and any level: Level {
          history.allows(level) and level.span.has(at) and state.holds(level)
        }
      } else {
        not covers(covered, chosen, covered.hours, at) or any level: Level {
          history.allows(level) and level.span.has(at) and not state.holds(level)
        }
      }
    }
  }
}

spec fn arrivals(moves: [(Text, Move)], station: Int) -> [Passage] {
  moves.filter(each => Int(each.1.to) == station).map(each => passage_of(each.1))
}

spec fn departures(moves: [(Text, Move)], station: Int) -> [Passage] {
  moves.filter(each => Int(each.1.from) == station).map(each => passage_of(each.1))
}
