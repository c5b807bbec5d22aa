// What a station's bounds mean for its real stock.
part of stock

// Whenever the bikes really came and went, the stock is within its hour's bounds at every moment,
// as long as the counts are true and the docks have room.
pub proof fn the_hours_bound_the_real_stock(
  visits: [Visit],
  stays: [Stay],
  counts: [Count],
  capacities: [Capacity],
  history: History,
  hours: [Span],
  hour: Size,
  at: Moment,
) {
  require stays == visits.map(visit => visit.stay)
  require every count in counts { count.bikes == real_stock(visits, count.at) }
  require has_room(capacities, at, real_stock(visits, at))
  require are_in_order(hours), hour < hours.size, hours[hour].has(at)
  require history.is_made_of(stays, counts, capacities), history.by_hour(hours) returns _

  spec found = history.by_hour(hours)[hour]
  claim found.lowest <= real_stock(visits, at) <= found.highest

  // The bounds are no wider than the trips make them, and no true count gets a warning.
  claim any moment: Moment {
    hours[hour].has(moment) and lowest_by(none, stays, moment) <= found.lowest
  }

  claim any moment: Moment {
    hours[hour].has(moment) and found.highest <= highest_by(none, stays, moment)
  }

  claim history.conflicts.is_empty()

  true_counts_fit(visits, history.stays, history.counts)
  each_moment_is_bounded(visits, history, at)
  room_is_kept(capacities, history.capacities, at, real_stock(visits, at), found.highest + 1)
  prove history.has_extremes(found, hours[hour])
  prove every moment: Moment {
    lowest_by(none, stays, moment) <= history.lowest_at(moment)
      and history.highest_at(moment) <= highest_by(none, stays, moment)
  }
}

// True if the level is one of the station's, though counts may have been kept from raising its
// lowest.
pub spec fn History.allows(self, level: Level) -> Bool {
  0 <= level.stock.lowest and every at: Moment {
    if level.span.has(at) {
      min(@lowest_at(at), level.certain) <= level.stock.lowest <= @lowest_at(at)
        and level.stock.highest == @highest_at(at)
        and level.certain == lowest_by(none, @stays, at)
        and allow_for(level.docks, @capacities, at)
    }
  }
}

// The stock is within each moment's bounds too, and those are no wider than the trips make them.
pub proof fn a_level_bounds_the_real_stock(
  visits: [Visit],
  stays: [Stay],
  counts: [Count],
  capacities: [Capacity],
  history: History,
  level: Level,
  at: Moment,
) {
  require stays == visits.map(visit => visit.stay)
  require every count in counts { count.bikes == real_stock(visits, count.at) }
  require history.is_made_of(stays, counts, capacities), history.allows(level), level.span.has(at)

  claim 0 <= lowest_by(none, stays, at) <= level.stock.lowest <= real_stock(visits, at)
  claim real_stock(visits, at) <= level.stock.highest <= highest_by(none, stays, at)
  claim allow_for(level.docks, capacities, at)

  true_counts_fit(visits, history.stays, history.counts)
  each_moment_is_bounded(visits, history, at)
}

spec fn are_stays_of(stays: [Stay], visits: [Visit]) -> Bool {
  is_permutation(stays, visits.map(visit => visit.stay))
}

proof fn order_is_ignored(anchor: Anchor?, a: [Stay], b: [Stay], at: Moment) {
  require is_permutation(a, b)

  claim lowest_by(anchor, a, at) == lowest_by(anchor, b, at)
  claim highest_by(anchor, a, at) == highest_by(anchor, b, at)
}

proof fn the_trips_bound(visits: [Visit], stays: [Stay], at: Moment) {
  require are_stays_of(stays, visits)

  claim 0 <= lowest_by(none, stays, at) <= real_stock(visits, at) <= highest_by(none, stays, at)

  // This is that lemma, with the stays in another order.
  bounds.shares_bound_the_stock(visits, at)
}

proof fn a_true_count_bounds(
  visits: [Visit],
  stays: [Stay],
  count: Count,
  anchor: Anchor,
  at: Moment,
) {
  require are_stays_of(stays, visits)
  require count.bikes == real_stock(visits, count.at), count.has_anchor(anchor, stays)

  claim lowest_by(anchor, stays, at) <= real_stock(visits, at) <= highest_by(anchor, stays, at)

  order_is_ignored(none, stays, visits.map(visit => visit.stay), count.at)
  order_is_ignored(anchor, stays, visits.map(visit => visit.stay), at)
  the_trips_bound(visits, stays, count.at)
}

proof fn true_counts_fit(visits: [Visit], stays: [Stay], counts: [Count]) {
  require are_stays_of(stays, visits)
  require every count in counts { count.bikes == real_stock(visits, count.at) }

  claim all_fit(counts, stays)

  prove every count in counts {
    every other in counts {
      every anchor: Anchor {
        if other.has_anchor(anchor, stays) { count.fits(anchor, stays) }
      }
    }
  } by {
    a_true_count_bounds(visits, stays, other, anchor, count.at)
  }
}

proof fn each_moment_is_bounded(visits: [Visit], history: History, at: Moment) {
  require are_stays_of(history.stays, visits)
  require every count in history.counts { count.bikes == real_stock(visits, count.at) }
  require every i, bracket in history.brackets {
    is_anchored(bracket, history.counts, i, history.stays)
  }

  claim lowest_by(none, history.stays, at) <= history.lowest_at(at) <= real_stock(visits, at)
  claim real_stock(visits, at) <= history.highest_at(at) <= highest_by(none, history.stays, at)

  next = history.counts.find_where(count => at < count.at) else history.counts.size
  the_trips_bound(visits, history.stays, at)
  if history.brackets[next].earlier is some(anchor) {
    a_true_count_bounds(visits, history.stays, history.counts[next - 1], anchor, at)
  }

  if history.brackets[next].later is some(anchor) {
    a_true_count_bounds(visits, history.stays, history.counts[next], anchor, at)
  }
}

proof fn room_is_kept(a: [Capacity], b: [Capacity], at: Moment, bikes: Int, fewer: Int) {
  require is_permutation(b, a), has_room(a, at, bikes)

  claim if fewer <= bikes { has_room(b, at, fewer) }
}
