// What a bike's stays mean for its trips and its moves.
part of stays

// A bike is certainly at a station from when one trip leaves it there until the next takes it.
pub proof fn a_parked_bike_is_certain(
  trips: [Trip],
  false_starts: [Trip],
  holes: Holes,
  before: Trip,
  after: Trip,
  at: Moment,
) {
  require find(Chain(trips), false_starts, holes) returns _
  require are_consecutive(trips, before, after), before.to is not none, before.to == after.from
  require is_undisturbed(before, after, false_starts), not holes.has_one_between(before, after)
  require before.arrival().latest <= at < after.start.earliest

  spec stays = find(Chain(trips), false_starts, holes).stays
  claim any stay in stays { stay.station == before.to and stay.is_certain(at) }

  consecutive_trips_are_neighbors(trips, before, after)
}

// Whatever the seconds were, such a bike came and went within its stay's windows.
pub proof fn a_stay_has_any_seconds(
  trips: [Trip],
  false_starts: [Trip],
  holes: Holes,
  before: Trip,
  after: Trip,
  left_at: Moment,
  taken_at: Moment,
) {
  require find(Chain(trips), false_starts, holes) returns _
  require are_consecutive(trips, before, after), before.to is not none, before.to == after.from
  require is_undisturbed(before, after, false_starts), not holes.has_one_between(before, after)
  require before.end_precision.could_mean(before.end, left_at)
  require after.could_start(taken_at), left_at <= taken_at

  claim any stay in find(Chain(trips), false_starts, holes).stays {
    stay.station == before.to and stay.arrival.has(left_at) and stay.departure.has(taken_at)
  }

  consecutive_trips_are_neighbors(trips, before, after)
}

// For the whole of a move's window, the bike may be at either end, and it's certain nowhere.
pub proof fn a_moved_bike_may_be_at_either_end(
  chain: Chain,
  false_starts: [Trip],
  holes: Holes,
  move: Move,
  at: Moment,
) {
  require find(chain, false_starts, holes) returns _
  require moves.find(chain, holes) returns _, moves.find(chain, holes).has(move)
  require move.window.earliest <= at < move.window.latest, distant_past <= at < distant_future

  spec stays = find(chain, false_starts, holes).stays
  claim any stay in stays { stay.station == move.to and stay.is_possible(at) }

  // Under an open ride, a window's last minute can outlast the next run's start, if that has
  // seconds.
  claim any stay in stays { stay.station == move.from and stay.is_possible(at) }
    or any i in 1..chain.runs.size {
      chain.runs[i - 1].trips.has(move.before) and chain.runs[i].last_departure() <= at
    }

  // In such a minute, an end that has seconds can also show that the bike has already come back.
  claim every stay in stays { not stay.is_certain(at) } or any run in chain.runs {
    any trip in run.trips { trip.start.latest <= at < trip.departure().latest }
  }

  both_ends_are_possible(chain, stays, move, at)
  no_place_is_certain(chain, false_starts, holes, stays, move, at)
}

proof fn both_ends_are_possible(chain: Chain, stays: [Stay], move: Move, at: Moment) {
  require moves.lies_in(move, chain), move.window.earliest <= at < move.window.latest
  require distant_past <= at < distant_future
  require every i in 0..chain.runs.size + 1 { cover_gap(stays, chain, i) }

  claim any stay in stays { stay.station == move.to and stay.is_possible(at) }
  claim any stay in stays { stay.station == move.from and stay.is_possible(at) }
    or any i in 1..chain.runs.size {
      chain.runs[i - 1].trips.has(move.before) and chain.runs[i].last_departure() <= at
    }

  prove every i, run in chain.runs {
    if moves.lies_between(move, run, run) {
      may_be_at(stays, move.to, gap_start(chain, i), run.last_departure())
        and may_be_at(stays, move.from, run.end.earliest, gap_end(chain, i + 1))
    }
  } by {
    prove cover_gap(stays, chain, i) and cover_gap(stays, chain, i + 1)
  }
}

proof fn no_place_is_certain(
  chain: Chain,
  false_starts: [Trip],
  holes: Holes,
  stays: [Stay],
  move: Move,
  at: Moment,
) {
  require moves.lies_in(move, chain), move.window.earliest <= at < move.window.latest
  require every stay in stays {
    if stay.is_certain(at) {
      any i in 1..chain.runs.size { parked_before(chain, i, false_starts, holes) == stay }
    }
  }

  claim every stay in stays { not stay.is_certain(at) } or any run in chain.runs {
    any trip in run.trips { trip.start.latest <= at < trip.departure().latest }
  }
}

// What `may_be_at` will say, while the stays are still being gathered.
spec fn is_allowed_for(
  settled: [Stay],
  unsettled: [Stay],
  doubts: [Doubt],
  station: Station?,
  from: Moment,
  until: Moment,
) -> Bool {
  may_be_at(settled, station, from, until)
    or may_be_at(unsettled, station, from, until)
    or any doubt in doubts {
      doubt.station == station
        and doubt.arrival.earliest == from
        and doubt.departure.latest == until
    }
}

spec fn gap_is_allowed_for(
  chain: Chain,
  at: Int,
  settled: [Stay],
  unsettled: [Stay],
  doubts: [Doubt],
) -> Bool {
  (from, until) = (gap_start(chain, at), gap_end(chain, at))
  every trip in trips_of(chain, at - 1) {
    is_allowed_for(settled, unsettled, doubts, trip.to, from, until)
  }
    and every trip in trips_of(chain, at) {
      is_allowed_for(settled, unsettled, doubts, trip.from, from, until)
    }
}

proof fn all_are_allowed_for(
  settled: [Stay],
  unsettled: [Stay],
  doubts: [Doubt],
  doubtful: [Stay],
) {
  require every doubt in doubts {
    may_be_at(doubtful, doubt.station, doubt.arrival.earliest, doubt.departure.latest)
  }

  claim every station: Station? {
    every from: Moment {
      every until: Moment {
        if is_allowed_for(settled, unsettled, doubts, station, from, until) {
          may_be_at(settled + unsettled + doubtful, station, from, until)
        }
      }
    }
  }
}

spec fn has_clear_rides(chain: Chain) -> Bool {
  every run in chain.runs {
    every ride in run.trips { is_clear(ride) }
  }
}

// Only the gaps on either side of an overlap can share any time, and those are both in doubt.
proof fn gaps_follow_one_another(chain: Chain, at: Int) {
  claim if has_clear_rides(chain) and 0 <= at < chain.runs.size {
    (chain.runs[at].has_overlap() or gap_end(chain, at) <= gap_start(chain, at + 1))
      and (at == 0
        or (gap_start(chain, at) <= gap_start(chain, at + 1)
          and gap_end(chain, at - 1) <= gap_end(chain, at)))
  }
}

spec fn avoids(stay: Stay, doubts: [Doubt]) -> Bool {
  every doubt in doubts {
    stay.departure.latest <= doubt.arrival.earliest
      or doubt.departure.latest <= stay.arrival.earliest
  }
}

// What `never_counts_twice` will say, while the stays are still being gathered.
spec fn none_coincide(settled: [Stay], unsettled: [Stay], doubts: [Doubt]) -> Bool {
  never_counts_twice(settled)
    and never_counts_twice(unsettled)
    and every a in settled {
      every b in unsettled { never_coincide(a, b) }
    }
    and every stay in settled { avoids(stay, doubts) }
    and every stay in unsettled { avoids(stay, doubts) }
}

spec fn are_over_before(
  chain: Chain,
  at: Int,
  settled: [Stay],
  unsettled: [Stay],
  doubts: [Doubt],
) -> Bool {
  every stay in settled { at > 0 and stay.departure.latest <= gap_start(chain, at) }
    and every stay in unsettled { at > 0 and stay.departure.latest <= gap_start(chain, at) }
    and every doubt in doubts { at > 0 and doubt.departure.latest <= gap_end(chain, at - 1) }
}

proof fn joining_counts_nothing_twice(
  settled: [Stay],
  unsettled: [Stay],
  doubts: [Doubt],
  doubtful: [Stay],
) {
  require never_counts_twice(doubtful)
  require every stay in doubtful {
    every at: Moment {
      if stay.is_possible(at) { is_in_doubt(doubts, at) }
    }
  }

  claim if none_coincide(settled, unsettled, doubts) {
    never_counts_twice(settled + unsettled + doubtful)
  }
}
