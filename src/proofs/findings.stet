// What the claims in findings.stet mean by all of the fleet's moves, stays, counts and so on.
part of findings

spec fn is_added<T: Exact + Equal>(
  now: [(Text, T)],
  before: [(Text, T)],
  bike: Text,
  items: [T],
) -> Bool {
  now == before + items.map(item => (bike, item))
}

// These four are optional because a claim can only use code on each item
// of a list if it has a value for a call that doesn't return.
fn moves_of(fleet: Fleet, bike: Str, lulls: [Lull], limit: Duration) -> List<Move>? {
  rides = screening.screen(try fleet.trips_by_bike.get(bike), limit).rides
  moves.find(Chain(rides), holes_of(fleet, bike, lulls))
}

fn overlaps_of(records: [Trip], limit: Duration) -> List<Overlap>? {
  Chain(screening.screen(records, limit).rides).overlaps()
}

fn screened_of(records: [Trip], limit: Duration) -> Screened? { screening.screen(records, limit) }

fn stays_of(fleet: Fleet, bike: Str, lulls: [Lull], limit: Duration) -> List<Stay>? {
  screened = screening.screen(try fleet.trips_by_bike.get(bike), limit)
  places = stays.find(Chain(screened.rides), screened.false_starts, holes_of(fleet, bike, lulls))
  stays.merge_shared_time(places.stays, screened.rides)
}

spec fn all_moves(fleet: Fleet, bikes: [Text], lulls: [Lull], limit: Duration) -> [(Text, Move)] {
  bikes.flat_map(bike => (moves_of(fleet, bike, lulls, limit) else []).map(move => (bike, move)))
}

spec fn all_overlaps(fleet: Fleet, bikes: [Text], limit: Duration) -> [(Text, Overlap)] {
  bikes.flat_map(
    bike => (overlaps_of(fleet.trips_of(bike), limit) else []).map(pair => (bike, pair))
  )
}

spec fn all_false_starts(fleet: Fleet, bikes: [Text], limit: Duration) -> [(Text, Trip)] {
  bikes.flat_map(
    bike => (screened_of(fleet.trips_of(bike), limit)?.false_starts else []).map(
      trip => (bike, trip)
    )
  )
}

spec fn all_duplicates(fleet: Fleet, bikes: [Text], limit: Duration) -> [(Text, Duplicate)] {
  bikes.flat_map(
    bike => (screened_of(fleet.trips_of(bike), limit)?.duplicates else []).map(each => (bike, each))
  )
}

spec fn all_stays(fleet: Fleet, bikes: [Text], lulls: [Lull], limit: Duration) -> [Stay] {
  bikes.flat_map(bike => stays_of(fleet, bike, lulls, limit) else [])
}

spec fn at_station(all: [Stay], station: Int) -> [Stay] {
  all.filter(stay => Int(stay.station) == station)
}

proof fn one_more_stay(earlier: [Stay], next: [Stay], at: Size) {
  require at < next.size

  claim every station: Int {
    at_station(earlier + next[..at + 1], station)
      == at_station(earlier + next[..at], station)
        + if Int(next[at].station) == station { [next[at]] } else { [] }
  }
}

spec fn counts_at(
  entries: [MapEntry<(Station, Moment), Count>],
  station: Int,
  period: Period,
  interrupted: Set<(Station, Moment)>,
) -> [Count] {
  entries
    .filter(
      entry => Int(entry.key.0) == station
        and period.has(entry.key.1)
        and not interrupted.has(entry.key)
    )
    .map(entry => entry.value)
}

spec fn left_out(
  entries: [MapEntry<(Station, Moment), Count>],
  period: Period,
  interrupted: Set<(Station, Moment)>,
) -> [Count] {
  entries
    .filter(entry => not period.has(entry.key.1) or interrupted.has(entry.key))
    .map(entry => entry.value)
}

spec fn capacities_at(
  entries: [MapEntry<(Station, Moment), Capacity>],
  station: Int,
) -> [Capacity] {
  entries.filter(entry => Int(entry.key.0) == station).map(entry => entry.value)
}
