// Goes through the fleet bike by bike, and gathers what their trips show.
import time { Date }
import ./chain { Chain, Overlap }
import ./chances { Chance, Chances, chances_of }
import ./dock_counts { DockCounts }
import ./dock_limits { Capacity }
import ./fitting { Count }
import ./holes { Holes }
import ./ids
import ./moves { Move }
import ./period { Lull, Period }
import ./screening { Duplicate, Screened }
import ./stays { Stay }
import ./stock { History }
import ./times { Calendar }
import ./trip_files { Fleet }
import ./trips { Station, Trip }

part proofs/findings

// What was found about each bike, with its number. Moves are in order of time, and the rest by
// bike.
pub data Findings {
  moves: List<(Text, Move)> = [],
  overlaps: List<(Text, Overlap)> = [],
  false_starts: List<(Text, Trip)> = [],
  strays: List<(Text, Trip)> = [],
  duplicates: List<(Text, Duplicate)> = [],
  period: Period,
  unused_counts: List<Count> = [],  // outside the period, or during a false start
  histories: List<History> = [],    // one for each station
  chances: Chances = Chances(),     // at the stations that have counts of bikes
}

fn period_of(fleet: Fleet, calendar: Calendar) -> Period {
  var days = Set<Date>()
  for _, trips in fleet.trips_by_bike {
    for trip in trips { days.add(calendar.date(trip.start.earliest)) }
  }

  Period(days, calendar)
}

fn holes_of(fleet: Fleet, bike: Str, lulls: [Lull]) -> Holes {
  Holes(lulls.map(lull => lull.span.moments()) + (fleet.skipped_times.get(bike) else []))
}

// Returns the bike's stays, and its rides.
fn Findings.add_bike(
  edit self,
  bike: Str,
  records: [Trip],
  holes: Holes,
  false_start_limit: Duration,
) -> (List<Stay>, Chain) {
  spec kinds = screening.screen(records, false_start_limit)
  spec rides = Chain(kinds.rides)
  spec places = stays.find(rides, kinds.false_starts, holes)
  claim is_added(@false_starts, old @false_starts, bike, kinds.false_starts)
  claim is_added(@duplicates, old @duplicates, bike, kinds.duplicates)
  claim is_added(@moves, old @moves, bike, moves.find(rides, holes))
  claim is_added(@overlaps, old @overlaps, bike, rides.overlaps())
  claim is_added(@strays, old @strays, bike, places.strays)
  claim result == (stays.merge_shared_time(places.stays, kinds.rides), rides)
  claim stays.never_counts_twice(result.0)

  screened = screening.screen(records, false_start_limit)
  for trip in screened.false_starts { @false_starts.push((bike, trip)) }
  for duplicate in screened.duplicates { @duplicates.push((bike, duplicate)) }

  chain = Chain(screened.rides)
  for move in moves.find(chain, holes) { @moves.push((bike, move)) }
  for overlap in chain.overlaps() { @overlaps.push((bike, overlap)) }

  whereabouts = stays.find(chain, screened.false_starts, holes)
  for trip in whereabouts.strays { @strays.push((bike, trip)) }
  (stays.merge_shared_time(whereabouts.stays, screened.rides), chain)
}

// Returns each station's stays, and the bikes' chances at the `counted` stations.
fn Findings.add_bikes(
  edit self,
  fleet: Fleet,
  bikes: [Text],
  lulls: [Lull],
  false_start_limit: Duration,
  counted: Set<Station>,
) -> (List<List<Stay>>, Chances) {
  claim @moves == old @moves + all_moves(fleet, bikes, lulls, false_start_limit)
  claim @overlaps == old @overlaps + all_overlaps(fleet, bikes, false_start_limit)
  claim @false_starts == old @false_starts + all_false_starts(fleet, bikes, false_start_limit)
  claim @duplicates == old @duplicates + all_duplicates(fleet, bikes, false_start_limit)
  claim result.0.size == fleet.stations.count()
  claim every station, found in result.0 {
    found == at_station(all_stays(fleet, bikes, lulls, false_start_limit), station)
  }

  var stays_by_station = List.filled(fleet.stations.count(), List<Stay>()), chances = List<Chance>()
  for done, bike in bikes {
    spec earlier = all_stays(fleet, bikes[..done], lulls, false_start_limit)

    invariant @moves == old @moves + all_moves(fleet, bikes[..done], lulls, false_start_limit)
    invariant @overlaps == old @overlaps + all_overlaps(fleet, bikes[..done], false_start_limit)
    invariant @false_starts
      == old @false_starts + all_false_starts(fleet, bikes[..done], false_start_limit)
    invariant @duplicates
      == old @duplicates + all_duplicates(fleet, bikes[..done], false_start_limit)
    invariant every station, found in stays_by_station { found == at_station(earlier, station) }

    records = fleet.trips_by_bike.get(bike) else panic("the bike is one of the keys")
    (bike_stays, chain) = @add_bike(bike, records, holes_of(fleet, bike, lulls), false_start_limit)
    prove stays_of(fleet, bike, lulls, false_start_limit) == bike_stays
    for at, stay in bike_stays {
      invariant every station, found in stays_by_station {
        found == at_station(earlier + bike_stays[..at], station)
      }

      // This makes the proof quicker.
      proof one_more_stay(earlier, bike_stays, at)
      stays_by_station[Int(stay.station)].push(stay)
    }

    chances.append(chances_of(done, bike_stays, chain, counted))
  }

  (stays_by_station, Chances(chances))
}

fn bikes_in_order(fleet: Fleet) -> List<Text> {
  claim is_permutation(result, fleet.trips_by_bike.keys())

  fleet.trips_by_bike.keys().sorted_by(bike => ids.sort_key(bike))
}

// Returns each station's counts, and apart from them those that can't be used.
fn counts_by_station(
  dock_counts: DockCounts,
  stations: Size,
  period: Period,
  interrupted: Set<(Station, Moment)>,
) -> (List<List<Count>>, List<Count>) {
  spec entries = dock_counts.counts.entry_list()
  claim every station, found in result.0 {
    found == counts_at(entries, station, period, interrupted)
  }

  claim result.1 == left_out(entries, period, interrupted)

  var by_station = List.filled(stations, List<Count>()), unused = List<Count>()
  for (station, at), count in dock_counts.counts {
    spec done = entries.size - _rest.size()

    invariant every i, found in by_station {
      found == counts_at(entries[..done], i, period, interrupted)
    }

    invariant unused == left_out(entries[..done], period, interrupted)

    if period.has(at) and not interrupted.has((station, at)) {
      by_station[Int(station)].push(count)
    } else {
      unused.push(count)
    }
  }

  (by_station, unused)
}

fn capacities_by_station(dock_counts: DockCounts, stations: Size) -> List<List<Capacity>> {
  spec entries = dock_counts.capacities.entry_list()
  claim every station, found in result { found == capacities_at(entries, station) }

  var by_station = List.filled(stations, List<Capacity>())
  for (station, _), capacity in dock_counts.capacities {
    spec done = entries.size - _rest.size()

    invariant every i, found in by_station { found == capacities_at(entries[..done], i) }

    by_station[Int(station)].push(capacity)
  }

  by_station
}

pub fn examine(
  fleet: Fleet,
  dock_counts: DockCounts,
  calendar: Calendar,
  false_start_limit: Duration,
) -> Findings {
  // Every bike's moves, overlaps, false starts, duplicates and stays are gathered just once.
  spec bikes = bikes_in_order(fleet)
  claim is_permutation(
    result.moves,
    all_moves(fleet, bikes, result.period.lulls, false_start_limit),
  )
  claim result.overlaps == all_overlaps(fleet, bikes, false_start_limit)
  claim result.false_starts == all_false_starts(fleet, bikes, false_start_limit)
  claim result.duplicates == all_duplicates(fleet, bikes, false_start_limit)
  claim result.histories.size == fleet.stations.count()
  claim every station, history in result.histories {
    history.is_made_of(
      at_station(all_stays(fleet, bikes, result.period.lulls, false_start_limit), station),
      counts_at(
        dock_counts.counts.entry_list(),
        station,
        result.period,
        dock_counts.interrupted_by(result.false_starts),
      ),
      capacities_at(dock_counts.capacities.entry_list(), station),
    )
  }

  // A count that isn't in its station's history is listed.
  claim result.unused_counts == left_out(
    dock_counts.counts.entry_list(),
    result.period,
    dock_counts.interrupted_by(result.false_starts),
  )

  var found = Findings { period: period_of(fleet, calendar) }
  (stays_by_station, chances) = found.add_bikes(
    fleet,
    bikes_in_order(fleet),
    copy found.period.lulls,
    false_start_limit,
    dock_counts.counted_stations(),
  )
  found.chances = chances
  found.moves.sort_by_int(((_, move)) => move.window.earliest.micros())

  interrupted = dock_counts.interrupted_by(found.false_starts)
  (counts, unused) =
    counts_by_station(dock_counts, fleet.stations.count(), found.period, interrupted)
  found.unused_counts = unused
  capacities = capacities_by_station(dock_counts, fleet.stations.count())
  for station, station_stays in take stays_by_station {
    found.histories.push(History(station_stays, counts[station], capacities[station]))
  }

  found
}
