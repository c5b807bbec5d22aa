// Goes through the fleet bike by bike, and gathers what their trips show.
import time { Date }
import ./chain { Chain, Overlap }
import ./dock_counts { DockCounts }
import ./ids
import ./moves { Move }
import ./period { Period }
import ./screening { Duplicate }
import ./stays { Stay }
import ./stock { Capacity, Count, History }
import ./times { Calendar }
import ./trip_files { Fleet }
import ./trips { Trip }

// What was found about each bike, with its number. Moves are in order of time, and the rest by
// bike.
pub data Findings {
  moves: List<(Text, Move)> = [],
  overlaps: List<(Text, Overlap)> = [],
  false_starts: List<(Text, Trip)> = [],
  strays: List<(Text, Trip)> = [],
  duplicates: List<(Text, Duplicate)> = [],
  period: Period,
  unused_counts: List<Count> = [],  // those outside the period
  histories: List<History> = [],    // one for each station
}

fn period_of(fleet: Fleet, calendar: Calendar) -> Period {
  var days = Set<Date>()
  for _, trips in fleet.trips_by_bike {
    for trip in trips { days.add(calendar.date(trip.start.earliest)) }
  }

  Period(days, calendar)
}

// Returns the bike's stays.
fn Findings.add_bike(
  edit self,
  bike: Str,
  records: [Trip],
  false_start_limit: Duration,
) -> List<Stay> {
  screened = screening.screen(records, false_start_limit)
  for trip in screened.false_starts { @false_starts.push((bike, trip)) }
  for duplicate in screened.duplicates { @duplicates.push((bike, duplicate)) }

  chain = Chain(screened.rides)
  for move in moves.find(chain) { @moves.push((bike, move)) }
  for overlap in chain.overlaps() { @overlaps.push((bike, overlap)) }

  whereabouts = stays.find(chain, screened.false_starts)
  for trip in whereabouts.strays { @strays.push((bike, trip)) }
  whereabouts.stays
}

pub fn examine(
  fleet: Fleet,
  dock_counts: DockCounts,
  calendar: Calendar,
  false_start_limit: Duration,
) -> Findings {
  var found = Findings { period: period_of(fleet, calendar) }
  var stays_by_station = List.filled(fleet.stations.count(), List<Stay>())
  for bike in fleet.trips_by_bike.keys().sorted_by(bike => ids.sort_key(bike)) {
    records = fleet.trips_by_bike.get(bike) else panic("the bike is one of the keys")
    for stay in found.add_bike(bike, records, false_start_limit) {
      stays_by_station[Int(stay.station)].push(stay)
    }
  }

  found.moves.sort_by_int(((_, move)) => move.window.earliest.micros())

  var counts_by_station = List.filled(fleet.stations.count(), List<Count>())
  for (station, at), count in dock_counts.counts {
    if found.period.has(at) {
      counts_by_station[Int(station)].push(count)
    } else {
      found.unused_counts.push(count)
    }
  }

  var capacities = List.filled(fleet.stations.count(), List<Capacity>())
  for (station, _), capacity in dock_counts.capacities { capacities[Int(station)].push(capacity) }

  for station, station_stays in take stays_by_station {
    found.histories.push(History(station_stays, counts_by_station[station], capacities[station]))
  }

  found
}
