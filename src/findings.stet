// Goes through the fleet bike by bike, and gathers what their trips show.
import ./chain { Chain, Overlap }
import ./ids
import ./moves { Move }
import ./screening { Duplicate }
import ./trip_files { Fleet }
import ./trips { Trip }

// Each list says which bike an item is about. Moves are in order of time, and the rest by bike.
pub data Findings {
  moves: List<(Text, Move)> = [],
  overlaps: List<(Text, Overlap)> = [],
  false_starts: List<(Text, Trip)> = [],
  duplicates: List<(Text, Duplicate)> = [],
}

pub fn examine(fleet: Fleet, false_start_limit: Duration) -> Findings {
  var found = Findings {}
  for bike in fleet.trips_by_bike.keys().sorted_by(bike => ids.sort_key(bike)) {
    records = fleet.trips_by_bike.get(bike) else panic("the bike is one of the keys")
    screened = screening.screen(records, false_start_limit)
    for trip in screened.false_starts { found.false_starts.push((bike, trip)) }
    for duplicate in screened.duplicates { found.duplicates.push((bike, duplicate)) }

    chain = Chain(screened.rides)
    for move in moves.find(chain) { found.moves.push((bike, move)) }
    for overlap in chain.overlaps() { found.overlaps.push((bike, overlap)) }
  }

  found.moves.sort_by_int(((_, move)) => move.window.earliest.micros())
  found
}
