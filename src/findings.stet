// Goes through the fleet bike by bike, and gathers what their trips show.
import ./chain { Chain, Overlap }
import ./ids
import ./moves { Move }
import ./trip_files { Fleet }

// Each list says which bike an item is about. Moves are in order of time, and the rest by bike.
pub data Findings { moves: List<(Text, Move)> = [], overlaps: List<(Text, Overlap)> = [] }

pub fn examine(fleet: Fleet) -> Findings {
  var found = Findings {}
  for bike in fleet.trips_by_bike.keys().sorted_by(bike => ids.sort_key(bike)) {
    chain = Chain(fleet.trips_by_bike.get(bike) else panic("the bike is one of the keys"))
    for move in moves.find(chain) { found.moves.push((bike, move)) }
    for overlap in chain.overlaps() { found.overlaps.push((bike, overlap)) }
  }

  found.moves.sort_by_int(((_, move)) => move.window.earliest.micros())
  found
}
