// What a chain means for the trips that it was made from.
part of chain

pub proof fn every_overlap_is_reported(trips: [Trip], trip: Trip, other: Trip) {
  require trips.has(trip), trips.has(other), trip != other, trip.overlaps(other)

  claim any pair in Chain(trips).overlaps() { pair.first == trip or pair.second == trip }

  chain = Chain(trips)
  at = run_of(chain, trip)
  prove at == run_of(chain, other)
  prove any pair in chain.runs[at].overlaps() { pair.first == trip or pair.second == trip }
  prove every pair in chain.runs[at].overlaps() { chain.overlaps().has(pair) }
}

// Each pair that's reported is two of the bike's records, and they do overlap.
pub proof fn no_overlap_is_made_up(trips: [Trip], pair: Overlap) {
  require Chain(trips).overlaps().has(pair)

  claim trips.has(pair.first) and trips.has(pair.second) and pair.first.overlaps(pair.second)
  claim pair.first != pair.second or trips.count_of(pair.first) > 1

  chain = Chain(trips)
  if chain.runs.find_where(run => run.overlaps().has(pair)) is some(at) {
    run = chain.runs[at]
    if run.overlaps().find(pair) is some(i) {
      prove run.trips[..i + 1].has(pair.first) and run.trips[i + 1..].has(pair.second)
      count_of_concat(run.trips[..i + 1], run.trips[i + 1..], pair.first)
      run_has_every_copy(trips, at, pair.first)
    }
  }
}

// Trips that are consecutive have a run each, and those runs are neighbors.
pub proof fn consecutive_trips_are_neighbors(trips: [Trip], before: Trip, after: Trip) {
  require are_consecutive(trips, before, after)

  spec runs = Chain(trips).runs
  claim any at in 1..runs.size { runs[at - 1].trips == [before] and runs[at].trips == [after] }

  prove trips.has(before) and trips.has(after)
  first = run_of(Chain(trips), before)
  second = run_of(Chain(trips), after)
  has_its_own_run(trips, first, before)
  has_its_own_run(trips, second, after)
  if first + 1 < second {
    between = runs[first + 1].trips[0]
    prove trips.has(between) and before.precedes(between) and between.precedes(after)
  }

  // A run between them would have a trip between them.
  prove second == first + 1
}

// And two neighbors that have a run each are consecutive.
pub proof fn neighbors_are_consecutive(trips: [Trip], at: Int, before: Trip, after: Trip) {
  spec runs = Chain(trips).runs

  require 1 <= at < runs.size, runs[at - 1].trips == [before], runs[at].trips == [after]

  claim are_consecutive(trips, before, after)

  run_has_every_copy(trips, at - 1, before)
  run_has_every_copy(trips, at, after)
}

spec fn run_of(chain: Chain, trip: Trip) -> Int {
  chain.runs.find_where(run => run.trips.has(trip)) else 0
}

proof fn has_its_own_run(trips: [Trip], at: Int, trip: Trip) {
  spec runs = Chain(trips).runs

  require 0 <= at < runs.size, runs[at].trips.has(trip)
  require trips.count_of(trip) == 1,
    every other in trips { other == trip or not other.overlaps(trip) }

  claim runs[at].trips == [trip]

  run_has_every_copy(trips, at, trip)
  is_alone(runs[at], trip)
}

proof fn is_alone(run: Run, trip: Trip) {
  require run.trips.count_of(trip) == 1
  require every other in run.trips { other == trip or not other.overlaps(trip) }

  claim run.trips == [trip]

  if run.trips.find(trip) is some(at) {
    count_of_concat(run.trips[..at + 1], run.trips[at + 1..], trip)
    prove at == 0
    prove not run.trips[1..].has(trip)
  }
}

proof fn run_has_every_copy(trips: [Trip], at: Int, trip: Trip) {
  spec runs = Chain(trips).runs

  require 0 <= at < runs.size, runs[at].trips.has(trip)

  claim runs[at].trips.count_of(trip) == trips.count_of(trip)

  prove every i in 0..runs.size { i == at or not runs[i].trips.has(trip) }
  prove every end in 0..=runs.size {
    runs[..end].flat_map(run => run.trips).count_of(trip)
      == if at < end { runs[at].trips.count_of(trip) } else { 0 }
  }
}
