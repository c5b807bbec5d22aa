// Puts one bike's trips in order, and finds the ones that overlap.
import ./trips { Trip, Window }

part proofs/chain

// One trip, or several that are linked by overlaps, so that their order isn't known.
pub type Run {
  pub readonly trips: List<Trip>,
  pub readonly start: Window,
  pub readonly end: Window,
}
  claim @trips.size > 0
  claim @start.earliest <= @end.earliest and @start.latest <= @end.latest
  claim every trip in @trips { @start.covers(trip.start) and @end.covers(trip.end) }
  claim if @trips.size == 1 { @start == @trips[0].start and @end == @trips[0].end }
  // Its windows are no wider than its trips make them.
  claim any trip in @trips { trip.end.earliest == @end.earliest }
  claim any trip in @trips { trip.start.latest == @start.latest }
  claim any trip in @trips { trip.end.latest == @end.latest }
  claim @trips[0].start.earliest == @start.earliest
  // A trip only joins a run if it overlaps one that's there.
  claim every later in 1..@trips.size {
    any earlier in 0..later { @trips[earlier].overlaps(@trips[later]) }
  }
  // They're in order.
  claim every later in 0..@trips.size {
    every earlier in 0..later { not @trips[later].precedes(@trips[earlier]) }
  }

fn Run.new(trip: Trip) -> Run { Run { trips: [trip], start: trip.start, end: trip.end } }

fn Run.add(edit self, trip: Trip) {
  proved require not @precedes(trip)
  proved require every earlier in @trips { not comes_first(trip, earlier) }

  @trips.push(trip)
  @start = @start.joined(trip.start)
  @end = @end.joined(trip.end)
}

fn Run.precedes(self, trip: Trip) -> Bool {
  @end.latest <= trip.start.earliest and @start.latest < trip.end.latest
}

pub fn Run.has_overlap(self) -> Bool { @trips.size > 1 }

// Returns the moment by which all of its trips had really started.
pub fn Run.last_departure(self) -> Moment {
  claim every trip in @trips { trip.departure().latest <= result }
  claim any trip in @trips { trip.departure().latest == result }

  last = @trips.max_by(trip => trip.departure().latest) else panic("a run has a trip")
  last.departure().latest
}

pub data Overlap { first: Trip, second: Trip }

// Pairs each trip after the first with the earlier one that ended last. That names every trip in
// the run, without listing all the pairs.
pub fn Run.overlaps(self) -> List<Overlap> {
  claim if @trips.size > 1 {
    every trip in @trips {
      any pair in result { pair.first == trip or pair.second == trip }
    }
  }

  claim result.size == @trips.size - 1
  claim every i, pair in result {
    pair.second == @trips[i + 1]
      and pair.first.overlaps(pair.second)
      and any earlier in 0..i + 1 { pair.first == @trips[earlier] }
  }

  var pairs = List<Overlap>(), longest = @trips[0]
  for at in 1..@trips.size {
    invariant pairs.size == at - 1 and every i in 1..at { pairs[i - 1].second == @trips[i] }
    invariant if at == 1 { longest == @trips[0] } else { pairs[0].first == @trips[0] }
    invariant any earlier in 0..at { longest == @trips[earlier] }
    invariant every i in 0..at {
      (@trips[i].end.latest, @trips[i].start.latest) <= (longest.end.latest, longest.start.latest)
    }

    trip = @trips[at]
    pairs.push(Overlap { first: longest, second: trip })
    if (trip.end.latest, trip.start.latest) > (longest.end.latest, longest.start.latest) {
      longest = trip
    }
  }

  pairs
}

// A bike's runs, each of which was over before the next began.
pub type Chain { pub readonly runs: List<Run> }
  claim every later in 0..@runs.size {
    every earlier in 0..later { @runs[earlier].end.latest <= @runs[later].start.earliest }
  }

fn comes_first(a: Trip, b: Trip) -> Bool {
  a.start.earliest < b.start.earliest
    or (a.start.earliest == b.start.earliest and a.end.latest < b.end.latest)
}

pub fn Chain.new(trips: [Trip]) -> Chain {
  // Trips that overlap are never in different runs.
  claim every later in 0..result.runs.size {
    every earlier in 0..later {
      every trip in result.runs[later].trips { result.runs[earlier].precedes(trip) }
    }
  }

  // No trip is lost, made up or repeated.
  claim is_permutation(result.runs.flat_map(run => run.trips), trips)

  // The next two follow from that. But without this one, every_overlap_is_reported and
  // consecutive_trips_are_neighbors each take a long search.
  claim every trip in trips {
    any run in result.runs { run.trips.has(trip) }
  }

  // Without this one, the proofs of no_overlap_is_made_up, moves.no_move_is_made_up,
  // open_rides.split and Findings.add_bike aren't found.
  claim every run in result.runs {
    every trip in run.trips { trips.has(trip) }
  }

  var in_order = copy trips, runs = List<Run>()
  in_order.sort_with(comes_first)
  for at, trip in in_order {
    invariant every i in 0..at {
      any run in runs { run.trips.has(in_order[i]) }
    }

    invariant runs.flat_map(run => run.trips) == in_order[..at]
    invariant every earlier in 0..runs.size - 1 {
      every i in at..in_order.size { runs[earlier].precedes(in_order[i]) }
    }

    if runs.is_empty() or runs[runs.size - 1].precedes(trip) {
      runs.push(Run(trip))
    } else {
      runs[runs.size - 1].add(trip)
    }
  }

  Chain { runs }
}

pub fn Chain.overlaps(self) -> List<Overlap> {
  claim every run in @runs {
    every pair in run.overlaps() { result.has(pair) }
  }

  claim every pair in result {
    any run in @runs { run.overlaps().has(pair) }
  }

  @runs.flat_map(run => run.overlaps())
}

// True if `after` is the bike's next trip after `before`, and neither overlaps another record.
pub spec fn are_consecutive(trips: [Trip], before: Trip, after: Trip) -> Bool {
  trips.count_of(before) == 1
    and trips.count_of(after) == 1
    and before.precedes(after)
    and every other in trips {
      other == before or other == after or other.precedes(before) or after.precedes(other)
    }
}
