// Closes the rides that were left open, so that the moves under them can be found.
import ./chain { Chain, Run }
import ./trips { Trip }

const longest_ride = 24h

// If the clocks make a ride's own times unclear, it has to be left open by both readings.
pub spec fn is_left_open(ride: Trip, rides: [Trip]) -> Bool {
  ride.end.earliest - ride.start.latest > 24h
    and any other in rides { ride.start.latest < other.start.earliest < ride.end.earliest }
}

pub spec fn has_one(run: Run) -> Bool {
  any ride in run.trips { is_left_open(ride, run.trips) }
}

pub fn close(rides: [Trip]) -> List<Trip> {
  claim result.size == rides.size
  claim every at, ride in rides {
    result[at] == if is_left_open(ride, rides) { ride.closed() } else { ride }
  }

  // An open ride's end was too late to narrow its start.
  claim every at, ride in rides { result[at].departure() == ride.departure() }

  starts = rides.map(ride => ride.start.earliest).sorted()
  rides.map(ride => {
    next_start = starts.get(starts.partition_point(start => start <= ride.start.latest))
    is_long = ride.end.earliest - ride.start.latest > longest_ride
    if is_long and next_start is some(next) and next < ride.end.earliest {
      ride.closed()
    } else {
      ride
    }
  })
}

// Returns the runs that this one falls into when its open rides are closed. Whatever starts during
// a ride is in its run, so the bike's other runs don't matter.
pub fn split(run: Run) -> List<Run> {
  claim result == if has_one(run) { Chain(close(run.trips)).runs } else { [run] }
  claim every piece in result {
    every trip in piece.trips {
      any ride in run.trips {
        (trip == ride or trip == ride.closed()) and trip.departure() == ride.departure()
      }
    }
  }

  claim every at in 1..result.size {
    every trip in result[at - 1].trips {
      every later in result[at].trips { trip.precedes(later) }
    }
  }

  rides = close(run.trips)
  if rides == run.trips { [run] } else { Chain(rides).runs }
}
