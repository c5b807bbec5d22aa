// Sets aside the records of a bike that aren't rides: false starts, and repeats of another record.
import ./trips { Source, Station, Trip, Window }

pub data Duplicate { trip: Trip, original: Source }

pub data Screened {
  rides: List<Trip> = [],
  false_starts: List<Trip> = [],
  duplicates: List<Duplicate> = [],
}

// Returns true if the bike went back into the same station in less than `limit`. If the clocks make
// the trip's length unclear, the shorter reading counts.
pub fn is_false_start(trip: Trip, limit: Duration) -> Bool {
  // Setting a false start aside never hides a ride from one place to another.
  claim if result { trip.from is not none and trip.from == trip.to }

  length = min(trip.end.earliest - trip.start.earliest, trip.end.latest - trip.start.latest)
  trip.from is not none and trip.from == trip.to and length < limit
}

pub fn screen(trips: [Trip], false_start_limit: Duration) -> Screened {
  claim result.rides.size + result.false_starts.size + result.duplicates.size == trips.size
  claim every trip in result.false_starts { is_false_start(trip, false_start_limit) }
  claim every trip in result.rides { not is_false_start(trip, false_start_limit) }

  var screened = Screened {}, seen = Map<(Station?, Station?, Window, Window), Source>()
  for trip in trips {
    key = (trip.from, trip.to, trip.start, trip.end)
    if seen.get(key) is some(original) {
      screened.duplicates.push(Duplicate { trip, original })
      continue
    }

    seen[key] = trip.source
    if is_false_start(trip, false_start_limit) {
      screened.false_starts.push(trip)
    } else {
      screened.rides.push(trip)
    }
  }

  screened
}
