// Sets aside the records of a bike that aren't rides: false starts, and repeats of another record.
import ./trips { Source, Station, Trip, Window }

pub data Duplicate { trip: Trip, original: Source }

pub data Screened {
  rides: List<Trip> = [],
  false_starts: List<Trip> = [],
  duplicates: List<Duplicate> = [],
}

// Returns true if the bike went back into the same station in less than `limit`. If the clocks make
// the trip's length unclear, the shorter reading counts.
pub fn is_false_start(trip: Trip, limit: Duration) -> Bool {
  // Setting a false start aside never hides a ride from one place to another.
  claim if result { trip.from is not none and trip.from == trip.to }

  // A round trip is a false start if it was surely short, and isn't if it surely wasn't.
  claim if result { trip.end.earliest - trip.start.latest < limit }
  claim if trip.from is not none
      and trip.from == trip.to
      and trip.end.latest - trip.start.earliest < limit {
    result
  }

  length = min(trip.end.earliest - trip.start.earliest, trip.end.latest - trip.start.latest)
  trip.from is not none and trip.from == trip.to and length < limit
}

spec fn is_same_trip(a: Trip, b: Trip) -> Bool {
  a.from == b.from and a.to == b.to and a.start == b.start and a.end == b.end
}

spec fn has_no_repeats(trips: [Trip]) -> Bool {
  every j in 0..trips.size {
    every i in 0..j { not is_same_trip(trips[i], trips[j]) }
  }
}

pub fn screen(trips: [Trip], false_start_limit: Duration) -> Screened {
  // Each record goes in just one of the lists.
  claim is_permutation(
    result.rides + result.false_starts + result.duplicates.map(each => each.trip),
    trips,
  )
  claim every trip in result.false_starts { is_false_start(trip, false_start_limit) }
  claim every trip in result.rides { not is_false_start(trip, false_start_limit) }

  // A record is a duplicate only if the one that it's said to repeat is kept, and no repeat is
  // kept.
  claim every duplicate in result.duplicates {
    any kept in result.rides + result.false_starts {
      is_same_trip(kept, duplicate.trip) and kept.source == duplicate.original
    }
  }

  claim has_no_repeats(result.rides) and has_no_repeats(result.false_starts)

  var screened = Screened {}, seen = Map<(Station?, Station?, Window, Window), Source>()
  for at, trip in trips {
    invariant is_permutation(
      screened.rides + screened.false_starts + screened.duplicates.map(each => each.trip),
      trips[..at],
    )
    invariant every kept in screened.rides + screened.false_starts {
      seen.has((kept.from, kept.to, kept.start, kept.end))
    }

    invariant every key, source in seen {
      any kept in screened.rides + screened.false_starts {
        (kept.from, kept.to, kept.start, kept.end) == key and kept.source == source
      }
    }

    key = (trip.from, trip.to, trip.start, trip.end)
    if seen.get(key) is some(original) {
      screened.duplicates.push(Duplicate { trip, original })
      continue
    }

    seen[key] = trip.source
    if is_false_start(trip, false_start_limit) {
      screened.false_starts.push(trip)
    } else {
      screened.rides.push(trip)
    }
  }

  screened
}
