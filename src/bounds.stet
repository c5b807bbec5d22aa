// What each stay adds to a station's lowest and highest stock at one moment.
import ./stays { Stay }

pub data Bounds { lowest: Int = 0, highest: Int = 0 }

pub fn Bounds.plus(self, other: Bounds) -> Bounds {
  Bounds { lowest: @lowest + other.lowest, highest: @highest + other.highest }
}

pub fn Bounds.minus(self, other: Bounds) -> Bounds {
  Bounds { lowest: @lowest - other.lowest, highest: @highest - other.highest }
}

// Returns the narrowest bounds that allow whatever either allows.
pub fn Bounds.joined(self, other: Bounds) -> Bounds {
  Bounds { lowest: min(@lowest, other.lowest), highest: max(@highest, other.highest) }
}

// Returns the bounds that allow only what both allow.
pub fn Bounds.narrowed(self, other: Bounds) -> Bounds {
  Bounds { lowest: max(@lowest, other.lowest), highest: min(@highest, other.highest) }
}

pub fn Bounds.has(self, bikes: Int) -> Bool { @lowest <= bikes <= @highest }

pub fn share(stay: Stay, at: Moment) -> Bounds {
  Bounds { lowest: Int(stay.is_certain(at)), highest: Int(stay.is_possible(at)) }
}

// A count says how many of the bikes that may have been there really were, though not which ones.
// To carry that to another moment, add up the stays' shares and the offset.
pub data Anchor { counted_at: Moment, offset: Bounds }

// `by_trips` is the sum of the stays' plain shares at the time of the count.
pub fn Anchor.new(counted_at: Moment, bikes: Int, by_trips: Bounds) -> Anchor {
  Anchor {
    counted_at,
    offset: Bounds { lowest: bikes - by_trips.highest, highest: bikes - by_trips.lowest },
  }
}

pub fn Anchor.share(self, stay: Stay, at: Moment) -> Bounds {
  // So a sum only needs the stays that are possible at that moment.
  claim if not stay.is_possible(at) { result == Bounds {} }

  // The lowest offset assumes that every possible bike was counted, and the highest that only the
  // certain ones were. So a bike whose presence is tied to the count is treated in the same way.
  (is_here_if_counted, was_counted_if_here) = if @counted_at <= at {
    (at < stay.departure.earliest, stay.arrival.latest <= @counted_at)
  } else {
    (stay.arrival.latest <= at, @counted_at < stay.departure.earliest)
  }

  Bounds {
    lowest: Int(stay.is_certain(at) or (stay.is_possible(@counted_at) and is_here_if_counted)),
    highest: Int(
      stay.is_possible(at) and (stay.is_certain(@counted_at) or not was_counted_if_here)
    ),
  }
}

// A station's bounds at one moment, by a count, or by the trips alone if there's no anchor.
pub spec fn lowest_by(anchor: Anchor?, stays: [Stay], at: Moment) -> Int {
  count = anchor else return stays.sum(stay => share(stay, at).lowest)
  count.offset.lowest + stays.sum(stay => count.share(stay, at).lowest)
}

pub spec fn highest_by(anchor: Anchor?, stays: [Stay], at: Moment) -> Int {
  count = anchor else return stays.sum(stay => share(stay, at).highest)
  count.offset.highest + stays.sum(stay => count.share(stay, at).highest)
}

// A stay, with the moments at which the bike really came and went. Only proofs know those.
pub data Visit { stay: Stay, arrived: Moment, departed: Moment }
  where stay.arrival.has(arrived), stay.departure.has(departed)

spec fn presence(visit: Visit, at: Moment) -> Int {
  if visit.arrived <= at < visit.departed { 1 } else { 0 }
}

pub spec fn real_stock(visits: [Visit], at: Moment) -> Int {
  visits.sum(visit => presence(visit, at))
}

// Whenever the bikes really came and went, the stock is between the sums of their shares.
pub proof fn shares_bound_the_stock(visits: [Visit], at: Moment) {
  claim visits.sum(visit => share(visit.stay, at).lowest) <= real_stock(visits, at)
  claim real_stock(visits, at) <= visits.sum(visit => share(visit.stay, at).highest)
}

// The same goes for the bounds from a true count, before it or after.
pub proof fn a_count_bounds_the_stock(
  visits: [Visit],
  counted_at: Moment,
  bikes: Int,
  by_trips: Bounds,
  at: Moment,
) {
  require bikes == real_stock(visits, counted_at)
  require by_trips.lowest == visits.sum(visit => share(visit.stay, counted_at).lowest)
  require by_trips.highest == visits.sum(visit => share(visit.stay, counted_at).highest)

  spec anchor = Anchor(counted_at, bikes, by_trips)
  claim anchor.offset.lowest + visits.sum(visit => anchor.share(visit.stay, at).lowest)
    <= real_stock(visits, at)
  claim real_stock(visits, at)
    <= anchor.offset.highest + visits.sum(visit => anchor.share(visit.stay, at).highest)
}
