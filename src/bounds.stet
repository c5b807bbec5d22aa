// What each stay adds to a station's lowest and highest stock at one moment.
import ./stays { Stay }

pub data Bounds { lowest: Int = 0, highest: Int = 0 }

pub fn Bounds.plus(self, other: Bounds) -> Bounds {
  Bounds { lowest: @lowest + other.lowest, highest: @highest + other.highest }
}

pub fn Bounds.minus(self, other: Bounds) -> Bounds {
  Bounds { lowest: @lowest - other.lowest, highest: @highest - other.highest }
}

// Returns the narrowest bounds that allow whatever either allows.
pub fn Bounds.joined(self, other: Bounds) -> Bounds {
  Bounds { lowest: min(@lowest, other.lowest), highest: max(@highest, other.highest) }
}

pub fn share(stay: Stay, at: Moment) -> Bounds {
  Bounds { lowest: Int(stay.is_certain(at)), highest: Int(stay.is_possible(at)) }
}

// A stay, with the moments at which the bike really came and went. Only proofs know those.
pub data Visit { stay: Stay, arrived: Moment, departed: Moment }
  where stay.arrival.has(arrived), stay.departure.has(departed)

spec fn presence(visit: Visit, at: Moment) -> Int {
  if visit.arrived <= at < visit.departed { 1 } else { 0 }
}

spec fn real_stock(visits: [Visit], at: Moment) -> Int { visits.sum(visit => presence(visit, at)) }

// Whenever the bikes really came and went, the stock is between the sums of their shares.
pub proof fn shares_bound_the_stock(visits: [Visit], at: Moment) {
  claim visits.sum(visit => share(visit.stay, at).lowest) <= real_stock(visits, at)
  claim real_stock(visits, at) <= visits.sum(visit => share(visit.stay, at).highest)
}
