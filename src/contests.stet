// Finds stations whose counts lay claim to the same bikes.
//
// A count raises a station's lowest stock by taking bikes that may have been there as present. A
// bike that was moved may have been at either end, so two stations' counts can both take it.
import ./period { Span }
import ./stays { Stay }
import ./trips { Station }

// The bike may be at the station from `from` until just before `until`.
pub data Chance { bike: Size, station: Station, from: Moment, until: Moment }

fn Chance.has(self, at: Moment) -> Bool { @from <= at < @until }

spec fn is_elsewhere(stays: [Stay], station: Station, at: Moment) -> Bool {
  any stay in stays { stay.station != station and stay.is_certain(at) }
}

// True if each stay is certain for some time, and that's over before the next one is.
fn follow_one_another(stays: [Stay]) -> Bool {
  stays.all(stay => stay.arrival.latest < stay.departure.earliest)
    and every i in 1..stays.size { stays[i - 1].departure.earliest <= stays[i].arrival.latest }
}

// Splits a stay around the times when the bike is certain elsewhere. After a ride without seconds,
// a later one that has them can make it so while the stay is still possible. `parked` has the
// bike's stays that are ever certain, in order.
fn split_stay(bike: Size, stay: Stay, parked: [Stay]) -> List<Chance> {
  proved require follow_one_another(parked)

  claim every chance in result { chance.bike == bike and chance.station == stay.station }
  claim every at: Moment {
    (any chance in result { chance.has(at) })
      == (stay.is_possible(at) and not is_elsewhere(parked, stay.station, at))
  }

  var chances = List<Chance>()
  var rest = Chance {
    bike,
    station: stay.station,
    from: stay.arrival.earliest,
    until: stay.departure.latest,
  }

  first = parked.partition_point(other => other.departure.earliest <= stay.arrival.earliest)
  for next in first..parked.size {
    invariant every chance in chances { chance.bike == bike and chance.station == stay.station }
    invariant rest.bike == bike
      and rest.station == stay.station
      and rest.until == stay.departure.latest
    invariant rest.from == stay.arrival.earliest
      or any i in first..next { rest.from == parked[i].departure.earliest }
    invariant every at: Moment {
      (rest.has(at) or any chance in chances { chance.has(at) })
        == (stay.is_possible(at) and not is_elsewhere(parked[..next], stay.station, at))
    }

    invariant every chance in chances {
      chance.until <= rest.from
        and any i in first..next { chance.until == parked[i].arrival.latest }
    }

    other = parked[next]
    if rest.until <= other.arrival.latest { break }
    if other.station != stay.station {
      chances.push(Chance { ..rest, until: other.arrival.latest })
      rest.from = other.departure.earliest
    }
  }

  chances.push(rest)
  chances
}

// Takes all of a bike's stays, and returns its chances at the `counted` stations.
pub fn chances_of(bike: Size, stays: [Stay], counted: Set<Station>) -> List<Chance> {
  // A count can take the bike wherever it's possible, unless it's certain elsewhere.
  claim every chance in result { chance.bike == bike }
  claim every chance in result {
    every at: Moment {
      if chance.has(at) { not is_elsewhere(stays, chance.station, at) }
    }
  }

  claim every stay in stays {
    every at: Moment {
      if counted.has(stay.station)
          and stay.is_possible(at)
          and not is_elsewhere(stays, stay.station, at) {
        any chance in result { chance.station == stay.station and chance.has(at) }
      }
    }
  }

  if counted.is_empty() { return [] }
  var parked = stays.filter(stay => stay.arrival.latest < stay.departure.earliest)
  parked.sort_by_int(stay => stay.arrival.latest.micros())
  if not follow_one_another(parked) { panic("a bike is never certain in two places") }
  var chances = List<Chance>()
  for stay in stays {
    if counted.has(stay.station) { chances.append(split_stay(bike, stay, parked)) }
  }

  chances
}

pub type Chances { in_order: List<Chance> }

pub fn Chances.new(take chances: List<Chance> = []) -> Chances {
  chances.sort_by_int(chance => chance.from.micros())
  Chances { in_order: chances }
}

// The station is said to hold this many bikes at every moment of the span, which is within one
// hour, on top of its other demands. Firm demands are known to fit each other, so they're never
// given up.
pub data Demand { station: Station, span: Span, bikes: Int, is_firm: Bool = false }

// `missing` is how many more bikes the demand needs than it holds.
data Claimant { demand: Demand, chances: [Chance], missing: Int, is_contested: Bool = false }

// Shares the bikes out among the claimants. `holders` has the position of each bike's claimant.
type Allotment { claimants: List<Claimant>, holders: Map<Size, Size> = Map() }

// A demand's bikes are free once it has been given up, or is over.
fn Allotment.holder(self, bike: Size, at: Moment) -> Size? {
  holder = try @holders.get(bike)
  claimant = @claimants[holder]
  if claimant.is_contested or claimant.demand.span.end <= at { none } else { holder }
}

fn Allotment.take_free_bikes(edit self, claimant: Size, at: Moment) {
  chances = @claimants[claimant].chances
  for chance in chances {
    if @claimants[claimant].missing == 0 { return }
    if chance.has(at) and @holder(chance.bike, at) is none {
      @holders[chance.bike] = claimant
      @claimants[claimant].missing -= 1
    }
  }
}

data Handover { bike: Size, to: Size }

// Gets the claimant a bike from one that can get another in its place, and so on as far as a free
// bike. If there's no way, this adds all that it asked to `rivals`, who have no bike to spare.
fn Allotment.borrow(edit self, claimant: Size, at: Moment, edit rivals: Set<Size>) {
  var asked: List<Size> = [claimant], owed = Map<Size, Handover>(), next = 0
  while asked.get(next) is some(asker) {
    next += 1
    chances = @claimants[asker].chances
    for chance in chances {
      if not chance.has(at) { continue }
      handover = Handover { bike: chance.bike, to: asker }
      holder = @holder(chance.bike, at) else return @hand_over(handover, owed)
      if holder != claimant and not owed.has(holder) and not rivals.has(holder) {
        owed[holder] = handover
        asked.push(holder)
      }
    }
  }

  rivals.extend(asked)
}

// Each claimant that gets a bike passes on the one that it owes, and the last owes none.
fn Allotment.hand_over(edit self, first: Handover, owed: Map<Size, Handover>) {
  var handover = first
  loop {
    @holders[handover.bike] = handover.to
    handover = owed.get(handover.to) else break
  }

  @claimants[handover.to].missing -= 1
}

// Finds each of these claimants its missing bikes, or marks it and its rivals as contested.
fn Allotment.settle(edit self, claimants: [Size], at: Moment) {
  var rivals = Set<Size>()
  for claimant in claimants {
    @take_free_bikes(claimant, at)
    while @claimants[claimant].missing > 0 and not rivals.has(claimant) {
      @borrow(claimant, at, edit rivals)
    }
  }

  var firm = List<Size>()
  for rival in rivals {
    if @claimants[rival].demand.is_firm {
      firm.push(rival)
    } else {
      @claimants[rival].is_contested = true
    }
  }

  // These take the bikes that the others have given up.
  if 0 < firm.size < rivals.size { @settle(firm, at) }
}

// A demand can only run short as it begins, or when one of its station's chances ends.
fn Allotment.follow(edit self) {
  var events = List<(Moment, Size, Size?)>()
  for position, claimant in @claimants {
    span = claimant.demand.span
    events.push((span.start, position, none))
    for chance in claimant.chances {
      if span.start < chance.until < span.end { events.push((chance.until, position, chance.bike)) }
    }
  }

  events.sort_by_int(event => event.0.micros())
  for together in events.chunks_by(event => event.0) {
    var short = List<Size>()
    for (at, claimant, leaving) in together {
      bike = leaving else {
        short.push(claimant)
        continue
      }

      if @holder(bike, at) == claimant {
        _ = @holders.swap_remove(bike)
        @claimants[claimant].missing += 1
        short.push(claimant)
      }
    }

    @settle(short, together[0].0)
  }
}

// Takes each hour's demands. Returns, for each station, the positions of the hours in which it's
// one of a group that demands more bikes than could be there, and has to give a demand up.
pub fn find(chances: Chances, hours: [Span], demands: [List<Demand>]) -> Map<Station, List<Size>> {
  var contested = Map<Station, List<Size>>(), current = Map<Station, List<Chance>>(), begun = 0
  for index, hour in hours {
    while chances.in_order.get(begun) is some(chance) and chance.from < hour.end {
      current.get_or_insert(chance.station, []).push(chance)
      begun += 1
    }

    for _, edit here in current { here.retain(chance => chance.until > hour.start) }

    var allotment = Allotment {
      claimants: demands[index].map(demand => Claimant {
        demand,
        chances: current.get(demand.station) else [],
        missing: demand.bikes,
      }),
    }

    allotment.follow()
    for position, demand in demands[index] {
      if not allotment.claimants[position].is_contested { continue }
      edit listed = contested.get_or_insert(demand.station, [])
      if listed.last() != index { listed.push(index) }
    }
  }

  contested
}
