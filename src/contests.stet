// Finds stations whose counts lay claim to the same bikes.
//
// A count raises a station's lowest stock by taking bikes that may have been there as present. A
// bike that was moved may have been at either end, so two stations' counts can both take it.
import ./chain { Chain }
import ./spans { Span }
import ./stays { Stay }
import ./trips { Station }

// The bike may be at the station at any moment of the span.
pub data Chance { bike: Size, station: Station, span: Span }

spec fn is_elsewhere(stays: [Stay], station: Station, at: Moment) -> Bool {
  any stay in stays { stay.station != station and stay.is_certain(at) }
}

// True if the bike is surely on a ride that overlaps no other. Of two that overlap, one is wrong.
spec fn is_riding(chain: Chain, at: Moment) -> Bool {
  any run in chain.runs {
    run.trips is [ride] and ride.departure().latest <= at < ride.end.earliest
  }
}

// Throughout the span, the bike is surely at the station, or on a ride if there's none.
data Alibi { station: Station?, span: Span }

spec fn has_alibi(alibis: [Alibi], station: Station, at: Moment) -> Bool {
  any alibi in alibis { alibi.station != station and alibi.span.has(at) }
}

// True if each alibi is over before the next one begins.
fn follow_one_another(alibis: [Alibi]) -> Bool {
  every i in 1..alibis.size { alibis[i - 1].span.end <= alibis[i].span.start }
}

// Returns a bike's alibis in order.
fn alibis_of(stays: [Stay], chain: Chain) -> List<Alibi> {
  claim every station: Station {
    every at: Moment {
      has_alibi(result, station, at) == (is_elsewhere(stays, station, at) or is_riding(chain, at))
    }
  }

  parked = stays.filter_map(stay => Alibi {
    station: stay.station,
    span: try Span.between(stay.arrival.latest, stay.departure.earliest),
  })

  riding = chain.runs.filter_map(run => {
    [ride] = run.trips else return none
    Alibi { station: none, span: try Span.between(ride.departure().latest, ride.end.earliest) }
  })

  var alibis = parked + riding
  alibis.sort_by_int(alibi => alibi.span.start.micros())
  alibis
}

// Splits a stay around the times when the bike is surely somewhere else. After a ride without
// seconds, a later one that has them can make it so while the stay is still possible.
fn split_stay(bike: Size, stay: Stay, alibis: [Alibi]) -> List<Chance> {
  proved require follow_one_another(alibis)

  claim every chance in result { chance.bike == bike and chance.station == stay.station }
  claim every at: Moment {
    (any chance in result { chance.span.has(at) })
      == (stay.is_possible(at) and not has_alibi(alibis, stay.station, at))
  }

  var chances = List<Chance>(), start = stay.arrival.earliest
  first = alibis.partition_point(alibi => alibi.span.end <= stay.arrival.earliest)
  for next in first..alibis.size {
    invariant every chance in chances { chance.bike == bike and chance.station == stay.station }
    invariant start == stay.arrival.earliest or any i in first..next { start == alibis[i].span.end }
    invariant every at: Moment {
      (start <= at < stay.departure.latest or any chance in chances { chance.span.has(at) })
        == (stay.is_possible(at) and not has_alibi(alibis[..next], stay.station, at))
    }

    invariant every chance in chances {
      chance.span.end <= start and any i in first..next { chance.span.end == alibis[i].span.start }
    }

    alibi = alibis[next]
    if stay.departure.latest <= alibi.span.start { break }
    if alibi.station == stay.station { continue }
    if Span.between(start, alibi.span.start) is some(span) {
      chances.push(Chance { bike, station: stay.station, span })
    }

    start = alibi.span.end
  }

  if Span.between(start, stay.departure.latest) is some(span) {
    chances.push(Chance { bike, station: stay.station, span })
  }

  chances
}

// Takes all of a bike's stays and rides, and returns its chances at the `counted` stations.
pub fn chances_of(bike: Size, stays: [Stay], chain: Chain, counted: Set<Station>) -> List<Chance> {
  // A count can take the bike wherever it's possible, unless it's certain elsewhere or on a ride.
  claim every chance in result { chance.bike == bike }
  claim every chance in result {
    every at: Moment {
      if chance.span.has(at) {
        not is_elsewhere(stays, chance.station, at) and not is_riding(chain, at)
      }
    }
  }

  claim every stay in stays {
    every at: Moment {
      if counted.has(stay.station)
          and stay.is_possible(at)
          and not is_elsewhere(stays, stay.station, at)
          and not is_riding(chain, at) {
        any chance in result { chance.station == stay.station and chance.span.has(at) }
      }
    }
  }

  if counted.is_empty() { return [] }
  alibis = alibis_of(stays, chain)
  if not follow_one_another(alibis) { panic("a bike is never surely in two places") }
  var chances = List<Chance>()
  for stay in stays {
    if counted.has(stay.station) { chances.append(split_stay(bike, stay, alibis)) }
  }

  chances
}

pub type Chances { in_order: List<Chance> }

pub fn Chances.new(take chances: List<Chance> = []) -> Chances {
  chances.sort_by_int(chance => chance.span.start.micros())
  Chances { in_order: chances }
}

// The station is said to hold this many bikes at every moment of the span, which is within one
// hour, on top of its other demands. Firm demands are known to fit each other, so they're never
// given up.
pub data Demand { station: Station, span: Span, bikes: Int, is_firm: Bool = false }

// `missing` is how many more bikes the demand needs than it holds.
data Claimant { demand: Demand, chances: [Chance], missing: Int, is_contested: Bool = false }

// Shares the bikes out among the claimants. `holders` has the position of each bike's claimant.
type Allotment { claimants: List<Claimant>, holders: Map<Size, Size> = Map() }

// A demand's bikes are free once it has been given up, or is over.
fn Allotment.holder(self, bike: Size, at: Moment) -> Size? {
  holder = try @holders.get(bike)
  claimant = @claimants[holder]
  if claimant.is_contested or claimant.demand.span.end <= at { none } else { holder }
}

fn Allotment.take_free_bikes(edit self, claimant: Size, at: Moment) {
  chances = @claimants[claimant].chances
  for chance in chances {
    if @claimants[claimant].missing == 0 { return }
    if chance.span.has(at) and @holder(chance.bike, at) is none {
      @holders[chance.bike] = claimant
      @claimants[claimant].missing -= 1
    }
  }
}

data Handover { bike: Size, to: Size }

// Gets the claimant a bike from one that can get another in its place, and so on as far as a free
// bike. If there's no way, this adds all that it asked to `rivals`, who have no bike to spare.
fn Allotment.borrow(edit self, claimant: Size, at: Moment, edit rivals: Set<Size>) {
  var asked: List<Size> = [claimant], owed = Map<Size, Handover>(), next = 0
  while asked.get(next) is some(asker) {
    next += 1
    chances = @claimants[asker].chances
    for chance in chances {
      if not chance.span.has(at) { continue }
      handover = Handover { bike: chance.bike, to: asker }
      holder = @holder(chance.bike, at) else return @hand_over(handover, owed)
      if holder != claimant and not owed.has(holder) and not rivals.has(holder) {
        owed[holder] = handover
        asked.push(holder)
      }
    }
  }

  rivals.extend(asked)
}

// Each claimant that gets a bike passes on the one that it owes, and the last owes none.
fn Allotment.hand_over(edit self, first: Handover, owed: Map<Size, Handover>) {
  var handover = first
  loop {
    @holders[handover.bike] = handover.to
    handover = owed.get(handover.to) else break
  }

  @claimants[handover.to].missing -= 1
}

// Finds each of these claimants its missing bikes, or marks it and its rivals as contested.
fn Allotment.settle(edit self, claimants: [Size], at: Moment) {
  var rivals = Set<Size>()
  for claimant in claimants {
    @take_free_bikes(claimant, at)
    while @claimants[claimant].missing > 0 and not rivals.has(claimant) {
      @borrow(claimant, at, edit rivals)
    }
  }

  var firm = List<Size>()
  for rival in rivals {
    if @claimants[rival].demand.is_firm {
      firm.push(rival)
    } else {
      @claimants[rival].is_contested = true
    }
  }

  // These take the bikes that the others have given up.
  if 0 < firm.size < rivals.size { @settle(firm, at) }
}

// A demand can only run short as it begins, or when one of its station's chances ends.
fn Allotment.follow(edit self) {
  var events = List<(Moment, Size, Size?)>()
  for position, claimant in @claimants {
    span = claimant.demand.span
    events.push((span.start, position, none))
    for chance in claimant.chances {
      if span.start < chance.span.end < span.end {
        events.push((chance.span.end, position, chance.bike))
      }
    }
  }

  events.sort_by_int(event => event.0.micros())
  for together in events.chunks_by(event => event.0) {
    var short = List<Size>()
    for (at, claimant, leaving) in together {
      bike = leaving else {
        short.push(claimant)
        continue
      }

      if @holder(bike, at) == claimant {
        _ = @holders.swap_remove(bike)
        @claimants[claimant].missing += 1
        short.push(claimant)
      }
    }

    @settle(short, together[0].0)
  }
}

// Takes each hour's demands. Returns, for each station, the positions of the hours in which it's
// one of a group that demands more bikes than could be there, and has to give a demand up.
pub fn find(chances: Chances, hours: [Span], demands: [List<Demand>]) -> Map<Station, List<Size>> {
  var contested = Map<Station, List<Size>>(), current = Map<Station, List<Chance>>(), begun = 0
  for index, hour in hours {
    while chances.in_order.get(begun) is some(chance) and chance.span.start < hour.end {
      current.get_or_insert(chance.station, []).push(chance)
      begun += 1
    }

    for _, edit here in current { here.retain(chance => chance.span.end > hour.start) }

    var allotment = Allotment {
      claimants: demands[index].map(demand => Claimant {
        demand,
        chances: current.get(demand.station) else [],
        missing: demand.bikes,
      }),
    }

    allotment.follow()
    for position, demand in demands[index] {
      if not allotment.claimants[position].is_contested { continue }
      edit listed = contested.get_or_insert(demand.station, [])
      if listed.last() != index { listed.push(index) }
    }
  }

  contested
}
