// Shares the bikes out among the stations that need them, and finds which have too few.
import ./chances { Chance, Chances }
import ./spans { Span }
import ./trips { Station }

// The station is said to hold this many bikes at every moment of the span, which is within one
// hour, on top of its other demands. Firm demands are known to fit each other, so they're never
// given up.
pub data Demand { station: Station, span: Span, bikes: Int, is_firm: Bool = false }

// `missing` is how many more bikes the demand needs than it holds.
data Claimant { demand: Demand, chances: [Chance], missing: Int, is_contested: Bool = false }

// Shares the bikes out among the claimants. `holders` has the position of each bike's claimant.
type Allotment { claimants: List<Claimant>, holders: Map<Size, Size> = Map() }

// A demand's bikes are free once it has been given up, or is over.
fn Allotment.holder(self, bike: Size, at: Moment) -> Size? {
  holder = try @holders.get(bike)
  claimant = @claimants[holder]
  if claimant.is_contested or claimant.demand.span.end <= at { none } else { holder }
}

fn Allotment.take_free_bikes(edit self, claimant: Size, at: Moment) {
  chances = @claimants[claimant].chances
  for chance in chances {
    if @claimants[claimant].missing == 0 { return }
    if chance.span.has(at) and @holder(chance.bike, at) is none {
      @holders[chance.bike] = claimant
      @claimants[claimant].missing -= 1
    }
  }
}

data Handover { bike: Size, to: Size }

// Gets the claimant a bike from one that can get another in its place, and so on as far as a free
// bike. If there's no way, this adds all that it asked to `rivals`, who have no bike to spare.
fn Allotment.borrow(edit self, claimant: Size, at: Moment, edit rivals: Set<Size>) {
  var asked: List<Size> = [claimant], owed = Map<Size, Handover>(), next = 0
  while asked.get(next) is some(asker) {
    next += 1
    chances = @claimants[asker].chances
    for chance in chances {
      if not chance.span.has(at) { continue }
      handover = Handover { bike: chance.bike, to: asker }
      holder = @holder(chance.bike, at) else return @hand_over(handover, owed)
      if holder != claimant and not owed.has(holder) and not rivals.has(holder) {
        owed[holder] = handover
        asked.push(holder)
      }
    }
  }

  rivals.extend(asked)
}

// Each claimant that gets a bike passes on the one that it owes, and the last owes none.
fn Allotment.hand_over(edit self, first: Handover, owed: Map<Size, Handover>) {
  var handover = first
  loop {
    @holders[handover.bike] = handover.to
    handover = owed.get(handover.to) else break
  }

  @claimants[handover.to].missing -= 1
}

// Finds each of these claimants its missing bikes, or marks it and its rivals as contested.
fn Allotment.settle(edit self, claimants: [Size], at: Moment) {
  var rivals = Set<Size>()
  for claimant in claimants {
    @take_free_bikes(claimant, at)
    while @claimants[claimant].missing > 0 and not rivals.has(claimant) {
      @borrow(claimant, at, edit rivals)
    }
  }

  var firm = List<Size>()
  for rival in rivals {
    if @claimants[rival].demand.is_firm {
      firm.push(rival)
    } else {
      @claimants[rival].is_contested = true
    }
  }

  // These take the bikes that the others have given up.
  if 0 < firm.size < rivals.size { @settle(firm, at) }
}

// A demand can only run short as it begins, or when one of its station's chances ends.
fn Allotment.follow(edit self) {
  var events = List<(Moment, Size, Size?)>()
  for position, claimant in @claimants {
    span = claimant.demand.span
    events.push((span.start, position, none))
    for chance in claimant.chances {
      if span.start < chance.span.end < span.end {
        events.push((chance.span.end, position, chance.bike))
      }
    }
  }

  events.sort_by_int(event => event.0.micros())
  for together in events.chunks_by(event => event.0) {
    var short = List<Size>()
    for (at, claimant, leaving) in together {
      bike = leaving else {
        short.push(claimant)
        continue
      }

      if @holder(bike, at) == claimant {
        _ = @holders.swap_remove(bike)
        @claimants[claimant].missing += 1
        short.push(claimant)
      }
    }

    @settle(short, together[0].0)
  }
}

// Takes each hour's demands. Returns, for each station, the positions of the hours in which it's
// one of a group that demands more bikes than could be there, and has to give a demand up.
pub fn shortages(
  chances: Chances,
  hours: [Span],
  demands: [List<Demand>],
) -> Map<Station, List<Size>> {
  var contested = Map<Station, List<Size>>(), current = Map<Station, List<Chance>>(), begun = 0
  for index, hour in hours {
    while chances.in_order.get(begun) is some(chance) and chance.span.start < hour.end {
      current.get_or_insert(chance.station, []).push(chance)
      begun += 1
    }

    for _, edit here in current { here.retain(chance => chance.span.end > hour.start) }

    var allotment = Allotment {
      claimants: demands[index].map(demand => Claimant {
        demand,
        chances: current.get(demand.station) else [],
        missing: demand.bikes,
      }),
    }

    allotment.follow()
    for position, demand in demands[index] {
      if not allotment.claimants[position].is_contested { continue }
      edit listed = contested.get_or_insert(demand.station, [])
      if listed.last() != index { listed.push(index) }
    }
  }

  contested
}
