// Finds stations whose counts lay claim to the same bikes.
//
// A count raises a station's lowest stock by taking bikes that may have been there as present. A
// bike that was moved may have been at either end, so two stations' counts can both take it.
import ./period { Span }
import ./stays { Stay }
import ./trips { Station }

// The bike may be at the station from `from` until just before `until`.
pub data Chance { bike: Size, station: Station, from: Moment, until: Moment }

pub fn Chance.new(bike: Size, stay: Stay) -> Chance {
  Chance { bike, station: stay.station, from: stay.arrival.earliest, until: stay.departure.latest }
}

fn Chance.has(self, at: Moment) -> Bool { @from <= at < @until }

// The station is said to hold this many bikes at every moment of an hour.
pub data Demand { station: Station, bikes: Int }

// `missing` is how many more bikes the station needs than it holds.
data Claimant { chances: [Chance], missing: Int, is_contested: Bool = false }

// Shares the bikes out among the claimants. `holders` has the position of each bike's claimant.
type Allotment { claimants: List<Claimant>, holders: Map<Size, Size> = Map() }

// A contested station has given up its demand, so its bikes are free.
fn Allotment.holder(self, bike: Size) -> Size? {
  holder = try @holders.get(bike)
  if @claimants[holder].is_contested { none } else { holder }
}

fn Allotment.take_free_bikes(edit self, claimant: Size, at: Moment) {
  chances = @claimants[claimant].chances
  for chance in chances {
    if @claimants[claimant].missing == 0 { return }
    if chance.has(at) and @holder(chance.bike) is none {
      @holders[chance.bike] = claimant
      @claimants[claimant].missing -= 1
    }
  }
}

data Handover { bike: Size, to: Size }

// Gets the claimant a bike from one that can get another in its place, and so on as far as a free
// bike. If there's no way, this adds all that it asked to `rivals`, who have no bike to spare.
fn Allotment.borrow(edit self, claimant: Size, at: Moment, edit rivals: Set<Size>) {
  var asked: List<Size> = [claimant], owed = Map<Size, Handover>(), next = 0
  while asked.get(next) is some(asker) {
    next += 1
    chances = @claimants[asker].chances
    for chance in chances {
      if not chance.has(at) { continue }
      handover = Handover { bike: chance.bike, to: asker }
      holder = @holder(chance.bike) else return @hand_over(handover, owed)
      if holder != claimant and not owed.has(holder) and not rivals.has(holder) {
        owed[holder] = handover
        asked.push(holder)
      }
    }
  }

  rivals.extend(asked)
}

// Each claimant that gets a bike passes on the one that it owes, and the last owes none.
fn Allotment.hand_over(edit self, first: Handover, owed: Map<Size, Handover>) {
  var handover = first
  loop {
    @holders[handover.bike] = handover.to
    handover = owed.get(handover.to) else break
  }

  @claimants[handover.to].missing -= 1
}

// Finds each of these claimants its missing bikes, or marks it and its rivals as contested.
fn Allotment.settle(edit self, claimants: [Size], at: Moment) {
  var rivals = Set<Size>()
  for claimant in claimants {
    @take_free_bikes(claimant, at)
    while @claimants[claimant].missing > 0 and not rivals.has(claimant) {
      @borrow(claimant, at, edit rivals)
    }
  }

  for rival in rivals { @claimants[rival].is_contested = true }
}

// After the start of the hour, a station can only run short when one of its chances ends.
fn Allotment.follow(edit self, hour: Span) {
  var endings = List<(Moment, Size, Size)>()
  for position, claimant in @claimants {
    for chance in claimant.chances {
      if chance.until < hour.end { endings.push((chance.until, position, chance.bike)) }
    }
  }

  endings.sort()
  @settle(List.filled_by(@claimants.size, position => position), hour.start)
  for together in endings.chunks_by(ending => ending.0) {
    var short = List<Size>()
    for (_, claimant, bike) in together {
      if @holder(bike) == claimant {
        _ = @holders.swap_remove(bike)
        @claimants[claimant].missing += 1
        short.push(claimant)
      }
    }

    @settle(short, together[0].0)
  }
}

// Takes each hour's demands. Returns, for each station, the positions of the hours in which it's
// one of a group that demands more bikes than could be there.
pub fn find(
  take chances: List<Chance>,
  hours: [Span],
  demands: [List<Demand>],
) -> Map<Station, List<Size>> {
  chances.sort_by_int(chance => chance.from.micros())
  var contested = Map<Station, List<Size>>(), current = Map<Station, List<Chance>>(), begun = 0
  for index, hour in hours {
    while chances.get(begun) is some(chance) and chance.from < hour.end {
      current.get_or_insert(chance.station, []).push(chance)
      begun += 1
    }

    for _, edit here in current { here.retain(chance => chance.until > hour.start) }

    var allotment = Allotment {
      claimants: demands[index].map(demand => Claimant {
        chances: current.get(demand.station) else [],
        missing: demand.bikes,
      }),
    }

    allotment.follow(hour)
    for position, demand in demands[index] {
      if allotment.claimants[position].is_contested {
        contested.get_or_insert(demand.station, []).push(index)
      }
    }
  }

  contested
}
