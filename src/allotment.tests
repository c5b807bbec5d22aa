import random
import ./samples { harbor, minute, museum, park }

fn chance_of(bike: Size, station: Station, from: Int = 0, until: Int = 60) -> Chance {
  Chance { bike, station, span: Span { start: minute(from), end: minute(until) } }
}

// Returns chances of seven bikes at four stations, in and around the first hour.
fn drawn_chances(edit rng: random.Rng) -> List<Chance> {
  var chances = List<Chance>()
  for _ in 0..24 {
    (bike, station) = (rng.below(7), Station(u32(rng.below(4))))
    (from, until) = (10 * rng.below(8) - 40, 30 + 10 * rng.below(8))
    if from < until { chances.push(chance_of(bike, station, from, until)) }
  }

  chances
}

// Returns the stations that are contested in the first hour.
fn contested_stations(chances: [Chance], wanted: [(Station, Int)]) -> List<Station> {
  hour = Span { start: minute(0), end: minute(60) }
  demands = wanted.map(((station, bikes)) => Demand { station, span: hour, bikes })
  shortages(Chances(chances), [hour], [demands]).keys().sorted_by(station => Int(station))
}

test "stations that could each have other bikes aren't contested" {
  chances = [chance_of(1, park), chance_of(2, park), chance_of(1, harbor), chance_of(3, museum)]
  expect contested_stations(chances, [(park, 1), (harbor, 1), (museum, 1)]).is_empty()
  expect contested_stations(chances, [(park, 2), (harbor, 1), (museum, 1)]) == [park, harbor]
}

test "a contest may begin during the hour, but not when one bike leaves as another comes" {
  chances: List<Chance> = [chance_of(1, park), chance_of(1, harbor), chance_of(2, park, 0, 30)]
  wanted = [(park, 1), (harbor, 1)]
  expect contested_stations(chances + [chance_of(3, park, 30)], wanted).is_empty()
  expect contested_stations(chances + [chance_of(3, park, 31)], wanted) == [park, harbor]
}

// Returns true if every group of the stations could have as many bikes as it wants, all hour long.
fn are_enough(chances: [Chance], wanted: [(Station, Int)]) -> Bool {
  for members in 0..16 {
    group = wanted.filter(((station, _)) => (members >> Int(station)) & 1 == 1)
    for at in 0..60 by 10 {
      there = chances.filter(
        chance => chance.span.has(minute(at)) and group.any(each => each.0 == chance.station)
      )
      if Set.of(there.map(chance => chance.bike)).size < group.sum(each => each.1) { return false }
    }
  }

  true
}

test "there's a contest just when bikes are too few, and the other stations have enough" (
  seed: u16,
) {
  var rng = random.new(seed)
  chances = drawn_chances(edit rng)
  wanted = List.filled_by(4, station => (Station(u32(station)), 1 + rng.below(2)))
  found = contested_stations(chances, wanted)
  expect found.is_empty() == are_enough(chances, wanted)
  expect are_enough(chances, wanted.filter(each => not found.has(each.0)))
  expect contested_stations(chances.reversed(), wanted.reversed()) == found
}

// Returns true if there are enough bikes for demands that may overlap and have any spans.
fn can_all_be_met(chances: [Chance], demands: [Demand]) -> Bool {
  List.filled_by(6, tens => tens * 10).all(at => {
    there = chances
      .filter(chance => chance.span.has(minute(at)))
      .map(chance => chance_of(chance.bike, chance.station))
    wanted = demands.filter(demand => demand.span.has(minute(at)))
    are_enough(there, wanted.map(demand => (demand.station, demand.bikes)))
  })
}

test "demands for parts of an hour give way to firm ones, and only if bikes are too few" (
  seed: u16,
) {
  var rng = random.new(seed)
  hour = Span { start: minute(0), end: minute(60) }
  chances = drawn_chances(edit rng)

  var demands = List<Demand>()
  for station in List.filled_by(4, at => Station(u32(at))) {
    firm = Demand { station, span: hour, bikes: 1, is_firm: true }
    if can_all_be_met(chances, demands.filter(demand => demand.is_firm) + [firm]) {
      demands.push(firm)
    }

    for _ in 0..rng.below(3) {
      start = 10 * rng.below(6)
      span = Span { start: minute(start), end: minute(min(start + 10 + 10 * rng.below(3), 60)) }
      demands.push(Demand { station, span, bikes: 1 })
    }
  }

  found = shortages(Chances(chances), [hour], [demands])
  expect found.is_empty() == can_all_be_met(chances, demands)
  expect found.all((_, hours) => hours == [0])
  expect can_all_be_met(
    chances,
    demands.filter(each => each.is_firm or not found.has(each.station)),
  )
  expect shortages(Chances(chances.reversed()), [hour], [demands.reversed()]) == found
}
