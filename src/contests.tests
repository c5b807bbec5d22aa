import random
import ./samples { harbor, minute, museum, park }

fn chance_of(bike: Size, station: Station, from: Int = 0, until: Int = 60) -> Chance {
  Chance { bike, station, from: minute(from), until: minute(until) }
}

// Returns the stations that are contested in the first hour.
fn contested_stations(chances: [Chance], wanted: [(Station, Int)]) -> List<Station> {
  hour = Span { start: minute(0), end: minute(60) }
  demands = wanted.map(((station, bikes)) => Demand { station, bikes })
  find(chances, [hour], [demands]).keys().sorted_by(station => Int(station))
}

test "stations that could each have other bikes aren't contested" {
  chances = [chance_of(1, park), chance_of(2, park), chance_of(1, harbor), chance_of(3, museum)]
  expect contested_stations(chances, [(park, 1), (harbor, 1), (museum, 1)]).is_empty()
  expect contested_stations(chances, [(park, 2), (harbor, 1), (museum, 1)]) == [park, harbor]
}

test "a contest may begin during the hour, but not when one bike leaves as another comes" {
  chances: List<Chance> = [chance_of(1, park), chance_of(1, harbor), chance_of(2, park, 0, 30)]
  wanted = [(park, 1), (harbor, 1)]
  expect contested_stations(chances + [chance_of(3, park, 30)], wanted).is_empty()
  expect contested_stations(chances + [chance_of(3, park, 31)], wanted) == [park, harbor]
}

// Returns true if every group of the stations could have as many bikes as it wants, all hour long.
fn are_enough(chances: [Chance], wanted: [(Station, Int)]) -> Bool {
  for members in 0..16 {
    group = wanted.filter(((station, _)) => (members >> Int(station)) & 1 == 1)
    for at in 0..60 by 10 {
      there = chances.filter(
        chance => chance.from <= minute(at) < chance.until
          and group.any(each => each.0 == chance.station)
      )
      if Set.of(there.map(chance => chance.bike)).size < group.sum(each => each.1) { return false }
    }
  }

  true
}

test "there's a contest just when bikes are too few, and the other stations have enough" (
  seed: u16,
) {
  var rng = random.new(seed)
  chances = List.filled_by(
    24,
    _ => chance_of(
      rng.below(7),
      Station(u32(rng.below(4))),
      10 * rng.below(8) - 40,
      30 + 10 * rng.below(8),
    ),
  )
  wanted = List.filled_by(4, station => (Station(u32(station)), 1 + rng.below(2)))
  found = contested_stations(chances, wanted)
  expect found.is_empty() == are_enough(chances, wanted)
  expect are_enough(chances, wanted.filter(each => not found.has(each.0)))
  expect contested_stations(chances.reversed(), wanted.reversed()) == found
}
