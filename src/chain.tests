import ./samples { Drawn, drawn_trips, harbor, museum, park, ride }

test "trips are chained in the order that they happened" {
  morning = ride(park, 0, harbor, 10)
  evening = ride(harbor, 600, park, 610)
  expect Chain([evening, morning]).runs.map(run => run.trips) == [[morning], [evening]]
}

test "a trip may start at the moment when the last one ends" {
  expect Chain([ride(park, 0, harbor, 10), ride(harbor, 10, park, 20)]).overlaps().is_empty()
}

test "a long trip overlaps each trip inside it" {
  long = ride(park, 0, harbor, 100)
  early = ride(museum, 10, park, 20)
  late = ride(park, 30, museum, 40)
  expect Chain([late, early, long]).overlaps()
    == [Overlap { first: long, second: early }, Overlap { first: long, second: late }]
}

test "two trips at a single moment have no order" {
  expect Chain([ride(park, 5, harbor, 5), ride(harbor, 5, museum, 5)]).overlaps().size == 1
}

test "a trip is reported just if it overlaps another" (drawn: List<Drawn>) {
  trips = drawn_trips(drawn)
  pairs = Chain(trips).overlaps()
  expect pairs.all(pair => pair.first != pair.second and pair.first.overlaps(pair.second))
  for trip in trips {
    expect pairs.any(pair => pair.first == trip or pair.second == trip)
      == trips.any(other => other != trip and other.overlaps(trip))
  }
}

test "a bike's trips stay apart however many it has" {
  trips = List.filled_by(3_000, day => ride(park, day * 1440, harbor, day * 1440 + 10))
  chain = Chain(trips.reversed())
  expect chain.runs.map(run => run.trips[0]) == trips and chain.overlaps().is_empty()
}
