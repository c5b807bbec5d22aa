import ./samples { between, harbor, museum, park, ride }

fn moves_of(trips: [Trip]) -> List<(Station, Station, Window, Bool)> {
  find(Chain(trips), Holes()).map(move => (move.from, move.to, move.window, move.is_doubtful))
}

test "a bike that starts somewhere else was moved" {
  expect moves_of([ride(harbor, 0, park, 10), ride(museum, 500, harbor, 510)])
    == [(park, museum, between(10, 500), false)]
}

test "a bike that starts where it ended wasn't moved" {
  expect moves_of([ride(harbor, 0, park, 10), ride(park, 500, harbor, 510)]).is_empty()
}

test "no move is implied to or from an unknown place" {
  expect moves_of([ride(harbor, 0, none, 10), ride(park, 20, harbor, 30), ride(none, 40, park, 50)])
    .is_empty()
}

test "a window takes in both readings of an unclear time" {
  before = Trip { ..ride(harbor, 0, park, 10), end: between(10, 70) }
  after = Trip { ..ride(museum, 500, harbor, 600), start: between(500, 560) }
  expect moves_of([before, after]) == [(park, museum, between(10, 560), false)]
}

test "beside an overlap, a move is only implied if none of the trips explains the next" {
  long = ride(park, 0, harbor, 100)
  short = ride(harbor, 10, park, 20)
  expect moves_of([long, short]).is_empty()
  expect moves_of([long, short, ride(park, 200, park, 210)]).is_empty()
  expect moves_of([long, short, ride(harbor, 200, park, 210)]).is_empty()
  expect moves_of([long, short, ride(museum, 200, park, 210)])
    == [(harbor, museum, between(20, 200), true)]
}

test "a ride is left open if it's over a day long, and another starts strictly inside it" {
  (end, other_start, is_open) = each((1441, 1, true), (1440, 1, false), (1441, 0, false))
  rides = [ride(park, 0, harbor, end), ride(park, other_start, museum, 20)]
  expect moves_of(rides + [ride(harbor, 2000, park, 2010)])
    == if is_open { [(museum, harbor, between(20, 2000), true)] } else { [] }
}

test "a long ride is an ordinary one if the next starts as it ends" {
  expect moves_of([ride(park, 0, harbor, 9000), ride(museum, 9000, park, 9010)])
    == [(harbor, museum, between(9000, 9000), false)]
}

test "a move may lead to a ride that's left open, but none leads from it" {
  rides = [ride(harbor, 0, harbor, 10), ride(park, 50, park, 9000), ride(harbor, 70, park, 80)]
  expect moves_of(rides) == [(harbor, park, between(10, 50), true)]
}

test "closing a ride doesn't lose its order after one that took no time" {
  rides = [
    ride(park, 0, park, 10),
    ride(harbor, 50, museum, 50),
    ride(park, 50, park, 9000),
    ride(park, 70, park, 80),
  ]
  expect moves_of(rides)
    == [(park, harbor, between(10, 50), false), (museum, park, between(50, 50), true)]
}

test "every move is found in a bike's long life" {
  trips = List.filled_by(3_000, hour => ride(park, hour * 60, harbor, hour * 60 + 10))
  expect moves_of(trips)
    == List.filled_by(2_999, hour => (harbor, park, between(hour * 60 + 10, hour * 60 + 60), false))
}
