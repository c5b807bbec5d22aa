import ./samples { Drawn, between, drawn_trips, harbor, minute, museum, park, ride }

fn whereabouts(chain: Chain, false_starts: [Trip]) -> Whereabouts {
  find(chain, false_starts, Holes())
}

// Names the stations where the bike may be at that minute, in capitals if it's certainly there.
fn Whereabouts.at(self, minutes: Int) -> Text {
  now = minute(minutes)
  names = @stays.filter(stay => stay.is_possible(now)).map(stay => {
    name = ["park", "harbor", "museum"][Int(stay.station)]
    if stay.is_certain(now) { name.upper_ascii() } else { Text(name) }
  })

  names.sorted().join(" ")
}

test "a bike is certain only between two trips at one station" {
  found = whereabouts(
    Chain([ride(park, 0, harbor, 10), ride(harbor, 20, park, 30), ride(museum, 40, harbor, 50)]),
    [],
  )
  expect [-99, 0, 9, 10, 19, 20, 30, 39, 40, 99].map(at => found.at(at))
    == ["park", "", "", "HARBOR", "HARBOR", "", "museum park", "museum park", "", "harbor"]
}

test "a bike that's left away from the docks may be where it's next taken" {
  expect whereabouts(Chain([ride(park, 0, none, 10), ride(harbor, 20, park, 30)]), []).at(15)
    == "harbor"
}

test "around an overlap, a bike is nowhere for certain, and counts once at each station" {
  rides = [
    ride(park, 0, harbor, 100),
    ride(park, 10, museum, 20),
    ride(museum, 30, harbor, 40),
    ride(harbor, 200, park, 210),
  ]
  found = whereabouts(Chain(rides), [])
  expect found.at(25) == "harbor museum park" and found.at(150) == "harbor museum"
}

test "a false start only matters if it's somewhere that the bike shouldn't be" {
  chain = Chain([ride(park, 0, harbor, 10), ride(harbor, 20, park, 30)])
  fitting = whereabouts(chain, [ride(harbor, 15, harbor, 15), ride(park, 40, park, 40)])
  expect fitting.at(12) == "HARBOR" and fitting.strays.is_empty()

  stray = ride(museum, 15, museum, 15)
  expect whereabouts(chain, [stray]).at(12) == "harbor museum"
    and whereabouts(chain, [stray]).strays == [stray]
}

test "a false start is a stray during a ride, or back where the bike was moved from" {
  chain = Chain([ride(park, 0, harbor, 10), ride(museum, 20, park, 30)])
  left = ride(harbor, 15, harbor, 15)
  expect whereabouts(chain, [left, ride(museum, 18, museum, 18)]).strays.is_empty()
  expect whereabouts(chain, [left, ride(museum, 12, museum, 12)]).strays == [left]
  expect whereabouts(chain, [ride(harbor, 5, harbor, 5)]).strays.size == 1
}

test "a bike with only a false start may be there all along" {
  expect whereabouts(Chain([]), [ride(park, 5, park, 5)]).at(each(-99, 99)) == "park"
}

test "a bike that's certainly somewhere can't be anywhere else" (
  rides: List<Drawn>,
  false_starts: List<Drawn>,
) {
  found = whereabouts(Chain(drawn_trips(rides)), drawn_trips(false_starts))
  for at in -3..40 {
    if found.stays.any(stay => stay.is_certain(minute(at))) {
      expect found.stays.count(stay => stay.is_possible(minute(at))) == 1
    }
  }
}

test "a bike is certain only for the time that both readings of an unclear clock agree on" {
  left = Trip { ..ride(park, 0, harbor, 10), end: between(10, 70) }
  taken = Trip { ..ride(harbor, 100, park, 200), start: between(100, 160) }
  found = whereabouts(Chain([left, taken]), [])
  expect [9, 10, 69, 70, 99, 100, 159, 160].map(at => found.at(at))
    == ["", "harbor", "harbor", "HARBOR", "HARBOR", "harbor", "harbor", ""]
}
