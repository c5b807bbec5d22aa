import ./samples { between, harbor, park, ride }

expect is_false_start(ride(park, 0, park, 1), 61s)
expect not is_false_start(ride(park, 0, park, 1), 60s)
expect not is_false_start(ride(park, 0, park, 0), 0s)
expect not is_false_start(ride(park, 0, harbor, 0), 60s)
expect not is_false_start(ride(none, 0, none, 0), 60s)
expect is_false_start(Trip { ..ride(park, 0, park, 0), end: between(0, 60) }, 60s)

test "a repeated record is kept once" {
  first = ride(park, 0, harbor, 10)
  again = Trip { ..first, source: Source { file: 1, line: 2 } }
  other = ride(park, 0, park, 10)
  expect screen([first, other, again], 60s) == Screened {
    rides: [first, other],
    duplicates: [Duplicate { trip: again, original: first.source }],
  }
}

test "records that differ in one station or one time are all kept" {
  first = ride(park, 0, harbor, 10)
  other = each(
    ride(harbor, 0, harbor, 10),
    ride(none, 0, harbor, 10),
    ride(park, 1, harbor, 10),
    ride(park, 0, harbor, 11),
    Trip { ..first, end: between(10, 70) },
  )
  expect screen([first, other], 60s) == Screened { rides: [first, other] }
}

test "a repeated false start is one false start and one duplicate" {
  first = ride(park, 0, park, 0)
  again = Trip { ..first, source: Source { file: 1, line: 2 } }
  expect screen([first, again], 60s) == Screened {
    false_starts: [first],
    duplicates: [Duplicate { trip: again, original: first.source }],
  }
}
