import ./samples { between, minute, park }

// These tests' "hours" are four minutes long, so that every history can be tried.
const hour_count = 3
const hour_length = 4

fn short_hours() -> List<Span> {
  List.filled_by(hour_count, hour => Span {
    start: minute(hour * hour_length),
    end: minute((hour + 1) * hour_length),
  })
}

type Minute = Int where -1 <= it <= 13
data DrawnStay { a: Minute, b: Minute, c: Minute, d: Minute, do_windows_cross: Bool }

fn DrawnStay.stay(self) -> Stay {
  t = [@a, @b, @c, @d].sorted()
  (arrival, departure) = if @do_windows_cross {
    (between(t[0], t[2]), between(t[1], t[3]))
  } else {
    (between(t[0], t[1]), between(t[2], t[3]))
  }

  (left_at, taken_at) = (arrival.only_moment(), departure.only_moment())
  Stay { station: park, arrival, departure, left_at, taken_at }
}

// Lists every way that the stock could have gone, minute by minute.
fn possible_histories(stays: [Stay]) -> List<List<Int>> {
  var histories: List<List<Int>> = [List.filled(hour_count * hour_length, 0)]
  for stay in stays {
    var longer = Set<List<Int>>()
    for arrived in -1..=13 {
      for departed in arrived..=13 {
        if not stay.arrival.has(minute(arrived)) or not stay.departure.has(minute(departed)) {
          continue
        }

        for history in histories {
          longer.add(
            List.filled_by(history.size, at => history[at] + Int(arrived <= at < departed))
          )
        }
      }
    }

    histories = longer.keys()
  }

  histories
}

fn extremes(histories: [List<Int>]) -> List<Bounds> {
  List.filled_by(hour_count, hour => {
    seen = histories.flat_map(history => copy history[hour * hour_length..(hour + 1) * hour_length])
    Bounds {
      lowest: seen.min() else panic("there's a history"),
      highest: seen.max() else panic("there's a history"),
    }
  })
}

type FewStays = List<DrawnStay> where it.size <= 3

test "the bounds are the extremes of all that could have happened" (drawn: FewStays) {
  stays = drawn.map(each => each.stay())
  expect History(stays, []).by_hour(short_hours()) == extremes(possible_histories(stays))
}

test "a bike that leaves as another arrives doesn't change the stock" {
  leaving = Stay { station: park, arrival: between(0, 0), departure: between(6, 6) }
  arriving = Stay { station: park, arrival: between(6, 6), departure: between(12, 12) }
  expect History([arriving, leaving], []).by_hour(short_hours())
    == List.filled(3, Bounds { lowest: 1, highest: 1 })
}

fn count_at(minutes: Int, bikes: Int) -> Count {
  Count { at: minute(minutes), bikes: u32(bikes), line: 0 }
}

fn History.text(self) -> Text {
  @by_hour(short_hours()).map(hour => "{hour.lowest}-{hour.highest}").join(" ")
}

test "a count shows that a bike has gone, but not when it went" {
  leaving = Stay { station: park, arrival: between(0, 0), departure: between(0, 12) }
  expect History([leaving], [count_at(5, 0)]).text() == "0-1 0-1 0-0"
  expect History([leaving], [count_at(5, 1)]).text() == "1-1 0-1 0-1"
}

test "a count that the trips can't explain widens the bounds as far as the counts around it" {
  parked = Stay { station: park, arrival: between(0, 0), departure: between(12, 12) }
  surplus = History([parked], [count_at(4, 1), count_at(6, 3), count_at(8, 1)])
  expect surplus.text() == "1-1 1-3 1-1"
  expect surplus.conflicts == [
    Conflict { count: count_at(6, 3), expected: Bounds { lowest: 1, highest: 1 }, earlier: none },
  ]
  expect History([parked], [count_at(4, 1), count_at(6, 0)]).text() == "1-1 0-1 0-1"
}

test "a bike that has gone can't be counted again" {
  leaving = Stay { station: park, arrival: between(0, 0), departure: between(0, 12) }
  history = History([leaving], [count_at(2, 0), count_at(10, 1)])
  expect history.conflicts
    == [Conflict { count: count_at(10, 1), expected: Bounds {}, earlier: count_at(2, 0) }]
  expect history.text() == "0-1 0-1 0-1"
}

type CountedMinute = Int where 0 <= it < 12
type Bikes = Int where 0 <= it <= 3

test "true counts rule out nothing that could have happened" (
  drawn: FewStays,
  pick: u16,
  minutes: List<CountedMinute>,
) {
  stays = drawn.map(each => each.stay())
  histories = possible_histories(stays)
  truth = histories[Int(pick) % histories.size]
  counted = Set.of(minutes).keys()
  history = History(stays, counted.map(at => count_at(at, truth[at])))
  expect history.conflicts.is_empty()

  found = history.by_hour(short_hours())
  real = extremes(histories.filter(other => counted.all(at => other[at] == truth[at])))
  for hour, by_trips in extremes(histories) {
    expect found[hour].has(real[hour].lowest) and found[hour].has(real[hour].highest)
    expect by_trips.has(found[hour].lowest) and by_trips.has(found[hour].highest)

    // With one count they're exact, except that the model has no moments between its minutes, at
    // which a bike could move just beside the count.
    if counted is [at] and not hour * hour_length <= at <= (hour + 1) * hour_length {
      expect found[hour] == real[hour]
    }
  }
}

test "whatever is counted, the bounds include it and make sense" (
  drawn: List<DrawnStay>,
  seen: List<(CountedMinute, Bikes)>,
  docks: List<(CountedMinute, Bikes)>,
) {
  counts = Map.of_pairs(seen)
  found = History(
    drawn.map(each => each.stay()),
    counts.map((at, bikes) => count_at(at, bikes)),
    docks.map(((at, size)) => capacity_at(at, size)),
  ).by_hour(short_hours())
  expect found.all(hour => 0 <= hour.lowest <= hour.highest)
  for at, bikes in counts { expect found[at / hour_length].has(bikes) }
}

fn capacity_at(minutes: Int, docks: Int) -> Capacity {
  Capacity { at: minute(minutes), docks: u32(docks), line: 0 }
}

test "docks limit the stock once they've been counted" {
  maybe = List.filled(5, Stay { station: park, arrival: between(0, 12), departure: between(0, 12) })
  expect History(maybe, [], [capacity_at(4, 2)]).text() == "0-5 0-2 0-2"
  expect History(maybe, [], [capacity_at(8, 3), capacity_at(0, 2)]).text() == "0-3 0-3 0-3"
  expect History(maybe, [], [capacity_at(8, 2), capacity_at(0, 3)]).text() == "0-3 0-3 0-2"
}

test "docks don't limit a station that's known to have overflowed" {
  maybe = List.filled(5, Stay { station: park, arrival: between(0, 12), departure: between(0, 12) })
  parked = List.filled(3, Stay { station: park, arrival: between(5, 5), departure: between(6, 6) })
  expect History(maybe + parked, [], [capacity_at(0, 2)]).text() == "0-2 0-8 0-2"
  expect History(maybe, [count_at(1, 3), count_at(8, 1)], [capacity_at(0, 2)]).text()
    == "0-5 0-5 0-2"
}

// A bike that's taken was there just before, and one that's left was there just after.
test "docks limit just the hours that they could have had room for" (
  drawn: List<DrawnStay>,
  docks: Bikes,
) {
  stays = drawn.map(each => each.stay())
  unlimited = History(stays, []).by_hour(short_hours())
  found = History(stays, [], [capacity_at(-1, docks)]).by_hour(short_hours())
  for index, hour in short_hours() {
    var most = 0
    for minutes in index * hour_length..(index + 1) * hour_length {
      (start, end) = (between(minutes, minutes), between(minutes + 1, minutes + 1))
      possible = stays.filter(stay => stay.is_possible(minute(minutes)))
      early = possible.count(stay => stay.is_certain(minute(minutes)) or stay.arrival == start)
      late = possible.count(stay => stay.is_certain(minute(minutes)) or stay.departure == end)
      most = max(most, max(early, late))
    }

    expect found[index].highest
      == if most > docks { unlimited[index].highest } else { min(unlimited[index].highest, docks) }
  }
}

// Returns the level that has each minute.
fn History.level_by_minute(self) -> List<Level> {
  levels = @levels_by_hour(short_hours()).join([])
  expect are_in_order(levels.map(level => level.span))
  List.filled_by(hour_count * hour_length, at => {
    levels.first_where(level => level.span.has(minute(at))) else panic("a minute has no level")
  })
}

test "a moment's bounds are the extremes of all that could have happened" (drawn: FewStays) {
  stays = drawn.map(each => each.stay())
  histories = possible_histories(stays)
  for at, level in History(stays, []).level_by_minute() {
    seen = histories.map(history => history[at])
    expect level.stock.lowest == seen.min() and level.stock.highest == seen.max()
    expect level.certain == level.stock.lowest
  }
}

test "whatever is counted, a moment's bounds make sense, and add up to its hour's" (
  drawn: List<DrawnStay>,
  seen: List<(CountedMinute, Bikes)>,
) {
  counts = Map.of_pairs(seen).map((at, bikes) => count_at(at, bikes))
  history = History(drawn.map(each => each.stay()), counts)
  by_hour = history.by_hour(short_hours())
  for hour, levels in history.levels_by_hour(short_hours()) {
    expect levels.all(level => 0 <= level.stock.lowest <= level.stock.highest)
    expect levels.map(level => level.stock.lowest).min() == by_hour[hour].lowest
    expect levels.map(level => level.stock.highest).max() == by_hour[hour].highest
  }
}

test "a moment's docks are those of the counts on either side" {
  history = History([], [], [capacity_at(9, 1), capacity_at(2, 2), capacity_at(5, 3)])
  found = history.level_by_minute().map(level => level.docks.map(d => "{d.smaller}-{d.larger}"))
  expect found.map(docks => docks else "?").join(" ")
    == "? ? 2-3 2-3 2-3 1-3 1-3 1-3 1-3 1-1 1-1 1-1"
}
