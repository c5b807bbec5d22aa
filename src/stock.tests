import ./samples { between, minute, park }

// These tests' "hours" are four minutes long, so that every history can be tried.
const hour_count = 3
const hour_length = 4

fn short_hours() -> List<Span> {
  List.filled_by(hour_count, hour => Span {
    start: minute(hour * hour_length),
    end: minute((hour + 1) * hour_length),
  })
}

type Minute = Int where -1 <= it <= 13
data DrawnStay { a: Minute, b: Minute, c: Minute, d: Minute, do_windows_cross: Bool }

fn DrawnStay.stay(self) -> Stay {
  t = [@a, @b, @c, @d].sorted()
  if @do_windows_cross {
    Stay { station: park, arrival: between(t[0], t[2]), departure: between(t[1], t[3]) }
  } else {
    Stay { station: park, arrival: between(t[0], t[1]), departure: between(t[2], t[3]) }
  }
}

// Lists every way that the stock could have gone, minute by minute.
fn possible_histories(stays: [Stay]) -> List<List<Int>> {
  var histories: List<List<Int>> = [List.filled(hour_count * hour_length, 0)]
  for stay in stays {
    var longer = Set<List<Int>>()
    for arrived in -1..=13 {
      for departed in arrived..=13 {
        if not stay.arrival.has(minute(arrived)) or not stay.departure.has(minute(departed)) {
          continue
        }

        for history in histories {
          longer.add(
            List.filled_by(history.size, at => history[at] + Int(arrived <= at < departed))
          )
        }
      }
    }

    histories = longer.keys()
  }

  histories
}

fn extremes(histories: [List<Int>]) -> List<Bounds> {
  List.filled_by(hour_count, hour => {
    seen = histories.flat_map(history => copy history[hour * hour_length..(hour + 1) * hour_length])
    Bounds {
      lowest: seen.min() else panic("there's a history"),
      highest: seen.max() else panic("there's a history"),
    }
  })
}

type FewStays = List<DrawnStay> where it.size <= 3

test "the bounds are the extremes of all that could have happened" (drawn: FewStays) {
  stays = drawn.map(each => each.stay())
  expect History(stays).by_hour(short_hours()) == extremes(possible_histories(stays))
}

test "a bike that leaves as another arrives doesn't change the stock" {
  leaving = Stay { station: park, arrival: between(0, 0), departure: between(6, 6) }
  arriving = Stay { station: park, arrival: between(6, 6), departure: between(12, 12) }
  expect History([arriving, leaving]).by_hour(short_hours())
    == List.filled(3, Bounds { lowest: 1, highest: 1 })
}
