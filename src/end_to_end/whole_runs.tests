// Whole reports, compared with a plain model and with made-up cities whose truth is known.
import random
import server/scenarios { write_file }
import ../city { City, Day, clock }
import ../plain { Morning, Record }
import ../reports { Report }
import ../rush { Rush, Seconds }
import ./tool {
  Outages, cells_of, rows_of, saved_reports, service_line, stock_of, succeed, with_docks, with_tool,
  write_trips,
}

fn expect_plain_reports(records: [Record], has_seconds: Bool) {
  morning = Morning(records, has_seconds)
  with_tool(() => {
    write_trips("t", morning.rows())
    _ = succeed("t --skip-bad-rows")
    expect rows_of(:moves) == morning.moves()
    expect rows_of(:stock) == morning.stock()
    expect cells_of(:warnings).map(row => row[1]) == morning.strays()
    expect cells_of(:set_aside).map(row => "{row[0]},{row[2]},{row[7]}").sorted()
      == morning.set_aside().sorted()

    real = morning.overlaps()
    reported = cells_of(:overlaps).map(row => (row[1], row[6]))
    expect reported.all(pair => real.has(pair))
    expect real.all(((place, _)) => reported.any(pair => pair.0 == place or pair.1 == place))
  })
}

fn busy_morning(edit rng: random.Rng) -> List<Record> {
  List.filled_by(30, _ => Record {
    bike: 1 + rng.below(3),
    from: rng.below(4),
    to: rng.below(4),
    start: rng.below(30),
    length: rng.below(1 + rng.below(5)),
    oddity: if rng.below(6) == 0 { 1 + rng.below(4) } else { 0 },
  })
}

fn expect_within(row: [Text], column: Size, real: Int) {
  (some(lowest), some(highest)) =
    (row[column].to_int(), row[column + 1].to_int()) else panic("numbers")
  expect lowest <= real <= highest
}

test "messy records give the plain model's reports" (records: List<Record>) with scenarios {
  expect_plain_reports(records, has_seconds: each(true, false))
}

test "a busy morning with some rows repeated gives the plain model's reports" (seed: u16)
    with scenarios {
  var rng = random.new(seed)
  records = busy_morning(edit rng)
  expect_plain_reports(records + records[..3], has_seconds: each(true, false))
}

test "messy records give the plain model's outages and days, and the other reports as before" (
  seed: u16,
  has_seconds: Bool,
) with scenarios {
  var rng = random.new(seed)
  morning = Morning(busy_morning(edit rng)[..rng.below(31)], has_seconds)
  docks = [-20, 0, 100, 180, 200, 400, 2000].filter_map(minute => if rng.below(3) == 0 {
    (minute, rng.below(3))
  } else {
    none
  })

  counts = morning.sites()
    .flat_map(site => docks.map(((minute, size)) => "{site},{clock(minute)},{size}\n"))
  (expected_outages, expected_days) = morning.service(docks)
  with_tool(() => {
    write_trips("t", morning.rows())
    write_file("c", "station,time,docks\n{counts.join("")}")
    output = succeed("t --counts c --skip-bad-rows")
    before = saved_reports()
    expect succeed("t --counts c --skip-bad-rows --service").starts_with(output)
    expect rows_of(:outages) == expected_outages
    expect rows_of(:days) == expected_days
    for at, text in saved_reports() { expect Report.all[at].needs_service or text == before[at] }
  })
}

test "a made-up city's moves are all found, and its real stock is within the bounds" (steps: Day)
    with scenarios {
  city = City.after(steps)
  with_tool(() => {
    half = city.trips.size / 2
    write_trips("early", city.trips[..half])
    write_trips("late", city.trips[half..].reversed())
    write_file("r", city.changes)
    write_file("c", city.counts)
    _ = succeed("late early --renumbered r --counts c --false-start 2m")
    expect rows_of(:overlaps).is_empty()
    expect cells_of(:warnings).map(row => row[0])
      == List.filled(city.short_counts, Text("unused_count"))

    found = rows_of(:moves).map(row => row.split(',').list()[..6].join(","))
    expect found == city.moves.sorted_by(move => move.earliest).map(move => {
      stations = "{city.numbers[move.from]},{city.numbers[move.to]}"
      "{move.bike},{stations},{clock(move.earliest)},{clock(move.latest)},no"
    })

    for site, number in city.numbers {
      hours =
        stock_of("{number}", 0, 23).words().map(hour => hour.split('-').filter_map(n => n.to_int()))
      for minute, stock in city.stock_by_minute {
        expect hours[minute / 60][0] <= stock[site] <= hours[minute / 60][1]
      }
    }
  })
}

test "a made-up city really was as its outages and days say" (steps: Day, has_two_docks: Bool)
    with scenarios {
  city = City.after(steps)
  docks = if has_two_docks { 2 } else { 1 }
  with_tool(() => {
    write_trips("t", city.trips)
    write_file("r", city.changes)
    write_file("c", with_docks(city.counts, [1, 2, 3], docks))
    _ = service_line("t --renumbered r --counts c --false-start 2m")
    found = Outages.read()
    times = List.filled_by(24 * 60, minute => clock(minute))
    for site, number in city.numbers {
      // After the last step, the bikes stay where they are.
      stocks = List.filled_by(24 * 60, at => city.stock_by_minute[min(at, city.minute - 1)][site])
      for minute in 0..city.minute by 5 {
        found.expect_truth("{number}", times[minute], stocks[minute], docks)
      }

      row = cells_of(:days).first_where(each => each[0] == "{number}") else panic("it has a day")
      expect_within(row, 2, stocks.count(stock => stock == 0))
      expect_within(row, 4, stocks.count(stock => stock >= docks))
      expect_within(row, 6, city.moves.count(move => move.to == site))
      expect_within(row, 8, city.moves.count(move => move.from == site))
    }
  })
}

test "whatever the seconds were, windows are whole, true counts fit and the bounds hold" (
  seed: u16,
  seconds: Seconds,
  has_false_starts: Bool,
  has_counts: Bool,
) with scenarios {
  var rng = random.new(seed)
  limit = if has_false_starts { 60 } else { 0 }
  rush = Rush(seconds, limit, edit rng)
  counts = rush.counts(edit rng)
  with_tool(() => {
    write_trips("t", rush.trips)
    write_file("c", counts)
    _ = succeed("t --false-start {limit}s{if has_counts { " --counts c" } else { "" }}")
    expect cells_of(:warnings).all(row => row[0] is "unused_count" | "stray_false_start")

    for row in cells_of(:stock) {
      (some(site), some(hour)) = (row[0].to_int(), row[1][11..13].to_int()) else panic("numbers")
      (some(lowest), some(highest)) = (row[2].to_int(), row[3].to_int()) else panic("numbers")
      if hour is 1 | 2 {
        expect rush.stocks(site, hour).all(stock => lowest <= stock <= highest)
      }
    }

    // Trips that overlap as they're written have no order, so they may explain a move. Two that are
    // written alike are one trip, with no move between them.
    repeats = cells_of(:set_aside).filter(row => row[0] == "duplicate")
    for real in rush.moves {
      if repeats.any(row => row[1] == real.bike and row[3][..16] == real.latest[..16]) { continue }
      expect cells_of(:overlaps).any(row => row[0] == real.bike)
        or cells_of(:moves).any(
          row => row[..3] == [real.bike, real.from, real.to]
            and row[3] <= real.earliest
            and real.latest <= row[4]
        )
    }
  })
}

test "a rush really was as its outages say, whatever the seconds were" (
  seed: u16,
  seconds: Seconds,
  has_two_docks: Bool,
) with scenarios {
  var rng = random.new(seed)
  rush = Rush(seconds, 60, edit rng)
  docks = if has_two_docks { 2 } else { 1 }
  counts = with_docks(rush.counts(edit rng), [1, 2], docks)
  with_tool(() => {
    write_trips("t", rush.trips)
    write_file("c", counts)
    _ = service_line("t --counts c")
    found = Outages.read()
    for site in 1..=2 {
      for (at, stock) in rush.timed_stocks(site) { found.expect_truth("{site}", at, stock, docks) }
    }
  })
}
