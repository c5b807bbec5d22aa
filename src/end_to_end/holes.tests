// Holes in a bike's records, which come from skipped rows and from days without trips.
import server/scenarios
import ./tool {
  cells_of, day, rows_of, service_line, stock_of, succeed, summary, with_tool, write_lines,
  write_trips,
}

// How many days after the ride before it a ride is.
table Wait    | days: Int {
  next_day    | 1
  just_short  | 21
  just_enough | 22
  a_month     | 32
  longer      | 45
}

data DailyRide { wait: Wait, is_first_bike: Bool, is_moved: Bool }
type DailyRides = List<DailyRide> where it.size <= 4

test "a move across a skipped row is doubtful, and the bike isn't certain across one"
    with scenarios {
  with_tool(() => {
    write_trips("t", [
      "1,2024-05-01 08:00:00,2024-05-01 08:10:00,1,2",
      "1,2024-05-01 10:00:00,,2,3",
      "1,2024-05-01 12:00:00,2024-05-01 12:10:00,3,2",
      "1,2024-05-01 14:00:00,,2,2",
      "1,2024-05-01 16:00:00,2024-05-01 16:10:00,2,4",
    ])
    expect succeed("t --skip-bad-rows") == summary(trips: 3, bikes: 1, moves: 1, bad_rows: 2)
    expect rows_of(:moves) == ["1,2,3,2024-05-01 08:10:00,2024-05-01 12:00:00,yes,t:2,t:4"]
    expect stock_of("2", 13, 13) == "0-1"
  })
}

test "a skipped row makes a hole if its bike is the same, and it may start or end between the rides"
    with scenarios {
  with_tool(() => {
    (row, doubtful) = each(
      ("07,2024-05-01 08:10:30,,2,3", "yes"),
      ("7,2024-05-01 08:10,,2,3", "yes"),
      ("7,2024-05-01 12:00:59,,2,3", "yes"),
      ("7,2024-05-01 10:00,2024-05-01 09:00,2,3", "yes"),
      ("7,2024-05-01 10:00", "yes"),
      ("7,2024-05-01 10:00,2024-05-01 10:10,Pier, north,3", "yes"),
      (`"7",2024-05-01 10:00,2024-05-01 10:10,The "Pier",3`, "yes"),
      ("7,soon,2024-05-01 10:10,2,3", "yes"),
      ("7,,2024-05-01 08:10,2,3", "yes"),
      ("7,,2024-05-01 12:00:59,2,3", "yes"),
      ("7,2024-05-01 07:00,2024-05-01 10:10,Pier, north,3", "yes"),
      ("7,,2024-05-01 08:10:29,2,3", "no"),
      ("7,,2024-05-01 12:01,2,3", "no"),
      ("7,2024-05-01 07:00,2024-05-01 13:00,Pier, north,3", "no"),
      ("7,2024-05-01 08:10:29,,2,3", "no"),
      ("7,2024-05-01 08:09,,2,3", "no"),
      ("7,2024-05-01 12:01,,2,3", "no"),
      ("8,2024-05-01 10:00,,2,3", "no"),
      (",2024-05-01 10:00,2024-05-01 10:10,2,3", "no"),
      ("7,soon,later,2,3", "no"),
    )
    write_trips("t", [
      "7,2024-05-01 08:00,2024-05-01 08:10:30,1,2",
      "7,2024-05-01 12:00,2024-05-01 12:10,3,1",
    ])
    write_trips("other", [row])
    expect succeed("other t --skip-bad-rows").starts_with("2 trips by 1 bike: 1 move")
    expect cells_of(:moves)[0][5] == doubtful
  })
}

test "a skipped row with a wrong start belongs to its end's day, and makes a move doubtful"
    with scenarios {
  with_tool(() => {
    write_trips("t", [
      "1,2024-05-01 08:00:00,2024-05-01 08:10:00,1,2",
      "1,2042-05-01 10:00:00,2024-05-01 10:10:00,2,3",
      "1,2024-05-01 12:00:00,2024-05-01 12:10:00,3,1",
    ])
    expect succeed("t --skip-bad-rows --from 2024-05-01 --to 2024-05-01")
      == summary(trips: 2, bikes: 1, moves: 1, bad_rows: 1)
    expect cells_of(:set_aside).map(row => row[2]) == [`"t:3"`]
    expect rows_of(:moves) == ["1,2,3,2024-05-01 08:10:00,2024-05-01 12:00:00,yes,t:2,t:4"]
  })
}

test "a bike isn't certain across a skipped row with no start" with scenarios {
  with_tool(() => {
    write_trips("t", [
      "1,2024-05-01 08:00:00,2024-05-01 08:10:00,1,2",
      "1,,2024-05-01 10:10:00,2,2",
      "1,2024-05-01 12:00:00,2024-05-01 12:10:00,2,1",
    ])
    expect succeed("t --skip-bad-rows --service")
      == summary(trips: 2, bikes: 1, bad_rows: 1) + "minutes empty: 1,460 to 2,880\n"
    expect stock_of("2", 9, 11) == "0-1 0-1 0-1"
  })
}

test "across a hole, a count doesn't show that a bike has gone for good" with scenarios {
  with_tool(() => {
    write_trips("t", [
      "7,2024-05-01 08:00,2024-05-01 08:10,1,2",
      "7,2024-05-01 09:00,,2,1",
      "7,2024-05-01 16:00,2024-05-01 16:10,{each(2, 3)},1",
    ])
    write_lines("c", ["station,time,bikes", "2,2024-05-01 10:00,0", "2,2024-05-01 13:00,1"])
    _ = succeed("t --skip-bad-rows --counts c")
    expect rows_of(:warnings).is_empty() and stock_of("2", 11, 14) == "0-1 0-1 0-1 0-1"
  })
}

test "across a hole, docks don't hide a bike as a rider leaves it or takes it" with scenarios {
  with_tool(() => {
    write_trips("t", [
      "7,2024-05-01 08:00,2024-05-01 08:10,1,2",
      "7,2024-05-01 09:00,,2,1",
      "7,2024-05-01 10:30,2024-05-01 10:40,2,1",
    ])
    write_lines("c", ["station,time,docks", "2,2024-01-01 12:00,0"])
    _ = succeed("t --skip-bad-rows --counts c")
    expect stock_of("2", 8, 10) == "0-1 0-0 0-1"
  })
}

test "a doubtful move within one day adds to no lowest" with scenarios {
  with_tool(() => {
    write_trips("t", [
      "1,2024-05-01 08:00:00,2024-05-01 08:10:00,1,2",
      "1,2024-05-01 10:00:00,,2,3",
      "1,2024-05-01 12:00:00,2024-05-01 12:10:00,3,1",
    ])
    _ = service_line("t --skip-bad-rows")
    expect cells_of(:days).map(row => row[6..].join(",")) == ["0,0,0,0", "0,0,0,1", "0,1,0,0"]
  })
}

test "days without trips are a hole only if the bike wasn't on a ride for all of them"
    with scenarios {
  with_tool(() => {
    (end, doubtful) = each(("2024-05-22 23:59:59", "yes"), ("2024-05-23 00:00:00", "no"))
    write_trips("t", ["7,2024-05-01 08:00,{end},1,2", "7,2024-05-23 08:00,2024-05-23 08:10,3,1"])
    _ = succeed("t{each("", " --zone America/New_York", " --zone Asia/Tokyo")}")
    expect cells_of(:moves)[0][5] == doubtful and rows_of(:warnings).size == 1
  })
}

test "a move across 21 days without trips is doubtful, and those days get a warning"
    with scenarios {
  with_tool(() => {
    write_trips("t", [
      "1,2024-05-01 08:00:00,2024-05-01 08:10:00,1,2",
      "1,2024-05-23 08:00:00,2024-05-23 08:10:00,3,4",
      "1,2024-06-13 08:00:00,2024-06-13 08:10:00,5,6",
    ])
    expect succeed("t") == summary(trips: 3, bikes: 1, moves: 2, warnings: 1)
    expect rows_of(:moves) == [
      "1,2,3,2024-05-01 08:10:00,2024-05-23 08:00:00,yes,t:2,t:3",
      "1,4,5,2024-05-23 08:10:00,2024-06-13 08:00:00,no,t:3,t:4",
    ]
    expect rows_of(:warnings) == [
      "days_without_trips,2024-05-02 to 2024-05-22,\"if a file is missing, its rides look like moves\"",
    ]
    expect rows_of(:stock).size == 6 * 44 * 24
  })
}

test "nothing is sure across 21 days without trips, and each such stretch gets one warning" (
  rides: DailyRides,
) with scenarios {
  var rows = List<Text>(), moves = List<Text>(), warnings = List<Text>()
  var today = 0, last_seen = Map<Int, Int>(), last_quiet_day = -1, parked = List<(Int, Int, Bool)>()
  for at, ride in rides {
    quiet = List.filled_by(ride.wait.days - 1, days => day(today + 1 + days))
    today += ride.wait.days
    if at > 0 and quiet.size >= 21 {
      last_quiet_day = today - 1
      has_month = quiet.any(first => first.day == 1 and quiet.has(first.year_month().last_day()))
      warnings.push(if has_month { "months" } else { "days {quiet[0]} to {day(today - 1)}" })
    }

    // Each bike ends its rides at the station with its own number.
    bike = if ride.is_first_bike { 1 } else { 2 }
    from = if ride.is_moved { 3 } else { bike }
    rows.push("{bike},{day(today)} 08:00:00,{day(today)} 08:10:00,{from},{bike}")
    if last_seen.get(bike) is some(seen) {
      is_sure = last_quiet_day < seen
      if ride.is_moved {
        moves.push("{day(seen)} {day(today)} {if is_sure { "no" } else { "yes" }}")
      }

      parked.push((bike, seen, is_sure and not ride.is_moved))
    }

    last_seen[bike] = today
  }

  with_tool(() => {
    write_trips("t", rows)
    _ = succeed("t")
    expect cells_of(:moves).map(row => "{row[3][..10]} {row[4][..10]} {row[5]}") == moves.sorted()
    expect cells_of(:warnings)
        .map(row => match row[0][..] {
          "months_without_trips" => Text("months")
          else => "{row[0].trim_suffix("_without_trips")} {row[1]}"
        })
        .sorted()
      == warnings.sorted()

    stock = rows_of(:stock)
    for (bike, seen, is_certain) in parked {
      expect stock.has("{bike},{day(seen)} 12:00:00,{Int(is_certain)},1")
    }
  })
}
