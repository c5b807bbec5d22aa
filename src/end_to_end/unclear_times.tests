// Times without seconds, and times that the clocks repeated or skipped.
import random
import server/scenarios { write_file }
import ../city { clock }
import ../plain { Morning, Record }
import ./tool {
  cells_of, outages_of, rows_of, stock_of, succeed, summary, with_tool, write_lines, write_trips,
}

// Returns the rows of stock.csv for sites that each have this many docks.
fn stock_with_docks(morning: Morning, docks: Int) -> List<List<Text>> {
  write_trips("t", morning.rows())
  counts = [1, 2, 3].map(site => "{site},{clock(0)},{docks}\n")
  write_file("c", "station,time,docks\n{counts.join("")}")
  _ = succeed("t --counts c --skip-bad-rows")
  cells_of(:stock)
}

test "a trip's time without seconds is any moment of that minute" with scenarios {
  with_tool(() => {
    write_trips("t", [
      "1,5/1/2024 7:00,5/1/2024 7:10,9,1",
      "1,5/1/2024 8:10,5/1/2024 8:20,1,2",
      "1,5/1/2024 8:20,5/1/2024 8:30,3,4",
      "2,5/1/2024 8:00,5/1/2024 8:10,9,1",
      "2,5/1/2024 9:30,5/1/2024 9:40,1,2",
    ])
    expect succeed("t") == summary(trips: 5, bikes: 2, moves: 1)
    expect stock_of("1", 8, 8) == "0-2"
    expect rows_of(:moves) == ["1,2,3,2024-05-01 08:20:00,2024-05-01 08:21:00,no,t:3,t:4"]
  })
}

test "overlaps, duplicates and false starts go by the times as they're written" with scenarios {
  with_tool(() => {
    write_trips("t", [
      "7,2024-05-01 08:00,2024-05-01 08:10,1,2",
      "7,2024-05-01 08:00:00,2024-05-01 08:10:00,1,2",
      "7,2024-05-01 08:10:20,2024-05-01 08:20,2,2",
      "7,2024-05-01 08:20,2024-05-01 08:21,2,2",
      "7,2024-05-01 09:00,2024-05-01 09:00,2,2",
    ])
    expect succeed("t") == summary(trips: 5, bikes: 1, false_starts: 1, duplicates: 1)
    expect rows_of(:set_aside)[0]
      == "false_start,7,t:6,2024-05-01 09:00:00,2024-05-01 09:00:00,2,2,"
  })
}

test "a count may come before a bike arrives, if the trip's end has no seconds" with scenarios {
  with_tool(() => {
    write_trips("t", [
      "1,2024-05-01 08:00,2024-05-01 08:10,1,2",
      "1,2024-05-01 09:00,2024-05-01 09:10,2,3",
    ])
    write_lines("c", ["station,time,bikes", "2,2024-05-01 08:10:30,0"])
    expect succeed("t --counts c") == summary(trips: 2, bikes: 1)
  })
}

test "a count isn't used in the last minute of a false start without seconds" with scenarios {
  with_tool(() => {
    write_trips("t", [
      "7,2024-05-01 08:00,2024-05-01 08:10,1,2",
      "7,2024-05-01 12:00,2024-05-01 12:00,2,2",
      "7,2024-05-01 20:00,2024-05-01 20:10,2,1",
    ])
    write_lines("c", ["station,time,bikes", "2,2024-05-01 12:00:59,0", "2,2024-05-01 12:01,1"])
    _ = succeed("t --counts c")
    expect rows_of(:warnings) == ["unused_count,c:2,a bike was out on a false start just then"]
  })
}

test "a bike that's back within the minute counts once, and may have been out" with scenarios {
  with_tool(() => {
    write_trips("t", [
      "7,2024-05-01 07:00,2024-05-01 07:10,1,2",
      "7,2024-05-01 09:00,2024-05-01 09:00{each("", ":20")},2,2",
      "7,2024-05-01 11:00,2024-05-01 11:10,2,1",
    ])
    write_lines("c", ["station,time,bikes", "2,2024-05-01 09:00,1"])
    _ = succeed("t --false-start 0s{each("", " --counts c")}")
    expect stock_of("2", 8, 10) == "1-1 0-1 1-1"
  })
}

test "a bike that's back within the minute can't fill two docks" with scenarios {
  with_tool(() => {
    write_trips("t", [
      "1,2024-05-01 07:00:00,2024-05-01 07:10:00,1,2",
      "1,2024-05-01 09:00,2024-05-01 09:00,2,2",
      "1,2024-05-01 11:00:00,2024-05-01 11:10:00,2,1",
    ])
    write_lines("c", ["station,time,docks", "2,2024-05-01 00:00:00,2"])
    expect succeed("t --service --counts c --false-start 0s")
      == summary(trips: 3, bikes: 1) + "minutes empty: 1,460 to 2,651; minutes full: 0 to 0\n"
    for row in cells_of(:stock) { expect row[3] is "0" | "1" }
  })
}

test "docks never hide a bike because the seconds were dropped" (records: List<Record>)
    with scenarios {
  docks = each(0..3)
  with_tool(() => {
    exact = stock_with_docks(Morning(records, has_seconds: true), docks)
    rounded = stock_with_docks(Morning(records, has_seconds: false), docks)
    for at, row in exact { expect row[3] <= rounded[at][3] }
  })
}

test "a ride starts no later than its exact end" with scenarios {
  with_tool(() => {
    write_trips("t", ["1,2024-05-01 09:00,2024-05-01 09:00:20,1,2"])
    expect succeed("t --service") == summary(trips: 1, bikes: 1) + "minutes empty: 1,440 to 2,880\n"
    expect outages_of("1").has("surely_empty 09:00:20 00:00:00 899")
  })
}

test "a ride's exact end limits the move, the skipped rows and the counts before it"
    with scenarios {
  with_tool(() => {
    (skipped, doubtful) = each(("09:00:20", "yes"), ("09:00:21", "no"))
    write_trips("t", [
      "1,2024-05-01 08:00,2024-05-01 08:10,2,3",
      "1,2024-05-01 09:00,2024-05-01 09:00:20,1,2",
      "1,2024-05-01 {skipped},,2,2",
    ])
    write_lines("c", ["station,time,bikes", "1,2024-05-01 09:00:40,1"])
    _ = succeed("t --counts c --skip-bad-rows")
    expect rows_of(:moves) == ["1,3,1,2024-05-01 08:10:00,2024-05-01 09:00:20,{doubtful},t:2,t:3"]
    expect rows_of(:warnings)
      == ["unexplained_count,c:2,the count is 1 where the trips allow 0 to 0"]
  })
}

test "a window keeps the hour that the clocks repeated" with scenarios {
  with_tool(() => {
    write_trips("t", [
      "7,2024-11-03 00:50,2024-11-03 01:20,1,2",
      "7,2024-11-03 08:00,2024-11-03 08:10,3,1",
    ])
    _ = succeed("t --zone America/New_York")
    expect rows_of(:moves)
      == ["7,2,3,2024-11-03 01:20:00-04:00,2024-11-03 08:01:00-05:00,no,t:2,t:3"]
  })
}

test "a bike counts once if its ride is in an hour that the clocks repeated or skipped"
    with scenarios {
  with_tool(() => {
    (date, hour, minutes_empty) =
      each(("2024-11-03", "01", "2,890 to 6,000"), ("2024-03-10", "02", "2,650 to 5,520"))
    write_trips("t", [
      "1,{date} {hour}:10:00,{date} {hour}:30:00,1,1",
      "2,{date} 00:00:00,{date} 00:10:00,4,2",
      "2,{date} {hour}:10:00,{date} {hour}:30:00,3,2",
    ])
    write_lines("c", ["station,time,docks", "1,{date} 00:00,2", "2,{date} 00:00,2"])
    expect succeed("t --service --counts c --zone America/New_York")
      == summary(trips: 3, bikes: 2, moves: 1)
        + "minutes empty: {minutes_empty}; minutes full: 0 to 0\n"
    expect stock_of("1", 0, 3) == "0-1 0-1 0-1 0-1" and stock_of("2", 0, 3) == "0-1 0-1 0-1 0-1"
    expect cells_of(:moves).map(row => "{row[3][11..]} {row[4][11..]}") == [
      if hour == "01" { "00:10:00-04:00 01:10:00-05:00" } else { "00:10:00-05:00 03:10:00-04:00" },
    ]
  })
}

test "a bike counts at most once at a station, whatever the clocks do" (seed: u16) with scenarios {
  var rng = random.new(seed), rows = List<Text>()
  (zone, date) = each(
    ("America/New_York", "2024-11-03"),
    ("America/New_York", "2024-03-10"),
    ("Australia/Lord_Howe", "2024-04-07"),
  )

  // Each bike has two stations of its own.
  for bike in 0..20 {
    var now = rng.below(180)
    for _ in 0..1 + rng.below(4) {
      start = now + rng.below(1 + rng.below(40))
      now = start + rng.below(1 + rng.below(40))
      times =
        [start, now].map(at => "{date}{clock(at)[10..if rng.below(4) == 0 { 16 } else { 19 }]}")
      rows.push("{bike},{times.join(",")},{bike * 2 + rng.below(2)},{bike * 2 + rng.below(2)}")
    }
  }

  with_tool(() => {
    write_trips("t", rows)
    _ = succeed("t --zone {zone} --skip-bad-rows --false-start {60 * rng.below(2)}s")
    for row in cells_of(:stock) { expect row[3] is "0" | "1" }
  })
}
