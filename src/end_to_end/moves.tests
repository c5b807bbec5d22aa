// Moves, overlaps, false starts and duplicates.
import server/scenarios { write_file }
import ../city { Bike, City, Day, clock }
import ./tool { cells_of, rows_of, succeed, summary, with_tool, write_trips }

test "overlapping trips are reported" with scenarios {
  with_tool(() => {
    write_trips("t", [
      "7,2024-05-01 08:00,2024-05-01 09:00,1,2",
      "7,2024-05-01 08:30,2024-05-01 08:40,3,",
    ])
    _ = succeed("t")
    expect rows_of(:overlaps) == [
      "7,t:2,2024-05-01 08:00:00,2024-05-01 09:00:00,1,2,t:3,2024-05-01 08:30:00,2024-05-01 08:40:00,3,",
    ]
    expect rows_of(:moves).is_empty()
  })
}

test "a ride that's left open doesn't hide the moves under it" with scenarios {
  with_tool(() => {
    write_trips("t", [
      "1,2024-05-01 08:00:00,2024-05-20 08:00:00,1,2",
      "1,2024-05-02 08:00:00,2024-05-02 08:20:00,3,4",
      "1,2024-05-03 08:00:00,2024-05-03 08:20:00,5,6",
      "1,2024-05-04 08:00:00,2024-05-04 08:20:00,6,7",
      "1,2024-05-21 08:00:00,2024-05-21 08:20:00,8,9",
    ])
    expect succeed("t") == summary(trips: 5, bikes: 1, moves: 2, overlaps: 3)
    expect rows_of(:moves) == [
      "1,4,5,2024-05-02 08:20:00,2024-05-03 08:00:00,yes,t:3,t:4",
      "1,7,8,2024-05-04 08:20:00,2024-05-21 08:00:00,yes,t:5,t:6",
    ]
  })
}

test "a ride of just 24 hours isn't left open" with scenarios {
  with_tool(() => {
    write_trips("t", [
      "1,2024-05-01 08:00:00,2024-05-02 08:00{each(":00", "")},1,2",
      "1,2024-05-01 10:00:00,2024-05-01 10:20:00,3,4",
      "1,2024-05-01 12:00:00,2024-05-01 12:20:00,5,6",
    ])
    expect succeed("t") == summary(trips: 3, bikes: 1, overlaps: 2)
  })
}

test "a record that's left open all day makes a city's moves doubtful, and hides none" (
  steps: Day,
  bike: Bike,
) with scenarios {
  city = City.after(steps)
  with_tool(() => {
    open = "{bike},2024-04-30 23:00:00,2024-05-02 08:00:00,1,2"
    write_trips("t", city.trips + [open])
    write_file("r", city.changes)
    _ = succeed("t --renumbered r --false-start 2m")
    found = cells_of(:moves).map(row => [row[0], row[3], row[4], row[5]].join(","))
    expect found == city.moves.sorted_by(move => move.earliest).map(move => {
      doubtful = if move.bike == bike { "yes" } else { "no" }
      "{move.bike},{clock(move.earliest)},{clock(move.latest)},{doubtful}"
    })
  })
}

test "a false start is set aside, and doesn't narrow a window" with scenarios {
  with_tool(() => {
    write_trips("t", [
      "7,2024-05-01 08:00:00,2024-05-01 08:10:00,1,2",
      "7,2024-05-01 12:00:00,2024-05-01 12:00:59,3,3",
      "7,2024-05-01 18:00:00,2024-05-01 18:10:00,3,1",
    ])
    _ = succeed("t")
    expect rows_of(:moves) == ["7,2,3,2024-05-01 08:10:00,2024-05-01 18:00:00,no,t:2,t:4"]
    expect rows_of(:set_aside) == ["false_start,7,t:3,2024-05-01 12:00:00,2024-05-01 12:00:59,3,3,"]

    _ = succeed("t --false-start 30s")
    expect rows_of(:moves) == ["7,2,3,2024-05-01 08:10:00,2024-05-01 12:00:00,no,t:2,t:3"]
    expect rows_of(:set_aside).is_empty()
  })
}

test "a round trip that lasts just as long as --false-start is a ride" with scenarios {
  with_tool(() => {
    write_trips("t", [
      "1,2024-05-01 08:00:00,2024-05-01 08:10:00,1,2",
      "1,2024-05-01 09:00:00,2024-05-01 09:01:29,2,2",
      "1,2024-05-01 10:00:00,2024-05-01 10:01:30,3,3",
      "1,2024-05-01 11:00:00,2024-05-01 11:10:00,3,1",
    ])
    expect succeed("t --false-start 90s") == summary(trips: 4, bikes: 1, moves: 1, false_starts: 1)
    expect rows_of(:moves) == ["1,2,3,2024-05-01 08:10:00,2024-05-01 10:00:00,no,t:2,t:4"]
  })
}

test "a trip that's in two months' files counts once" with scenarios {
  with_tool(() => {
    for name in ["may", "june"] {
      write_trips(name, ["7,2024-05-31 23:55,2024-06-01 00:05,1,2"])
    }

    expect succeed("may june") == summary(trips: 2, bikes: 1, duplicates: 1)
    expect rows_of(:set_aside)
      == ["duplicate,7,june:2,2024-05-31 23:55:00,2024-06-01 00:05:00,1,2,repeats may:2"]
  })
}
