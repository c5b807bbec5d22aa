// The outages and days that --service reports.
import server/scenarios
import ./tool {
  cells_of, outages_of, rows_of, service_line, succeed, summary, with_tool, write_lines,
  write_there_and_back, write_trips,
}

test "--service says when each station was empty or full" with scenarios {
  with_tool(() => {
    write_there_and_back()
    write_lines("c", ["station,time,docks", "2,2024-05-01 00:00:00,1"])
    expect succeed("t --service --counts c")
      == summary(trips: 2, bikes: 1) + "minutes empty: 1,470 to 2,830; minutes full: 50 to 50\n"
    expect rows_of(:outages) == [
      "1,possibly_empty,2024-05-01 00:00:00,2024-05-02 00:00:00,1440",
      "1,surely_empty,2024-05-01 08:00:00,2024-05-01 09:20:00,80",
      "2,possibly_empty,2024-05-01 00:00:00,2024-05-01 08:10:00,490",
      "2,surely_empty,2024-05-01 00:00:00,2024-05-01 08:10:00,490",
      "2,possibly_full,2024-05-01 08:10:00,2024-05-01 09:00:00,50",
      "2,surely_full,2024-05-01 08:10:00,2024-05-01 09:00:00,50",
      "2,possibly_empty,2024-05-01 09:00:00,2024-05-02 00:00:00,900",
      "2,surely_empty,2024-05-01 09:00:00,2024-05-02 00:00:00,900",
    ]
    expect rows_of(:days)
      == ["1,2024-05-01,80,1440,,,0,0,0,0", "2,2024-05-01,1390,1390,50,50,0,0,0,0"]
  })
}

test "midnight doesn't break an outage, and a move across it may be on either day" with scenarios {
  with_tool(() => {
    write_trips("t", [
      "1,2024-05-01 08:00:00,2024-05-01 08:10:00,1,2",
      "1,2024-05-01 12:00:00,2024-05-01 12:10:00,1,2",
      "1,2024-05-02 07:00:00,2024-05-02 07:10:00,1,2",
      "1,2024-05-02 09:00:00,2024-05-02 09:10:00,20,1",
    ])
    write_lines("r", ["old,new", "2,20"])
    expect service_line("t --renumbered r") == "minutes empty: 1,560 to 5,650"
    expect rows_of(:outages).filter(row => row.starts_with("1,possibly"))
      == ["1,possibly_empty,2024-05-01 00:00:00,2024-05-03 00:00:00,2880"]
    expect rows_of(:days) == [
      "1,2024-05-01,20,1440,,,1,2,0,0",
      "1,2024-05-02,130,1440,,,0,1,0,0",
      "20,2024-05-01,500,1440,,,0,0,1,2",
      "20,2024-05-02,910,1330,,,0,0,0,1",
    ]
  })
}

test "counts of bikes narrow the outages" with scenarios {
  with_tool(() => {
    write_trips("t", [
      "1,2024-05-01 07:00:00,2024-05-01 08:00:00,1,2",
      "1,2024-05-01 12:00:00,2024-05-01 13:00:00,3,1",
    ])
    write_lines("c", [
      "station,time,bikes,docks",
      "2,2024-05-01 10:00:00,0,",
      "3,2024-05-01 00:00:00,,1",
      "3,2024-05-01 11:00:00,1,1",
    ])
    expect service_line("t --counts c") == "minutes empty: 2,880 to 4,260; minutes full: 60 to 240"
  })
}

test "full goes by the docks on either side, and a station with none is closed" with scenarios {
  with_tool(() => {
    write_trips("t", [
      "1,2024-05-01 08:00:00,2024-05-01 08:10:00,1,2",
      "1,2024-05-01 16:00:00,2024-05-01 16:20:00,2,1",
    ])
    write_lines("c", [
      "station,time,docks",
      "2,2024-05-01 09:00:00,1",
      "2,2024-05-01 10:00:00,1",
      "2,2024-05-01 12:00:00,2",
      "3,2024-05-01 06:00:00,0",
    ])
    expect service_line("t --counts c") == "minutes empty: 1,830 to 2,770; minutes full: 60 to 180"
    expect outages_of("2").filter(row => row.contains("full"))
      == ["possibly_full 09:00:00 12:00:00 180", "surely_full 09:00:00 10:00:00 60"]
    expect outages_of("3")
      == ["possibly_empty 00:00:00 06:00:00 360", "surely_empty 00:00:00 06:00:00 360"]

    // The docks weren't counted by the day's start.
    expect rows_of(:days)[1] == "2,2024-05-01,970,970,,,0,0,0,0"
  })
}

test "minutes allow for dropped seconds, are rounded once, and are those that really passed"
    with scenarios {
  with_tool(() => {
    (day, there, back, options, minutes) = each(
      ("2024-05-01", ["08:00", "08:10"], ["09:00", "09:20"], "", "1,468 to 2,831"),
      ("2024-05-01", ["08:00:00", "08:10:20"], ["09:00:00", "09:20:20"], "", "1,470 to 2,831"),
      ("2024-05-01", ["08:00:00", "08:10:40"], ["09:00:00", "09:20:40"], "", "1,471 to 2,831"),
      (
        "2024-03-10",
        ["01:00:00", "01:30:00"],
        ["03:30:00", "04:00:00"],
        " --zone America/New_York",
        "1,440 to 2,700",
      ),
    )
    write_trips("t", [
      "1,{day} {there[0]},{day} {there[1]},1,2",
      "1,{day} {back[0]},{day} {back[1]},2,1",
    ])
    expect service_line("t{options}") == "minutes empty: {minutes}"
  })
}

test "21 days without trips have no outages, and end those before them" with scenarios {
  with_tool(() => {
    later = each("2024-05-23", "2024-07-01")
    write_trips("t", [
      "1,2024-05-01 08:00:00,2024-05-01 08:10:00,1,2",
      "1,{later} 08:00:00,{later} 08:10:00,1,2",
    ])
    expect service_line("t") == "minutes empty: 1,470 to 5,760"
    expect outages_of("1").filter(row => row.starts_with("possibly"))
      == List.filled(2, Text("possibly_empty 00:00:00 00:00:00 1440"))
    expect rows_of(:days) == [
      "1,2024-05-01,10,1440,,,0,1,0,0",
      "1,{later},960,1440,,,0,1,0,0",
      "2,2024-05-01,490,1440,,,0,0,0,1",
      "2,{later},10,1440,,,0,0,0,1",
    ]
  })
}

test "with no trips there are no outages" with scenarios {
  with_tool(() => {
    write_trips("t", [])
    write_lines("c", ["station,time,docks", "2,2024-05-01 00:00:00,1"])
    expect service_line("t --counts c") == "minutes empty: 0 to 0; minutes full: 0 to 0"
    expect rows_of(:outages).is_empty() and rows_of(:days).is_empty()
  })
}

test "20 days without trips are still covered" with scenarios {
  with_tool(() => {
    write_trips("t", [
      "1,2024-05-01 08:00:00,2024-05-01 08:10:00,1,2",
      "1,2024-05-22 08:00:00,2024-05-22 08:10:00,1,2",
    ])
    _ = service_line("t")
    expect rows_of(:days).size == 2 * 22 and rows_of(:days)[10] == "1,2024-05-11,0,1440,,,0,1,0,0"
  })
}

test "a window that ends at midnight touches the next day, even if that isn't covered"
    with scenarios {
  with_tool(() => {
    (left, taken, moves_in) = each(
      ("2024-05-01 00:00:00", "2024-05-01 23:59:59", "0-0 1-1"),
      ("2024-05-01 00:00:00", "2024-05-01 23:59", "0-0 0-1"),
      ("2024-05-01 00:00:00", "2024-05-02 00:00:00", "0-0 0-1 0-1"),
      ("2024-04-30 23:59:59", "2024-05-01 08:00:00", "0-1 0-1"),
    )
    write_trips("t", ["1,2024-04-30 08:00:00,{left},1,2", "1,{taken},2024-05-02 09:00:00,3,1"])
    _ = service_line("t{each("", " --zone Asia/Tokyo")}")
    expect cells_of(:days).filter(row => row[0] == "3").map(row => "{row[6]}-{row[7]}").join(" ")
      == moves_in
  })
}

test "a day has the minutes that its clocks give it" with scenarios {
  with_tool(() => {
    (zone, first, last, minutes) = each(
      ("America/New_York", "2024-11-02", "2024-11-03", "02:1440 03:1500"),
      ("America/Santiago", "2024-09-07", "2024-09-08", "07:1440 08:1380"),
      ("Australia/Lord_Howe", "2024-04-07", "2024-04-08", "07:1470 08:1440"),
      ("Pacific/Apia", "2011-12-29", "2011-12-31", "29:1440 31:1440"),
    )
    write_trips("t", ["1,{first} 08:00,{first} 08:10,1,2", "2,{last} 08:00,{last} 08:10,1,2"])
    _ = service_line("t --zone {zone}")
    expect cells_of(:days)[..2].map(row => "{row[1][8..]}:{row[3]}").join(" ") == minutes
  })
}
