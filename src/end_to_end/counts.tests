// The hourly stock, and how counts of bikes and of docks narrow it.
import server/scenarios { run_command }
import ./tool { refusal, rows_of, stock_of, succeed, with_tool, write_lines, write_trips }

test "a moved bike may be at either station, and is certain at neither" with scenarios {
  with_tool(() => {
    write_trips("t", [
      "7,2024-05-01 01:30,2024-05-01 01:40,9,10",
      "7,2024-05-01 03:00,2024-05-01 03:10,10,9",
      "7,2024-05-01 05:30,2024-05-01 06:10,10,9",
    ])
    _ = succeed("t")
    expect rows_of(:stock).size == 48 and rows_of(:stock)[0] == "9,2024-05-01 00:00:00,0,1"
    expect stock_of("9", 0, 7) == "0-1 0-1 0-0 0-1 0-1 0-1 0-1 0-1"
    expect stock_of("10", 0, 7) == "0-0 0-1 1-1 0-1 0-1 0-1 0-0 0-0"
  })
}

test "counts narrow the stock, and those that can't be used get warnings" with scenarios {
  with_tool(() => {
    write_trips("t", [
      "7,2024-05-01 00:00,2024-05-01 00:10,1,2",
      "7,2024-05-01 05:30,2024-05-01 06:10,3,1",
    ])
    write_lines("r", ["old,new", "30,3"])
    write_lines("c", [
      "station,time,bikes",
      "30,2024-05-01 02:30,1",
      "2,2024-05-01 02:30,0",
      "2,2024-05-01 02:30,0",
      "2,2024-05-01 04:30,1",
      "4,2024-05-01 02:30,5",
      "2,2024-04-30 23:59,0",
    ])
    _ = succeed("t --counts c --renumbered r")
    expect stock_of("3", 1, 6) == "0-1 0-1 1-1 1-1 0-1 0-0"
    expect stock_of("4", 2, 2) == "0-5"
    expect rows_of(:warnings) == [
      "unexplained_count,c:5,the count is 1 where the trips and line 3 allow 0 to 0",
      "unexplained_count,c:6,the count is 5 where the trips allow 0 to 0",
      "unused_count,c:7,the trips don't cover that day",
    ]
  })
}

test "a count during a false start doesn't rule out another bike" with scenarios {
  with_tool(() => {
    write_trips("t", [
      "7,2024-05-01 08:00:00,2024-05-01 08:10:00,1,2",
      "8,2024-05-01 08:00:00,2024-05-01 08:10:00,1,2",
      "7,2024-05-01 11:59:40,2024-05-01 12:00:20,2,2",
      "7,2024-05-01 20:00:00,2024-05-01 20:10:00,2,1",
    ])
    write_lines("c", ["station,time,bikes", "2,2024-05-01 12:00,1"])
    _ = succeed("t --counts c")
    expect stock_of("2", 13, 14) == "1-2 1-2"
    expect rows_of(:warnings) == ["unused_count,c:2,a bike was out on a false start just then"]
  })
}

test "a count of docks limits the highest stock" with scenarios {
  with_tool(() => {
    write_trips("t", [
      "7,2024-05-01 08:00,2024-05-01 08:10,1,2",
      "8,2024-05-01 09:00,2024-05-01 09:10,1,2",
    ])
    write_lines("c", ["Station ID,Counted at,Capacity", "1,2023-01-01 00:00,1"])
    _ = succeed("t --counts c")
    expect stock_of("1", 0, 0) == "0-1" and stock_of("2", 23, 23) == "0-2"
  })
}

test "docks don't hide the bikes that were taken or left at one moment" with scenarios {
  with_tool(() => {
    write_trips("t", [
      "7,2024-05-01 08:20,2024-05-01 08:30,1,2",
      "8,2024-05-01 08:20,2024-05-01 08:30,1,2",
    ])
    write_lines("c", ["station,time,docks", "1,2024-01-01 12:00,0", "2,2024-01-01 12:00,1"])
    _ = succeed("t --counts c")
    expect stock_of("1", 7, 9) == "0-0 0-2 0-0" and stock_of("2", 7, 9) == "0-0 0-2 0-1"
  })
}

test "a bike that's taken in an hour's first minute may have been there in that hour"
    with scenarios {
  with_tool(() => {
    write_trips("t", ["7,2024-05-01 09:00,2024-05-01 09:59,1,2"])
    write_lines("c", ["station,time,docks", "1,2024-01-01 12:00,0", "2,2024-01-01 12:00,0"])
    _ = succeed("t --counts c")
    expect stock_of("1", 7, 10) == "0-0 0-1 0-1 0-0" and stock_of("2", 8, 10) == "0-0 0-1 0-0"
  })
}

test "a bad count is refused" with scenarios {
  with_tool(() => {
    write_trips("t", [])
    (row, message) = each(
      (",2024-05-01 02:30,1", "the count has no station"),
      ("2,2024-05-01 02:30,", "the count has neither bikes nor docks"),
      ("2,2024-05-01 02:30,-1", "\"-1\" isn't a number of bikes"),
      ("2,2024-05-01 02:30,4294967296", "\"4294967296\" isn't a number of bikes"),
      ("1,2024-05-01 02:30,2", "line 2 has another count for that station and time"),
      ("2,2024-11-03 01:30,1", "the clocks changed at that time, so it needs an offset from UTC"),
    )
    write_lines("c", ["station,time,bikes", "1,2024-05-01 02:30,1", row])
    expect run_command("t --counts c --zone America/Chicago -o out") == refusal(1, "c:3: {message}")
  })
}

test "two different counts of docks are refused, even when bad trips are skipped" with scenarios {
  with_tool(() => {
    write_trips("t", [])
    write_lines("r", ["old,new", "1,10"])
    write_lines("c", ["station,time,docks", "1,2024-05-01 02:30,9", "10,2024-05-01 02:30,8"])
    expect run_command("t --counts c --renumbered r --skip-bad-rows -o out")
      == refusal(1, "c:3: line 2 has another count for that station and time")
  })
}
