// Stations that changed their numbers.
import server/scenarios { run_command, write_file }
import ./tool { refusal, rows_of, stock_of, succeed, summary, with_tool, write_lines, write_trips }

test "a station that only changed its number creates no move" with scenarios {
  with_tool(() => {
    write_trips("t", [
      "7,2024-05-31 20:00,2024-05-31 20:10,1,2",
      "7,2024-06-01 08:00,2024-06-01 08:10,20,1",
    ])
    write_file(
      "r",
      each(
        "old,new\n2,20",
        "Old ID,New ID\n9,20\n02,9",
        "old,new,date\n2,20,2024-05-01",
        "old,new,date\n2,20,6/1/2024",
        "old,new,date\n2,20,2024-07-01 12:00",
      ),
    )
    _ = succeed("t --renumbered r")
    expect rows_of(:moves).is_empty()
  })
}

test "a move to a station that took over a number is still found" with scenarios {
  with_tool(() => {
    write_trips("t", [
      "7,2024-05-31 20:00,2024-05-31 20:10,1,2",
      "7,2024-06-01 08:00,2024-06-01 08:10,2,1",
    ])
    write_lines("r", ["old,new,date", "2,20,2024-06-01", ",2,2024-06-01"])
    _ = succeed("t --renumbered r")
    expect rows_of(:moves) == ["7,20,2,2024-05-31 20:10:00,2024-06-01 08:01:00,no,t:2,t:3"]
  })
}

test "a new station isn't taken for the closed one whose number it has" with scenarios {
  with_tool(() => {
    write_trips("t", [
      "7,2024-05-31 20:00,2024-05-31 20:10,1,8",
      "7,2024-06-02 08:00,2024-06-02 08:10,8,1",
    ])
    write_lines("r", ["old,new,date", ",8,2024-06-01"])
    expect run_command("t --renumbered r -o out") == refusal(
      1,
      "r:2: 8 isn't free then, so give the station that had it another number, or drop this row if none did",
    )

    write_lines("r", ["old,new,date", ",8,2024-06-01", "8,8-closed,2024-06-01"])
    _ = succeed("t --renumbered r")
    expect rows_of(:moves) == ["7,8-closed,8,2024-05-31 20:10:00,2024-06-02 08:01:00,no,t:2,t:3"]
  })
}

test "across a swap and two layouts, only the bike that changed stations has a move"
    with scenarios {
  with_tool(() => {
    write_lines("may", [
      "bikeid,starttime,stoptime,start station id,end station id",
      "1,2024-05-31 20:00:00,2024-05-31 20:10:00,3,4",
      "2,2024-05-31 21:00:00,2024-05-31 21:10:00,3,4",
      "3,2024-05-31 23:55:00,2024-06-01 00:05:00,3,6",
    ])
    write_lines("june", [
      "Velo;Start Time;End Time;From Station ID;To Station ID",
      "03;2024-05-31 23:55:00;2024-06-01 00:05:00;3;6",
      "1;2024-06-01 08:00:00;2024-06-01 08:10:00;5;3",
      "2;2024-06-01 09:00:00;2024-06-01 09:10:00;4.0;3",
    ])
    write_lines("r", ["old,new,date", "4,5,2024-06-01", "5,4,2024-06-01"])
    expect succeed("may june --column bike=Velo --renumbered r")
      == summary(trips: 6, bikes: 3, moves: 1, duplicates: 1)
    expect rows_of(:moves) == ["2,5,4,2024-05-31 21:10:00,2024-06-01 09:00:00,no,may:3,june:4"]
  })
}

test "numbers may be swapped during a ride" with scenarios {
  with_tool(() => {
    write_trips("t", [
      "7,2024-05-31 20:00,2024-05-31 20:10,3,1",
      "7,2024-05-31 23:55,2024-06-01 00:05,1,1",
      "7,2024-06-01 08:00,2024-06-01 08:10,1,3",
    ])
    write_lines("r", ["old,new,date", "1,2,2024-06-01", "2,1,2024-06-01"])
    _ = succeed("t --renumbered r{each("", " --zone America/New_York")}")
    expect rows_of(:moves).is_empty()
    expect stock_of("2", 22, 25) == "1-1 0-1 0-0 0-0" and stock_of("1", 22, 25) == "0-0 0-0 0-1 1-1"
  })
}

test "a swap on a day whose midnight was skipped creates no move" with scenarios {
  with_tool(() => {
    arrival = each("2024-09-07 23:30,3,1", "2024-09-08 00:30,3,2", "2024-09-08 01:00,3,2")
    write_trips("t", ["7,2024-09-07 22:20,{arrival}", "7,2024-09-08 09:00,2024-09-08 09:10,2,3"])
    write_lines("r", ["old,new,date", "1,2,2024-09-08", "2,1,2024-09-08"])
    _ = succeed("t --renumbered r --zone America/Santiago")
    expect rows_of(:moves).is_empty()
  })
}

test "a swap in an hour that the clocks repeated needs offsets, and then creates no move"
    with scenarios {
  with_tool(() => {
    (swap_offset, trip_offset, problem) = each(
      (
        "-04:00",
        "",
        "t:2: 2 meant another station when the clocks showed that time again, so it needs an offset from UTC",
      ),
      ("", "-05:00", "r:2: the clocks showed that time twice, so it needs an offset from UTC"),
      ("-04:00", "-05:00", ""),
    )
    write_trips("t", [
      "7,2024-11-03 00:50,2024-11-03 01:10{trip_offset},3,2",
      "7,2024-11-03 08:00,2024-11-03 08:10,2,3",
    ])
    swapped = "2024-11-03 01:30{swap_offset}"
    write_lines("r", ["old,new,date", "1,2,{swapped}", "2,1,{swapped}"])
    result = run_command("t --renumbered r --zone America/New_York -o out")
    if problem == "" {
      expect result.exit_code == 0 and rows_of(:moves).is_empty()
    } else {
      expect result == refusal(1, problem)
    }
  })
}

test "a swap on a day whose first hour was repeated needs no offsets" with scenarios {
  with_tool(() => {
    write_trips("t", [
      "7,2024-11-02 23:00,2024-11-02 23:10,3,1",
      "7,2024-11-03 00:00,2024-11-03 00:10,2,3",
    ])
    write_lines("r", ["old,new,date", "1,2,2024-11-03", "2,1,2024-11-03"])
    _ = succeed("t --renumbered r --zone America/Havana")
    expect rows_of(:moves).is_empty()
  })
}

test "a bad table of numbers is refused" with scenarios {
  with_tool(() => {
    write_trips("t", [])
    (rows, message) = each(
      ("2,,", "r:2: the new number is missing"),
      (",2,", "r:2: a row with no old number needs a date"),
      ("2,3,June", "r:2: date \"June\" isn't a date and time"),
      ("2,3,\n3,2,", "r:3: the changes from 2 go in a circle, so they need dates"),
    )
    write_lines("r", ["old,new,date", rows])
    expect run_command("t --renumbered r -o out") == refusal(1, message)
  })
}
