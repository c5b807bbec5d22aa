// Reports that --from and --to cut down to some days.
import random
import server/scenarios { run_command, write_file }
import ../city { clock }
import ../reports { Report }
import ../scissors { Rows, Scissors }
import ./tool {
  cells_of, day, refusal, rows_of, saved_reports, succeed, summary, with_tool, write_there_and_back,
  write_trips,
}

// Writes messy trips and counts for May 1 to 7, at times that are often midnight. Returns the times
// that place each row, and each trip's bike and start.
fn write_messy_days(edit rng: random.Rng) -> (Map<Text, List<Text>>, List<(Int, Text)>) {
  var inputs = Map<Text, List<Text>>(), starts = List<(Int, Text)>(), rows = List<Text>()
  for line in 2..2 + rng.below(25) {
    (bike, start) = (rng.below(4), (4 + rng.below(16)) * 360 - rng.below(2))
    cells = [start, start + [0, 1, 360, 1800][rng.below(1 + rng.below(4))]].map(at => clock(at))
    written = if rng.below(2) == 0 { cells } else { cells.map(cell => Text(cell[..16])) }
    damage = rng.below(16)
    (from, until) = match damage {
      0 => (Text(""), written[1])
      1 => (written[0], Text(""))
      2 => (written[0].replace("2024", "2042"), written[1])
      else => (written[0], written[1])
    }

    extra_cell = if damage == 3 { ",x" } else { "" }
    is_skipped = damage <= 3
    row = "{bike},{from},{until},{1 + rng.below(3)},{1 + rng.below(3)}{extra_cell}"
    for _ in 0..if line % 8 == 0 { 2 } else { 1 } {
      inputs["t:{rows.size + 2}"] = if is_skipped { [from, until] } else { [from] }
      rows.push(row)
      if not is_skipped { starts.push((bike, from)) }
    }
  }

  var counts: List<Text> = ["station,time,bikes,docks"]
  for site in 1..=3 {
    for quarter in 4..24 {
      if rng.below(5) > 0 { continue }
      inputs["c:{counts.size + 1}"] = [clock(quarter * 360)]
      counts.push("{site},{clock(quarter * 360)},{rng.below(3)},{rng.below(3)}")
    }
  }

  write_trips("t", rows)
  write_file("c", counts.join("\n"))
  (inputs, starts)
}

fn Scissors.cut(self, report: Report, rows: Rows) -> Rows {
  match report {
    :moves => @moves(rows)
    :overlaps => @overlaps(rows)
    :set_aside => @set_aside(rows)
    :stock | :days => @hours_or_days(rows)
    :warnings => @warnings(rows)
    :outages => @outages(rows)
  }
}

// Returns the numbers that the output should have, by the reports.
fn totals_of(starts: [(Int, Text)], has_docks: Bool) -> List<Int> {
  set_aside = ["false_start", "duplicate", "bad_row"].map(
    reason => cells_of(:set_aside).count(row => row[0].trim_chars("\"") == reason)
  )
  minutes = ["surely_empty", "possibly_empty", "surely_full", "possibly_full"].map(
    state => cells_of(:outages)
      .filter(row => row[1] == state)
      .filter_map(row => row[4].to_int())
      .sum()
  )
  trips: List<Int> = [starts.size, Set.of(starts.map(start => start.0)).size]
  trips
    + [rows_of(:moves).size, rows_of(:overlaps).size]
    + set_aside
    + [rows_of(:warnings).size]
    + minutes[..if has_docks { 4 } else { 2 }]
}

test "outages are cut at the chosen days, and the minutes total what's left" with scenarios {
  with_tool(() => {
    write_trips("t", [
      "2,2024-05-01 08:00:00,2024-05-01 08:10:00,,",
      "1,2024-05-02 08:00:00,2024-05-02 08:10:00,1,2",
      "1,2024-05-02 09:00:00,2024-05-02 09:20:00,2,1",
      "3,2024-05-03 08:00:00,2024-05-03 08:10:00,,",
    ])
    expect succeed("t --service --from 2024-05-02 --to 2024-05-02")
      == summary(trips: 2, bikes: 1) + "minutes empty: 1,470 to 2,830\n"
    expect rows_of(:outages)[0] == "1,possibly_empty,2024-05-02 00:00:00,2024-05-03 00:00:00,1440"
    expect rows_of(:days) == ["1,2024-05-02,80,1440,,,0,0,0,0", "2,2024-05-02,1390,1390,,,0,0,0,0"]
    expect rows_of(:stock).size == 2 * 24
      and cells_of(:stock).all(row => row[1][..10] == "2024-05-02")
  })
}

test "the chosen days go by the reports' clocks, and their stock by all the trips" with scenarios {
  with_tool(() => {
    (zone, before, chosen, after, hours) = each(
      ("America/New_York", "2024-11-02", "2024-11-03", "2024-11-04", 25),
      ("America/Santiago", "2024-09-07", "2024-09-08", "2024-09-09", 23),
      ("America/Havana", "2024-11-02", "2024-11-03", "2024-11-04", 25),
      ("Pacific/Apia", "2011-12-29", "2011-12-30", "2011-12-31", 0),
    )
    write_trips("t", ["1,{before} 08:00,{before} 08:10,,1", "1,{after} 08:00,{after} 08:10,1,"])
    _ = succeed("t --zone {zone} --from {chosen} --to {chosen}")
    expect cells_of(:stock).map(row => "{row[1][..10]} {row[2]}-{row[3]}")
      == List.filled(hours, "{chosen} 1-1")
  })
}

test "the reports gain no days, however wide the dates are" with scenarios {
  with_tool(() => {
    write_there_and_back()
    output = succeed("t --service")
    before = saved_reports()
    dates = each("--from 0000-01-01", "--to 9999-12-31", "--from 2024-05-01 --to 2024-05-01")
    expect succeed("t --service {dates}") == output and saved_reports() == before
  })
}

test "a wrong date is refused, and nothing is written" with scenarios {
  with_tool(() => {
    write_there_and_back()
    expect run_command("t -o out --from 2024-05-02 --to 2024-05-01")
      == refusal(2, "--from 2024-05-02 is after --to 2024-05-01")

    option = each("--from", "--to")
    date = each("5/2/2024", "2024-5-2", "20240502", "2024-02-30", "2024-05-02T00:00", "2024-05", "")
    result = run_command("t -o out {option}={date}{each("", " --day-first")}")
    expect result.exit_code == 2 and result.stdout == ""
    expect result.stderr.lines()[0].contains(option)
    expect saved_reports().all(text => text is none)
  })
}

test "trips and moves outside the chosen days are left out" with scenarios {
  with_tool(() => {
    write_trips("t", [
      "1,2024-05-01 08:00:00,2024-05-01 08:10:00,1,2",
      "1,2024-05-01 23:50:00,2024-05-01 23:59:59,1,2",
      "2,2024-05-02 00:00:00,2024-05-02 00:10:00,3,4",
      "2,2024-05-02 12:00:00,2024-05-02 12:10:00,3,4",
      "2,2024-05-02 23:50:00,2024-05-02 23:59:59,4,3",
      "3,2024-05-03 00:00:00,2024-05-03 00:10:00,5,6",
      "3,2024-05-03 12:00:00,2024-05-03 12:10:00,5,6",
    ])
    expect succeed("t --from 2024-05-02 --to 2024-05-02") == summary(trips: 3, bikes: 1, moves: 1)
    expect rows_of(:moves) == ["2,4,3,2024-05-02 00:10:00,2024-05-02 12:00:00,no,t:4,t:5"]
    expect cells_of(:stock).map(row => row[1][..10]) == List.filled(6 * 24, "2024-05-02")
  })
}

test "--from alone leaves the end open, and goes by the zone" with scenarios {
  with_tool(() => {
    write_trips("t", [
      "1,2024-05-02T01:00:00Z,2024-05-02T01:10:00Z,1,2",
      "1,2024-05-02T03:00:00Z,2024-05-02T03:10:00Z,1,2",
      "2,2024-05-02T04:00:00Z,2024-05-02T04:10:00Z,3,4",
      "2,2024-05-02T12:00:00Z,2024-05-02T12:10:00Z,3,4",
      "3,2024-05-04T12:00:00Z,2024-05-04T12:10:00Z,5,6",
    ])
    expect succeed("t --zone America/New_York --from 2024-05-02")
      == summary(trips: 3, bikes: 2, moves: 1)
  })
}

test "--to alone leaves the start open, and is written the same with --day-first" with scenarios {
  with_tool(() => {
    rows = [(1, "2/5/2024"), (2, "3/5/2024")].flat_map(((bike, date)) => [
      "{bike},{date} 08:00,{date} 08:30,1,2",
      "{bike},{date} 08:20,{date} 08:40,1,2",
      "{bike},{date} 10:00,{date} 10:00,2,2",
      "{bike},{date} 11:00,{date} 11:10,2,1",
      "{bike},{date} 11:00,{date} 11:10,2,1",
    ])
    write_trips("t", rows)
    expect succeed("t --day-first --to 2024-05-02")
      == summary(trips: 5, bikes: 1, overlaps: 1, false_starts: 1, duplicates: 1)
    expect cells_of(:overlaps).map(row => row[1]) == ["t:2"]
    expect cells_of(:set_aside).map(row => row[2]) == ["t:4", "t:6"]
  })
}

test "days without trips may be chosen" with scenarios {
  with_tool(() => {
    write_trips("t", ["1,2024-05-01 08:00:00,2024-05-01 08:10:00,1,2"])
    expect succeed("t --service --from 2024-06-01 --to 2024-06-30")
      == summary(trips: 0, bikes: 0) + "minutes empty: 0 to 0\n"
    for report in Report.all { expect rows_of(report).is_empty() }
  })
}

test "a move keeps its whole window on every day that it touches" with scenarios {
  with_tool(() => {
    write_trips("t", [
      "1,2024-05-01 23:00:00,2024-05-02 00:00:00,1,2",
      "1,2024-05-04 00:00:00,2024-05-05 08:10:00,3,1",
    ])
    date = each(1..=5)
    _ = succeed("t --from 2024-05-0{date} --to 2024-05-0{date}")
    move = "1,2,3,2024-05-02 00:00:00,2024-05-04 00:00:00,no,t:2,t:3"
    expect rows_of(:moves) == if date is 2..=4 { [move] } else { [] }
  })
}

test "an overlap is listed on the days when either trip starts, or both are under way"
    with scenarios {
  with_tool(() => {
    write_trips("t", [
      "1,2024-05-01 08:00:00,2024-05-06 08:00:00,1,2",
      "1,2024-05-03 08:00:00,2024-05-05 00:00:00,3,1",
    ])
    date = each(1..=6)
    _ = succeed("t --from 2024-05-0{date} --to 2024-05-0{date}")
    expect rows_of(:overlaps).size == Int(date is 1 | 3 | 4)
  })
}

test "a bad row goes by its start and its end, and stays if its start can't be read"
    with scenarios {
  with_tool(() => {
    write_trips("t", [
      "1,2024-05-01 23:59,,1,2",
      ",2024-05-01 08:00,2024-05-01 08:10,1,2",
      ",2024-05-02 08:00,2024-05-02 08:10,1,2",
      "1,2024-05-02 00:00",
      "1,soon,2024-05-01 08:10,1,2",
      ",2024-05-01 23:50,2024-05-02 00:00,1,2",
    ])
    expect succeed("t --skip-bad-rows --from 2024-05-02").contains("4 bad rows")
    expect cells_of(:set_aside).map(row => row[2]) == ["t:4", "t:5", "t:6", "t:7"]
    expect run_command("t --from 2024-06-01 -o out").exit_code == 1
  })
}

test "a start in a midnight that the clocks skipped is on the day of either reading"
    with scenarios {
  with_tool(() => {
    write_trips("t", ["1,2024-09-08 00:30,2024-09-08 02:00,1,2"])
    dates = each("--from 2024-09-08", "--to 2024-09-07")
    expect succeed("t --zone America/Santiago {dates}").starts_with("1 trip by 1 bike")
  })
}

test "dates give what cutting the whole reports by hand does" (seed: u16) with scenarios {
  with_tool(() => {
    var rng = random.new(seed)
    (inputs, starts) = write_messy_days(edit rng)
    command = "t --counts c --skip-bad-rows --service"
    output = succeed(command)
    (whole, saved) = (Report.all.map(report => cells_of(report)), saved_reports())
    expect succeed("{command} --from 2024-05-01 --to 2024-05-07") == output
    expect saved_reports() == saved

    may = 121 + rng.below(7)
    scissors = Scissors { first: day(may), last: day(may + rng.below(3)), inputs }
    cut_output = succeed("{command} --from {scissors.first} --to {scissors.last}")
    for at, report in Report.all { expect cells_of(report) == scissors.cut(report, whole[at]) }
    expect cut_output.replace(",", "").replace(";", "").words().filter_map(word => word.to_int())
      == totals_of(starts.filter(start => scissors.has(start.1)), output.contains("full"))
  })
}
