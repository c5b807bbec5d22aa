// These tests run the real command on a simulated machine.
import random
import server/scenarios { read_file, run_command, write_file }
import ./city { City, Day, clock }
import ./plain { Morning, Record }
import ./rush { Rush, Seconds }
import ./end_to_end/tool {
  Outages, cells_of, refusal, rows_of, saved_reports, service_line, stock_of, succeed, with_docks,
  with_tool, write_lines, write_trips,
}

test "a move is found between two months with different columns" with scenarios {
  with_tool(() => {
    write_trips("may.csv", ["7,2024-05-31 20:00,2024-05-31 20:10,1,2"])
    write_lines("june.csv", [
      "Start Time,Stop Time,Start Station ID,End Station ID,Velo",
      "1/6/2024 8:00,1/6/2024 8:10,3,1,7",
    ])
    expect succeed("june.csv may.csv --day-first --column bike=Velo")
      == "2 trips by 1 bike: 1 move, 0 overlaps, 0 false starts, 0 duplicates, 0 bad rows, 0 warnings\n"
    expect rows_of(:moves)
      == ["7,2,3,2024-05-31 20:10:00,2024-06-01 08:01:00,no,may.csv:2,june.csv:2"]
  })
}

test "each kind of failure has its exit code, and bad input saves nothing" with scenarios {
  with_tool(() => {
    write_trips("good", [])
    write_trips("bad", ["7,soon,later,1,2"])
    expect run_command("bad -o out")
      == refusal(1, "bad:2: start_time \"soon\" isn't a date and time")
    expect run_command("none -o out") == refusal(2, "\"none\": no such file or folder")
    expect run_command("good -o out --zone Mars")
      == refusal(2, "--zone: no time zone is called Mars")
    expect run_command("good -o out --column wheel=x").exit_code == 2
    expect run_command("-o out").exit_code == 2
    expect read_file("out/moves.csv") is none

    scenarios.set_disk_fault(:full, checks_next_run: false)
    expect run_command("good -o out").exit_code == 3
  })
}

test "a trip file is never overwritten" with scenarios {
  with_tool(() => {
    write_trips("moves.csv", [])
    expect run_command("moves.csv -o .") == refusal(2, "moves.csv would be overwritten by a report")
  })
}

test "no report overwrites the table of numbers or the file of counts" with scenarios {
  with_tool(() => {
    name = "{each(Report.all).name}.csv"
    write_trips("t", [])
    write_file(name, "old,new,station,time")
    expect run_command("t {each("--renumbered", "--counts")} {name} --service -o .")
      == refusal(2, "{name} would be overwritten by a report")
    expect read_file(name) == "old,new,station,time"
  })
}

test "a second table of numbers is refused, so that the first isn't dropped" with scenarios {
  with_tool(() => {
    write_trips("t", [
      "1,2024-05-01 08:00:00,2024-05-01 08:10:00,1,2",
      "1,2024-05-01 09:00:00,2024-05-01 09:10:00,12,3",
    ])
    write_lines("may", ["old,new", "2,12"])
    write_lines("june", ["old,new", "3,13"])
    result = run_command("t -o out --renumbered may --renumbered june")
    expect result.exit_code == 2 and result.stdout == "" and result.stderr.contains("--renumbered")
    expect saved_reports().all(text => text is none)
  })
}

test "a second file of counts is refused, and the first isn't overwritten" with scenarios {
  with_tool(() => {
    first = "station,time,bikes\n1,2024-05-01 12:00,5\n"
    write_trips("t", ["1,2024-05-01 08:00:00,2024-05-01 08:10:00,1,2"])
    write_file("out/stock.csv", first)
    write_lines("c", ["station,time,bikes", "2,2024-05-01 12:00,1"])
    result = run_command("t -o out --counts out/stock.csv --counts c")
    expect result.exit_code == 2 and result.stdout == "" and result.stderr.contains("--counts")
    expect saved_reports().filter_map(text => text) == [first]
  })
}

test "-o and --to may be repeated, and a trip file may have an option's name" with scenarios {
  with_tool(() => {
    write_trips("--counts", ["1,2024-05-01 08:00,2024-05-01 08:10,1,2"])
    write_lines("c", ["station,time,bikes"])
    result = run_command("--counts c -o other -o out --to 2024-04-01 --to 2024-05-01 -- --counts")
    expect result.exit_code == 0 and rows_of(:stock).size == 2 * 24
  })
}

// `#` stands for a station that only this file names.
table Input  | option: Str    | text: Str {
  trips      | ""             | "bike,start,end,from,to\n#,2024-05-01 08:00,2024-05-01 08:10,#,#"
  renumbered | "--renumbered" | "old,new\n1,#"
  counts     | "--counts"     | "station,time,bikes\n#,2024-05-01 12:00,0"
}

data Mention { input: Input, is_joined: Bool }
type Mentions = List<Mention> where it.size <= 4

test "every file that's named is used, or else the run is refused" (mentions: Mentions)
    with scenarios {
  with_tool(() => {
    write_trips("t", ["1,2024-05-01 08:00,2024-05-01 08:10,1,2"])
    var command = "t -o out"
    for at, Mention { input, is_joined } in mentions {
      write_file("f{at}", input.text.replace("#", "{100 + at}"))
      command.add(" {input.option}{if is_joined and input != :trips { "=" } else { " " }}f{at}")
    }

    result = run_command(command)
    repeated =
      Input.all.first_where(input => input != :trips and mentions.count(m => m.input == input) > 1)
    if repeated is some(input) {
      expect result == refusal(2, "{input.option} can only be given once")
      expect saved_reports().all(text => text is none)
    } else {
      expect result.exit_code == 0
      for at in 0..mentions.size { expect cells_of(:stock).any(row => row[0] == "{100 + at}") }
    }
  })
}

test "a cell that looks like a formula is made harmless" with scenarios {
  with_tool(() => {
    write_trips("t", ["7,2024-05-01 08:00,2024-05-01 08:10,=A1,=A1"])
    _ = succeed("t")
    expect rows_of(:stock)[0] == `"'=A1","2024-05-01 00:00:00","0","1"`
  })
}

test "each report is the old one or the new one, whatever goes wrong" with scenarios {
  with_tool(() => {
    write_trips("old", [])
    write_trips("new", [
      "7,2024-05-01 08:00,2024-05-01 08:10,1,2",
      "7,2024-05-01 09:00,2024-05-01 09:10,1,2",
    ])
    option = each("", " --service")
    _ = succeed("new{option}")
    after = saved_reports()
    _ = succeed("old{option}")
    before = saved_reports()

    result = simulate(() => run_command("new{option} -o out"))
    for at, text in saved_reports() {
      expect text == after[at] or (text == before[at] and result.exit_code != 0)
    }
  })
}

test "a made-up city's moves are all found, and its real stock is within the bounds" (steps: Day)
    with scenarios {
  city = City.after(steps)
  with_tool(() => {
    half = city.trips.size / 2
    write_trips("early", city.trips[..half])
    write_trips("late", city.trips[half..].reversed())
    write_file("r", city.changes)
    write_file("c", city.counts)
    _ = succeed("late early --renumbered r --counts c --false-start 2m")
    expect rows_of(:overlaps).is_empty()
    expect cells_of(:warnings).map(row => row[0])
      == List.filled(city.short_counts, Text("unused_count"))

    found = rows_of(:moves).map(row => row.split(',').list()[..6].join(","))
    expect found == city.moves.sorted_by(move => move.earliest).map(move => {
      stations = "{city.numbers[move.from]},{city.numbers[move.to]}"
      "{move.bike},{stations},{clock(move.earliest)},{clock(move.latest)},no"
    })

    for site, number in city.numbers {
      hours =
        stock_of("{number}", 0, 23).words().map(hour => hour.split('-').filter_map(n => n.to_int()))
      for minute, stock in city.stock_by_minute {
        expect hours[minute / 60][0] <= stock[site] <= hours[minute / 60][1]
      }
    }
  })
}

test "whatever the seconds were, windows are whole, true counts fit and the bounds hold" (
  seed: u16,
  seconds: Seconds,
  has_false_starts: Bool,
  has_counts: Bool,
) with scenarios {
  var rng = random.new(seed)
  limit = if has_false_starts { 60 } else { 0 }
  rush = Rush(seconds, limit, edit rng)
  counts = rush.counts(edit rng)
  with_tool(() => {
    write_trips("t", rush.trips)
    write_file("c", counts)
    _ = succeed("t --false-start {limit}s{if has_counts { " --counts c" } else { "" }}")
    expect cells_of(:warnings).all(row => row[0] is "unused_count" | "stray_false_start")

    for row in cells_of(:stock) {
      (some(site), some(hour)) = (row[0].to_int(), row[1][11..13].to_int()) else panic("numbers")
      (some(lowest), some(highest)) = (row[2].to_int(), row[3].to_int()) else panic("numbers")
      if hour is 1 | 2 {
        expect rush.stocks(site, hour).all(stock => lowest <= stock <= highest)
      }
    }

    // Trips that overlap as they're written have no order, so they may explain a move. Two that are
    // written alike are one trip, with no move between them.
    repeats = cells_of(:set_aside).filter(row => row[0] == "duplicate")
    for real in rush.moves {
      if repeats.any(row => row[1] == real.bike and row[3][..16] == real.latest[..16]) { continue }
      expect cells_of(:overlaps).any(row => row[0] == real.bike)
        or cells_of(:moves).any(
          row => row[..3] == [real.bike, real.from, real.to]
            and row[3] <= real.earliest
            and real.latest <= row[4]
        )
    }
  })
}

fn expect_plain_reports(records: [Record], has_seconds: Bool) {
  morning = Morning(records, has_seconds)
  with_tool(() => {
    write_trips("t", morning.rows())
    _ = succeed("t --skip-bad-rows")
    expect rows_of(:moves) == morning.moves()
    expect rows_of(:stock) == morning.stock()
    expect cells_of(:warnings).map(row => row[1]) == morning.strays()
    expect cells_of(:set_aside).map(row => "{row[0]},{row[2]},{row[7]}").sorted()
      == morning.set_aside().sorted()

    real = morning.overlaps()
    reported = cells_of(:overlaps).map(row => (row[1], row[6]))
    expect reported.all(pair => real.has(pair))
    expect real.all(((place, _)) => reported.any(pair => pair.0 == place or pair.1 == place))
  })
}

test "messy records give the plain model's reports" (records: List<Record>) with scenarios {
  expect_plain_reports(records, has_seconds: each(true, false))
}

fn busy_morning(edit rng: random.Rng) -> List<Record> {
  List.filled_by(30, _ => Record {
    bike: 1 + rng.below(3),
    from: rng.below(4),
    to: rng.below(4),
    start: rng.below(30),
    length: rng.below(1 + rng.below(5)),
    oddity: if rng.below(6) == 0 { 1 + rng.below(4) } else { 0 },
  })
}

test "a busy morning with some rows repeated gives the plain model's reports" (seed: u16)
    with scenarios {
  var rng = random.new(seed)
  records = busy_morning(edit rng)
  expect_plain_reports(records + records[..3], has_seconds: each(true, false))
}

test "without --service, its reports aren't written, and an input may have one's name"
    with scenarios {
  with_tool(() => {
    name = "{each(Report.all.filter(report => report.needs_service)).name}.csv"
    write_trips(name, [])
    expect run_command("{name} -o .").exit_code == 0
    expect read_file(name) == "bike,start,end,from,to\n"
  })
}

test "messy records give the plain model's outages and days, and the other reports as before" (
  seed: u16,
  has_seconds: Bool,
) with scenarios {
  var rng = random.new(seed)
  morning = Morning(busy_morning(edit rng)[..rng.below(31)], has_seconds)
  docks = [-20, 0, 100, 180, 200, 400, 2000].filter_map(minute => if rng.below(3) == 0 {
    (minute, rng.below(3))
  } else {
    none
  })

  counts = morning.sites()
    .flat_map(site => docks.map(((minute, size)) => "{site},{clock(minute)},{size}\n"))
  (expected_outages, expected_days) = morning.service(docks)
  with_tool(() => {
    write_trips("t", morning.rows())
    write_file("c", "station,time,docks\n{counts.join("")}")
    output = succeed("t --counts c --skip-bad-rows")
    before = saved_reports()
    expect succeed("t --counts c --skip-bad-rows --service").starts_with(output)
    expect rows_of(:outages) == expected_outages
    expect rows_of(:days) == expected_days
    for at, text in saved_reports() { expect Report.all[at].needs_service or text == before[at] }
  })
}

fn expect_within(row: [Text], column: Size, real: Int) {
  (some(lowest), some(highest)) =
    (row[column].to_int(), row[column + 1].to_int()) else panic("numbers")
  expect lowest <= real <= highest
}

test "a made-up city really was as its outages and days say" (steps: Day, has_two_docks: Bool)
    with scenarios {
  city = City.after(steps)
  docks = if has_two_docks { 2 } else { 1 }
  with_tool(() => {
    write_trips("t", city.trips)
    write_file("r", city.changes)
    write_file("c", with_docks(city.counts, [1, 2, 3], docks))
    _ = service_line("t --renumbered r --counts c --false-start 2m")
    found = Outages.read()
    times = List.filled_by(24 * 60, minute => clock(minute))
    for site, number in city.numbers {
      // After the last step, the bikes stay where they are.
      stocks = List.filled_by(24 * 60, at => city.stock_by_minute[min(at, city.minute - 1)][site])
      for minute in 0..city.minute by 5 {
        found.expect_truth("{number}", times[minute], stocks[minute], docks)
      }

      row = cells_of(:days).first_where(each => each[0] == "{number}") else panic("it has a day")
      expect_within(row, 2, stocks.count(stock => stock == 0))
      expect_within(row, 4, stocks.count(stock => stock >= docks))
      expect_within(row, 6, city.moves.count(move => move.to == site))
      expect_within(row, 8, city.moves.count(move => move.from == site))
    }
  })
}

test "a rush really was as its outages say, whatever the seconds were" (
  seed: u16,
  seconds: Seconds,
  has_two_docks: Bool,
) with scenarios {
  var rng = random.new(seed)
  rush = Rush(seconds, 60, edit rng)
  docks = if has_two_docks { 2 } else { 1 }
  counts = with_docks(rush.counts(edit rng), [1, 2], docks)
  with_tool(() => {
    write_trips("t", rush.trips)
    write_file("c", counts)
    _ = service_line("t --counts c")
    found = Outages.read()
    for site in 1..=2 {
      for (at, stock) in rush.timed_stocks(site) { found.expect_truth("{site}", at, stock, docks) }
    }
  })
}
