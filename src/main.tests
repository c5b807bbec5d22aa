// The command line, and the files that it names. The command's other tests are in end_to_end/.
import server/scenarios { read_file, run_command, write_file }
import ./end_to_end/tool {
  cells_of, refusal, rows_of, saved_reports, succeed, with_tool, write_lines, write_trips,
}

// `#` stands for a station that only this file names.
table Input  | option: Str    | text: Str {
  trips      | ""             | "bike,start,end,from,to\n#,2024-05-01 08:00,2024-05-01 08:10,#,#"
  renumbered | "--renumbered" | "old,new\n1,#"
  counts     | "--counts"     | "station,time,bikes\n#,2024-05-01 12:00,0"
}

data Mention { input: Input, is_joined: Bool }
type Mentions = List<Mention> where it.size <= 4

test "a move is found between two months with different columns" with scenarios {
  with_tool(() => {
    write_trips("may.csv", ["7,2024-05-31 20:00,2024-05-31 20:10,1,2"])
    write_lines("june.csv", [
      "Start Time,Stop Time,Start Station ID,End Station ID,Velo",
      "1/6/2024 8:00,1/6/2024 8:10,3,1,7",
    ])
    expect succeed("june.csv may.csv --day-first --column bike=Velo")
      == "2 trips by 1 bike: 1 move, 0 overlaps, 0 false starts, 0 duplicates, 0 bad rows, 0 warnings\n"
    expect rows_of(:moves)
      == ["7,2,3,2024-05-31 20:10:00,2024-06-01 08:01:00,no,may.csv:2,june.csv:2"]
  })
}

test "each kind of failure has its exit code, and bad input saves nothing" with scenarios {
  with_tool(() => {
    write_trips("good", [])
    write_trips("bad", ["7,soon,later,1,2"])
    expect run_command("bad -o out")
      == refusal(1, "bad:2: start_time \"soon\" isn't a date and time")
    expect run_command("none -o out") == refusal(2, "\"none\": no such file or folder")
    expect run_command("good -o out --zone Mars")
      == refusal(2, "--zone: no time zone is called Mars")
    expect run_command("good -o out --column wheel=x").exit_code == 2
    expect run_command("-o out").exit_code == 2
    expect read_file("out/moves.csv") is none

    scenarios.set_disk_fault(:full, checks_next_run: false)
    expect run_command("good -o out").exit_code == 3
  })
}

test "a trip file is never overwritten" with scenarios {
  with_tool(() => {
    write_trips("moves.csv", [])
    expect run_command("moves.csv -o .") == refusal(2, "moves.csv would be overwritten by a report")
  })
}

test "a trip file with the name of a report of --service stops that run before it writes"
    with scenarios {
  with_tool(() => {
    write_trips("out/days.csv", ["1,2024-05-01 08:00:00,2024-05-01 08:10:00,1,2"])
    before = saved_reports()
    expect run_command("out/days.csv -o out --service")
      == refusal(2, "out/days.csv would be overwritten by a report")
    expect saved_reports() == before
  })
}

test "no report overwrites the table of numbers or the file of counts" with scenarios {
  with_tool(() => {
    name = "{each(Report.all).name}.csv"
    write_trips("t", [])
    write_file(name, "old,new,station,time")
    expect run_command("t {each("--renumbered", "--counts")} {name} --service -o .")
      == refusal(2, "{name} would be overwritten by a report")
    expect read_file(name) == "old,new,station,time"
  })
}

test "a second table of numbers is refused, so that the first isn't dropped" with scenarios {
  with_tool(() => {
    write_trips("t", [
      "1,2024-05-01 08:00:00,2024-05-01 08:10:00,1,2",
      "1,2024-05-01 09:00:00,2024-05-01 09:10:00,12,3",
    ])
    write_lines("may", ["old,new", "2,12"])
    write_lines("june", ["old,new", "3,13"])
    result = run_command("t -o out --renumbered may --renumbered june")
    expect result.exit_code == 2 and result.stdout == "" and result.stderr.contains("--renumbered")
    expect saved_reports().all(text => text is none)
  })
}

test "a second file of counts is refused, and the first isn't overwritten" with scenarios {
  with_tool(() => {
    first = "station,time,bikes\n1,2024-05-01 12:00,5\n"
    write_trips("t", ["1,2024-05-01 08:00:00,2024-05-01 08:10:00,1,2"])
    write_file("out/stock.csv", first)
    write_lines("c", ["station,time,bikes", "2,2024-05-01 12:00,1"])
    result = run_command("t -o out --counts out/stock.csv --counts c")
    expect result.exit_code == 2 and result.stdout == "" and result.stderr.contains("--counts")
    expect saved_reports().filter_map(text => text) == [first]
  })
}

test "-o and --to may be repeated, and a trip file may have an option's name" with scenarios {
  with_tool(() => {
    write_trips("--counts", ["1,2024-05-01 08:00,2024-05-01 08:10,1,2"])
    write_lines("c", ["station,time,bikes"])
    result = run_command("--counts c -o other -o out --to 2024-04-01 --to 2024-05-01 -- --counts")
    expect result.exit_code == 0 and rows_of(:stock).size == 2 * 24
  })
}

test "every file that's named is used, or else the run is refused" (mentions: Mentions)
    with scenarios {
  with_tool(() => {
    write_trips("t", ["1,2024-05-01 08:00,2024-05-01 08:10,1,2"])
    var command = "t -o out"
    for at, Mention { input, is_joined } in mentions {
      write_file("f{at}", input.text.replace("#", "{100 + at}"))
      command.add(" {input.option}{if is_joined and input != :trips { "=" } else { " " }}f{at}")
    }

    result = run_command(command)
    repeated =
      Input.all.first_where(input => input != :trips and mentions.count(m => m.input == input) > 1)
    if repeated is some(input) {
      expect result == refusal(2, "{input.option} can only be given once")
      expect saved_reports().all(text => text is none)
    } else {
      expect result.exit_code == 0
      for at in 0..mentions.size { expect cells_of(:stock).any(row => row[0] == "{100 + at}") }
    }
  })
}

test "a cell that looks like a formula is made harmless" with scenarios {
  with_tool(() => {
    write_trips("t", ["7,2024-05-01 08:00,2024-05-01 08:10,=A1,=A1"])
    _ = succeed("t")
    expect rows_of(:stock)[0] == `"'=A1","2024-05-01 00:00:00","0","1"`
  })
}

test "each report is the old one or the new one, whatever goes wrong" with scenarios {
  with_tool(() => {
    write_trips("old", [])
    write_trips("new", [
      "7,2024-05-01 08:00,2024-05-01 08:10,1,2",
      "7,2024-05-01 09:00,2024-05-01 09:10,1,2",
    ])
    option = each("", " --service")
    _ = succeed("new{option}")
    after = saved_reports()
    _ = succeed("old{option}")
    before = saved_reports()

    result = simulate(() => run_command("new{option} -o out"))
    for at, text in saved_reports() {
      expect text == after[at] or (text == before[at] and result.exit_code != 0)
    }
  })
}

test "without --service, its reports aren't written, and an input may have one's name"
    with scenarios {
  with_tool(() => {
    name = "{each(Report.all.filter(report => report.needs_service)).name}.csv"
    write_trips(name, [])
    expect run_command("{name} -o .").exit_code == 0
    expect read_file(name) == "bike,start,end,from,to\n"
  })
}
