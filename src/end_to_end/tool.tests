// Helpers for the tests that run the real command on a simulated machine. They write its inputs,
// run it, and read its reports from the folder "out".
import time { Date }
import server/scenarios { CommandResult, read_file, run_command, write_file }
import ../main
import ../reports { Report }

pub fn with_tool(scene: fn()) { scenarios.run(main.main, autostart: false, scene) }

pub fn write_lines(path: Str, lines: [Str]) { write_file(path, lines.join("\n")) }

pub fn write_trips(path: Str, rows: [Text]) {
  write_file(path, "bike,start,end,from,to\n{rows.join("\n")}")
}

pub fn write_there_and_back() {
  write_trips("t", [
    "1,2024-05-01 08:00:00,2024-05-01 08:10:00,1,2",
    "1,2024-05-01 09:00:00,2024-05-01 09:20:00,2,1",
  ])
}

// Gives each of the stations this many docks, in a file of counts that has no column for them.
pub fn with_docks(counts: Str, stations: [Int], docks: Int) -> Text {
  rows = stations.map(station => "{station},2024-01-01 00:00,,{docks}\n")
  counts.replace("\n", ",\n").replace("bikes,", "bikes,docks") + rows.join("")
}

pub fn day(number: Int) -> Date { Date.from_day_number(19_723 + number) }  // Day 0 is 2024-01-01.

pub fn succeed(arguments: Str) -> Text {
  result = run_command("{arguments} -o out")
  expect result.stderr == "" and result.exit_code == 0
  result.stdout
}

// Returns the line that --service adds to the output.
pub fn service_line(arguments: Str) -> Text {
  output = succeed("{arguments} --service")
  [_, line] = output.lines() else panic("there are two lines")
  line
}

pub fn refusal(exit_code: Int, message: Str) -> CommandResult {
  CommandResult { exit_code, stderr: "bikemoves: {message}\n" }
}

fn amount(number: Int, noun: Str) -> Text { "{number} {noun}{if number == 1 { "" } else { "s" }}" }

// Returns the whole of the first line that the command prints.
pub fn summary(
  trips: Int,
  bikes: Int,
  moves: Int = 0,
  overlaps: Int = 0,
  false_starts: Int = 0,
  duplicates: Int = 0,
  bad_rows: Int = 0,
  warnings: Int = 0,
) -> Text {
  listed = [
    amount(moves, "move"),
    amount(overlaps, "overlap"),
    amount(false_starts, "false start"),
    amount(duplicates, "duplicate"),
    amount(bad_rows, "bad row"),
    amount(warnings, "warning"),
  ]
  "{amount(trips, "trip")} by {amount(bikes, "bike")}: {listed.join(", ")}\n"
}

// Returns a report's rows, without its header.
pub fn rows_of(report: Report) -> List<Text> {
  text = read_file("out/{report.name}.csv") else panic("the report is missing")
  expect text.lines()[0] == report.header
  text.lines()[1..].map(line => Text(line))
}

pub fn cells_of(report: Report) -> List<List<Text>> {
  rows_of(report).map(row => row.split(',').map(cell => Text(cell)))
}

pub fn saved_reports() -> List<Text?> {
  Report.all.map(report => read_file("out/{report.name}.csv"))
}

// Returns a station's bounds for these hours of the period, as in "0-1 1-1".
pub fn stock_of(station: Str, first_hour: Size, last_hour: Size) -> Text {
  rows = rows_of(:stock).filter(row => row.starts_with("{station},"))
  rows[first_hour..last_hour + 1].map(row => row.split(',').list()[2..].join("-")).join(" ")
}

// Returns a station's outages without their dates, as in "surely_full 09:00:00 10:00:00 60".
pub fn outages_of(station: Str) -> List<Text> {
  cells_of(:outages)
    .filter(row => row[0] == station)
    .map(row => "{row[1]} {row[2][11..]} {row[3][11..]} {row[4]}")
}

// The rows of outages.csv, with times as they're written.
pub data Outages { rows: List<List<Text>> }

pub fn Outages.read() -> Outages { Outages { rows: cells_of(:outages) } }

pub fn Outages.has(self, station: Str, state: Str, at: Str) -> Bool {
  @rows.any(row => row[0] == station and row[1] == state and row[2][..] <= at < row[3][..])
}

pub fn Outages.expect_truth(self, station: Str, at: Str, stock: Int, docks: Int) {
  expect if stock == 0 {
    @has(station, "possibly_empty", at)
  } else {
    not @has(station, "surely_empty", at)
  }

  expect if stock >= docks {
    @has(station, "possibly_full", at)
  } else {
    not @has(station, "surely_full", at)
  }
}
