// The command: reads the files that it's given, and saves the reports in a folder.
import cli
import csv
import io
import system
import time { Date }
import tzdata
import ./chosen { Chosen }
import ./contests { Contests }
import ./dock_counts { DockCounts }
import ./findings
import ./listed { Listed }
import ./renumbering { Renumbering }
import ./reports { Report, Reporter }
import ./service { Service }
import ./sheets { BadInput }
import ./station_table
import ./stations { Stations }
import ./times { Calendar }
import ./trip_files { Field, Fleet, Heading }

type TripFiles = List<cli.File> where it.size > 0
type TripLength = Duration where it >= 0s

// Chains bike share trips to find unrecorded moves, and bounds each station's stock by hour.
data Options {
  trips: TripFiles,
  out: cli.File,                  // the folder for the reports
  renumbered: cli.File?,          // the table of renumbered stations
  counts: cli.File?,              // the dock counts
  false_start: TripLength = 60s,  // set aside shorter trips that end where they began
  zone: Text?,                    // the time zone of the clocks, such as America/New_York
  day_first: Bool,                // read 3/5/2024 as 3 May, and not as March 5
  skip_bad_rows: Bool,            // set aside trips that can't be read, and carry on
  service: Bool,                  // also write outages.csv and days.csv
  from: Date?,                    // the first day to report on, as in 2024-05-01
  to: Date?,                      // the last day to report on, as in 2024-05-31
  columns: List<Text>,            // a heading in the trip files, as in bike=Velo
}

Options is cli.Cli {
  trips as "TRIPS",
  out as "-o --out FOLDER",
  zone as "--zone NAME",
  from as "--from DATE",
  to as "--to DATE",
  columns as "--column FIELD=HEADING"
}

data BadUsage { message: Text }
data NotSaved { message: Text }

// The parser keeps just an option's last value, and its help offers to repeat any that's a list. It
// lets nothing before `--` look like an option unless it is one.
fn refuse_repeated_inputs() {
  names = Env.args().map(argument => Text(argument.cut('=').0))
  end = names.find("--") else names.size
  for option in ["--renumbered", "--counts"] {
    if names[..end].count(name => name == option) > 1 {
      fail BadUsage { message: "{option} can only be given once" }
    }
  }
}

fn Options.calendar(self) -> Calendar {
  name = @zone else return Calendar { is_day_first: @day_first }
  zone = tzdata.load(name) else fail BadUsage { message: "--zone: no time zone is called {name}" }
  Calendar { zone, is_day_first: @day_first }
}

fn Options.chosen(self, calendar: Calendar) -> Chosen {
  if @from is some(first) and @to is some(last) and first > last {
    fail BadUsage { message: "--from {first} is after --to {last}" }
  }

  Chosen(@from, @to, calendar)
}

fn parse_heading(option: Str) -> Heading {
  (name, heading) = option.cut('=')
  if Field.from_name(name) is some(field) and heading is some(text) and not text.is_blank() {
    return Heading { field, text }
  }

  fields = Field.all.map(field => field.name).join(", ")
  fail BadUsage { message: "--column needs FIELD=HEADING, where FIELD is one of {fields}" }
}

fn Options.reports(self) -> List<Report> {
  Report.all.filter(report => @service or not report.needs_service)
}

fn report_path(folder: Path, report: Report) -> Path { "{folder}/{report.name}.csv" }

fn Options.refuse_to_overwrite_input(self) {
  var inputs = copy @trips[..]
  if @renumbered is some(file) { inputs.push(file) }
  if @counts is some(file) { inputs.push(file) }
  for input in inputs {
    for report in @reports() {
      if io.is_same_file(input.path(), report_path(@out.path(), report)) {
        fail BadUsage { message: "{input.text()} would be overwritten by a report" }
      }
    }
  }
}

fn save_reports(folder: Path, wanted: [Report], reporter: Reporter) {
  io.make_folders(folder)
  for report in wanted {
    io.save_with(report_path(folder, report), add => {
      add("{report.header}\n")
      var writer = csv.Writer.for_people(',', line_ending: :lf)
      reporter.each_row(report, row => {
        writer.write_row(row)
        add(writer.take_text())
      })
    })
  }
}

fn run(options: Options) {
  // Nothing is written before the inputs have been protected and read, or by any other route.
  claim before save_reports(_, _, _) {
    refuse_repeated_inputs returned _
      and Options.refuse_to_overwrite_input returned _
      and findings.examine returned _
  }

  claim before sheets.each_row(_, _, _, _) { not save_reports called }
  claim never uses files except [files.read, save_reports]

  refuse_repeated_inputs()
  calendar = options.calendar()
  chosen = options.chosen(calendar)
  columns = trip_files.columns(options.columns.map(option => parse_heading(option)))
  options.refuse_to_overwrite_input()

  renumbering = if options.renumbered is some(file) {
    station_table.read(file.path(), file.text(), calendar)
  } else {
    Renumbering.empty()
  }

  var fleet = Fleet { stations: Stations(renumbering) }
  counts = if options.counts is some(file) {
    dock_counts.read(file.path(), file.text(), calendar, edit fleet.stations)
  } else {
    DockCounts {}
  }

  for file in options.trips {
    fleet.read_file(file.path(), file.text(), columns, calendar, options.skip_bad_rows)
  }

  found = findings.examine(fleet, counts, calendar, options.false_start)
  contests = Contests(found)
  extras: Service? = if options.service { Service(found, contests, chosen) } else { none }
  reporter = Reporter {
    fleet,
    counts,
    findings: found,
    contests,
    service: extras,
    calendar,
    chosen,
    listed: Listed(fleet, found, chosen),
  }

  save_reports(options.out.path(), options.reports(), reporter) catch e {
    fail NotSaved { message: "{e}" }
  }

  Console.print(reporter.summary())
  if options.service { Console.print(reporter.service_summary()) }
}

fn report_error(exit_code: u8, message: Str) -> u8 {
  io.report(exit_code, "bikemoves: {system.unquoted_line(message)}")
}

pub fn main() -> u8 {
  options = cli.read<Options>("bikemoves") catch e { return cli.report(e) }
  run(options) catch failure {
    return match failure {
      BadInput(bad) => report_error(1, "{bad.file}:{bad.line}: {bad.message}")
      BadUsage(bad) => report_error(2, bad.message)
      io.Error(unreadable) => report_error(2, "{unreadable}")
      NotSaved(reason) => report_error(3, "the reports are incomplete: {reason.message}")
    }
  }

  0
}
