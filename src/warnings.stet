// The rows of warnings.csv.
part of reports

// Warnings are listed in this order.
type Kind =
  | months_without_trips
  | days_without_trips
  | stray_false_start
  | ignored_column
  | unexplained_count
  | contested_bikes
  | unused_count

// `time` is what the warning is about, and is none if that's a column.
data Warning { kind: Kind, place: Text, time: Window?, message: Text }

// Returns the warnings that belong to the chosen days.
fn Reporter.warnings(self) -> List<Warning> {
  conflicts = @findings.histories
    .flat_map(history => history.conflicts)
    .sorted_by(conflict => conflict.count.line)
  var all = @findings.period.lulls.map(lull => @lull_warning(lull))
  all.sort_by(warning => Int(warning.kind))
  all += @findings.strays.map(((bike, trip)) => @stray_warning(bike, trip))
  all += @counts.ignored_headings.map(heading => @column_warning(heading))
  all += conflicts.map(conflict => @conflict_warning(conflict))
  all += @fleet.stations.in_order().flat_map(station => @contest_warnings(station))
  all += @findings.unused_counts.map(count => @unused_warning(count))
  all.retain(warning => @chosen.may_have(warning.time))
  all
}

// A lull is named by its whole months if they have a chosen day, and otherwise by all its days.
fn Reporter.lull_warning(self, lull: Lull) -> Warning {
  (kind, place) = if lull.months is some(months) and @chosen.touches(months.span.moments()) {
    (Kind.months_without_trips, "{months.first} to {months.last}")
  } else {
    (Kind.days_without_trips, "{lull.first} to {lull.last}")
  }

  Warning {
    kind,
    place,
    time: lull.span.moments(),
    message: "if a file is missing, its rides look like moves",
  }
}

fn Reporter.stray_warning(self, bike: Str, false_start: Trip) -> Warning {
  Warning {
    kind: :stray_false_start,
    place: @place(false_start.source),
    time: false_start.start,
    message: "the trips of bike {bike} don't put it at station {@station(false_start.from)} then",
  }
}

fn Reporter.column_warning(self, heading: Str) -> Warning {
  Warning {
    kind: :ignored_column,
    place: "{@counts.file}:1",
    time: none,
    message: "the column \"{heading}\" isn't read, and the file lacks a bikes or a docks column",
  }
}

fn Reporter.conflict_warning(self, conflict: Conflict) -> Warning {
  evidence = if conflict.earlier is some(count) {
    "the trips and line {count.line}"
  } else {
    "the trips"
  }

  Warning {
    kind: :unexplained_count,
    place: "{@counts.file}:{conflict.count.line}",
    time: Window.at(conflict.count.at),
    message: "the count is {conflict.count.bikes} where {evidence} allow {conflict.expected.lowest} to {conflict.expected.highest}",
  }
}

fn Reporter.contest_warnings(self, station: Station) -> List<Warning> {
  @findings.period.spans_of(@contests.hours_at(station)).map(span => Warning {
    kind: :contested_bikes,
    place: "station {@station(station)}",
    time: span.moments(),
    message: "its counts and another station's need the same bikes from {@calendar.show(span.start)} until {@calendar.show(span.end)}",
  })
}

fn Reporter.unused_warning(self, count: Count) -> Warning {
  Warning {
    kind: :unused_count,
    place: "{@counts.file}:{count.line}",
    time: Window.at(count.at),
    message: if @findings.period.has(count.at) {
      "a bike was out on a false start just then"
    } else {
      "the trips don't cover that day"
    },
  }
}
