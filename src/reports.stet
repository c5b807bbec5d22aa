// Turns findings into the rows of the output files.
import parallel
import ./chosen { Chosen }
import ./contests { Contests }
import ./days
import ./dock_counts { DockCounts }
import ./findings { Findings }
import ./fitting { Conflict }
import ./outages { Outage, State }
import ./service { Service }
import ./times { Calendar }
import ./trip_files { Fleet }
import ./trips { Source, Station, Trip, Window }

pub table Report | needs_service: Bool | header: Str {
  moves          | false               | "bike,from_station,to_station,earliest,latest,doubtful,trip_before,trip_after"
  overlaps       | false               | "bike,trip,start,end,from_station,to_station,other_trip,other_start,other_end,other_from_station,other_to_station"
  set_aside      | false               | "reason,bike,trip,start,end,from_station,to_station,detail"
  stock          | false               | "station,hour,lowest,highest"
  warnings       | false               | "kind,where,message"
  outages        | true                | "station,state,from,until,minutes"
  days           | true                | "station,day,empty_lowest,empty_highest,full_lowest,full_highest,in_lowest,in_highest,out_lowest,out_highest"
}

pub data Reporter {
  fleet: read Fleet,
  counts: read DockCounts,
  findings: read Findings,
  contests: read Contests,
  service: read Service?,
  calendar: read Calendar,
  chosen: Chosen,
}

fn Reporter.station(self, station: Station?) -> Text {
  @fleet.stations.number(station else return "")
}

fn Reporter.place(self, source: Source) -> Text { "{@fleet.files[source.file]}:{source.line}" }

fn Reporter.trip(self, trip: Trip) -> List<Text> {
  [
    @place(trip.source),
    @calendar.show(trip.start.earliest),
    @calendar.show(trip.end.latest),
    @station(trip.from),
    @station(trip.to),
  ]
}

fn Reporter.each_set_aside<E>(self, emit: fn([Text]) fails E) {
  for row in @fleet.bad_rows {
    if not @chosen.has_bad_row(row) { continue }
    emit(["bad_row", "", @place(row.source), "", "", "", "", row.flaw.message])
  }

  for (bike, trip) in @findings.false_starts {
    if not @chosen.has_trip(trip) { continue }
    emit(["false_start", bike] + @trip(trip) + [""])
  }

  for (bike, duplicate) in @findings.duplicates {
    if not @chosen.has_trip(duplicate.trip) { continue }
    emit(["duplicate", bike] + @trip(duplicate.trip) + ["repeats {@place(duplicate.original)}"])
  }
}

// A year has millions of these rows, so they're worked out a station at a time, as they're written.
fn Reporter.each_stock<E>(self, emit: fn([Text]) fails E) {
  hours = @findings.period.hours
  labels = hours.map(hour => @calendar.show(hour.start))
  for station in @fleet.stations.in_order() {
    for at, bounds in @contests.stock_at(@findings, station) {
      if not @chosen.covers(hours[at]) { continue }
      emit([@station(station), labels[at], "{bounds.lowest}", "{bounds.highest}"])
    }
  }
}

fn Reporter.asked_service(self) -> read Service {
  @service else panic("only --service asks for this")
}

fn Reporter.outage(self, station: Station, outage: Outage) -> [Text; 5] {
  [
    @station(station),
    outage.state.name,
    @calendar.show(outage.span.start),
    @calendar.show(outage.span.end),
    "{outage.state.minutes(outage.span.micros())}",
  ]
}

// Small stations can have more outages than trips, and showing their times is then most of the
// work.
fn Reporter.each_outage<E>(self, emit: fn([Text]) fails E) {
  for station in @fleet.stations.in_order() {
    found = @asked_service().outages[Int(station)]
    for row in parallel.map(found, outage => @outage(station, outage)) { emit(row) }
  }
}

fn Reporter.each_day<E>(self, emit: fn([Text]) fails E) {
  covered = @findings.period.days_outside_lulls().filter(day => @chosen.covers(day.span))
  labels = covered.map(day => "{day.date}")
  spans = covered.map(day => day.span)
  for station in @fleet.stations.in_order() {
    moves_in = days.count_moves(@asked_service().moves_in[Int(station)], spans)
    moves_out = days.count_moves(@asked_service().moves_out[Int(station)], spans)
    for at, parts in days.split_outages(@asked_service().outages[Int(station)], spans) {
      has_docks = @findings.histories[Int(station)].has_docks_by(spans[at].start)
      emit([
        @station(station),
        labels[at],
        minutes_cell(:surely_empty, parts),
        minutes_cell(:possibly_empty, parts),
        if has_docks { minutes_cell(:surely_full, parts) } else { "" },
        if has_docks { minutes_cell(:possibly_full, parts) } else { "" },
        "{moves_in[at].lowest}",
        "{moves_in[at].highest}",
        "{moves_out[at].lowest}",
        "{moves_out[at].highest}",
      ])
    }
  }
}

fn minutes_cell(state: State, outages: [Outage]) -> Text {
  "{state.minutes(state.micros(outages))}"
}

// `time` is what the warning is about, and is none if that's a column.
data Warning { kind: Text, place: Text, time: Window?, message: Text }

const missing_file = "if a file is missing, its rides look like moves"

fn Reporter.conflict_warning(self, conflict: Conflict) -> Warning {
  evidence = if conflict.earlier is some(count) {
    "the trips and line {count.line}"
  } else {
    "the trips"
  }

  Warning {
    kind: "unexplained_count",
    place: "{@counts.file}:{conflict.count.line}",
    time: Window.at(conflict.count.at),
    message: "the count is {conflict.count.bikes} where {evidence} allow {conflict.expected.lowest} to {conflict.expected.highest}",
  }
}

fn Reporter.contest_warnings(self, station: Station) -> List<Warning> {
  @findings.period.spans_of(@contests.hours_at(station)).map(span => Warning {
    kind: "contested_bikes",
    place: "station {@station(station)}",
    time: span.moments(),
    message: "its counts and another station's need the same bikes from {@calendar.show(span.start)} until {@calendar.show(span.end)}",
  })
}

fn Reporter.warnings(self) -> List<Warning> {
  breaks = @findings.period.breaks.map(months => Warning {
    kind: "months_without_trips",
    place: "{months.first} to {months.last}",
    time: months.span.moments(),
    message: missing_file,
  })

  // The warning for a lull's whole months stands for all of it, but only if it's listed.
  unwarned = @findings.period.lulls.filter(
    lull => lull.months is not some(months) or not @chosen.touches(months.span.moments())
  )
  lulls = unwarned.map(days => Warning {
    kind: "days_without_trips",
    place: "{days.first} to {days.last}",
    time: days.span.moments(),
    message: missing_file,
  })

  strays = @findings.strays.map(((bike, trip)) => Warning {
    kind: "stray_false_start",
    place: @place(trip.source),
    time: trip.start,
    message: "the trips of bike {bike} don't put it at station {@station(trip.from)} then",
  })

  ignored = @counts.ignored_headings.map(heading => Warning {
    kind: "ignored_column",
    place: "{@counts.file}:1",
    time: none,
    message: "the column \"{heading}\" isn't read, and the file lacks a bikes or a docks column",
  })

  conflicts = @findings.histories
    .flat_map(history => history.conflicts)
    .sorted_by(conflict => conflict.count.line)
  unused = @findings.unused_counts.map(count => Warning {
    kind: "unused_count",
    place: "{@counts.file}:{count.line}",
    time: Window.at(count.at),
    message: if @findings.period.has(count.at) {
      "a bike was out on a false start just then"
    } else {
      "the trips don't cover that day"
    },
  })

  contests = @fleet.stations.in_order().flat_map(station => @contest_warnings(station))
  all = breaks
    + lulls
    + strays
    + ignored
    + conflicts.map(conflict => @conflict_warning(conflict))
    + contests
    + unused
  all.filter(warning => @chosen.may_have(warning.time))
}

pub fn Reporter.each_row<E>(self, report: Report, emit: fn([Text]) fails E) {
  match report {
    :moves => for (bike, move) in @findings.moves {
      if not @chosen.touches(move.window) { continue }
      emit([
        bike,
        @station(move.from),
        @station(move.to),
        @calendar.show(move.window.earliest),
        @calendar.show(move.window.latest),
        if move.is_doubtful { "yes" } else { "no" },
        @place(move.before.source),
        @place(move.after.source),
      ])
    }
    :overlaps => for (bike, overlap) in @findings.overlaps {
      if not @chosen.has_overlap(overlap) { continue }
      emit([bike] + @trip(overlap.first) + @trip(overlap.second))
    }
    :set_aside => @each_set_aside(emit)
    :stock => @each_stock(emit)
    :warnings => for warning in @warnings() { emit([warning.kind, warning.place, warning.message]) }
    :outages => @each_outage(emit)
    :days => @each_day(emit)
  }
}

pub fn Reporter.summary(self) -> Text {
  by_bike = @fleet.trips_by_bike.map((_, trips) => trips.count(trip => @chosen.has_trip(trip)))
  (trips, bikes) = (by_bike.sum(), by_bike.count(count => count > 0))
  moves = @findings.moves.count(((_, move)) => @chosen.touches(move.window))
  overlaps = @findings.overlaps.count(((_, overlap)) => @chosen.has_overlap(overlap))
  false_starts = @findings.false_starts.count(((_, trip)) => @chosen.has_trip(trip))
  duplicates = @findings.duplicates.count(((_, duplicate)) => @chosen.has_trip(duplicate.trip))
  bad_rows = @fleet.bad_rows.count(row => @chosen.has_bad_row(row))
  counts = [
    moves.with_noun("move", "moves"),
    overlaps.with_noun("overlap", "overlaps"),
    false_starts.with_noun("false start", "false starts"),
    duplicates.with_noun("duplicate", "duplicates"),
    bad_rows.with_noun("bad row", "bad rows"),
    @warnings().size.with_noun("warning", "warnings"),
  ]
  "{trips.with_noun("trip", "trips")} by {bikes.with_noun("bike", "bikes")}: {counts.join(", ")}"
}

fn Reporter.minutes(self, sure: State, possible: State) -> Text {
  totals = @asked_service()
  "{totals.minutes(sure).with_commas()} to {totals.minutes(possible).with_commas()}"
}

pub fn Reporter.service_summary(self) -> Text {
  empty = "minutes empty: {@minutes(:surely_empty, :possibly_empty)}"
  if @counts.capacities.is_empty() { return empty }
  "{empty}; minutes full: {@minutes(:surely_full, :possibly_full)}"
}
