// Turns findings into the rows of the output files.
import parallel
import ./chosen { Chosen }
import ./contests { Contests }
import ./days
import ./dock_counts { DockCounts }
import ./findings { Findings }
import ./fitting { Conflict, Count }
import ./listed { Listed }
import ./outages { Outage, State }
import ./period { Lull }
import ./service { Service }
import ./times { Calendar }
import ./trip_files { Fleet }
import ./trips { Source, Station, Trip, Window }

part warnings

pub table Report | needs_service: Bool | header: Str {
  moves          | false               | "bike,from_station,to_station,earliest,latest,doubtful,trip_before,trip_after"
  overlaps       | false               | "bike,trip,start,end,from_station,to_station,other_trip,other_start,other_end,other_from_station,other_to_station"
  set_aside      | false               | "reason,bike,trip,start,end,from_station,to_station,detail"
  stock          | false               | "station,hour,lowest,highest"
  warnings       | false               | "kind,where,message"
  outages        | true                | "station,state,from,until,minutes"
  days           | true                | "station,day,empty_lowest,empty_highest,full_lowest,full_highest,in_lowest,in_highest,out_lowest,out_highest"
}

pub data Reporter {
  fleet: read Fleet,
  counts: read DockCounts,
  findings: read Findings,
  contests: read Contests,
  service: read Service?,
  calendar: read Calendar,
  chosen: Chosen,
  listed: Listed,
}

fn Reporter.station(self, station: Station?) -> Text {
  @fleet.stations.number(station else return "")
}

fn Reporter.place(self, source: Source) -> Text { "{@fleet.files[source.file]}:{source.line}" }

fn Reporter.trip(self, trip: Trip) -> List<Text> {
  [
    @place(trip.source),
    @calendar.show(trip.start.earliest),
    @calendar.show(trip.end.latest),
    @station(trip.from),
    @station(trip.to),
  ]
}

fn Reporter.each_set_aside<E>(self, emit: fn([Text]) fails E) {
  for row in @listed.bad_rows {
    emit(["bad_row", "", @place(row.source), "", "", "", "", row.flaw.message])
  }

  for (bike, trip) in @listed.false_starts { emit(["false_start", bike] + @trip(trip) + [""]) }

  for (bike, duplicate) in @listed.duplicates {
    emit(["duplicate", bike] + @trip(duplicate.trip) + ["repeats {@place(duplicate.original)}"])
  }
}

// A year has millions of these rows, so they're worked out a station at a time, as they're written.
fn Reporter.each_stock<E>(self, emit: fn([Text]) fails E) {
  hours = @findings.period.hours
  labels = hours.map(hour => @calendar.show(hour.start))
  for station in @fleet.stations.in_order() {
    for at, bounds in @contests.stock_at(@findings, station) {
      if not @chosen.covers(hours[at]) { continue }
      emit([@station(station), labels[at], "{bounds.lowest}", "{bounds.highest}"])
    }
  }
}

fn Reporter.asked_service(self) -> read Service {
  @service else panic("only --service asks for this")
}

fn Reporter.outage(self, station: Station, outage: Outage) -> [Text; 5] {
  [
    @station(station),
    outage.state.name,
    @calendar.show(outage.span.start),
    @calendar.show(outage.span.end),
    "{outage.state.minutes(outage.span.micros())}",
  ]
}

// Small stations can have more outages than trips, and showing their times is then most of the
// work.
fn Reporter.each_outage<E>(self, emit: fn([Text]) fails E) {
  for station in @fleet.stations.in_order() {
    found = @asked_service().outages[Int(station)]
    for row in parallel.map(found, outage => @outage(station, outage)) { emit(row) }
  }
}

fn Reporter.each_day<E>(self, emit: fn([Text]) fails E) {
  covered = @findings.period.days_outside_lulls().filter(day => @chosen.covers(day.span))
  labels = covered.map(day => "{day.date}")
  spans = covered.map(day => day.span)
  for station in @fleet.stations.in_order() {
    moves_in = days.count_moves(@asked_service().moves_in[Int(station)], spans)
    moves_out = days.count_moves(@asked_service().moves_out[Int(station)], spans)
    for at, parts in days.split_outages(@asked_service().outages[Int(station)], spans) {
      has_docks = @findings.histories[Int(station)].has_docks_by(spans[at].start)
      emit([
        @station(station),
        labels[at],
        minutes_cell(:surely_empty, parts),
        minutes_cell(:possibly_empty, parts),
        if has_docks { minutes_cell(:surely_full, parts) } else { "" },
        if has_docks { minutes_cell(:possibly_full, parts) } else { "" },
        "{moves_in[at].lowest}",
        "{moves_in[at].highest}",
        "{moves_out[at].lowest}",
        "{moves_out[at].highest}",
      ])
    }
  }
}

fn minutes_cell(state: State, outages: [Outage]) -> Text {
  "{state.minutes(state.micros(outages))}"
}

pub fn Reporter.each_row<E>(self, report: Report, emit: fn([Text]) fails E) {
  match report {
    :moves => for (bike, move) in @listed.moves {
      emit([
        bike,
        @station(move.from),
        @station(move.to),
        @calendar.show(move.window.earliest),
        @calendar.show(move.window.latest),
        if move.is_doubtful { "yes" } else { "no" },
        @place(move.before.source),
        @place(move.after.source),
      ])
    }
    :overlaps => for (bike, overlap) in @listed.overlaps {
      emit([bike] + @trip(overlap.first) + @trip(overlap.second))
    }
    :set_aside => @each_set_aside(emit)
    :stock => @each_stock(emit)
    :warnings => for warning in @warnings() {
      emit([warning.kind.name, warning.place, warning.message])
    }
    :outages => @each_outage(emit)
    :days => @each_day(emit)
  }
}

pub fn Reporter.summary(self) -> Text {
  by_bike = @fleet.trips_by_bike.map((_, trips) => trips.count(trip => @chosen.has_trip(trip)))
  (trips, bikes) = (by_bike.sum(), by_bike.count(count => count > 0))
  counts = [
    @listed.moves.size.with_noun("move", "moves"),
    @listed.overlaps.size.with_noun("overlap", "overlaps"),
    @listed.false_starts.size.with_noun("false start", "false starts"),
    @listed.duplicates.size.with_noun("duplicate", "duplicates"),
    @listed.bad_rows.size.with_noun("bad row", "bad rows"),
    @warnings().size.with_noun("warning", "warnings"),
  ]
  "{trips.with_noun("trip", "trips")} by {bikes.with_noun("bike", "bikes")}: {counts.join(", ")}"
}

fn Reporter.minutes(self, sure: State, possible: State) -> Text {
  totals = @asked_service()
  "{totals.minutes(sure).with_commas()} to {totals.minutes(possible).with_commas()}"
}

pub fn Reporter.service_summary(self) -> Text {
  empty = "minutes empty: {@minutes(:surely_empty, :possibly_empty)}"
  if @counts.capacities.is_empty() { return empty }
  "{empty}; minutes full: {@minutes(:surely_full, :possibly_full)}"
}
