// Reads monthly trip files, and gathers their trips by bike.
import ./ids
import ./sheets { Column, Flaw, Row }
import ./stations { Stations }
import ./times { Calendar }
import ./trips { Source, Station, Trip, Window }

pub type Field = bike | start_time | end_time | start_station | end_station

// The headings that operators have used, best first. A bare "start station" comes last, since it's
// the station's name in files that also have its number.
fn Field.aliases(self) -> List<Text> {
  match self {
    :bike => [
      "bike id",
      "bike number",
      "bike no",
      "bicycle id",
      "vehicle id",
      "01 rental details bike id",
      "bike",
    ]
    :start_time => [
      "start time",
      "started at",
      "trip start time",
      "01 rental details local start time",
      "start datetime",
      "start date",
      "start",
    ]
    :end_time => [
      "end time",
      "stop time",
      "ended at",
      "trip end time",
      "trip stop time",
      "01 rental details local end time",
      "end datetime",
      "end date",
      "stop date",
      "end",
    ]
    :start_station => [
      "start station id",
      "start station number",
      "start station code",
      "from station id",
      "strt statn",
      "start terminal",
      "03 rental start station id",
      "start station",
      "from station",
      "from",
    ]
    :end_station => [
      "end station id",
      "end station number",
      "end station code",
      "to station id",
      "end statn",
      "end terminal",
      "02 rental end station id",
      "end station",
      "to station",
      "to",
    ]
  }
}

// A heading that the user gave for a field. It's tried before the known ones.
pub data Heading { field: Field, text: Text }

pub fn columns(headings: [Heading]) -> List<Column> {
  Field.all.map(field => {
    own = headings.filter(heading => heading.field == field).map(heading => heading.text)
    Column { name: field.name, aliases: own + field.aliases() }
  })
}

// A time is none if it can't be read.
pub data BadRow { source: Source, flaw: Flaw, start: Window?, end: Window? }

pub data Fleet {
  files: List<Text> = [],
  stations: Stations,
  trips_by_bike: Map<Text, List<Trip>> = Map(),
  bad_rows: List<BadRow> = [],
  skipped_times: Map<Text, List<Window>> = Map(),  // the bad rows' starts and ends, by bike
}

// True if the station is the one that the number meant at both of those moments, or neither is
// given.
spec fn Fleet.names(self, number: Str?, at: Window, station: Station?) -> Bool {
  written = number else return station is none
  station is some(known)
    and @stations.identifies(written, at.earliest, known)
    and @stations.identifies(written, at.latest, known)
}

pub spec fn Fleet.trips_of(self, bike: Str) -> [Trip] { @trips_by_bike.get(bike) else [] }

fn Fleet.station(edit self, row: Row, field: Field, at: Window) -> Station? {
  claim if succeeds { @names(ids.parse(row.cell(Int(field))), at, result) }

  number = try ids.parse(row.cell(Int(field)))
  station = @stations.identify(number, at.earliest)
  if at.earliest < at.latest and @stations.identify(number, at.latest) != station {
    fail Flaw {
      message: "{number} meant another station when the clocks showed that time again, so it needs an offset from UTC",
    }
  }

  station
}

fn Fleet.add_row(edit self, row: Row, source: Source, calendar: Calendar) {
  // The row adds one trip to its bike. Each of its stations is looked up for the time when the bike
  // was there.
  claim if succeeds {
    ids.parse(row.cell(Int(Field.bike))) is some(id)
      and @trips_of(id).last() is some(trip)
      and @trips_of(id) == (old self).trips_of(id) + [trip]
      and trip.source == source
      and trip.start_precision == times.precision(row.cell(Int(Field.start_time)))
      and trip.end_precision == times.precision(row.cell(Int(Field.end_time)))
      and @names(
        ids.parse(row.cell(Int(Field.start_station))),
        calendar.reached(trip.start),
        trip.from,
      )
      and @names(ids.parse(row.cell(Int(Field.end_station))), calendar.reached(trip.end), trip.to)
  }

  claim if succeeds
      and ids.parse(row.cell(Int(Field.bike))) is some(id)
      and @trips_of(id).last() is some(trip) {
    times.in_order(
      row.time(Int(Field.start_time), calendar),
      row.time(Int(Field.end_time), calendar),
    ) == (trip.start, trip.end)
      and every other: Text {
        other == id or @trips_of(other) == (old self).trips_of(other)
      }
  }

  bike = ids.parse(row.cell(Int(Field.bike))) else fail Flaw { message: "the trip has no bike" }
  written_start = row.time(Int(Field.start_time), calendar)
  written_end = row.time(Int(Field.end_time), calendar)
  (start, end) = times.in_order(written_start, written_end) else {
    hint = if calendar.zone is none { " (if the clocks went back, give --zone)" } else { "" }
    fail Flaw { message: "the trip ends before it starts{hint}" }
  }

  from = @station(row, :start_station, calendar.reached(start))
  to = @station(row, :end_station, calendar.reached(end))
  @trips_by_bike.get_or_insert(bike, []).push(Trip {
    from,
    to,
    start,
    end,
    source,
    start_precision: times.precision(row.cell(Int(Field.start_time))),
    end_precision: times.precision(row.cell(Int(Field.end_time))),
  })
}

fn salvaged_time(row: Row, field: Field, calendar: Calendar) -> Window? {
  text = try row.salvaged_cell(Int(field))
  written = calendar.read(text) catch _ { return none }
  times.precision(text).moments(written)
}

fn Fleet.skip_row(edit self, row: Row, source: Source, flaw: Flaw, calendar: Calendar) {
  start = salvaged_time(row, :start_time, calendar)
  end = salvaged_time(row, :end_time, calendar)
  @bad_rows.push(BadRow { source, flaw, start, end })
  if row.salvaged_cell(Int(Field.bike)) is some(cell) and ids.parse(cell) is some(bike) {
    @skipped_times.get_or_insert(bike, []).append([start, end].filter_map(time => time))
  }
}

pub fn Fleet.read_file(
  edit self,
  path: Path,
  name: Str,
  columns: [Column],
  calendar: Calendar,
  skips_bad_rows: Bool = false,
) {
  file = @files.size
  @files.push(name)
  _ = sheets.each_row(path, name, columns, row => {
    source = Source { file, line: row.line }
    @add_row(row, source, calendar) catch flaw {
      // A row of several lines may be good rows that a stray quote has swallowed.
      if not skips_bad_rows or row.last_line > row.line { fail flaw }
      @skip_row(row, source, flaw, calendar)
    }
  })
}
