// Reads the file of dock counts.
import ./dock_limits { Capacity }
import ./fitting { Count }
import ./ids
import ./sheets { Column, Flaw, Row }
import ./stations { Stations }
import ./times { Calendar }
import ./trips { Station, Trip }

type Field = station | time | bikes | docks

fn Field.column(self) -> Column {
  aliases: List<Text> = match self {
    :station => ["station id", "station number", "station"]
    :time => ["counted at", "timestamp", "datetime", "time", "last reported", "date"]
    :bikes => [
      "bikes",
      "bike count",
      "bikes available",
      "num bikes available",
      "count",
      "available bikes",
    ]
    :docks => ["total docks", "capacity", "dock count", "docks"]
  }

  Column { name: @name, aliases, is_optional: self is :bikes | :docks }
}

pub data DockCounts {
  file: Text = "",
  counts: Map<(Station, Moment), Count> = Map(),
  capacities: Map<(Station, Moment), Capacity> = Map(),
  ignored_headings: List<Text> = [],  // of columns that may be the missing bikes or docks
}

pub fn DockCounts.counted_stations(self) -> Set<Station> { Set.of(@counts.map((key, _) => key.0)) }

spec fn is_out(trip: Trip, key: (Station, Moment)) -> Bool {
  trip.from == key.0 and trip.start.earliest <= key.1 < trip.arrival().latest
}

fn comes_first(a: (Station, Moment), b: (Station, Moment)) -> Bool {
  Int(a.0) < Int(b.0) or (a.0 == b.0 and a.1 < b.1)
}

// Returns the keys of the counts that may have missed a bike that was out on a false start.
pub fn DockCounts.interrupted_by(self, false_starts: [(Text, Trip)]) -> Set<(Station, Moment)> {
  claim every key in @counts.keys() {
    result.has(key) == any each in false_starts { is_out(each.1, key) }
  }

  var keys = @counts.keys(), found = Set<(Station, Moment)>()
  keys.sort_with(comes_first)
  for (_, trip) in false_starts {
    station = trip.from else panic("a false start is at a station")
    first = keys.partition_point(key => comes_first(key, (station, trip.start.earliest)))
    end = keys.partition_point(key => comes_first(key, (station, trip.arrival().latest)))
    found.extend(keys[first..end])
  }

  found
}

fn parse_amount(row: Row, field: Field) -> u32? {
  cell = row.cell(Int(field))
  if cell.is_empty() { return none }
  if cell.trim_suffix(".0").to_u64() is some(number) and u32.of(number) is some(amount) {
    return amount
  }

  fail Flaw { message: "\"{cell}\" isn't a number of {field.name}" }
}

fn disagreement(line: Size) -> Flaw {
  Flaw { message: "line {line} has another count for that station and time" }
}

fn DockCounts.add_row(edit self, row: Row, calendar: Calendar, edit stations: Stations) {
  number = ids.parse(row.cell(Int(Field.station)))
    else fail Flaw { message: "the count has no station" }
  window = row.time(Int(Field.time), calendar)
  if window.earliest != window.latest {
    fail Flaw { message: "the clocks changed at that time, so it needs an offset from UTC" }
  }

  at = window.earliest
  key = (stations.identify(number, at), at)
  amounts = (parse_amount(row, :bikes), parse_amount(row, :docks))
  if amounts is (none, none) {
    fail Flaw { message: "the count has neither bikes nor docks" }
  }

  if amounts.0 is some(bikes) {
    first = @counts.get_or_insert(key, Count { at, bikes, line: row.line })
    if first.bikes != bikes { fail disagreement(first.line) }
  }

  if amounts.1 is some(docks) {
    first = @capacities.get_or_insert(key, Capacity { at, docks, line: row.line })
    if first.docks != docks { fail disagreement(first.line) }
  }
}

pub fn read(path: Path, name: Str, calendar: Calendar, edit stations: Stations) -> DockCounts {
  var found = DockCounts { file: name }
  columns = Field.all.map(field => field.column())
  found.ignored_headings =
    sheets.each_row(path, name, columns, row => found.add_row(row, calendar, edit stations))
  found
}
