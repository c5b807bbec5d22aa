// Reads the file of dock counts.
import ./ids
import ./sheets { Column, Flaw, Row }
import ./stations { Stations }
import ./stock { Count }
import ./times { Calendar }
import ./trips { Station }

type Field = station | time | bikes

fn Field.column(self) -> Column {
  aliases: List<Text> = match self {
    :station => ["station id", "station number", "station"]
    :time => ["counted at", "timestamp", "datetime", "time", "last reported", "date"]
    :bikes => ["bikes", "bike count", "bikes available", "num bikes available", "count"]
  }

  Column { name: @name, aliases }
}

pub data DockCounts { file: Text = "", counts: Map<(Station, Moment), Count> = Map() }

fn DockCounts.add_row(edit self, row: Row, calendar: Calendar, edit stations: Stations) {
  number = ids.parse(row.cell(Int(Field.station)))
    else fail Flaw { message: "the count has no station" }
  window = row.time(Int(Field.time), calendar)
  if window.earliest != window.latest {
    fail Flaw { message: "the clocks changed at that time, so it needs an offset from UTC" }
  }

  cell = row.cell(Int(Field.bikes))
  bikes = parse_amount(cell) else fail Flaw { message: "\"{cell}\" isn't a number of bikes" }
  at = window.earliest
  first =
    @counts.get_or_insert((stations.identify(number, at), at), Count { at, bikes, line: row.line })
  if first.bikes != bikes {
    fail Flaw { message: "line {first.line} has another count for that station and time" }
  }
}

fn parse_amount(cell: Str) -> u32? { u32.of(try cell.trim_suffix(".0").to_u64()) }

pub fn read(path: Path, name: Str, calendar: Calendar, edit stations: Stations) -> DockCounts {
  var found = DockCounts { file: name }
  columns = Field.all.map(field => field.column())
  sheets.each_row(path, name, columns, row => found.add_row(row, calendar, edit stations))
  found
}
