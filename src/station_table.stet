// Reads the table of renumbered stations.
import ./ids
import ./renumbering { Change, Contradiction, Renumbering }
import ./sheets { BadInput, Column, Flaw, Row }
import ./times { Calendar }

type Field = old_number | new_number | date

fn Field.column(self) -> Column {
  aliases: List<Text> = match self {
    :old_number => ["old station id", "old id", "old number", "old station", "old", "from"]
    :new_number => ["new station id", "new id", "new number", "new station", "new", "to"]
    :date => [
      "effective date", "effective from", "effective", "changed at", "changed on", "date", "time",
    ]
  }

  Column { name: @name, aliases, is_optional: self == :date }
}

// A date alone means the start of that day.
fn parse_date(cell: Str, calendar: Calendar) -> Moment? {
  if cell.is_empty() { return none }
  window = calendar.read(if cell.has(':') { cell } else { "{cell} 00:00" }) catch reason {
    fail Flaw { message: "date \"{cell}\" {reason.message}" }
  }

  reached = calendar.reached(window)
  if cell.has(':') and reached.earliest < reached.latest {
    fail Flaw { message: "the clocks showed that time twice, so it needs an offset from UTC" }
  }

  reached.earliest
}

fn parse_change(row: Row, calendar: Calendar) -> Change {
  from = ids.parse(row.cell(Int(Field.old_number)))
  to = ids.parse(row.cell(Int(Field.new_number)))
    else fail Flaw { message: "the new number is missing" }
  at = parse_date(row.cell(Int(Field.date)), calendar)
  if from is none and at is none {
    fail Flaw { message: "a row with no old number needs a date" }
  }

  Change { from, to, at, line: row.line }
}

// Dates make no difference unless a number is both given up and given out.
fn may_reuse_a_number(changes: [Change]) -> Bool {
  real = changes.filter(change => change.from != change.to)
  given_up = Set.of(real.filter_map(change => change.from))
  real.any(change => given_up.has(change.to))
}

pub fn read(path: Path, name: Str, calendar: Calendar) -> Renumbering {
  var changes = List<Change>()
  columns = Field.all.map(field => field.column())
  unread = sheets.each_row(path, name, columns, row => changes.push(parse_change(row, calendar)))
  if not unread.is_empty() and may_reuse_a_number(changes) {
    headings = unread.map(heading => "\"{heading}\"").join(" or ")
    fail BadInput {
      file: name,
      line: 1,
      message: "a number is both old and new, and there may be dates under {headings}. Call the column of dates \"date\", or if there's none, add an empty date column to get the table accepted",
    }
  }

  Renumbering(changes) catch Contradiction(found) {
    fail BadInput { file: name, line: found.line, message: found.message }
  }
}
