// Reads a CSV file a row at a time, and finds its columns under any of their names.
import csv
import io
import unicode
import ./times { Calendar }
import ./trips { Window }

// `aliases` are the headings that the column may have, best first.
pub data Column { name: Text, aliases: List<Text>, is_optional: Bool = false }

// What's wrong with a row.
pub data Flaw { message: Text }

// A flaw that stopped the reading of a file.
pub data BadInput { file: Text, line: Size, message: Text }

fn is_number_sign(c: Char) -> Bool { c is '#' | '№' }

// Drops case, spaces and punctuation, unless that would leave nothing.
fn heading_key(heading: Str, for_number_sign: Str) -> Text {
  var key = ""
  for c in unicode.lower(heading).chars {
    if is_number_sign(c) {
      key.add(for_number_sign)
    } else if c.is_digit() or unicode.is_letter(c) {
      key.push_char(c)
    }
  }

  if key.is_empty() { heading.trim() } else { key }
}

// "Bike #" is called both "bike number" and "bike".
fn is_called(heading: Str, alias: Str) -> Bool {
  key = heading_key(alias, "number")
  heading_key(heading, "number") == key or heading_key(heading, "") == key
}

// Returns the column's position.
fn Column.find(self, headings: [Text]) -> Size? {
  for alias in @aliases {
    if headings.count(heading => is_called(heading, alias)) > 1 {
      fail Flaw { message: "two columns are called {alias}" }
    }

    if headings.find_where(heading => is_called(heading, alias)) is some(position) {
      return position
    }
  }

  if not @is_optional {
    fail Flaw { message: "no {@name} column among: {headings.join(", ")}" }
  }

  none
}

type Layout {
  columns: List<Column>,
  positions: List<Size?>,
  headings: List<Text>,
  separator: csv.Separator,
}

// Returns true if the cell has several lines and room for a whole row. Two stray quotes in one
// column make such a cell of the rows between them, and that's valid CSV.
fn Layout.hides_rows(self, cell: Str) -> Bool {
  cell.has('\n') and cell.bytes.count(byte => byte == @separator) >= @headings.size - 1
}

// Returns the positions of the unread cells that have anything in them, if a column is missing.
fn Layout.stand_ins(self, cells: [Text]) -> List<Size> {
  var found = List<Size>()
  if not @positions.has(none) { return found }
  for position, cell in cells {
    if not @positions.has(position) and not cell.is_blank() { found.push(position) }
  }

  found
}

pub type Row {
  pub readonly line: Size,
  pub readonly last_line: Size,
  text: [u8],  // that of the last line
  cells: [Text],
  layout: read Layout,
  damage: Text?,
}

// Returns the cell for the column at this position in the list that `each_row` was given. It's
// empty if the file lacks that column. This fails if the row is damaged.
pub fn Row.cell(self, column: Size) -> Str {
  if @damage is some(message) { fail Flaw { message } }
  if @cells.size != @layout.headings.size {
    fail Flaw { message: "expected {@layout.headings.size} cells, but found {@cells.size}" }
  }

  position = @layout.positions[column] else return ""
  @cells[position].trim()
}

// Returns what's in the column's place in a row of one line, even if the row is damaged.
pub fn Row.salvaged_cell(self, column: Size) -> Text? {
  leniency = csv.Leniency { quotes: :allow_stray, allow_lone_cr: true }
  repaired = csv.repair(@text.utf8_lossy(), @layout.separator, leniency)
  rows = csv.rows(repaired, @layout.separator) catch _ { return none }
  rows.first()?.get(try @layout.positions[column])?.trim()
}

pub fn Row.time(self, column: Size, calendar: Calendar) -> Window {
  text = @cell(column)
  calendar.read(text) catch reason {
    fail Flaw { message: "{@layout.columns[column].name} \"{text}\" {reason.message}" }
  }
}

// Calls `handle` with each row after the header, apart from empty ones. A row that isn't valid CSV
// is passed too, so that the caller can choose to carry on.
//
// If the file lacks an optional column, this returns the headings that it may be under instead:
// those of the unread columns that have anything in them.
pub fn each_row(
  path: Path,
  name: Str,
  columns: [Column],
  handle: fn(Row) fails Flaw,
) -> List<Text> {
  var input = io.reader(path)
  header = input.read_line()
    else fail BadInput { file: name, line: 1, message: "the file is empty" }
  separator = csv.guess_separator(header.utf8_lossy())
  var rows = csv.line_reader(separator)
  {
    if rows.add_line(header) is not :row { fail Flaw { message: "the first line isn't a header" } }
    positions = columns.map(column => column.find(rows.row))
    layout = Layout { columns, positions, headings: rows.row, separator }
    var last_line = 1, stand_ins = Set<Size>()
    input.each_line(line => {
      last_line += 1
      damage: Text? = match rows.add_line(line) {
        :need_input => return
        :row if rows.row.all(cell => cell.is_blank()) => return
        :row if last_line > rows.line and rows.row.any(cell => layout.hides_rows(cell)) =>
          "a quote swallows the rows as far as line {last_line}"
        :row => none
        :invalid(kind) => "{kind.message()}"
      }

      handle(Row { line: rows.line, last_line, text: line, cells: rows.row, layout, damage })
      for position in layout.stand_ins(rows.row) { stand_ins.add(position) }
    })

    if rows.end() is :invalid(kind) { fail Flaw { message: "{kind.message()}" } }
    stand_ins.keys().sorted().filter_map(position => layout.headings.get(position))
  } catch Flaw(flaw) {
    fail BadInput { file: name, line: max(rows.line, 1), message: flaw.message }
  }
}
