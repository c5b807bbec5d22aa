// The numbers of bikes and stations, which exports spell in different ways.

const words_for_none: [Str; 7] = ["", "null", "\\N", "na", "n/a", "nan", "none"]

fn is_whole_number(text: Str) -> Bool { text.size > 0 and text.bytes.all(b => b.is_digit()) }

// Returns the id in a cell, or none if the cell says that there isn't one. 72, 072 and 72.0 are all
// 72. Any other id is kept as it's written, since 5329.1 and 5329.10 may be two stations.
pub fn parse(cell: Str) -> Str? {
  if words_for_none.any(word => cell.equals_no_case_ascii(word)) { return none }
  var digits = cell.trim_suffix(".0")
  if not is_whole_number(digits) { return cell }
  while digits.size > 1 and digits[0] == '0' { digits = digits[1..] }
  digits
}

// Whole numbers come first, by value, and then other ids, by their bytes.
pub fn sort_key(id: Str) -> (Bool, Size, Text) {
  if is_whole_number(id) { (false, id.size, id) } else { (true, 0, id) }
}

expect parse(each("72", "072", "72.0")) == "72"
expect parse("000") == "0" and parse("5329.10") == "5329.10" and parse("W01.0") == "W01.0"
expect parse(each("", "NULL", "\\N", "NA", "N/A", "NaN", "none")) is none
expect ["A1", "10", "9"].sorted_by(id => sort_key(id)) == ["9", "10", "A1"]
