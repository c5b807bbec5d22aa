import system { FakeDisk }

with Fs, Disk, FileInfo, FileControl = FakeDisk.new()

// Returns the line, bike and note of each row.
fn rows_of(text: [u8]) -> List<Text> {
  io.save("in.csv", text)
  columns = [
    Column { name: "bike", aliases: ["bike id", "bike", "vélo"] },
    Column { name: "note", aliases: ["note"], is_optional: true },
  ]
  var found = List<Text>()
  _ = each_row(
    "in.csv",
    "in.csv",
    columns,
    row => found.push("{row.line}:{row.cell(0)}:{row.cell(1)}"),
  )
  found
}

test "a column is found under any of its names, however they're spelled" {
  heading = each("bikeid", "Bike ID", "\"BIKE_ID\"", "Bike", "VÉLO")
  expect rows_of("x,{heading}\n1, 7 \n") == ["2:7:"]
}

test "the best name wins" { expect rows_of("bike,bike id\nred,7\n") == ["2:7:"] }

test "spreadsheets' habits are accepted" {
  expect rows_of("\u{feff}note;bike;x\r\n\"a;\nb\";7;\r\n\r\n;\r\n;8;") == ["2:7:a;\nb", "6:8:"]
}

test "cells may be separated in four ways" {
  separator = each(",", ";", "\t", "|")
  expect rows_of("bike{separator}note\n7{separator}a\n") == ["2:7:a"]
}

test "a file that can't be understood is refused, with the line" {
  expect rows_of("") fails BadInput { line: 1, message: "the file is empty", .. }
  expect rows_of("a,b\n") fails BadInput { line: 1, message: "no bike column among: a, b", .. }
  expect rows_of("bike,Bike\n") fails BadInput { message: "two columns are called bike", .. }
  expect rows_of("bike,note\n7,a\n8\n") fails BadInput {
    line: 3,
    message: "expected 2 cells, but found 1",
    ..,
  }

  expect rows_of("bike,note\n7,\"a\n8,b\n") fails BadInput { line: 2, .. }
  expect rows_of("bike,note\n7,a\"b\n8,b\n") fails BadInput { line: 2, .. }
}

table Note | text: Str {
  blank    | ""
  word     | "a"
  ditto    | `"`
  opening  | `"a`
  closing  | `a"`
  quoted   | `"a,b"`
}

test "whatever quotes its notes have, every row of a sheet is read or the sheet is refused" (
  notes: List<(Note, Note)>,
) {
  var text = "before,bike,after\n"
  for bike, pair in notes { text.add("{pair.0.text},{bike},{pair.1.text}\n") }
  found = rows_of(text) catch BadInput(_) {
    expect notes.any(((a, b)) => [a, b].any(note => note is :ditto | :opening | :closing))
    return
  }

  expect found == List.filled_by(notes.size, bike => "{bike + 2}:{bike}:")
}
