// Rows and files that can't be read.
import server/scenarios { run_command, write_file }
import ../city { City }
import ./tool { refusal, rows_of, saved_reports, succeed, with_tool, write_lines, write_trips }

type InputFile = Int where 0 <= it < 3

test "a trip that ends before it starts stops the run, and nothing is written" with scenarios {
  with_tool(() => {
    write_trips("t", [
      "1,2024-05-01 08:00:00,2024-05-01 08:10:00,1,2",
      "1,2024-05-01 09:10:00,2024-05-01 09:00:00,2,3",
    ])
    expect run_command("t -o out")
      == refusal(1, "t:3: the trip ends before it starts (if the clocks went back, give --zone)")
    expect saved_reports().all(text => text is none)
  })
}

test "bad rows can be set aside" with scenarios {
  with_tool(() => {
    write_trips("t", [
      "7,2024-05-01 08:00,2024-05-01 08:10,1,2",
      ",2024-05-01 08:00,2024-05-01 08:10,1,2",
      "7,x\"y",
      "7",
      "7,2024-05-01 09:00,2024-05-01 09:10,3,1",
    ])
    expect succeed("t --skip-bad-rows").contains("3 bad rows")
    expect rows_of(:set_aside).map(row => Text(row.split(',').list()[2])) == ["t:3", "t:4", "t:5"]
    expect rows_of(:set_aside)[0] == "bad_row,,t:3,,,,,the trip has no bike"
    expect rows_of(:moves).size == 1
  })
}

test "a stray quote that swallows other rows can't be skipped" with scenarios {
  with_tool(() => {
    good = "7,2024-05-01 08:00,2024-05-01 08:10,1,2"
    write_trips("t", ["7,\"x", good, each("7,\"y", "7,y\"", good)])
    result = run_command("t --skip-bad-rows -o out")
    expect result.exit_code == 1 and result.stderr.starts_with("bikemoves: t:2: ")
  })
}

test "two stray quotes in one column don't hide the trips between them" with scenarios {
  with_tool(() => {
    text = [
      "bike,start,end,note,from,to",
      "7,2024-05-01 08:00,2024-05-01 08:10,\",1,2",
      "7,2024-05-01 09:00,2024-05-01 09:10,\",2,3",
    ].join("\n")
    write_file("t", text.replace(",", each(",", ";")))
    expect run_command("t -o out{each("", " --skip-bad-rows")}")
      == refusal(1, "t:2: a quote swallows the rows as far as line 3")
  })
}

test "two ditto marks don't hide a renumbering or a count" with scenarios {
  with_tool(() => {
    write_trips("t", [])
    write_lines("r", ["old,new,note", `2,102,"`, `3,103,"`])
    write_lines("c", ["station,time,bikes,by", `1,2024-05-31 10:00,1,"`, `3,2024-05-31 10:00,9,"`])
    (option, file) = each(("--renumbered", "r"), ("--counts", "c"))
    expect run_command("t {option} {file} -o out")
      == refusal(1, "{file}:2: a quote swallows the rows as far as line 3")
  })
}

test "a trip may have a note of several lines" with scenarios {
  with_tool(() => {
    write_lines("t", [
      "bike,start,end,note,from,to",
      "7,2024-05-01 08:00,2024-05-01 08:10,\"bell, lamp,\nchain, seat, brake\",1,2",
    ])
    expect succeed("t").starts_with("1 trip by 1 bike")
  })
}

test "a damaged file is read or refused, and never crashes the command" (
  file: InputFile,
  position: u16,
  new_byte: u8?,
) with scenarios {
  city = City.after([
    :ride(0, 1),
    :van(0, 2),
    :count(2),
    :swap_numbers(0, 2),
    :false_start(0, 1),
    :renumber(1),
  ])
  var inputs = ["bike,start,end,from,to\n{city.trips.join("\n")}", city.changes, city.counts].map(
    text => copy text.bytes
  )
  edit damaged = inputs[file]
  index = Int(position) % damaged.size
  if new_byte is some(byte) { damaged[index] = byte } else { damaged.truncate(index) }
  with_tool(() => {
    for at, name in ["t", "r", "c"] { write_file(name, inputs[at]) }
    expect run_command("t --renumbered r --counts c --false-start 2m -o out").exit_code is 0 | 1
  })
}
