// Columns of the renumbering table and the dock counts whose headings aren't known.
import server/scenarios { CommandResult, run_command, write_file }
import ../city { City, Day }
import ./tool {
  refusal, rows_of, saved_reports, stock_of, succeed, summary, with_tool, write_lines, write_trips,
}

fn unread_refusal(headings: Str) -> CommandResult {
  advice = `Call the column of dates "date", or if there's none, add an empty date column to get the table accepted`
  refusal(1, "r:1: a number is both old and new, and there may be dates under {headings}. {advice}")
}

// What a column that the program doesn't know has in one of its two rows.
table Filling | first: Str   | second: Str {
  nothing     | ""           | ""
  spaces      | " "          | ""
  a_date      | "2024-06-01" | ""
  odd_date    | ""           | "01.06.2024"
  numbers     | "5"          | "0"
  a_word      | "NULL"       | ""
}

type Fillings = List<Filling> where it.size <= 4

// Writes the three lines with the extra columns in front, and returns the headings of those that
// have anything in them.
fn write_with_extras(path: Str, lines: [Str; 3], extras: [Filling]) -> List<Text> {
  headings = List.filled_by(extras.size, at => "extra {at}")
  cells = [headings, extras.map(each => Text(each.first)), extras.map(each => Text(each.second))]
  write_file(path, List.filled_by(3, at => (cells[at] + [Text(lines[at])]).join(",")).join("\n"))
  List
    .filled_by(extras.size, at => at)
    .filter(at => extras[at] is not :nothing | :spaces)
    .map(at => "\"{headings[at]}\"")
}

test "dates under an unknown heading aren't ignored if they could matter" with scenarios {
  with_tool(() => {
    write_trips("t", [])
    write_lines("r", ["old,new,Valid from", "8,9,2024-06-01", "7,8,2024-06-01"])
    expect run_command("t --renumbered r -o out") == unread_refusal(`"Valid from"`)

    write_lines("r", ["old,new,name", "8,9,Pier 4", "7,8,Pier 4"])
    expect run_command("t --renumbered r -o out") == unread_refusal(`"name"`)

    write_file(
      "r",
      each(
        "old,new,Valid from\n8,9,2024-06-01",
        "old,new,name,date\n8,9,Pier 4,\n7,8,Pier 4,",
        "old,new,date,built\n8,9,,2020-01-01\n7,8,,2020-01-01",
      ),
    )
    _ = succeed("t --renumbered r")
  })
}

test "dates under an unknown heading aren't ignored even if they can't be read" with scenarios {
  with_tool(() => {
    write_trips("t", [
      "1,2024-05-01 08:00:00,2024-05-01 08:10:00,9,1",
      "1,2024-05-01 12:00:00,2024-05-01 12:10:00,2,9",
    ])
    write_lines("r", ["old,new,Valid from", "1,2,01.06.2024", "2,3,01.06.2024"])
    expect run_command("t --renumbered r -o out") == unread_refusal(`"Valid from"`)
  })
}

test "a table is refused just if anything unread could be dates that matter" (extras: Fillings)
    with scenarios {
  with_tool(() => {
    write_trips("t", [])
    (lines, could_matter) = each(
      (["old,new", "1,2", "2,3"], true),
      (["old,new", "1,2", "3,4"], false),
      (["old,new", "1,2", "3,3"], false),
      (["old,new,date", "1,2,", "2,3,"], false),
    )
    filled = write_with_extras("r", lines, extras)
    if could_matter and not filled.is_empty() {
      expect run_command("t --renumbered r -o out") == unread_refusal(filled.join(" or "))
    } else {
      _ = succeed("t --renumbered r")
    }
  })
}

test "the heading of a city's dates may get its table refused, but never changes a report" (
  steps: Day,
) with scenarios {
  city = City.after(steps)
  with_tool(() => {
    write_trips("t", city.trips)

    // After the last trip, every station takes the next one's number.
    last = city.numbers + [9999]
    shift = List.filled_by(3, site => "{last[site]},{last[site + 1]},2024-06-01\n").join("")
    write_file("r", city.changes + shift)
    _ = succeed("t --renumbered r")
    expected = saved_reports()

    (heading, exit_code) = each(("Effective", 0), ("since", 1), ("", 1))
    write_file("r", city.changes.replace("date", heading) + shift)
    result = run_command("t --renumbered r -o out")
    expect saved_reports() == expected
    expect result.exit_code == exit_code
  })
}

test "available bikes are bikes" with scenarios {
  with_tool(() => {
    write_trips("t", ["1,2024-05-01 08:00:00,2024-05-01 08:10:00,1,2"])
    write_lines("c", ["station,time,Available Bikes,docks", "2,2024-05-01 12:00:00,1,10"])
    _ = succeed("t --counts c")
    expect rows_of(:warnings).is_empty() and stock_of("2", 10, 10) == "1-1"
  })
}

test "a column that may have the missing bikes or docks gets a warning" with scenarios {
  with_tool(() => {
    write_trips("t", ["1,2024-05-01 08:00:00,2024-05-01 08:10:00,1,2"])
    write_lines("c", ["station,time,velos,docks,note", "2,2024-05-01 09:00:00,5,10,"])
    expect succeed("t --counts c") == summary(trips: 1, bikes: 1, warnings: 1)
    expect rows_of(:warnings) == [
      `ignored_column,c:1,"the column ""velos"" isn't read, and the file lacks a bikes or a docks column"`,
    ]
  })
}

test "each unread column that could be a count's bikes or docks gets one warning" (extras: Fillings)
    with scenarios {
  with_tool(() => {
    write_trips("t", ["7,2024-05-01 08:00,2024-05-01 08:10,1,2"])
    (known, cells) = each(("bikes", "0"), ("docks", "9"), ("bikes,docks", "0,"))
    (first, second) = ("3,2024-05-01 09:00,{cells}", "4,2024-05-01 09:00,{cells}")
    filled = write_with_extras("c", ["station,time,{known}", first, second], extras)
    _ = succeed("t --counts c")
    expect rows_of(:warnings)
      == if known == "bikes,docks" {
        []
      } else {
        filled.map(
          heading => "ignored_column,c:1,\"the column \"{heading}\" isn't read, and the file lacks a bikes or a docks column\""
        )
      }
  })
}
