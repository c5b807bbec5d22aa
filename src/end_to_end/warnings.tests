// Which warnings are listed and in what order, with and without chosen days.
import random
import time { Date }
import server/scenarios
import ./tool {
  cells_of, day, rows_of, stock_of, succeed, summary, with_tool, write_lines, write_trips,
}

fn stretches_without_trips() -> List<Text> { cells_of(:warnings).map(row => row[..2].join(",")) }

// Takes the days that have trips, and returns the warnings that the chosen days should get.
fn plain_stretches(ridden: [Int], first: Date, last: Date) -> List<Text> {
  var expected = List<Text>()
  for at in 1..ridden.size {
    quiet = List.filled_by(ridden[at] - ridden[at - 1] - 1, days => day(ridden[at - 1] + 1 + days))
    chosen = quiet.filter(date => first <= date <= last)
    months = quiet
      .filter(date => date.day == 1 and quiet.has(date.year_month().last_day()))
      .map(date => date.year_month())
    if chosen.any(date => months.has(date.year_month())) {
      expected.push("months_without_trips,{months[0]} to {months[months.size - 1]}")
    } else if quiet.size >= 21 and not chosen.is_empty() {
      expected.push("days_without_trips,{quiet[0]} to {quiet[quiet.size - 1]}")
    }
  }

  expected
}

test "a missing month and a stray false start get warnings" with scenarios {
  with_tool(() => {
    write_trips("t", [
      "7,2024-05-31 08:00,2024-05-31 08:10,1,2",
      "7,2024-05-31 09:00,2024-05-31 09:00,3,3",
      "7,2024-07-01 08:00,2024-07-01 08:10,2,1",
    ])
    _ = succeed("t")
    expect rows_of(:warnings) == [
      "months_without_trips,2024-06 to 2024-06,\"if a file is missing, its rides look like moves\"",
      "stray_false_start,t:3,the trips of bike 7 don't put it at station 3 then",
    ]
    expect rows_of(:moves).is_empty() and stock_of("2", 12, 12) == "0-1"
  })
}

test "warnings are listed kind by kind, whenever they happened" with scenarios {
  with_tool(() => {
    write_trips("t", [
      "1,2024-05-01 08:00:00,2024-05-01 08:10:00,1,2",
      "1,2024-05-01 09:00:00,2024-05-01 09:00:20,3,3",
      "1,2024-05-01 12:00:00,2024-05-01 12:10:00,2,1",
      "2,2024-05-30 08:00:00,2024-05-30 08:10:00,4,5",
      "2,2024-07-02 08:00:00,2024-07-02 08:10:00,6,4",
    ])
    write_lines("c", [
      "station,time,bikes,note",
      "1,2024-04-30 12:00:00,0,rain",
      "3,2024-05-01 09:00:10,0,",
      "2,2024-05-01 10:00:00,5,",
    ])
    expect succeed("t --counts c")
      == summary(trips: 5, bikes: 2, moves: 1, false_starts: 1, warnings: 7)
    expect cells_of(:warnings).map(row => row[0]) == [
      "months_without_trips",
      "days_without_trips",
      "stray_false_start",
      "ignored_column",
      "unexplained_count",
      "unused_count",
      "unused_count",
    ]
  })
}

test "a warning stays if it's about a column, or any of the chosen days" with scenarios {
  with_tool(() => {
    write_trips("t", [
      "7,2024-05-01 08:00,2024-05-01 08:10,1,2",
      "8,2024-05-01 09:00,2024-05-01 09:00,4,4",
      "7,2024-05-04 08:00,2024-05-04 08:10,3,1",
      "8,2024-05-30 08:00,2024-05-30 08:10,5,6",
      "8,2024-07-02 08:00,2024-07-02 08:10,6,5",
    ])
    write_lines("c", [
      "station,time,bikes,note",
      "1,2024-04-30 23:59:59,0,x",
      "3,2024-05-01 22:00,1,",
      "2,2024-05-03 00:00,1,",
      "6,2024-05-04 00:00,9,",
    ])
    (date, expected) = each(
      ("04-30", "unused_count"),
      ("05-01", "stray_false_start contested_bikes contested_bikes"),
      ("05-02", "contested_bikes contested_bikes"),
      ("05-03", ""),
      ("05-04", "unexplained_count"),
      ("05-05", "days_without_trips"),
      ("05-29", "days_without_trips"),
      ("05-31", "days_without_trips"),
      ("06-01", "months_without_trips"),
      ("06-30", "months_without_trips"),
      ("07-01", "days_without_trips"),
    )
    _ = succeed("t --counts c")
    var all = rows_of(:warnings)
    if date is "05-31" | "07-01" {
      // The whole run lists only this stretch's month, and has another stretch's days.
      all = all.map(row => row.replace("2024-05-05 to 2024-05-29", "2024-05-31 to 2024-07-01"))
    }

    output = succeed("t --counts c --from 2024-{date} --to 2024-{date}")
    kinds = expected.words().list() + ["ignored_column"]
    expect rows_of(:warnings) == all.filter(row => kinds.any(kind => row.starts_with(kind)))
    expect rows_of(:warnings).size == kinds.size and output.contains(" {kinds.size} warning")
  })
}

test "chosen days without trips get a warning, even beside a whole month that isn't chosen"
    with scenarios {
  with_tool(() => {
    write_trips("t", [
      "1,2024-05-01 08:00:00,2024-05-01 08:10:00,1,2",
      "1,2024-07-28 08:00:00,2024-07-28 08:10:00,2,1",
    ])
    warned = summary(trips: 0, bikes: 0, warnings: 1)
    expect succeed("t --service --from 2024-07-08 --to 2024-07-14")
      == warned + "minutes empty: 0 to 0\n"
    expect stretches_without_trips() == ["days_without_trips,2024-05-02 to 2024-07-27"]

    expect succeed("t --from 2024-06-25 --to 2024-07-05") == warned
    expect stretches_without_trips() == ["months_without_trips,2024-06 to 2024-06"]
  })
}

test "each stretch of 21 days without trips gets one warning, just if it has a chosen day" (
  seed: u16,
) with scenarios {
  var rng = random.new(seed), ridden: List<Int> = [rng.below(31)]
  for at in 0..3 { ridden.push(ridden[at] + [21, 22, 45, 60, 90][rng.below(5)]) }
  rows = ridden.map(number => "1,{day(number)} 08:00,{day(number)} 08:10,1,1")
  zone = ["", " --zone Asia/Tokyo"][rng.below(2)]
  with_tool(() => {
    write_trips("t", rows)
    for near in ridden {
      first = near + (rng.below(3) - 1) * rng.below(1 + rng.below(40))
      last = first + rng.below(1 + rng.below(60))
      _ = succeed("t --from {day(first)} --to {day(last)}{zone}")
      expect stretches_without_trips().sorted()
        == plain_stretches(ridden, day(first), day(last)).sorted()
    }
  })
}
