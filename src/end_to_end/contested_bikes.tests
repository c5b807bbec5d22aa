// Counts that need a bike which is needed, or surely is, somewhere else.
import random
import server/scenarios { write_file }
import ../city { clock }
import ../plain { Morning, Record, telling_minutes }
import ./tool {
  Outages, cells_of, outages_of, rows_of, service_line, stock_of, succeed, summary, with_docks,
  with_tool, write_lines, write_trips,
}

// Bike 7 is moved from 2 to 3, which have one dock each, and is counted at both.
fn write_counts_at_both_ends(at_new_station: Str, at_old_station: Str) {
  write_trips("t", [
    "7,2024-05-01 00:00:00,2024-05-01 00:10:00,1,2",
    "7,2024-05-01 06:30:00,2024-05-01 06:40:00,3,1",
  ])
  write_lines("c", [
    "station,time,bikes,docks",
    "2,2024-05-01 00:00,,1",
    "3,2024-05-01 00:00,,1",
    "3,2024-05-01 {at_new_station},1,",
    "2,2024-05-01 {at_old_station},1,",
  ])
}

const groups_of_sites: List<List<Int>> = [[1], [2], [3], [1, 2], [1, 3], [2, 3], [1, 2, 3]]

// Returns a few rides, with counts of bikes that are near the most that could be there.
fn greedy_counts(edit rng: random.Rng) -> (Morning, Text) {
  records = List.filled_by(7, _ => Record {
    bike: 1 + rng.below(3),
    from: 1 + rng.below(3),
    to: 1 + rng.below(3),
    start: rng.below(30),
    length: rng.below(3),
  })

  morning = Morning(records, has_seconds: each(true, false))
  var counts = "station,time,bikes\n"
  for site in 1..=3 {
    for tick in 0..30 {
      bikes = max(morning.possible_bikes([site], tick * 20) + [-1, 0, 0, 1][rng.below(4)], 0)
      if rng.below(5) == 0 { counts.add("{site},{clock(tick * 20)},{bikes}\n") }
    }
  }

  (morning, counts)
}

// Takes tens of seconds after 09:00.
fn soon_after_nine(tens: Int, has_seconds: Bool = true) -> Text {
  "2024-05-01 09:0{tens / 6}{if has_seconds { ":{tens % 6}0" } else { "" }}"
}

// Returns a bike's rides among its own three sites, most of them in the first minutes after 09:00.
fn hurried_rides(bike: Int, sites: [Int], edit rng: random.Rng) -> List<Text> {
  var rows: List<Text> = ["{bike},2024-05-01 08:00,2024-05-01 08:10,,{sites[0]}"]
  var now = 0, site = sites[0]
  for _ in 0..1 + rng.below(4) {
    start = now + rng.below(2)
    now = start + rng.below(3)
    from = if rng.below(5) == 0 { sites[rng.below(3)] } else { site }
    site = sites[rng.below(3)]
    cells = [start, now].map(tens => soon_after_nine(tens, has_seconds: rng.below(2) == 0))
    rows.push("{bike},{cells.join(",")},{from},{site}")
  }

  rows + ["{bike},2024-05-01 10:00,2024-05-01 10:10,{site},"]
}

// Writes hurried rides, and a count of one bike at each of a bike's first few sites. Returns the
// rides, and each bike's sites.
fn write_hurried_bikes(seed: u16, counted_sites: Size) -> (List<Text>, List<List<Int>>) {
  var rng = random.new(seed), rows = List<Text>(), counts = "station,time,bikes\n"
  sites_by_bike = List.filled_by(20, bike => List.filled_by(3, at => bike * 3 + at))
  for bike, sites in sites_by_bike {
    rows.append(hurried_rides(bike, sites, edit rng))
    for site in sites[..counted_sites] { counts.add("{site},{soon_after_nine(rng.below(8))},1\n") }
  }

  write_trips("t", rows)
  write_file("c", with_docks(counts, sites_by_bike.flat_map(sites => sites), 1))
  (rows, sites_by_bike)
}

test "counts at both ends of a move don't make its bike certain at both" with scenarios {
  with_tool(() => {
    write_trips("t", [
      "7,2024-05-01 00:00,2024-05-01 00:10,1,2",
      "7,2024-05-01 06:30,2024-05-01 06:40,3,1",
    ])
    write_lines("c", ["station,time,bikes", "3,2024-05-01 02:00,1", "2,2024-05-01 04:00,1"])
    _ = succeed("t --counts c")
    expect stock_of("2", 1, 5) == "1-1 0-1 0-1 0-1 0-1"
    expect stock_of("3", 1, 5) == "0-1 0-1 0-1 1-1 1-1"
    expect rows_of(:warnings) == [2, 3].map(
      station => "contested_bikes,station {station},its counts and another station's need the same bikes from 2024-05-01 02:00:00 until 2024-05-01 04:00:00"
    )
  })
}

test "one bike never fills two stations, even if their counts clash for only part of an hour"
    with scenarios {
  with_tool(() => {
    (at_new_station, at_old_station, until, from, warnings) = each(
      ("02:00", "04:00", "02:00", "04:00", 2),
      ("02:30", "04:30", "03:00", "04:00", 2),
      ("02:30", "03:30", "03:00", "03:00", 0),
      ("02:10", "02:40", "02:00", "03:00", 0),
      ("02:40", "02:10", "02:10", "02:40", 0),  // These counts could both be true.
    )
    write_counts_at_both_ends(at_new_station, at_old_station)
    _ = service_line("t --counts c")
    expect rows_of(:warnings).size == warnings
    expect cells_of(:outages)
        .filter(row => row[1] == "surely_full")
        .map(row => "{row[0]} {row[2][11..16]} {row[3][11..16]}")
      == ["2 00:10 {until}", "3 {from} 06:30"]
    expect outages_of("2").any(row => row.starts_with("possibly_empty {until}"))
    expect outages_of("3").any(row => row.starts_with("possibly_empty 00:00:00 {from}"))
  })
}

test "the printed minutes leave out the time for which a bike is contested" with scenarios {
  with_tool(() => {
    (at_new_station, at_old_station, warnings, minutes) = each(
      ("02:00", "04:00", 2, "minutes empty: 2,520 to 4,060; minutes full: 260 to 760\n"),
      ("02:30", "03:30", 0, "minutes empty: 2,520 to 3,940; minutes full: 380 to 760\n"),
    )
    write_counts_at_both_ends(at_new_station, at_old_station)
    expect succeed("t --service --counts c")
      == summary(trips: 2, bikes: 1, moves: 1, warnings: warnings) + minutes
  })
}

test "a clash for part of an hour leaves a station the bikes that stock.csv gives it"
    with scenarios {
  with_tool(() => {
    write_trips("t", [
      "7,2024-05-01 00:00:00,2024-05-01 00:10:00,1,2",
      "8,2024-05-01 00:00:00,2024-05-01 00:10:00,1,2",
      "7,2024-05-01 06:30:00,2024-05-01 06:40:00,3,1",
      "8,2024-05-01 06:30:00,2024-05-01 06:40:00,3,1",
    ])
    write_lines("c", [
      "station,time,bikes,docks",
      "2,2024-05-01 00:00,,2",
      "2,2024-05-01 02:40,2,",
      "2,2024-05-01 04:00,1,",
      "3,2024-05-01 02:10,1,",
    ])
    _ = service_line("t --counts c")
    expect stock_of("2", 2, 2) == "1-2" and outages_of("2").has("surely_full 00:10:00 02:00:00 110")
    expect outages_of("2").filter(row => row.starts_with("possibly_empty"))
      == ["possibly_empty 00:00:00 00:10:00 10", "possibly_empty 04:00:00 00:00:00 1200"]
  })
}

test "a count can't take a bike that a later ride's seconds make certain elsewhere" with scenarios {
  with_tool(() => {
    write_trips("t", [
      "1,2024-05-01 08:00:00,2024-05-01 08:10:00,2,1",
      "1,2024-05-01 09:00,2024-05-01 09:00,1,2",
      "1,2024-05-01 09:00:20,2024-05-01 09:00:40,2,3",
      "1,2024-05-01 10:00,2024-05-01 10:10,3,2",
    ])
    (counted, at_first_station) = each(
      ("09:00:50", "08:10:00 09:00:00"),
      ("09:00:10", "08:10:00 09:00:10"),  // This count could be true.
    )
    write_lines("c", [
      "station,time,bikes,docks",
      "1,2024-05-01 00:00,,1",
      "3,2024-05-01 00:00,,1",
      "1,2024-05-01 {counted},1,",
    ])
    _ = service_line("t --counts c")
    expect cells_of(:outages)
        .filter(row => row[1] == "surely_full")
        .map(row => "{row[0]} {row[2][11..]} {row[3][11..]}")
      == ["1 {at_first_station}", "3 09:00:40 10:00:00"]
  })
}

test "a count can't take a bike that's surely on a ride, unless that overlaps another"
    with scenarios {
  with_tool(() => {
    (counted, other_ride, full_until, minutes_full) = each(
      ("09:00:50", "", "09:00:00", "49 to 51"),
      ("09:00:05", "", "09:00:05", "49 to 51"),  // This count could be true.
      ("09:00:50", "1,2024-05-01 09:20:00,2024-05-01 09:30:00,2,3", "09:00:50", "50 to 51"),
    )
    write_trips("t", [
      "1,2024-05-01 08:00:00,2024-05-01 08:10:30,3,1",
      "1,2024-05-01 09:00,2024-05-01 09:00,1,2",
      "1,2024-05-01 09:00:10,2024-05-01 09:30:00,2,3",
      other_ride,
    ])
    write_lines("c", [
      "station,time,bikes,docks",
      "1,2024-05-01 00:00,,1",
      "1,2024-05-01 {counted},1,",
    ])
    minutes = service_line("t --counts c")
    expect minutes.ends_with("; minutes full: {minutes_full}")
    if full_until == "09:00:00" { expect minutes.starts_with("minutes empty: 2,919 to 4,271;") }
    expect cells_of(:outages).filter(row => row[1] == "surely_full").map(row => row[3][11..])
      == [full_until]
    expect rows_of(:warnings).is_empty()
  })
}

test "whatever is counted, no stations' lowest stocks need more bikes than could be there" (
  seed: u16,
) with scenarios {
  var rng = random.new(seed)
  (morning, counts) = greedy_counts(edit rng)
  with_tool(() => {
    write_trips("t", morning.rows())
    write_file("c", counts)
    _ = succeed("t --counts c")
    stock = cells_of(:stock)
    for minute in telling_minutes(0, 12) {
      hour = clock(minute / 60 * 60)
      in_hour = stock.filter(row => row[1] == hour)
      for sites in groups_of_sites {
        lowest = in_hour
          .filter(row => sites.any(site => row[0] == "{site}"))
          .filter_map(row => row[2].to_int())
        expect lowest.sum() <= morning.possible_bikes(sites, minute)
      }
    }
  })
}

test "whatever is counted, outages agree with stock.csv, and need no more bikes than there are" (
  seed: u16,
  has_two_docks: Bool,
) with scenarios {
  var rng = random.new(seed)
  (morning, counts) = greedy_counts(edit rng)
  docks = if has_two_docks { 2 } else { 1 }
  with_tool(() => {
    write_trips("t", morning.rows())
    write_file("c", with_docks(counts, [1, 2, 3], docks))
    _ = service_line("t --counts c")
    (found, stock) = (Outages.read(), cells_of(:stock))
    for at, row in stock {
      (start, end) = (row[1], clock((at % 24 + 1) * 60))
      here = found.rows.filter(each => each[0] == row[0])
      expect (row[2] == "0")
        == here.any(each => each[1] == "possibly_empty" and each[2] < end and start < each[3])
      expect (row[3] == "0")
        == here.any(each => each[1] == "surely_empty" and each[2] <= start and end <= each[3])
    }

    for minute in telling_minutes(0, 12) {
      at = clock(minute)
      shown = [1, 2, 3].map(site => {
        lowest = stock[(site - 1) * 24 + minute / 60][2].to_int() else panic("a number")
        if_not_empty = Int(not found.has("{site}", "possibly_empty", at))
        max(lowest, if found.has("{site}", "surely_full", at) { docks } else { if_not_empty })
      })

      for sites in groups_of_sites {
        expect sites.sum(site => shown[site - 1]) <= morning.possible_bikes(sites, minute)
      }
    }
  })
}

test "no count makes one bike fill two stations, whichever times have seconds" (seed: u16)
    with scenarios {
  with_tool(() => {
    (_, sites_by_bike) = write_hurried_bikes(seed, counted_sites: 3)
    _ = service_line("t --counts c --skip-bad-rows --false-start {each(0, 60)}s")
    found = Outages.read()
    for tens in 0..18 {
      at = soon_after_nine(tens)
      for sites in sites_by_bike {
        expect sites.count(site => found.has("{site}", "surely_full", at)) <= 1
        expect sites.count(site => not found.has("{site}", "possibly_empty", at)) <= 1
      }
    }
  })
}

test "no count makes a bike certain anywhere during a ride that overlaps no other" (seed: u16)
    with scenarios {
  with_tool(() => {
    // With more counts, most would be given up for clashing with each other.
    (rows, sites_by_bike) = write_hurried_bikes(seed, counted_sites: 1 + Int(seed) % 2)
    _ = service_line("t --counts c --skip-bad-rows --false-start {each(0, 60)}s")
    found = Outages.read()
    listed = (cells_of(:overlaps) + cells_of(:set_aside)).flat_map(
      row => row.map(cell => Text(cell.trim_chars("\"")))
    )
    for line, row in rows {
      if listed.has("t:{line + 2}") { continue }
      [bike, start, end, ..] = row.split(',').list() else panic("it has five cells")
      for tens in 0..18 {
        // A ride without seconds has only surely started once its minute is over.
        at = soon_after_nine(tens)
        has_started = if start.size == at.size { start <= at } else { start < at[..start.size] }
        if not has_started or end <= at { continue }
        for site in sites_by_bike[bike.to_int() else panic("a number")] {
          expect found.has("{site}", "possibly_empty", at)
            and not found.has("{site}", "surely_full", at)
        }
      }
    }
  })
}
