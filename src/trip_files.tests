import io
import system { FakeDisk }
import ./renumbering { Renumbering }
import ./sheets { BadInput }

with Fs, Disk, FileInfo, FileControl = FakeDisk.new()

fn trips_in(text: Str, headings: [Heading] = []) -> List<Text> {
  io.save("in.csv", text)
  var fleet = Fleet { stations: Stations(Renumbering.empty()) }, found = List<Text>()
  fleet.read_file("in.csv", "in.csv", columns(headings), Calendar {})
  for bike, trips in fleet.trips_by_bike {
    for trip in trips {
      from = trip.from.map(station => fleet.stations.number(station)) else "?"
      to = trip.to.map(station => fleet.stations.number(station)) else "?"
      found.push("{bike}: {from} to {to} in {(trip.end.latest - trip.start.earliest).seconds()}")
    }
  }

  found
}

test "operators' layouts all give the same trip" {
  text = each(
    "starttime,stoptime,start station id,end station id,bikeid\n2024-05-01 08:00:00,2024-05-01 08:10:00,1.0,2.0,7",
    "Start Time,Stop Time,Start Station ID,End Station ID,Bike ID\n5/1/2024 8:00,5/1/2024 8:10,1,2,7",
    "start_time,end_time,bikeid,from_station_id,to_station_id\n2024-05-01 08:00,2024-05-01 08:10,7,1,2",
    "Start date,Start station,Start station number,End date,End station,End station number,Bike number\n2024-05-01 08:00,Park,001,2024-05-01 08:10,Harbor,002,7",
  )
  expect trips_in(text) == ["7: 1 to 2 in 600"]
}

test "the user can name a column" {
  text = "Fiets,bike,start,end,from,to\n7,red,2024-05-01 08:00,2024-05-01 08:10,1,NULL"
  expect trips_in(text, [Heading { field: :bike, text: "fiets" }]) == ["7: 1 to ? in 600"]
}

test "a heading of signs alone doesn't match a column with no name" {
  sign = each("#", "№", "?")
  text = ",bike,start,end,from,to\n0,7,2024-05-01 08:00,2024-05-01 08:10,1,2"
  expect trips_in(text, [Heading { field: :bike, text: sign }]) == ["7: 1 to 2 in 600"]
}

test "a number sign tells a station's number from its name" {
  text = "Bike #,start,end,Start Station,Start Station #,to\n7,2024-05-01 08:00,2024-05-01 08:10,Park,1,2"
  expect trips_in(text, [Heading { field: :start_station, text: "Start Station #" }])
    == ["7: 1 to 2 in 600"]
  expect trips_in(text) == ["7: 1 to 2 in 600"]
}

test "a row that isn't a trip is refused" {
  (row, message) = each(
    (",2024-05-01 08:00,2024-05-01 08:10,1,2", "the trip has no bike"),
    ("7,2024-05-01 08:00,,1,2", "end_time \"\" isn't a date and time"),
    (
      "7,2024-05-01 08:00,2024-05-01 07:10,1,2",
      "the trip ends before it starts (if the clocks went back, give --zone)",
    ),
  )
  expect trips_in("bike,start,end,from,to\n{row}") fails BadInput {
    file: "in.csv",
    line: 2,
    message,
  }
}

test "a heading with a sign names its own column, whatever is beside it" {
  headings: List<Text> = ["#", "?", "🚲", "Velo #", "№ Velo", "Velo 2"]
  wanted = headings[each(0..headings.size)]
  for other in headings + ["", "Velo"] {
    if other == wanted { continue }
    text = "{other},{wanted},start,end,from,to\nred,7,2024-05-01 08:00,2024-05-01 08:10,1,2"
    expect trips_in(text, [Heading { field: :bike, text: wanted }]) == ["7: 1 to 2 in 600"]
  }
}
