// Gives each station one identity.
import ./trips { Station }

pub type Stations { numbers: List<Text>, by_number: Map<Text, Station> }

pub fn Stations.new() -> Stations { Stations { numbers: [], by_number: Map() } }

// Returns the station that has this number, and adds it if it's new.
pub fn Stations.identify(edit self, number: Str) -> Station {
  if @by_number.get(number) is some(known) { return known }
  station = Station(u32(@numbers.size))
  @numbers.push(number)
  @by_number[number] = station
  station
}

pub fn Stations.number(self, station: Station) -> Str { @numbers[Int(station)] }
