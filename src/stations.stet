// Gives each station one identity, whatever numbers it has had.
import ./ids
import ./renumbering { Renumbering }
import ./trips { Station }

pub type Stations { renumbering: Renumbering, numbers: List<Text>, by_number: Map<Text, Station> }

pub fn Stations.new(take renumbering: Renumbering) -> Stations {
  Stations { renumbering, numbers: [], by_number: Map() }
}

// Returns the station that `number` meant at that moment, and adds it if it's new.
pub fn Stations.identify(edit self, number: Str, at: Moment) -> Station {
  last_number = @renumbering.last_number(number, at)
  if @by_number.get(last_number) is some(known) { return known }
  station = Station(u32(@numbers.size))
  @numbers.push(last_number)
  @by_number[last_number] = station
  station
}

// Returns the last number that the station had.
pub fn Stations.number(self, station: Station) -> Str { @numbers[Int(station)] }

pub fn Stations.count(self) -> Size { @numbers.size }

pub fn Stations.in_order(self) -> List<Station> {
  List
    .filled_by(@count(), at => Station(u32(at)))
    .sorted_by(station => ids.sort_key(@number(station)))
}
