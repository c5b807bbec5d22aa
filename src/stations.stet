// Gives each station one identity, whatever numbers it has had.
import ./chain { Chain }
import ./holes { Holes }
import ./ids
import ./moves
import ./renumbering { Change, Renumbering }
import ./trips { Station }

pub type Stations { renumbering: Renumbering, numbers: List<Text>, by_number: Map<Text, Station> }
  claim every at, number in @numbers {
    @by_number.get(number) is some(station) and Int(station) == at
  }
  claim every number, station in @by_number { @numbers.get(Int(station)) == number }
  // A station that's been identified stays the same.
  claim every method {
    identical(@renumbering, old @renumbering) and (old @numbers).is_prefix_of(@numbers)
  }

// True if `station` is the one that `number` meant at that moment.
pub spec fn Stations.identifies(self, number: Str, at: Moment, station: Station) -> Bool {
  @numbers.get(Int(station)) is some(last) and @renumbering.meaning(number, at) == last
}

pub fn Stations.new(take renumbering: Renumbering) -> Stations {
  claim identical(result.renumbering, old renumbering)

  Stations { renumbering, numbers: [], by_number: Map() }
}

// Returns the station that `number` meant at that moment, and adds it if it's new.
pub fn Stations.identify(edit self, number: Str, at: Moment) -> Station {
  claim @identifies(number, at, result)

  last_number = @renumbering.last_number(number, at)
  if @by_number.get(last_number) is some(known) { return known }
  station = Station(u32(@numbers.size))
  @numbers.push(last_number)
  @by_number[last_number] = station
  station
}

// Returns the last number that the station had.
pub fn Stations.number(self, station: Station) -> Str { @numbers[Int(station)] }

pub fn Stations.count(self) -> Size { @numbers.size }

pub fn Stations.in_order(self) -> List<Station> {
  List
    .filled_by(@count(), at => Station(u32(at)))
    .sorted_by(station => ids.sort_key(@number(station)))
}

// A station that only changed its number never creates a move, whichever number a bike's trips
// give first.
pub proof fn renumbering_creates_no_move(
  stations: Stations,
  rows: [Change],
  row: Change,
  old_at: Moment,
  new_at: Moment,
  by_old: Station,
  by_new: Station,
  chain: Chain,
  holes: Holes,
) {
  require stations.renumbering.is_table_of(rows), rows.has(row), row.from != row.to
  require renumbering.applies(rows, row, old_at, new_at)
  require row.from is some(from) and stations.identifies(from, old_at, by_old)
  require stations.identifies(row.to, new_at, by_new)

  claim by_old == by_new
  claim every move in moves.find(chain, holes) {
    not (move.before.to == by_old and move.after.from == by_new)
      and not (move.before.to == by_new and move.after.from == by_old)
  }

  if row.from is some(from) {
    renumbering.both_numbers_mean_one_station(stations.renumbering, rows, row, from, old_at, new_at)
  }
}
