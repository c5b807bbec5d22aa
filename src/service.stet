// Works out what --service reports for each station.
import parallel
import ./days { Passage }
import ./findings { Findings }
import ./outages { Outage, State }
import ./stock { Level }
import ./trips { Station }

// Each list has an item for each station.
pub data Service {
  outages: List<List<Outage>>,
  moves_in: List<List<Passage>>,
  moves_out: List<List<Passage>>,
}

// Returns the station's levels for each hour of the period. As in stock.csv, counts don't raise the
// lowest of a contested one.
fn levels_by_hour(found: Findings, station: Station) -> List<List<Level>> {
  var by_hour = found.histories[Int(station)].levels_by_hour(found.period.hours)
  for hour in found.contested_hours.get(station) else [] {
    for edit level in by_hour[hour] { level.stock.lowest = min(level.stock.lowest, level.certain) }
  }

  by_hour
}

fn outages_at(found: Findings, station: Station) -> List<Outage> {
  var levels = List<Level>()
  for at, in_hour in levels_by_hour(found, station) {
    if not found.period.is_in_lull(found.period.hours[at].start) { levels.extend(in_hour) }
  }

  outages.find(levels)
}

pub fn Service.new(found: Findings) -> Service {
  stations = found.histories.size
  var service = Service {
    outages: parallel.filled_by(stations, at => outages_at(found, Station(u32(at)))),
    moves_in: List.filled(stations, List<Passage>()),
    moves_out: List.filled(stations, List<Passage>()),
  }

  for (_, move) in found.moves {
    passage = Passage { window: move.window, is_doubtful: move.is_doubtful }
    service.moves_in[Int(move.to)].push(passage)
    service.moves_out[Int(move.from)].push(passage)
  }

  service
}

// Returns the minutes that all the stations spent in the state.
pub fn Service.minutes(self, state: State) -> Int {
  state.minutes(@outages.sum(at_station => state.micros(at_station)))
}
