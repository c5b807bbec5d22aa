// Works out what --service reports for each station.
import parallel
import ./contests { Demand }
import ./days { Passage }
import ./findings { Findings }
import ./outages { Outage, State }
import ./period { Span }
import ./stock { Level }
import ./trips { Station }

// Each list has an item for each station.
pub data Service {
  outages: List<List<Outage>>,
  moves_in: List<List<Passage>>,
  moves_out: List<List<Passage>>,
}

// Keeps counts from raising any of the lowest stocks above `limit`.
fn limit_counts(edit levels: List<Level>, limit: Int) {
  for edit level in levels {
    level.stock.lowest = min(level.stock.lowest, max(level.certain, limit))
  }
}

// Returns the station's levels for each hour of the period. As in stock.csv, counts don't raise the
// lowest of a contested one.
fn levels_by_hour(found: Findings, station: Station) -> List<List<Level>> {
  var by_hour = found.histories[Int(station)].levels_by_hour(found.period.hours)
  for hour in found.contested_hours.get(station) else [] { limit_counts(edit by_hour[hour], 0) }
  by_hour
}

// Takes an hour's levels, and returns its lowest in stock.csv.
fn lowest_of(levels: [Level]) -> Int {
  levels.map(level => level.stock.lowest).min() else panic("an hour has a level")
}

// Returns what the station is said to hold only because of counts, with the position of the hour.
// The demands that stock.csv makes are firm, and the outages may add to them for part of an hour.
fn demands_of(found: Findings, station: Station) -> List<(Size, Demand)> {
  var demands = List<(Size, Demand)>()
  if not found.histories[Int(station)].has_counts() { return demands }
  for at, levels in levels_by_hour(found, station) {
    lowest = lowest_of(levels)
    firm = if levels.any(level => level.certain < lowest) { lowest } else { 0 }
    if firm > 0 {
      demands.push(
        (at, Demand { station, span: found.period.hours[at], bikes: firm, is_firm: true })
      )
    }

    for alike in levels.chunks_by(level => extra_bikes(level, firm)) {
      span = Span { start: alike[0].span.start, end: alike[alike.size - 1].span.end }
      bikes = extra_bikes(alike[0], firm)
      if bikes > 0 { demands.push((at, Demand { station, span, bikes })) }
    }
  }

  demands
}

fn extra_bikes(level: Level, firm: Int) -> Int {
  shown = outages.bikes_shown(level)
  if shown > max(level.certain, firm) { shown - firm } else { 0 }
}

// stock.csv only has the bikes that are there for a whole hour, so its contests don't cover those
// that two stations' outages both need for a part of one. This returns the hours that have those.
fn partly_contested_hours(found: Findings) -> Map<Station, List<Size>> {
  var by_hour = List.filled(found.period.hours.size, List<Demand>())
  for demands in parallel.filled_by(
    found.histories.size,
    at => demands_of(found, Station(u32(at))),
  ) {
    for (hour, demand) in demands { by_hour[hour].push(demand) }
  }

  contests.find(found.chances, found.period.hours, by_hour)
}

fn outages_at(found: Findings, station: Station, partly_contested: [Size]) -> List<Outage> {
  var by_hour = levels_by_hour(found, station), levels = List<Level>()
  for hour in partly_contested { limit_counts(edit by_hour[hour], lowest_of(by_hour[hour])) }
  for at, in_hour in by_hour {
    if not found.period.is_in_lull(found.period.hours[at].start) { levels.extend(in_hour) }
  }

  outages.find(levels)
}

pub fn Service.new(found: Findings) -> Service {
  stations = found.histories.size
  contested = partly_contested_hours(found)
  var service = Service {
    outages: parallel.filled_by(stations, at => {
      station = Station(u32(at))
      outages_at(found, station, contested.get(station) else [])
    }),
    moves_in: List.filled(stations, List<Passage>()),
    moves_out: List.filled(stations, List<Passage>()),
  }

  for (_, move) in found.moves {
    passage = Passage { window: move.window, is_doubtful: move.is_doubtful }
    service.moves_in[Int(move.to)].push(passage)
    service.moves_out[Int(move.from)].push(passage)
  }

  service
}

// Returns the minutes that all the stations spent in the state.
pub fn Service.minutes(self, state: State) -> Int {
  state.minutes(@outages.sum(at_station => state.micros(at_station)))
}
