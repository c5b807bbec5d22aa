// Keeps two stations' counts from both taking the same bike.
//
// A count raises a station's lowest stock by taking bikes that may have been there as present. A
// bike that was moved may have been at either end, so two stations' counts can both take it. That
// hour is then contested at both stations, and their counts are held back.
//
// There are two rounds, since stock.csv and outages.csv need bikes for different lengths of time.
// 1. A lowest in stock.csv needs its bikes for a whole hour. If there are too few, each of the
//    stations gets a warning, and has just the lowest that its trips give for that hour.
// 2. An outage can need more bikes for part of an hour, which the first round doesn't see. If there
//    are too few, each of the stations is held to its lowest in stock.csv, with no warning.
//
// Only --service needs the second round, and it mustn't change the other reports. So whatever was
// granted in the first round is firm in the second.
import parallel
import ./allotment { Demand, shortages }
import ./bounds { Bounds }
import ./findings { Findings }
import ./outages
import ./spans { Span }
import ./stock { History }
import ./sweep { Level, fill }
import ./trips { Station }

part proofs/contests

type Round = first | second

// Each station's contested hours in each round, as positions in the period.
pub type Contests {
  whole_hours: Map<Station, List<Size>> = Map(),
  parts_of_hours: Map<Station, List<Size>> = Map(),
}

// Holds the first round.
pub fn Contests.new(found: Findings) -> Contests {
  Contests { whole_hours: Contests {}.hold(:first, found) }
}

pub fn Contests.with_second_round(self, found: Findings) -> Contests {
  Contests { ..self, parts_of_hours: @hold(:second, found) }
}

// Returns each station's contested hours. A round starts from the levels that earlier ones left.
fn Contests.hold(self, round: Round, found: Findings) -> Map<Station, List<Size>> {
  by_station =
    parallel.filled_by(found.histories.size, at => @demands_at(round, found, Station(u32(at))))
  var by_hour = List.filled(found.period.hours.size, List<Demand>())
  for demands in take by_station {
    for (hour, demand) in demands { by_hour[hour].push(demand) }
  }

  shortages(found.chances, found.period.hours, by_hour)
}

// Returns what the station is said to hold only because of counts, with the position of the hour.
// Any other lowest is made of bikes that can't be anywhere else.
fn Contests.demands_at(
  self,
  round: Round,
  found: Findings,
  station: Station,
) -> List<(Size, Demand)> {
  var demands = List<(Size, Demand)>()
  if not found.histories[Int(station)].has_counts() { return demands }
  for at, levels in @levels_at(found, station) {
    lowest = lowest_of(levels)
    all_hour = if levels.any(level => level.certain < lowest) { lowest } else { 0 }
    if all_hour > 0 {
      span = found.period.hours[at]
      demands.push((at, Demand { station, span, bikes: all_hour, is_firm: round == :second }))
    }

    if round == :first { continue }
    for alike in levels.chunks_by(level => extra_bikes(level, all_hour)) {
      span = Span { start: alike[0].span.start, end: alike[alike.size - 1].span.end }
      bikes = extra_bikes(alike[0], all_hour)
      if bikes > 0 { demands.push((at, Demand { station, span, bikes })) }
    }
  }

  demands
}

// Takes an hour's levels, and returns its lowest in stock.csv.
fn lowest_of(levels: [Level]) -> Int {
  levels.map(level => level.stock.lowest).min() else panic("an hour has a level")
}

// Returns how many bikes the level's outages need, beyond those that are demanded for all its hour.
fn extra_bikes(level: Level, all_hour: Int) -> Int {
  shown = outages.bikes_shown(level)
  if shown > max(level.certain, all_hour) { shown - all_hour } else { 0 }
}

// Keeps counts from raising the lowest above `limit`. `certain` is the lowest by the trips alone.
fn held_back(stock: Bounds, certain: Int, limit: Int) -> Bounds {
  Bounds { ..stock, lowest: min(stock.lowest, max(certain, limit)) }
}

fn limited(levels: [Level], limit: Int) -> List<Level> {
  claim result.size == levels.size
    and every i, level in levels { is_limited(result[i], level, limit) }

  levels.map(level => Level { ..level, stock: held_back(level.stock, level.certain, limit) })
}

// Returns the positions of the station's hours that were contested in the first round.
pub fn Contests.hours_at(self, station: Station) -> [Size] { @whole_hours.get(station) else [] }

// Returns the station's bounds for each hour of the period, as stock.csv gives them.
pub fn Contests.stock_at(self, found: Findings, station: Station) -> List<Bounds> {
  spec alone = found.histories[Int(station)].by_hour(found.period.hours)
  claim result.size == alone.size
  claim every hour, stock in result {
    stock.highest == alone[hour].highest
      and stock.lowest <= alone[hour].lowest
      and (stock == alone[hour] or @hours_at(station).has(hour))
  }

  // A contest doesn't take away a bike that the trips make certain.
  claim every hour, stock in result {
    stock == alone[hour]
      or stock.lowest
        == found.histories[Int(station)].by_trips_alone(found.period.hours)[hour].lowest
  }

  history = found.histories[Int(station)]
  var by_hour = history.by_hour(found.period.hours)
  if @hours_at(station).is_empty() { return by_hour }
  by_trips = history.by_trips_alone(found.period.hours)
  for hour in @hours_at(station) {
    by_hour[hour] = held_back(by_hour[hour], by_trips[hour].lowest, 0)
  }

  by_hour
}

// Returns the station's levels for each hour of the period, after the rounds that have been held.
pub fn Contests.levels_at(self, found: Findings, station: Station) -> List<List<Level>> {
  claim are_hours_of(result, found.histories[Int(station)], found.period.hours)

  history = found.histories[Int(station)]
  var by_hour = history.levels_by_hour(found.period.hours)
  for hour in @hours_at(station) {
    invariant are_hours_of(by_hour, history, found.period.hours)

    before = by_hour[hour]
    proof limits_are_allowed(history, before, found.period.hours[hour], 0)
    by_hour[hour] = limited(before, 0)
  }

  for hour in @parts_of_hours.get(station) else [] {
    before = by_hour[hour]
    lowest = lowest_of(before)
    proof limits_are_allowed(history, before, found.period.hours[hour], lowest)
    by_hour[hour] = limited(before, lowest)
  }

  by_hour
}
