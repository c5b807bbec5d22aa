// Works out what --service reports for each station.
import parallel
import ./allotment { Demand, shortages }
import ./bounds { Bounds, Visit, highest_by, lowest_by, real_stock }
import ./chosen { Chosen }
import ./days { Passage }
import ./dock_limits { Capacity, allow_for }
import ./findings { Findings }
import ./fitting { Count }
import ./moves { Move }
import ./outages { Outage, State, is_in }
import ./period { Period }
import ./spans { Span }
import ./stays { Stay }
import ./stock { History }
import ./sweep { Level, fill }
import ./trips { Station }

part proofs/service

// Each list has an item for each station.
pub data Service {
  outages: List<List<Outage>>,
  moves_in: List<List<Passage>>,
  moves_out: List<List<Passage>>,
}

// Keeps counts from raising any of the lowest stocks above `limit`.
fn limited(levels: [Level], limit: Int) -> List<Level> {
  claim result.size == levels.size
    and every i, level in levels { is_limited(result[i], level, limit) }

  levels.map(level => {
    lowest = min(level.stock.lowest, max(level.certain, limit))
    Level { ..level, stock: Bounds { ..level.stock, lowest } }
  })
}

// Returns the station's levels for each hour of the period. As in stock.csv, counts don't raise the
// lowest of a contested one.
fn levels_by_hour(found: Findings, station: Station) -> List<List<Level>> {
  claim are_hours_of(result, found.histories[Int(station)], found.period.hours)

  var by_hour = found.histories[Int(station)].levels_by_hour(found.period.hours)
  for hour in found.contested_hours.get(station) else [] {
    invariant are_hours_of(by_hour, found.histories[Int(station)], found.period.hours)

    before = by_hour[hour]
    proof limits_are_allowed(found.histories[Int(station)], before, found.period.hours[hour], 0)
    by_hour[hour] = limited(before, 0)
  }

  by_hour
}

// Takes an hour's levels, and returns its lowest in stock.csv.
fn lowest_of(levels: [Level]) -> Int {
  levels.map(level => level.stock.lowest).min() else panic("an hour has a level")
}

// Returns what the station is said to hold only because of counts, with the position of the hour.
// The demands that stock.csv makes are firm, and the outages may add to them for part of an hour.
fn demands_of(found: Findings, station: Station) -> List<(Size, Demand)> {
  var demands = List<(Size, Demand)>()
  if not found.histories[Int(station)].has_counts() { return demands }
  for at, levels in levels_by_hour(found, station) {
    lowest = lowest_of(levels)
    firm = if levels.any(level => level.certain < lowest) { lowest } else { 0 }
    if firm > 0 {
      demands.push(
        (at, Demand { station, span: found.period.hours[at], bikes: firm, is_firm: true })
      )
    }

    for alike in levels.chunks_by(level => extra_bikes(level, firm)) {
      span = Span { start: alike[0].span.start, end: alike[alike.size - 1].span.end }
      bikes = extra_bikes(alike[0], firm)
      if bikes > 0 { demands.push((at, Demand { station, span, bikes })) }
    }
  }

  demands
}

fn extra_bikes(level: Level, firm: Int) -> Int {
  shown = outages.bikes_shown(level)
  if shown > max(level.certain, firm) { shown - firm } else { 0 }
}

// stock.csv only has the bikes that are there for a whole hour, so its contests don't cover those
// that two stations' outages both need for a part of one. This returns the hours that have those.
fn partly_contested_hours(found: Findings) -> Map<Station, List<Size>> {
  var by_hour = List.filled(found.period.hours.size, List<Demand>())
  for demands in parallel.filled_by(
    found.histories.size,
    at => demands_of(found, Station(u32(at))),
  ) {
    for (hour, demand) in demands { by_hour[hour].push(demand) }
  }

  shortages(found.chances, found.period.hours, by_hour)
}

// Returns the station's levels for all the time that the reports cover.
fn levels_at(
  found: Findings,
  chosen: Chosen,
  station: Station,
  partly_contested: [Size],
) -> List<Level> {
  require Int(station) < found.histories.size

  spec history = found.histories[Int(station)]
  claim every level in result { history.allows(level) }
  claim every at: Moment {
    covers(found.period, chosen, found.period.hours, at)
      == any level in result { level.span.has(at) }
  }

  var by_hour = levels_by_hour(found, station), levels = List<Level>()
  for hour in partly_contested {
    invariant are_hours_of(by_hour, history, found.period.hours)

    before = by_hour[hour]
    lowest = lowest_of(before)
    proof limits_are_allowed(history, before, found.period.hours[hour], lowest)
    by_hour[hour] = limited(before, lowest)
  }

  for done, in_hour in by_hour {
    // The levels have just the covered moments of the hours so far.
    invariant every at: Moment {
      covers(found.period, chosen, found.period.hours[..done], at)
        == any level in levels { level.span.has(at) }
    }

    hour = found.period.hours[done]
    if chosen.covers(hour) and not found.period.is_in_lull(hour.start) { levels.extend(in_hour) }
  }

  levels
}

fn outages_at(
  found: Findings,
  chosen: Chosen,
  station: Station,
  partly_contested: [Size],
) -> List<Outage> {
  require Int(station) < found.histories.size

  claim follow_from(result, found.histories[Int(station)], found.period, chosen)

  outages.find(levels_at(found, chosen, station, partly_contested))
}

fn passage_of(move: Move) -> Passage {
  Passage { window: move.window, is_doubtful: move.is_doubtful }
}

pub fn Service.new(found: Findings, chosen: Chosen) -> Service {
  claim result.outages.size == found.histories.size
  claim every at, history in found.histories {
    follow_from(result.outages[at], history, found.period, chosen)
  }

  // Each move is counted once at each of its ends.
  claim result.moves_in.size == result.moves_out.size == found.histories.size
  claim every at, moves in result.moves_in { moves == arrivals(found.moves, at) }
  claim every at, moves in result.moves_out { moves == departures(found.moves, at) }

  stations = found.histories.size
  contested = partly_contested_hours(found)
  var moves_in = List.filled(stations, List<Passage>()), moves_out = moves_in
  for done, (_, move) in found.moves {
    invariant every at, moves in moves_in { moves == arrivals(found.moves[..done], at) }
    invariant every at, moves in moves_out { moves == departures(found.moves[..done], at) }

    moves_in[Int(move.to)].push(passage_of(move))
    moves_out[Int(move.from)].push(passage_of(move))
  }

  Service {
    outages: parallel.filled_by(stations, at => {
      station = Station(u32(at))
      outages_at(found, chosen, station, contested.get(station) else [])
    }),
    moves_in,
    moves_out,
  }
}

// Returns the minutes that all the stations spent in the state.
pub fn Service.minutes(self, state: State) -> Int {
  state.minutes(@outages.sum(at_station => state.micros(at_station)))
}
