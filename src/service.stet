// Works out what --service reports for each station.
import parallel
import ./bounds { Visit, highest_by, lowest_by, real_stock }
import ./chosen { Chosen }
import ./contests { Contests }
import ./days { Passage }
import ./dock_limits { Capacity, allow_for }
import ./findings { Findings }
import ./fitting { Count }
import ./moves { Move }
import ./outages { Outage, State, is_in }
import ./period { Period }
import ./spans { Span }
import ./stays { Stay }
import ./stock { History }
import ./sweep { Level }
import ./trips { Station }

part proofs/service

// Each list has an item for each station.
pub data Service {
  outages: List<List<Outage>>,
  moves_in: List<List<Passage>>,
  moves_out: List<List<Passage>>,
}

// Returns the station's levels for all the time that the reports cover.
fn covered_levels(
  found: Findings,
  contests: Contests,
  chosen: Chosen,
  station: Station,
) -> List<Level> {
  require Int(station) < found.histories.size

  spec history = found.histories[Int(station)]
  claim every level in result { history.allows(level) }
  claim every at: Moment {
    covers(found.period, chosen, found.period.hours, at)
      == any level in result { level.span.has(at) }
  }

  var levels = List<Level>()
  for done, in_hour in contests.levels_at(found, station) {
    // The levels have just the covered moments of the hours so far.
    invariant every at: Moment {
      covers(found.period, chosen, found.period.hours[..done], at)
        == any level in levels { level.span.has(at) }
    }

    hour = found.period.hours[done]
    if chosen.covers(hour) and not found.period.is_in_lull(hour.start) { levels.extend(in_hour) }
  }

  levels
}

fn outages_at(
  found: Findings,
  contests: Contests,
  chosen: Chosen,
  station: Station,
) -> List<Outage> {
  require Int(station) < found.histories.size

  claim follow_from(result, found.histories[Int(station)], found.period, chosen)

  outages.find(covered_levels(found, contests, chosen, station))
}

fn passage_of(move: Move) -> Passage {
  Passage { window: move.window, is_doubtful: move.is_doubtful }
}

pub fn Service.new(found: Findings, contests: Contests, chosen: Chosen) -> Service {
  claim result.outages.size == found.histories.size
  claim every at, history in found.histories {
    follow_from(result.outages[at], history, found.period, chosen)
  }

  // Each move is counted once at each of its ends.
  claim result.moves_in.size == result.moves_out.size == found.histories.size
  claim every at, moves in result.moves_in { moves == arrivals(found.moves, at) }
  claim every at, moves in result.moves_out { moves == departures(found.moves, at) }

  stations = found.histories.size
  settled = contests.with_second_round(found)
  var moves_in = List.filled(stations, List<Passage>()), moves_out = moves_in
  for done, (_, move) in found.moves {
    invariant every at, moves in moves_in { moves == arrivals(found.moves[..done], at) }
    invariant every at, moves in moves_out { moves == departures(found.moves[..done], at) }

    moves_in[Int(move.to)].push(passage_of(move))
    moves_out[Int(move.from)].push(passage_of(move))
  }

  Service {
    outages: parallel.filled_by(
      stations,
      at => outages_at(found, settled, chosen, Station(u32(at))),
    ),
    moves_in,
    moves_out,
  }
}

// Returns the minutes that all the stations spent in the state.
pub fn Service.minutes(self, state: State) -> Int {
  state.minutes(@outages.sum(at_station => state.micros(at_station)))
}
