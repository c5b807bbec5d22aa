// Finds the stretches of time in which a station may have been, or surely was, empty or full.
import ./period { Span }
import ./stock { Level }

// Outages that begin together are written in this order.
pub table State  | is_sure: Bool {
  possibly_empty | false
  surely_empty   | true
  possibly_full  | false
  surely_full    | true
}

fn is_closed(level: Level) -> Bool { level.docks is some(docks) and docks.larger == 0 }

pub fn State.holds(self, level: Level) -> Bool {
  not is_closed(level) and match self {
    :possibly_empty => level.stock.lowest == 0
    :surely_empty => level.stock.highest == 0
    :possibly_full => level.docks is some(docks) and level.stock.highest >= docks.smaller
    :surely_full => level.docks is some(docks) and level.stock.lowest >= docks.larger
  }
}

// Returns how many bikes the level's states show to be at the station.
pub fn bikes_shown(level: Level) -> Int {
  if State.surely_full.holds(level) and level.docks is some(docks) { return docks.larger }
  if is_closed(level) or State.possibly_empty.holds(level) { 0 } else { 1 }
}

// One unbroken stretch of a state.
pub data Outage { state: State, span: Span }

// Takes a station's levels in order of time, and returns its outages in the order that they begin.
pub fn find(levels: [Level]) -> List<Outage> {
  var found = List<Outage>()
  for state in State.all {
    spans = levels.filter_map(level => if state.holds(level) { level.span } else { none })
    for span in period.joined(spans) { found.push(Outage { state, span }) }
  }

  found.sort_by_int(outage => outage.span.start.micros())
  found
}

const micros_in_a_minute = 60_000_000

// Rounds an exact time that was spent in the state, so that it's still a bound.
pub fn State.minutes(self, micros: i128) -> Int {
  margin = if @is_sure { 0 } else { micros_in_a_minute - 1 }
  Int((micros + margin) / micros_in_a_minute)
}

// Returns the exact time that was spent in the state. A large system's total wouldn't fit in a
// Duration.
pub fn State.micros(self, outages: [Outage]) -> i128 {
  outages.sum(outage => i128(if outage.state == self { outage.span.micros() } else { 0 }))
}
