// Finds the stretches of time in which a station may have been, or surely was, empty or full.
import ./spans { Span, joined }
import ./sweep { Level }

// Outages that begin together are written in this order.
pub table State  | is_sure: Bool {
  possibly_empty | false
  surely_empty   | true
  possibly_full  | false
  surely_full    | true
}

fn is_closed(level: Level) -> Bool { level.docks is some(docks) and docks.larger == 0 }

pub fn State.holds(self, level: Level) -> Bool {
  not is_closed(level) and match self {
    :possibly_empty => level.stock.lowest == 0
    :surely_empty => level.stock.highest == 0
    :possibly_full => level.docks is some(docks) and level.stock.highest >= docks.smaller
    :surely_full => level.docks is some(docks) and level.stock.lowest >= docks.larger
  }
}

// Returns how many bikes the level's states show to be at the station.
pub fn bikes_shown(level: Level) -> Int {
  if State.surely_full.holds(level) and level.docks is some(docks) { return docks.larger }
  if is_closed(level) or State.possibly_empty.holds(level) { 0 } else { 1 }
}

// One unbroken stretch of a state.
pub data Outage { state: State, span: Span }

pub spec fn is_in(outages: [Outage], state: State, at: Moment) -> Bool {
  any outage in outages { outage.state == state and outage.span.has(at) }
}

pub spec fn holds_at(levels: [Level], state: State, at: Moment) -> Bool {
  any level in levels { state.holds(level) and level.span.has(at) }
}

// True if no two different outages of one state touch or overlap.
spec fn are_unbroken(outages: [Outage]) -> Bool {
  every a in outages {
    every b in outages {
      a == b or a.state != b.state or a.span.end < b.span.start or b.span.end < a.span.start
    }
  }
}

fn State.outages(self, levels: [Level]) -> List<Outage> {
  claim every outage in result { outage.state == self }
  claim every at: Moment { is_in(result, self, at) == holds_at(levels, self, at) }
  claim are_unbroken(result)

  spans = levels.filter_map(level => if @holds(level) { level.span } else { none })
  joined(spans).map(span => Outage { state: self, span })
}

// Takes a station's levels in order of time, and returns its outages in the order that they begin.
pub fn find(levels: [Level]) -> List<Outage> {
  claim every state: State {
    every at: Moment { is_in(result, state, at) == holds_at(levels, state, at) }
  }

  claim are_unbroken(result)

  var found = List<Outage>()
  for state in State.all { found.append(state.outages(levels)) }
  found.sort_by_int(outage => outage.span.start.micros())
  found
}

const micros_in_a_minute = 60_000_000

// Rounds an exact time that was spent in the state, so that it's still a bound.
pub fn State.minutes(self, micros: i128) -> Int {
  require micros >= 0

  spec excess = result * 60_000_000 - micros
  claim if @is_sure { -60_000_000 < excess <= 0 } else { 0 <= excess < 60_000_000 }

  margin = if @is_sure { 0 } else { micros_in_a_minute - 1 }
  Int((micros + margin) / micros_in_a_minute)
}

// Returns the exact time that was spent in the state. A large system's total wouldn't fit in a
// Duration.
pub fn State.micros(self, outages: [Outage]) -> i128 {
  outages.sum(outage => i128(if outage.state == self { outage.span.micros() } else { 0 }))
}
