// Finds the moves that a bike's trips imply.
import ./chain { Chain, Run }
import ./trips { Station, Trip, Window }

// Somebody took the bike from where `before` ended to where `after` started. A move is doubtful if
// either trip overlaps another, so that its stations may be wrong.
pub data Move {
  from: Station,
  to: Station,
  window: Window,
  before: Trip,
  after: Trip,
  is_doubtful: Bool,
}

spec fn is_apart(before: Trip, after: Trip) -> Bool {
  before.to is not none and after.from is not none and before.to != after.from
}

// Returns true if the bike can't have stayed put, whichever trips of the two runs are right.
fn must_have_moved(before: Run, after: Run) -> Bool {
  claim result == every a in before.trips {
    every b in after.trips { is_apart(a, b) }
  }

  ends = Set.of(before.trips.map(trip => trip.to))
  not ends.has(none) and after.trips.all(trip => trip.from is not none and not ends.has(trip.from))
}

pub fn move_between(before: Run, after: Run) -> Move? {
  require before.end.latest <= after.start.earliest

  claim (result is not none) == every a in before.trips {
    every b in after.trips { is_apart(a, b) }
  }

  claim if result is some(move) {
    before.trips.has(move.before)
      and move.before.to == move.from
      and after.trips.has(move.after)
      and move.after.from == move.to
  }

  // A bike never moves from a station to itself.
  claim if result is some(move) { move.from != move.to }

  // The window leaves out no moment at which the bike could have been standing between two trips.
  claim if result is some(move) {
    every a in before.trips { move.window.has(a.end.earliest) }
      and every b in after.trips { move.window.has(b.start.latest) }
  }

  // Without overlaps, it has no other moments.
  claim if result is some(move) and before.trips.size == 1 and after.trips.size == 1 {
    move.window.earliest == move.before.end.earliest
      and move.window.latest == move.after.start.latest
  }

  if not must_have_moved(before, after) { return none }
  last = before.trips.max_by(trip => trip.end.latest) else panic("a run has a trip")
  first = after.trips[0]
  Move {
    from: last.to else panic("every trip before a move ends at a station"),
    to: first.from else panic("every trip after a move starts at a station"),
    window: Window { earliest: before.end.earliest, latest: after.start.latest },
    before: last,
    after: first,
    is_doubtful: before.has_overlap() or after.has_overlap(),
  }
}

pub fn find(chain: Chain) -> List<Move> {
  claim every at in 1..chain.runs.size {
    if move_between(chain.runs[at - 1], chain.runs[at]) is some(move) { result.has(move) }
  }

  claim every move in result {
    any at in 1..chain.runs.size { move_between(chain.runs[at - 1], chain.runs[at]) == move }
  }

  claim every move in result { move.from != move.to }

  var found = List<Move>()
  for at in 1..chain.runs.size {
    if move_between(chain.runs[at - 1], chain.runs[at]) is some(move) { found.push(move) }
  }

  found
}
