// Finds the moves that a bike's trips imply.
import ./chain { Chain, Run, are_consecutive, consecutive_trips_are_neighbors }
import ./holes { Holes }
import ./open_rides
import ./trips { Station, Trip, Window }

// Somebody took the bike from where `before` ended to where `after` started. A move is doubtful if
// either trip overlaps another, so that its stations may be wrong, or if it may be a missing ride.
pub data Move {
  from: Station,
  to: Station,
  window: Window,
  before: Trip,
  after: Trip,
  is_doubtful: Bool,
}

spec fn is_taken_elsewhere(before: Trip, after: Trip) -> Bool {
  before.to is not none and after.from is not none and before.to != after.from
}

// Returns true if the bike can't have stayed put, whichever trips of the two runs are right.
fn must_have_moved(before: Run, after: Run) -> Bool {
  claim result == every a in before.trips {
    every b in after.trips { is_taken_elsewhere(a, b) }
  }

  ends = Set.of(before.trips.map(trip => trip.to))
  not ends.has(none) and after.trips.all(trip => trip.from is not none and not ends.has(trip.from))
}

pub fn move_between(before: Run, after: Run, holes: Holes) -> Move? {
  require before.end.latest <= after.start.earliest

  claim (result is not none) == every a in before.trips {
    every b in after.trips { is_taken_elsewhere(a, b) }
  }

  claim if result is some(move) {
    before.trips.has(move.before)
      and move.before.to == move.from
      and after.trips.has(move.after)
      and move.after.from == move.to
  }

  // A bike never moves from a station to itself.
  claim if result is some(move) { move.from != move.to }

  // The window leaves out no moment at which the bike could have been standing between two trips.
  claim if result is some(move) {
    every a in before.trips { move.window.has(a.end.earliest) }
      and every b in after.trips { move.window.has(b.departure().latest) }
  }

  // It has no other moments.
  claim if result is some(move) {
    any a in before.trips { move.window.earliest == a.end.earliest }
      and any b in after.trips { move.window.latest == b.departure().latest }
  }

  claim if result is some(move) {
    move.is_doubtful
      == (before.trips.size + after.trips.size > 2
        or holes.has_one_between(move.before, move.after))
  }

  if not must_have_moved(before, after) { return none }
  last = before.trips.max_by(trip => trip.end.latest) else panic("a run has a trip")
  first = after.trips[0]
  Move {
    from: last.to else panic("every trip before a move ends at a station"),
    to: first.from else panic("every trip after a move starts at a station"),
    window: Window { earliest: before.end.earliest, latest: after.last_departure() },
    before: last,
    after: first,
    is_doubtful: before.has_overlap() or after.has_overlap() or holes.lie_between(last, first),
  }
}

// True if the move goes from where one of its trips ended to where the other started.
spec fn joins_its_trips(move: Move) -> Bool {
  move.before.to == move.from and move.after.from == move.to
}

// True if the move joins a trip of each run, in the time that the runs leave for it.
pub spec fn lies_between(move: Move, before: Run, after: Run) -> Bool {
  before.trips.has(move.before)
    and any trip in after.trips { move.after == trip or move.after == trip.closed() }
    and joins_its_trips(move)
    and move.from != move.to
    and before.end.earliest <= move.window.earliest
    and move.window.latest <= after.last_departure()
}

pub spec fn lies_in(move: Move, chain: Chain) -> Bool {
  any at in 1..chain.runs.size { lies_between(move, chain.runs[at - 1], chain.runs[at]) }
    or any run in chain.runs { run.has_overlap() and lies_between(move, run, run) }
}

// Returns the move from the last part of one run to the first part of the next.
fn move_across(before: Run, after: Run, holes: Holes) -> Move? {
  require before.end.latest <= after.start.earliest

  claim if not open_rides.has_one(before) and not open_rides.has_one(after) {
    result == move_between(before, after, holes)
  }

  claim if result is some(move) { lies_between(move, before, after) }
  claim if result is some(move) and (before.has_overlap() or after.has_overlap()) {
    move.is_doubtful
  }

  if not before.has_overlap() and not after.has_overlap() {
    return move_between(before, after, holes)
  }

  last = open_rides.split(before).last() else panic("a run has a trip")
  move = try move_between(last, open_rides.split(after)[0], holes)
  Move { ..move, is_doubtful: true }
}

// Returns the moves between the parts of a run, which has several only if a ride was left open.
fn moves_within(run: Run, holes: Holes) -> List<Move> {
  spec pieces = open_rides.split(run)
  claim every at in 1..pieces.size { move_between(pieces[at - 1], pieces[at], holes) returns _ }

  claim every at in 1..pieces.size {
    if move_between(pieces[at - 1], pieces[at], holes) is some(move) {
      result.has(Move { ..move, is_doubtful: true })
    }
  }

  claim every move in result {
    move.is_doubtful and lies_between(move, run, run) and move.before.precedes(move.after)
  }

  parts = open_rides.split(run)
  var found = List<Move>()
  for at in 1..parts.size {
    invariant every move in found {
      move.is_doubtful and lies_between(move, run, run) and move.before.precedes(move.after)
    }

    if move_between(parts[at - 1], parts[at], holes) is some(move) {
      found.push(Move { ..move, is_doubtful: true })
    }
  }

  found
}

pub fn find(chain: Chain, holes: Holes) -> List<Move> {
  claim every at in 1..chain.runs.size {
    move_across(chain.runs[at - 1], chain.runs[at], holes) returns _
  }

  claim every at in 1..chain.runs.size {
    if move_across(chain.runs[at - 1], chain.runs[at], holes) is some(move) { result.has(move) }
  }

  claim every run in chain.runs {
    if run.has_overlap() { moves_within(run, holes) returns _ }
  }

  claim every run in chain.runs {
    if run.has_overlap() {
      every move in moves_within(run, holes) { result.has(move) }
    }
  }

  claim every move in result {
    any at in 1..chain.runs.size {
      move_across(chain.runs[at - 1], chain.runs[at], holes) == move
    } or any run in chain.runs { run.has_overlap() and moves_within(run, holes).has(move) }
  }

  claim every move in result { joins_its_trips(move) and move.from != move.to }
  claim every move in result { lies_in(move, chain) }

  var found = List<Move>()
  for at, run in chain.runs {
    if at > 0 and move_across(chain.runs[at - 1], run, holes) is some(move) { found.push(move) }
    if run.has_overlap() { found.append(moves_within(run, holes)) }
  }

  found
}

spec fn has_whole_window(move: Move) -> Bool {
  move.window.earliest == move.before.end.earliest
    and move.window.latest == move.after.departure().latest
}

// If a bike ends one trip at one station and starts the next at another, that move is found.
pub proof fn no_move_is_missed(trips: [Trip], holes: Holes, before: Trip, after: Trip) {
  require are_consecutive(trips, before, after), is_taken_elsewhere(before, after)

  claim any move in find(Chain(trips), holes) {
    move.before == before
      and move.after == after
      and move.is_doubtful == holes.has_one_between(before, after)
      and joins_its_trips(move)
      and has_whole_window(move)
  }

  consecutive_trips_are_neighbors(trips, before, after)
}

// Nor is one hidden by a ride that's left open, if its trips are consecutive once that's closed.
pub proof fn no_move_is_hidden(chain: Chain, holes: Holes, run: Run, before: Trip, after: Trip) {
  require chain.runs.has(run), open_rides.has_one(run), open_rides.close(run.trips) returns _
  require are_consecutive(open_rides.close(run.trips), before, after),
    is_taken_elsewhere(before, after)

  claim any move in find(chain, holes) {
    move.before == before
      and move.after == after
      and move.is_doubtful
      and joins_its_trips(move)
      and has_whole_window(move)
  }

  prove run.has_overlap()

  if find(chain, holes) returns _ {
    pieces = open_rides.split(run)
    consecutive_trips_are_neighbors(open_rides.close(run.trips), before, after)
    prove any at in 1..pieces.size {
      pieces[at - 1].trips == [before] and pieces[at].trips == [after]
    }

    prove any move in moves_within(run, holes) {
      move.before == before and move.after == after and has_whole_window(move)
    }
  }
}

// Whatever the seconds were, a sure move's window has all the time between its two rides.
pub proof fn a_window_has_any_seconds(move: Move, left_at: Moment, taken_at: Moment) {
  require has_whole_window(move)
  require move.before.end_precision.could_mean(move.before.end, left_at)
  require move.after.could_start(taken_at)

  claim move.window.earliest <= left_at and taken_at <= move.window.latest
}

// Each move is between two of the bike's trips. Unless it's doubtful, they're consecutive, neither
// overlaps another, and there's no hole between them.
pub proof fn no_move_is_made_up(trips: [Trip], holes: Holes, move: Move) {
  require find(Chain(trips), holes).has(move)

  claim trips.has(move.before) and any trip in trips {
    move.before.precedes(trip) and (move.after == trip or move.after == trip.closed())
  }

  claim joins_its_trips(move) and move.from != move.to
  claim move.is_doubtful
    or (are_consecutive(trips, move.before, move.after)
      and not holes.has_one_between(move.before, move.after)
      and has_whole_window(move))

  runs = Chain(trips).runs
  prove every at in 1..runs.size {
    every a in runs[at - 1].trips {
      every b in runs[at].trips { a.precedes(b) }
    }
  }

  prove every at in 1..runs.size {
    if runs[at - 1].trips == [move.before] and runs[at].trips == [move.after] {
      are_consecutive(trips, move.before, move.after)
    }
  } by {
    chain.neighbors_are_consecutive(trips, at, move.before, move.after)
  }
}
