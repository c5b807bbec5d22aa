// Works out a station's bounds between two counts, at each moment when they may change.
import ./bounds { Anchor, Bounds, highest_by, lowest_by }
import ./spans { Span }
import ./stay_cursor { others_have_no_share, possible_at }
import ./stays { Stay }

part proofs/sweep

// Lists the moments inside the span at which a stay's share may change, with that stay's position.
fn turning_points(stays: [Stay], span: Span) -> List<(Moment, Size)> {
  claim every point in result { span.start < point.0 < span.end and point.1 < stays.size }
  claim every index, stay in stays { lists_turns(result, index, stay, span) }
  claim every j in 0..result.size {
    every i in 0..j { result[i].0 <= result[j].0 }
  }

  var points = List<(Moment, Size)>()
  for index, stay in stays {
    for at in [
      stay.arrival.earliest,
      stay.arrival.latest,
      stay.departure.earliest,
      stay.departure.latest,
    ] {
      if span.start < at < span.end { points.push((at, index)) }
    }
  }

  points.sort()
  points
}

// The stock's bounds by the trips alone, by the count before, and by the count after.
data Tally { by_trips: Bounds, by_earlier: Bounds, by_later: Bounds }

fn Tally.plus(self, other: Tally) -> Tally {
  Tally {
    by_trips: @by_trips.plus(other.by_trips),
    by_earlier: @by_earlier.plus(other.by_earlier),
    by_later: @by_later.plus(other.by_later),
  }
}

fn Tally.minus(self, other: Tally) -> Tally {
  Tally {
    by_trips: @by_trips.minus(other.by_trips),
    by_earlier: @by_earlier.minus(other.by_earlier),
    by_later: @by_later.minus(other.by_later),
  }
}

// The counts on either side of some time, as far as they bear on its stock. If they fit the trips
// and each other, they're anchors. If not, `slack` widens the bounds by the bikes that nothing
// explains.
pub data Bracket { earlier: Anchor? = none, later: Anchor? = none, slack: Bounds = Bounds {} }

pub spec fn Bracket.contains(self, span: Span) -> Bool {
  (@earlier is not some(first) or first.counted_at <= span.start)
    and (@later is not some(last) or span.end <= last.counted_at)
}

// The plain way to work out the bounds at one moment, which the code below has to agree with.
pub spec fn Bracket.lowest_at(self, stays: [Stay], at: Moment) -> Int {
  by_counts = max(lowest_by(@earlier, stays, at), lowest_by(@later, stays, at))
  max(max(lowest_by(none, stays, at), by_counts) + @slack.lowest, 0)
}

pub spec fn Bracket.highest_at(self, stays: [Stay], at: Moment) -> Int {
  by_counts = min(highest_by(@earlier, stays, at), highest_by(@later, stays, at))
  min(highest_by(none, stays, at), by_counts) + @slack.highest
}

fn Bracket.offsets(self) -> Tally {
  Tally {
    by_trips: Bounds {},
    by_earlier: @earlier?.offset else Bounds {},
    by_later: @later?.offset else Bounds {},
  }
}

fn Bracket.share(self, stay: Stay, at: Moment) -> Tally {
  by_trips = bounds.share(stay, at)
  Tally {
    by_trips,
    by_earlier: @earlier?.share(stay, at) else by_trips,
    by_later: @later?.share(stay, at) else by_trips,
  }
}

fn Bracket.bounds_of(self, tally: Tally) -> Bounds {
  stock = tally.by_trips.narrowed(tally.by_earlier).narrowed(tally.by_later).plus(@slack)

  // The bikes that were missed may have left since.
  Bounds { ..stock, lowest: max(stock.lowest, 0) }
}

pub fn Bracket.bounds_at(self, stays: [Stay], at: Moment) -> Bounds {
  claim result.lowest == @lowest_at(stays, at) and result.highest == @highest_at(stays, at)

  var total = @offsets()
  for done, stay in stays {
    invariant @has_tally(total, stays[..done], at)

    total = total.plus(@share(stay, at))
  }

  @bounds_of(total)
}

// The counts of docks on either side of some time. After the last count, both are that one.
pub data Docks { smaller: u32, larger: u32 } where smaller <= larger

// What's known of a station at every moment of a span.
pub data Level {
  span: Span,
  stock: Bounds,
  certain: Int,   // the lowest stock by the trips alone
  docks: Docks?,  // none until they've been counted
}

fn Bracket.level(self, tally: Tally, span: Span, docks: Docks?) -> Level {
  Level { span, stock: @bounds_of(tally), certain: tally.by_trips.lowest, docks }
}

// Splits the span wherever the bounds may change.
pub fn Bracket.levels(self, stays: [Stay], span: Span, docks: Docks? = none) -> List<Level> {
  proved require @contains(span)

  claim fill(result, span.start, span.end)
  claim every level in result { @has_level(level, stays) and level.docks == docks }

  var shares = stays.map(stay => @share(stay, span.start)), total = @offsets()
  for done, share in shares {
    invariant adds_up(total, @offsets(), shares[..done])

    total = total.plus(share)
  }

  points = turning_points(stays, span)
  var levels = List<Level>(), now = span.start
  levels.reserve(points.size + 1)
  for done, point in points {
    invariant now == if done == 0 { span.start } else { points[done - 1].0 }
    invariant shares.size == stays.size and adds_up(total, @offsets(), shares)

    // The shares are right until the next point.
    invariant @shares_hold(shares, stays, points, done, now, span.end)

    // The levels reach as far as this one.
    invariant fill(levels, span.start, now)
    invariant every level in levels { @has_level(level, stays) and level.docks == docks }

    (at, index) = point
    proof bounds_hold_until(self, total, shares, stays, points, done, now, span.end)
    proof next_shares_hold(self, shares, stays, points, done, now, span)

    // What happens at one moment happens all at once.
    if now < at {
      levels.push(@level(total, Span { start: now, end: at }, docks))
    }

    share = @share(stays[index], at)
    total = total.plus(share).minus(shares[index])
    shares[index] = share
    now = at
  }

  proof bounds_hold_until(self, total, shares, stays, points, points.size, now, span.end)
  levels.push(@level(total, Span { start: now, end: span.end }, docks))
  levels
}

// The bounds that hold at every moment of some time, and the most bikes that were surely there at
// once.
pub data Extent { widest: Bounds, surely_held: Int }

fn Extent.new(stock: Bounds) -> Extent { Extent { widest: stock, surely_held: stock.lowest } }

pub fn Extent.joined(self, other: Extent) -> Extent {
  Extent { widest: @widest.joined(other.widest), surely_held: max(@surely_held, other.surely_held) }
}

pub fn Bracket.extent(self, stays: [Stay], span: Span) -> Extent {
  proved require @contains(span)

  claim @stays_within(result, stays, span.start, span.end)
  claim @reaches(result, stays, span)

  levels = @levels(stays, span)
  var extent = Extent(levels[0].stock)
  for level in levels[1..] { extent = extent.joined(Extent(level.stock)) }
  extent
}
