// Why it's enough to work out a station's bounds at the turning points of its stays.
part of sweep

pub spec fn Bracket.stays_within(
  self,
  extent: Extent,
  stays: [Stay],
  from: Moment,
  until: Moment,
) -> Bool {
  every at: Moment {
    if from <= at < until {
      extent.widest.lowest <= @lowest_at(stays, at)
        and @highest_at(stays, at) <= extent.widest.highest
    }
  }
}

pub spec fn Bracket.reaches(self, extent: Extent, stays: [Stay], span: Span) -> Bool {
  any at: Moment {
    span.has(at) and @lowest_at(stays, at) == extent.widest.lowest
  }
    and any at: Moment {
      span.has(at) and @highest_at(stays, at) == extent.widest.highest
    }
}

// True if the levels have just the moments from `from` until `until`.
pub spec fn fill(levels: [Level], from: Moment, until: Moment) -> Bool {
  every level in levels { from <= level.span.start and level.span.end <= until }
    and every at: Moment {
      if from <= at < until {
        any level in levels { level.span.has(at) }
      }
    }
}

pub spec fn Bracket.has_level(self, level: Level, stays: [Stay]) -> Bool {
  every at: Moment {
    if level.span.has(at) {
      level.stock.lowest == @lowest_at(stays, at)
        and level.stock.highest == @highest_at(stays, at)
        and level.certain == lowest_by(none, stays, at)
    }
  }
}

pub spec fn is_bounds_by(bounds: Bounds, anchor: Anchor?, stays: [Stay], at: Moment) -> Bool {
  bounds.lowest == lowest_by(anchor, stays, at) and bounds.highest == highest_by(anchor, stays, at)
}

spec fn Bracket.has_tally(self, total: Tally, stays: [Stay], at: Moment) -> Bool {
  is_bounds_by(total.by_trips, none, stays, at)
    and is_bounds_by(total.by_earlier, @earlier, stays, at)
    and is_bounds_by(total.by_later, @later, stays, at)
}

spec fn adds_up(total: Tally, start: Tally, shares: [Tally]) -> Bool {
  total.by_trips.lowest == start.by_trips.lowest + shares.sum(each => each.by_trips.lowest)
    and total.by_trips.highest == start.by_trips.highest + shares.sum(each => each.by_trips.highest)
    and total.by_earlier.lowest
      == start.by_earlier.lowest + shares.sum(each => each.by_earlier.lowest)
    and total.by_earlier.highest
      == start.by_earlier.highest + shares.sum(each => each.by_earlier.highest)
    and total.by_later.lowest == start.by_later.lowest + shares.sum(each => each.by_later.lowest)
    and total.by_later.highest == start.by_later.highest + shares.sum(each => each.by_later.highest)
}

spec fn lists_turn(points: [(Moment, Size)], index: Size, at: Moment, span: Span) -> Bool {
  at <= span.start or span.end <= at or points.has((at, index))
}

spec fn lists_turns(points: [(Moment, Size)], index: Size, stay: Stay, span: Span) -> Bool {
  lists_turn(points, index, stay.arrival.earliest, span)
    and lists_turn(points, index, stay.arrival.latest, span)
    and lists_turn(points, index, stay.departure.earliest, span)
    and lists_turn(points, index, stay.departure.latest, span)
}

spec fn next_turn(points: [(Moment, Size)], done: Int, end: Moment) -> Moment {
  if points.get(done) is some(point) { point.0 } else { end }
}

// True if each share is right from `now` until its stay's first point that isn't done.
spec fn Bracket.shares_hold(
  self,
  shares: [Tally],
  stays: [Stay],
  points: [(Moment, Size)],
  done: Size,
  now: Moment,
  end: Moment,
) -> Bool {
  opaque

  shares.size == stays.size and every index, stay in stays {
    every at: Moment {
      if now <= at < end and shares[index] != @share(stay, at) {
        any i in done..points.size { points[i].1 == index and points[i].0 <= at }
      }
    }
  }
}

proof fn next_shares_hold(
  bracket: Bracket,
  shares: [Tally],
  stays: [Stay],
  points: [(Moment, Size)],
  done: Size,
  now: Moment,
  span: Span,
) {
  require done < points.size, points[done].1 < stays.size, shares.size == stays.size
  require bracket.contains(span), span.start <= now <= points[done].0
  require every index, stay in stays { lists_turns(points, index, stay, span) }
  require every i in 0..done { points[i].0 <= points[done].0 }
  require bracket.shares_hold(shares, stays, points, done, now, span.end)

  spec point = points[done]
  spec next = shares.with_item_at(point.1, bracket.share(stays[point.1], point.0))
  claim bracket.shares_hold(next, stays, points, done + 1, point.0, span.end)
}

proof fn shares_add_up(bracket: Bracket, total: Tally, shares: [Tally], stays: [Stay], at: Moment) {
  require adds_up(total, bracket.offsets(), shares)
  require shares == stays.map(stay => bracket.share(stay, at))

  claim bracket.has_tally(total, stays, at)

  prove shares.sum(each => each.by_trips.lowest) == lowest_by(none, stays, at)
  prove shares.sum(each => each.by_trips.highest) == highest_by(none, stays, at)

  one_part_adds_up(bracket.earlier, shares.map(each => each.by_earlier), stays, at)
  one_part_adds_up(bracket.later, shares.map(each => each.by_later), stays, at)
}

proof fn one_part_adds_up(anchor: Anchor?, shares: [Bounds], stays: [Stay], at: Moment) {
  require shares.size == stays.size
  require every i, stay in stays {
    shares[i] == (anchor?.share(stay, at) else bounds.share(stay, at))
  }

  spec offset = anchor?.offset else Bounds {}
  claim offset.lowest + shares.sum(each => each.lowest) == lowest_by(anchor, stays, at)
  claim offset.highest + shares.sum(each => each.highest) == highest_by(anchor, stays, at)

  if stays.size > 0 {
    one_part_adds_up(anchor, shares[..stays.size - 1], stays[..stays.size - 1], at)
  }
}

proof fn bounds_hold_until(
  bracket: Bracket,
  total: Tally,
  shares: [Tally],
  stays: [Stay],
  points: [(Moment, Size)],
  done: Size,
  now: Moment,
  end: Moment,
) {
  require adds_up(total, bracket.offsets(), shares)
  require bracket.shares_hold(shares, stays, points, done, now, end)
  require every i in done..points.size { points[done].0 <= points[i].0 < end }

  claim every at: Moment {
    if now <= at < next_turn(points, done, end) { bracket.has_tally(total, stays, at) }
  } by {
    shares_add_up(bracket, total, shares, stays, at)
  }
}

pub proof fn only_possible_stays_count(bracket: Bracket, few: [Stay], all: [Stay], at: Moment) {
  require possible_at(few, at) == possible_at(all, at)

  claim bracket.lowest_at(few, at) == bracket.lowest_at(all, at)
  claim bracket.highest_at(few, at) == bracket.highest_at(all, at)

  prove every anchor: Anchor? {
    lowest_by(anchor, few, at) == lowest_by(anchor, all, at)
      and highest_by(anchor, few, at) == highest_by(anchor, all, at)
  } by {
    // Both sums come down to the same possible stays.
    others_have_no_share(anchor, few, at)
    others_have_no_share(anchor, all, at)
  }
}
