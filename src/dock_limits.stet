// How many docks a station had, and how that limits its stock.
import ./bounds { Bounds }
import ./fitting { Count }
import ./spans { Span }
import ./stays { Stay }
import ./sweep { Docks, Extent }

// How many docks a station had in all.
pub data Capacity { at: Moment, docks: u32, line: Size }

pub spec fn are_counted_in_order(capacities: [Capacity]) -> Bool {
  capacities.sorted((a, b) => a.at < b.at)
}

// True if no other count of docks comes between this one and that moment.
pub spec fn Capacity.is_nearest(self, capacities: [Capacity], at: Moment) -> Bool {
  every other in capacities {
    other == self or not (@at <= other.at <= at or at < other.at <= @at)
  }
}

// True if docks hadn't been counted by that moment, or the count before or after it has room.
pub spec fn has_room(capacities: [Capacity], at: Moment, bikes: Int) -> Bool {
  every capacity in capacities { at < capacity.at } or any capacity in capacities {
    capacity.is_nearest(capacities, at) and bikes <= capacity.docks
  }
}

// True if there are docks just when they'd been counted by that moment, and they include the counts
// before and after it.
pub spec fn allow_for(docks: Docks?, capacities: [Capacity], at: Moment) -> Bool {
  range = docks else return every capacity in capacities { at < capacity.at }
  any capacity in capacities { capacity.at <= at } and every capacity in capacities {
    if capacity.is_nearest(capacities, at) { range.smaller <= capacity.docks <= range.larger }
  }
}

// Returns the docks at that moment, and when they're next counted.
pub fn docks_at(capacities: [Capacity], at: Moment) -> (Docks?, Moment?) {
  proved require are_counted_in_order(capacities)

  claim result.1 is not some(next) or at < next
  claim every later: Moment {
    if at <= later and (result.1 is not some(next) or later < next) {
      allow_for(result.0, capacities, later)
    }
  }

  next = capacities.partition_point(capacity => capacity.at <= at)
  after = capacities.get(next)
  before = capacities.get(next - 1) else return (none, after?.at)
  other = after?.docks else before.docks
  (Docks { smaller: min(before.docks, other), larger: max(before.docks, other) }, after?.at)
}

// Returns the items in the span, and the nearest one on each side of it. The items are in order.
fn around<T>(items: [T], span: Span, time_of: fn(T) -> Moment) -> [T] {
  first = max(items.partition_point(item => time_of(item) <= span.start) - 1, 0)
  end = min(items.partition_point(item => time_of(item) < span.end) + 1, items.size)
  items[first..end]
}

// Even a bike that a van moved was there just as a rider left it, or just before one took it. This
// goes by the times as they're written, so that a file without seconds shows as many bikes.
fn is_shown(stay: Stay, at: Moment) -> Bool {
  is_parked = (stay.left_at else stay.arrival.latest) <= at < stay.departure.earliest
  is_in_hand = stay.left_at == at or stay.taken_at == at + 1us
  is_parked or (is_in_hand and stay.arrival.earliest < stay.departure.latest)
}

// Returns true if the trips show more than that many bikes as one is left or taken during the hour.
fn trips_show_more(stays: [Stay], hour: Span, bikes: Int) -> Bool {
  var moments = Set<Moment>()
  for stay in stays {
    if hour.has(stay.arrival.earliest) { moments.add(stay.arrival.earliest) }

    // A bike that's taken at 9:00, with no seconds, may have been last there in either hour.
    last = (stay.taken_at else stay.departure.latest) - 1us
    if hour.has(last) or hour.has(stay.departure.latest - 1us) { moments.add(last) }
  }

  moments.any(at => stays.count(stay => is_shown(stay, at)) > bikes)
}

// Limits an hour's highest stock to the station's docks, unless it's known to have overflowed them.
// Docks may have been added or removed at any time between two counts, so the larger one applies.
pub fn within_docks(
  extent: Extent,
  hour: Span,
  capacities: [Capacity],
  stays: [Stay],
  counts: [Count],
) -> Bounds {
  proved require are_counted_in_order(capacities)

  claim result.lowest == extent.widest.lowest and result.highest <= extent.widest.highest
  claim if result != extent.widest {
    every at: Moment {
      not (hour.has(at) and has_room(capacities, at, result.highest + 1))
    }
  }

  nearby = around(capacities, hour, capacity => capacity.at)
  if not nearby.any(capacity => capacity.at <= hour.start) { return extent.widest }
  docks = nearby.map(capacity => capacity.docks).max() else panic("one was just found")
  if extent.widest.highest <= docks
      or extent.surely_held > docks
      or trips_show_more(stays, hour, docks)
      or around(counts, hour, count => count.at).any(count => count.bikes > docks) {
    return extent.widest
  }

  Bounds { ..extent.widest, highest: docks }
}
