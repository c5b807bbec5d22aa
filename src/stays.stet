// Works out where a bike stood, or could have stood, between its rides.
import ./chain { Chain, are_consecutive, consecutive_trips_are_neighbors }
import ./holes { Holes }
import ./moves { Move }
import ./trips { Station, Trip, Window }

part proofs/stays

// A bike is at the station from the moment that it arrives until just before it departs. If the two
// windows overlap, it may not have been there at all.
pub data Stay {
  station: Station,
  arrival: Window,
  departure: Window,
  left_at: Moment? = none,   // when a rider left it there, as that's written
  taken_at: Moment? = none,  // when one took it
} where arrival.earliest <= departure.earliest, arrival.latest <= departure.latest

pub fn Stay.is_certain(self, at: Moment) -> Bool { @arrival.latest <= at < @departure.earliest }

pub fn Stay.is_possible(self, at: Moment) -> Bool { @arrival.earliest <= at < @departure.latest }

spec fn never_coincide(a: Stay, b: Stay) -> Bool {
  a.station != b.station or every at: Moment { not (a.is_possible(at) and b.is_possible(at)) }
}

// True if a bike with these stays never counts twice at a station.
pub spec fn never_counts_twice(stays: [Stay]) -> Bool {
  every j in 0..stays.size {
    every i in 0..j { never_coincide(stays[i], stays[j]) }
  }
}

// True if the ride had surely started by the time that it may have ended.
pub spec fn is_clear(ride: Trip) -> Bool { ride.departure().latest <= ride.end.earliest }

// These are beyond the years 0 to 9999, so they're before and after anything in a file.
const distant_past = Moment.from_seconds(-500_000_000_000)
const distant_future = Moment.from_seconds(500_000_000_000)

// The time between two runs, or before a bike's first or after its last. `window` is all that it
// could really have been, and `written` goes by the times as they're written.
type Gap { before: [Trip], after: [Trip], window: Window, written: Window }

fn gap_before(chain: Chain, at: Size) -> Gap {
  require at <= chain.runs.size

  is_first = at == 0
  is_last = at == chain.runs.size
  earliest = if is_first { distant_past } else { chain.runs[at - 1].end.earliest }
  Gap {
    before: if is_first { [] } else { chain.runs[at - 1].trips },
    after: if is_last { [] } else { chain.runs[at].trips },
    window: Window {
      earliest,
      latest: if is_last { distant_future } else { chain.runs[at].last_departure() },
    },
    written: Window {
      earliest,
      latest: if is_last { distant_future } else { chain.runs[at].start.latest },
    },
  }
}

// Returns the false starts that don't fit a bike that stayed put or made one move.
fn Gap.strays(self, false_starts: [Trip]) -> List<Trip> {
  claim every trip in result { false_starts.has(trip) }
  claim if @before is [left] and @after is [taken] and left.to == taken.from {
    result.is_empty() == every trip in false_starts {
      trip.from == left.to
        and @written.earliest <= trip.start.latest
        and trip.end.earliest <= @written.latest
    }
  }

  if false_starts.is_empty() { return [] }
  left_at = Set.of(@before.map(ride => ride.to))
  taken_from = Set.of(@after.map(ride => ride.from))
  var strays = List<Trip>(), has_moved = false
  for trip in false_starts {
    is_in_gap = @written.earliest <= trip.start.latest and trip.end.earliest <= @written.latest
    is_where_left = left_at.has(trip.from)
    is_where_taken = taken_from.has(trip.from)
    if not is_in_gap or not (is_where_taken or (is_where_left and not has_moved)) {
      strays.push(trip)
    } else if not is_where_left {
      has_moved = true
    }
  }

  strays
}

// Returns the stay of a bike that was taken from the station where it was left.
fn Gap.stay_in_place(self) -> Stay? {
  [before] = @before else return none
  [after] = @after else return none
  if before.to != after.from { return none }
  Stay {
    station: try before.to,
    arrival: before.arrival().until(@window.latest),
    departure: after.departure(),
    left_at: before.end.only_moment(),
    taken_at: after.start.only_moment(),
  }
}

// Returns the stays of a bike that went away or turned up at an unknown moment of the gap.
fn Gap.stays_around_move(self) -> List<Stay> {
  claim every stay in result { stay.departure.earliest <= stay.arrival.latest }

  var stays = List<Stay>()
  if @before is [trip] and trip.to is some(station) {
    stays.push(Stay {
      station,
      arrival: trip.arrival().until(@window.latest),
      departure: Window { ..@window, earliest: trip.end.earliest },
      left_at: trip.end.only_moment(),
    })
  }

  if @after is [trip] and trip.from is some(station) {
    stays.push(Stay {
      station,
      arrival: Window { ..@window, latest: trip.departure().latest },
      departure: trip.departure(),
      taken_at: trip.start.only_moment(),
    })
  }

  stays
}

// Returns the stays of a bike whose missing rides may have taken it away and back at any time.
fn Gap.stays_across_hole(self) -> List<Stay> {
  claim every stay in result { stay.departure.earliest <= stay.arrival.latest }
  claim if @before is [trip] { may_be_at(result, trip.to, @window.earliest, @window.latest) }
  claim if @after is [trip] {
    may_be_at(result, trip.from, @window.earliest, @window.latest)
  }

  stays = if @stay_in_place() is some(stay) { [stay] } else { @stays_around_move() }
  stays.map(stay => Stay { ..stay, arrival: @window, departure: @window })
}

// The stay of a bike whose records disagree, so that it may have come and gone at any moments of
// one window.
type Doubt = Stay where it.arrival == it.departure

fn doubt_at(station: Station, window: Window) -> Doubt {
  Stay { station, arrival: window, departure: window }
}

fn Gap.doubts(self, false_starts: [Trip]) -> List<Doubt> {
  claim every trip in @before {
    if trip.to is some(station) { result.has(doubt_at(station, @window)) }
  }

  claim every trip in @after {
    if trip.from is some(station) { result.has(doubt_at(station, @window)) }
  }

  named = @before.map(trip => trip.to)
    + @after.map(trip => trip.from)
    + false_starts.map(trip => trip.from)
  named.filter_map(station => doubt_at(try station, @window))
}

spec fn is_in_doubt(doubts: [Doubt], at: Moment) -> Bool {
  any doubt in doubts { doubt.is_possible(at) }
}

// Joins the doubts that overlap at a station, so that the bike counts only once there.
fn join_doubts(take doubts: List<Doubt>) -> List<Doubt> {
  claim every doubt in old doubts {
    may_be_at(result, doubt.station, doubt.arrival.earliest, doubt.departure.latest)
  }

  claim never_counts_twice(result)
  claim every stay in result {
    every at: Moment {
      if stay.is_possible(at) { is_in_doubt(old doubts, at) }
    }
  }

  doubts.sort_by(doubt => (Int(doubt.station), doubt.arrival.earliest))
  var joined = List<Doubt>()
  for at, doubt in doubts {
    invariant every i in 0..at {
      any wider in joined {
        wider.station == doubts[i].station and wider.arrival.covers(doubts[i].arrival)
      }
    }

    invariant if joined.last() is some(last) {
      at > 0
        and last.station == doubts[at - 1].station
        and last.arrival.earliest <= doubts[at - 1].arrival.earliest
    }

    invariant every j in 0..joined.size {
      every i in 0..j {
        Int(joined[i].station) < Int(joined[j].station)
          or (joined[i].station == joined[j].station
            and joined[i].departure.latest <= joined[j].arrival.earliest)
      }
    }

    if edit joined.last() is some(last)
        and last.station == doubt.station
        and doubt.arrival.earliest < last.departure.latest {
      last = doubt_at(last.station, last.arrival.joined(doubt.arrival))
    } else {
      joined.push(doubt)
    }
  }

  joined
}

spec fn trips_of(chain: Chain, at: Int) -> [Trip] { chain.runs.get(at)?.trips else [] }

spec fn gap_start(chain: Chain, at: Int) -> Moment {
  chain.runs.get(at - 1)?.end.earliest else distant_past
}

spec fn gap_end(chain: Chain, at: Int) -> Moment {
  chain.runs.get(at)?.last_departure() else distant_future
}

// True if the bike may be at the station for all of that time, or no station is named.
spec fn may_be_at(stays: [Stay], station: Station?, from: Moment, until: Moment) -> Bool {
  station is none or any stay in stays {
    stay.station == station and stay.arrival.earliest <= from and until <= stay.departure.latest
  }
}

spec fn cover_gap(stays: [Stay], chain: Chain, at: Int) -> Bool {
  (from, until) = (gap_start(chain, at), gap_end(chain, at))
  every trip in trips_of(chain, at - 1) { may_be_at(stays, trip.to, from, until) }
    and every trip in trips_of(chain, at) { may_be_at(stays, trip.from, from, until) }
}

// True if no false start between the two trips suggests that the bike left the first one's station.
spec fn is_undisturbed(before: Trip, after: Trip, false_starts: [Trip]) -> Bool {
  every trip in false_starts {
    if before.start.earliest < trip.start.earliest <= after.start.earliest {
      trip.from == before.to
        and before.end.earliest <= trip.start.latest
        and trip.end.earliest <= after.start.latest
    }
  }
}

// The stay before the run at this position, if all the records agree that the bike stayed put, and
// none may be missing.
spec fn parked_before(chain: Chain, at: Int, false_starts: [Trip], holes: Holes) -> Stay? {
  if 1 <= at < chain.runs.size
      and chain.runs[at - 1].trips is [before]
      and chain.runs[at].trips is [after]
      and before.to is some(station)
      and after.from == station
      and is_undisturbed(before, after, false_starts)
      and not holes.has_one_between(before, after) {
    return Stay {
      station,
      arrival: before.arrival().until(after.departure().latest),
      departure: after.departure(),
      left_at: before.end.only_moment(),
      taken_at: after.start.only_moment(),
    }
  }

  none
}

pub data Whereabouts { stays: List<Stay>, strays: List<Trip> }

pub fn find(chain: Chain, false_starts: [Trip], holes: Holes) -> Whereabouts {
  // The bike is never certainly in two places at once, or counted twice in one.
  claim every at: Moment {
    every j in 0..result.stays.size {
      every i in 0..j {
        not (result.stays[i].is_certain(at) and result.stays[j].is_certain(at))
      }
    }
  }

  // Nor is it certainly at a station while someone may be riding it.
  claim every at: Moment {
    every stay in result.stays {
      every run in chain.runs {
        not (stay.is_certain(at) and run.start.earliest <= at < run.end.latest)
      }
    }
  }

  // It's certainly at a station wherever it stayed put, and nowhere else.
  claim every at in 1..chain.runs.size {
    if parked_before(chain, at, false_starts, holes) is some(stay) { result.stays.has(stay) }
  }

  claim every stay in result.stays {
    if stay.arrival.latest < stay.departure.earliest {
      any at in 1..chain.runs.size { parked_before(chain, at, false_starts, holes) == stay }
    }
  }

  // For the whole of each gap, it may be wherever the trips on either side say.
  claim every at in 0..chain.runs.size + 1 { cover_gap(result.stays, chain, at) }

  // It counts just once at a station, unless a ride may end before it has surely started.
  claim if has_clear_rides(chain) { never_counts_twice(result.stays) }

  in_order = false_starts.sorted_by(trip => trip.start.earliest)
  var settled = List<Stay>()
  var unsettled = List<Stay>()
  var doubts = List<Doubt>()
  var strays = List<Trip>()
  var placed = 0
  for at in 0..chain.runs.size + 1 {
    invariant every stay in settled {
      at > 0
        and (at > chain.runs.size or stay.departure.earliest <= chain.runs[at - 1].start.earliest)
    }

    invariant every j in 0..settled.size {
      every i in 0..j { settled[i].departure.earliest <= settled[j].arrival.latest }
    }

    invariant every stay in unsettled { stay.departure.earliest <= stay.arrival.latest }
    invariant every i in 0..at {
      if parked_before(chain, i, false_starts, holes) is some(stay) { settled.has(stay) }
    }

    invariant every stay in settled {
      any i in 0..at { parked_before(chain, i, false_starts, holes) == stay }
    }

    invariant every i in 0..at { gap_is_allowed_for(chain, i, settled, unsettled, doubts) }
    invariant if has_clear_rides(chain) { none_coincide(settled, unsettled, doubts) }
    invariant if has_clear_rides(chain) and at <= chain.runs.size {
      are_over_before(chain, at, settled, unsettled, doubts)
    }

    invariant 0 <= placed <= in_order.size
    invariant if at <= chain.runs.size {
      every i, trip in in_order {
        (i < placed) == (at > 0 and trip.start.earliest <= chain.runs[at - 1].start.earliest)
      }
    }

    proof gaps_follow_one_another(chain, at)
    gap = gap_before(chain, at)
    count = in_order[placed..].partition_point(
      trip => gap.after.is_empty() or trip.start.earliest <= gap.after[0].start.earliest
    )
    in_gap = in_order[placed..placed + count]
    placed += count

    astray = gap.strays(in_gap)
    if gap.before.size > 1 or gap.after.size > 1 or not astray.is_empty() {
      doubts.append(gap.doubts(in_gap))
      strays.append(astray)
    } else if gap.before is [before] and gap.after is [after] and holes.lie_between(before, after) {
      unsettled.append(gap.stays_across_hole())
    } else if gap.stay_in_place() is some(stay) {
      settled.push(stay)
    } else {
      unsettled.append(gap.stays_around_move())
    }
  }

  spec all_doubts = doubts
  doubtful = join_doubts(doubts)
  proof all_are_allowed_for(settled, unsettled, all_doubts, doubtful)
  proof joining_counts_nothing_twice(settled, unsettled, all_doubts, doubtful)
  prove every stay in settled {
    every run in chain.runs {
      run.end.latest <= stay.arrival.latest or stay.departure.earliest <= run.start.earliest
    }
  }

  Whereabouts { stays: settled + unsettled + doubtful, strays }
}

fn Stay.until(self, at: Moment) -> Stay {
  Stay { ..self, arrival: @arrival.until(at), departure: @departure.until(at) }
}

fn Stay.since(self, at: Moment) -> Stay {
  Stay { ..self, arrival: @arrival.since(at), departure: @departure.since(at) }
}

spec fn is_possible_at(stays: [Stay], station: Station, at: Moment) -> Bool {
  any stay in stays { stay.station == station and stay.is_possible(at) }
}

spec fn certain_stays(stays: [Stay], station: Station, at: Moment) -> Int {
  stays.count(stay => stay.station == station and stay.is_certain(at))
}

// After a ride that ends in the minute when it starts, or in the same repeated or skipped hour, the
// bike may be back at a station before it has surely left. This makes one doubtful stay of the time
// that two share, so that it counts once. Joining the two would hide from the counts that the bike
// may have been out in between.
pub fn merge_shared_time(take stays: List<Stay>, rides: [Trip]) -> List<Stay> {
  claim result == old stays or any ride in rides {
    ride.end.earliest < ride.start.latest
      or (ride.start_precision == :to_the_minute and ride.end.earliest < ride.start.latest + 1m)
  }

  claim never_counts_twice(result)
    or (result == old stays and every ride in rides { is_clear(ride) })

  // It leaves out no place where the bike may have been, and makes it no more certain anywhere.
  claim every at: Moment {
    every stay in old stays {
      if stay.is_possible(at) { is_possible_at(result, stay.station, at) }
    }
  }

  claim every at: Moment {
    every station: Station {
      certain_stays(result, station, at) <= certain_stays(old stays, station, at)
    }
  }

  if not rides.any(ride => ride.end.earliest < ride.departure().latest) { return stays }

  stays.sort_by(stay => (Int(stay.station), stay.arrival.earliest, stay.departure.latest))
  var merged = List<Stay>()
  for done, stay in stays {
    invariant every at: Moment {
      every i in 0..done {
        if stays[i].is_possible(at) { is_possible_at(merged, stays[i].station, at) }
      }
    }

    invariant if merged.last() is some(last) {
      done > 0 and last.station == stays[done - 1].station and every at: Moment {
        if stays[done - 1].arrival.earliest <= at < last.departure.latest {
          is_possible_at(merged, last.station, at)
        }
      }
    }

    invariant every at: Moment {
      every station: Station {
        certain_stays(merged, station, at) <= certain_stays(stays[..done], station, at)
      }
    }

    invariant every j in 0..merged.size {
      every i in 0..j {
        Int(merged[i].station) < Int(merged[j].station)
          or (merged[i].station == merged[j].station
            and merged[i].departure.latest <= merged[j].arrival.earliest)
      }
    }

    if merged.last() is some(last)
        and last.station == stay.station
        and stay.arrival.earliest < last.departure.latest {
      shared = Window {
        earliest: max(last.arrival.earliest, stay.arrival.earliest),
        latest: last.departure.latest,
      }

      merged[merged.size - 1] = last.until(shared.earliest)
      merged.push(doubt_at(stay.station, shared))
      merged.push(stay.since(shared.latest))
    } else {
      merged.push(stay)
    }
  }

  merged
}
