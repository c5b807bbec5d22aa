// Lists when and where each bike is free for a count to take.
import ./chain { Chain }
import ./spans { Span }
import ./stays { Stay }
import ./trips { Station }

// The bike may be at the station at any moment of the span.
pub data Chance { bike: Size, station: Station, span: Span }

spec fn is_elsewhere(stays: [Stay], station: Station, at: Moment) -> Bool {
  any stay in stays { stay.station != station and stay.is_certain(at) }
}

// True if the bike is surely on a ride that overlaps no other. Of two that overlap, one is wrong.
spec fn is_riding(chain: Chain, at: Moment) -> Bool {
  any run in chain.runs {
    run.trips is [ride] and ride.departure().latest <= at < ride.end.earliest
  }
}

// Throughout the span, the bike is surely at the station, or on a ride if there's none.
data Alibi { station: Station?, span: Span }

spec fn has_alibi(alibis: [Alibi], station: Station, at: Moment) -> Bool {
  any alibi in alibis { alibi.station != station and alibi.span.has(at) }
}

// True if each alibi is over before the next one begins.
fn follow_one_another(alibis: [Alibi]) -> Bool {
  every i in 1..alibis.size { alibis[i - 1].span.end <= alibis[i].span.start }
}

// Returns a bike's alibis in order.
fn alibis_of(stays: [Stay], chain: Chain) -> List<Alibi> {
  claim every station: Station {
    every at: Moment {
      has_alibi(result, station, at) == (is_elsewhere(stays, station, at) or is_riding(chain, at))
    }
  }

  parked = stays.filter_map(stay => Alibi {
    station: stay.station,
    span: try Span.between(stay.arrival.latest, stay.departure.earliest),
  })

  riding = chain.runs.filter_map(run => {
    [ride] = run.trips else return none
    Alibi { station: none, span: try Span.between(ride.departure().latest, ride.end.earliest) }
  })

  var alibis = parked + riding
  alibis.sort_by_int(alibi => alibi.span.start.micros())
  alibis
}

// Splits a stay around the times when the bike is surely somewhere else. After a ride without
// seconds, a later one that has them can make it so while the stay is still possible.
fn split_stay(bike: Size, stay: Stay, alibis: [Alibi]) -> List<Chance> {
  proved require follow_one_another(alibis)

  claim every chance in result { chance.bike == bike and chance.station == stay.station }
  claim every at: Moment {
    (any chance in result { chance.span.has(at) })
      == (stay.is_possible(at) and not has_alibi(alibis, stay.station, at))
  }

  var chances = List<Chance>(), start = stay.arrival.earliest
  first = alibis.partition_point(alibi => alibi.span.end <= stay.arrival.earliest)
  for next in first..alibis.size {
    invariant every chance in chances { chance.bike == bike and chance.station == stay.station }
    invariant start == stay.arrival.earliest or any i in first..next { start == alibis[i].span.end }
    invariant every at: Moment {
      (start <= at < stay.departure.latest or any chance in chances { chance.span.has(at) })
        == (stay.is_possible(at) and not has_alibi(alibis[..next], stay.station, at))
    }

    invariant every chance in chances {
      chance.span.end <= start and any i in first..next { chance.span.end == alibis[i].span.start }
    }

    alibi = alibis[next]
    if stay.departure.latest <= alibi.span.start { break }
    if alibi.station == stay.station { continue }
    if Span.between(start, alibi.span.start) is some(span) {
      chances.push(Chance { bike, station: stay.station, span })
    }

    start = alibi.span.end
  }

  if Span.between(start, stay.departure.latest) is some(span) {
    chances.push(Chance { bike, station: stay.station, span })
  }

  chances
}

// Takes all of a bike's stays and rides, and returns its chances at the `counted` stations.
pub fn chances_of(bike: Size, stays: [Stay], chain: Chain, counted: Set<Station>) -> List<Chance> {
  // A count can take the bike wherever it's possible, unless it's certain elsewhere or on a ride.
  claim every chance in result { chance.bike == bike }
  claim every chance in result {
    every at: Moment {
      if chance.span.has(at) {
        not is_elsewhere(stays, chance.station, at) and not is_riding(chain, at)
      }
    }
  }

  claim every stay in stays {
    every at: Moment {
      if counted.has(stay.station)
          and stay.is_possible(at)
          and not is_elsewhere(stays, stay.station, at)
          and not is_riding(chain, at) {
        any chance in result { chance.station == stay.station and chance.span.has(at) }
      }
    }
  }

  if counted.is_empty() { return [] }
  alibis = alibis_of(stays, chain)
  if not follow_one_another(alibis) { panic("a bike is never surely in two places") }
  var chances = List<Chance>()
  for stay in stays {
    if counted.has(stay.station) { chances.append(split_stay(bike, stay, alibis)) }
  }

  chances
}

// All the bikes' chances, in the order that they begin.
pub type Chances { pub readonly in_order: List<Chance> }

pub fn Chances.new(take chances: List<Chance> = []) -> Chances {
  chances.sort_by_int(chance => chance.span.start.micros())
  Chances { in_order: chances }
}
