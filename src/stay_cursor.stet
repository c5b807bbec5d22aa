// Goes forward through a station's stays, and keeps just those that matter to the span at hand.
import ./bounds { Anchor, highest_by, lowest_by }
import ./spans { Span }
import ./stays { Stay }

part proofs/stay_cursor

// `current` has the stays that may be possible during the last span that it advanced to.
pub type Cursor { waiting: [Stay], pub readonly current: List<Stay> = [] }
  claim arrive_in_order(@waiting)

pub spec fn arrive_in_order(stays: [Stay]) -> Bool {
  stays.sorted((a, b) => a.arrival.earliest < b.arrival.earliest)
}

pub spec fn possible_at(stays: [Stay], at: Moment) -> [Stay] {
  stays.filter(stay => stay.is_possible(at))
}

pub spec fn Cursor.possible_at(self, at: Moment) -> [Stay] {
  possible_at(@current, at) + possible_at(@waiting, at)
}

pub fn Cursor.new(stays: [Stay]) -> Cursor {
  proved require arrive_in_order(stays)

  Cursor { waiting: stays }
}

pub fn Cursor.advance(edit self, span: Span) {
  claim every at: Moment {
    if span.start <= at { @possible_at(at) == (old self).possible_at(at) }
  }

  claim every at: Moment {
    if at < span.end { @possible_at(at) == possible_at(@current, at) }
  }

  spec before = self
  begun = @waiting.partition_point(stay => stay.arrival.earliest < span.end)
  @current.extend(@waiting[..begun])
  @waiting = @waiting[begun..]
  @current.retain(stay => stay.departure.latest > span.start)
  prove every at: Moment {
    if span.start <= at { @possible_at(at) == before.possible_at(at) }
  } by {
    only_the_past_is_dropped(before.current, before.waiting, begun, span.start, at)
  }
}
