// Follows one station through the hours, and bounds its stock in each.
import ./bounds { Bounds }
import ./period { Span }
import ./stays { Stay }

// Goes forward through a station's stays, and keeps just those that matter to the span at hand.
type Cursor { waiting: [Stay], current: List<Stay> = [] }

fn Cursor.advance(edit self, span: Span) {
  begun = @waiting.partition_point(stay => stay.arrival.earliest < span.end)
  @current.extend(@waiting[..begun])
  @waiting = @waiting[begun..]
  @current.retain(stay => stay.departure.latest > span.start)
}

// Lists the moments inside the span at which a stay's share may change, with that stay's position.
fn turning_points(stays: [Stay], span: Span) -> List<(Moment, Size)> {
  var points = List<(Moment, Size)>()
  for index, stay in stays {
    for at in [
      stay.arrival.earliest,
      stay.arrival.latest,
      stay.departure.earliest,
      stay.departure.latest,
    ] {
      if span.start < at < span.end { points.push((at, index)) }
    }
  }

  points.sort()
  points
}

// Returns bounds that hold at every moment of the span.
fn bounds_through(stays: [Stay], span: Span) -> Bounds {
  var shares = stays.map(stay => bounds.share(stay, span.start)), total = Bounds {}
  for share in shares { total = total.plus(share) }

  var widest = total
  for together in turning_points(stays, span).chunks_by(point => point.0) {
    for (at, index) in together {
      share = bounds.share(stays[index], at)
      total = total.plus(share).minus(shares[index])
      shares[index] = share
    }

    widest = widest.joined(total)
  }

  widest
}

// All that's known about one station.
pub type History { stays: List<Stay> }

pub fn History.new(take stays: List<Stay>) -> History {
  stays.sort_by_int(stay => stay.arrival.earliest.micros())
  History { stays }
}

// Returns the bounds for each of the hours, which are in order.
pub fn History.by_hour(self, hours: [Span]) -> List<Bounds> {
  var cursor = Cursor { waiting: @stays }
  hours.map(hour => {
    cursor.advance(hour)
    bounds_through(cursor.current, hour)
  })
}
