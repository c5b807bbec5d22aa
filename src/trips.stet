// A trip, and the times and places that it's made of.

// A physical station, whatever numbers it has had.
pub type Station = distinct u32

// The moments at which something could have happened, including both ends. A recorded time is
// usually a single moment, but it's an hour wide if the clocks showed it twice.
pub data Window { earliest: Moment, latest: Moment } where earliest <= latest

pub fn Window.at(moment: Moment) -> Window { Window { earliest: moment, latest: moment } }

pub fn Window.has(self, moment: Moment) -> Bool { @earliest <= moment <= @latest }

pub fn Window.covers(self, other: Window) -> Bool {
  @earliest <= other.earliest and other.latest <= @latest
}

// Returns the smallest window that covers both.
pub fn Window.joined(self, other: Window) -> Window {
  Window { earliest: min(@earliest, other.earliest), latest: max(@latest, other.latest) }
}

// These move any part of the window that's after `at`, or before it, to `at`.
pub fn Window.until(self, at: Moment) -> Window {
  Window { earliest: min(@earliest, at), latest: min(@latest, at) }
}

pub fn Window.since(self, at: Moment) -> Window {
  Window { earliest: max(@earliest, at), latest: max(@latest, at) }
}

// Returns the moment, if the window has just one.
pub fn Window.only_moment(self) -> Moment? {
  if @earliest == @latest { @earliest } else { none }
}

// A trip's time that has no seconds means any moment of that minute.
pub type Precision = exact | to_the_minute

// True if a time that's written so could stand for that moment.
pub spec fn Precision.could_mean(self, written: Window, at: Moment) -> Bool {
  written.has(at) or (self == :to_the_minute and 0s <= at - written.latest < 60s)
}

// Widens a time as it's written to the end of all that it could mean.
pub fn Precision.widen(self, written: Window) -> Window {
  match self {
    :exact => written
    :to_the_minute => Window { ..written, latest: written.latest + 1m }
  }
}

// The same, without the minute's end, which is the next one's first moment.
pub fn Precision.moments(self, written: Window) -> Window {
  claim every at: Moment { result.has(at) == @could_mean(written, at) }

  match self {
    :exact => written
    :to_the_minute => Window { ..written, latest: written.latest + (1m - 1us) }
  }
}

// Where a row was read. `file` is a position in the list of trip files.
pub data Source { file: Size, line: Size }

// A station is none if the record doesn't name one, as when a bike is left away from any dock.
// `start` and `end` are the times as they're written, which decide the trips' order.
pub data Trip {
  from: Station?,
  to: Station?,
  start: Window,
  end: Window,
  source: Source,
  start_precision: Precision = :exact,
  end_precision: Precision = :exact,
} where start.earliest <= end.earliest, start.latest <= end.latest

// True if the trip could really have started then. It started no later than an end that has
// seconds.
pub spec fn Trip.could_start(self, at: Moment) -> Bool {
  @start_precision.could_mean(@start, at) and (@end_precision != :exact or at <= @end.latest)
}

fn Trip.until_exact_end(self, start: Window) -> Window {
  if @end_precision == :exact { start.until(@end.latest) } else { start }
}

pub fn Trip.start_moments(self) -> Window {
  claim every at: Moment { result.has(at) == @could_start(at) }

  @until_exact_end(@start_precision.moments(@start))
}

// These are when the bike could really have been taken, and left.
pub fn Trip.departure(self) -> Window {
  claim every at: Moment {
    if @could_start(at) { result.has(at) }
  }

  // The bike has surely gone from one station by the time that it's surely at the next.
  claim result.latest <= @arrival().latest

  @until_exact_end(@start_precision.widen(@start))
}

pub fn Trip.arrival(self) -> Window { @end_precision.widen(@end) }

// Returns the trip as if it had ended when it began, at no station.
pub fn Trip.closed(self) -> Trip {
  Trip { ..self, to: none, end: @start, end_precision: @start_precision }
}

// Returns true if this trip was surely over by the time `later` began. Two trips that both took no
// time at the same moment have no known order, so neither precedes the other.
pub fn Trip.precedes(self, later: Trip) -> Bool {
  @end.latest <= later.start.earliest and @start.latest < later.end.latest
}

pub fn Trip.overlaps(self, other: Trip) -> Bool {
  // Each may have started before the other ended, or both may have taken no time at one moment.
  spec may_cross = @start.earliest < other.end.latest and other.start.earliest < @end.latest
  spec may_coincide = @start.latest == @end.latest == other.start.latest == other.end.latest
  claim result == (may_cross or may_coincide)

  not @precedes(other) and not other.precedes(self)
}
