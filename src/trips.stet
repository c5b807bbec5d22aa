// A trip, and the times and places that it's made of.

// A physical station, whatever numbers it has had.
pub type Station = distinct u32

// The moments at which something could have happened, including both ends. A recorded time is
// usually a single moment, but it's an hour wide if the clocks showed it twice.
pub data Window { earliest: Moment, latest: Moment } where earliest <= latest

pub fn Window.at(moment: Moment) -> Window { Window { earliest: moment, latest: moment } }

pub fn Window.has(self, moment: Moment) -> Bool { @earliest <= moment <= @latest }

pub fn Window.covers(self, other: Window) -> Bool {
  @earliest <= other.earliest and other.latest <= @latest
}

// Returns the smallest window that covers both.
pub fn Window.joined(self, other: Window) -> Window {
  Window { earliest: min(@earliest, other.earliest), latest: max(@latest, other.latest) }
}

// Where a row was read. `file` is a position in the list of trip files.
pub data Source { file: Size, line: Size }

// A station is none if the record doesn't name one, as when a bike is left away from any dock.
pub data Trip { from: Station?, to: Station?, start: Window, end: Window, source: Source }
  where start.earliest <= end.earliest, start.latest <= end.latest

// Returns true if this trip was surely over by the time `later` began. Two trips that both took no
// time at the same moment have no known order, so neither precedes the other.
pub fn Trip.precedes(self, later: Trip) -> Bool {
  @end.latest <= later.start.earliest and @start.latest < later.end.latest
}

pub fn Trip.overlaps(self, other: Trip) -> Bool {
  // Each may have started before the other ended, or both may have taken no time at one moment.
  spec may_cross = @start.earliest < other.end.latest and other.start.earliest < @end.latest
  spec may_coincide = @start.latest == @end.latest == other.start.latest == other.end.latest
  claim result == (may_cross or may_coincide)

  not @precedes(other) and not other.precedes(self)
}
