// The days that the reports are about.
import time { Date }
import ./period { Span }
import ./times { Calendar }

// The time from `start` until just before `end`. Either is none if it's left open.
pub data Chosen { start: Moment? = none, end: Moment? = none }

// Both days are included.
pub fn Chosen.new(first: Date?, last: Date?, calendar: Calendar) -> Chosen {
  // Nothing comes after the last day of 9999, so that leaves the end open too.
  next = last?.plus_days(1)
  Chosen {
    start: first.map(day => calendar.start_of_day(day)),
    end: next.map(day => calendar.start_of_day(day)),
  }
}

pub fn Chosen.has(self, at: Moment) -> Bool {
  (@start is not some(start) or start <= at) and (@end is not some(end) or at < end)
}

pub fn Chosen.covers(self, span: Span) -> Bool {
  claim result == every at: Moment {
    if span.has(at) { @has(at) }
  }

  @has(span.start) and @has(span.end - 1us)
}
