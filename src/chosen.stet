// The days that the reports are about.
import time { Date }
import ./chain { Overlap }
import ./spans { Span }
import ./times { Calendar }
import ./trip_files { BadRow }
import ./trips { Trip, Window }

// The time from `start` until just before `end`. Either is none if it's left open.
pub data Chosen { start: Moment? = none, end: Moment? = none }

// Both days are included.
pub fn Chosen.new(first: Date?, last: Date?, calendar: Calendar) -> Chosen {
  // Nothing comes after the last day of 9999, so that leaves the end open too.
  next = last?.plus_days(1)
  Chosen {
    start: first.map(day => calendar.start_of_day(day)),
    end: next.map(day => calendar.start_of_day(day)),
  }
}

pub fn Chosen.has(self, at: Moment) -> Bool {
  (@start is not some(start) or start <= at) and (@end is not some(end) or at < end)
}

pub fn Chosen.covers(self, span: Span) -> Bool {
  claim result == every at: Moment {
    if span.has(at) { @has(at) }
  }

  @has(span.start) and @has(span.moments().latest)
}

pub fn Chosen.touches(self, window: Window) -> Bool {
  claim result == any at: Moment { window.has(at) and @has(at) }

  first = max(window.earliest, @start else window.earliest)
  window.has(first) and @has(first)
}

// What has no known time may belong to any day.
pub fn Chosen.may_have(self, when: Window?) -> Bool { @touches(when else return true) }

pub fn Chosen.has_trip(self, trip: Trip) -> Bool { @touches(trip.start) }

pub fn Chosen.has_bad_row(self, row: BadRow) -> Bool {
  @may_have(row.start) or (row.end is some(end) and @touches(end))
}

pub fn Chosen.has_overlap(self, overlap: Overlap) -> Bool {
  claim result
    == (@has_trip(overlap.first) or @has_trip(overlap.second) or any at: Moment {
      @has(at) and is_under_way(overlap.first, at) and is_under_way(overlap.second, at)
    })

  Overlap { first, second } = overlap
  if @has_trip(first) or @has_trip(second) { return true }
  start = @start else return false
  @has(start) and is_under_way(first, start) and is_under_way(second, start)
}

fn is_under_way(trip: Trip, at: Moment) -> Bool { trip.start.earliest <= at < trip.end.latest }
