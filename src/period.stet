// The hours that the trip files cover.
import time { Date, YearMonth }
import ./times { Calendar }
import ./trips { Window }

// The time from `start` until just before `end`.
pub data Span { start: Moment, end: Moment } where start < end

pub fn Span.has(self, at: Moment) -> Bool { @start <= at < @end }

pub fn Span.micros(self) -> Int { (@end - @start).micros() }

pub fn are_in_order(spans: [Span]) -> Bool {
  every i in 1..spans.size { spans[i - 1].end <= spans[i].start }
}

pub spec fn have(spans: [Span], at: Moment) -> Bool {
  any span in spans { span.has(at) }
}

// True if each span ends some time before any later one starts.
pub spec fn never_touch(spans: [Span]) -> Bool {
  every later in 0..spans.size {
    every earlier in 0..later { spans[earlier].end < spans[later].start }
  }
}

// Makes one span of those that touch.
pub fn joined(spans: [Span]) -> List<Span> {
  require are_in_order(spans)

  claim every at: Moment { have(result, at) == have(spans, at) }
  claim never_touch(result)

  var found = List<Span>()
  for done, span in spans {
    invariant every at: Moment { have(found, at) == have(spans[..done], at) }
    invariant never_touch(found)
    invariant if found.last() is some(last) { done > 0 and last.end == spans[done - 1].end }

    if edit found.last() is some(last) and last.end == span.start {
      last.end = span.end
    } else {
      found.push(span)
    }
  }

  found
}

// Months in which no trip starts, between two that have trips.
pub data Break { first: YearMonth, last: YearMonth, window: Window }

const shortest_lull_days = 21

// So many days without a trip, between two that have trips, that a file may be missing. `months`
// has the whole months among them.
pub data Lull { first: Date, last: Date, window: Window, months: Break? }

pub data Day { date: Date, span: Span }

// Whole days, from the first trip's to the last one's, without the breaks. Nothing is known about
// those, and one mistyped year would otherwise add centuries of hours.
pub data Period {
  hours: List<Span> = [],
  days: List<Day> = [],
  breaks: List<Break> = [],
  lulls: List<Lull> = [],
}

pub fn Period.has(self, at: Moment) -> Bool {
  claim if are_in_order(@hours) {
    result == any hour in @hours { hour.has(at) }
  }

  @hours.get(@hours.partition_point(hour => hour.end <= at)) is some(hour) and hour.start <= at
}

pub fn Period.is_in_lull(self, at: Moment) -> Bool {
  next = @lulls.get(@lulls.partition_point(lull => lull.window.latest < at))
  next is some(lull) and lull.window.has(at)
}

pub fn Period.days_outside_lulls(self) -> List<Day> {
  @days.filter(day => not @is_in_lull(day.span.start))
}

// Takes the positions of some hours, in order, and joins those that touch.
pub fn Period.spans_of(self, positions: [Size]) -> List<Span> {
  joined(positions.map(position => @hours[position]))
}

fn hours_of(day: Date, calendar: Calendar) -> List<Span> {
  next_day = day.plus_days(1) else panic("the year 9999 is refused")
  midnight = calendar.start_of_day(next_day)
  var hours = List<Span>(), start = calendar.start_of_day(day)
  while start < midnight {
    end = min(start + 1h, midnight)  // Some clocks change by half an hour.
    hours.push(Span { start, end })
    start = end
  }

  hours
}

fn Period.add_day(edit self, date: Date, calendar: Calendar) {
  hours = hours_of(date, calendar)
  last = hours.last() else return  // Some clocks have skipped a whole day.
  @days.push(Day { date, span: Span { start: hours[0].start, end: last.end } })
  @hours.extend(hours)
}

// Returns the moments from the start of `first` until just before that of `next`.
fn window_of(first: Date, next: Date, calendar: Calendar) -> Window {
  Window { earliest: calendar.start_of_day(first), latest: calendar.start_of_day(next) - 1us }
}

fn break_between(earlier: YearMonth, later: YearMonth, calendar: Calendar) -> Break? {
  if earlier.months_until(later) <= 1 { return none }
  first = try earlier.plus_months(1)
  Break {
    first,
    last: try later.plus_months(-1),
    window: window_of(first.first_day(), later.first_day(), calendar),
  }
}

fn lull_between(earlier: Date, later: Date, calendar: Calendar) -> Lull? {
  if later.day_number() - earlier.day_number() - 1 < shortest_lull_days { return none }
  first = try earlier.plus_days(1)
  Lull {
    first,
    last: try later.plus_days(-1),
    window: window_of(first, later, calendar),
    months: break_between(earlier.year_month(), later.year_month(), calendar),
  }
}

// `days` are those on which a trip starts.
pub fn Period.new(days: Set<Date>, calendar: Calendar) -> Period {
  in_order = days.keys().sorted()
  first = in_order.first() else return Period {}
  last = in_order[in_order.size - 1]
  var months = in_order.map(day => day.year_month()), period = Period {}
  months.dedup()
  for at, month in months {
    if at > 0 and break_between(months[at - 1], month, calendar) is some(found) {
      period.breaks.push(found)
    }

    for day in month.first_day().through(month.last_day()) {
      if first <= day <= last { period.add_day(day, calendar) }
    }
  }

  for at in 1..in_order.size {
    if lull_between(in_order[at - 1], in_order[at], calendar) is some(lull) {
      period.lulls.push(lull)
    }
  }

  period
}
