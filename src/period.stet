// The hours that the trip files cover.
import time { Date, YearMonth }
import ./spans { Span, are_in_order, joined }
import ./times { Calendar }

// The whole calendar months in a lull.
pub data Months { first: YearMonth, last: YearMonth, span: Span }

const shortest_lull_days = 21

// So many days without a trip, between two that have trips, that a file may be missing.
pub data Lull { first: Date, last: Date, span: Span, months: Months? }

pub data Day { date: Date, span: Span }

// Whole days, from the first trip's to the last one's, without the lulls' whole months. Nothing is
// known about those, and one mistyped year would otherwise add centuries of hours.
pub data Period { hours: List<Span> = [], days: List<Day> = [], lulls: List<Lull> = [] }

pub fn Period.has(self, at: Moment) -> Bool {
  claim if are_in_order(@hours) {
    result == any hour in @hours { hour.has(at) }
  }

  @hours.get(@hours.partition_point(hour => hour.end <= at)) is some(hour) and hour.start <= at
}

pub fn Period.is_in_lull(self, at: Moment) -> Bool {
  next = @lulls.get(@lulls.partition_point(lull => lull.span.end <= at))
  next is some(lull) and lull.span.has(at)
}

pub fn Period.days_outside_lulls(self) -> List<Day> {
  @days.filter(day => not @is_in_lull(day.span.start))
}

// Takes the positions of some hours, in order, and joins those that touch.
pub fn Period.spans_of(self, positions: [Size]) -> List<Span> {
  joined(positions.map(position => @hours[position]))
}

fn hours_of(day: Date, calendar: Calendar) -> List<Span> {
  next_day = day.plus_days(1) else panic("the year 9999 is refused")
  midnight = calendar.start_of_day(next_day)
  var hours = List<Span>(), start = calendar.start_of_day(day)
  while start < midnight {
    end = min(start + 1h, midnight)  // Some clocks change by half an hour.
    hours.push(Span { start, end })
    start = end
  }

  hours
}

fn Period.add_day(edit self, date: Date, calendar: Calendar) {
  hours = hours_of(date, calendar)
  last = hours.last() else return  // Some clocks have skipped a whole day.
  @days.push(Day { date, span: Span { start: hours[0].start, end: last.end } })
  @hours.extend(hours)
}

fn span_of(first: Date, next: Date, calendar: Calendar) -> Span {
  Span { start: calendar.start_of_day(first), end: calendar.start_of_day(next) }
}

fn months_between(earlier: YearMonth, later: YearMonth, calendar: Calendar) -> Months? {
  if earlier.months_until(later) <= 1 { return none }
  first = try earlier.plus_months(1)
  Months {
    first,
    last: try later.plus_months(-1),
    span: span_of(first.first_day(), later.first_day(), calendar),
  }
}

fn lull_between(earlier: Date, later: Date, calendar: Calendar) -> Lull? {
  if later.day_number() - earlier.day_number() - 1 < shortest_lull_days { return none }
  first = try earlier.plus_days(1)
  Lull {
    first,
    last: try later.plus_days(-1),
    span: span_of(first, later, calendar),
    months: months_between(earlier.year_month(), later.year_month(), calendar),
  }
}

// `days` are those on which a trip starts.
pub fn Period.new(days: Set<Date>, calendar: Calendar) -> Period {
  in_order = days.keys().sorted()
  first = in_order.first() else return Period {}
  last = in_order[in_order.size - 1]
  var months = in_order.map(day => day.year_month()), period = Period {}
  months.dedup()
  for month in months {
    for day in month.first_day().through(month.last_day()) {
      if first <= day <= last { period.add_day(day, calendar) }
    }
  }

  for at in 1..in_order.size {
    if lull_between(in_order[at - 1], in_order[at], calendar) is some(lull) {
      period.lulls.push(lull)
    }
  }

  period
}
