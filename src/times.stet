// Reads and writes times as an operator's clocks show them.
import time { Date }
import zone { Zone }
import ./trips { Precision, Window }

// Without a zone, times are taken as they're written, as if the clocks never changed.
pub data Calendar { zone: Zone? = none, is_day_first: Bool = false }

pub table BadTime | message: Str {
  unreadable      | "isn't a date and time"
  out_of_range    | "is too far in the past or the future"
  needs_zone      | "has an offset from UTC, so --zone is needed"
}

const iso_patterns: [Str; 3] = ["%F %T%.f", "%F %R", "%F %T%.f %Z"]

const month_first: [Str; 4] = [
  "%m/%d/%Y %T%.f",
  "%m/%d/%Y %R",
  "%m/%d/%Y %I:%M:%S %p",
  "%m/%d/%Y %I:%M %p",
]

const day_first: [Str; 4] = [
  "%d/%m/%Y %T%.f",
  "%d/%m/%Y %R",
  "%d/%m/%Y %I:%M:%S %p",
  "%d/%m/%Y %I:%M %p",
]

fn parse_any(patterns: [Str], text: Str) -> zone.ParsedTime? {
  for pattern in patterns {
    if zone.parse(pattern, text) is some(parsed) { return parsed }
  }

  none
}

fn Calendar.parse(self, text: Str) -> zone.ParsedTime? {
  if not text.has(':') { return none }  // ISO 8601 would take a date alone for its midnight.
  if not text.has('/') {
    return zone.parse_iso8601(text) else parse_any(iso_patterns, text)
  }

  parse_any(if @is_day_first { day_first } else { month_first }, text)
}

// Returns the moments that `text` could mean, which are two if it's inside a change of the clocks.
pub fn Calendar.read(self, text: Str) -> Window {
  parsed = @parse(text) else fail BadTime.unreadable

  // An offset could push these two years past the range of dates that can be written.
  wall = parsed.local_time()
  if wall.date.year is 0 | 9999 { fail BadTime.out_of_range }

  if @zone is some(local) {
    return match parsed.moment_in(local) {
      :unique(moment) => Window.at(moment)
      :ambiguous(a, b) | :skipped(a, b) => Window.at(a).joined(Window.at(b))
    }
  }

  if parsed.offset is not none { fail BadTime.needs_zone }
  Window.at(wall.date.at(wall.time) + 1us * (parsed.extra_nanos / 1000))
}

const digits = ascii_set("0123456789")

// Takes a time that `read` accepts, and says whether it has seconds. An offset has a colon too, and
// ISO 8601 allows a time to have none, as in 20240503T140700+02:00.
pub fn precision(text: Str) -> Precision {
  minutes = text.cut(':').1 else ""
  if minutes.get(minutes.bytes.skip(0, digits)) == ':' { return :exact }
  clock = text.cut('T').1 else text.cut('t').1 else ""
  if clock.bytes.skip(0, digits) == "hhmmss".size { :exact } else { :to_the_minute }
}

// Takes a time as `read` returned it, and returns when the clocks first and last showed it. If they
// skipped it, both are the moment of the jump.
pub fn Calendar.reached(self, readings: Window) -> Window {
  claim readings.covers(result)

  if readings.earliest < readings.latest
      and @zone is some(local)
      and local.offset_at(readings.earliest).seconds < local.offset_at(readings.latest).seconds
      and local.next_change(readings.earliest) is some(jump)
      and readings.has(jump) {
    return Window.at(jump)
  }

  readings
}

pub fn Calendar.show(self, moment: Moment) -> Text {
  if @zone is some(local) {
    local.format("%F %T%.f%:z", moment)
  } else {
    zone.format("%F %T%.f", moment)
  }
}

pub fn Calendar.date(self, moment: Moment) -> Date {
  if @zone is some(local) { local.to_local(moment).date } else { time.date(moment) }
}

pub fn Calendar.start_of_day(self, day: Date) -> Moment {
  if @zone is some(local) { local.start_of_day(day) } else { day.start_of_day() }
}

// Takes a trip's start and end as `read` returned them, and drops any reading by which it would end
// before it starts. Returns none if no reading is left.
pub fn in_order(start: Window, end: Window) -> (Window, Window)? {
  claim (result is none) == (end.latest < start.earliest)
  claim if result is some((a, b)) { a.earliest <= b.earliest and a.latest <= b.latest }
  claim if result is some((a, b)) { start.covers(a) and end.covers(b) }

  // No reading that could be true is dropped.
  claim every started in [start.earliest, start.latest] {
    every ended in [end.earliest, end.latest] {
      if started <= ended { result is some((a, b)) and a.has(started) and b.has(ended) }
    }
  }

  if end.latest < start.earliest { return none }
  (
    if start.latest > end.latest { Window.at(start.earliest) } else { start },
    if end.earliest < start.earliest { Window.at(end.latest) } else { end },
  )
}
