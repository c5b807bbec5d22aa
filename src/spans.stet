// A span is a length of time for which something lasts, and leaves out its end. A Window is for
// when something may have happened, and includes its end.
import ./trips { Window }

// The time from `start` until just before `end`.
pub data Span { start: Moment, end: Moment } where start < end

// Returns none if there's no time between the two.
pub fn Span.between(start: Moment, end: Moment) -> Span? {
  if start < end { Span { start, end } } else { none }
}

pub fn Span.has(self, at: Moment) -> Bool { @start <= at < @end }

pub fn Span.micros(self) -> Int { (@end - @start).micros() }

// Returns the same moments as a window.
pub fn Span.moments(self) -> Window {
  claim every at: Moment { result.has(at) == @has(at) }

  Window { earliest: @start, latest: @end - 1us }
}

pub fn are_in_order(spans: [Span]) -> Bool {
  every i in 1..spans.size { spans[i - 1].end <= spans[i].start }
}

pub spec fn have(spans: [Span], at: Moment) -> Bool {
  any span in spans { span.has(at) }
}

// True if each span ends some time before any later one starts.
pub spec fn never_touch(spans: [Span]) -> Bool {
  every later in 0..spans.size {
    every earlier in 0..later { spans[earlier].end < spans[later].start }
  }
}

// Makes one span of those that touch.
pub fn joined(spans: [Span]) -> List<Span> {
  require are_in_order(spans)

  claim every at: Moment { have(result, at) == have(spans, at) }
  claim never_touch(result)

  var found = List<Span>()
  for done, span in spans {
    invariant every at: Moment { have(found, at) == have(spans[..done], at) }
    invariant never_touch(found)
    invariant if found.last() is some(last) { done > 0 and last.end == spans[done - 1].end }

    if edit found.last() is some(last) and last.end == span.start {
      last.end = span.end
    } else {
      found.push(span)
    }
  }

  found
}
