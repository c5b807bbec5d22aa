// The times at which a bike may have had rides that the trip files lack.
import ./trips { Trip, Window }

// None of the windows is inside another, so their ends are in order too.
pub type Holes { windows: List<Window> }
  claim every later in 0..@windows.size {
    every earlier in 0..later {
      @windows[earlier].earliest <= @windows[later].earliest
        and @windows[earlier].latest <= @windows[later].latest
    }
  }

// True if the time between the two rides, with both ends, may have a part of the window.
pub spec fn is_between(window: Window, before: Trip, after: Trip) -> Bool {
  before.end.earliest <= window.latest and window.earliest <= after.start_moments().latest
}

pub spec fn Holes.has_one_between(self, before: Trip, after: Trip) -> Bool {
  any window in @windows { is_between(window, before, after) }
}

pub fn Holes.new(take windows: List<Window> = []) -> Holes {
  claim every before: Trip {
    every after: Trip {
      result.has_one_between(before, after)
        == any window in old windows { is_between(window, before, after) }
    }
  }

  windows.sort_by_int(window => window.earliest.micros())
  var kept = List<Window>()
  for at, window in windows {
    invariant every each in kept { windows[..at].has(each) }
    invariant every i in 0..at {
      any each in kept { each.covers(windows[i]) }
    }

    if kept.last() is not some(last) or last.latest < window.latest { kept.push(window) }
  }

  Holes { windows: kept }
}

pub fn Holes.lie_between(self, before: Trip, after: Trip) -> Bool {
  claim result == @has_one_between(before, after)

  next = @windows.get(@windows.partition_point(window => window.latest < before.end.earliest))
  next is some(window) and window.earliest <= after.start_moments().latest
}
