// A few bikes in a rush around 02:00, whose real places are known to the quarter of a minute, and
// whose records may drop their seconds. It uses none of the program's code.
import random
import zone

pub type Seconds = kept | dropped | dropped_in_some_rows | dropped_in_some_cells

const tick_seconds = 15
const rush_start = 116 * 4
const rush_end = 124 * 4

// Tick 0 is at midnight.
fn show(tick: Int, pattern: Str = "%F %T") -> Text {
  zone.format(pattern, Moment.from_seconds(1_714_521_600 + tick * tick_seconds))
}

// Returns the tick that a time is written as, and its cell.
fn written(tick: Int, is_cut: Bool) -> (Int, Text) {
  if is_cut { (tick / 4 * 4, show(tick, "%F %R")) } else { (tick, show(tick)) }
}

// A van took the bike after one ride really ended, and before the next really began.
pub data RealMove { bike: Text, from: Text, to: Text, earliest: Text, latest: Text }

pub data Rush {
  trips: List<Text> = [],
  moves: List<RealMove> = [],
  stock: Map<(Int, Int), Int> = Map(),   // by tick and site, with the bikes on false starts
  docked: Map<(Int, Int), Int> = Map(),  // the same, without them
}

fn Rush.stand(edit self, site: Int, from: Int, until: Int, is_docked: Bool = true) {
  for tick in max(from, rush_start)..min(until, rush_end) {
    @stock.increment((tick, site))
    if is_docked { @docked.increment((tick, site)) }
  }
}

// Each bike is also ridden long before the rush and long after, so that its hours' bounds are
// tight.
fn Rush.add_bike(edit self, bike: Int, seconds: Seconds, limit: Int, edit rng: random.Rng) {
  var site = 1 + rng.below(2), now = 40, left_at = site, left = now, last_exact_start = 0
  @trips.push("{bike},{show(0)},{show(now)},3,{site}")
  while now < 180 * 4 {
    var start = max(now, rush_start) + rng.below(1 + rng.below(24))
    if start >= rush_end { start = 180 * 4 }
    if site == left_at and rng.below(5) == 0 {
      moved = max(now, rush_start) + rng.below(start - max(now, rush_start) + 1)
      @stand(site, now, moved)
      site = 3 - site
      now = moved
    }

    @stand(site, now, start)
    now = start + 1 + rng.below(6)
    to = if start >= rush_end { 3 } else { 1 + rng.below(2) }

    // Order goes by the times as they're written, so no row is put before an earlier one.
    may_be_cut =
      seconds is :dropped_in_some_rows | :dropped_in_some_cells and last_exact_start / 4 < now / 4
    is_cut = seconds == :dropped or (may_be_cut and rng.below(2) == 0)
    if not is_cut { last_exact_start = start }
    is_start_cut = is_cut or (seconds == :dropped_in_some_cells and rng.below(2) == 0)
    (written_start, start_cell) = written(start, is_start_cut)
    (written_end, end_cell) = written(now, is_cut)
    @trips.push("{bike},{start_cell},{end_cell},{site},{to}")
    written_length = (written_end - written_start) * tick_seconds
    if to == site and written_length < limit {
      @stand(site, start, now, is_docked: false)
      continue
    }

    if site != left_at {
      @moves.push(RealMove {
        bike: "{bike}",
        from: "{left_at}",
        to: "{site}",
        earliest: show(left),
        latest: show(start),
      })
    }

    site = to
    left_at = to
    left = now
  }
}

// `limit` is that of false starts, in seconds.
pub fn Rush.new(seconds: Seconds, limit: Int, edit rng: random.Rng) -> Rush {
  var rush = Rush {}
  for bike in 0..3 { rush.add_bike(bike, seconds, limit, edit rng) }
  rush
}

// Returns a file of true counts, at about one tick in eight.
pub fn Rush.counts(self, edit rng: random.Rng) -> Text {
  var text = "station,time,bikes\n"
  for tick in rush_start..rush_end {
    for site in 1..=2 {
      if rng.below(8) == 0 {
        text.add("{site},{show(tick)},{@docked.get((tick, site)) else 0}\n")
      }
    }
  }

  text
}

// Returns each stock that the site had during the rush, in the hour from 01:00 or from 02:00.
pub fn Rush.stocks(self, site: Int, hour: Int) -> List<Int> {
  first = if hour == 1 { rush_start } else { 120 * 4 }
  List.filled_by(16, ticks => @stock.get((first + ticks, site)) else 0)
}

// Returns each time of the rush, with the site's stock then.
pub fn Rush.timed_stocks(self, site: Int) -> List<(Text, Int)> {
  List.filled_by(rush_end - rush_start, ticks => {
    (show(rush_start + ticks), @stock.get((rush_start + ticks, site)) else 0)
  })
}
