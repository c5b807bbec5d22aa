// A slow, plain way to work out the reports for one morning's records, however messy they are. It
// uses none of the program's code.
import ./city { clock }

// Station 0 stands for an empty cell. Times are in ticks of 20 minutes, so that trips often tie.
pub type Bike = Int where 1 <= it <= 3
pub type Site = Int where 0 <= it <= 3
pub type Tick = Int where 0 <= it < 30
pub type Length = Int where 0 <= it <= 4

// Most records are ordinary, with an oddity of 0 or less.
pub type Oddity = Int where -6 <= it <= 4

const ends_a_day_later = 1
const has_no_end = 2
const has_no_start = 3
const is_backward = 4

pub data Record {
  bike: Bike,
  from: Site,
  to: Site,
  start: Tick,
  length: Length,
  oddity: Oddity = 0,
}

const ticks_in_a_day = 72

fn cell(site: Site) -> Text {
  if site == 0 { "" } else { "{site}" }
}

// Nothing changes but in a tick's first minute, so that and the next stand for the whole tick.
pub fn telling_minutes(first_hour: Int, hours: Int) -> List<Int> {
  List.filled_by(hours * 6, at => first_hour * 60 + at / 2 * 20 + at % 2)
}

// Returns the ticks in the row's cells for its start and its end.
fn Record.written(self) -> [Int?; 2] {
  if @oddity == has_no_end { return [@start, none] }
  if @oddity == has_no_start { return [none, @end()] }
  if @oddity == is_backward { [@end() + 1, @start] } else { [@start, @end()] }
}

fn Record.row(self, has_seconds: Bool) -> Text {
  size = if has_seconds { 19 } else { 16 }
  times = @written().map(time => time.map(tick => Text(clock(tick * 20)[..size])) else "")
  "{@bike},{times[0]},{times[1]},{cell(@from)},{cell(@to)}"
}

fn Record.end(self) -> Int {
  @start + @length + if @oddity == ends_a_day_later { ticks_in_a_day } else { 0 }
}

fn Record.is_skipped(self) -> Bool { @oddity >= has_no_end }

fn Record.makes_hole(self, first: Int, last: Int) -> Bool {
  @is_skipped() and @written().any(time => time is some(tick) and first <= tick <= last)
}

// Returns a skipped row's reason, place and detail, as far as the detail's first comma.
fn Record.as_bad_row(self, place: Str) -> Text {
  if @oddity == is_backward {
    return "\"bad_row\",\"{place}\",\"the trip ends before it starts (if the clocks went back"
  }

  field = if @oddity == has_no_end { "end_time" } else { "start_time" }
  "bad_row,{place},\"{field} \"\"\"\" isn't a date and time\""
}

fn Record.is_false_start(self) -> Bool { @from != 0 and @from == @to and @start == @end() }

fn Record.overlaps(self, other: Record) -> Bool {
  is_tied = @start == other.start and @end() == other.end()
  @bike == other.bike
    and self != other
    and (is_tied or (@start < other.end() and other.start < @end()))
}

// The time between two groups of a bike's rides. The rides in a group are linked by overlaps.
data Gap {
  before: List<Record>,
  after: List<Record>,
  false_starts: List<Record>,
  has_hole: Bool = false,
}

fn Gap.start(self) -> Int { @before.map(ride => ride.end()).min() else -999 }

fn Gap.end(self) -> Int { @after.map(ride => Int(ride.start)).max() else 999 }

fn Gap.was_left_at(self, site: Int) -> Bool { @before.any(ride => ride.to == site) }

fn Gap.was_taken_from(self, site: Int) -> Bool { @after.any(ride => ride.from == site) }

fn Gap.is_stray(self, attempt: Record) -> Bool {
  seen = @false_starts.filter(each => @start() <= each.start <= @end())
  position = seen.find(attempt) else return true
  has_moved =
    seen[..position].any(each => @was_taken_from(each.from) and not @was_left_at(each.from))
  not @was_taken_from(attempt.from) and (has_moved or not @was_left_at(attempt.from))
}

// `blur` is how many minutes after its written time a trip may really have started or ended.
fn Gap.is_possible(self, site: Int, minute: Int, blur: Int) -> Bool {
  @start() * 20 <= minute < @end() * 20 + blur
    and (@was_left_at(site)
      or @was_taken_from(site)
      or @false_starts.any(each => each.from == site))
}

fn Gap.is_certain(self, site: Int, minute: Int, blur: Int) -> Bool {
  @start() * 20 + blur <= minute < @end() * 20
    and @before.size == 1
    and @after.size == 1
    and @was_left_at(site)
    and @was_taken_from(site)
    and not @false_starts.any(each => @is_stray(each))
    and not @has_hole
}

fn gaps_of(records: [Record]) -> List<Gap> {
  in_order = records
    .filter(record => not record.is_skipped())
    .sorted_by(record => (record.start, record.end()))
  var gaps: List<Gap> = [Gap { before: [], after: [], false_starts: [] }]
  for ride in in_order.filter(record => not record.is_false_start()) {
    if not gaps[gaps.size - 1].before.any(other => other.overlaps(ride)) {
      gaps.push(Gap { before: [], after: [], false_starts: [] })
    }

    gaps[gaps.size - 2].after.push(ride)
    gaps[gaps.size - 1].before.push(ride)
  }

  for attempt in in_order.filter(record => record.is_false_start()) {
    passed = gaps.count(gap => gap.after.any(ride => ride.start < attempt.start))
    gaps[passed].false_starts.push(attempt)
  }

  for edit gap in gaps {
    gap.has_hole = records.any(row => row.makes_hole(gap.start(), gap.end()))
  }

  gaps
}

// The records of a file called t, which has a header.
pub type Morning { records: List<Record>, has_seconds: Bool, gaps: List<Gap> }

pub fn Morning.new(drawn: [Record], has_seconds: Bool) -> Morning {
  records = drawn.map(record => Record { ..record, oddity: max(record.oddity, 0) })
  kept = Set.of(records).keys()
  Morning {
    records,
    has_seconds,
    gaps: [1, 2, 3].flat_map(bike => gaps_of(kept.filter(record => record.bike == bike))),
  }
}

pub fn Morning.rows(self) -> List<Text> { @records.map(record => record.row(@has_seconds)) }

fn Morning.blur(self) -> Int {
  if @has_seconds { 0 } else { 1 }
}

fn Morning.place(self, record: Record) -> Text {
  "t:{(@records.find(record) else panic("it's one of the records")) + 2}"
}

fn Morning.rides(self) -> List<Record> { @gaps.flat_map(gap => gap.after) }

// A ride as it's taken for finding moves.
data Leg { ride: Record, end: Int, to: Site }

fn Morning.leg(self, ride: Record) -> Leg {
  is_left_open = ride.end() - ride.start > ticks_in_a_day
    and @rides().any(other => other.bike == ride.bike and ride.start < other.start < ride.end())
  if is_left_open {
    Leg { ride, end: ride.start, to: 0 }
  } else {
    Leg { ride, end: ride.end(), to: ride.to }
  }
}

fn Leg.overlaps(self, other: Leg) -> Bool {
  is_tied = @ride.start == other.ride.start and @end == other.end
  is_tied or (@ride.start < other.end and other.ride.start < @end)
}

// Returns the groups of legs that are linked by overlaps, bike by bike and in order.
fn Morning.groups_of_legs(self) -> List<List<Leg>> {
  @gaps.flat_map(gap => {
    var groups = List<List<Leg>>()
    for leg in gap.after.map(ride => @leg(ride)).sorted_by(leg => (leg.ride.start, leg.end)) {
      if not (groups.last() else []).any(other => other.overlaps(leg)) { groups.push([]) }
      groups[groups.size - 1].push(leg)
    }

    groups
  })
}

// Returns the move's first tick, and its row.
fn Morning.move_between(self, before: [Leg], after: [Leg]) -> (Int, Text)? {
  (last, next) = (try before.max_by(leg => leg.end), after[0].ride)
  if last.ride.bike != next.bike
      or before.any(a => after.any(b => a.to == 0 or b.ride.from == 0 or a.to == b.ride.from)) {
    return none
  }

  earliest = try before.map(leg => leg.end).min()
  latest = try after.map(leg => Int(leg.ride.start)).max()
  window = "{clock(earliest * 20)},{clock(latest * 20 + @blur())}"
  is_doubtful = (before + after).any(leg => @rides().any(other => other.overlaps(leg.ride)))
    or @records.any(row => row.bike == next.bike and row.makes_hole(earliest, latest))
  doubtful = if is_doubtful { "yes" } else { "no" }
  (
    earliest,
    "{next.bike},{last.to},{next.from},{window},{doubtful},{@place(last.ride)},{@place(next)}",
  )
}

pub fn Morning.moves(self) -> List<Text> {
  groups = @groups_of_legs()
  var moves = List<(Int, Text)>()
  for at in 1..groups.size {
    if @move_between(groups[at - 1], groups[at]) is some(move) { moves.push(move) }
  }

  moves.sorted_by(move => move.0).map(move => move.1)
}

// Returns how many bikes may be at one of the sites.
pub fn Morning.possible_bikes(self, sites: [Int], minute: Int) -> Size {
  possible = @gaps.filter(gap => sites.any(site => gap.is_possible(site, minute, @blur())))
  Set.of(possible.map(gap => (gap.before + gap.after + gap.false_starts)[0].bike)).size
}

pub fn Morning.sites(self) -> List<Int> {
  trips = @records.filter(record => not record.is_skipped())
  [1, 2, 3].filter(site => trips.any(record => record.from == site or record.to == site))
}

pub fn Morning.stock(self) -> List<Text> {
  @sites().flat_map(site => List.filled_by(24, hour => {
    var lowest = 999, highest = 0
    for minute in telling_minutes(hour, 1) {
      lowest = min(lowest, @gaps.count(gap => gap.is_certain(site, minute, @blur())))
      highest = max(highest, @possible_bikes([site], minute))
    }

    "{site},{clock(hour * 60)},{lowest},{highest}"
  }))
}

// Returns the places of every two rides that overlap, each way round.
pub fn Morning.overlaps(self) -> List<(Text, Text)> {
  rides = @rides()
  rides.flat_map(
    ride => rides.filter(other => other.overlaps(ride)).map(other => (@place(ride), @place(other)))
  )
}

// Returns the reason, place and detail of each record that's set aside.
pub fn Morning.set_aside(self) -> List<Text> {
  var rows = List<Text>()
  for at, record in @records {
    if record.is_skipped() {
      rows.push(record.as_bad_row("t:{at + 2}"))
    } else if @records[..at].has(record) {
      rows.push("duplicate,t:{at + 2},repeats {@place(record)}")
    } else if record.is_false_start() {
      rows.push("false_start,t:{at + 2},")
    }
  }

  rows
}

pub fn Morning.strays(self) -> List<Text> {
  @gaps.flat_map(
    gap => gap.false_starts.filter(each => gap.is_stray(each)).map(each => @place(each))
  )
}

// Each count of docks has its minute and its number. They're in order, and the same at every site.
fn Morning.states(self, site: Int, minute: Int, docks: [(Int, Int)]) -> [Bool; 4] {
  lowest = @gaps.count(gap => gap.is_certain(site, minute, @blur()))
  highest = @possible_bikes([site], minute)
  (_, before) = docks.last_where(count => count.0 <= minute)
    else return [lowest == 0, highest == 0, false, false]
  after = docks.first_where(count => count.0 > minute)?.1 else before
  if before == 0 and after == 0 { return [false; 4] }
  [lowest == 0, highest == 0, highest >= min(before, after), lowest >= max(before, after)]
}

// Returns the rows of outages.csv, and those of days.csv.
pub fn Morning.service(self, docks: [(Int, Int)]) -> (List<Text>, List<Text>) {
  names = ["possibly_empty", "surely_empty", "possibly_full", "surely_full"]
  minutes = telling_minutes(0, 24) + [24 * 60]
  moves = @moves().map(row => row.split(',').map(each => Text(each)))
  var outages = List<Text>(), days = List<Text>()
  for site in @sites() {
    states = minutes.map(at => if at < 24 * 60 { @states(site, at, docks) } else { [false; 4] })
    var totals = [0; 4]
    for at, from in minutes {
      for state, name in names {
        if not states[at][state] or (at > 0 and states[at - 1][state]) { continue }
        until =
          minutes[at + (states[at..].find_where(each => not each[state]) else panic("it ends"))]
        outages.push("{site},{name},{clock(from)},{clock(until)},{until - from}")
        totals[state] += until - from
      }
    }

    full = if docks.any(count => count.0 <= 0) { "{totals[3]},{totals[2]}" } else { "," }
    traffic = [2, 1].map(column => {
      touching = moves.filter(row => row[column] == "{site}" and row[3] < clock(24 * 60))
      "{touching.count(row => row[5] == "no" and row[4] < clock(24 * 60))},{touching.size}"
    })

    days.push("{site},2024-05-01,{totals[1]},{totals[0]},{full},{traffic.join(",")}")
  }

  (outages, days)
}
