// Cuts whole reports down to some days, as an operator would by hand. It goes by their text alone,
// and uses none of the program's code.
import time { Date }

pub type Rows = List<List<Text>>

// `inputs` has the time that's written at each place in the input, such as t:2. For a skipped
// row, it has the start and the end.
pub data Scissors { first: Date, last: Date, inputs: Map<Text, List<Text>> }

fn Scissors.start(self) -> Text { "{@first} 00:00:00" }

fn Scissors.end(self) -> Text { "{@last.plus_days(1) else panic("it's in 2024")} 00:00:00" }

pub fn Scissors.has(self, at: Str) -> Bool { "{@first}" <= at[..10] <= "{@last}" }

// Takes the time from `from` until just before `until`.
fn Scissors.shares(self, from: Str, until: Str) -> Bool { from < @end() and @start() < until }

fn Scissors.has_input(self, place: Str) -> Bool {
  times = @inputs.get(place.trim_chars("\"")) else panic("that's a row of the input")
  times[0].is_empty() or times.any(at => not at.is_empty() and @has(at))
}

pub fn Scissors.hours_or_days(self, rows: Rows) -> Rows { rows.filter(row => @has(row[1])) }

pub fn Scissors.moves(self, rows: Rows) -> Rows {
  rows.filter(row => row[3] < @end() and @start() <= row[4])
}

pub fn Scissors.overlaps(self, rows: Rows) -> Rows {
  rows.filter(row => @has(row[2]) or @has(row[7]) or @shares(row[7], [row[3], row[8]].sorted()[0]))
}

pub fn Scissors.set_aside(self, rows: Rows) -> Rows { rows.filter(row => @has_input(row[2])) }

pub fn Scissors.warnings(self, rows: Rows) -> Rows {
  rows.filter(row => {
    if row[0] != "contested_bikes" { return @has_input(row[1]) }
    (from, some(until)) = row[2].last_bytes(45).cut_text(" until ") else panic("it has two times")
    @shares(from, until)
  })
}

// Takes a time in May that's on the minute.
fn minutes(at: Str) -> Int {
  [day, hour, minute] = [8, 11, 14].filter_map(i => at[i..i + 2].to_int()) else panic("numbers")
  (day * 24 + hour) * 60 + minute
}

pub fn Scissors.outages(self, rows: Rows) -> Rows {
  states: List<Text> = ["possibly_empty", "surely_empty", "possibly_full", "surely_full"]
  rows
    .filter(row => @shares(row[2], row[3]))
    .map(row => {
      (from, until) = ([row[2], @start()].sorted()[1], [row[3], @end()].sorted()[0])
      row[..2] + [from, until, "{minutes(until) - minutes(from)}"]
    })
    .sorted_by(row => (row[0], row[2], states.find(row[1]) else panic("it's a state")))
}
