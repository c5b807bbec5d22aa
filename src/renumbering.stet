// Works out which station a number meant at a given time.
//
// A station is known by the last number that it had. A number keeps meaning its station until the
// table gives it to another, so it doesn't matter if the trip files switch early or late.
part proofs/renumbering

// A row of the table. With no `from`, a new station opened with a number that had been used before.
pub data Change { from: Text?, to: Text, at: Moment?, line: Size }

// A row that can't be reconciled with the rest of the table.
pub data Contradiction { line: Size, message: Text }

// A number that its station gave up by `change`. It was given to another station at `reused_at`.
type Retirement { change: Change, reused_at: Moment? }

// Each number's retirements are in order of time.
pub type Renumbering { retirements: Map<Text, List<Retirement>> }

pub fn Renumbering.empty() -> Renumbering {
  claim result.is_table_of([])

  Renumbering { retirements: Map() }
}

pub fn Renumbering.new(rows: [Change]) -> Renumbering {
  claim if succeeds { result.is_table_of(rows) }

  var changes = rows.filter(change => change.from != change.to)
  changes.sort_by(change => (change.at is none, change.at else Moment.epoch(), change.to[..]))

  var given_out = Map<Text, List<Moment>>(), seen = Set<(Text, Text, Moment?)>()
  prove every row in rows { row.from == row.to or changes.has(row) }
  prove every change in changes { rows.has(change) and change.from != change.to }
  prove every j in 0..changes.size {
    every i in 0..j {
      if changes[i].at is some(a) and changes[j].at is some(b) { a <= b }
    }
  }

  for done, change in changes {
    invariant every number: Text {
      lists_givings(given_out.get(number) else [], number, changes[..done])
    }

    if change.at is some(at) { given_out.get_or_insert(change.to, []).push(at) }
  }

  var table = Renumbering.empty()
  prove every number: Text { lists_givings(given_out.get(number) else [], number, rows) }
  for done, change in changes {
    invariant every number: Text { lists_givings(given_out.get(number) else [], number, rows) }
    invariant table.has_only(rows)
    invariant every i in 0..done {
      if changes[i].from is some(number) { table.has_change(number, changes[i].to, changes[i].at) }
    }

    invariant every key in seen { table.has_change(key.0, key.1, key.2) }

    number = change.from else continue
    if seen.has((number, change.to, change.at)) { continue }
    seen.add((number, change.to, change.at))
    table.retire(number, change, given_out.get_or_insert(number, []))
  }

  for done, change in changes {
    invariant every i in 0..done {
      changes[i].at is not none or table.is_never_reused(changes[i].to)
    }

    table.check(change)
  }

  table
}

fn Renumbering.retire(edit self, number: Str, change: Change, given_out: [Moment]) {
  edit earlier = @retirements.get_or_insert(number, [])
  if earlier.last() is some(last)
      and not (last.reused_at is some(reused) and change.at is some(at) and reused < at) {
    fail Contradiction {
      line: change.line,
      message: "{number} is also changed on line {last.change.line}, and no dated row gives it out again in between",
    }
  }

  reused_at = if change.at is some(at) { given_out.first_where(given => given >= at) } else { none }
  earlier.push(Retirement { change, reused_at })
}

fn Renumbering.check(self, change: Change) {
  claim if succeeds and change.at is none { @is_never_reused(change.to) }

  line = change.line
  if @retirements.get(change.to) is some(retirements) {
    if change.at is none and retirements.any(each => each.reused_at is not none) {
      fail Contradiction {
        line,
        message: "{change.to} has meant two stations, so this row needs a date",
      }
    }

    if change.from is none and retirements.any(each => each.change.at is none) {
      fail Contradiction {
        line,
        message: "{change.to} is reused, so the row that changes it needs a date",
      }
    }
  }

  if change.from is none
      and not (@retirements.get(change.to) else []).any(each => each.reused_at == change.at) {
    fail Contradiction {
      line,
      message: "{change.to} isn't free then, so give the station that had it another number, or drop this row if none did",
    }
  }

  if @follow(change.to, change.at else Moment.epoch()) is none {
    fail Contradiction {
      line,
      message: "the changes from {change.to} go in a circle, so they need dates",
    }
  }
}

// Follows a station from change to change. Returns none if they go in a circle.
fn Renumbering.follow(self, number: Str, at: Moment) -> Str? {
  claim if result is some(last) { @meaning(number, at) == last }

  var current = number, now = at, taken = List<Size>()
  loop {
    invariant @meaning(number, at) == @destination(current, now, most_steps - taken.size)

    retirements = @retirements.get(current) else return current
    next = retirements.first_where(each => each.reused_at is not some(reused) or now < reused)
      else return current
    if taken.has(next.change.line) { return none }
    taken.push(next.change.line)
    current = next.change.to
    now = next.change.at else now
  }
}

// Returns the last number of the station that `number` meant at that moment.
pub fn Renumbering.last_number(self, number: Str, at: Moment) -> Str {
  claim @meaning(number, at) == result

  @follow(number, at) else panic("a table with a circle is refused")
}
