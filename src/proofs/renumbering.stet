// What a table means, in terms of the rows that the operator wrote.
part of renumbering

// The last number of the station that `number` meant, or none if the changes go in a circle.
pub spec fn Renumbering.meaning(self, number: Str, at: Moment) -> Text? {
  @destination(number, at, most_steps)
}

spec fn Change.gives_out(self, number: Str) -> Bool { @to == number and @from != number }

spec fn Change.gives_up(self, number: Str) -> Bool { @from == number and @to != number }

spec fn is_given_out(rows: [Change], number: Str, at: Moment) -> Bool {
  any row in rows { row.gives_out(number) and row.at == at }
}

// True if a station takes the number at that moment, and one had given it up by then.
spec fn is_reused(rows: [Change], number: Str, at: Moment) -> Bool {
  is_given_out(rows, number, at)
    and any row in rows { row.gives_up(number) and row.at is some(date) and date <= at }
}

// True if the row's old number, written at `old_at`, and its new one, written at `new_at`, are both
// meant for its station. Either moment may be on either side of the change, unless a reuse of that
// number comes between.
pub spec fn applies(rows: [Change], row: Change, old_at: Moment, new_at: Moment) -> Bool {
  from = row.from else return false
  date = row.at else return true
  every at: Moment {
    not (is_reused(rows, from, at) and (old_at < at < date or date <= at <= old_at))
      and not (is_reused(rows, row.to, at) and (new_at < at <= date or date < at <= new_at))
  }
}

pub proof fn both_numbers_mean_one_station(
  table: Renumbering,
  rows: [Change],
  row: Change,
  from: Text,
  old_at: Moment,
  new_at: Moment,
) {
  require table.is_table_of(rows), rows.has(row), row.from == from, from != row.to
  require applies(rows, row, old_at, new_at)

  claim if table.meaning(from, old_at) is some(last) { table.meaning(row.to, new_at) == last }

  retirements = table.retirements_of(from)
  if retirements.find_where(each => each.change.to == row.to and each.change.at == row.at)
      is some(at) {
    // No reuse comes between `old_at` and the row, so it's the first change that holds then.
    prove every i in 0..at { not retirements[i].holds_at(old_at) }

    // So the old number's first step is this row.
    prove table.next(from, old_at) == retirements[at]
  }

  date = row.at else old_at
  one_more_step(table, row.to, date, most_steps - 1)
  same_destination(table, row.to, date, new_at, most_steps)
}

// A number keeps meaning its station until it's reused.
pub proof fn a_number_keeps_its_meaning(
  table: Renumbering,
  rows: [Change],
  number: Text,
  earlier: Moment,
  later: Moment,
) {
  require table.is_table_of(rows), earlier <= later
  require every at: Moment { not (earlier < at <= later and is_reused(rows, number, at)) }

  claim table.meaning(number, earlier) == table.meaning(number, later)

  same_destination(table, number, earlier, later, most_steps)
}

// So that two stations aren't taken for one, a number means itself if no row changes it, or once
// it's been given out again after each row that does.
pub proof fn a_last_number_means_itself(
  table: Renumbering,
  rows: [Change],
  number: Text,
  at: Moment,
) {
  require table.is_table_of(rows)
  require every row in rows {
    if row.gives_up(number) {
      row.at is some(date) and any other in rows {
        other.gives_out(number) and other.at is some(given) and date <= given <= at
      }
    }
  }

  claim table.meaning(number, at) == number
}

// This is more than a list can hold, so `follow` never takes as many.
const most_steps = 1 << 60

spec fn Renumbering.retirements_of(self, number: Str) -> [Retirement] {
  @retirements.get(number) else []
}

spec fn Retirement.holds_at(self, at: Moment) -> Bool {
  @reused_at is not some(reused) or at < reused
}

spec fn Renumbering.next(self, number: Str, at: Moment) -> Retirement? {
  @retirements_of(number).first_where(each => each.holds_at(at))
}

spec fn Renumbering.destination(self, number: Str, at: Moment, steps: Int) -> Text? {
  decreases steps

  if steps <= 0 { return none }
  next = @next(number, at) else return number
  @destination(next.change.to, next.change.at else at, steps - 1)
}

proof fn one_more_step(table: Renumbering, number: Text, at: Moment, steps: Int) {
  decreases steps
  claim if table.destination(number, at, steps) is some(last) {
    table.destination(number, at, steps + 1) == last
  }

  if steps > 0 and table.next(number, at) is some(next) {
    one_more_step(table, next.change.to, next.change.at else at, steps - 1)
  }
}

proof fn same_destination(table: Renumbering, number: Text, a: Moment, b: Moment, steps: Int) {
  require table.needs_no_more_dates()
  require every each in table.retirements_of(number) { each.holds_at(a) == each.holds_at(b) }
  decreases steps

  claim table.destination(number, a, steps) == table.destination(number, b, steps)

  if steps > 0 and table.next(number, a) is some(next) and next.change.at is none {
    same_destination(table, next.change.to, a, b, steps - 1)
  }
}

// True if the table holds just what the rows say.
pub spec fn Renumbering.is_table_of(self, rows: [Change]) -> Bool {
  @has_only(rows) and @needs_no_more_dates() and every row in rows {
    if row.from is some(from) and from != row.to { @has_change(from, row.to, row.at) }
  }
}

spec fn Renumbering.has_change(self, from: Str, to: Str, at: Moment?) -> Bool {
  any each in @retirements_of(from) { each.change.to == to and each.change.at == at }
}

spec fn Renumbering.has_only(self, rows: [Change]) -> Bool {
  every number: Text {
    are_in_order(@retirements_of(number))
      and every each in @retirements_of(number) { each.comes_from(rows, number) }
  }
}

spec fn are_in_order(retirements: [Retirement]) -> Bool {
  every j in 0..retirements.size {
    every i in 0..j {
      retirements[i].reused_at is some(reused)
        and retirements[j].change.at is some(at)
        and reused < at
    }
  }
}

// Its change is one of the rows, and its reuse is the first that they list from then on.
spec fn Retirement.comes_from(self, rows: [Change], number: Str) -> Bool {
  rows.has(@change)
    and @change.gives_up(number)
    and (if @reused_at is some(reused) {
      @change.at is some(date) and date <= reused and is_given_out(rows, number, reused)
    } else {
      true
    })
    and every row in rows {
      if row.gives_out(number)
          and row.at is some(given)
          and @change.at is some(date)
          and date <= given {
        not @holds_at(given)
      }
    }
}

spec fn Renumbering.is_never_reused(self, number: Str) -> Bool {
  every each in @retirements_of(number) { each.reused_at is none }
}

spec fn Renumbering.needs_no_more_dates(self) -> Bool {
  every number: Text {
    every each in @retirements_of(number) {
      each.change.at is not none or @is_never_reused(each.change.to)
    }
  }
}

// True if these are the moments at which the rows give the number out, in order.
spec fn lists_givings(moments: [Moment], number: Str, rows: [Change]) -> Bool {
  every j in 0..moments.size {
    every i in 0..j { moments[i] <= moments[j] }
  }
    and every at in moments { is_given_out(rows, number, at) }
    and every row in rows {
      if row.gives_out(number) and row.at is some(at) { moments.has(at) }
    }
}
