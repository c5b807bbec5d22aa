// Why the stays that a cursor leaves out don't change a station's bounds.
part of stock

spec fn arrive_in_order(stays: [Stay]) -> Bool {
  stays.sorted((a, b) => a.arrival.earliest < b.arrival.earliest)
}

spec fn possible_at(stays: [Stay], at: Moment) -> [Stay] {
  stays.filter(stay => stay.is_possible(at))
}

spec fn Cursor.possible_at(self, at: Moment) -> [Stay] {
  possible_at(@current, at) + possible_at(@waiting, at)
}

proof fn only_the_past_is_dropped(
  current: [Stay],
  waiting: [Stay],
  begun: Int,
  now: Moment,
  at: Moment,
) {
  require 0 <= begun <= waiting.size, now <= at

  spec kept = (current + waiting[..begun]).filter(stay => stay.departure.latest > now)
  claim possible_at(kept, at) + possible_at(waiting[begun..], at)
    == possible_at(current, at) + possible_at(waiting, at)

  past_stays_are_not_possible(current + waiting[..begun], now, at)
}

proof fn past_stays_are_not_possible(stays: [Stay], now: Moment, at: Moment) {
  require now <= at

  claim possible_at(stays.filter(stay => stay.departure.latest > now), at) == possible_at(stays, at)

  if stays.size > 0 {
    past_stays_are_not_possible(stays[..stays.size - 1], now, at)
  }
}

proof fn others_have_no_share(anchor: Anchor?, stays: [Stay], at: Moment) {
  claim lowest_by(anchor, stays, at) == lowest_by(anchor, possible_at(stays, at), at)
  claim highest_by(anchor, stays, at) == highest_by(anchor, possible_at(stays, at), at)
}

proof fn only_possible_stays_count(bracket: Bracket, few: [Stay], all: [Stay], at: Moment) {
  require possible_at(few, at) == possible_at(all, at)

  claim bracket.lowest_at(few, at) == bracket.lowest_at(all, at)
  claim bracket.highest_at(few, at) == bracket.highest_at(all, at)

  prove every anchor: Anchor? {
    lowest_by(anchor, few, at) == lowest_by(anchor, all, at)
      and highest_by(anchor, few, at) == highest_by(anchor, all, at)
  } by {
    // Both sums come down to the same possible stays.
    others_have_no_share(anchor, few, at)
    others_have_no_share(anchor, all, at)
  }
}
