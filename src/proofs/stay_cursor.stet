// Why the stays that a cursor leaves out don't change a station's bounds.
part of stay_cursor

proof fn only_the_past_is_dropped(
  current: [Stay],
  waiting: [Stay],
  begun: Int,
  now: Moment,
  at: Moment,
) {
  require 0 <= begun <= waiting.size, now <= at

  spec kept = (current + waiting[..begun]).filter(stay => stay.departure.latest > now)
  claim possible_at(kept, at) + possible_at(waiting[begun..], at)
    == possible_at(current, at) + possible_at(waiting, at)

  past_stays_are_not_possible(current + waiting[..begun], now, at)
}

proof fn past_stays_are_not_possible(stays: [Stay], now: Moment, at: Moment) {
  require now <= at

  claim possible_at(stays.filter(stay => stay.departure.latest > now), at) == possible_at(stays, at)

  if stays.size > 0 {
    past_stays_are_not_possible(stays[..stays.size - 1], now, at)
  }
}

pub proof fn others_have_no_share(anchor: Anchor?, stays: [Stay], at: Moment) {
  claim lowest_by(anchor, stays, at) == lowest_by(anchor, possible_at(stays, at), at)
  claim highest_by(anchor, stays, at) == highest_by(anchor, possible_at(stays, at), at)
}
