// Why a contested hour's levels are still ones that the station's history allows.
part of contests

pub spec fn is_hour_of(levels: [Level], history: History, hour: Span) -> Bool {
  fill(levels, hour.start, hour.end) and every level in levels { history.allows(level) }
}

pub spec fn are_hours_of(by_hour: [List<Level>], history: History, hours: [Span]) -> Bool {
  by_hour.size == hours.size and every i, hour in hours { is_hour_of(by_hour[i], history, hour) }
}

spec fn is_limited(now: Level, before: Level, limit: Int) -> Bool {
  now.span == before.span
    and now.docks == before.docks
    and now.certain == before.certain
    and now.stock.highest == before.stock.highest
    and now.stock.lowest == min(before.stock.lowest, max(before.certain, limit))
}

proof fn limits_are_allowed(history: History, levels: [Level], hour: Span, limit: Int) {
  require is_hour_of(levels, history, hour), limit >= 0

  claim every now: List<Level> {
    if now.size == levels.size and every i, level in levels { is_limited(now[i], level, limit) } {
      is_hour_of(now, history, hour)
    }
  }
}
