test "a total may be longer than any Duration" {
  millennium = Span { start: Moment.epoch(), end: Moment.epoch() + 24h * 365_000 }
  many = List.filled(1000, Outage { state: :surely_empty, span: millennium })
  expect State.surely_empty.minutes(State.surely_empty.micros(many)) == 1000 * 365_000 * 24 * 60
}
