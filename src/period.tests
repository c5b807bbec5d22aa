import tzdata

fn period_of(days: [Str], zone: Str = "UTC") -> Period {
  dates = days.map(day => Date.parse(day) else panic("that's a date"))
  Period(Set.of(dates), Calendar { zone: tzdata.load(zone) })
}

expect period_of([]) == Period {}
expect period_of(["2024-06-01", "2024-05-30"]).hours.size == 3 * 24

test "a day has as many hours as its clocks give it" {
  expect period_of(["2024-03-10"], "America/New_York").hours.size == 23
  expect period_of(["2024-11-03"], "America/New_York").hours.size == 25
  expect period_of(["2024-04-07"], "Australia/Lord_Howe").hours
      .map(hour => (hour.end - hour.start).seconds())
      .sum()
    == 24 * 3600 + 1800
}

test "months without trips are left out" {
  period = period_of(["1970-01-31", "2024-05-01"])
  expect period.hours.size == 2 * 24
  expect period.has(period.hours[0].start) and not period.has(period.hours[23].end)
  expect period.breaks.map(each => "{each.first} {each.last}") == ["1970-02 2024-04"]
}
