import tzdata

fn period_of(days: [Str], zone: Str = "UTC") -> Period {
  dates = days.map(day => Date.parse(day) else panic("that's a date"))
  Period(Set.of(dates), Calendar { zone: tzdata.load(zone) })
}

expect period_of([]) == Period {}
expect period_of(["2024-06-01", "2024-05-30"]).hours.size == 3 * 24

test "a day has as many hours as its clocks give it" {
  expect period_of(["2024-03-10"], "America/New_York").hours.size == 23
  expect period_of(["2024-11-03"], "America/New_York").hours.size == 25
  expect period_of(["2024-04-07"], "Australia/Lord_Howe").hours
      .map(hour => (hour.end - hour.start).seconds())
      .sum()
    == 24 * 3600 + 1800
}

test "months without trips are left out" {
  period = period_of(["1970-01-31", "2024-05-01"])
  expect period.hours.size == 2 * 24
  expect period.has(period.hours[0].start) and not period.has(period.hours[23].end)
  expect period.lulls.filter_map(lull => lull.months).map(each => "{each.first} {each.last}")
    == ["1970-02 2024-04"]
}

test "hours follow one another, even where the clocks changed at midnight or by a whole day" {
  (zone, first, last) = each(
    ("America/Sao_Paulo", "2018-02-16", "2018-02-19"),
    ("America/Sao_Paulo", "2018-11-03", "2018-11-05"),
    ("America/St_Johns", "2010-11-06", "2010-11-08"),
    ("America/Juneau", "1867-10-17", "1867-10-20"),
    ("Pacific/Apia", "2011-12-29", "2011-12-31"),
  )
  hours = period_of([first, last], zone).hours
  expect hours.size >= 48
  for at in 1..hours.size { expect hours[at - 1].end == hours[at].start }
}
