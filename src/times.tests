import tzdata

fn new_york() -> Calendar { Calendar { zone: tzdata.load("America/New_York") } }

fn Calendar.describe(self, window: Window) -> Text {
  if window.earliest == window.latest { return @show(window.earliest) }
  "{@show(window.earliest)} to {@show(window.latest)}"
}

fn Calendar.reread(self, text: Str) -> Text { @describe(@read(text)) }

test "times are read as operators write them" {
  text = each(
    "2024-05-03 14:07:00",
    "2024-05-03T14:07",
    "2024-05-03 14:07:00.0000",
    "5/3/2024 14:07",
    "05/03/2024 14:07:00",
    "5/3/2024 2:07 PM",
    "5/3/2024 2:07:00 pm",
  )
  expect Calendar {}.reread(text) == "2024-05-03 14:07:00"
}

expect Calendar {}.reread("2024-05-03 8:07") == "2024-05-03 08:07:00"
expect Calendar {}.reread("5/3/2024 12:07 AM") == "2024-05-03 00:07:00"
expect Calendar {}.reread("2024-05-03 14:07:09.4340") == "2024-05-03 14:07:09.434"
expect Calendar {}.reread("2024-05-03 14:07:09.434987") == "2024-05-03 14:07:09.434987"
expect Calendar { is_day_first: true }.reread("5/3/2024 14:07") == "2024-03-05 14:07:00"

test "a time is exact just if it has seconds, however it's written" {
  (exact, rounded) = each(
    ("2024-05-03 14:07:00", "2024-05-03 14:07"),
    ("2024-05-03 8:7:0.0", "2024-05-03 8:7"),
    ("5/3/2024 2:07:00 PM", "5/3/2024 2:07 PM"),
    ("2024-05-03T14:07:00-04:00", "2024-05-03T14:07-04:00"),
    ("2024-05-03 18:07:00 UTC", "2024-05-03T18:07Z"),
    ("20240503T140700+02:00", "20240503T1407+02:00"),
    ("20240503t140700+02:00", "20240503t1407+02:00"),
  )
  expect new_york().read(exact) == new_york().read(rounded)
  expect precision(exact) == :exact and precision(rounded) == :to_the_minute
}

test "what isn't a date and a time is refused" {
  text = each("", "2024-05-03", "14:07", "2024-02-30 14:07", "13/5/2024 14:07", "5/3/24 14:07")
  expect Calendar {}.read(text) fails :unreadable
}

expect Calendar {}.read(each("0000-01-01 00:00", "9999-12-31 23:59:59")) fails :out_of_range

test "an offset needs a zone" {
  text = each("2024-05-03T18:07:00Z", "2024-05-03 20:07:00+02:00", "2024-05-03 18:07:00 UTC")
  expect Calendar {}.read(text) fails :needs_zone
  expect new_york().reread(text) == "2024-05-03 14:07:00-04:00"
}

test "a time inside a change of the clocks has two readings" {
  expect new_york().reread("2024-11-03 01:30")
    == "2024-11-03 01:30:00-04:00 to 2024-11-03 01:30:00-05:00"
  expect new_york().reread("2024-03-10 02:30")
    == "2024-03-10 01:30:00-05:00 to 2024-03-10 03:30:00-04:00"
}

test "a skipped time is reached when the clocks jump, and a repeated one whenever it's shown" {
  (text, reached) = each(
    ("2024-03-10 01:59", "2024-03-10 01:59:00-05:00"),
    ("2024-03-10 02:00", "2024-03-10 03:00:00-04:00"),
    ("2024-03-10 02:59", "2024-03-10 03:00:00-04:00"),
    ("2024-11-03 01:30", "2024-11-03 01:30:00-04:00 to 2024-11-03 01:30:00-05:00"),
  )
  calendar = new_york()
  expect calendar.describe(calendar.reached(calendar.read(text))) == reached
}

test "a trip that seems to end before it starts spans the change" {
  calendar = new_york()
  (start, end) = in_order(calendar.read("2024-11-03 01:50"), calendar.read("2024-11-03 01:10"))
    else panic("one reading is in order")
  expect calendar.describe(start) == "2024-11-03 01:50:00-04:00"
  expect calendar.describe(end) == "2024-11-03 01:10:00-05:00"
}
