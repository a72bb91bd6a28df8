import ./helpers { crossings, year }

// The calendar in short, with a count for each run of days that are alike.
fn sketch(text: Str) -> Text {
  var runs = List<(Text, Int)>()
  for day in lay_out(year(), route.legs(year(), crossings(text))) {
    name = if day.is_known() { day.places.map(symbol).join("") } else { "?" }
    if runs.last()?.0 == name { runs[runs.size - 1].1 += 1 } else { runs.push((name, 1)) }
  }

  runs.map(((name, count)) => "{count} {name}").join(", ")
}

fn symbol(place: Place) -> Text {
  if place is :stay(country) { country.code } else { ">" }
}

test "with no travel, she stays where she began" { expect sketch("") == "365 PT" }

test "a round trip is laid out whatever order it's entered in, and however often" {
  expected = "9 PT, 1 PT>US, 9 US, 1 US>, 1 >PT, 344 PT"
  trip = "01-21 enters PT, 01-10 enters US, 01-20 leaves US, 01-10 leaves PT"
  expect sketch(trip) == expected
  expect sketch("{trip}, {trip}") == expected
}

test "a day trip and a stopover are put in the order that makes a route" {
  expect sketch("01-05 enters PT, 01-05 leaves ES, 01-05 enters ES, 01-05 leaves PT")
    == "4 PT, 1 PT>ES>PT, 360 PT"
  out = "01-02 leaves PT, 01-02 enters US"
  expect sketch("{out}, 01-04 leaves US, 01-05 enters PT, 01-05 leaves GB, 01-05 enters GB")
    == "1 PT, 1 PT>US, 1 US, 1 US>, 1 >GB>PT, 360 PT"
}

test "a missing return leaves every day unknown until the next record" {
  out = "01-10 leaves PT, 01-10 enters US"
  expect sketch(out) == "9 PT, 356 ?"
  expect sketch("{out}, 02-01 leaves PT, 02-01 enters ES, 02-03 leaves ES, 02-03 enters PT")
    == "9 PT, 23 ?, 1 ES, 1 ES>PT, 331 PT"
}

test "an exit stamp and an entry stamp don't say where she went" {
  expect sketch("01-10 leaves PT, 01-11 enters PT") == "9 PT, 2 ?, 354 PT"
  expect sketch("01-10 leaves PT, 01-10 enters PT") == "9 PT, 1 ?, 355 PT"
}

test "a journey may take two nights, and no more" {
  back = "01-20 leaves AU, 01-20 enters PT"
  expect sketch("01-10 leaves PT, 01-12 enters AU, {back}")
    == "9 PT, 1 PT>, 1 >, 1 >AU, 7 AU, 1 AU>PT, 345 PT"
  expect sketch("01-10 leaves PT, 01-13 enters AU, {back}") == "9 PT, 4 ?, 6 AU, 1 AU>PT, 345 PT"
}

test "an arrival before its departure is impossible" {
  expect sketch("01-10 enters US, 01-11 leaves PT, 01-20 leaves US, 01-20 enters PT")
    == "20 ?, 345 PT"
}

test "travel on the first and last days is laid out" {
  expect sketch("01-01 leaves PT, 01-01 enters ES, 12-31 leaves ES, 12-31 enters PT")
    == "1 PT>ES, 363 ES, 1 ES>PT"
}
