import ./helpers { crossings, days_of, year }
import ./countries
import ./records

// The calendar in short, with a count for each run of days that are alike.
fn sketch(text: Str) -> Text {
  var runs = List<(Text, Int)>()
  for day in days_of(crossings(text)) {
    name = if day.is_known() { day.places.map(symbol).join("") } else { "?" }
    if runs.last()?.0 == name { runs[runs.size - 1].1 += 1 } else { runs.push((name, 1)) }
  }

  runs.map(((name, count)) => "{count} {name}").join(", ")
}

fn symbol(place: Place) -> Text {
  if place is :stay(country) { country.code } else { ">" }
}

test "with no travel, she stays where she began" { expect sketch("") == "365 PT" }

test "a round trip is laid out whatever order it's entered in, and however often" {
  expected = "9 PT, 1 PT>US, 9 US, 1 US>, 1 >PT, 344 PT"
  trip = "01-21 enters PT, 01-10 enters US, 01-20 leaves US, 01-10 leaves PT"
  expect sketch(trip) == expected
  expect sketch("{trip}, {trip}") == expected
}

test "a day trip and a stopover are put in the order that makes a route" {
  expect sketch("01-05 enters PT, 01-05 leaves ES, 01-05 enters ES, 01-05 leaves PT")
    == "4 PT, 1 PT>ES>PT, 360 PT"
  out = "01-02 leaves PT, 01-02 enters US"
  expect sketch("{out}, 01-04 leaves US, 01-05 enters PT, 01-05 leaves GB, 01-05 enters GB")
    == "1 PT, 1 PT>US, 1 US, 1 US>, 1 >GB>PT, 360 PT"
}

test "a missing return leaves every day unknown until the next record" {
  out = "01-10 leaves PT, 01-10 enters US"
  expect sketch(out) == "9 PT, 356 ?"
  expect sketch("{out}, 02-01 leaves PT, 02-01 enters ES, 02-03 leaves ES, 02-03 enters PT")
    == "9 PT, 23 ?, 1 ES, 1 ES>PT, 331 PT"
}

test "an exit stamp and an entry stamp don't say where she went" {
  expect sketch("01-10 leaves PT, 01-11 enters PT") == "9 PT, 2 ?, 354 PT"
  expect sketch("01-10 leaves PT, 01-10 enters PT") == "9 PT, 1 ?, 355 PT"
}

test "a journey may take two nights, and no more" {
  back = "01-20 leaves AU, 01-20 enters PT"
  expect sketch("01-10 leaves PT, 01-12 enters AU, {back}")
    == "9 PT, 1 PT>, 1 >, 1 >AU, 7 AU, 1 AU>PT, 345 PT"
  expect sketch("01-10 leaves PT, 01-13 enters AU, {back}") == "9 PT, 4 ?, 6 AU, 1 AU>PT, 345 PT"
}

test "an arrival before its departure is impossible" {
  expect sketch("01-10 enters US, 01-11 leaves PT, 01-20 leaves US, 01-20 enters PT")
    == "20 ?, 345 PT"
}

test "travel on the first and last days is laid out" {
  expect sketch("01-01 leaves PT, 01-01 enters ES, 12-31 leaves ES, 12-31 enters PT")
    == "1 PT>ES, 363 ES, 1 ES>PT"
}

fn day_trip(on: Str) -> Text {
  "{on} leaves PT, {on} enters ES, {on} leaves ES, {on} enters PT"
}

const to_america = "01-10 leaves PT, 01-10 enters US"

test "day trips after a break take their order from the first record that can give it" {
  trips = "{to_america}, {day_trip("01-20")}, {day_trip("01-25")}"
  expect sketch(trips) == "9 PT, 11 ?, 4 PT, 1 PT>ES>PT, 340 PT"
  expect sketch("{trips}, 01-30 leaves ES, 01-30 enters PT")
    == "9 PT, 11 ?, 4 ES, 1 ES>PT>ES, 4 ES, 1 ES>PT, 335 PT"
}

test "a day trip that fits equally well either way leaves unknown the days that hang on it" {
  expect sketch("{day_trip("01-05")}, 01-30 leaves ES, 01-30 enters PT") == "30 ?, 335 PT"
  expect sketch("01-02 leaves PT, 01-02 enters ES, {day_trip("01-05")}") == "1 PT, 364 ?"
  from_france = "01-30 leaves FR, 01-30 enters PT"
  expect sketch("{to_america}, {day_trip("01-20")}, {day_trip("01-25")}, {from_france}")
    == "9 PT, 21 ?, 335 PT"
}

test "a day trip isn't taken apart just to move a break" {
  expect sketch("{to_america}, 01-19 leaves US, {day_trip("01-20")}")
    == "9 PT, 1 PT>US, 8 US, 2 ?, 345 PT"
  expect sketch("{to_america}, 01-20 leaves PT, 01-20 enters PT") == "9 PT, 11 ?, 345 PT"
}

// A flight from Spain to America, and then a day trip from Portugal, would make one break too.
test "a missing return isn't hidden inside a day that has stopovers" {
  stopovers = "01-10 enters PT, 01-10 leaves PT, 01-10 enters GB, 01-10 leaves GB"
  expect sketch("01-02 leaves PT, 01-02 enters ES, 01-10 leaves ES, {stopovers}, 01-10 enters US")
    == "1 PT, 1 PT>ES, 7 ES, 356 ?"
}

test "a day trip that lacks its middle journey could be a connection, with a trip missing each side" {
  expect sketch("01-05 leaves PT, 01-05 enters FR, 01-05 leaves ES, 01-05 enters PT") == "365 ?"
}

test "a connection that joins up with its neighbors adds no doubt" {
  connection = "01-05 leaves ES, 01-05 enters PT, 01-05 leaves PT, 01-05 enters US"
  expect sketch("01-02 leaves PT, 01-02 enters ES, {connection}, 01-09 leaves US, 01-09 enters PT")
    == "1 PT, 1 PT>ES, 2 ES, 1 ES>PT>US, 3 US, 1 US>PT, 356 PT"
}

test "a day that names every country is laid out" {
  on = year().date_of(9)
  everywhere =
    countries.Country.all.flat_map(it => [records.arrival(on, it), records.departure(on, it)])
  expect days_of(everywhere).all(it => it.is_known())
}
