import ./helpers { crossings, year }

fn trips_in(text: Str) -> List<Trip> { trips_along(route.legs(year(), crossings(text))) }

fn agreements(
  diary: Str,
  documents: Str,
  disputed: [Span] = [Span { start: 0, end: 365 }],
) -> List<Agreement> {
  pair_up(year(), trips_in(diary), trips_in(documents), disputed, Set()).map(it => it.agreement())
}

const out = "03-01 leaves PT, 03-01 enters US"
const back = "03-10 leaves US, 03-11 enters PT"

test "each kind of disagreement is told apart" {
  trip = "{out}, {back}"
  expect agreements(trip, trip) == [:agreed, :agreed]
  expect agreements(trip, trip.replace("03-01", "03-03")) == [:dates_differ, :agreed]
  expect agreements(trip, trip.replace("US", "CA")) == [:countries_differ, :countries_differ]
  expect agreements(trip, "03-01 leaves PT, 03-11 enters PT") == [:incomplete, :incomplete]
  expect agreements(trip, out) == [:agreed, :diary_only]
  expect agreements(back, trip) == [:documents_only, :agreed]
}

test "visits in separate stretches aren't taken for one" {
  trip = "{out}, {back}"
  stretches = [Span { start: 59, end: 70 }, Span { start: 243, end: 254 }]
  expect agreements(trip, trip.replace("03-", "09-"), disputed: stretches)
    == [:diary_only, :diary_only, :documents_only, :documents_only]
}

test "a ticket goes with the nearer of two trips on its route" {
  again = "03-20 leaves PT, 03-20 enters US"
  expect agreements("{out}, {back}, {again}", again.replace("03-20", "03-19"))
    == [:diary_only, :diary_only, :dates_differ]
}
