import ./countries { Country }
import ./dossier
import ./helpers { date, dossier_of, visit }
import ./papers
import ./records { Record, Source }
import ./travels { Flight, Slip }

test "a return that both sides lack is one break, in one gap" {
  out = "12-20 leaves PT, 12-20 enters US"
  [gap] = find(reconciliation.reconcile(dossier_of(out, out))).gaps else panic("one gap")
  expect gap.span == Span { start: 353, end: 365 }
  expect gap.breaks.map(it => (it.leg.from.country.code, it.leg.to.country.code)) == [("US", "PT")]
  expect gap.breaks[0].sides == [:diary, :documents]
}

test "records that agree leave no gap" {
  trips = [
    visit("ES", "02-01", "02-20"),
    visit("US", "04-01", "04-03"),
    visit("US", "08-01", "08-10"),
  ].join(", ")
  expect find(reconciliation.reconcile(dossier_of(trips, trips))).gaps.is_empty()
}

const many_flights = 3000

// Ten years of flights to America and back, which the diary has right.
fn commuter(on_stamps: Slip) -> dossier.Dossier {
  var file = dossier_of("", "")
  file.set_period(Period { ..file.period, last: date("2034-12-31") })
  for at in 0..many_flights {
    (from, to) = (travels.places[at % 2 * 2], travels.places[2 - at % 2 * 2])
    flight = Flight { from, leaves: 1 + at, to, lands: 1 + at }
    for (source, slip) in [(Source.diary, Slip.exact), (Source.stamp, on_stamps)] {
      for crossing in travels.told(flight, slip) { file.add(Record { source, crossing }) }
    }
  }

  file
}

// This takes seconds, unless the time grows with the cube of the flights.
test "ten years of entry stamps are paired with the diary's trips in good time" {
  set_time_limit(60s)
  pairs = find(reconciliation.reconcile(commuter(:only_arrival))).pairs
  expect pairs.size == many_flights and pairs.all(it => it.agreement() == :incomplete)
}

// Each day doubles the ways to choose which connections to hold to.
test "ten years of daily connections, each with trips missing, get their papers in good time" {
  set_time_limit(60s)
  var file = dossier_of("", "")
  file.set_period(Period { ..file.period, last: date("2034-12-31") })
  for on in 1..=many_flights {
    for (from, to) in [
      (Country.spain, Country.portugal),
      (Country.portugal, Country.united_states),
    ] {
      for crossing in travels.told(Flight { from, leaves: on, to, lands: on }, :exact) {
        file.add(Record { source: :ticket, crossing })
      }
    }
  }

  [gap] = find(reconciliation.reconcile(file)).gaps else panic("one gap")
  expect gap.middles.size == many_flights and not papers.for_gap(gap).is_empty()
}

test "ten years of any one slip get their gaps and their papers in good time" {
  set_time_limit(120s)
  slip = each(Slip.only_departure, Slip.wrong_country, Slip.late(1), Slip.forgotten)
  expect find(reconciliation.reconcile(commuter(slip))).gaps
    .all(it => not papers.for_gap(it).is_empty())
}
