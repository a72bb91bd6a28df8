import ./dossier { Dossier }
import ./helpers { dossier_of }
import ./travels { Move, Slip, Small }

fn rows_of(file: Dossier, window: Span = Span { start: 0, end: 365 }) -> List<Text> {
  found = reconciliation.reconcile(file)
  rows(found, gaps.find(found).gaps, window).map(row => match row {
    :stay(it) => "{it.country.code} {shown(it.arrived)} {shown(it.left)} {it.full_days}"
    :gap(span) => "gap {shown(:on(file.period.date_of(span.start)))} {shown(:on(file.period.date_of(span.end - 1)))}"
  })
}

fn shown(end: End) -> Text {
  match end {
    :with_period => "-"
    :on(date) => "{date.month.zero_pad(2)}-{date.day.zero_pad(2)}"
    :unsettled => "?"
  }
}

fn flights(legs: [(Str, Str, Str)]) -> Text {
  legs.map(((on, from, to)) => "{on} leaves {from}, {on} enters {to}").join(", ")
}

test "a single night is a stay, and so is a stopover, though neither has a full day" {
  trip = flights([("03-01", "PT", "ES"), ("03-01", "ES", "FR"), ("03-02", "FR", "PT")])
  expect rows_of(dossier_of(trip, trip))
    == ["PT - 03-01 59", "ES 03-01 03-01 0", "FR 03-01 03-02 0", "PT 03-02 - 304"]
}

test "a stopover that only one side has is a gap, between stays whose dates are shared" {
  back = flights([("03-05", "FR", "PT")])
  diary = flights([("03-01", "PT", "FR")])
  tickets = flights([("03-01", "PT", "ES"), ("03-01", "ES", "FR")])
  expect rows_of(dossier_of("{diary}, {back}", "{tickets}, {back}"))
    == ["PT - 03-01 59", "gap 03-01 03-01", "FR 03-01 03-05 3", "PT 03-05 - 301"]
}

test "where the sides' dates differ, a stay has just the nights that they agree on" {
  out = flights([("03-01", "PT", "ES")])
  file = dossier_of(
    "{out}, {flights([("03-05", "ES", "PT")])}",
    "{out}, {flights([("03-08", "ES", "PT")])}",
  )
  expect rows_of(file) == ["PT - 03-01 59", "ES 03-01 ? 3", "gap 03-05 03-08", "PT ? - 298"]
}

// The day trip could be from Portugal or from Spain, so the trip to Spain could be before or after.
test "nights and stopovers that another order of the crossings lacks aren't stays" {
  trips = flights([("01-05", "PT", "ES"), ("01-05", "ES", "PT"), ("01-30", "ES", "PT")])
  expect rows_of(dossier_of(trips, trips)) == ["gap 01-01 01-30", "PT 01-30 - 335"]
}

test "a stopover that both have is listed, though a trip is missing after it" {
  trips = flights([("12-01", "PT", "ES"), ("12-01", "ES", "US")])
  expect rows_of(dossier_of(trips, trips))
    == ["PT - 12-01 334", "ES 12-01 12-01 0", "gap 12-01 12-31"]
}

test "a crossing on the period's first or last day has its date, and isn't left blank" {
  trips = flights([
    ("01-01", "PT", "ES"),
    ("01-01", "ES", "PT"),
    ("12-31", "PT", "ES"),
    ("12-31", "ES", "PT"),
  ])
  expect rows_of(dossier_of(trips, trips)) == [
    "PT - 01-01 0", "ES 01-01 01-01 0", "PT 01-01 12-31 363", "ES 12-31 12-31 0", "PT 12-31 - 0",
  ]
  expect rows_of(dossier_of(trips, "")) == ["gap 01-01 01-01", "PT ? ? 363", "gap 12-31 12-31"]
}

test "a stay touches a window by the day on which she arrives or leaves" {
  trip = flights([("03-01", "PT", "ES"), ("03-05", "ES", "PT")])
  file = dossier_of(trip, trip)
  expect rows_of(file, window: Span { start: 59, end: 64 })
    == ["PT - 03-01 0", "ES 03-01 03-05 3", "PT 03-05 - 0"]
  expect rows_of(file, window: Span { start: 60, end: 63 }) == ["ES 03-01 03-05 3"]
}

// The plain model lays each of the diary's stays over each of the documents', and never sees a day.
data Told { country: Country, from: Int, to: Int, is_opening: Bool, is_closing: Bool }

fn stays_told(covered: Period, account: Account) -> List<Told> {
  var told = List<Told>()
  for at, leg in account.shown().legs {
    :stay(country) = leg.place() else continue
    is_tied = account.ties.legs.any(it => if leg.nights() > 0 {
      (it.from.date, it.to.date) == (leg.from.date, leg.to.date)
    } else {
      it.from == leg.from or it.to == leg.to
    })

    if is_tied { continue }
    (from, to) = (covered.day_of(leg.from.date), covered.day_of(leg.to.date))
    told.push(Told {
      country,
      from,
      to,
      is_opening: at == 0,
      is_closing: at == account.counted.legs.size - 1,
    })
  }

  told
}

fn plain_end(covered: Period, one: (Int, Bool), other: (Int, Bool)) -> End {
  if one != other { return :unsettled }
  if one.1 { :with_period } else { :on(covered.date_of(one.0)) }
}

fn plain_stays(found: Reconciliation, window: Span) -> List<Stay> {
  var stays = List<Stay>()
  for one in stays_told(found.period, found.diary) {
    for other in stays_told(found.period, found.documents) {
      (from, to) = (max(one.from, other.from), min(one.to, other.to))
      if one.country != other.country or (from >= to and one != other) { continue }
      if to < window.start or from >= window.end { continue }
      arrived = plain_end(found.period, (one.from, one.is_opening), (other.from, other.is_opening))
      left = plain_end(found.period, (one.to, one.is_closing), (other.to, other.is_closing))
      first_full = max(from + Int(arrived != :with_period), window.start)
      last_full = min(to - Int(left != :with_period), window.end - 1)
      full_days = max(last_full - first_full + 1, 0)
      stays.push(Stay { country: one.country, arrived, left, first_day: from, full_days })
    }
  }

  stays
}

test "the stays are the plain model's, and their days add up to each country's" (
  moves: List<Move>,
  on_tickets: List<Slip>,
  start: Small,
  length: Small,
) {
  flown = travels.flights_of(moves)
  file = travels.dossier_with(flown, (at, side) => if side == :diary {
    flown[at].slip
  } else {
    on_tickets.get(at) else :exact
  })

  found = reconciliation.reconcile(file)
  window = Span { start: start * 3, end: if length == 0 { 365 } else { start * 3 + length * 5 } }
  stays = rows(found, [], window).filter_map(it => if it is :stay(stay) { stay } else { none })
  expect stays == plain_stays(found, window)
  for counted in found.days_by_country(window) {
    expect stays.filter(it => it.country == counted.country).sum(it => it.full_days)
      == counted.tally.qualifying
  }
}
