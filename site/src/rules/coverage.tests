// Compares the covered days with a plain model, which asks every window about every date.
import time { Date }
import ./counting { Outcome, Verdict }
import ./countries { Country }
import ./helpers { date, dossier_of }
import ./period { Period }
import ./records { Record, Source }

type Small = Int where 0 <= it <= 7

// A visit to America. The diary lacks it unless it's agreed, which leaves its days uncertain.
data Visit { after: Small, nights: Small, is_agreed: Bool }

// A period of up to three years, which may begin or end at the very edge of a year or on a leap
// day.
data Story { begins: Small, lasts: Small, spare_days: Small, visits: List<Visit> }

const first_days = [
  "2023-01-01",
  "2023-01-02",
  "2023-03-01",
  "2023-07-15",
  "2023-12-31",
  "2024-01-01",
  "2024-02-29",
  "2024-10-10",
]

fn Story.reconciled(self) -> Reconciliation {
  first = date(first_days[@begins])
  last = first.plus_days(365 + @lasts * 104) else panic("it's a few years on")
  var file = dossier_of("", "")
  file.set_period(Period { ..file.period, first, last })
  file.rule.threshold = 366 - @spare_days * 7
  var day = 0
  for visit in @visits.first_items(12) {
    leaves = day + visit.after * 29
    day = leaves + visit.nights * 5 + 1
    for (on, from, to) in [
      (leaves, Country.portugal, Country.united_states),
      (day - 1, Country.united_states, Country.portugal),
    ] {
      flown = file.period.date_of(on)
      for crossing in [records.departure(flown, from), records.arrival(flown, to)] {
        file.add(Record { source: :ticket, crossing })
        if visit.is_agreed { file.add(Record { source: :diary, crossing }) }
      }
    }
  }

  reconciliation.reconcile(file)
}

fn years_of(found: Reconciliation) -> List<Year> {
  [2023, 2024, 2025, 2026, 2027].filter(it => found.period.touches(it)).map(it => Year(it))
}

fn dates_of(found: Reconciliation, year: Year) -> List<Int> {
  date("{year}-01-01").through(date("{year}-12-31")).map(it => found.period.day_of(it))
}

fn plainly_covered(days: [Int], windows: [Window]) -> List<Int> {
  days.filter(day => windows.any(it => it.span.has(day)))
}

test "the counts, the cited windows and the best one are as the plain model has them" (
  story: Story,
) {
  set_time_limit(120s)
  found = story.reconciled()
  for year in years_of(found) {
    (covered, days) = (of(found, year), dates_of(found, year))
    touching =
      found.windows.filter(it => it.span.start <= days[days.size - 1] and days[0] < it.span.end)
    met = touching.filter(it => it.outcome == :met)
    expect covered.firm == plainly_covered(days, met).size
    expect covered.possible
      == plainly_covered(days, touching.filter(it => it.outcome != :not_met)).size

    early = met.filter(it => it.span.start <= days[0]).last()
    late = met.filter(it => it.span.start >= days[0]).first()
    cited = Set.of([early, late].filter_map(it => it)).keys()
    expect covered.cited == cited and plainly_covered(days, cited) == plainly_covered(days, met)

    ranked = if cited.is_empty() {
      touching.sorted_by(it => (-Int(it.outcome), -it.tally.qualifying, -it.tally.possible()))
    } else {
      cited.sorted_by(it => -plainly_covered(days, [it]).size)
    }

    expect covered.best == ranked[0]
  }
}

test "a year that the period has one day of is covered for that day alone" {
  found = (Story { begins: 4, lasts: 1, spare_days: 5, visits: [] }).reconciled()
  covered = of(found, 2023)
  expect (covered.firm, covered.possible) == (1, 1) and covered.cited == [found.windows[0]]
}
