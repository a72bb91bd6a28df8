// Invents a client in Portugal whose visits to America decide which of her windows are met.
import time { Year }
import ./countries { Country }
import ./dossier { Dossier }
import ./helpers { date, dossier_of }
import ./period { Period }
import ./reconciliation { Reconciliation }
import ./records { Crossing, Record }

pub type Small = Int where 0 <= it <= 7

// A visit to America. Its days are uncertain if the diary lacks it, or has her back the same day.
pub type Told = agreed | lacking | as_a_day_trip
pub data Visit { after: Small, nights: Small, in_diary: Told }

// A period of up to three years, which may begin or end at the very edge of a year or on a leap
// day.
pub data Story { begins: Small, lasts: Small, spare_days: Small, visits: List<Visit> }

const first_days = [
  "2023-01-01",
  "2023-01-02",
  "2023-03-01",
  "2023-07-15",
  "2023-12-31",
  "2024-01-01",
  "2024-02-29",
  "2024-10-10",
]

pub fn Story.reconciled(self) -> Reconciliation { reconciliation.reconcile(@file()) }

pub fn Story.file(self) -> Dossier {
  first = date(first_days[@begins])
  last = first.plus_days(365 + @lasts * 104) else panic("it's a few years on")
  var file = dossier_of("", "")
  file.set_period(Period { ..file.period, first, last })
  file.rule.threshold = 366 - @spare_days * 7
  var day = 0
  for visit in @visits.first_items(12) {
    leaves = day + visit.after * 29
    day = leaves + visit.nights * 5 + 1
    for (on, from, to) in [
      (leaves, Country.portugal, Country.united_states),
      (day - 1, Country.united_states, Country.portugal),
    ] {
      flown = file.period.date_of(on)
      for crossing in [records.departure(flown, from), records.arrival(flown, to)] {
        file.add(Record { source: :ticket, crossing })
        noted = if visit.in_diary == :agreed { flown } else { file.period.date_of(leaves) }
        if visit.in_diary != :lacking {
          file.add(Record { source: :diary, crossing: Crossing { ..crossing, date: noted } })
        }
      }
    }
  }

  file
}

pub fn years_of(found: Reconciliation) -> List<Year> {
  [2023, 2024, 2025, 2026, 2027].filter(it => found.period.touches(it)).map(it => Year(it))
}

pub fn dates_of(found: Reconciliation, year: Year) -> List<Int> {
  date("{year}-01-01").through(date("{year}-12-31")).map(it => found.period.day_of(it))
}
