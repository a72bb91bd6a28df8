// An invented client, with one of each kind of trouble, for the first visit.
import time { Date }
import ./rules/counting
import ./rules/countries { Country }
import ./rules/dossier { Dossier }
import ./rules/period { Period }
import ./rules/records { Record, Source }

// The sources are D for the diary, T for a ticket, and S for a stamp at the foreign end.
const journeys: List<(Str, Str, Str, Str, Str, Str)> = [
  ("DTS", "US", "2025-02-09", "PT", "2025-02-10", "Moved to Lisbon"),
  ("D", "PT", "2025-04-17", "ES", "2025-04-17", "Drove to Seville for Easter"),
  ("D", "ES", "2025-04-21", "PT", "2025-04-21", "Drove home"),
  ("DTS", "PT", "2025-06-10", "US", "2025-06-10", "Sister's wedding"),
  ("D", "US", "2025-06-22", "PT", "2025-06-23", "Flew back on the Sunday, I think"),
  ("TS", "US", "2025-06-26", "PT", "2025-06-27", "Rebooked flight"),
  ("DTS", "PT", "2025-08-08", "GB", "2025-08-08", "Edinburgh Fringe"),
  ("DTS", "GB", "2025-08-17", "PT", "2025-08-17", ""),
  ("T", "PT", "2025-09-24", "US", "2025-09-24", "Booked by her employer"),
  ("T", "US", "2025-09-27", "PT", "2025-09-28", "Booked by her employer"),
  ("DTS", "PT", "2025-10-28", "MA", "2025-10-28", "Marrakesh"),
  ("DTS", "MA", "2025-11-04", "PT", "2025-11-04", ""),
  ("DTS", "PT", "2025-12-19", "US", "2025-12-19", "Christmas in Boston"),
  ("DT", "PT", "2026-01-09", "FR", "2026-01-09", "Client meeting in Lyon"),
  ("DT", "FR", "2026-01-14", "PT", "2026-01-14", ""),
  ("DTS", "PT", "2026-02-21", "US", "2026-02-21", "Father's operation"),
  ("DTS", "US", "2026-03-28", "PT", "2026-03-29", ""),
  ("DT", "PT", "2026-05-15", "IT", "2026-05-15", "Bologna"),
  ("DT", "IT", "2026-05-22", "PT", "2026-05-22", ""),
]

pub fn dossier() -> Dossier {
  covered = Period {
    first: date("2025-01-01"),
    last: date("2026-06-30"),
    starts_in: :united_states,
    ends_in: :portugal,
  }

  var file = Dossier("Nora Whitlock (example)", covered, counting.physical_presence)
  for (letters, from, leaves, to, lands, note) in journeys {
    ends = [
      records.departure(date(leaves), country(from)),
      records.arrival(date(lands), country(to)),
    ]
    for source in Source.all.filter(it => letters.has(it.label[0])) {
      for crossing in ends {
        if source == :stamp and crossing.country == :united_states { continue }
        is_noted = source == :diary or (source == :ticket and not letters.has('D'))
        file.add(Record { source, crossing, note: if is_noted { note } else { "" } })
      }
    }
  }

  file
}

fn date(text: Str) -> Date { Date.parse(text) else panic("the example has a bad date") }

fn country(code: Str) -> Country {
  Country.all.first_where(it => it.code == code) else panic("the example has a bad country")
}
