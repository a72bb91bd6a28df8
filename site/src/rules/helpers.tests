// What the tests of the rules share. Their generated clients are in travels.tests and visits.tests.
import time { Date }
import ./calendar { Day }
import ./countries
import ./counting { Rule }
import ./dossier { Dossier }
import ./period { Period }
import ./reconciliation
import ./records { Crossing, Record, Source }

pub fn date(text: Str) -> Date { Date.parse(text) else panic("{text} isn't a date") }

// The year 2025, which the client begins and ends in Portugal.
pub fn year() -> Period {
  Period {
    first: date("2025-01-01"),
    last: date("2025-12-31"),
    starts_in: :portugal,
    ends_in: :portugal,
  }
}

// Reads crossings in 2025, as in "03-01 leaves PT, 03-02 enters US".
pub fn crossings(text: Str) -> List<Crossing> {
  text.split(',').list().filter(part => not part.is_blank()).map(part => {
    [day, verb, code] = part.words().list() else panic("{part} isn't a crossing")
    Crossing {
      date: date("2025-{day}"),
      direction: if verb == "leaves" { :departure } else { :arrival },
      country: countries.named(code) else panic("{code} isn't a country"),
    }
  })
}

// The crossings from Portugal and back, on journeys that take no night.
pub fn visit(code: Str, leaves: Str, returns: Str) -> Text {
  "{leaves} leaves PT, {leaves} enters {code}, {returns} leaves {code}, {returns} enters PT"
}

// A client who needs 330 full days abroad in 2025.
pub fn dossier_of(diary: Str, tickets: Str, stamps: Str = "") -> Dossier {
  var made = Dossier("Ada", year(), Rule { region: :abroad, presence: :whole_day, threshold: 330 })
  for (source, text) in [(Source.diary, diary), (Source.ticket, tickets), (Source.stamp, stamps)] {
    for crossing in crossings(text) { made.add(Record { source, crossing }) }
  }

  made
}

// The calendar of a diary that has these crossings.
pub fn days_of(told: [Crossing]) -> List<Day> {
  var file = dossier_of("", "")
  for crossing in told { file.add(Record { source: :diary, crossing }) }
  reconciliation.reconcile(file).diary.counted.days
}
