import time { Date }
import ./countries
import ./period { Period }
import ./records { Crossing }

pub fn date(text: Str) -> Date { Date.parse(text) else panic("{text} isn't a date") }

// The year 2025, which the client begins and ends in Portugal.
pub fn year() -> Period {
  Period {
    first: date("2025-01-01"),
    last: date("2025-12-31"),
    starts_in: :portugal,
    ends_in: :portugal,
  }
}

// Reads crossings in 2025, as in "03-01 leaves PT, 03-02 enters US".
pub fn crossings(text: Str) -> List<Crossing> {
  text.split(',').list().filter(part => not part.is_blank()).map(part => {
    [day, verb, code] = part.words().list() else panic("{part} isn't a crossing")
    Crossing {
      date: date("2025-{day}"),
      direction: if verb == "leaves" { :departure } else { :arrival },
      country: countries.named(code) else panic("{code} isn't a country"),
    }
  })
}
