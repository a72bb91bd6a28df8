import messages
import ./rules/helpers { crossings, date }

with Intl = messages.English {}

fn flight() -> Journey {
  Journey { from: "usa", leaves: date("2025-03-01"), to: "Portugal ", lands: date("2025-03-02") }
}

fn read(typed: Journey) -> List<Crossing> {
  typed.crossings(date("2025-03-01"), date("2025-03-31"))
}

fn mistake_in(typed: Journey) -> Text {
  _ = read(typed) catch mistake { return mistake.message }
  "none"
}

test "only the chosen ends are read" {
  expect read(flight()) == crossings("03-01 leaves US, 03-02 enters PT")
  expect read(Journey { ..flight(), ends: :departure }) == crossings("03-01 leaves US")
  expect read(Journey { ..flight(), ends: :arrival, from: "?" }) == crossings("03-02 enters PT")
}

test "each mistake is named" {
  expect mistake_in(Journey {}) == "Give the country of departure."
  expect mistake_in(Journey { ..flight(), lands: none }) == "Give the date of arrival."
  expect mistake_in(Journey { ..flight(), to: "Narnia" })
    == "“Narnia” isn't in the list of countries."
  expect mistake_in(Journey { ..flight(), to: "US" })
    == "The journey has to end in another country."
  expect mistake_in(Journey { ..flight(), leaves: date("2025-03-03") })
    .starts_with("The arrival is before")
  expect mistake_in(Journey { ..flight(), lands: date("2025-04-01") })
    == "The arrival has to be within Mar 1 – Mar 31, 2025."
}
