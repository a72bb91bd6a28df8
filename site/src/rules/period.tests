import ./helpers { date }

fn between(first: Str, last: Str) -> Period {
  Period(date(first), date(last), :portugal, :portugal)
}

fn dates_of(period: Period, window: Span) -> Text {
  "{period.date_of(window.start)} to {period.date_of(window.end - 1)}"
}

test "a period is from twelve months to ten years long" {
  expect between("2025-01-01", "2025-12-31").size() == 365
  expect between("2025-01-01", "2025-12-30") fails :too_short
  expect between("2024-01-01", "2024-12-30") fails :too_short
  expect between("2025-12-31", "2025-01-01") fails :too_short
  expect between("2016-01-01", "2025-12-31").size() == 3653
  expect between("2015-12-31", "2025-12-31") fails :too_long
}

test "a window ends on the day before the same date next year" {
  period = between("2023-02-28", "2025-03-01")
  windows = period.windows().map(window => dates_of(period, window))
  expect windows[..2] == ["2023-02-28 to 2024-02-27", "2023-03-01 to 2024-02-29"]
  expect windows[365..] == [
    "2024-02-28 to 2025-02-27",
    "2024-02-29 to 2025-02-28",
    "2024-03-01 to 2025-02-28",
    "2024-03-02 to 2025-03-01",
  ]
}

test "twelve months agree with the calendar's own arithmetic" {
  for from in date("2095-01-01").through(date("2105-01-01")) {
    if from.month == 2 and from.day == 29 { continue }
    expect from.plus_days(days_in_twelve_months(from)) == from.plus_months(12)
  }
}
