import ./helpers { date, dossier_of }

// Both sides have her away for 31 days in January, if the days of travel are included.
const january = "01-01 leaves PT, 01-01 enters US, 01-31 leaves US, 01-31 enters PT"
const june = "06-01 leaves PT, 06-01 enters US, 06-05 leaves US, 06-05 enters PT"

test "a trip that only the diary has keeps the result open" {
  found = reconcile(dossier_of("{january}, {june}", january))
  expect found.windows.map(it => (it.tally, it.outcome))
    == [(Tally { qualifying: 329, uncertain: 5, nonqualifying: 31 }, Outcome.undecided)]
}

test "the window slides off a trip a day at a time, and the best is the first clear of it" {
  var file = dossier_of(january, january)
  file.set_period(Period { ..file.period, last: date("2026-03-31") })
  found = reconcile(file)
  expect found.windows.size == 91
  expect [0, 1, 30, 31, 90].map(it => found.windows[it].tally.qualifying)
    == [334, 335, 364, 365, 365]
  expect found.best_window().span.start == 31
  expect found.window_from(-5).span.start == 0 and found.window_from(500).span.start == 90
}

test "a window that could be met is better than a firmer one that can't" {
  trips = "01-03 leaves PT, 01-03 enters US, 01-04 leaves US, 01-04 enters PT, 12-31 leaves PT"
  var file = dossier_of(trips, trips)
  file.set_period(Period { ..file.period, last: date("2026-01-31") })
  file.rule.threshold = 365
  found = reconcile(file)
  expect found.windows[0].tally.qualifying == 362 and found.windows[0].outcome == :not_met
  expect found.best_window().tally.qualifying == 360 and found.best_window().outcome == :undecided
}

test "each country has its firm and possible days" {
  spain = june.replace("US", "ES")
  found = reconcile(dossier_of("{january}, {spain}", january))
  counts = found.days_by_country(found.windows[0].span)
  expect counts.map(it => "{it.country.code} {it.tally.qualifying} to {it.tally.possible()}")
    == ["PT 329 to 334", "US 29 to 29", "ES 0 to 3"]
}
