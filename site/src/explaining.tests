import messages
import ./rules/helpers { dossier_of, year }
import ./rules/reconciliation

with Intl = messages.English {}

fn only_gap(diary: Str, tickets: Str) -> Gap {
  [gap] = gaps.find(reconciliation.reconcile(dossier_of(diary, tickets))).gaps else panic("one gap")
  gap
}

const trip = "03-01 leaves PT, 03-01 enters US, 03-10 leaves US, 03-11 enters PT"

test "stamps at only the foreign end call for the tickets" {
  gap = only_gap(trip, "03-01 leaves PT, 03-11 enters PT")
  expect headline(gap) == "Only one end of a trip is on record"
  expect wanted(gap) == [
    "Ticket for Portugal → United States, Mar 1, 2025",
    "Ticket for United States → Portugal, Mar 10 – Mar 11, 2025",
  ]
}

test "leaving a country twice is impossible" {
  twice = "02-27 leaves PT, {trip}"
  gap = only_gap(twice, twice)
  expect headline(gap) == "Impossible sequence"
  expect sequence(year(), gap.breaks[0].leg)
    == "The client leaves Portugal on Feb 27, 2025, and next leaves Portugal on Mar 1, 2025, with nothing in between."
  expect wanted(gap) == ["Tickets or stamps for all travel in Feb 27 – Mar 1, 2025"]
}

test "the end of the period isn't described as a departure" {
  out = "12-20 leaves PT, 12-20 enters US"
  expect sequence(year(), only_gap(out, out).breaks[0].leg)
    .contains("next ends the period in Portugal")
}
