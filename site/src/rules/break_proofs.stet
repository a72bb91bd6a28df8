// Proves that a break's days are all uncertain, and are in the one gap that has the break.
import ./breaks
import ./calendar
import ./gaps { Gap }
import ./reconciliation { Reconciliation }
import ./records { Side }
import ./route { Leg }
import ./stopovers

pub proof fn is_uncertain(found: Reconciliation, side: Side, leg: Leg, day: Int) {
  require found.account(side).shown().legs.has(leg)
    and leg.place() == :unknown
    and calendar.covers(found.period, leg, day)
  claim 0 <= day < found.verdicts.size and found.verdicts[day] == :uncertain
  claim found.account(side).counted.days[day].places.has(:unknown)

  // The leg that's counted in its place is a break over the same dates.
  legs = found.account(side).counted.legs
  if found.account(side).shown().legs.find(leg) is some(at) {
    prove legs.filter(it => calendar.covers(found.period, it, day)).has(legs[at])
    prove stopovers.place_among(legs, legs[at]) == :unknown
    prove calendar.places_on(found.period, legs, day).has(:unknown)
  }
}

// A break's days are all uncertain, and gaps don't touch, so they're all in one gap.
pub proof fn begins_in_the_gap(
  found: Reconciliation,
  all: [Gap],
  side: Side,
  leg: Leg,
  at: Int,
  day: Int,
) {
  require found.account(side).shown().legs.has(leg)
    and leg.place() == :unknown
    and calendar.covers(found.period, leg, day)
  require every on, verdict in found.verdicts {
    verdict != :uncertain or all.any(it => it.span.has(on))
  }

  require every i in 1..all.size { all[i - 1].span.end < all[i].span.start }
  require 0 <= at < all.size and all[at].span.has(day)
  claim all[at].span.has(found.period.day_of(leg.from.date))

  before = all[at].span.start - 1
  if before < found.period.day_of(leg.from.date) { return }
  is_uncertain(found, side, leg, before)
  prove every later in 0..all.size {
    every earlier in 0..later { all[earlier].span.end < all[later].span.start }
  }
}

pub proof fn has_the_break(
  found: Reconciliation,
  all: [Gap],
  side: Side,
  leg: Leg,
  at: Int,
  day: Int,
) {
  require gaps.find(found) returns _ and all == gaps.find(found).gaps
  require found.account(side).shown().legs.has(leg) and leg.place() == :unknown
  require calendar.covers(found.period, leg, day) and 0 <= at < all.size and all[at].span.has(day)
  claim not all[at].breaks.is_empty()

  begins_in_the_gap(found, all, side, leg, at, day)
  prove breaks.has_its_breaks(found, all[at].span, all[at].breaks)
  prove (found.diary.shown().legs + found.documents.shown().legs).has(leg)
}
