// The documents that could change the result.
import time { Date }
import ./break_proofs
import ./calendar
import ./gaps { Gap }
import ./missing
import ./reconciliation { Reconciliation, Window }
import ./records { Crossing, Side }
import ./route { Leg }
import ./trips { Pair, Trip }
import ./weighing { Stake }

// What's asked for: the travel that a break hides, a trip that the sides disagree on, or the order
// of the stopovers beside a night's journey.
pub type Paper = between(Leg) | trip(Pair) | itinerary(Date)

pub fn for_gap(gap: Gap) -> List<Paper> {
  claim every broken in gap.breaks {
    if broken.leg.hides_a_trip() {
      (any paper in result {
        paper is :between(asked) and missing.stands_for(asked, broken.leg)
      })
        or any side: Side {
          not broken.sides.has(side) and missing.is_on_record(gap, broken.leg, side)
        }
    }
  }

  claim every pair: Pair {
    result.has(:trip(pair)) == (gap.pairs.has(pair) and pair.diary != pair.documents)
  }

  claim every date: Date { result.has(:itinerary(date)) == gap.unordered.has(date) }

  missing.to_ask_about(gap).map(leg => Paper.between(widened(leg, gap.ties)))
    + unrecorded_middles(gap).map(leg => Paper.between(leg))
    + gap.disputed_pairs().map(pair => Paper.trip(pair))
    + gap.unordered.map(date => Paper.itinerary(date))
}

// A middle journey would show that its date had no connection. One that a side has is asked for as
// a trip.
fn unrecorded_middles(gap: Gap) -> List<Leg> {
  recorded = Set.of(gap.pairs.flat_map(it => it.trips()))
  gap.middles.filter(it => not recorded.has(Trip {
    departure: records.departure(it.from.date, it.from.country),
    arrival: records.arrival(it.to.date, it.to.country),
  }))
}

// Stretches a break over the dates to which another order that's possible would move it.
fn widened(leg: Leg, ties: [Leg]) -> Leg {
  claim missing.takes_in(result, leg)

  alike = ties.filter(
    it => it.from == Crossing { ..leg.from, date: it.from.date }
      and it.to == Crossing { ..leg.to, date: it.to.date }
  )
  var wide = leg
  for tie in reverse alike {
    if tie.from.date < wide.from.date <= tie.to.date { wide.from.date = tie.from.date }
  }

  for tie in alike {
    if tie.from.date <= wide.to.date < tie.to.date { wide.to.date = tie.to.date }
  }

  wide
}

// The gaps whose papers are asked for.
pub fn worth_asking(stakes: [Stake]) -> List<Stake> {
  claim every stake: Stake {
    result.has(stake) == (stakes.has(stake) and stake.weight != :no_effect)
  }

  stakes.filter(it => it.weight != :no_effect)
}

// While a window is undecided, each missing trip that either side shows in it is among the breaks
// of a gap that's asked about. `for_gap` then has it, or the other side's record of it.
pub proof fn no_missing_trip_is_left_off(
  found: Reconciliation,
  window: Window,
  side: Side,
  leg: Leg,
  day: Int,
) {
  require found.windows.has(window) and window.outcome == :undecided and window.span.has(day)
  require found.account(side).shown().legs.has(leg) and leg.hides_a_trip()
  require calendar.covers(found.period, leg, day)

  spec all = gaps.find(found).gaps
  spec stakes = weighing.rank(found, all, window)

  require gaps.find(found) returns _ and weighing.rank(found, all, window) returns _

  claim any stake in worth_asking(stakes) {
    any broken in stake.gap.breaks { broken.leg == leg }
  }

  break_proofs.is_uncertain(found, side, leg, day)
  if all.find_where(it => it.span.has(day)) is some(at) {
    gap = all[at]
    break_proofs.begins_in_the_gap(found, all, side, leg, at, day)
    if stakes.first_where(it => it.gap == gap) is some(stake) {
      prove stake.days > 0
      prove worth_asking(stakes).has(stake)
      prove gap.breaks.any(it => it.leg == leg)
    }
  }
}
