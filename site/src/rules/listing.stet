// Puts each date's stopovers in the order given by the journeys that were entered whole. That makes
// the shown route (accounts.stet), and no count or gap's dates rest on it.
import time { Date }
import ./countries { Country }
import ./records { Crossing }
import ./route { Leg }

// What one side has: its crossings, and its whole journeys under the date of each end.
pub data Told { crossings: Set<Crossing>, journeys: Map<Date, List<Leg>> }

pub fn Told.new(crossings: [Crossing], whole: [Leg]) -> Told {
  var journeys = Map<Date, List<Leg>>()
  for leg in whole {
    journeys.get_or_insert(leg.from.date, []).push(leg)
    if leg.nights() > 0 { journeys.get_or_insert(leg.to.date, []).push(leg) }
  }

  Told { crossings: Set.of(crossings), journeys }
}

fn Told.has(self, leg: Leg) -> Bool { @crossings.has(leg.from) and @crossings.has(leg.to) }

// Whether one could stand for the other, as they have the same dates and both or neither is a
// break. The spec below rests on this, so it doesn't use `is_break`.
fn are_alike(one: Leg, other: Leg) -> Bool {
  one.from.date == other.from.date
    and one.to.date == other.to.date
    and (one.place() == :unknown) == (other.place() == :unknown)
}

// Whether it goes end to end through the same crossings, and each leg is like the one in its place.
pub spec fn is_listing_of(listed: [Leg], legs: [Leg]) -> Bool {
  listed.size == legs.size
    and (every at, leg in legs { are_alike(listed[at], leg) })
    and (every at in 1..legs.size { listed[at].from == listed[at - 1].to })
    and listed.last()?.to == legs.last()?.to
    and every it: Crossing { starts(listed).has(it) == starts(legs).has(it) }
}

fn starts(legs: [Leg]) -> List<Crossing> { legs.map(it => it.from) }

pub fn in_told_order(legs: [Leg], own: Told, other: Told) -> List<Leg> {
  proved require every at in 1..legs.size { legs[at].from == legs[at - 1].to }
  claim is_listing_of(result, legs)

  var listed = legs.list()
  for (first, last) in runs_of_stopovers(legs) {
    stopovers = legs[first + 1..last].chunks(2).map(it => it[0])
    ordered = stopovers.chunks_by(it => it.from.date).flat_map(day => order_of(day, own, other))
    joined = by_way_of(listed[first].from, ordered, listed[last].to)
    if could_replace(joined, listed[first..last + 1]) { put(edit listed, first, joined) }
  }

  listed
}

// An order that would make a break, or mend one, isn't just another order of the stopovers.
fn could_replace(joined: [Leg], run: [Leg]) -> Bool {
  claim if result {
    is_listing_of(joined, run) and joined.first()?.from == run.first()?.from
  }

  if joined.size != run.size or Set.of(starts(joined)) != Set.of(starts(run)) { return false }
  for at, leg in joined {
    if not are_alike(leg, run[at]) or (at > 0 and leg.from != joined[at - 1].to) { return false }
  }

  joined.first()?.from == run.first()?.from and joined.last()?.to == run.last()?.to
}

fn put(edit listed: List<Leg>, first: Int, joined: [Leg]) {
  require 0 <= first <= listed.size - joined.size
  claim listed == old listed[..first] + joined + old listed[first + joined.size..]
  claim every it: Crossing {
    if starts(joined).has(it) == starts(old listed[first..first + joined.size]).has(it) {
      starts(listed).has(it) == starts(old listed).has(it)
    }
  }

  for at, leg in joined { listed[first + at] = leg }
}

// The positions of the legs into and out of each run of stopovers, which may go on past midnight.
fn runs_of_stopovers(legs: [Leg]) -> List<(Int, Int)> {
  var runs = List<(Int, Int)>()
  for at in 1..legs.size - 1 {
    if legs[at].place() is not :stay(_) or legs[at].nights() > 0 { continue }
    if runs.last()?.1 == at - 1 {
      runs[runs.size - 1].1 = at + 1
    } else {
      runs.push((at - 1, at + 1))
    }
  }

  runs
}

fn by_way_of(start: Crossing, stopovers: [Leg], end: Crossing) -> List<Leg> {
  var joined = List<Leg>(), from = start
  for stopover in stopovers {
    joined.extend([Leg { from, to: stopover.from }, stopover])
    from = stopover.to
  }

  joined + [Leg { from, to: end }]
}

// Both sides' journeys are heard, so that sides with the same stopovers list them alike. A side
// that lacks one of them can't change this one's own order.
fn order_of(day: [Leg], own: Told, other: Told) -> List<Leg> {
  if day.size == 1 { return day.list() }
  date = day[0].from.date
  mine = own.journeys.get(date) else []
  theirs = (other.journeys.get(date) else []).filter(it => own.has(it))
  if only_order(day, mine + theirs) is some(order) { return order }
  if day.all(it => other.has(it)) { day.list() } else { only_order(day, mine) else day.list() }
}

// A journey from one of a date's stopovers to another. None stands for anywhere else.
data Hop { from: Leg?, to: Leg? }

// The order that has each of these journeys, if there's just one.
fn only_order(day: [Leg], journeys: [Leg]) -> List<Leg>? {
  hops = Set.of(journeys.map(journey => Hop {
    from: day.first_where(it => it.to == journey.from),
    to: day.first_where(it => it.from == journey.to),
  }))
    .keys()
    .filter(it => it.from is not none or it.to is not none)

  // The hops join the stopovers into pieces. With this many, only one piece can be left loose.
  if hops.size < day.size - 1 { return none }
  order = day
    .filter(stop => not hops.any(it => it.to == stop and it.from is not none))
    .map(stop => piece_from(stop, hops))
    .sorted_by(
      it => (
        not hops.has(Hop { from: none, to: it[0] }),
        hops.has(Hop { from: it.last(), to: none }),
      )
    )
    .flatten()
  made = List.filled_by(order.size + 1, at => Hop { from: order.get(at - 1), to: order.get(at) })
  has_each_once = order.size == day.size and day.all(it => order.has(it))
  if has_each_once and hops.all(it => made.has(it)) { order } else { none }
}

fn piece_from(first: Leg, hops: [Hop]) -> List<Leg> {
  var piece: List<Leg> = [first]
  while hops.first_where(it => it.from == piece.last())?.to is some(next) and not piece.has(next) {
    piece.push(next)
  }

  piece
}
