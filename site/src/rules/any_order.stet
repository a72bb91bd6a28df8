// Proves that it doesn't matter how a date's crossings are ordered, so long as the route is
// unbroken. So if one side's records are true, its calendar counts each day as her true route
// would.
import ./calendar { covers, places_on }
import ./counting { Doubt, Rule, is_time_in, should_count }
import ./countries { Country }
import ./period { Period }
import ./reconciliation { Reconciliation }
import ./records { Crossing, Side }
import ./route { Leg }
import ./stopovers { could_be, crossings_along, is_stopover, place_among }

pub spec fn is_unbroken(period: Period, legs: [Leg]) -> Bool {
  route.is_joined(period, legs) and every leg in legs { leg.place() != :unknown }
}

// Say that one side has just the crossings of her true route, and is read without a break. Then
// whatever the other side says, a firm day truly counts, and a nonqualifying day truly doesn't.
pub proof fn no_certain_day_is_wrong(found: Reconciliation, side: Side, truth: [Leg], day: Int) {
  require 0 <= day < found.verdicts.size and is_unbroken(found.period, truth)
  require is_permutation(crossings_along(found.account(side).counted.legs), crossings_along(truth))
  require every leg in found.account(side).counted.legs { leg.place() != :unknown }

  spec places = truth.filter(leg => covers(found.period, leg, day)).map(leg => leg.place())
  claim found.verdicts[day] == :uncertain
    or (found.verdicts[day] == :qualifying) == should_count(found.rule, places, :against)

  doubt = if found.verdicts[day] == :qualifying { Doubt.against } else { Doubt.in_favor }
  both_count_alike(found.period, found.account(side).counted.legs, truth, found.rule, doubt, day)
  doubt_takes_in_the_truth(found.period, truth, found.rule, day)
}

// The rest of this file is that proof.

spec fn are_two_orders(period: Period, one: [Leg], other: [Leg]) -> Bool {
  is_unbroken(period, one)
    and is_unbroken(period, other)
    and is_permutation(crossings_along(one), crossings_along(other))
}

proof fn doubt_takes_in_the_truth(period: Period, legs: [Leg], rule: Rule, day: Int) {
  spec places = legs.filter(leg => covers(period, leg, day)).map(leg => leg.place())
  claim if counts_along(period, legs, rule, :against, day) { should_count(rule, places, :against) }
  claim if should_count(rule, places, :against) { counts_along(period, legs, rule, :in_favor, day) }

  read = places_on(period, legs, day)
  prove every i in 0..places.size {
    (if is_time_in(rule, read[i], :against) { is_time_in(rule, places[i], :against) })
      and (if is_time_in(rule, places[i], :against) { is_time_in(rule, read[i], :in_favor) })
  }
}

proof fn both_count_alike(
  period: Period,
  one: [Leg],
  other: [Leg],
  rule: Rule,
  doubt: Doubt,
  day: Int,
) {
  require are_two_orders(period, one, other) and 0 <= day < period.size()
  claim counts_along(period, one, rule, doubt, day) == counts_along(period, other, rule, doubt, day)

  has_like_places(period, one, other, rule, doubt, day)
  has_like_places(period, other, one, rule, doubt, day)
  end_alike(period, one, other, rule, doubt, day)
}

proof fn has_like_places(
  period: Period,
  one: [Leg],
  other: [Leg],
  rule: Rule,
  doubt: Doubt,
  day: Int,
) {
  require are_two_orders(period, one, other)
  claim every place in places_on(period, one, day) {
    any like in places_on(period, other, day) {
      is_time_in(rule, like, doubt) == is_time_in(rule, place, doubt)
    }
  } by {
    if one.find_where(leg => covers(period, leg, day) and place_among(one, leg) == place)
        is some(at) {
      has_a_like_leg(period, one, other, rule, doubt, day, at)
    }
  }
}

proof fn end_alike(period: Period, one: [Leg], other: [Leg], rule: Rule, doubt: Doubt, day: Int) {
  require are_two_orders(period, one, other) and 0 <= day < period.size()
  claim places_on(period, one, day).last() is some(place)
    and places_on(period, other, day).last() is some(like)
    and is_time_in(rule, like, doubt) == is_time_in(rule, place, doubt)

  have_same_dates(period, one, other)
  last = at_midnight(period, one, day, one.size - 1)
  ends_the_day(period, one, day, last)
  ends_the_day(period, other, day, last)
  if day_of(one[last].from) < day_of(one[last].to) {
    spend_nights_alike(period, one, other, rule, doubt, last)
  } else {
    prove one[last].place() == :stay(period.ends_in)
      and other[last].place() == :stay(period.ends_in)
  }
}

spec fn counts_along(period: Period, legs: [Leg], rule: Rule, doubt: Doubt, day: Int) -> Bool {
  should_count(rule, places_on(period, legs, day), doubt)
}

spec fn day_of(crossing: Crossing) -> Int { crossing.date.day_number() }

spec fn is_in(legs: [Leg], leg: Leg, rule: Rule, doubt: Doubt) -> Bool {
  is_time_in(rule, place_among(legs, leg), doubt)
}

// Stays and journeys take turns.
proof fn takes_turns(period: Period, legs: [Leg], at: Int) {
  require is_unbroken(period, legs) and 0 <= at < legs.size
  claim (legs[at].from.direction == :arrival) == (at % 2 == 0)

  if at > 0 { takes_turns(period, legs, at - 1) }
}

proof fn goes_forward(period: Period, legs: [Leg], earlier: Int, later: Int) {
  require is_unbroken(period, legs) and 0 <= earlier < later < legs.size
  claim day_of(legs[earlier].to) <= day_of(legs[later].from)

  if earlier + 1 < later { goes_forward(period, legs, earlier, later - 1) }
}

proof fn is_in_date_order(period: Period, legs: [Leg]) {
  require is_unbroken(period, legs)

  spec days = crossings_along(legs).map(day_of)
  claim every i in 1..days.size { days[i - 1] <= days[i] } by {
    prove days[i - 1] == day_of(legs[i].from) and days[i] == day_of(legs[i].to)
  }
}

// The nth crossing has the same date in either order.
proof fn have_same_dates(period: Period, one: [Leg], other: [Leg]) {
  require are_two_orders(period, one, other)
  claim one.size == other.size
  claim every i in 0..one.size {
    day_of(one[i].from) == day_of(other[i].from) and day_of(one[i].to) == day_of(other[i].to)
  }

  (these, those) = (crossings_along(one).map(day_of), crossings_along(other).map(day_of))
  is_in_date_order(period, one)
  is_in_date_order(period, other)
  permutation_sorted(these, those, (a, b) => a < b)
  prove every i in 1..one.size {
    day_of(one[i].from) == these[i - 1] and day_of(other[i].from) == those[i - 1]
  }
}

// Her arrivals in a country by the end of a day, less her departures, which no order changes.
spec fn net(crossings: [Crossing], country: Country, until: Int) -> Int {
  crossings.sum(it => if it.country != country or day_of(it) > until {
    0
  } else if it.direction == :arrival {
    1
  } else {
    -1
  })
}

proof fn nets_out(period: Period, legs: [Leg], country: Country, until: Int, at: Int) {
  require is_unbroken(period, legs) and 0 <= at < legs.size and day_of(legs[at].from) <= until
  claim Int(period.starts_in == country) + net(crossings_along(legs)[..at], country, until)
    == Int(legs[at].place() == :stay(country))

  if at > 0 { nets_out(period, legs, country, until, at - 1) }
}

proof fn sleeps_by_the_net(period: Period, legs: [Leg], country: Country, at: Int) {
  require is_unbroken(period, legs)
    and 0 <= at < legs.size
    and day_of(legs[at].from) < day_of(legs[at].to)
  claim Int(period.starts_in == country)
      + net(crossings_along(legs), country, day_of(legs[at].from))
    == Int(legs[at].place() == :stay(country))

  (crossings, until) = (crossings_along(legs), day_of(legs[at].from))
  nets_out(period, legs, country, until, at)
  prove every i in at..crossings.size { day_of(crossings[i]) > until } by {
    goes_forward(period, legs, at, i + 1)
  }

  prove net(crossings[at..], country, until) == 0
}

// A night's journey leaves from the date's only crossing, or else from a stopover.
proof fn leaves_alike(period: Period, one: [Leg], other: [Leg], at: Int) {
  require are_two_orders(period, one, other) and 0 <= at < one.size and at < other.size
  require one[at].from.direction == :departure and day_of(one[at].from) < day_of(one[at].to)
  claim one[at].from == other[at].from or is_stopover(crossings_along(one), one[at].from)

  have_same_dates(period, one, other)
  crossings = crossings_along(one)
  prove crossings[at - 1] == one[at].from
  if at > 1 and day_of(one[at - 1].from) == day_of(one[at].from) {
    prove crossings[at - 2] == one[at - 1].from
    same_date(one[at - 1].from, one[at].from)
  } else {
    prove crossings_along(other)[at - 1] == other[at].from
    if crossings.find(other[at].from) is some(i) {
      if i + 1 > at { goes_forward(period, one, at, i + 1) }
      if i + 1 < at - 1 { goes_forward(period, one, i + 1, at - 1) }
    }
  }
}

proof fn lands_alike(period: Period, one: [Leg], other: [Leg], at: Int) {
  require are_two_orders(period, one, other) and 0 <= at < one.size and at < other.size
  require one[at].to.direction == :arrival and day_of(one[at].from) < day_of(one[at].to)
  claim one[at].to == other[at].to or is_stopover(crossings_along(one), one[at].to)

  have_same_dates(period, one, other)
  crossings = crossings_along(one)
  prove crossings[at] == one[at].to
  if at + 2 < one.size and day_of(one[at + 1].to) == day_of(one[at].to) {
    prove crossings[at + 1] == one[at + 1].to
  } else {
    prove crossings_along(other)[at] == other[at].to
    if crossings.find(other[at].to) is some(i) {
      if i < at { goes_forward(period, one, i, at) }
      if i > at + 1 { goes_forward(period, one, at + 1, i) }
    }
  }
}

proof fn same_date(one: Crossing, other: Crossing) {
  require day_of(one) == day_of(other)
  claim one.date == other.date
}

proof fn have_same_choices(
  period: Period,
  one: [Leg],
  other: [Leg],
  end: Crossing,
  like: Crossing,
) {
  spec these = crossings_along(one)
  spec those = crossings_along(other)

  require are_two_orders(period, one, other)
    and day_of(end) == day_of(like)
    and end.direction == like.direction
  require end == like or (is_stopover(these, end) and is_stopover(those, like))

  claim every abroad: Bool { could_be(one, end, abroad) == could_be(other, like, abroad) }

  same_date(end, like)
  prove every it: Crossing {
    crossings_along(one).has(it) == crossings_along(other).has(it)
  }
}

// A leg that passes a midnight is in the region in both orders, or in neither.
proof fn spend_nights_alike(
  period: Period,
  one: [Leg],
  other: [Leg],
  rule: Rule,
  doubt: Doubt,
  at: Int,
) {
  require are_two_orders(period, one, other) and 0 <= at < one.size and at < other.size
  require day_of(one[at].from) < day_of(one[at].to)
  claim is_in(one, one[at], rule, doubt) == is_in(other, other[at], rule, doubt)

  have_same_dates(period, one, other)
  takes_turns(period, one, at)
  takes_turns(period, other, at)
  if one[at].place() is :stay(country) {
    sleeps_by_the_net(period, one, country, at)
    sleeps_by_the_net(period, other, country, at)
    prove net(crossings_along(one), country, day_of(one[at].from))
      == net(crossings_along(other), country, day_of(one[at].from))
  } else {
    // At each end, the two orders have the same crossing, or each has a stopover.
    leaves_alike(period, one, other, at)
    leaves_alike(period, other, one, at)
    lands_alike(period, one, other, at)
    lands_alike(period, other, one, at)
    have_same_choices(period, one, other, one[at].from, other[at].from)
    have_same_choices(period, one, other, one[at].to, other[at].to)
  }
}

// Every crossing begins or ends a stay in its country.
proof fn has_a_stay(period: Period, legs: [Leg], crossing: Crossing) {
  require is_unbroken(period, legs) and crossings_along(legs).has(crossing)
  claim any leg in legs {
    leg.place() == :stay(crossing.country) and covers(period, leg, period.day_of(crossing.date))
  }

  if crossings_along(legs).find(crossing) is some(i) {
    prove legs[i].to == crossing and legs[i + 1].from == crossing
  }
}

proof fn has_a_like_leg(
  period: Period,
  one: [Leg],
  other: [Leg],
  rule: Rule,
  doubt: Doubt,
  day: Int,
  at: Int,
) {
  require are_two_orders(period, one, other) and 0 <= at < one.size and covers(period, one[at], day)
  claim any leg in other {
    covers(period, leg, day) and is_in(other, leg, rule, doubt) == is_in(one, one[at], rule, doubt)
  }

  have_same_dates(period, one, other)
  takes_turns(period, one, at)
  if day_of(one[at].from) < day_of(one[at].to) {
    spend_nights_alike(period, one, other, rule, doubt, at)
    return
  }

  if at > 0 {
    prove crossings_along(one)[at - 1] == one[at].from
    has_a_stay(period, other, one[at].from)
  }

  if at + 1 < one.size {
    prove crossings_along(one)[at] == one[at].to
    has_a_stay(period, other, one[at].to)
  }
}

// The last leg, up to `last`, that has begun by the end of the day.
spec fn at_midnight(period: Period, legs: [Leg], day: Int, last: Int) -> Int {
  require is_unbroken(period, legs) and 0 <= last < legs.size and day >= 0
  claim 0 <= result <= last and period.day_of(legs[result].from.date) <= day
  claim result == last or period.day_of(legs[result].to.date) > day

  if last == 0 or period.day_of(legs[last].from.date) <= day {
    last
  } else {
    at_midnight(period, legs, day, last - 1)
  }
}

proof fn ends_the_day(period: Period, legs: [Leg], day: Int, at: Int) {
  require is_unbroken(period, legs) and 0 <= at < legs.size and covers(period, legs[at], day)
  require at == legs.size - 1 or period.day_of(legs[at].to.date) > day
  claim places_on(period, legs, day).last() == place_among(legs, legs[at])

  prove every i in at + 1..legs.size { not covers(period, legs[i], day) } by {
    goes_forward(period, legs, at, i)
  }

  prove legs[at + 1..].filter(leg => covers(period, leg, day)).is_empty()
  prove legs == legs[..at] + [legs[at]] + legs[at + 1..]
}
