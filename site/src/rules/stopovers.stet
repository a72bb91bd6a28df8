// Records have no times, so a day's stopovers could have come in any order. That matters beside an
// overnight journey, which could then have begun or ended at any of them.
import time { Date }
import ./countries { is_foreign }
import ./records { Crossing }
import ./route { Leg, Place }

// The first leg begins at the period's opening, which isn't a crossing.
pub spec fn crossings_along(legs: [Leg]) -> [Crossing] {
  legs[min(1, legs.size)..].map(it => it.from)
}

pub spec fn is_stopover(crossings: [Crossing], it: Crossing) -> Bool {
  crossings.has(records.arrival(it.date, it.country))
    and crossings.has(records.departure(it.date, it.country))
}

// Whether the crossing could as well have come earlier or later in its day. On a date that has a
// break, any could.
spec fn is_loose(legs: [Leg], it: Crossing) -> Bool {
  is_stopover(crossings_along(legs), it) or any leg in legs {
    leg.place() == :unknown and (leg.from.date == it.date or leg.to.date == it.date)
  }
}

// Whether this end of a journey, or a crossing that could take its place, is as `abroad` says.
pub spec fn could_be(legs: [Leg], end: Crossing, abroad: Bool) -> Bool {
  is_foreign(end.country) == abroad or any it in crossings_along(legs) {
    it.date == end.date
      and it.direction == end.direction
      and is_foreign(it.country) == abroad
      and is_loose(legs, it)
  }
}

// A night is in doubt if its journey is between foreign countries in some orders, but not in all.
pub spec fn place_among(legs: [Leg], leg: Leg) -> Place {
  is_in_doubt = leg.place() is :journey(_, _, 1)
    and could_be(legs, leg.from, true)
    and could_be(legs, leg.to, true)
    and (could_be(legs, leg.from, false) or could_be(legs, leg.to, false))
  if is_in_doubt { :night_in_doubt(leg.to.country) } else { leg.place() }
}

pub fn places_along(legs: [Leg]) -> List<Place> {
  claim result == legs.map(leg => place_among(legs, leg))

  loose = loose_along(legs)
  legs.map(leg => place_of(leg, loose))
}

fn loose_along(legs: [Leg]) -> List<Crossing> {
  claim every it: Crossing {
    result.has(it) == (crossings_along(legs).has(it) and is_loose(legs, it))
  }

  crossings = legs[min(1, legs.size)..].map(it => it.from)
  (all, broken) = (Set.of(crossings), dates_of_breaks(legs))
  crossings.filter(
    it => broken.has(it.date)
      or (all.has(records.arrival(it.date, it.country))
        and all.has(records.departure(it.date, it.country)))
  )
}

fn dates_of_breaks(legs: [Leg]) -> Set<Date> {
  claim every date: Date {
    result.has(date) == any leg in legs {
      leg.place() == :unknown and (leg.from.date == date or leg.to.date == date)
    }
  }

  var dates = Set<Date>()
  for leg in legs {
    if not leg.is_break() { continue }
    dates.add(leg.from.date)
    dates.add(leg.to.date)
  }

  dates
}

fn place_of(leg: Leg, loose: [Crossing]) -> Place {
  if leg.place() is not :journey(_, _, 1) { return leg.place() }
  is_in_doubt = has_choice(loose, leg.from, true)
    and has_choice(loose, leg.to, true)
    and (has_choice(loose, leg.from, false) or has_choice(loose, leg.to, false))
  if is_in_doubt { :night_in_doubt(leg.to.country) } else { leg.place() }
}

fn has_choice(loose: [Crossing], end: Crossing, abroad: Bool) -> Bool {
  is_foreign(end.country) == abroad
    or loose.any(
      it => it.date == end.date
        and it.direction == end.direction
        and is_foreign(it.country) == abroad
    )
}
