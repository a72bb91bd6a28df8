// Records have no times, so a day's stopovers could have come in any order. That matters beside an
// overnight journey, which could then have begun or ended at any of them.
import ./countries { is_foreign }
import ./records { Crossing }
import ./route { Leg, Place }

// The first leg begins at the period's opening, which isn't a crossing.
pub spec fn crossings_along(legs: [Leg]) -> [Crossing] {
  legs[min(1, legs.size)..].map(it => it.from)
}

pub spec fn is_stopover(crossings: [Crossing], it: Crossing) -> Bool {
  crossings.has(records.arrival(it.date, it.country))
    and crossings.has(records.departure(it.date, it.country))
}

// Whether this end of a journey, or a stopover that could take its place, is as `abroad` says.
pub spec fn could_be(crossings: [Crossing], end: Crossing, abroad: Bool) -> Bool {
  is_foreign(end.country) == abroad or any it in crossings {
    it.date == end.date and is_foreign(it.country) == abroad and is_stopover(crossings, it)
  }
}

// A night is in doubt if its journey is between foreign countries in some orders, but not in all.
pub spec fn place_among(crossings: [Crossing], leg: Leg) -> Place {
  is_in_doubt = leg.place() is :journey(_, _, 1)
    and could_be(crossings, leg.from, true)
    and could_be(crossings, leg.to, true)
    and (could_be(crossings, leg.from, false) or could_be(crossings, leg.to, false))
  if is_in_doubt { :night_in_doubt(leg.to.country) } else { leg.place() }
}

pub fn places_along(legs: [Leg]) -> List<Place> {
  claim result == legs.map(leg => place_among(crossings_along(legs), leg))

  crossings = legs[min(1, legs.size)..].map(it => it.from)
  stops = stopovers_among(crossings)
  legs.map(leg => place_of(leg, stops))
}

fn stopovers_among(crossings: [Crossing]) -> List<Crossing> {
  claim result == crossings.filter(it => is_stopover(crossings, it))

  all = Set.of(crossings)
  crossings.filter(
    it => all.has(records.arrival(it.date, it.country))
      and all.has(records.departure(it.date, it.country))
  )
}

fn place_of(leg: Leg, stops: [Crossing]) -> Place {
  if leg.place() is not :journey(_, _, 1) { return leg.place() }
  is_in_doubt = has_choice(stops, leg.from, true)
    and has_choice(stops, leg.to, true)
    and (has_choice(stops, leg.from, false) or has_choice(stops, leg.to, false))
  if is_in_doubt { :night_in_doubt(leg.to.country) } else { leg.place() }
}

fn has_choice(stops: [Crossing], end: Crossing, abroad: Bool) -> Bool {
  is_foreign(end.country) == abroad
    or stops.any(it => it.date == end.date and is_foreign(it.country) == abroad)
}
