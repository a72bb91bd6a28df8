// One account, laid out day by day.
import ./period { Period }
import ./route { Leg, Place }
import ./stopovers

// Everywhere that the client was on one date, from morning to midnight. It's tied if another order
// of the crossings is possible, and tells it differently.
pub data Day { places: List<Place>, is_tied: Bool = false }

// A day is known only if every part of it is.
pub fn Day.is_known(self) -> Bool {
  not @places.is_empty() and not @places.has(:unknown) and not @is_tied
}

// Each of a day's crossings ends one place and begins the next.
pub fn Day.crossing_count(self) -> Int { @places.size - 1 }

pub spec fn covers(period: Period, leg: Leg, day: Int) -> Bool {
  period.day_of(leg.from.date) <= day <= period.day_of(leg.to.date)
}

pub spec fn places_on(period: Period, legs: [Leg], day: Int) -> [Place] {
  legs.filter(leg => covers(period, leg, day)).map(leg => stopovers.place_among(legs, leg))
}

pub fn lay_out(period: Period, legs: [Leg], ties: [Leg]) -> List<Day> {
  claim result.size == period.size()
  claim every at, day in result { day.places == places_on(period, legs, at) }
  claim every at, day in result {
    day.is_tied == any tie in ties { covers(period, tie, at) }
  }

  // Where a trip is missing, no day is known, from the crossing before it to the one after.
  claim every leg in legs {
    every at, day in result {
      if leg.place() == :unknown and covers(period, leg, at) { not day.is_known() }
    }
  }

  places = stopovers.places_along(legs)
  var days = List.filled_by(period.size(), at => Day {
    places: [],
    is_tied: ties.any(it => period.day_of(it.from.date) <= at <= period.day_of(it.to.date)),
  })

  for done, leg in legs {
    invariant every at, day in days {
      day.places == legs[..done]
        .filter(it => covers(period, it, at))
        .map(it => stopovers.place_among(legs, it))
    }

    mark(edit days, period.day_of(leg.from.date), period.day_of(leg.to.date), places[done])
  }

  days
}

fn mark(edit days: List<Day>, first: Int, last: Int, place: Place) {
  claim days.size == old days.size
  claim every at, day in old days {
    days[at].is_tied == day.is_tied
      and days[at].places == if first <= at <= last { day.places + [place] } else { day.places }
  }

  for at in max(first, 0)..min(last + 1, days.size) { days[at].places.push(place) }
}
