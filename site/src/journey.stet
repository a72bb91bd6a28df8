// A journey as it's typed into a form, and the checks that turn it into crossings.
import time { Date }
import ./rules/countries
import ./rules/gaps { Gap }
import ./rules/records { Crossing, Direction }
import ./rules/route { Leg }
import ./wording

pub table Ends | label: Str {
  both         | "Whole journey"
  departure    | "Departure only"
  arrival      | "Arrival only"
}

pub data Journey {
  ends: Ends = :both,
  from: Text = "",
  leaves: Date? = none,
  to: Text = "",
  lands: Date? = none,
}

// A sentence that tells the adviser what to put right.
pub data Mistake { message: Text }

// What a break in a route lacks. The dates are left for the adviser, since no record gives them.
fn missing_in(leg: Leg) -> Journey {
  (from, to) = (leg.from.country.label, leg.to.country.label)
  match (leg.from.direction, leg.to.direction) {
    (:arrival, :departure) => Journey { from, to }
    (:arrival, :arrival) => Journey { ends: :departure, from }
    (:departure, :departure) => Journey { ends: :arrival, to }
    (:departure, :arrival) => Journey { ends: :arrival }
  }
}

// The journey that a gap most needs a document for, again without its dates.
pub fn wanted_in(gap: Gap) -> Journey {
  claim result.leaves is none and result.lands is none

  // If the gap lacks a whole trip, that's the one.
  claim if gap.breaks.first_where(it => it.leg.lacks_a_trip()) is some(broken) {
    result == Journey { from: broken.leg.from.country.label, to: broken.leg.to.country.label }
  }

  if (gap.missing_trip() else gap.breaks.first()?.leg) is some(leg) { return missing_in(leg) }
  trip = gap.pairs.first_where(it => it.is_disputed())?.fullest() else return Journey {}
  Journey { from: trip.departure?.country.label else "", to: trip.arrival?.country.label else "" }
}

pub fn of(crossing: Crossing) -> Journey {
  match crossing.direction {
    :departure => Journey { ends: :departure, from: crossing.country.label, leaves: crossing.date }
    :arrival => Journey { ends: :arrival, to: crossing.country.label, lands: crossing.date }
  }
}

// Whether the fields that are showing have this crossing's date and country.
pub spec fn Journey.names(self, crossing: Crossing) -> Bool {
  match crossing.direction {
    :departure =>
      @ends != :arrival and @leaves == crossing.date and countries.named(@from) == crossing.country
    :arrival =>
      @ends != :departure and @lands == crossing.date and countries.named(@to) == crossing.country
  }
}

// The dates have to be from `first` to `last`.
pub fn Journey.crossings(self, first: Date, last: Date) -> List<Crossing> {
  claim if succeeds {
    every crossing: Crossing { result.has(crossing) == @names(crossing) }
  }

  claim if succeeds {
    every crossing in result { first <= crossing.date <= last }
  }

  var found = List<Crossing>()
  if @ends != :arrival { found.push(read_end(:departure, @from, @leaves)) }
  if @ends != :departure { found.push(read_end(:arrival, @to, @lands)) }
  for crossing in found {
    if not (first <= crossing.date <= last) {
      fail Mistake {
        message: "The {crossing.direction.name} has to be within {wording.dates(first, last)}.",
      }
    }
  }

  if found is [left, landed] {
    if left.country == landed.country {
      fail Mistake { message: "The journey has to end in another country." }
    }

    if landed.date < left.date {
      fail Mistake {
        message: "The arrival is before the departure. If it crossed the date line, give both the departure's date.",
      }
    }
  }

  found
}

fn read_end(direction: Direction, name: Str, typed_date: Date?) -> Crossing {
  country = read_country(name, "the country of {direction.name}")
  date = typed_date else fail Mistake { message: "Give the date of {direction.name}." }
  Crossing { date, direction, country }
}

pub fn read_country(name: Str, what: Str) -> countries.Country {
  if name.is_blank() { fail Mistake { message: "Give {what}." } }
  countries.named(name)
    else fail Mistake { message: "“{name.trim()}” isn't in the list of countries." }
}
