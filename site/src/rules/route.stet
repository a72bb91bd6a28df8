// Puts one account's crossings in order, and says where the client was between each and the next.
import time { Date }
import ./countries { Country }
import ./ordering
import ./period { Period }
import ./records { Crossing }

// A flight across the date line can land two dates after it left. Anything longer hides a stay.
pub const max_nights = 2

pub type Place =
  | stay(Country)
  | journey(from: Country, to: Country, nights: Int)
  // An overnight journey that may or may not be between foreign countries (stopovers.stet).
  | night_in_doubt(bound_for: Country)
  | unknown

// The time from one crossing to the next.
pub data Leg { from: Crossing, to: Crossing }

pub fn Leg.nights(self) -> Int { time.days_between(@from.date, @to.date) }

// Two crossings that don't fit together leave the place unknown. Nothing is guessed.
pub fn Leg.place(self) -> Place {
  // She's put in a country only from an arrival there until a departure from there.
  claim every country: Country {
    (result == :stay(country))
      == (@from == records.arrival(@from.date, country)
        and @to == records.departure(@to.date, country))
  }

  // A departure and then an arrival somewhere else make a journey, if it took two nights at most.
  spec took = @to.date.day_number() - @from.date.day_number()
  claim (result is :journey(_, _, _))
    == (@from.direction == :departure
      and @to.direction == :arrival
      and @from.country != @to.country
      and took <= 2)
  claim if result is :journey(from, to, nights) {
    from == @from.country and to == @to.country and nights == took
  }

  claim result is not :night_in_doubt(_)

  is_same_country = @from.country == @to.country
  match (@from.direction, @to.direction) {
    (:arrival, :departure) if is_same_country => :stay(@from.country)
    (:departure, :arrival) if not is_same_country and @nights() <= max_nights =>
      :journey(@from.country, @to.country, @nights())
    else => :unknown
  }
}

// Whether the two crossings don't fit together. Specs and plain models ask for the place instead,
// so that they don't share this with the code that they check.
pub inline fn Leg.is_break(self) -> Bool { @place() == :unknown }

// Whether she arrives in one country and next leaves another.
pub fn Leg.lacks_a_trip(self) -> Bool {
  @from.direction == :arrival and @to.direction == :departure and @from.country != @to.country
}

// Whether a whole trip has to be missing. That's so too if she leaves one country twice running, or
// enters it twice, though the records then name only one end of that trip.
pub fn Leg.hides_a_trip(self) -> Bool {
  claim result == match (@from.direction, @to.direction) {
    (:arrival, :departure) => @from.country != @to.country
    (:departure, :arrival) => false
    else => @from.country == @to.country
  }

  @lacks_a_trip() or (@from.direction == @to.direction and @from.country == @to.country)
}

// The legs run end to end, and forward in time, from the period's opening to its closing.
pub spec fn is_joined(period: Period, legs: [Leg]) -> Bool {
  legs.size > 0
    and legs[0].from == period.opening()
    and legs[legs.size - 1].to == period.closing()
    and (every i in 1..legs.size { legs[i].from == legs[i - 1].to })
    and every leg in legs {
      0 <= period.day_of(leg.from.date) <= period.day_of(leg.to.date) < period.size()
    }
}

// Joins the crossings end to end, from where the period starts to where it ends.
pub fn legs(period: Period, crossings: [Crossing]) -> List<Leg> {
  spec ordered = in_order(period, crossings)
  claim result.size == ordered.size + 1
  claim result[0].from == records.arrival(period.first, period.starts_in)
  claim result[ordered.size].to == records.departure(period.last, period.ends_in)
  claim every i, crossing in ordered { result[i].to == crossing and result[i + 1].from == crossing }
  claim is_joined(period, result)

  var joined = List<Leg>(), from = period.opening()
  for to in in_order(period, crossings) {
    joined.push(Leg { from, to })
    from = to
  }

  joined.push(Leg { from, to: period.closing() })
  joined
}

// The crossings along these legs from the one date to the other, in order.
pub fn crossings_between(along: [Leg], first: Date, last: Date) -> List<Crossing> {
  later = along[1..][along[1..].partition_point(it => it.from.date < first)..]
  later[..later.partition_point(it => it.from.date <= last)].map(it => it.from)
}

// The crossings that are in the period. A ticket and a stamp that say the same thing count once.
pub fn in_order(period: Period, crossings: [Crossing]) -> List<Crossing> {
  // No crossing is made up, lost or repeated.
  claim every it: Crossing {
    result.has(it) == (crossings.has(it) and period.has(it.date))
  }

  claim every later in 0..result.size {
    every earlier in 0..later { result[earlier] != result[later] }
  }

  claim every i in 1..result.size {
    period.day_of(result[i - 1].date) <= period.day_of(result[i].date)
  }

  var found = List<Crossing>()
  for crossing in crossings {
    if period.has(crossing.date) and not found.has(crossing) { found.push(crossing) }
  }

  turns = ordering.turns_within_days(period, found)
  found.sorted_by(it => (period.day_of(it.date), turns.get(it) else panic("it has a turn")))
}
