// What one side says: her route as it's counted, and as it's shown.
//
// Records have no times, so the order of a date's crossings has to be worked out. Three files share
// that work:
// - ordering.stet chooses the counted order, by the fewest breaks, and finds the orders that tie
//   with it. It leaves a date's stopovers in the order of the alphabet.
// - stopovers.stet puts a night in doubt if its count would hang on the order of stopovers. So no
//   count rests on the alphabet.
// - listing.stet makes the shown order from the counted one. It moves only the stopovers, to where
//   the journeys that were entered whole have them.
import time { Date }
import ./calendar { Day }
import ./countries { Country }
import ./dossier { Dossier }
import ./listing { Told }
import ./ordering { Ties }
import ./period { Period, Span }
import ./records { Crossing, Side }
import ./route { Leg }
import ./set_aside { SetAside }

// One order of a side's crossings, from each to the next and day by day.
pub data Route { legs: List<Leg>, days: List<Day> }

pub type Account {
  // Take this for a count, and for a gap's dates.
  pub readonly counted: Route,
  pub readonly ties: Ties,
  // The shown route, or none if it's the counted one. It nearly always is, and laying out the days
  // again would slow every change.
  reordered: Route?,
  // The dates of its own records that are in force.
  pub readonly recorded_on: Set<Date>,
  pub readonly set_aside: List<SetAside>,
}

// Take this to name her trips, breaks or stopovers, or the order that they came in.
pub fn Account.shown(self) -> read Route {
  if @reordered is some(other) { other } else { @counted }
}

// The crossings from the one date to the other, as they're shown.
pub fn Account.crossings_between(self, first: Date, last: Date) -> List<Crossing> {
  route.crossings_between(@shown().legs, first, last)
}

pub spec fn Account.is_laid_out(self, period: Period) -> Bool {
  route.is_joined(period, @counted.legs)
    and listing.is_listing_of(@shown().legs, @counted.legs)
    and @counted.days.size == period.size()
    and @shown().days.size == period.size()
    and every at, day in @counted.days {
      day.places == calendar.places_on(period, @counted.legs, at)
    }
}

// The diary's account and the documents'. Each side's journeys help to order the other's stopovers.
pub fn of_both_sides(file: Dossier) -> (Account, Account) {
  (in_diary, in_documents) = (told_by(file, :diary), told_by(file, :documents))
  (of(file, :diary, in_diary, in_documents), of(file, :documents, in_documents, in_diary))
}

fn told_by(file: Dossier, side: Side) -> Told { Told(file.crossings(side), file.journeys(side)) }

fn of(file: Dossier, side: Side, own: Told, other: Told) -> Account {
  legs = route.legs(file.period, file.crossings(side))
  ties = ordering.ties(file.period, legs[1..].map(it => it.from))
  in_force = file.in_force().filter(it => it.record.source.side == side)
  shown = listing.in_told_order(legs, own, other)
  Account {
    reordered: if shown == legs { none } else { laid_out(file.period, shown, ties) },
    counted: laid_out(file.period, legs, ties),
    ties,
    recorded_on: Set.of(in_force.map(it => it.record.crossing.date)),
    set_aside: set_aside.of(file, side),
  }
}

fn laid_out(period: Period, take legs: List<Leg>, ties: Ties) -> Route {
  Route { days: calendar.lay_out(period, legs, ties.legs), legs }
}

// Adds each country that this side has her in during the span.
pub fn Account.add_countries(self, edit visited: Set<Country>, period: Period, span: Span) {
  proved require @is_laid_out(period) and span.end <= @counted.days.size
  claim every country in old visited { visited.has(country) }
  claim every day in span.start..span.end {
    every country: Country {
      if @counted.days[day].places.has(:stay(country)) { visited.has(country) }
    }
  }

  for done, leg in @counted.legs {
    invariant every seen in @counted.legs[..done] {
      if period.day_of(seen.from.date) < span.end
          and period.day_of(seen.to.date) >= span.start
          and seen.place() is :stay(country) {
        visited.has(country)
      }
    }

    if period.day_of(leg.from.date) < span.end and period.day_of(leg.to.date) >= span.start {
      if leg.place() is :stay(country) { visited.add(country) }
      if span.has(period.day_of(leg.from.date)) { visited.add(leg.from.country) }
      if span.has(period.day_of(leg.to.date)) { visited.add(leg.to.country) }
    }
  }

  prove every day in span.start..span.end {
    every country: Country {
      if @counted.days[day].places.has(:stay(country)) { visited.has(country) }
    }
  } by {
    stays_come_from_legs(period, @counted.legs, day)
  }
}

proof fn stays_come_from_legs(period: Period, legs: [Leg], day: Int) {
  claim every country: Country {
    if calendar.places_on(period, legs, day).has(:stay(country)) {
      any leg in legs {
        calendar.covers(period, leg, day) and leg.place() == :stay(country)
      }
    }
  }
}
