// Pairs each departure with its arrival, and each of the diary's trips with the documents'.
import time { Date }
import ./period { Period, Span }
import ./records { Crossing, Direction, Side }
import ./route { Leg }

// A lone stamp gives just one end of a trip.
pub data Trip { departure: Crossing?, arrival: Crossing? }
  where departure is not none or arrival is not none

pub fn Trip.ends(self) -> List<Crossing> { [@departure, @arrival].filter_map(it => it) }

pub fn Trip.end(self, direction: Direction) -> Crossing? {
  if direction == :departure { @departure } else { @arrival }
}

pub fn Trip.first_date(self) -> Date {
  @departure?.date else @arrival?.date else panic("it has an end")
}

pub fn Trip.is_whole(self) -> Bool { @departure is not none and @arrival is not none }

pub fn Trip.touches(self, period: Period, span: Span) -> Bool {
  spec days = @ends().map(it => period.day_of(it.date))
  claim result == (days[0] < span.end and days[days.size - 1] >= span.start)

  last_date = @arrival?.date else @first_date()
  period.day_of(@first_date()) < span.end and period.day_of(last_date) >= span.start
}

pub fn trips_along(legs: [Leg]) -> List<Trip> {
  // Every journey is a trip, and every other crossing is a lone end.
  claim every leg in legs {
    if leg.place() is :journey(_, _, _) {
      result.has(Trip { departure: leg.from, arrival: leg.to })
    } else {
      (leg.from.direction == :arrival or result.has(Trip { departure: leg.from, arrival: none }))
        and (leg.to.direction == :departure
          or result.has(Trip { departure: none, arrival: leg.to }))
    }
  }

  var trips = List<Trip>()
  for leg in legs {
    if leg.place() is :journey(_, _, _) {
      trips.push(Trip { departure: leg.from, arrival: leg.to })
      continue
    }

    if leg.from.direction == :departure { trips.push(Trip { departure: leg.from, arrival: none }) }
    if leg.to.direction == :arrival { trips.push(Trip { departure: none, arrival: leg.to }) }
  }

  trips
}

// Those of the other side's trips that make up, in whole or in part, a trip that these legs show to
// be missing. `others` are in order.
pub fn missing_from(legs: [Leg], others: [Trip]) -> List<Trip> {
  legs.filter(it => it.hides_a_trip()).flat_map(leg => {
    later = others[others.partition_point(it => it.first_date() < leg.from.date)..]
    during = later[..later.partition_point(it => it.first_date() <= leg.to.date)]
    leaves = during.find_where(
      it => leg.from.direction == :arrival and it.departure?.country == leg.from.country
    )
    lands = during.find_last_where(
      it => leg.to.direction == :departure and it.arrival?.country == leg.to.country
    )
    match (leaves, lands) {
      (some(first), some(last)) if first <= last => during[first..last + 1].list()
      else => [leaves, lands].filter_map(at => during[try at])
    }
  })
}

// The same trip as each side tells it.
pub data Pair { diary: Trip?, documents: Trip? } where diary is not none or documents is not none

pub fn Pair.on(self, side: Side) -> Trip? {
  if side == :diary { @diary } else { @documents }
}

pub fn Pair.is_disputed(self) -> Bool { @diary != @documents }

// The trip, if this side has it and the other has no record of it.
pub fn Pair.only_on(self, side: Side) -> Trip? {
  if @diary is none or @documents is none { @on(side) } else { none }
}

pub fn Pair.trips(self) -> List<Trip> { [@diary, @documents].filter_map(it => it) }

pub fn Pair.ends(self) -> List<Crossing> { @trips().flat_map(it => it.ends()) }

// The telling that names both ends, if either does.
pub fn Pair.fullest(self) -> Trip { @trips().first_where(it => it.is_whole()) else @trips()[0] }

pub fn touching(pairs: [Pair], period: Period, span: Span) -> List<Pair> {
  claim every pair in result { pairs.has(pair) }
  claim every pair in pairs {
    (if pair.diary is some(trip) and trip.touches(period, span) { result.has(pair) })
      and (if pair.documents is some(trip) and trip.touches(period, span) { result.has(pair) })
  }

  pairs.filter(
    pair => Side.all.any(side => pair.on(side) is some(trip) and trip.touches(period, span))
  )
}

pub table Agreement | label: Str {
  agreed            | "Agreed"
  dates_differ      | "Dates differ"
  countries_differ  | "Countries differ"
  incomplete        | "One end missing"
  diary_only        | "No documents"
  documents_only    | "Not in diary"
}

pub fn Pair.agreement(self) -> Agreement {
  diary = @diary else return :documents_only
  documents = @documents else return :diary_only
  if not have_same_route(diary, documents) { return :countries_differ }
  if not diary.is_whole() or not documents.is_whole() { return :incomplete }
  if diary == documents { :agreed } else { :dates_differ }
}

// Whether the ends that both trips have are in the same countries, and there's at least one.
fn have_same_route(a: Trip, b: Trip) -> Bool {
  shared = shared_ends(a, b)
  not shared.is_empty() and shared.all(((x, y)) => x.country == y.country)
}

fn shared_ends(a: Trip, b: Trip) -> List<(Crossing, Crossing)> {
  [(a.departure, b.departure), (a.arrival, b.arrival)].filter_map(((x, y)) => (try x, try y))
}

pub spec fn is_drawn_from(pair: Pair, diary: [Trip], documents: [Trip]) -> Bool {
  (if pair.diary is some(trip) { diary.has(trip) })
    and (if pair.documents is some(trip) { documents.has(trip) })
}

// Trips that differ are paired only within one disputed stretch, so that two separate visits to a
// country aren't taken for one. `missed` has each side's trips that the other is missing. The pairs
// explain a gap, and no count depends on them.
pub fn pair_up(
  period: Period,
  diary: [Trip],
  documents: [Trip],
  disputed: [Span],
  missed: Set<Trip>,
) -> List<Pair> {
  // No trip is lost or made up.
  claim every trip in diary { result.any(it => it.diary == trip) }
  claim every trip in documents { result.any(it => it.documents == trip) }
  claim every pair in result { is_drawn_from(pair, diary, documents) }

  undocumented = diary.filter(it => not documents.has(it))
  var unpaired = documents.filter(it => not diary.has(it))
  nearest = Map.of(
    unpaired,
    other => (other, undocumented.filter_map(it => distance(it, other, missed)).min()),
  )
  var pairs = List<Pair>()
  for done, trip in diary {
    invariant every pair in pairs { is_drawn_from(pair, diary, documents) }
    invariant every other in unpaired { documents.has(other) }
    invariant every seen in diary[..done] { pairs.any(it => it.diary == seen) }
    invariant every other in documents {
      unpaired.has(other) or diary[done..].has(other) or pairs.any(it => it.documents == other)
    }

    if documents.has(trip) {
      pairs.push(Pair { diary: trip, documents: trip })
      continue
    }

    stretches = disputed.filter(span => trip.touches(period, span))
    nearby = unpaired.filter(other => stretches.any(span => other.touches(period, span)))
    partner = closest(trip, nearby, nearest, missed)
    unpaired.retain(it => it != partner)
    pairs.push(Pair { diary: trip, documents: partner })
  }

  pairs.extend(unpaired.map(trip => Pair { diary: none, documents: trip }))
  prove every trip in documents { pairs.any(it => it.documents == trip) }
  pairs.sorted_by(pair => pair.ends()[0].date.day_number())
}

// The candidate that's most like the trip, leaving out any that's more like one of its rivals.
// `nearest` has each candidate's least distance from the trip or a rival.
fn closest(trip: Trip, candidates: [Trip], nearest: Map<Trip, Int?>, missed: Set<Trip>) -> Trip? {
  claim if result is some(chosen) { candidates.has(chosen) }

  suitable = candidates.filter(it => distance(trip, it, missed) is some(own) and nearest[it] == own)
  suitable.min_by(it => distance(trip, it, missed) else 0)
}

// How many days apart two tellings are, or none if they can't be of the same trip.
fn distance(a: Trip, b: Trip, missed: Set<Trip>) -> Int? {
  shared = shared_ends(a, b)

  // If each is one that the other side is missing, both can be true.
  could_be_misdated = have_same_route(a, b) and not (missed.has(a) and missed.has(b))
  if not could_be_misdated and not shared.any(((x, y)) => x == y) { return none }
  shared.sum(((x, y)) => (x.date.day_number() - y.date.day_number()).abs())
}
