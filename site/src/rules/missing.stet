// Picks the breaks in a gap that need a request of their own, as no trip on record stands for them.
import time
import ./breaks { Break }
import ./gaps { Gap }
import ./records { Crossing, Side }
import ./route { Leg }
import ./trips { Pair, Trip }

// Whether `wide` is the same break as `leg`, over at least the same dates.
pub spec fn takes_in(wide: Leg, leg: Leg) -> Bool {
  wide.from == Crossing { ..leg.from, date: wide.from.date }
    and wide.to == Crossing { ..leg.to, date: wide.to.date }
    and wide.from.date <= leg.from.date
    and leg.to.date <= wide.to.date
}

// Whether asking for `asked` also asks for the trip that `leg` hides. Their dates overlap, and it
// names the same countries, or more.
pub spec fn stands_for(asked: Leg, leg: Leg) -> Bool {
  takes_in(asked, leg)
    or (asked.hides_a_trip()
      and asked.from.date < leg.to.date
      and leg.from.date < asked.to.date
      and (if leg.from.direction == :arrival {
        asked.from == records.arrival(asked.from.date, leg.from.country)
      })
      and (if leg.to.direction == :departure {
        asked.to == records.departure(asked.to.date, leg.to.country)
      }))
}

// Whether the side's disputed trips lead from the one country to the other, or have the only end of
// the hidden trip that either side knows.
pub spec fn is_on_record(gap: Gap, leg: Leg, side: Side) -> Bool {
  (leg.lacks_a_trip()
      and (any pair in gap.pairs {
        disputed(pair, side) is some(trip)
          and is_in_time(gap, leg, trip)
          and trip.departure?.country == leg.from.country
      })
      and any pair in gap.pairs {
        disputed(pair, side) is some(trip)
          and is_in_time(gap, leg, trip)
          and trip.arrival?.country == leg.to.country
      })
    or any pair in gap.pairs {
      disputed(pair, side) is some(trip) and has_the_only_end(leg, trip)
    }
}

spec fn disputed(pair: Pair, side: Side) -> Trip? {
  if pair.diary == pair.documents { none } else { pair.on(side) }
}

// A misdated trip counts only in a gap that has one break, and then only if it's a week late at
// most.
spec fn is_in_time(gap: Gap, leg: Leg, trip: Trip) -> Bool {
  leg.from.date <= trip.first_date() <= leg.to.date
    or (gap.breaks.size <= 1 and trip.first_date().day_number() <= leg.to.date.day_number() + 7)
}

spec fn has_the_only_end(leg: Leg, trip: Trip) -> Bool {
  leaves = leg.from.direction == :arrival
    and trip.departure is some(end)
    and end.country == leg.from.country
    and leg.from.date < end.date < leg.to.date
  lands = leg.to.direction == :departure
    and trip.arrival is some(end)
    and end.country == leg.to.country
    and leg.from.date < end.date < leg.to.date
  (leaves or lands) and not (leg.lacks_a_trip() and trip.is_whole())
}

spec fn is_dealt_with(gap: Gap, broken: Break, asked: [Leg]) -> Bool {
  asked.any(it => stands_for(it, broken.leg)) or any side: Side {
    not broken.sides.has(side) and is_on_record(gap, broken.leg, side)
  }
}

pub fn to_ask_about(gap: Gap) -> List<Leg> {
  // A missing trip is asked for, unless the other side has it.
  claim every broken in gap.breaks {
    if broken.leg.hides_a_trip() { is_dealt_with(gap, broken, result) }
  }

  (in_diary, in_documents) = (asked_of(gap, :diary), asked_of(gap, :documents))
  once_each(gap, in_diary, in_documents)
}

// A break that both sides have is the documents'.
fn asked_of(gap: Gap, side: Side) -> List<Leg> {
  claim every broken in gap.breaks {
    if owner(broken) == side and is_unrecorded(gap, broken) { result.has(broken.leg) }
  }

  // If neither side tells the whole story, the documents' breaks are asked about whatever they
  // lack.
  is_stuck = side == :documents and not Side.all.any(it => gap.is_unbroken(it))
  gap.breaks
    .filter(
      it => owner(it) == side
        and (is_unrecorded(gap, it) or (is_stuck and not is_in_diary(gap, it)))
    )
    .map(it => it.leg)
}

fn owner(broken: Break) -> Side {
  if broken.sides.has(:documents) { :documents } else { :diary }
}

// A trip that both sides lack is asked for once, even if they put it between different dates.
fn once_each(gap: Gap, in_diary: [Leg], in_documents: [Leg]) -> List<Leg> {
  claim every leg in in_diary {
    result.has(leg) or in_documents.any(it => stands_for(it, leg))
  }

  var kept = in_diary.list()
  for leg in in_documents {
    twin = kept
      .filter(it => could_lack_same_trip(it, leg) and not are_in_turn(gap, it, leg))
      .max_by(it => shared_nights(it, leg))
    kept.retain(it => it != twin)
  }

  (in_documents.list() + kept).sorted_by(it => it.from.date.day_number())
}

// Whether `b` overlaps `a`, and names every end of the missing trip that `a` does.
fn could_lack_same_trip(a: Leg, b: Leg) -> Bool {
  a.hides_a_trip()
    and b.hides_a_trip()
    and (a.from.direction == :departure
      or (b.from.direction == :arrival and a.from.country == b.from.country))
    and (a.to.direction == :arrival
      or (b.to.direction == :departure and a.to.country == b.to.country))
    and a.from.date < b.to.date
    and b.from.date < a.to.date
}

// Whether one break ends with the trip that the other begins with. They overlap only because that
// trip's dates differ.
fn are_in_turn(gap: Gap, in_diary: Leg, in_documents: Leg) -> Bool {
  gap.pairs.any(pair => {
    (diary, documents) = (pair.diary else return false, pair.documents else return false)
    (diary.ends().has(in_diary.from) and documents.ends().has(in_documents.to))
      or (diary.ends().has(in_diary.to) and documents.ends().has(in_documents.from))
  })
}

fn shared_nights(a: Leg, b: Leg) -> Int {
  time.days_between(max(a.from.date, b.from.date), min(a.to.date, b.to.date))
}

// Whether the break shows a missing trip that the other side has no record of, whether direct, by
// way of other countries, or as a lone end.
fn is_unrecorded(gap: Gap, broken: Break) -> Bool {
  claim result or not broken.leg.hides_a_trip() or any side: Side {
    not broken.sides.has(side) and is_on_record(gap, broken.leg, side)
  }

  leg = broken.leg
  if not leg.hides_a_trip() { return false }
  other = Side.all.first_where(it => not broken.sides.has(it)) else return true
  if not leg.lacks_a_trip() { return not has_the_known_end(gap, leg, other) }
  not is_bridged(gap, leg, other) and not is_told(gap, leg, other)
}

fn is_told(gap: Gap, leg: Leg, other: Side) -> Bool {
  claim if result and leg.lacks_a_trip() { is_on_record(gap, leg, other) }

  told = trips_during(gap, leg, other)
  if told.find_where(it => it.departure?.country == leg.from.country) is some(at) {
    return not told[at].is_whole() or told[at..].any(it => it.arrival?.country == leg.to.country)
  }

  told.first() is some(trip) and trip.departure is none and trip.arrival?.country == leg.to.country
}

// Whether the other side alone has her come back between two departures, or leave between two
// arrivals.
fn has_the_known_end(gap: Gap, leg: Leg, other: Side) -> Bool {
  claim if result and leg.hides_a_trip() and not leg.lacks_a_trip() {
    is_on_record(gap, leg, other)
  }

  gap.pairs.any(pair => {
    trip = pair.only_on(other) else return false
    end = (if leg.from.direction == :departure { trip.arrival } else { trip.departure })
      else return false
    end.country == leg.from.country and leg.from.date < end.date < leg.to.date
  })
}

// Whether the diary has the very trip that the documents lack, which is asked for by its own dates.
fn is_in_diary(gap: Gap, broken: Break) -> Bool {
  leg = broken.leg
  broken.sides == [:documents] and leg.lacks_a_trip() and told_during(gap, leg, :diary).any(it => {
    it.documents is none
      and it.diary?.departure?.country == leg.from.country
      and it.diary?.arrival?.country == leg.to.country
  })
}

// A trip that's later than this is more likely another visit's than a misdated one.
const max_days_late = 7

// An unbroken side that has the same arrival, all the same trips, and more that lead from the one
// country to the other, shows how she went on, even if it's by other dates. With a second break,
// those trips could belong there.
fn is_bridged(gap: Gap, leg: Leg, other: Side) -> Bool {
  claim if result and leg.lacks_a_trip() { is_on_record(gap, leg, other) }

  if gap.breaks.size > 1 or not shares_arrival(gap, leg) { return false }
  extra = gap.pairs
    .filter_map(it => it.only_on(other))
    .filter(it => time.days_between(leg.to.date, it.first_date()) <= max_days_late)
  gap.pairs.all(it => it.on(other) is not none and it.agreement() != :countries_differ)
    and extra.any(it => it.departure?.country == leg.from.country)
    and extra.any(it => it.arrival?.country == leg.to.country)
}

// Whether both sides have the arrival that the break begins with.
fn shares_arrival(gap: Gap, leg: Leg) -> Bool {
  gap.pairs.all(it => (it.diary?.arrival == leg.from) == (it.documents?.arrival == leg.from))
}

// The other side's trips that fall within a break. Unless that side has the same arrival, a trip on
// that date, or one that's paired already, may belong to an earlier visit. A lone end on the
// break's first or last date may always be another trip's.
fn told_during(gap: Gap, leg: Leg, other: Side) -> List<Pair> {
  is_same_visit = shares_arrival(gap, leg)
  gap.pairs.filter(pair => {
    trip = pair.on(other) else return false
    date = trip.first_date()
    leg.from.date <= date <= leg.to.date
      and (trip.arrival?.date else date) <= leg.to.date
      and (trip.is_whole() or leg.from.date < date < leg.to.date)
      and pair.is_disputed()
      and not pair.ends().has(leg.from)
      and (is_same_visit or (date != leg.from.date and pair.trips().size == 1))
  })
}

fn trips_during(gap: Gap, leg: Leg, other: Side) -> List<Trip> {
  claim every trip in result {
    gap.pairs.any(pair => disputed(pair, other) == trip)
      and leg.from.date <= trip.first_date() <= leg.to.date
      and (trip.is_whole() or leg.from.date < trip.first_date() < leg.to.date)
  }

  told_during(gap, leg, other).filter_map(it => it.on(other)).sorted_by(it => it.first_date())
}
