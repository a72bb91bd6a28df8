// Picks the breaks in a gap that need a request of their own, as no trip on record stands for them.
import time
import ./gaps { Break, Gap }
import ./records { Side }
import ./route { Leg }
import ./settling
import ./trips { Pair }

pub fn to_ask_about(gap: Gap) -> List<Leg> {
  // If neither side tells the whole story, the documents' breaks are asked about whatever they
  // lack.
  is_stuck = not Side.all.any(side => settling.can_follow(gap, side))
  in_documents = gap.breaks
    .filter(it => it.sides.has(:documents))
    .filter(it => is_unrecorded(gap, it) or (is_stuck and not is_in_diary(gap, it)))
    .map(it => it.leg)

  var in_diary =
    gap.breaks.filter(it => it.sides == [:diary] and is_unrecorded(gap, it)).map(it => it.leg)

  // A trip that both sides lack is asked for once, even if they put it between different dates.
  for leg in in_documents {
    twin = in_diary
      .filter(it => could_lack_same_trip(it, leg) and not are_in_turn(gap, it, leg))
      .max_by(it => shared_nights(it, leg))
    in_diary.retain(it => it != twin)
  }

  (in_documents + in_diary).sorted_by(it => it.from.date.day_number())
}

// Whether `b` overlaps `a`, and names every end of the missing trip that `a` does.
fn could_lack_same_trip(a: Leg, b: Leg) -> Bool {
  a.hides_a_trip()
    and b.hides_a_trip()
    and (a.from.direction == :departure
      or (b.from.direction == :arrival and a.from.country == b.from.country))
    and (a.to.direction == :arrival
      or (b.to.direction == :departure and a.to.country == b.to.country))
    and a.from.date < b.to.date
    and b.from.date < a.to.date
}

// Whether one break ends with the trip that the other begins with. They overlap only because that
// trip's dates differ.
fn are_in_turn(gap: Gap, in_diary: Leg, in_documents: Leg) -> Bool {
  gap.pairs.any(pair => {
    (diary, documents) = (pair.diary else return false, pair.documents else return false)
    (diary.ends().has(in_diary.from) and documents.ends().has(in_documents.to))
      or (diary.ends().has(in_diary.to) and documents.ends().has(in_documents.from))
  })
}

fn shared_nights(a: Leg, b: Leg) -> Int {
  time.days_between(max(a.from.date, b.from.date), min(a.to.date, b.to.date))
}

// Whether the break shows a missing trip that the other side has no record of, whether direct, by
// way of other countries, or as a lone end.
fn is_unrecorded(gap: Gap, broken: Break) -> Bool {
  leg = broken.leg
  if not leg.hides_a_trip() { return false }
  other = Side.all.first_where(it => not broken.sides.has(it)) else return true
  if not leg.lacks_a_trip() { return not has_the_known_end(gap, leg, other) }
  if is_bridged(gap, leg, other) { return false }

  told =
    told_during(gap, leg, other).filter_map(it => it.on(other)).sorted_by(it => it.first_date())
  if told.find_where(it => it.departure?.country == leg.from.country) is some(at) {
    return told[at].is_whole() and not told[at..].any(it => it.arrival?.country == leg.to.country)
  }

  not (told.first() is some(trip)
    and trip.departure is none
    and trip.arrival?.country == leg.to.country)
}

// Whether the other side alone has her come back between two departures, or leave between two
// arrivals.
fn has_the_known_end(gap: Gap, leg: Leg, other: Side) -> Bool {
  gap.pairs.any(pair => {
    trip = pair.only_on(other) else return false
    end = (if leg.from.direction == :departure { trip.arrival } else { trip.departure })
      else return false
    end.country == leg.from.country and leg.from.date < end.date < leg.to.date
  })
}

// Whether the diary has the very trip that the documents lack, which is asked for by its own dates.
fn is_in_diary(gap: Gap, broken: Break) -> Bool {
  leg = broken.leg
  broken.sides == [:documents] and leg.lacks_a_trip() and told_during(gap, leg, :diary).any(it => {
    it.documents is none
      and it.diary?.departure?.country == leg.from.country
      and it.diary?.arrival?.country == leg.to.country
  })
}

// A trip that's later than this is more likely another visit's than a misdated one.
const max_days_late = 7

// An unbroken side that has the same arrival, all the same trips, and more that lead from the one
// country to the other, shows how she went on, even if it's by other dates. With a second break,
// those trips could belong there.
fn is_bridged(gap: Gap, leg: Leg, other: Side) -> Bool {
  if gap.breaks.size > 1 or not shares_arrival(gap, leg) { return false }
  extra = gap.pairs
    .filter_map(it => it.only_on(other))
    .filter(it => time.days_between(leg.to.date, it.first_date()) <= max_days_late)
  gap.pairs.all(it => it.on(other) is not none and it.agreement() != :countries_differ)
    and extra.any(it => it.departure?.country == leg.from.country)
    and extra.any(it => it.arrival?.country == leg.to.country)
}

// Whether both sides have the arrival that the break begins with.
fn shares_arrival(gap: Gap, leg: Leg) -> Bool {
  gap.pairs.all(it => (it.diary?.arrival == leg.from) == (it.documents?.arrival == leg.from))
}

// The other side's trips that fall within a break. Unless that side has the same arrival, a trip on
// that date, or one that's paired already, may belong to an earlier visit. A lone end on the
// break's first or last date may always be another trip's.
fn told_during(gap: Gap, leg: Leg, other: Side) -> List<Pair> {
  is_same_visit = shares_arrival(gap, leg)
  gap.pairs.filter(pair => {
    trip = pair.on(other) else return false
    date = trip.first_date()
    leg.from.date <= date <= leg.to.date
      and (trip.arrival?.date else date) <= leg.to.date
      and (trip.is_whole() or leg.from.date < date < leg.to.date)
      and pair.diary != pair.documents
      and not pair.ends().has(leg.from)
      and (is_same_visit or (date != leg.from.date and pair.trips().size == 1))
  })
}
