// Finds the stretches where the two sides don't agree, and gathers what each side says there.
import time { Date }
import ./breaks { Break, breaks_in, has_its_breaks }
import ./countries { Country }
import ./lacking { SetAsideInGap, has_its_set_aside }
import ./period { Period, Span }
import ./reconciliation { Reconciliation }
import ./records { Crossing, Direction, Side }
import ./route { Leg }
import ./trips { Pair }

// A run of days that are uncertain, or that the sides tell differently.
pub data Gap {
  span: Span,
  // The trips that touch it, as each side tells them.
  pairs: List<Pair>,
  // A disputed journey of two nights can have an end in the next gap, to be ruled on there.
  beyond: List<Crossing>,
  breaks: List<Break>,
  // The legs on which a side's possible orders disagree, in date order (ordering.Ties).
  ties: List<Leg>,
  // The journeys that would make a round trip of what's read as a connection, in date order.
  middles: List<Leg>,
  // The dates whose count hangs on the order of some stopovers.
  unordered: List<Date>,
  // What rulings have set aside there, which may be why a side lacks something.
  set_aside: SetAsideInGap,
  // Whether both sides have her leave and enter the same countries there, in the same order.
  has_one_route: Bool,
}

// The crossings that a ruling on the gap accepts or rejects.
pub fn Gap.ends(self) -> List<Crossing> {
  @pairs.flat_map(it => it.ends()).filter(it => not @beyond.has(it))
}

pub fn Gap.touches(self, window: Span) -> Bool {
  claim result == any day in window.start..window.end { @span.has(day) }

  @span.overlap(window).size() > 0
}

pub fn Gap.disputed_pairs(self) -> List<Pair> { @pairs.filter(it => it.is_disputed()) }

// Whether the sides agree and neither is broken, which leaves nothing to rule on.
pub fn Gap.is_only_unordered(self) -> Bool {
  not @unordered.is_empty() and @breaks.is_empty() and @disputed_pairs().is_empty()
}

// The first break that names both ends of a missing trip.
pub fn Gap.missing_trip(self) -> Leg? { @breaks.first_where(it => it.leg.lacks_a_trip())?.leg }

pub fn Gap.is_unbroken(self, side: Side) -> Bool { not @breaks.any(it => it.sides.has(side)) }

pub fn Gap.is_due_to_a_ruling(self) -> Bool { @set_aside.explains_gap(@breaks, @disputed_pairs()) }

pub data Findings { pairs: List<Pair>, gaps: List<Gap> }

// Each trip, with the side that lacks it, where a ruling may be the reason.
pub fn Findings.trips_set_aside(self) -> Set<(Pair, Side)> {
  Set.of(@gaps.flat_map(gap => Side.all.flat_map(side => {
    gap.pairs.filter(it => gap.set_aside.explains_trip(it, side)).map(it => (it, side))
  })))
}

pub fn find(found: Reconciliation) -> Findings {
  // No day is left uncertain without a gap that shows why, and no two gaps share a day.
  claim every day, verdict in found.verdicts {
    verdict != :uncertain or result.gaps.any(it => it.span.has(day))
  }

  claim every i in 1..result.gaps.size { result.gaps[i - 1].span.end < result.gaps[i].span.start }

  // A gap has each break that begins in it, with just the sides that have that break.
  claim every gap in result.gaps { has_its_breaks(found, gap.span, gap.breaks) }

  // It has each of either side's trips that touches it, and no trip that the side doesn't have.
  claim every gap in result.gaps { has_its_trips(found, gap.span, gap.pairs) }

  // It has each record that a ruling has set aside within its dates.
  claim every gap in result.gaps { has_its_set_aside(found, gap.span, gap.set_aside.records) }

  spans = disputed_spans(found)
  (diary, documents) =
    (trips.trips_along(found.diary.shown().legs), trips.trips_along(found.documents.shown().legs))
  missed = trips.missing_from(found.diary.shown().legs, documents)
    + trips.missing_from(found.documents.shown().legs, diary)
  pairs = trips.pair_up(found.period, diary, documents, spans, Set.of(missed))
  gaps = spans.map(span => gap_over(found, span, trips.touching(pairs, found.period, span)))
  Findings { pairs, gaps }
}

fn gap_over(found: Reconciliation, span: Span, take pairs: List<Pair>) -> Gap {
  claim result.span == span and result.pairs == old pairs
  claim has_its_breaks(found, span, result.breaks)
  claim has_its_set_aside(found, span, result.set_aside.records)

  Gap {
    span,
    beyond: disputed_ends_beyond(found.period, span, pairs),
    pairs,
    breaks: breaks_in(found, span),
    ties: legs_in(found.period, span, found.diary.ties.legs, found.documents.ties.legs),
    middles: legs_in(found.period, span, found.diary.ties.middles, found.documents.ties.middles),
    unordered: unordered_in(found, span),
    set_aside: SetAsideInGap(found, span),
    has_one_route: route_in(found, span, :diary) == route_in(found, span, :documents),
  }
}

fn disputed_ends_beyond(period: Period, span: Span, pairs: [Pair]) -> List<Crossing> {
  pairs
    .filter(it => it.is_disputed())
    .flat_map(it => it.ends())
    .filter(it => not span.has(period.day_of(it.date)))
}

fn route_in(found: Reconciliation, span: Span, side: Side) -> List<(Direction, Country)> {
  (first, last) = found.period.first_and_last(span)
  found.account(side).crossings_between(first, last).map(it => (it.direction, it.country))
}

pub spec fn has_its_trips(found: Reconciliation, span: Span, pairs: [Pair]) -> Bool {
  (diary, documents) =
    (trips.trips_along(found.diary.shown().legs), trips.trips_along(found.documents.shown().legs))
  (every trip in diary {
    not trip.touches(found.period, span) or pairs.any(it => it.diary == trip)
  })
    and (every trip in documents {
      not trip.touches(found.period, span) or pairs.any(it => it.documents == trip)
    })
    and every pair in pairs { trips.is_drawn_from(pair, diary, documents) }
}

fn is_in_dispute(found: Reconciliation, day: Int) -> Bool {
  found.verdicts[day] == :uncertain
    or found.diary.counted.days[day] != found.documents.counted.days[day]
}

pub fn disputed_days(found: Reconciliation, within: Span) -> Int {
  disputed_spans(found).sum(it => it.overlap(within).size())
}

fn disputed_spans(found: Reconciliation) -> List<Span> {
  claim every day in 0..found.verdicts.size {
    is_in_dispute(found, day) == result.any(it => it.has(day))
  }

  claim every i in 1..result.size { result[i - 1].end < result[i].start }

  var spans = List<Span>()
  for day in 0..found.verdicts.size {
    if not is_in_dispute(found, day) { continue }
    if spans.last() is some(last) and last.end == day {
      spans[spans.size - 1].end += 1
    } else {
      spans.push(Span { start: day, end: day + 1 })
    }
  }

  spans
}

// Either side's legs that begin in the span, once each.
fn legs_in(period: Period, span: Span, diary: [Leg], documents: [Leg]) -> List<Leg> {
  within =
    [diary, documents].flat_map(legs => legs.filter(it => span.has(period.day_of(it.from.date))))
  Set.of(within).keys().sorted_by(it => it.from.date.day_number())
}

fn unordered_in(found: Reconciliation, span: Span) -> List<Date> {
  var dates = List<Date>()
  for day in span.start..span.end {
    if Side.all.any(side => found.rule.hangs_on_order(found.account(side).counted.days[day])) {
      dates.push(found.period.date_of(day))
    }
  }

  dates
}
