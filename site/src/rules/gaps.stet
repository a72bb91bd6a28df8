// Finds the stretches where the two sides don't agree, and weighs each against the threshold.
import time { Date, Year }
import ./counting { Outcome, Tally, Threshold }
import ./countries { Country }
import ./period { Period, Span }
import ./reconciliation { Reconciliation, Window }
import ./records { Crossing, Direction, Side }
import ./route { Leg }
import ./set_aside { SetAside }
import ./trips { Pair }

// Two crossings in a row that can't both be right unless another is missing.
pub data Break { leg: Leg, sides: List<Side> }

// A stretch of disputed days, with the trips and the impossible sequences that fall in it.
// `ties` and `middles` have either side's there, in order (ordering.Ties), and `unordered` has its
// dates that hang on the order of some stopovers. `silenced` has each side that has records there,
// all of which are set aside.
pub data Gap {
  span: Span,
  pairs: List<Pair>,
  breaks: List<Break>,
  ties: List<Leg>,
  middles: List<Leg>,
  unordered: List<Date>,
  set_aside: List<SetAside>,
  silenced: List<Side>,
  // Whether both sides have her leave and enter the same countries there, in the same order.
  has_one_route: Bool,
  // A disputed journey of two nights can have an end in the next gap, to be ruled on there.
  beyond: List<Crossing>,
}

// The crossings that a ruling on the gap accepts or rejects.
pub fn Gap.ends(self) -> List<Crossing> {
  @pairs.flat_map(it => it.ends()).filter(it => not @beyond.has(it))
}

pub fn Gap.touches(self, window: Span) -> Bool {
  claim result == any day in window.start..window.end { @span.has(day) }

  @span.overlap(window).size() > 0
}

pub fn Gap.disputed_pairs(self) -> List<Pair> { @pairs.filter(it => it.is_disputed()) }

// Whether the sides agree and neither is broken, which leaves nothing to rule on.
pub fn Gap.is_only_unordered(self) -> Bool {
  not @unordered.is_empty() and @breaks.is_empty() and @disputed_pairs().is_empty()
}

// The first break that names both ends of a missing trip.
pub fn Gap.missing_trip(self) -> Leg? { @breaks.first_where(it => it.leg.lacks_a_trip())?.leg }

pub fn Gap.is_unbroken(self, side: Side) -> Bool { not @breaks.any(it => it.sides.has(side)) }

// Whether a ruling may be why the side lacks this trip, or one end of it.
pub fn Gap.has_set_aside(self, pair: Pair, side: Side) -> Bool {
  (own, fullest, has_none_left) = (pair.on(side), pair.fullest(), @silenced.has(side))
  Direction.all.filter(direction => own?.end(direction) is none).any(direction => {
    country = fullest.end(direction)?.country
    @set_aside.any(it => {
      it.record.source.side == side
        and it.record.crossing.direction == direction
        and (has_none_left or country is none or country == it.record.crossing.country)
    })
  })
}

// The crossings that rulings have taken out of a break.
pub fn Gap.set_aside_in(self, broken: Break) -> List<Crossing> {
  @set_aside
    .filter(it => broken.sides.has(it.record.source.side))
    .filter(it => broken.leg.from.date <= it.date() <= broken.leg.to.date)
    .map(it => it.record.crossing)
}

pub data Findings { pairs: List<Pair>, gaps: List<Gap> }

pub fn find(found: Reconciliation) -> Findings {
  // No day is left uncertain without a gap that shows why, and no two gaps share a day.
  claim every day, verdict in found.verdicts {
    verdict != :uncertain or result.gaps.any(it => it.span.has(day))
  }

  claim every i in 1..result.gaps.size { result.gaps[i - 1].span.end < result.gaps[i].span.start }

  // A gap has each break that begins in it, with just the sides that have that break.
  claim every gap in result.gaps { has_its_breaks(found, gap.span, gap.breaks) }

  // It has each of either side's trips that touches it, and no trip that the side doesn't have.
  claim every gap in result.gaps { has_its_trips(found, gap.span, gap.pairs) }

  // It has each record that a ruling has set aside within its dates.
  claim every gap in result.gaps { has_its_set_aside(found, gap.span, gap.set_aside) }

  spans = disputed_spans(found)
  (diary, documents) =
    (trips.trips_along(found.diary.listed), trips.trips_along(found.documents.listed))
  missed = trips.missing_from(found.diary.listed, documents)
    + trips.missing_from(found.documents.listed, diary)
  pairs = trips.pair_up(found.period, diary, documents, spans, Set.of(missed))
  gaps = spans.map(span => {
    within = trips.touching(pairs, found.period, span)
    overruled = set_aside_in(found, span, :diary) + set_aside_in(found, span, :documents)
    Gap {
      span,
      beyond: within
        .filter(it => it.is_disputed())
        .flat_map(it => it.ends())
        .filter(it => not span.has(found.period.day_of(it.date))),
      pairs: within,
      breaks: breaks_in(found, span),
      ties: legs_in(found.period, span, found.diary.ties.legs, found.documents.ties.legs),
      middles: legs_in(found.period, span, found.diary.ties.middles, found.documents.ties.middles),
      unordered: unordered_in(found, span),
      silenced: Side.all.filter(side => is_silenced(found, span, side, overruled)),
      set_aside: overruled,
      has_one_route: route_in(found, span, :diary) == route_in(found, span, :documents),
    }
  })

  Findings { pairs, gaps }
}

spec fn has_its_set_aside(found: Reconciliation, span: Span, shown: [SetAside]) -> Bool {
  every it in found.diary.set_aside + found.documents.set_aside {
    not span.has(found.period.day_of(it.date())) or shown.has(it)
  }
}

fn set_aside_in(found: Reconciliation, span: Span, side: Side) -> List<SetAside> {
  (all, own) = (found.account(side).set_aside, found.account(side).legs)
  others = crossings_in(found, span, side.other())
  (first, last) = found.period.first_and_last(span)
  set_aside.running_in(all, own, others, first, :arrival)
    + all.filter(it => first <= it.date() <= last)
    + set_aside.running_in(all, own, others, last, :departure)
}

fn is_silenced(found: Reconciliation, span: Span, side: Side, overruled: [SetAside]) -> Bool {
  (first, last) = found.period.first_and_last(span)
  overruled.any(it => it.record.source.side == side)
    and not first.through(last).any(it => found.account(side).recorded_on.has(it))
}

fn crossings_in(found: Reconciliation, span: Span, side: Side) -> List<Crossing> {
  (first, last) = found.period.first_and_last(span)
  route.crossings_between(found.account(side).listed, first, last)
}

fn route_in(found: Reconciliation, span: Span, side: Side) -> List<(Direction, Country)> {
  crossings_in(found, span, side).map(it => (it.direction, it.country))
}

pub spec fn has_its_trips(found: Reconciliation, span: Span, pairs: [Pair]) -> Bool {
  (diary, documents) =
    (trips.trips_along(found.diary.listed), trips.trips_along(found.documents.listed))
  (every trip in diary {
    not trip.touches(found.period, span) or pairs.any(it => it.diary == trip)
  })
    and (every trip in documents {
      not trip.touches(found.period, span) or pairs.any(it => it.documents == trip)
    })
    and every pair in pairs { trips.is_drawn_from(pair, diary, documents) }
}

fn is_disputed(found: Reconciliation, day: Int) -> Bool {
  found.verdicts[day] == :uncertain or found.diary.days[day] != found.documents.days[day]
}

pub fn disputed_days(found: Reconciliation, within: Span) -> Int {
  disputed_spans(found).sum(it => it.overlap(within).size())
}

fn disputed_spans(found: Reconciliation) -> List<Span> {
  claim every day in 0..found.verdicts.size {
    is_disputed(found, day) == result.any(it => it.has(day))
  }

  claim every i in 1..result.size { result[i - 1].end < result[i].start }

  var spans = List<Span>()
  for day in 0..found.verdicts.size {
    if not is_disputed(found, day) { continue }
    if spans.last() is some(last) and last.end == day {
      spans[spans.size - 1].end += 1
    } else {
      spans.push(Span { start: day, end: day + 1 })
    }
  }

  spans
}

fn is_broken_in(period: Period, span: Span, leg: Leg) -> Bool {
  leg.is_break() and span.has(period.day_of(leg.from.date))
}

pub spec fn has_its_breaks(found: Reconciliation, span: Span, breaks: [Break]) -> Bool {
  (every leg in found.diary.listed + found.documents.listed {
    not is_broken_in(found.period, span, leg) or breaks.any(it => it.leg == leg)
  })
    and every broken in breaks {
      is_broken_in(found.period, span, broken.leg)
        and not broken.sides.is_empty()
        and broken.sides
          == sides_with(found.diary.listed.has(broken.leg), found.documents.listed.has(broken.leg))
    }
}

table sides_with(in_diary: Bool, in_documents: Bool) -> List<Side> {
  true  | true  => [:diary, :documents]
  true  | false => [:diary]
  false | true  => [:documents]
  false | false => []
}

fn breaks_in(found: Reconciliation, span: Span) -> List<Break> {
  claim has_its_breaks(found, span, result)

  diary = found.diary.listed.filter(leg => is_broken_in(found.period, span, leg))
  documents = found.documents.listed.filter(leg => is_broken_in(found.period, span, leg))
  merged(diary, documents)
}

fn merged(diary: [Leg], documents: [Leg]) -> List<Break> {
  claim every leg: Leg {
    result.any(it => it.leg == leg) == (diary.has(leg) or documents.has(leg))
  }

  claim every it in result {
    it.sides == sides_with(diary.has(it.leg), documents.has(it.leg))
  }

  (in_diary, in_documents) = (Set.of(diary), Set.of(documents))
  legs = (diary.list() + documents.filter(leg => not in_diary.has(leg))).sorted_by(
    it => it.from.date.day_number()
  )
  legs.map(leg => Break { leg, sides: sides_with(in_diary.has(leg), in_documents.has(leg)) })
}

// Either side's legs that begin in the span, once each.
fn legs_in(period: Period, span: Span, diary: [Leg], documents: [Leg]) -> List<Leg> {
  within =
    [diary, documents].flat_map(legs => legs.filter(it => span.has(period.day_of(it.from.date))))
  Set.of(within).keys().sorted_by(it => it.from.date.day_number())
}

fn unordered_in(found: Reconciliation, span: Span) -> List<Date> {
  var dates = List<Date>()
  for day in span.start..span.end {
    if Side.all.any(side => found.rule.hangs_on_order(found.account(side).days[day])) {
      dates.push(found.period.date_of(day))
    }
  }

  dates
}

// The firmly covered days that a tax year would gain if one gap's uncertain days all qualified.
pub data Gain { year: Year, days: Size }

// What settling one gap could do to a window's result, or to the tax year if it bears on that
// (bearing.stet).
pub type Weight = decides | could_meet | could_fail | with_others | no_effect | for_year(Gain)

// The outcome once `days` uncertain days are settled, and `gained` of them turn out to qualify.
spec fn outcome_after(tally: Tally, threshold: Int, days: Int, gained: Int) -> Outcome {
  if tally.qualifying + gained >= threshold { return :met }
  if tally.qualifying + tally.uncertain - (days - gained) < threshold {
    :not_met
  } else {
    :undecided
  }
}

pub fn weigh(tally: Tally, threshold: Threshold, days: Size) -> Weight {
  require days <= tally.uncertain
  spec is_open = tally.outcome(threshold) == :undecided
  claim (result is :decides | :could_meet)
    == (is_open and outcome_after(tally, threshold, days, days) == :met)
  claim (result is :decides | :could_fail)
    == (is_open and outcome_after(tally, threshold, days, 0) == :not_met)
  claim (result == :no_effect) == (not is_open or days == 0)

  // The adviser is never told to ignore a gap that could change the result.
  claim every gained in 0..=days {
    result != :no_effect
      or outcome_after(tally, threshold, days, gained) == tally.outcome(threshold)
  }

  if days == 0 or tally.outcome(threshold) != :undecided { return :no_effect }
  match (tally.qualifying + days >= threshold, tally.possible() - days < threshold) {
    (true, true) => :decides
    (true, false) => :could_meet
    (false, true) => :could_fail
    (false, false) => :with_others
  }
}

// A gap, with the number of the window's uncertain days that it accounts for.
pub data Stake { gap: Gap, days: Size, weight: Weight }

// Puts the gaps that matter most to this window first.
pub fn rank(found: Reconciliation, gaps: [Gap], window: Window) -> List<Stake> {
  claim result.size == gaps.size and every gap in gaps { result.any(it => it.gap == gap) }
  claim every i in 1..result.size { result[i - 1].days >= result[i].days }
  claim every stake in result { is_weighed_right(stake, found, window) }

  gaps.map(gap => stake_in(found, gap, window)).sorted_by(it => -it.days)
}

spec fn is_weighed_right(stake: Stake, found: Reconciliation, window: Window) -> Bool {
  shared = stake.gap.span.overlap(window.span)
  stake.days == found.verdicts[shared.start..shared.end].count(it => it == :uncertain)
    and stake.weight == weigh(window.tally, found.rule.threshold, stake.days)
}

fn stake_in(found: Reconciliation, gap: Gap, window: Window) -> Stake {
  claim result.gap == gap and is_weighed_right(result, found, window)

  days = found.uncertain_in(gap.span, window)
  Stake { gap, days, weight: weigh(window.tally, found.rule.threshold, days) }
}
