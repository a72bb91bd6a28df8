// Says when a ruling is why a side lacks something in a gap, so that the page never tells the
// adviser that the side didn't have it.
//
// The page asks five questions, which differ on purpose. The more that its words would put down to
// a ruling, the closer the records have to match.
import time { Date }
import ./accounts { Account }
import ./breaks { Break }
import ./period { Span }
import ./reconciliation { Reconciliation }
import ./records { Crossing, Direction, Side }
import ./set_aside { SetAside }
import ./trips { Pair }

pub type SetAsideInGap {
  // Those within the gap's dates, and those of a visit that runs into it.
  pub readonly records: List<SetAside>,
  // Each side that has some of those, and no record in force within the gap's dates.
  sides_with_none_left: List<Side>,
}

// For a side that shows no disputed trip. Any of its records will do, since the page then only
// points to the list of them.
pub fn SetAsideInGap.has_any_of(self, side: Side) -> Bool { @records.any(it => it.side() == side) }

// Such a side has no story of its own left there, so it can't be followed.
pub fn SetAsideInGap.has_all_of(self, side: Side) -> Bool { @sides_with_none_left.has(side) }

// For the sentence about a break. A record in any country would make "nothing in between" false.
pub fn SetAsideInGap.has_any_during(self, broken: Break) -> Bool { not @during(broken).is_empty() }

// Whether a ruling may be why the side lacks this trip, or one end of it. The record has to be of
// that end's country, if it's known, unless all of the side's records there are set aside.
pub fn SetAsideInGap.explains_trip(self, pair: Pair, side: Side) -> Bool {
  (own, fullest, has_none_left) = (pair.on(side), pair.fullest(), @has_all_of(side))
  Direction.all.filter(direction => own?.end(direction) is none).any(direction => {
    country = fullest.end(direction)?.country
    @records.any(it => {
      it.side() == side
        and it.record.crossing.direction == direction
        and (has_none_left or country is none or country == it.record.crossing.country)
    })
  })
}

// For a gap's title. That names the first missing trip if there is one, so then a ruling has to
// explain that very trip. It's in no pair if both sides lack it, so it's matched by its break.
pub fn SetAsideInGap.explains_gap(self, all_breaks: [Break], disputed: [Pair]) -> Bool {
  if all_breaks.first_where(it => it.leg.lacks_a_trip()) is some(broken) {
    ends = @during(broken).map(it => (it.direction, it.country))
    return ends.has((:departure, broken.leg.from.country))
      or ends.has((:arrival, broken.leg.to.country))
      or broken.sides.all(it => @has_all_of(it))
  }

  disputed.any(pair => Side.all.any(side => @explains_trip(pair, side)))
}

fn SetAsideInGap.during(self, broken: Break) -> List<Crossing> {
  @records
    .filter(it => broken.sides.has(it.side()))
    .filter(it => broken.leg.from.date <= it.date() <= broken.leg.to.date)
    .map(it => it.record.crossing)
}

pub spec fn has_its_set_aside(found: Reconciliation, span: Span, shown: [SetAside]) -> Bool {
  every it in found.diary.set_aside + found.documents.set_aside {
    not span.has(found.period.day_of(it.date())) or shown.has(it)
  }
}

pub fn SetAsideInGap.new(found: Reconciliation, span: Span) -> SetAsideInGap {
  claim has_its_set_aside(found, span, result.records)

  (first, last) = found.period.first_and_last(span)
  both = belonging(found.diary, found.documents, first, last)
    + belonging(found.documents, found.diary, first, last)
  SetAsideInGap {
    sides_with_none_left: Side.all.filter(side => {
      both.any(it => it.side() == side)
        and not first.through(last).any(it => found.account(side).recorded_on.has(it))
    }),
    records: both,
  }
}

// One side's records that are set aside, and belong to the gap with these dates.
fn belonging(own: Account, other: Account, first: Date, last: Date) -> List<SetAside> {
  others = other.crossings_between(first, last)
  running_in(own, others, first, :arrival)
    + own.set_aside.filter(it => first <= it.date() <= last)
    + running_in(own, others, last, :departure)
}

// A visit that was set aside can run into a gap from outside its dates. This gives the side's
// records on their nearest date, if they begin a visit that the other side begins in the gap. That
// date is before `edge` for an `:arrival`, and for a `:departure` it's after, and they end one.
// `others` has the other side's crossings in the gap, in order.
fn running_in(own: Account, others: [Crossing], edge: Date, heading: Direction) -> List<SetAside> {
  all = own.set_aside
  at = if heading == :arrival {
    all.partition_point(it => it.date() < edge) - 1
  } else {
    all.partition_point(it => it.date() <= edge)
  }

  date = all.get(at)?.date() else return []
  passed = own.crossings_between(min(date, edge), max(date, edge))
  if passed.any(it => it.date != date and it.date != edge) { return [] }
  beside =
    all[all.partition_point(it => it.date() < date)..all.partition_point(it => it.date() <= date)]
  crossings = beside.map(it => it.record.crossing)
  runs_in = crossings.filter(it => it.direction == heading).any(end => {
    there = others.filter(it => it.country == end.country)
    like = (if heading == :arrival { there.first() } else { there.last() }) else return false

    // A day trip runs into nothing, but one on the very next date may just be a day off.
    is_day_trip = crossings.any(it => it.country == end.country and it.direction != heading)
    like.direction == heading
      and not own.crossings_between(like.date, like.date).has(like)
      and (not is_day_trip or time.days_between(date, edge).abs() == 1)
  })

  if runs_in { beside.list() } else { [] }
}
