// What rulings have taken from one side, which a gap has to show lest that side seem to lack it.
import time { Date }
import ./dossier { Dossier, Ruling }
import ./records { Crossing, Direction, Record, Side }
import ./route { Leg, crossings_between }

// Rulings are numbered from 1, as the page lists them.
pub data SetAside { record: Record, ruling_number: Int }

pub fn SetAside.date(self) -> Date { @record.crossing.date }

// They're in date order.
pub fn of(file: Dossier, side: Side) -> List<SetAside> {
  // It has each of the side's records that's set aside, with a ruling that did so, and no others.
  claim every entry in file.entries {
    if entry.record.source.side == side and file.is_set_aside(entry.id) {
      result.any(it => it.record == entry.record)
    }
  }

  claim every it in result {
    it.record.source.side == side
      and 1 <= it.ruling_number <= file.rulings.size
      and any entry in file.entries {
        entry.record == it.record and file.rulings[it.ruling_number - 1].set_aside.has(entry.id)
      }
  }

  numbers = ruling_numbers(file.rulings)
  file.entries
    .filter(it => it.record.source.side == side)
    .filter_map(it => SetAside { record: it.record, ruling_number: try numbers.get(it.id) })
    .sorted_by(it => it.date())
}

// The number of the ruling that has set aside each of those ids.
fn ruling_numbers(rulings: [Ruling]) -> Map<Int, Int> {
  claim every ruling in rulings {
    every id in ruling.set_aside { result.has(id) }
  }

  claim every id, number in result {
    1 <= number <= rulings.size and rulings[number - 1].set_aside.has(id)
  }

  var numbers = Map<Int, Int>()
  for at, ruling in rulings {
    for id in ruling.set_aside { numbers[id] = at + 1 }
  }

  numbers
}

// A visit that was set aside can run into a gap from outside its dates. This gives the side's
// records on their nearest date, if they begin a visit that the other side begins in the gap. That
// date is before `edge` for an `:arrival`, and for a `:departure` it's after, and they end one.
// `own` has the side's legs, and `others` has the other side's crossings in the gap, in order.
pub fn running_in(
  all: [SetAside],
  own: [Leg],
  others: [Crossing],
  edge: Date,
  heading: Direction,
) -> List<SetAside> {
  at = if heading == :arrival {
    all.partition_point(it => it.date() < edge) - 1
  } else {
    all.partition_point(it => it.date() <= edge)
  }

  date = all.get(at)?.date() else return []
  passed = crossings_between(own, min(date, edge), max(date, edge))
  if passed.any(it => it.date != date and it.date != edge) { return [] }
  beside =
    all[all.partition_point(it => it.date() < date)..all.partition_point(it => it.date() <= date)]
  crossings = beside.map(it => it.record.crossing)
  runs_in = crossings.filter(it => it.direction == heading).any(end => {
    there = others.filter(it => it.country == end.country)
    like = (if heading == :arrival { there.first() } else { there.last() }) else return false

    // A day trip runs into nothing, but one on the very next date may just be a day off.
    is_day_trip = crossings.any(it => it.country == end.country and it.direction != heading)
    like.direction == heading
      and not crossings_between(own, like.date, like.date).has(like)
      and (not is_day_trip or time.days_between(date, edge).abs() == 1)
  })

  if runs_in { beside.list() } else { [] }
}
