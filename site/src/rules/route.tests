// These tests draw records that have several crossings on one date, and check the order that
// they're read in.
import random
import ./gaps
import ./helpers { dossier_of, year }
import ./papers
import ./reconciliation
import ./records { Record, Source }

type Small = Int where 0 <= it <= 3
type Visit = absent | left | entered | left_and_entered
data Drawn { after: Small, visits: [Visit; 4] }

const places: List<Country> = [:portugal, :spain, :france, :united_states]

fn days_of(drawn: [Drawn]) -> List<List<Crossing>> {
  var days = List<List<Crossing>>(), at = -1
  for day in drawn.first_items(4) {
    at += 1 + day.after
    var found = List<Crossing>()
    for i, visit in day.visits {
      (date, country) = (year().date_of(at), places[i])
      if visit is :left | :left_and_entered { found.push(records.departure(date, country)) }
      if visit is :entered | :left_and_entered { found.push(records.arrival(date, country)) }
    }

    days.push(found)
  }

  days
}

fn breaks_in(covered: Period, told: [Crossing]) -> List<Leg> {
  legs(covered, told).filter(it => it.place() == :unknown)
}

// Tries every order of every day, and keeps the fewest breaks for each way to get so far. `used`
// has a bit for each of the day's crossings, and goes back to 0 once it has them all.
fn fewest_breaks(covered: Period, days: [List<Crossing>]) -> Int {
  var fewest = Map.of_pairs([((Int(0), covered.opening()), Int(0))])
  for day in days.list() + [[covered.closing()]] {
    for _ in day {
      var next = Map<(Int, Crossing), Int>()
      for so_far, breaks in fewest {
        (used, from) = so_far
        for i, to in day {
          if (used & (1 << i)) != 0 { continue }
          total = breaks + Int((Leg { from, to }).place() == :unknown)
          now_used = (used | (1 << i)) % ((1 << day.size) - 1)
          next[(now_used, to)] = min(total, next.get((now_used, to)) else total)
        }
      }

      fewest = next
    }
  }

  fewest.values().min() else panic("there's always an order")
}

// The parts of a day that have to come in turn: a connection's departure, stopovers and arrival, or
// else the whole day.
fn parts_of(day: [Crossing]) -> List<List<Crossing>> {
  stopovers = day.filter(it => day.count(other => other.country == it.country) == 2)
  left = day.filter(it => not stopovers.has(it) and it.direction == :departure)
  entered = day.filter(it => not stopovers.has(it) and it.direction == :arrival)
  if left.size == 1 and entered.size == 1 and not stopovers.is_empty() {
    [left, stopovers, entered]
  } else {
    [day.list()]
  }
}

test "no other order that keeps the connections has fewer breaks" (
  drawn: List<Drawn>,
  ends_in: Small,
) {
  (covered, days) = (Period { ..year(), ends_in: places[ends_in] }, days_of(drawn))
  expect breaks_in(covered, days.flatten()).size
    == fewest_breaks(covered, days.flat_map(it => parts_of(it)))
}

test "the order in which records are entered makes no difference" (drawn: List<Drawn>, seed: u32) {
  told = days_of(drawn).flatten()
  var shuffled = copy told, shuffler = random.new(seed)
  shuffler.shuffle(edit shuffled)
  expect legs(year(), shuffled) == legs(year(), told)
}

test "a tie is never without a break, or without something to ask for" (
  drawn: List<Drawn>,
  ends_in: Small,
) {
  var file = dossier_of("", "")
  file.set_period(Period { ..file.period, ends_in: places[ends_in] })
  for crossing in days_of(drawn).flatten() {
    for source in Source.all { file.add(Record { source, crossing }) }
  }

  for gap in gaps.find(reconciliation.reconcile(file)).gaps {
    expect not gap.breaks.is_empty() and not papers.for_gap(gap).is_empty()
  }
}

type Abroad = Int where 0 <= it <= 2
data Outing { after: Small, stopover: Abroad?, to: Abroad }

// Adds true days of travel outside the United States, and returns where they leave her. An outing
// that ends where it began is a day trip.
fn go_on(edit told: List<Crossing>, from: Country, first_day: Int, outings: [Outing]) -> Country {
  var here = from, at = first_day
  for outing in outings.first_items(5) {
    at += 1 + outing.after
    var stops = [here].list() + [outing.stopover, outing.to].filter_map(it => places[try it])
    stops.dedup()
    for i in 1..stops.size {
      told.push(records.departure(year().date_of(at), stops[i - 1]))
      told.push(records.arrival(year().date_of(at), stops[i]))
    }

    here = places[outing.to]
  }

  here
}

test "a forgotten flight is the only break, and spans just the time between its neighbors" (
  before: List<Outing>,
  after: List<Outing>,
  returns_to: Abroad,
  forgets_return: Bool,
) {
  var earlier = List<Crossing>(), later = List<Crossing>()
  leaves = go_on(edit earlier, :portugal, 0, before)
  covered = Period { ..year(), ends_in: go_on(edit later, places[returns_to], 60, after) }
  (out, back) = (year().date_of(40), year().date_of(50))
  if forgets_return {
    earlier += [records.departure(out, leaves), records.arrival(out, :united_states)]
  } else {
    later.insert(0, records.arrival(back, places[returns_to]))
    later.insert(0, records.departure(back, :united_states))
  }

  missing = Leg {
    from: earlier.last() else covered.opening(),
    to: later.first() else covered.closing(),
  }

  expect breaks_in(covered, earlier + later) == [missing]
  expect ordering.ties(covered, earlier + later).legs == []
}
