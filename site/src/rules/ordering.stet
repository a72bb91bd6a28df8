// Records have no times, so the crossings on one date are read in the order that fits best. If they
// make a connection, that stays possible too, however badly it fits the other dates. This makes the
// counted route (accounts.stet).
import ./period { Period }
import ./records { Crossing }
import ./route { Leg }

// How badly an order fits, where less is better and breaks count most. A day's flaws are what keeps
// it from being a whole route by itself, from a departure to an arrival.
data Misfit { breaks: Int = 0, flaws: Int = 0 }

Misfit is Ordered

// One order for a day, with its misfit from there to the end of the period. `endings` has the last
// crossing of every order that begins the same way and fits as well.
data Reading { order: List<Crossing>, endings: List<Crossing>, misfit: Misfit }

fn is_break(from: Crossing, to: Crossing) -> Bool { (Leg { from, to }).is_break() }

fn Reading.misfit_after(self, from: Crossing) -> Misfit {
  Misfit { ..@misfit, breaks: @misfit.breaks + Int(is_break(from, @order[0])) }
}

// Of readings that fit equally well, it's the first that goes on from where she was.
fn best_after(from: Crossing, readings: [Reading]) -> read Reading {
  readings.min_by(it => (it.misfit_after(from), is_break(from, it.order[0])))
    else panic("every day has a reading")
}

// A day's readings, for some choice of the connections to hold to, from that day on. `next` has the
// positions of the next day's outlooks that these can go on to.
data Outlook { readings: List<Reading>, next: List<Int> }

// A day's first outlook holds to every connection.
data WeighedDay { connection: Connection?, outlooks: List<Outlook> }

// The ends of one unbroken route from one country to a different one, by way of others.
data Connection { first: Crossing, last: Crossing }

// The connection that has all of a day's crossings, if they make one.
fn connection_in(day: [Crossing]) -> Connection? {
  ends = day.group_by(it => it.country).values().filter(it => it.size == 1).flatten()
  if ends.size != 2 or day.size == 2 { return none }
  Connection {
    first: try ends.first_where(it => it.direction == :departure),
    last: try ends.first_where(it => it.direction == :arrival),
  }
}

// Numbers each day's crossings, which all have to differ. A connection is always read as one.
pub fn turns_within_days(period: Period, crossings: [Crossing]) -> Map<Crossing, Int> {
  var turns = Map<Crossing, Int>(), from = period.opening()
  for day in reverse weigh_days(period, crossings)[1..] {
    for turn, crossing in best_after(copy from, day.outlooks[0].readings).order {
      turns[crossing] = turn
      from = crossing
    }
  }

  turns
}

// Where the orders that are possible disagree on where she was from one date to the next, `legs`
// has each of their legs between those dates. Where one doesn't read a connection as such,
// `middles` has the journey that it lacks in the middle of that day.
pub data Ties { legs: List<Leg>, middles: List<Leg> }

// An order is possible if none fits better, once some of the connections are held to, or none. The
// crossings all have to differ.
pub fn ties(period: Period, crossings: [Crossing]) -> Ties {
  days = weigh_days(period, crossings)
  var tied = Ties { legs: [], middles: [] }
  var endings =
    Set.of(List.filled_by(days[days.size - 1].outlooks.size, at => (period.opening(), at)))
  for day in reverse days {
    var legs = List<Leg>(), next_endings = Set<(Crossing, Int)>()
    for (from, at) in endings {
      outlook = day.outlooks[at]
      least = best_after(from, outlook.readings).misfit_after(from)
      for reading in outlook.readings {
        if reading.misfit_after(from) != least { continue }
        legs.push(Leg { from, to: reading.order[0] })
        for ending in reading.endings {
          for next in outlook.next { next_endings.add((ending, next)) }
        }
      }
    }

    // Which stopover a journey began or ended at is left to stopovers.stet.
    places = legs.map(it => it.place())
    if places.any(it => it != places[0]) and places.any(it => it is not :journey(_, _, _)) {
      tied.legs.extend(legs)
    }

    // Another order only saves a break by having her go from the connection's end to its start.
    if day.connection is some(connection) and legs.any(it => it.to != connection.first) {
      tied.middles.push(Leg { from: connection.last, to: connection.first })
    }

    endings = next_endings
  }

  tied
}

// A day's order can hang on any later day's, so the days are weighed from the last to the first,
// and returned in that order, after the period's closing.
fn weigh_days(period: Period, crossings: [Crossing]) -> List<WeighedDay> {
  sorted = crossings.sorted_by(it => (it.date.day_number(), Int(it.country), Int(it.direction)))
  closing = Reading { order: [period.closing()], endings: [], misfit: Misfit {} }
  var days: List<WeighedDay> = [
    WeighedDay { connection: none, outlooks: [Outlook { readings: [closing], next: [] }] },
  ]
  for day in reverse sorted.chunks_by(it => it.date) {
    days.push(weigh_day(day, days[days.size - 1].outlooks))
  }

  days
}

fn weigh_day(day: [Crossing], next_day: [Outlook]) -> WeighedDay {
  connection = connection_in(day)
  var leads_to = Map<List<Reading>, List<Int>>()
  if connection is some(held) {
    order = order_between(held.first, held.last, day)
    only: List<Reading> = [Reading { order, endings: [held.last], misfit: Misfit {} }]
    leads_to[only] = List.filled_by(next_day.size, at => at)
  }

  // Choices that make no difference by this day share an outlook, which keeps them few.
  for at, next in next_day {
    leads_to.get_or_insert(relative(readings_of(day, next.readings)), []).push(at)
  }

  WeighedDay { connection, outlooks: leads_to.map((readings, next) => Outlook { readings, next }) }
}

// Only the differences between a day's misfits matter, so they're counted from the first.
fn relative(take readings: List<Reading>) -> List<Reading> {
  base = copy readings[0].misfit
  for edit reading in readings {
    reading.misfit.breaks -= base.breaks
    reading.misfit.flaws -= base.flaws
  }

  readings
}

// The best reading that begins with each of the day's crossings.
fn readings_of(day: [Crossing], next_day: [Reading]) -> List<Reading> {
  onward = Map.of(day, it => (it, best_after(it, next_day).misfit_after(it)))
  by_country = day.group_by(it => it.country)

  // Of endings that fit equally well, the last in the alphabet is tried first.
  endings = day.reversed().sorted_by(it => onward[it])
  day.map(first => {
    // Endings of one kind make the same breaks within the day, so only the best is tried.
    kinds = endings
      .filter(it => it != first or day.size == 1)
      .group_by(it => (it.direction, by_country[it.country].size, it.country == first.country))
    found = kinds.map((_, alike) => {
      (last, rest) = (alike[0], onward[alike[0]])
      order = order_between(first, last, day)
      breaks = breaks_within(order)
      flaws = breaks + Int(first.direction == :arrival) + Int(last.direction == :departure)
      Reading {
        order,
        endings: alike.filter(it => onward[it] == rest),
        misfit: Misfit { breaks: breaks + rest.breaks, flaws: flaws + rest.flaws },
      }
    })

    best = found.min_by(it => it.misfit) else panic("a day has an end")
    Reading {
      ..best,
      endings: found.filter(it => it.misfit == best.misfit).flat_map(it => it.endings),
    }
  })
}

fn breaks_within(order: [Crossing]) -> Int {
  var breaks = 0
  for i in 1..order.size { breaks += Int(is_break(order[i - 1], order[i])) }
  breaks
}

// The first journey goes by way of all the stopovers, and then departures and arrivals take turns.
// `day` is sorted by country, with an arrival before a departure.
fn order_between(first: Crossing, last: Crossing, day: [Crossing]) -> List<Crossing> {
  if first == last { return [first] }
  between = day.filter(it => it != first and it != last)
  var stopovers = List<Crossing>(), departures = List<Crossing>(), arrivals = List<Crossing>()
  for visit in between.chunks_by(it => it.country) {
    if visit.size == 2 {
      stopovers.extend(visit)
    } else if visit[0].direction == :departure {
      departures.extend(visit)
    } else {
      arrivals.extend(visit)
    }
  }

  // A stay at either end of the day is kept together, and no journey ends where it began.
  departures.sort_by(it => (it.country != first.country, it.country != last.country))
  arrivals.sort_by(it => (it.country == last.country, it.country == first.country))
  var order: List<Crossing> = [first], ending: List<Crossing> = [last]
  if first.direction == :arrival and not departures.is_empty() { order.push(departures.remove(0)) }
  if last.direction == :departure and arrivals.pop() is some(landing) { ending.insert(0, landing) }

  order.extend(stopovers)
  for i in 0..max(arrivals.size, departures.size) {
    order.extend([arrivals.get(i), departures.get(i)].filter_map(it => it))
  }

  order + ending
}
