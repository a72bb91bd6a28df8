// These tests try every order of some days' crossings, and compare the calendar with the best.
import random
import ./calendar { Day }
import ./countries { Country }
import ./helpers { crossings, dossier_of, year }
import ./reconciliation
import ./records { Direction, Record }
import ./route { Place }
import ./travels

const places: List<Country> = [:portugal, :spain, :united_states, :puerto_rico]

fn orders_of(day: [Crossing]) -> List<List<Crossing>> {
  if day.size == 1 { return [day.list()] }
  day.flat_map(last => orders_of(day.filter(it => it != last)).map(it => it + [last]))
}

fn legs_of(order: [Crossing]) -> List<Leg> {
  List.filled_by(order.size - 1, i => Leg { from: order[i], to: order[i + 1] })
}

fn breaks_in(order: [Crossing]) -> Int { legs_of(order).count(it => it.place() == :unknown) }

// One order for each way to begin and end the day, since no other day hangs on what's between.
fn choices_for(day: [Crossing]) -> List<List<Crossing>> {
  orders_of(day)
    .group_by(it => (it[0], it[it.size - 1]))
    .map((_, alike) => alike.min_by(it => breaks_in(it)) else panic("a group isn't empty"))
}

// The crossings so far, with their breaks, and the ways in which their days aren't whole routes.
data Attempt { order: List<Crossing>, cost: (Int, Int) }

fn Attempt.followed_by(self, day: [Crossing]) -> Attempt {
  within = breaks_in(day)
  ends = Int(day[0].direction == :arrival) + Int(day[day.size - 1].direction == :departure)
  joint = breaks_in([@order[@order.size - 1], day[0]])
  Attempt { order: @order + day.list(), cost: (@cost.0 + joint + within, @cost.1 + within + ends) }
}

// Every order of the whole period that fits best, given each day's choices.
fn best_orders(covered: Period, days: [List<List<Crossing>>]) -> List<List<Crossing>> {
  var attempts: List<Attempt> = [Attempt { order: [covered.opening()], cost: (0, 0) }]
  for choices in days.list() + [[[covered.closing()]]] {
    attempts = choices.flat_map(choice => {
      longer = attempts.map(it => it.followed_by(choice))
      least = longer.map(it => it.cost).min()
      longer.filter(it => it.cost == least)
    })
  }

  attempts.map(it => it.order)
}

// One unbroken route from one country to a different one, by way of others.
fn is_connection(order: [Crossing]) -> Bool {
  (first, last) = (order[0], order[order.size - 1])
  order.size > 2
    and breaks_in(order) == 0
    and (first.direction, last.direction) == (Direction.departure, Direction.arrival)
    and first.country != last.country
}

// The best orders, for each choice of the days that are held to be connections.
fn possible_orders(covered: Period, days: [List<Crossing>]) -> List<List<Crossing>> {
  var ways: List<List<List<List<Crossing>>>> = [[]]
  for day in days {
    free = choices_for(day)
    options = [free, free.filter(it => is_connection(it))].filter(it => not it.is_empty())
    ways = ways.flat_map(way => options.map(it => way + [it]))
  }

  ways.flat_map(it => best_orders(covered, it))
}

// How an order tells each date.
fn tellings(covered: Period, orders: [List<Crossing>]) -> List<Set<List<Place>>> {
  var told = List.filled(last_day + 1, Set<List<Place>>())
  for order in orders {
    var days = List.filled(last_day + 1, List<Place>())
    for leg in legs_of(order) {
      for at in covered.day_of(leg.from.date)..=min(covered.day_of(leg.to.date), last_day) {
        days[at].push(leg.place())
      }
    }

    for at, day in days { told[at].add(day) }
  }

  told
}

// No crossing in these tests is as late as this.
const last_day = 25

// Where the day begins and ends, or none for a journey, whichever stopovers that's between.
fn nights(day: [Place]) -> List<Place?> {
  [day[0], day[day.size - 1]].map(it => if it is :journey(_, _, _) { none } else { some(it) })
}

fn check(days: [List<Crossing>], ends_in: Country) {
  var file = dossier_of("", "")
  file.set_period(Period { ..file.period, ends_in })
  for crossing in days.flatten() { file.add(Record { source: :diary, crossing }) }
  read = reconciliation.reconcile(file).diary.counted.days
  possible = possible_orders(file.period, days)
  rules = travels.all_rules()
  for at, told in tellings(file.period, possible) {
    // A day is known just when every order that's possible knows it, and they agree.
    versions = told.keys()
    expect read[at].is_known()
      == versions.all(it => not it.has(:unknown) and nights(it) == nights(versions[0]))

    // A certain day counts the same way in every one of them.
    for rule in rules {
      verdict = rule.judge(read[at], read[at])
      expect verdict == :uncertain
        or versions.all(it => rule.judge(Day { places: it }, Day { places: it }) == verdict)
    }
  }
}

// A day has a route, which may end where it began, or else any five crossings at most.
fn draw_day(edit dice: random.Rng, on: Int) -> List<Crossing> {
  date = year().date_of(on)
  if dice.below(2) == 0 {
    var any_of = places.flat_map(it => [records.arrival(date, it), records.departure(date, it)])
    dice.shuffle(edit any_of)
    return any_of.first_items(1 + dice.below(5)).list()
  }

  var stops = copy places
  dice.shuffle(edit stops)
  stops.truncate(2 + dice.below(2))
  if dice.below(2) == 0 { stops.push(copy stops[0]) }
  stops[..stops.size - 1].map(it => records.departure(date, it))
    + stops[1..].map(it => records.arrival(date, it))
}

fn check_drawn(seed: u32) {
  var dice = random.new(seed), days = List<List<Crossing>>(), on = -1
  for _ in 0..1 + dice.below(4) {
    on += 1 + dice.below(4)
    days.push(draw_day(edit dice, on))
  }

  check(days, places[dice.below(places.size)])
}

test "a day is certain just when the orders that are possible agree on it" (seed: u32) {
  check_drawn(seed)
}

test "that holds for the same thirty thousand drawings each time" {
  set_time_limit(120s)
  for seed in 0..30_000 { check_drawn(u32(seed)) }
}

// Reads days as in "01-06 +PT -ES", where she enters Portugal and leaves Spain.
fn spelled_out(days: Str) -> List<List<Crossing>> {
  days.split(',').list().map(day => {
    words = day.words().list()
    words[1..].flat_map(
      it => crossings("{words[0]} {it.replace("+", "enters ").replace("-", "leaves ")}")
    )
  })
}

// Drawings seldom have a day that's in doubt only if one connection is held to, and another isn't.
test "that holds where the connections on two dates are read in different ways" {
  days = each(
    "01-06 +PT +ES +US -PT -PR, 01-07 +ES +US +PR -PT -ES -US, 01-08 +PT +US +PR -ES -US -PR",
    "01-04 -ES -PT +PT +PR, 01-08 -PR +ES +US +PR -PT, 01-10 -PR -US +US +PR, 01-11 -PT -PR +PR +ES, 01-12 +ES -ES -PT -PR",
    "01-02 +PR -US -PT, 01-05 -US -PR +PR +PT, 01-06 -PR -ES -US +ES +US +PR, 01-09 -US -PR +PR +US, 01-12 +US -PT -PR +PR",
  )
  check(spelled_out(days), :puerto_rico)
}
