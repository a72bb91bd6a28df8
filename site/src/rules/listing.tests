import random
import ./dossier { Dossier }
import ./gaps
import ./helpers { crossings, date, dossier_of }
import ./reconciliation { reconcile }
import ./records { Record, Side, Source }
import ./travels { Move, Slip }
import ./period
import ./settling

fn enter(edit file: Dossier, source: Source, ends: [Crossing]) {
  file.add_travel(ends.map(crossing => Record { source, crossing }))
}

fn flight(from: Str, to: Str) -> List<Crossing> {
  crossings("06-01 leaves {from}, 06-01 enters {to}")
}

// Enters a route on June 1, as in "PT-GB CA". A dash is a whole journey, and a space two lone ends.
fn enter_route(edit file: Dossier, source: Source, route: Str) {
  for at in 0..route.size / 3 {
    ends = flight(route[at * 3..at * 3 + 2], route[at * 3 + 3..at * 3 + 5])
    for part in ends.chunks(if route[at * 3 + 2] == '-' { 2 } else { 1 }) {
      enter(edit file, source, part)
    }
  }
}

fn entered_by(file: Dossier, side: Side) -> Text {
  ends = reconcile(file).account(side).shown().legs.map(it => it.to)
  ends.filter(it => it.direction == :arrival).map(it => it.country.code).join(" ")
}

test "the alphabet's order is kept where the records give none, or two" {
  (diary, tickets, listed) = each(
    ("PT GB CA US", "PT GB CA US", ("CA GB US", "CA GB US")),
    ("PT-GB-CA-US", "PT-CA-GB-US", ("CA GB US", "CA GB US")),
    ("PT-GB FR CA US", "", ("CA FR GB US", "")),
    // Here they give one, though it may take both sides to do so.
    ("PT GB CA-US", "PT GB CA US", ("GB CA US", "GB CA US")),
    ("PT-GB FR CA US", "PT GB FR-CA US", ("GB FR CA US", "GB FR CA US")),
    ("PT-GB-FR-CA-US", "PT GB CA US", ("GB FR CA US", "GB CA US")),
    ("PT-GB-CA-US", "PT-CA-US", ("GB CA US", "CA US")),
  )
  var file = dossier_of("", "")
  file.set_period(period.Period { ..file.period, ends_in: :united_states })
  enter_route(edit file, :diary, diary)
  enter_route(edit file, :ticket, tickets)
  expect (entered_by(file, :diary), entered_by(file, :documents)) == listed
}

test "a break begins at the last stopover of the journeys that were entered" {
  var file = dossier_of("06-01 leaves CA", "")
  enter_route(edit file, :diary, "PT-GB-CA")
  [gap] = gaps.find(reconcile(file)).gaps else panic("one gap")
  expect gap.breaks.map(it => it.leg.from) == crossings("06-01 leaves CA")
}

// A date has up to four stopovers, and any of the journeys among them may have been entered whole.
test "an order is given just when it's the only one that has all of the journeys" (seed: u32) {
  var dice = random.new(seed)
  codes = ["CA", "FR", "GB", "IS"].first_items(2 + dice.below(3))
  day = codes.map(it => Leg { from: flight("PT", it)[1], to: flight(it, "US")[0] })
  [start, end] = flight("PT", "US") else panic("it has two ends")
  orders = orders_of(day)
  for _ in 0..20 {
    likely = by_way_of(start, orders[dice.below(orders.size)], end)
    stray = by_way_of(start, orders[dice.below(orders.size)], end)
    journeys = (
      likely.filter(_ => dice.below(3) > 0) + stray.filter(_ => dice.below(8) == 0)
    ).filter(it => it.from.direction == :departure)
    fitting = orders.filter(order => journeys.all(it => by_way_of(start, order, end).has(it)))
    expect only_order(day, journeys) == if fitting is [only] { some(only) } else { none }
  }
}

fn orders_of(day: [Leg]) -> List<List<Leg>> {
  if day.size == 1 { return [day.list()] }
  day.flat_map(last => orders_of(day.filter(it => it != last)).map(it => it + [last]))
}

// The tickets have no late dates, which could give a second order for another date's stopovers.
test "a true diary is listed as she flew" (moves: List<Move>) {
  flights = travels.flights_of(moves)
  found = reconcile(
    travels.dossier_with(flights, (at, side) => if side == :diary or flights[at].slip is :late(_) {
      :exact
    } else {
      flights[at].slip
    })
  )
  expect found.diary.shown().legs[1..].map(it => it.from)
    == flights.flat_map(it => travels.told(it, :exact))
}

// By the alphabet, both sides fly on from the United Kingdom, so June 2 parts two gaps.
test "a ruling on one end of a journey of two nights leaves the stopovers at its other end alone" {
  var file = dossier_of("", "")
  enter_route(edit file, :diary, "PT-GB")
  enter_route(edit file, :ticket, "PT-GB-CA")
  for (source, from, returns) in [(Source.diary, "GB", "06-03"), (Source.ticket, "CA", "06-05")] {
    enter(edit file, source, crossings("06-01 leaves {from}, 06-03 enters US"))
    enter(edit file, source, crossings("{returns} leaves US, {returns} enters PT"))
  }

  [first, second] = gaps.find(reconcile(file)).gaps else panic("two gaps")
  file.settle(
    settling.decide(file, second, settling.version(second, :documents)),
    date("2026-01-05"),
  )
  expect gaps.find(reconcile(file)).gaps.map(it => (it.span, it.breaks)) == [(first.span, [])]
}

test "whole journeys change no count, nor any gap's dates, nor which crossings a side has" (
  moves: List<Move>,
  on_tickets: List<Slip>,
  allows_overnight: Bool,
) {
  flights = travels.flights_of(moves)
  var whole = travels.dossier_with(flights, (at, side) => if side == :diary {
    flights[at].slip
  } else {
    on_tickets.get(at) else :exact
  })

  whole.rule.allows_overnight = allows_overnight
  var lone = Dossier("Ada", whole.period, whole.rule)
  for entry in whole.entries { lone.add(entry.record) }
  (found, plain) = (reconcile(whole), reconcile(lone))
  expect found.windows == plain.windows and found.verdicts == plain.verdicts
  expect gaps.find(found).gaps.map(it => it.span) == gaps.find(plain).gaps.map(it => it.span)
  for side in Side.all {
    (listed, legs) = (found.account(side).shown().legs, plain.account(side).shown().legs)
    expect legs == plain.account(side).counted.legs
    expect Set.of(listed.map(it => it.to)) == Set.of(legs.map(it => it.to))
    for at in 1..listed.size { expect listed[at].from == listed[at - 1].to }
  }
}
