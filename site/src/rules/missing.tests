// These tests spoil both sides' records of true travels, and look for the flights that neither has.
import ./helpers { year }
import ./papers
import ./reconciliation { reconcile }
import ./travels { Flight, Slip, Small, places }

data Move { to: Small, waits: Small, is_overnight: Bool, in_diary: Slip, on_ticket: Slip }

// The flights, each with the move that says how it's told.
fn travels_of(moves: [Move], least_wait: Int) -> (List<Flight>, List<Move>) {
  var flights = List<Flight>(), made = List<Move>()
  for move in moves.first_items(8) {
    travels.fly(edit flights, places[move.to], least_wait + move.waits, Int(move.is_overnight))
    if flights.size > made.size { made.push(move) }
  }

  (flights, made)
}

fn Move.slip(self, side: Side) -> Slip {
  if side == :diary { @in_diary } else { @on_ticket }
}

// The gaps that there are if neither side has any record of the flight at `lost`.
fn gaps_without(lost: Int, flights: [Flight], made: [Move]) -> List<Gap> {
  file = travels.dossier_with(flights, (at, side) => if at == lost {
    :forgotten
  } else {
    made[at].slip(side)
  })

  gaps.find(reconcile(file)).gaps
}

fn is_on_route(leg: Leg, flight: Flight) -> Bool {
  leg.lacks_a_trip() and (leg.from.country, leg.to.country) == (flight.from, flight.to)
}

// `slack` is how many days late the record before the flight may be.
fn takes_in(leg: Leg, flight: Flight, slack: Int) -> Bool {
  year().day_of(leg.from.date) - slack <= flight.leaves
    and flight.lands <= year().day_of(leg.to.date)
}

// Whether one side's records of the flights before and after show that this one is missing.
fn is_missed(lost: Int, made: [Move], side: Side) -> Bool {
  (made.get(lost - 1)?.slip(side) else :exact) is :exact | :late(_) | :only_arrival
    and (made.get(lost + 1)?.slip(side) else :exact) is not :forgotten | :only_arrival
}

// The flights are far enough apart that a late record stays in its turn.
test "a lost flight is asked for among lone ends, wrong countries and late dates" (
  moves: List<Move>,
) {
  (flights, made) = travels_of(moves, 5)
  for lost, flight in flights {
    if not Side.all.any(side => is_missed(lost, made, side)) { continue }
    asked = gaps_without(lost, flights, made).flat_map(to_ask_about)
    expect asked.any(leg => is_on_route(leg, flight) and takes_in(leg, flight, 3))
  }
}

// A late record among flights this close could be any of theirs, so there are none.
fn on_time(moves: [Move]) -> List<Move> {
  moves.filter(it => it.in_diary is not :late(_) and it.on_ticket is not :late(_))
}

// Two flights that are paired look just like one that's misdated, which isn't asked for twice.
fn takes_two_for_one(gap: Gap) -> Bool {
  gap.pairs.any(pair => pair.trips() is [a, b] and not a.ends().any(it => b.ends().has(it)))
}

test "a lost flight is asked for among flights that are only a day or so apart" (
  moves: List<Move>,
) {
  (flights, made) = travels_of(on_time(moves), 1)
  for lost, flight in flights {
    if not Side.all.any(side => is_missed(lost, made, side)) { continue }
    found = gaps_without(lost, flights, made)
    if found.any(takes_two_for_one) { continue }
    expect found.flat_map(to_ask_about)
      .any(leg => is_on_route(leg, flight) and takes_in(leg, flight, 0))
  }
}

test "a lost flight that a break shows is asked for, even if it's a connection" (
  moves: List<Move>,
) {
  (flights, made) = travels_of(on_time(moves), 0)
  for lost, flight in flights {
    (first, last) = (flights.get(lost - 1)?.lands else 0, flights.get(lost + 1)?.leaves else 364)
    between = Leg {
      from: records.arrival(year().date_of(first), flight.from),
      to: records.departure(year().date_of(last), flight.to),
    }

    // With no times, the ends of other flights on those dates can be read as this very one.
    others = flights.filter(it => it != flight and it.lands >= first and it.leaves <= last)
    if others.any(it => it.from == flight.from) and others.any(it => it.to == flight.to) {
      continue
    }

    for gap in gaps_without(lost, flights, made) {
      if not gap.breaks.any(it => it.leg == between) or takes_two_for_one(gap) { continue }
      expect to_ask_about(gap).any(it => is_on_route(it, flight) and takes_in(it, flight, 0))
    }
  }
}

test "a round trip that only one stamp shows has its other flight asked for" (moves: List<Move>) {
  (flights, made) = travels_of(moves, 5)
  for lost, flight in flights {
    (before, after) = (flights.get(lost - 1), flights.get(lost + 1))
    is_shown = Side.all.any(side => {
      (earlier, later) =
        (made.get(lost - 1)?.slip(side) else :exact, made.get(lost + 1)?.slip(side) else :exact)
      (earlier == :only_departure
          and before?.from == flight.to
          and later is :exact | :only_departure)
        or (later == :only_arrival
          and after?.to == flight.from
          and earlier is :exact | :only_arrival)
    })

    if not is_shown { continue }
    expect gaps_without(lost, flights, made)
      .flat_map(to_ask_about)
      .any(leg => takes_in(leg, flight, 3))
  }
}

test "every gap has something to ask for" (moves: List<Move>, least_wait: Small) {
  (flights, made) = travels_of(moves, least_wait)
  var file = travels.dossier_with(flights, (at, side) => made[at].slip(side))
  file.rule.allows_overnight = true
  expect gaps.find(reconcile(file)).gaps.all(gap => not papers.for_gap(gap).is_empty())
}
