// These tests invent a client's true travels, spoil the records of them, and compare the counts
// with a plain model that never sees a record.
import ./counting { Presence, Region, Rule }
import ./countries { Country }
import ./helpers { crossings, date, dossier_of, year }
import ./records { Source }
import ./reconciliation { reconcile }

type Small = Int where 0 <= it <= 3
type Slip = exact | late(Small) | forgotten | only_departure | only_arrival | wrong_country
data Move { to: Small, after: Small, is_overnight: Bool, slip: Slip, same_day_return: Slip? }
data Flight { from: Country, leaves: Int, to: Country, lands: Int, slip: Slip }

const places: List<Country> = [:portugal, :spain, :united_states, :puerto_rico]

fn flights_of(moves: [Move]) -> List<Flight> {
  var flights = List<Flight>(), here = Country.portugal, day = 0
  for move in moves[..min(moves.size, 12)] {
    to = places[move.to]
    if to == here { continue }
    leaves = day + 1 + move.after * 2
    day = leaves + Int(move.is_overnight)
    flights.push(Flight { from: here, leaves, to, lands: day, slip: move.slip })
    if move.same_day_return is some(slip) and not move.is_overnight {
      flights.push(Flight { from: to, leaves, to: here, lands: day, slip })
    } else {
      here = to
    }
  }

  flights
}

fn told(flight: Flight, slip: Slip) -> List<Crossing> {
  delay = if slip is :late(days) { days } else { 0 }
  left = records.departure(year().date_of(flight.leaves + delay), flight.from)
  to = if slip == :wrong_country { Country.france } else { flight.to }
  landed = records.arrival(year().date_of(flight.lands + delay), to)
  match slip {
    :forgotten => []
    :only_departure => [left]
    :only_arrival => [landed]
    else => [left, landed]
  }
}

// One side has the truth, and the other has the slips.
fn dossier_with(flights: [Flight], careless: Side) -> Dossier {
  var file = dossier_of("", "")
  file.period.ends_in = flights.last()?.to else :portugal
  for flight in flights {
    for source in [Source.diary, Source.ticket] {
      slip = if source.side == careless { flight.slip } else { Slip.exact }
      for crossing in told(flight, slip) { file.add(Record { source, crossing }) }
    }
  }

  file
}

fn truly_qualifies(flights: [Flight], day: Int, rule: Rule) -> Bool {
  inside = places.filter(it => if rule.region is :country(only) {
    it == only
  } else {
    it is :portugal | :spain
  })

  today = flights.filter(it => it.leaves <= day <= it.lands)
  last =
    today.last() else return inside.has(flights.last_where(it => it.lands < day)?.to else :portugal)

  flown_inside = today.map(
    it => (it.leaves == it.lands or rule.allows_overnight)
      and inside.has(it.from)
      and inside.has(it.to)
  )
  leaves_inside = today.any(it => it.leaves == day and inside.has(it.from))
  sleeps_inside = last.lands == day and inside.has(last.to)
  match rule.presence {
    :whole_day => not flown_inside.has(false)
    :at_midnight => flown_inside.last() == true or sleeps_inside
    :any_part => flown_inside.has(true) or sleeps_inside or leaves_inside
  }
}

test "no certain day is wrong, and following the true side makes every day certain" (
  moves: List<Move>,
  careless: Side,
  presence: Presence,
  only: Small?,
  allows_overnight: Bool,
) {
  flights = flights_of(moves)
  var file = dossier_with(flights, careless)
  region = if only is some(at) { Region.country(places[at]) } else { Region.abroad }
  file.rule = Rule { region, presence, allows_overnight, threshold: 330 }
  truth = List.filled_by(365, day => truly_qualifies(flights, day, file.rule))
  truthful = if careless == :diary { Side.documents } else { Side.diary }

  before = reconcile(file)
  for day, verdict in before.verdicts {
    expect verdict == :uncertain or (verdict == :qualifying) == truth[day]
  }

  for gap in gaps.find(before).gaps {
    expect can_follow(gap, truthful)
    file.settle(decide(file, gap, version(gap, truthful)), date("2026-01-05"))
  }

  after = reconcile(file)
  expect after.verdicts
    == truth.map(it => if it { counting.Verdict.qualifying } else { :nonqualifying })
  expect gaps.find(after).gaps.is_empty()
}

test "following either side closes just that gap, and changes no certain day" (
  moves: List<Move>,
  side: Side,
) {
  var file = dossier_with(flights_of(moves), :documents)
  before = reconcile(file)
  open = gaps.find(before).gaps
  gap = open.first_where(it => can_follow(it, side)) else return
  file.settle(decide(file, gap, version(gap, side)), date("2026-01-05"))

  after = reconcile(file)
  expect gaps.find(after).gaps.map(it => it.span)
    == open.map(it => it.span).filter(it => it != gap.span)
  for day, verdict in before.verdicts {
    expect verdict == :uncertain or after.verdicts[day] == verdict
  }
}

test "a return that both sides lack is filled in only by a decision that names it" {
  out = "12-20 leaves PT, 12-20 enters US"
  var file = dossier_of(out, out)
  gap = gaps.find(reconcile(file)).gaps[0]
  expect not can_follow(gap, :diary) and not can_follow(gap, :documents)

  back = crossings("12-27 leaves US, 12-28 enters PT")
  decision = decide(file, gap, crossings(out) + back)
  expect decision == Decision { confirmed: back }
  file.settle(decision, date("2026-01-05"))
  expect reconcile(file).windows[0].tally
    == counting.Tally { qualifying: 356, uncertain: 0, nonqualifying: 9 }
}
