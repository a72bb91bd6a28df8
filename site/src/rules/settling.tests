// These tests compare the counts with those of the plain model in travels.tests.
import ./counting { Presence, Region, Rule, Verdict }
import ./helpers { crossings, date, dossier_of }
import ./papers
import ./reconciliation { reconcile }
import ./travels { Flight, Move, Small, flights_of, places, truly_qualifies }

// One side has the truth, and the other has the slips.
fn dossier_with(flights: [Flight], careless: Side) -> Dossier {
  travels.dossier_with(flights, (at, side) => if side == careless {
    flights[at].slip
  } else {
    :exact
  })
}

test "no certain day is wrong, and following the true side makes every day certain" (
  moves: List<Move>,
  careless: Side,
  presence: Presence,
  only: Small?,
  allows_overnight: Bool,
) {
  flights = flights_of(moves)
  var file = dossier_with(flights, careless)
  region = if only is some(at) { Region.country(places[at]) } else { Region.abroad }
  file.rule = Rule { region, presence, allows_overnight, threshold: 330 }
  truth = List.filled_by(365, day => truly_qualifies(flights, day, file.rule))
  truthful = if careless == :diary { Side.documents } else { Side.diary }

  before = reconcile(file)
  for day, verdict in before.verdicts {
    expect verdict == :uncertain or (verdict == :qualifying) == truth[day]
  }

  for gap in gaps.find(before).gaps {
    expect can_follow(gap, truthful)
    file.settle(decide(file, gap, version(gap, truthful)), date("2026-01-05"))
  }

  after = reconcile(file)
  for day, verdict in after.verdicts {
    if verdict == :uncertain and travels.may_hang_on_order(flights, day, file.rule) { continue }
    expect verdict == if truth[day] { Verdict.qualifying } else { :nonqualifying }
  }

  expect gaps.find(after).gaps.sum(it => it.span.size()) == after.windows[0].tally.uncertain
}

// Whether there's a date on which she leaves every country that she enters, as on a day trip.
// Lone ends of night flights can look just like one.
fn has_a_day_trip(told: [Crossing]) -> Bool {
  told.group_by(it => it.date).any((_, day) => {
    day.size > 2 and day.all(it => day.count(other => other.country == it.country) == 2)
  })
}

test "no certain day is wrong when each side has spoiled a different flight" (moves: List<Move>) {
  set_time_limit(120s)
  flights = flights_of(moves).first_items(6).list()
  has_a_night = flights.any(it => it.lands > it.leaves)
  for in_diary, one in flights {
    for in_documents, other in flights {
      // A mistake that both make can't be detected, and nor can a day trip that both seem to have.
      if in_diary == in_documents or (one.slip is :late(_) and other.slip is :late(_)) { continue }
      file = travels.dossier_with(flights, (at, side) => {
        if at == (if side == :diary { in_diary } else { in_documents }) {
          flights[at].slip
        } else {
          :exact
        }
      })

      if has_a_night and Side.all.any(side => has_a_day_trip(file.crossings(side))) { continue }
      expect wrong_days(flights, reconcile(file), travels.all_rules()) == []
    }
  }
}

fn check_forgotten(flights: [Flight], lost: [Int]) {
  found = reconcile(travels.dossier_with(flights, (at, _) => if lost.has(at) {
    :forgotten
  } else {
    :exact
  }))

  expect wrong_days(flights, found, travels.all_rules()) == []
  asked = gaps.find(found).gaps.flat_map(papers.for_gap)
  for flight in lost.map(at => flights[at]) {
    expect asked.any(paper => {
      paper is :between(leg)
        and found.period.day_of(leg.from.date) <= flight.leaves
        and flight.lands <= found.period.day_of(leg.to.date)
    })
  }
}

fn is_connection_on(flights: [Flight], day: Int) -> Bool {
  today = flights.filter(it => it.leaves == day or it.lands == day)
  today.size > 1
    and today.all(it => it.leaves == it.lands)
    and today[0].from != today[today.size - 1].to
}

// Forgets each flight in turn, and then each two that have a connection between them.
fn check_each_forgotten(flights: [Flight]) {
  for at, flight in flights {
    check_forgotten(flights, [at])
    for earlier_at, earlier in flights[..at] {
      if flights.any(
        it => earlier.lands < it.leaves < flight.leaves and is_connection_on(flights, it.leaves)
      ) {
        check_forgotten(flights, [earlier_at, at])
      }
    }
  }
}

test "flights that both sides forget make no certain day wrong, and their dates are asked about" (
  moves: List<Move>,
) {
  set_time_limit(120s)
  check_each_forgotten(flights_of(moves))
}

// Each number has a digit for each flight: three choices of where to go, at once or after a stay.
test "that holds for every run of five flights, with their day trips and stopovers" {
  set_time_limit(120s)
  for number in 0..Int(6).pow(5) {
    var flights = List<Flight>()
    for place in 0..5 {
      digit = number / Int(6).pow(place) % 6
      others = places.filter(it => it != (flights.last()?.to else :portugal))
      travels.fly(edit flights, others[digit % 3], digit / 3 * 3, 0)
    }

    check_each_forgotten(flights)
  }
}

fn wrong_days(flights: [Flight], found: Reconciliation, rules: [Rule]) -> List<(Rule, Int)> {
  var wrong = List<(Rule, Int)>()
  for rule in rules {
    for day in 0..(flights.last()?.lands else 0) + 5 {
      verdict = rule.judge(found.diary.counted.days[day], found.documents.counted.days[day])
      if verdict != :uncertain and (verdict == :qualifying) != truly_qualifies(flights, day, rule) {
        wrong.push((rule, day))
      }
    }
  }

  wrong
}

test "following either side closes just that gap, and changes no certain day" (
  moves: List<Move>,
  side: Side,
) {
  flights = flights_of(moves)
  var file = dossier_with(flights, :documents)
  (before, told) = (reconcile(file), Set.of(file.crossings(side)))
  open = gaps.find(before).gaps
  gap = open.first_where(it => can_follow(it, side)) else return
  file.settle(decide(file, gap, version(gap, side)), date("2026-01-05"))

  after = reconcile(file)
  expect Set.of(file.crossings(side)) == told
  for day, verdict in before.verdicts {
    expect verdict == :uncertain or after.verdicts[day] == verdict
  }

  // Stopovers that nights link to another gap can be read anew, which widens that gap.
  if flights.any(it => travels.is_night_beside_stopovers(flights, it)) { return }
  expect gaps.find(after).gaps.map(it => it.span)
    == open.map(it => it.span).filter(it => it != gap.span)
}

test "a return that both sides lack is filled in only by a decision that names it" {
  out = "12-20 leaves PT, 12-20 enters US"
  var file = dossier_of(out, out)
  gap = gaps.find(reconcile(file)).gaps[0]
  expect not can_follow(gap, :diary) and not can_follow(gap, :documents)

  back = crossings("12-27 leaves US, 12-28 enters PT")
  decision = decide(file, gap, crossings(out) + back)
  expect decision == Decision { confirmed: back }
  file.settle(decision, date("2026-01-05"))
  expect reconcile(file).windows[0].tally
    == counting.Tally { qualifying: 356, uncertain: 0, nonqualifying: 9 }
}

// Each number stands for a run of flights that never waits, with a digit for each: three choices of
// where to go, by day or overnight.
test "no day of connecting flights is certain and wrong, whatever the rule" {
  set_time_limit(120s)
  rules = travels.all_rules().filter(it => it.region is :abroad | :country(:spain))
  for number in 0..Int(6).pow(4) {
    var flights = List<Flight>()
    for place in 0..4 {
      digit = number / Int(6).pow(place) % 6
      others = places.filter(it => it != (flights.last()?.to else :portugal))
      travels.fly(edit flights, others[digit % 3], Int(place == 0), digit / 3)
    }

    expect wrong_days(flights, reconcile(dossier_with(flights, :diary)), rules) == []
  }
}
