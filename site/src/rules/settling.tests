// These tests compare the counts with those of the plain model in travels.tests.
import ./counting { Presence, Region, Rule, Verdict }
import ./helpers { crossings, date, dossier_of }
import ./reconciliation { reconcile }
import ./travels { Flight, Move, Small, flights_of, places, truly_qualifies }

// One side has the truth, and the other has the slips.
fn dossier_with(flights: [Flight], careless: Side) -> Dossier {
  travels.dossier_with(flights, (at, side) => if side == careless {
    flights[at].slip
  } else {
    :exact
  })
}

test "no certain day is wrong, and following the true side makes every day certain" (
  moves: List<Move>,
  careless: Side,
  presence: Presence,
  only: Small?,
  allows_overnight: Bool,
) {
  flights = flights_of(moves)
  var file = dossier_with(flights, careless)
  region = if only is some(at) { Region.country(places[at]) } else { Region.abroad }
  file.rule = Rule { region, presence, allows_overnight, threshold: 330 }
  truth = List.filled_by(365, day => truly_qualifies(flights, day, file.rule))
  truthful = if careless == :diary { Side.documents } else { Side.diary }

  before = reconcile(file)
  for day, verdict in before.verdicts {
    expect verdict == :uncertain or (verdict == :qualifying) == truth[day]
  }

  for gap in gaps.find(before).gaps {
    expect can_follow(gap, truthful)
    file.settle(decide(file, gap, version(gap, truthful)), date("2026-01-05"))
  }

  after = reconcile(file)
  for day, verdict in after.verdicts {
    if verdict == :uncertain and travels.may_hang_on_order(flights, day, file.rule) { continue }
    expect verdict == if truth[day] { Verdict.qualifying } else { :nonqualifying }
  }

  expect gaps.find(after).gaps.sum(it => it.span.size()) == after.windows[0].tally.uncertain
}

test "following either side closes just that gap, and changes no certain day" (
  moves: List<Move>,
  side: Side,
) {
  var file = dossier_with(flights_of(moves), :documents)
  before = reconcile(file)
  open = gaps.find(before).gaps
  gap = open.first_where(it => can_follow(it, side)) else return
  file.settle(decide(file, gap, version(gap, side)), date("2026-01-05"))

  after = reconcile(file)
  expect gaps.find(after).gaps.map(it => it.span)
    == open.map(it => it.span).filter(it => it != gap.span)
  for day, verdict in before.verdicts {
    expect verdict == :uncertain or after.verdicts[day] == verdict
  }
}

test "a return that both sides lack is filled in only by a decision that names it" {
  out = "12-20 leaves PT, 12-20 enters US"
  var file = dossier_of(out, out)
  gap = gaps.find(reconcile(file)).gaps[0]
  expect not can_follow(gap, :diary) and not can_follow(gap, :documents)

  back = crossings("12-27 leaves US, 12-28 enters PT")
  decision = decide(file, gap, crossings(out) + back)
  expect decision == Decision { confirmed: back }
  file.settle(decision, date("2026-01-05"))
  expect reconcile(file).windows[0].tally
    == counting.Tally { qualifying: 356, uncertain: 0, nonqualifying: 9 }
}

// Each number stands for a run of flights that never waits, with a digit for each: three choices of
// where to go, by day or overnight.
test "no day of connecting flights is certain and wrong, whatever the rule" {
  set_time_limit(120s)
  rules = travels.all_rules().filter(it => it.region is :abroad | :country(:spain))
  for number in 0..Int(6).pow(4) {
    var flights = List<Flight>()
    for place in 0..4 {
      digit = number / Int(6).pow(place) % 6
      others = places.filter(it => it != (flights.last()?.to else :portugal))
      travels.fly(edit flights, others[digit % 3], Int(place == 0), digit / 3)
    }

    found = reconcile(dossier_with(flights, :diary))
    for rule in rules {
      for day in 0..7 {
        verdict = rule.judge(found.diary.days[day], found.documents.days[day])
        expect verdict == :uncertain
          or (verdict == :qualifying) == truly_qualifies(flights, day, rule)
      }
    }
  }
}
