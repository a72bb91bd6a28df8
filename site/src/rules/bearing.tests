// Compares the gaps' gains with a plain model, which settles their days and counts every window
// again.
import random
import ./visits { Story, dates_of, years_of }

// The year's dates that are in a met window, once `qualifies` has settled each uncertain day.
fn covered_if(found: Reconciliation, days: [Int], qualifies: fn(Int) -> Bool) -> List<Int> {
  var so_far: List<Int> = [0]
  for day, verdict in found.verdicts {
    counts = verdict == :qualifying or (verdict == :uncertain and qualifies(day))
    so_far.push(so_far[day] + Int(counts))
  }

  met = found.period.windows()
    .filter(it => so_far[it.end] - so_far[it.start] >= found.rule.threshold)
  days.filter(day => met.any(it => it.has(day)))
}

test "the gaps that bear on a year, and their gains, are as the plain model has them" (
  story: Story,
) {
  set_time_limit(120s)
  found = story.reconciled()
  all = gaps.find(found).gaps
  for year in years_of(found) {
    (gained, days) = (gains(found, all, year), dates_of(found, year))
    firm = Set.of(covered_if(found, days, _ => false))
    lacking = days.filter(day => not firm.has(day))
    open =
      found.windows.filter(it => it.outcome == :undecided and lacking.any(day => it.span.has(day)))
    for gap in all {
      doubts = List
        .filled_by(gap.span.size(), at => gap.span.start + at)
        .filter(day => found.verdicts[day] == :uncertain)
      bears = open.any(it => doubts.any(day => it.span.has(day)))
      gain = covered_if(found, days, day => gap.span.has(day)).size - firm.size
      expect gained.get(gap.span)?.days == if bears { some(gain) } else { none }
    }
  }
}

test "however the doubts go, the covered days are within bounds, and hang on those gaps alone" (
  story: Story,
  seed: u32,
) {
  set_time_limit(120s)
  found = story.reconciled()
  var rng = random.new(seed)
  turns_out = found.verdicts.map(_ => rng.below(2) == 0)
  for year in years_of(found) {
    (covered, days) = (coverage.of(found, year), dates_of(found, year))
    ending = covered_if(found, days, day => turns_out[day])
    expect covered.firm <= ending.size <= covered.possible

    weighty = gains(found, gaps.find(found).gaps, year).keys()
    for rest in [false, true] {
      expect ending == covered_if(found, days, day => if weighty.any(it => it.has(day)) {
        turns_out[day]
      } else {
        rest
      })
    }
  }
}
