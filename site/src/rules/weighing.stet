// Weighs each gap against a window's threshold, and ranks the gaps by that.
import ./counting { Outcome, Tally, Threshold }
import ./coverage { Gain }
import ./gaps { Gap }
import ./reconciliation { Reconciliation, Window }

// What settling one gap could do to a window's result, or to the tax year if it bears on that
// (bearing.stet).
pub type Weight = decides | could_meet | could_fail | with_others | no_effect | for_year(Gain)

// The outcome once `days` uncertain days are settled, and `gained` of them turn out to qualify.
spec fn outcome_after(tally: Tally, threshold: Int, days: Int, gained: Int) -> Outcome {
  if tally.qualifying + gained >= threshold { return :met }
  if tally.qualifying + tally.uncertain - (days - gained) < threshold {
    :not_met
  } else {
    :undecided
  }
}

pub fn weigh(tally: Tally, threshold: Threshold, days: Size) -> Weight {
  require days <= tally.uncertain
  spec is_open = tally.outcome(threshold) == :undecided
  claim (result is :decides | :could_meet)
    == (is_open and outcome_after(tally, threshold, days, days) == :met)
  claim (result is :decides | :could_fail)
    == (is_open and outcome_after(tally, threshold, days, 0) == :not_met)
  claim (result == :no_effect) == (not is_open or days == 0)

  // The adviser is never told to ignore a gap that could change the result.
  claim every gained in 0..=days {
    result != :no_effect
      or outcome_after(tally, threshold, days, gained) == tally.outcome(threshold)
  }

  if days == 0 or tally.outcome(threshold) != :undecided { return :no_effect }
  match (tally.qualifying + days >= threshold, tally.possible() - days < threshold) {
    (true, true) => :decides
    (true, false) => :could_meet
    (false, true) => :could_fail
    (false, false) => :with_others
  }
}

// A gap, with the number of the window's uncertain days that it accounts for.
pub data Stake { gap: Gap, days: Size, weight: Weight }

// Puts the gaps that matter most to this window first.
pub fn rank(found: Reconciliation, gaps: [Gap], window: Window) -> List<Stake> {
  claim result.size == gaps.size and every gap in gaps { result.any(it => it.gap == gap) }
  claim every i in 1..result.size { result[i - 1].days >= result[i].days }
  claim every stake in result { is_weighed_right(stake, found, window) }

  gaps.map(gap => stake_in(found, gap, window)).sorted_by(it => -it.days)
}

spec fn is_weighed_right(stake: Stake, found: Reconciliation, window: Window) -> Bool {
  shared = stake.gap.span.overlap(window.span)
  stake.days == found.verdicts[shared.start..shared.end].count(it => it == :uncertain)
    and stake.weight == weigh(window.tally, found.rule.threshold, stake.days)
}

fn stake_in(found: Reconciliation, gap: Gap, window: Window) -> Stake {
  claim result.gap == gap and is_weighed_right(result, found, window)

  days = found.uncertain_in(gap.span, window)
  Stake { gap, days, weight: weigh(window.tally, found.rule.threshold, days) }
}
