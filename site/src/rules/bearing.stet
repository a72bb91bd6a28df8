// Finds the gaps that bear on the tax year, and puts them ahead of the rest.
import time { Year }
import ./coverage { Gain, days_covered, days_in, is_firmly_covered, widest }
import ./gaps { Gap }
import ./period { Span }
import ./reconciliation { Reconciliation, Window }
import ./weighing { Stake }

// Whether the window is undecided, and has a date of the year that isn't firmly covered.
spec fn is_open(found: Reconciliation, year: Span, window: Window) -> Bool {
  window.outcome == :undecided and any day in year.start..year.end {
    window.span.has(day) and not is_firmly_covered(found, day)
  }
}

pub spec fn bears_on(found: Reconciliation, year: Span, gap: Span) -> Bool {
  any window in found.windows {
    is_open(found, year, window) and any day, verdict in found.verdicts {
      verdict == :uncertain and gap.has(day) and window.span.has(day)
    }
  }
}

// Whether the day would be firmly covered if the gap's uncertain days all qualified.
spec fn would_be_covered(found: Reconciliation, gap: Span, day: Int) -> Bool {
  any window in found.windows {
    shared = gap.overlap(window.span)
    settled = found.verdicts[shared.start..shared.end].count(it => it == :uncertain)
    window.span.has(day) and window.tally.qualifying + settled >= found.rule.threshold
  }
}

spec fn is_gain_of(found: Reconciliation, year: Span, gap: Span, days: Int) -> Bool {
  days
    == days_in(year).count(day => would_be_covered(found, gap, day))
      - days_in(year).count(day => is_firmly_covered(found, day))
}

// What each gap that bears on the year could add to it, by the gap's span.
pub fn gains(found: Reconciliation, all: [Gap], year: Year) -> Map<Span, Gain> {
  require found.period.touches(year)
  spec dates = found.period.part_in(year)
  claim every gap in all { result.has(gap.span) == bears_on(found, dates, gap.span) }
  claim every gap, gain in result {
    gain.year == year and is_gain_of(found, dates, gap, gain.days)
  }

  span = found.period.part_in(year)
  proof coverage.windows_slide(found, span)
  cited = widest(found.windows.filter(it => it.outcome == :met), span)
  (firm, open) = (days_covered(cited, span), open_windows(found, span, cited))
  prove firm == days_in(span).count(day => is_firmly_covered(found, day))
  var gained = Map<Span, Gain>()
  for done, gap in all {
    invariant every seen in all[..done] {
      not bears_on(found, span, seen.span) or gained.has(seen.span)
    }

    invariant every seen, gain in gained {
      bears_on(found, span, seen) and gain.year == year and is_gain_of(found, span, seen, gain.days)
    }

    if is_in_any(found, span, gap.span, open) {
      gained[gap.span] = Gain { year, days: covered_with(found, span, gap.span) - firm }
    }
  }

  gained
}

fn open_windows(found: Reconciliation, year: Span, cited: [Window]) -> List<Window> {
  proved require every day in year.start..year.end {
    cited.any(it => it.span.has(day)) == is_firmly_covered(found, day)
  }

  claim every it: Window {
    result.has(it) == (found.windows.has(it) and is_open(found, year, it))
  }

  found.windows.filter(it => it.outcome == :undecided and adds_a_day(it, cited, year))
}

fn adds_a_day(window: Window, cited: [Window], year: Span) -> Bool {
  claim result == any day in year.start..year.end {
    window.span.has(day) and not cited.any(it => it.span.has(day))
  }

  shared = window.span.overlap(year)
  for day in shared.start..shared.end {
    if not cited.any(it => it.span.has(day)) { return true }
  }

  false
}

fn is_in_any(found: Reconciliation, year: Span, gap: Span, open: [Window]) -> Bool {
  proved require every it: Window {
    open.has(it) == (found.windows.has(it) and is_open(found, year, it))
  }

  claim result == bears_on(found, year, gap)

  open.any(window => found.uncertain_in(gap, window) > 0)
}

fn covered_with(found: Reconciliation, year: Span, gap: Span) -> Size {
  proved require coverage.slide_across(found.windows, year)
  claim result == days_in(year).count(day => would_be_covered(found, gap, day))

  met = found.windows.filter(
    it => it.days_of(year) > 0
      and it.tally.qualifying + found.uncertain_in(gap, it) >= found.rule.threshold
  )
  prove every day in year.start..year.end {
    met.any(it => it.span.has(day)) == would_be_covered(found, gap, day)
  }

  days_covered(widest(met, year), year)
}

// The gaps that bear on the year are weighed against it, and lead by most days gained and then by
// date. The rest follow as they were.
pub fn put_first(stakes: [Stake], gained: Map<Span, Gain>) -> List<Stake> {
  spec leaders = stakes.count(it => gained.has(it.gap.span))
  claim result.size == stakes.size
  claim result[leaders..] == stakes.filter(it => not gained.has(it.gap.span))
  claim every stake in stakes {
    if gained.get(stake.gap.span) is some(gain) {
      result[..leaders].has(Stake { ..stake, weight: :for_year(gain) })
    }
  }

  // The papers of a gap that bears on the year are asked for, and so are all that were before.
  claim every stake in stakes {
    if gained.has(stake.gap.span) or stake.weight != :no_effect {
      result.any(it => it.gap == stake.gap and it.weight != :no_effect)
    }
  }

  // Nor is such a gap ever called harmless.
  claim every stake in result {
    stake.weight != :no_effect or (stakes.has(stake) and not gained.has(stake.gap.span))
  }

  claim every i in 1..leaders {
    (earlier, later) = (result[i - 1].gap.span, result[i].gap.span)
    gained[earlier].days > gained[later].days
      or (gained[earlier].days == gained[later].days and earlier.start <= later.start)
  }

  leading = stakes
    .filter(it => gained.has(it.gap.span))
    .map(it => Stake { ..it, weight: :for_year(gained[it.gap.span]) })
    .sorted_by(it => (-gained[it.gap.span].days, it.gap.span.start))
  rest = stakes.filter(it => not gained.has(it.gap.span))
  prove rest.size == stakes.size - leaders
  leading + rest
}
