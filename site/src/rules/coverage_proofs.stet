// Proves what can happen to a tax year's covered days as the uncertain days are settled.
import time { Year }
import ./bearing { bears_on }
import ./counting { Verdict, tally }
import ./coverage { days_in, is_firmly_covered, is_possibly_covered }
import ./gaps
import ./period { Span }
import ./reconciliation { Reconciliation, Window }

// Whether `later` differs from today's verdicts only where those are uncertain.
spec fn could_follow(found: Reconciliation, later: [Verdict]) -> Bool {
  later.size == found.verdicts.size
    and every day, verdict in found.verdicts { verdict == :uncertain or later[day] == verdict }
}

spec fn is_met(found: Reconciliation, later: [Verdict], window: Window) -> Bool {
  window.span.end <= later.size
    and later[window.span.start..window.span.end].count(it => it == :qualifying)
      >= found.rule.threshold
}

spec fn ends_covered(found: Reconciliation, later: [Verdict], day: Int) -> Bool {
  any window in found.windows { window.span.has(day) and is_met(found, later, window) }
}

// However the uncertain days turn out, the covered days end between firm and possible.
pub proof fn covered_days_end_in_range(found: Reconciliation, year: Year, later: [Verdict]) {
  require found.period.touches(year) and could_follow(found, later)
  require coverage.of(found, year) returns _

  spec now = coverage.of(found, year)
  claim now.firm <= days_in(now.span).count(day => ends_covered(found, later, day)) <= now.possible

  // A window that's met stays met, and one that's not met can't become so.
  prove every window in found.windows {
    window.outcome == :undecided or is_met(found, later, window) == (window.outcome == :met)
  } by {
    stands(found, later, window)
  }

  // So a firm date stays covered, and a date ends covered only if that was possible.
  days = days_in(found.period.part_in(year))
  prove every day in days {
    (if is_firmly_covered(found, day) { ends_covered(found, later, day) })
      and (if ends_covered(found, later, day) { is_possibly_covered(found, day) })
  }

  // The counts are then in that order too.
  prove days.count(day => is_firmly_covered(found, day))
    <= days.count(day => ends_covered(found, later, day))
  prove days.count(day => ends_covered(found, later, day))
    <= days.count(day => is_possibly_covered(found, day))
}

// Two outcomes that agree on the gaps that bear on the year cover the same dates of it.
pub proof fn only_those_gaps_matter(
  found: Reconciliation,
  year: Year,
  one: [Verdict],
  other: [Verdict],
  day: Int,
) {
  require found.period.touches(year) and found.period.part_in(year).has(day)
  require could_follow(found, one) and could_follow(found, other)
  require gaps.find(found) returns _

  spec all = gaps.find(found).gaps

  require every gap in all {
    if bears_on(found, found.period.part_in(year), gap.span) {
      every at in 0..one.size { not gap.span.has(at) or one[at] == other[at] }
    }
  }

  claim ends_covered(found, one, day) == ends_covered(found, other, day)

  // Only an undecided window can go either way.
  prove every window in found.windows {
    window.outcome == :undecided
      or (is_met(found, one, window) == (window.outcome == :met)
        and is_met(found, other, window) == (window.outcome == :met))
  } by {
    stands(found, one, window)
    stands(found, other, window)
  }

  // If one has a date that isn't firm, its uncertain days are all in gaps that bear on the year.
  if is_firmly_covered(found, day) { return }
  prove every window in found.windows {
    if window.outcome == :undecided and window.span.has(day) {
      one[window.span.start..window.span.end] == other[window.span.start..window.span.end]
    }
  }
}

proof fn stands(found: Reconciliation, later: [Verdict], window: Window) {
  require could_follow(found, later) and found.windows.has(window)
  claim window.outcome == :undecided or is_met(found, later, window) == (window.outcome == :met)

  (start, end) = (window.span.start, window.span.end)
  counting.no_doubt_overturns_a_result(
    found.verdicts[start..end],
    later[start..end],
    found.rule.threshold,
  )
}
