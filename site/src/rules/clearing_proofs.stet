// Proves that clearing the harmless gaps does no harm.
import time { Date, Year }
import ./bearing { bears_on }
import ./break_proofs
import ./calendar
import ./clearing { follows_in }
import ./coverage { Gain, days_in, is_firmly_covered, is_possibly_covered }
import ./counting
import ./dossier { Dossier }
import ./gaps { Gap }
import ./period { Span }
import ./reconciliation { Reconciliation, Window, reconcile }
import ./records { Side }
import ./route { Leg }
import ./weighing { Stake }

// It changes no certain day, nor the window's result, nor the tax year's covered days. The
// requirements say just how the page comes by each value.
pub proof fn clearing_does_no_harm(
  file: Dossier,
  all: [Gap],
  window: Window,
  gains: Map<Span, Gain>,
  reason: Str,
  today: Date,
) {
  require reconcile(file) returns _

  spec before = reconcile(file)

  require before.windows.has(window) and weighing.rank(before, all, window) returns _
  require if file.tax_year is some(it) {
    bearing.gains(before, all, it.year) returns _ and bearing.gains(before, all, it.year) == gains
  }

  require bearing.put_first(weighing.rank(before, all, window), gains) returns _

  spec stakes = bearing.put_first(weighing.rank(before, all, window), gains)

  require clearing.candidates(stakes, window.span) returns _

  spec offered = clearing.candidates(stakes, window.span)

  require clearing.clear(file, before, offered, reason, today) returns _

  spec cleared = clearing.clear(file, before, offered, reason, today)

  require reconcile(cleared.file) returns _

  spec after = reconcile(cleared.file)

  claim every day, verdict in before.verdicts {
    verdict == :uncertain or after.verdicts[day] == verdict
  }

  claim after.window_from(window.span.start).span == window.span
  claim after.window_from(window.span.start).outcome == window.outcome
  claim if file.tax_year is some(it) {
    every day in days_in(file.period.part_in(it.year)) {
      is_firmly_covered(after, day) == is_firmly_covered(before, day)
        and is_possibly_covered(after, day) == is_possibly_covered(before, day)
    }
  }

  chosen = cleared.settled
  prove after.period == before.period and after.rule == before.rule
  only_doubts_change(before, after, chosen)
  windows_stand(before, after, chosen)

  prove every gap in chosen {
    all.has(gap) and not gains.has(gap.span) and not could_sway(before, gap, window)
  } by {
    means_what_it_says(before, all, window, gains, gap)
  }

  certain_days_stand(before, after, chosen)
  window_stands(before, after, chosen, window)
  if file.tax_year is some(it) {
    none_bears_on_the_year(before, all, it.year, chosen)
    year_stands(before, after, chosen, file.period.part_in(it.year))
  }
}

// Whichever gaps are called harmless, a day that a break leaves unknown is still unknown afterward.
// So a missing trip is filled in only by "Confirm ruling".
pub proof fn clearing_fills_in_no_missing_trip(
  file: Dossier,
  stakes: [Stake],
  window: Span,
  reason: Str,
  today: Date,
  side: Side,
  leg: Leg,
  day: Int,
) {
  require reconcile(file) returns _

  spec before = reconcile(file)

  require gaps.find(before) returns _ and clearing.candidates(stakes, window) returns _

  spec all = gaps.find(before).gaps
  spec offered = clearing.candidates(stakes, window)

  require every stake in stakes { all.has(stake.gap) }
  require clearing.clear(file, before, offered, reason, today) returns _
  require before.account(side).shown().legs.has(leg) and leg.place() == :unknown
  require calendar.covers(before.period, leg, day)

  spec cleared = clearing.clear(file, before, offered, reason, today)
  claim every gap in cleared.settled { not gap.span.has(day) }
  claim cleared.found.account(side).counted.days[day].places.has(:unknown)

  // A gap that has the day has the break too, so it isn't offered.
  break_proofs.is_uncertain(before, side, leg, day)
  prove every at in 0..all.size { not all[at].span.has(day) or not all[at].breaks.is_empty() } by {
    if all[at].span.has(day) { break_proofs.has_the_break(before, all, side, leg, at, day) }
  }

  prove every gap in offered { all.has(gap) and gap.breaks.is_empty() }
}

// Whether the window is undecided, and has one of the gap's uncertain days.
spec fn could_sway(found: Reconciliation, gap: Gap, window: Window) -> Bool {
  window.outcome == :undecided and any day, verdict in found.verdicts {
    verdict == :uncertain and gap.span.has(day) and window.span.has(day)
  }
}

// This is what "Can't change this result" comes to.
proof fn means_what_it_says(
  found: Reconciliation,
  all: [Gap],
  window: Window,
  gains: Map<Span, Gain>,
  gap: Gap,
) {
  require found.windows.has(window)
  require weighing.rank(found, all, window) returns _
  require bearing.put_first(weighing.rank(found, all, window), gains) returns _
  require bearing.put_first(weighing.rank(found, all, window), gains)
    .any(it => it.gap == gap and it.weight == :no_effect)
  claim all.has(gap) and not gains.has(gap.span) and not could_sway(found, gap, window)
}

spec fn differ_only_in_doubts(
  before: Reconciliation,
  after: Reconciliation,
  chosen: [Gap],
) -> Bool {
  after.verdicts.size == before.verdicts.size and every day, verdict in before.verdicts {
    after.verdicts[day] == verdict
      or (verdict == :uncertain and any gap in chosen { gap.span.has(day) })
  }
}

// A certain day counts the same way in both calendars, so it does in the documents' alone.
proof fn only_doubts_change(before: Reconciliation, after: Reconciliation, chosen: [Gap]) {
  require after.rule == before.rule and follows_in(chosen, before, after)
  claim differ_only_in_doubts(before, after, chosen)
}

proof fn certain_days_stand(before: Reconciliation, after: Reconciliation, chosen: [Gap]) {
  require differ_only_in_doubts(before, after, chosen)
  claim every day, verdict in before.verdicts {
    verdict == :uncertain or after.verdicts[day] == verdict
  }
}

spec fn keeps_results(before: Reconciliation, after: Reconciliation, chosen: [Gap]) -> Bool {
  after.windows.size == before.windows.size and every at, window in before.windows {
    after.windows[at].span == window.span
      and (after.windows[at].outcome == window.outcome
        or any gap in chosen { could_sway(before, gap, window) })
  }
}

proof fn windows_stand(before: Reconciliation, after: Reconciliation, chosen: [Gap]) {
  require after.rule == before.rule and differ_only_in_doubts(before, after, chosen)
  require after.windows.map(it => it.span) == before.windows.map(it => it.span)
  claim keeps_results(before, after, chosen)

  prove every at, window in before.windows {
    after.windows[at].outcome == window.outcome
      or any gap in chosen { could_sway(before, gap, window) }
  } by {
    (start, end) = (window.span.start, window.span.end)
    counting.no_doubt_overturns_a_result(
      before.verdicts[start..end],
      after.verdicts[start..end],
      before.rule.threshold,
    )
    prove if window.outcome == :undecided
        and every gap in chosen { not could_sway(before, gap, window) } {
      before.verdicts[start..end] == after.verdicts[start..end]
    }
  }
}

proof fn window_stands(
  before: Reconciliation,
  after: Reconciliation,
  chosen: [Gap],
  window: Window,
) {
  require keeps_results(before, after, chosen) and before.windows.has(window)
  require every gap in chosen { not could_sway(before, gap, window) }
  claim after.window_from(window.span.start).span == window.span
  claim after.window_from(window.span.start).outcome == window.outcome
}

proof fn none_bears_on_the_year(found: Reconciliation, all: [Gap], year: Year, chosen: [Gap]) {
  require found.period.touches(year) and bearing.gains(found, all, year) returns _
  require every gap in chosen {
    all.has(gap) and not bearing.gains(found, all, year).has(gap.span)
  }

  claim every gap in chosen { not bears_on(found, found.period.part_in(year), gap.span) }
}

// A window that can change has no date of the year but those that a met one already covers.
proof fn year_stands(before: Reconciliation, after: Reconciliation, chosen: [Gap], year: Span) {
  require keeps_results(before, after, chosen)
  require every gap in chosen { not bears_on(before, year, gap.span) }
  claim every day in days_in(year) {
    is_firmly_covered(after, day) == is_firmly_covered(before, day)
      and is_possibly_covered(after, day) == is_possibly_covered(before, day)
  }
}
