// Finds the days of a tax year that are in a qualifying twelve months, and the windows to cite.
import time { Date, Year }
import ./period { Span }
import ./reconciliation { Reconciliation, Window }

// `span` has the year's dates that are in the period, and the counts are of those that are covered.
pub data Coverage {
  year: Year,
  span: Span,
  firm: Size,
  possible: Size,
  cited: List<Window>,
  best: Window,
}

// The firmly covered days that a tax year would gain if one gap's uncertain days all qualified.
pub data Gain { year: Year, days: Size }

pub spec fn is_firmly_covered(found: Reconciliation, day: Int) -> Bool {
  any window in found.windows { window.outcome == :met and window.span.has(day) }
}

pub spec fn is_possibly_covered(found: Reconciliation, day: Int) -> Bool {
  any window in found.windows { window.outcome != :not_met and window.span.has(day) }
}

pub spec fn days_in(span: Span) -> [Int] { range_list(span.start, span.end) }

pub fn of(found: Reconciliation, year: Year) -> Coverage {
  require found.period.touches(year)
  spec dates = found.period.part_in(year)
  claim result.year == year and result.span == dates

  // Each date of the year is counted once, however many windows have it.
  claim result.firm == days_in(dates).count(day => is_firmly_covered(found, day))
  claim result.possible == days_in(dates).count(day => is_possibly_covered(found, day))

  // The cited windows are met, and have exactly the dates that are firmly covered.
  claim result.cited.size <= 2
  claim every window in result.cited { found.windows.has(window) and window.outcome == :met }
  claim every day in dates.start..dates.end {
    result.cited.any(it => it.span.has(day)) == is_firmly_covered(found, day)
  }

  // No met window has more of the year than the best one, which is met if any that touches it is.
  claim found.windows.has(result.best) and result.best.days_of(dates) > 0
  claim every window in found.windows {
    if window.outcome == :met and window.days_of(dates) > 0 {
      result.cited.has(result.best) and window.days_of(dates) <= result.best.days_of(dates)
    }
  }

  span = found.period.part_in(year)
  proof windows_slide(found, span)
  cited = widest(found.windows.filter(it => it.outcome == :met), span)
  Coverage {
    year,
    span,
    firm: days_covered(cited, span),
    possible: days_covered(widest(found.windows.filter(it => it.outcome != :not_met), span), span),
    cited,
    best: cited.min_by(it => -it.days_of(span))
      else reconciliation.best_of(found.windows.filter(it => it.days_of(span) > 0)),
  }
}

// A window that starts later ends no sooner, and none that starts in the year ends before it does.
pub spec fn slide_across(windows: [Window], year: Span) -> Bool {
  year.size() > 0 and every one in windows {
    (one.span.start < year.start or one.span.end >= year.end) and every other in windows {
      one.span.start > other.span.start or one.span.end <= other.span.end
    }
  }
}

pub proof fn windows_slide(found: Reconciliation, year: Span) {
  require 0 < year.size() and year.end <= found.period.size()
  require any date: Date {
    found.period.day_of(date) == year.start and year.size() <= period.days_in_twelve_months(date)
  }

  claim slide_across(found.windows, year)
}

// Of the windows that touch the year, the last that starts by its first day, and the first that
// starts from then on. No other adds a date to those two.
pub fn widest(windows: [Window], year: Span) -> List<Window> {
  proved require slide_across(windows, year)
  claim result.size <= 2 and every it in result { windows.has(it) and it.days_of(year) > 0 }
  claim every day in year.start..year.end {
    result.any(it => it.span.has(day)) == windows.any(it => it.span.has(day))
  }

  claim every window in windows {
    window.days_of(year) == 0 or result.any(it => window.days_of(year) <= it.days_of(year))
  }

  early = windows.filter(it => it.span.has(year.start)).max_by(it => it.span.start)
  late = windows.filter(it => year.has(it.span.start)).min_by(it => it.span.start)
  var found = List<Window>()
  if early is some(it) { found.push(it) }
  if late is some(it) and late != early { found.push(it) }
  found
}

pub fn days_covered(windows: [Window], year: Span) -> Size {
  claim result == days_in(year).count(day => windows.any(it => it.span.has(day)))

  var covered = 0
  for day in year.start..year.end { covered += Int(windows.any(it => it.span.has(day))) }
  covered
}
