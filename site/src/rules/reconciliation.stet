// Compares the diary's calendar with the documents', and slides the window across both.
import ./accounts { Account }
import ./calendar
import ./counting { Outcome, Rule, Tally, Verdict }
import ./countries { Country }
import ./dossier { Dossier }
import ./period { Period, Span }
import ./records { Side }
import ./route
import ./set_aside

pub data Window { span: Span, tally: Tally, outcome: Outcome }

pub fn Window.days_of(self, year: Span) -> Int { @span.overlap(year).size() }

pub type Reconciliation {
  pub readonly period: Period,
  pub readonly rule: Rule,
  pub readonly diary: Account,
  pub readonly documents: Account,
  pub readonly verdicts: List<Verdict>,
  pub readonly windows: List<Window>,
}
  claim @diary.is_laid_out(@period) and @documents.is_laid_out(@period) and not @windows.is_empty()
  // Every date has one verdict, and every window counts each of its dates once.
  claim @diary.counted.days.size == @verdicts.size
    and @documents.counted.days.size == @verdicts.size
  claim every day, verdict in @verdicts {
    verdict == @rule.judge(@diary.counted.days[day], @documents.counted.days[day])
  }
  claim every window in @windows {
    window.span.end <= @verdicts.size and is_counted_right(window, @verdicts, @rule)
  }
  // The windows start a day apart, and each is twelve months long.
  claim every start, window in @windows {
    window.span.start == start and @period.is_twelve_months(window.span)
  }

pub fn reconcile(file: Dossier) -> Reconciliation {
  claim result.period == file.period and result.rule == file.rule
  claim result.diary.counted.legs == route.legs(file.period, file.crossings(:diary))
  claim result.documents.counted.legs == route.legs(file.period, file.crossings(:documents))
  claim result.diary.counted.days
    == calendar.lay_out(file.period, result.diary.counted.legs, result.diary.ties.legs)
  claim result.documents.counted.days
    == calendar.lay_out(file.period, result.documents.counted.legs, result.documents.ties.legs)
  claim result.diary.set_aside == set_aside.of(file, :diary)
  claim result.documents.set_aside == set_aside.of(file, :documents)
  claim result.windows.map(it => it.span) == file.period.windows()

  (diary, documents) = accounts.of_both_sides(file)
  verdicts = List.filled_by(
    file.period.size(),
    day => file.rule.judge(diary.counted.days[day], documents.counted.days[day]),
  )
  windows = file.period.windows().map(span => count_window(span, verdicts, file.rule))
  Reconciliation { period: file.period, rule: file.rule, diary, documents, verdicts, windows }
}

spec fn is_counted_right(window: Window, verdicts: [Verdict], rule: Rule) -> Bool {
  days = verdicts[window.span.start..window.span.end]
  firm = days.count(it => it == :qualifying)
  window.tally.qualifying == firm
    and window.tally.uncertain == days.count(it => it == :uncertain)
    and window.tally.possible() + window.tally.nonqualifying == window.span.size()
    and (window.outcome == :met) == (firm >= rule.threshold)
    and (window.outcome == :not_met) == (window.tally.possible() < rule.threshold)
}

fn count_window(span: Span, verdicts: [Verdict], rule: Rule) -> Window {
  require span.end <= verdicts.size
  claim result.span == span and is_counted_right(result, verdicts, rule)

  tally = counting.tally(verdicts[span.start..span.end])
  Window { span, tally, outcome: tally.outcome(rule.threshold) }
}

pub fn Reconciliation.account(self, side: Side) -> read Account {
  if side == :diary { @diary } else { @documents }
}

// How many of a gap's days are uncertain, and in the window.
pub fn Reconciliation.uncertain_in(self, gap: Span, window: Window) -> Size {
  require window.span.end <= @verdicts.size
  spec days = gap.overlap(window.span)
  claim result == @verdicts[days.start..days.end].count(it => it == :uncertain)
  claim (result > 0) == any day, verdict in @verdicts {
    verdict == :uncertain and gap.has(day) and window.span.has(day)
  }

  shared = gap.overlap(window.span)
  @verdicts[shared.start..shared.end].count(it => it == :uncertain)
}

// The window that starts on this day, or the nearest one that there is.
pub fn Reconciliation.window_from(self, day: Int) -> Window {
  claim @windows.has(result)
  claim if 0 <= day < @windows.size { result == @windows[day] }

  @windows[day.clamp(0, @windows.size - 1)]
}

// The window that comes closest to the threshold. Of several that tie, it's the earliest.
pub fn Reconciliation.best_window(self) -> Window {
  claim @windows.has(result) and every other in @windows { merit(other) <= merit(result) }

  // A client who meets the threshold in some window is never shown a worse one as her best.
  claim if @windows.any(it => it.outcome == :met) { result.outcome == :met }
  claim if result.outcome == :not_met { @windows.all(it => it.outcome == :not_met) }

  best_of(@windows)
}

pub fn best_of(windows: [Window]) -> Window {
  require not windows.is_empty()
  claim windows.has(result) and every other in windows { merit(other) <= merit(result) }

  var best = copy windows[0]
  for window in windows {
    if merit(window) > merit(best) { best = window }
  }

  best
}

fn merit(window: Window) -> (Int, Int, Int) {
  (Int(window.outcome), window.tally.qualifying, window.tally.possible())
}

pub data CountryDays { country: Country, tally: Tally }

// Counts each country that either side has her in, by the same rule, with the most days first.
pub fn Reconciliation.days_by_country(self, span: Span) -> List<CountryDays> {
  require span.end <= @verdicts.size
  claim every row in result { @is_tally_of(row.country, span, row.tally) }

  // No country that she was in is left out.
  claim every day in span.start..span.end {
    every country: Country {
      if @is_ever_in(country, day) { result.any(it => it.country == country) }
    }
  }

  var counted = List<CountryDays>()
  for country in @countries_in(span) {
    counted.push(CountryDays { country, tally: @days_in(country, span) })
  }

  counted.sorted_by(it => (-it.tally.qualifying, -it.tally.possible(), Int(it.country)))
}

// Whether either side has her in the country for part of the day.
spec fn Reconciliation.is_ever_in(self, country: Country, day: Int) -> Bool {
  require 0 <= day < @verdicts.size

  @diary.counted.days[day].places.has(:stay(country))
    or @documents.counted.days[day].places.has(:stay(country))
}

fn Reconciliation.countries_in(self, span: Span) -> Set<Country> {
  proved require span.end <= @verdicts.size
  claim every day in span.start..span.end {
    every country: Country {
      if @is_ever_in(country, day) { result.has(country) }
    }
  }

  var visited = Set<Country>()
  @diary.add_countries(edit visited, @period, span)
  @documents.add_countries(edit visited, @period, span)
  visited
}

spec fn Reconciliation.is_tally_of(self, country: Country, span: Span, tally: Tally) -> Bool {
  require span.end <= @verdicts.size

  rule = Rule { ..@rule, region: :country(country) }
  verdicts = range_list(span.start, span.end)
    .map(day => rule.judge(@diary.counted.days[day], @documents.counted.days[day]))
  tally.qualifying == verdicts.count(it => it == :qualifying)
    and tally.uncertain == verdicts.count(it => it == :uncertain)
    and tally.possible() + tally.nonqualifying == span.size()
}

fn Reconciliation.days_in(self, country: Country, span: Span) -> Tally {
  require span.end <= @verdicts.size
  claim @is_tally_of(country, span, result)

  rule = Rule { ..@rule, region: :country(country) }
  counting.tally(
    List.filled_by(
      span.size(),
      at => rule.judge(
        @diary.counted.days[span.start + at],
        @documents.counted.days[span.start + at],
      ),
    )
  )
}
