// Compares the diary's calendar with the documents', and slides the window across both.
import ./calendar { Day }
import ./counting { Outcome, Rule, Tally, Verdict }
import ./countries { Country }
import ./dossier { Dossier }
import ./period { Period, Span }
import ./records { Side }
import ./route { Leg }

// What one side says.
pub data Account { legs: List<Leg>, days: List<Day> }

fn account(file: Dossier, side: Side) -> Account {
  legs = route.legs(file.period, file.crossings(side))
  Account { days: calendar.lay_out(file.period, legs), legs }
}

pub data Window { span: Span, tally: Tally, outcome: Outcome }

pub type Reconciliation {
  pub readonly period: Period,
  pub readonly rule: Rule,
  pub readonly diary: Account,
  pub readonly documents: Account,
  pub readonly verdicts: List<Verdict>,
  pub readonly windows: List<Window>,
}
  // Every date has one verdict, and every window counts each of its dates once.
  claim @diary.days.size == @verdicts.size and @documents.days.size == @verdicts.size
  claim every day, verdict in @verdicts {
    verdict == @rule.judge(@diary.days[day], @documents.days[day])
  }
  claim every window in @windows {
    window.span.end <= @verdicts.size and is_counted_right(window, @verdicts, @rule)
  }

pub fn reconcile(file: Dossier) -> Reconciliation {
  claim result.period == file.period and result.rule == file.rule
  claim result.diary.legs == route.legs(file.period, file.crossings(:diary))
  claim result.documents.legs == route.legs(file.period, file.crossings(:documents))
  claim result.diary.days == calendar.lay_out(file.period, result.diary.legs)
  claim result.documents.days == calendar.lay_out(file.period, result.documents.legs)
  claim result.windows.map(it => it.span) == file.period.windows()

  (diary, documents) = (account(file, :diary), account(file, :documents))
  verdicts =
    List.filled_by(file.period.size(), day => file.rule.judge(diary.days[day], documents.days[day]))
  windows = file.period.windows().map(span => count_window(span, verdicts, file.rule))
  Reconciliation { period: file.period, rule: file.rule, diary, documents, verdicts, windows }
}

spec fn is_counted_right(window: Window, verdicts: [Verdict], rule: Rule) -> Bool {
  days = verdicts[window.span.start..window.span.end]
  firm = days.count(it => it == :qualifying)
  window.tally.qualifying == firm
    and window.tally.uncertain == days.count(it => it == :uncertain)
    and window.tally.possible() + window.tally.nonqualifying == window.span.size()
    and (window.outcome == :met) == (firm >= rule.threshold)
    and (window.outcome == :not_met) == (window.tally.possible() < rule.threshold)
}

fn count_window(span: Span, verdicts: [Verdict], rule: Rule) -> Window {
  require span.end <= verdicts.size
  claim result.span == span and is_counted_right(result, verdicts, rule)

  tally = counting.tally(verdicts[span.start..span.end])
  Window { span, tally, outcome: tally.outcome(rule.threshold) }
}

pub fn Reconciliation.account(self, side: Side) -> read Account {
  if side == :diary { @diary } else { @documents }
}

// The window that starts on this day, or the nearest one that there is.
pub fn Reconciliation.window_from(self, day: Int) -> Window {
  @windows[day.clamp(0, @windows.size - 1)]
}

// The window that comes closest to the threshold. Of several that tie, it's the earliest.
pub fn Reconciliation.best_window(self) -> Window {
  require not @windows.is_empty()
  claim @windows.has(result) and every other in @windows { merit(other) <= merit(result) }

  // A client who meets the threshold in some window is never shown a worse one as her best.
  claim if @windows.any(it => it.outcome == :met) { result.outcome == :met }
  claim if result.outcome == :not_met { @windows.all(it => it.outcome == :not_met) }

  var best = copy @windows[0]
  for window in @windows {
    if merit(window) > merit(best) { best = window }
  }

  best
}

fn merit(window: Window) -> (Int, Int, Int) {
  (Int(window.outcome), window.tally.qualifying, window.tally.possible())
}

pub data CountryDays { country: Country, tally: Tally }

// Counts each country that either side has her in, by the same rule, with the most days first.
pub fn Reconciliation.days_by_country(self, span: Span) -> List<CountryDays> {
  var visited = Set<Country>()
  for leg in @diary.legs + @documents.legs {
    if @period.day_of(leg.from.date) < span.end and @period.day_of(leg.to.date) >= span.start {
      if leg.place() is :stay(country) { visited.add(country) }
      for crossing in [leg.from, leg.to] {
        if span.has(@period.day_of(crossing.date)) { visited.add(crossing.country) }
      }
    }
  }

  var counted = List<CountryDays>()
  for country in visited {
    counted.push(CountryDays { country, tally: @days_in(country, span) })
  }

  counted.sorted_by(it => (-it.tally.qualifying, -it.tally.possible(), Int(it.country)))
}

fn Reconciliation.days_in(self, country: Country, span: Span) -> Tally {
  rule = Rule { ..@rule, region: :country(country) }
  counting.tally(
    List.filled_by(
      span.size(),
      at => rule.judge(@diary.days[span.start + at], @documents.days[span.start + at]),
    )
  )
}
