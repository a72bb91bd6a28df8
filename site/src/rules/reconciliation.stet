// Compares the diary's calendar with the documents', and slides the window across both.
import time { Date }
import ./calendar { Day }
import ./counting { Outcome, Rule, Tally, Verdict }
import ./countries { Country }
import ./dossier { Dossier }
import ./listing { Told }
import ./ordering { Ties }
import ./period { Period, Span }
import ./records { Side }
import ./route { Leg }
import ./set_aside { SetAside }

// What one side says. The counts and the gaps' dates come from `legs` and `days`.
pub data Account {
  legs: List<Leg>,
  ties: Ties,
  days: List<Day>,
  // The legs as they're shown (listing.stet), and their days if that's another order.
  listed: List<Leg>,
  reordered_days: List<Day>?,
  // The dates of its own records that are in force.
  recorded_on: Set<Date>,
  set_aside: List<SetAside>,
}

pub fn Account.listed_days(self) -> [Day] {
  if @reordered_days is some(days) { days } else { @days }
}

spec fn Account.is_laid_out(self, period: Period) -> Bool {
  route.is_joined(period, @legs)
    and listing.is_listing_of(@listed, @legs)
    and @days.size == period.size()
    and @listed_days().size == period.size()
    and every at, day in @days { day.places == calendar.places_on(period, @legs, at) }
}

fn account(file: Dossier, side: Side, own: Told, other: Told) -> Account {
  legs = route.legs(file.period, file.crossings(side))
  ties = ordering.ties(file.period, legs[1..].map(it => it.from))
  in_force = file.in_force().filter(it => it.record.source.side == side)
  listed = listing.in_told_order(legs, own, other)
  Account {
    days: calendar.lay_out(file.period, legs, ties.legs),
    reordered_days: if listed == legs {
      none
    } else {
      calendar.lay_out(file.period, listed, ties.legs)
    },
    listed,
    legs,
    ties,
    recorded_on: Set.of(in_force.map(it => it.record.crossing.date)),
    set_aside: set_aside.of(file, side),
  }
}

fn told_by(file: Dossier, side: Side) -> Told { Told(file.crossings(side), file.journeys(side)) }

pub data Window { span: Span, tally: Tally, outcome: Outcome }

pub fn Window.days_of(self, year: Span) -> Int { @span.overlap(year).size() }

pub type Reconciliation {
  pub readonly period: Period,
  pub readonly rule: Rule,
  pub readonly diary: Account,
  pub readonly documents: Account,
  pub readonly verdicts: List<Verdict>,
  pub readonly windows: List<Window>,
}
  claim @diary.is_laid_out(@period) and @documents.is_laid_out(@period) and not @windows.is_empty()
  // Every date has one verdict, and every window counts each of its dates once.
  claim @diary.days.size == @verdicts.size and @documents.days.size == @verdicts.size
  claim every day, verdict in @verdicts {
    verdict == @rule.judge(@diary.days[day], @documents.days[day])
  }
  claim every window in @windows {
    window.span.end <= @verdicts.size and is_counted_right(window, @verdicts, @rule)
  }
  // The windows start a day apart, and each is twelve months long.
  claim every start, window in @windows {
    window.span.start == start and @period.is_twelve_months(window.span)
  }

pub fn reconcile(file: Dossier) -> Reconciliation {
  claim result.period == file.period and result.rule == file.rule
  claim result.diary.legs == route.legs(file.period, file.crossings(:diary))
  claim result.documents.legs == route.legs(file.period, file.crossings(:documents))
  claim result.diary.days
    == calendar.lay_out(file.period, result.diary.legs, result.diary.ties.legs)
  claim result.documents.days
    == calendar.lay_out(file.period, result.documents.legs, result.documents.ties.legs)
  claim result.diary.set_aside == set_aside.of(file, :diary)
  claim result.documents.set_aside == set_aside.of(file, :documents)
  claim result.windows.map(it => it.span) == file.period.windows()

  (in_diary, in_documents) = (told_by(file, :diary), told_by(file, :documents))
  diary = account(file, :diary, in_diary, in_documents)
  documents = account(file, :documents, in_documents, in_diary)
  verdicts =
    List.filled_by(file.period.size(), day => file.rule.judge(diary.days[day], documents.days[day]))
  windows = file.period.windows().map(span => count_window(span, verdicts, file.rule))
  Reconciliation { period: file.period, rule: file.rule, diary, documents, verdicts, windows }
}

spec fn is_counted_right(window: Window, verdicts: [Verdict], rule: Rule) -> Bool {
  days = verdicts[window.span.start..window.span.end]
  firm = days.count(it => it == :qualifying)
  window.tally.qualifying == firm
    and window.tally.uncertain == days.count(it => it == :uncertain)
    and window.tally.possible() + window.tally.nonqualifying == window.span.size()
    and (window.outcome == :met) == (firm >= rule.threshold)
    and (window.outcome == :not_met) == (window.tally.possible() < rule.threshold)
}

fn count_window(span: Span, verdicts: [Verdict], rule: Rule) -> Window {
  require span.end <= verdicts.size
  claim result.span == span and is_counted_right(result, verdicts, rule)

  tally = counting.tally(verdicts[span.start..span.end])
  Window { span, tally, outcome: tally.outcome(rule.threshold) }
}

pub fn Reconciliation.account(self, side: Side) -> read Account {
  if side == :diary { @diary } else { @documents }
}

// How many of a gap's days are uncertain, and in the window.
pub fn Reconciliation.uncertain_in(self, gap: Span, window: Window) -> Size {
  require window.span.end <= @verdicts.size
  spec days = gap.overlap(window.span)
  claim result == @verdicts[days.start..days.end].count(it => it == :uncertain)
  claim (result > 0) == any day, verdict in @verdicts {
    verdict == :uncertain and gap.has(day) and window.span.has(day)
  }

  shared = gap.overlap(window.span)
  @verdicts[shared.start..shared.end].count(it => it == :uncertain)
}

// The window that starts on this day, or the nearest one that there is.
pub fn Reconciliation.window_from(self, day: Int) -> Window {
  claim @windows.has(result)
  claim if 0 <= day < @windows.size { result == @windows[day] }

  @windows[day.clamp(0, @windows.size - 1)]
}

// The window that comes closest to the threshold. Of several that tie, it's the earliest.
pub fn Reconciliation.best_window(self) -> Window {
  claim @windows.has(result) and every other in @windows { merit(other) <= merit(result) }

  // A client who meets the threshold in some window is never shown a worse one as her best.
  claim if @windows.any(it => it.outcome == :met) { result.outcome == :met }
  claim if result.outcome == :not_met { @windows.all(it => it.outcome == :not_met) }

  best_of(@windows)
}

pub fn best_of(windows: [Window]) -> Window {
  require not windows.is_empty()
  claim windows.has(result) and every other in windows { merit(other) <= merit(result) }

  var best = copy windows[0]
  for window in windows {
    if merit(window) > merit(best) { best = window }
  }

  best
}

fn merit(window: Window) -> (Int, Int, Int) {
  (Int(window.outcome), window.tally.qualifying, window.tally.possible())
}

pub data CountryDays { country: Country, tally: Tally }

// Counts each country that either side has her in, by the same rule, with the most days first.
pub fn Reconciliation.days_by_country(self, span: Span) -> List<CountryDays> {
  require span.end <= @verdicts.size
  claim every row in result { @is_tally_of(row.country, span, row.tally) }

  // No country that she was in is left out.
  claim every day in span.start..span.end {
    every country: Country {
      if @is_ever_in(country, day) { result.any(it => it.country == country) }
    }
  }

  var counted = List<CountryDays>()
  for country in @countries_in(span) {
    counted.push(CountryDays { country, tally: @days_in(country, span) })
  }

  counted.sorted_by(it => (-it.tally.qualifying, -it.tally.possible(), Int(it.country)))
}

// Whether either side has her in the country for part of the day.
spec fn Reconciliation.is_ever_in(self, country: Country, day: Int) -> Bool {
  require 0 <= day < @verdicts.size

  @diary.days[day].places.has(:stay(country)) or @documents.days[day].places.has(:stay(country))
}

fn Reconciliation.countries_in(self, span: Span) -> Set<Country> {
  proved require span.end <= @verdicts.size
  claim every day in span.start..span.end {
    every country: Country {
      if @is_ever_in(country, day) { result.has(country) }
    }
  }

  var visited = Set<Country>()
  @diary.add_countries(edit visited, @period, span)
  @documents.add_countries(edit visited, @period, span)
  visited
}

fn Account.add_countries(self, edit visited: Set<Country>, period: Period, span: Span) {
  proved require @is_laid_out(period) and span.end <= @days.size
  claim every country in old visited { visited.has(country) }
  claim every day in span.start..span.end {
    every country: Country {
      if @days[day].places.has(:stay(country)) { visited.has(country) }
    }
  }

  for done, leg in @legs {
    invariant every country in old visited { visited.has(country) }
    invariant every seen in @legs[..done] {
      if period.day_of(seen.from.date) < span.end
          and period.day_of(seen.to.date) >= span.start
          and seen.place() is :stay(country) {
        visited.has(country)
      }
    }

    if period.day_of(leg.from.date) < span.end and period.day_of(leg.to.date) >= span.start {
      if leg.place() is :stay(country) { visited.add(country) }
      if span.has(period.day_of(leg.from.date)) { visited.add(leg.from.country) }
      if span.has(period.day_of(leg.to.date)) { visited.add(leg.to.country) }
    }
  }
}

spec fn Reconciliation.is_tally_of(self, country: Country, span: Span, tally: Tally) -> Bool {
  require span.end <= @verdicts.size

  rule = Rule { ..@rule, region: :country(country) }
  verdicts =
    range_list(span.start, span.end).map(day => rule.judge(@diary.days[day], @documents.days[day]))
  tally.qualifying == verdicts.count(it => it == :qualifying)
    and tally.uncertain == verdicts.count(it => it == :uncertain)
    and tally.possible() + tally.nonqualifying == span.size()
}

fn Reconciliation.days_in(self, country: Country, span: Span) -> Tally {
  require span.end <= @verdicts.size
  claim @is_tally_of(country, span, result)

  rule = Rule { ..@rule, region: :country(country) }
  counting.tally(
    List.filled_by(
      span.size(),
      at => rule.judge(@diary.days[span.start + at], @documents.days[span.start + at]),
    )
  )
}
