// Works out the shapes of the timeline, so that its views only have to place them.
import ./rules/calendar { Day }
import ./rules/countries { Country }
import ./rules/period { Period, Span }
import ./rules/reconciliation { Reconciliation, Window }

pub fn percent(part: Int, whole: Int) -> F64 { F64(part) * 100.0 / F64(max(whole, 1)) }

pub data Run<T> { span: Span, value: T }

// Joins neighbors that are equal.
pub fn runs<T: Equal + Copy + Owned>(values: [T]) -> List<Run<T>> {
  var found = List<Run<T>>()
  for day, value in values {
    if found.last() is some(last) and last.value == value {
      found[found.size - 1].span.end += 1
    } else {
      found.push(Run { span: Span { start: day, end: day + 1 }, value })
    }
  }

  found
}

// Cuts a span at the start of each month.
pub fn months(covered: Period, span: Span) -> List<Span> {
  numbers = List.filled_by(span.size(), at => covered.date_of(span.start + at).month)
  runs(numbers).map(it => Span { start: span.start + it.span.start, end: span.start + it.span.end })
}

// A day is drawn in the country where it ends, or that she's bound for.
pub fn country_at_end(day: Day) -> Country? {
  if not day.is_known() { return none }
  match try day.places.last() {
    :stay(country) | :journey(_, country, _) | :night_in_doubt(country) => country
    :unknown => none
  }
}

const hue_count = 7

// Hue 0 is kept for the United States. The others go round in order of first appearance in the
// counted routes, so that the order of stopovers changes no color.
pub fn hues(found: Reconciliation) -> Map<Country, Int> {
  var chosen = Map<Country, Int>()
  chosen[:united_states] = 0
  for leg in found.diary.counted.legs + found.documents.counted.legs {
    if not chosen.has(leg.to.country) { chosen[leg.to.country] = (chosen.size - 1) % hue_count + 1 }
  }

  if not chosen.has(found.period.starts_in) { chosen[found.period.starts_in] = hue_count }
  chosen
}

// The first days of months among the period's first `size` days, thinned so that their labels fit.
pub fn month_ticks(covered: Period, size: Int) -> List<Int> {
  step = [1, 2, 3, 6].first_where(months => size <= months * 300) else 12
  var ticks = List<Int>()
  for day in 0..size {
    date = covered.date_of(day)
    if date.day == 1 and (date.month - 1) % step == 0 { ticks.push(day) }
  }

  ticks
}

// The range of counts that the chart shows, which always takes in the threshold.
pub data Scale { low: Int, high: Int }

pub fn scale_for(windows: [Window], threshold: Int) -> Scale {
  low = min(threshold, windows.map(it => it.tally.qualifying).min() else threshold)
  high = max(threshold, windows.map(it => it.tally.possible()).max() else threshold)
  margin = max((high - low) / 8, 2)
  Scale { low: low - margin, high: high + margin }
}

// How far below the chart's top a count is, as a percentage.
pub fn Scale.depth(self, count: Int) -> F64 { percent(@high - count, @high - @low) }

// The points of a line through each window's count, where x is the window's start and y is in days
// below the chart's top.
pub fn Scale.line(self, counts: [Int]) -> List<Text> {
  List.filled_by(counts.size, start => "{start},{@high - counts[start]}")
}

test "runs join only neighbors" {
  expect runs([7, 7, 2, 7]).map(it => (it.span.start, it.span.end, it.value))
    == [(0, 2, 7), (2, 3, 2), (3, 4, 7)]
}
