// The stretch of time that the records cover, and the twelve-month windows that fit in it.
import time { Date, Year }
import ./countries { Country }
import ./records { Crossing }

// Ten years, which keeps the page quick.
pub const max_days = 3653

// A run of days, each of which is numbered by its place in the period. `end` isn't one of them.
pub data Span { start: Size, end: Size } where start <= end

pub fn Span.size(self) -> Int { @end - @start }

pub fn Span.has(self, day: Int) -> Bool { @start <= day < @end }

// The days that are in both spans, which may be none at all.
pub fn Span.overlap(self, other: Span) -> Span {
  claim every day: Int { result.has(day) == (@has(day) and other.has(day)) }

  end = min(@end, other.end)
  Span { start: min(max(@start, other.start), end), end }
}

// The adviser says where the client began and ended, so that every stay has two ends to check.
pub data Period { first: Date, last: Date, starts_in: Country, ends_in: Country }
  where days_in_twelve_months(first) <= time.days_between(first, last) + 1 <= max_days,
    "must be from twelve months to ten years long"

pub type Refusal = too_short | too_long

pub fn Period.new(first: Date, last: Date, starts_in: Country, ends_in: Country) -> Period {
  size = time.days_between(first, last) + 1
  if size < days_in_twelve_months(first) { fail Refusal.too_short }
  if size > max_days { fail Refusal.too_long }
  Period { first, last, starts_in, ends_in }
}

// Whether `date` comes before the same month and day as `from` in the next year.
pub spec fn is_within_a_year(from: Date, date: Date) -> Bool {
  (date.year, date.month, date.day) < (from.year + 1, from.month, from.day)
}

// Twelve months end on the day before the same date next year, so they have 366 days just when
// they take in a February 29.
pub fn days_in_twelve_months(from: Date) -> Int {
  claim 365 <= result <= 366
  claim every date: Date {
    (time.days_between(from, date) < result) == is_within_a_year(from, date)
  }

  year_of_february = if from.month <= 2 { from.year } else { from.year + 1 }
  if time.days_in_month(year_of_february, 2) == 29 { 366 } else { 365 }
}

// The period's two ends stand as the first and last crossings of every route.
pub fn Period.opening(self) -> Crossing { records.arrival(@first, @starts_in) }

pub fn Period.closing(self) -> Crossing { records.departure(@last, @ends_in) }

pub fn Period.size(self) -> Size { time.days_between(@first, @last) + 1 }

// A date's place in the period, which is out of range for a date that isn't in it.
pub fn Period.day_of(self, date: Date) -> Int { time.days_between(@first, date) }

pub fn Period.has(self, date: Date) -> Bool { 0 <= @day_of(date) < @size() }

pub fn Period.date_of(self, day: Int) -> Date {
  claim @day_of(result) == day

  @first.plus_days(day) else panic("the day is far outside the period")
}

pub fn Period.first_and_last(self, span: Span) -> (Date, Date) {
  claim @day_of(result.0) == span.start and @day_of(result.1) == span.end - 1

  (@date_of(span.start), @date_of(span.end - 1))
}

pub spec fn Period.is_twelve_months(self, span: Span) -> Bool {
  365 <= span.size() <= 366 and every date: Date {
    @day_of(date) != span.start or span.size() == days_in_twelve_months(date)
  }
}

// Every twelve-month window that fits, in order. A window's place in the list is its first day.
pub fn Period.windows(self) -> List<Span> {
  claim every start, window in result {
    window.start == start and 365 <= window.size() <= 366 and window.end <= @size()
  }

  claim every window in result { @is_twelve_months(window) }

  // A window has every date from its first to the day before the same date next year.
  claim every window in result {
    every date: Date {
      (@day_of(date) < window.end) == is_within_a_year(@date_of(window.start), date)
    }
  }

  // A date begins a window just when its twelve months are over by the period's last day.
  claim not result.is_empty()
  claim every start in 0..@size() {
    (start < result.size) == (start + days_in_twelve_months(@date_of(start)) <= @size())
  }

  var windows = List<Span>()
  for start in 0..@size() {
    end = start + days_in_twelve_months(@date_of(start))
    if end > @size() { break }
    windows.push(Span { start, end })
  }

  windows
}

pub fn new_years_day(year: Year) -> Date { Date { year, month: 1, day: 1 } }

pub fn new_years_eve(year: Year) -> Date { Date { year, month: 12, day: 31 } }

pub fn Period.touches(self, year: Int) -> Bool { @first.year <= year <= @last.year }

// The period's days that are in a calendar year.
pub fn Period.part_in(self, year: Year) -> Span {
  require @touches(year)
  claim every date: Date {
    result.has(@day_of(date)) == (@has(date) and date.year == year)
  }

  claim 0 < result.size() <= days_in_twelve_months(@date_of(result.start)) and result.end <= @size()

  Span {
    start: max(@day_of(new_years_day(year)), 0),
    end: min(@day_of(new_years_eve(year)) + 1, @size()),
  }
}
