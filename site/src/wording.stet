// How the page words dates, places and rules.
import locale
import messages
import time { Date }
import ./rules/calendar { Day }
import ./rules/counting { Presence, Rule, Tally }
import ./rules/countries { Country }
import ./rules/period { Period, Span }
import ./rules/reconciliation { Reconciliation, Window }
import ./rules/records { Crossing }
import ./rules/stays { End, Row }
import ./rules/trips { Trip }

pub fn days(count: Int) -> Text { count.with_noun("day", "days") }

pub fn dates(first: Date, last: Date) -> Text {
  if first == last { return locale.date(first) }
  style: messages.DateStyle = if first.year == last.year { :month_and_day } else { :medium }
  "{locale.date(first, style)} – {locale.date(last)}"
}

pub fn span(covered: Period, days_in: Span) -> Text {
  (first, last) = covered.first_and_last(days_in)
  dates(first, last)
}

// A country's name as it goes in a sentence.
pub fn country(place: Country) -> Text {
  takes_article = place.label.starts_with("United")
    or place.label.ends_with("Islands")
    or place.label.ends_with("Republic")
    or place is :bahamas | :gambia | :maldives | :netherlands | :philippines
  if takes_article { "the {place.label}" } else { place.label }
}

// Where one side puts the client on one date, as in "Portugal → Spain".
pub fn whereabouts(on_date: Day) -> Text {
  if not on_date.is_known() { return "Unknown" }
  stops = on_date.places.flat_map(place => match place {
    :stay(at) => [at.label]
    :journey(_, _, nights) if nights > 0 => ["in transit"]
    :night_in_doubt(_) => ["in transit"]
    else => List<Str>()
  })

  stops.join(" → ")
}

pub fn day(found: Reconciliation, at: Int) -> Text {
  "{locale.date(found.period.date_of(at))}: {found.verdicts[at].name}. "
    + "Diary: {whereabouts(found.diary.shown().days[at])}. Documents: {whereabouts(found.documents.shown().days[at])}."
}

pub fn crossing(end: Crossing) -> Text {
  verb = if end.direction == :arrival { "Arrived in" } else { "Left" }
  "{verb} {country(end.country)} on {locale.date(end.date)}"
}

pub fn counts(window: Window) -> Text {
  "{window.tally.qualifying} firm, {window.tally.possible()} possible, {window.outcome.label.lower_ascii()}"
}

pub fn route(trip: Trip) -> Text {
  "{trip.departure?.country.label else "?"} → {trip.arrival?.country.label else "?"}"
}

pub fn trip_dates(trip: Trip) -> Text {
  ends = trip.ends()
  dates(ends[0].date, ends[ends.size - 1].date)
}

pub table unit(presence: Presence) -> Str {
  :whole_day   => "full days"
  :at_midnight => "midnights"
  :any_part    => "days or part days"
}

pub fn question(rule: Rule) -> Text {
  place = if rule.region is :country(only) { country(only) } else { "foreign countries" }
  "{rule.threshold} {unit(rule.presence)} in {place} in twelve months"
}

pub fn terms(covered: Period, rule: Rule) -> Text {
  extent = "The records cover {dates(covered.first, covered.last)}."
  if rule.region != :abroad { return extent }
  "{extent} Overnight journeys abroad {if rule.allows_overnight { "count" } else { "don't count" }}."
}

// Says how far a window is from the threshold.
pub fn standing(tally: Tally, threshold: counting.Threshold) -> Text {
  match tally.outcome(threshold) {
    :met if tally.qualifying == threshold =>
      "The firm days reach {threshold} exactly, with none to spare."
    :met => "The firm days reach {threshold}, with {tally.qualifying - threshold} to spare."
    :undecided => "The firm count is {days(threshold - tally.qualifying)} short of {threshold}, with {days(tally.uncertain)} still uncertain."
    :not_met if tally.uncertain == 0 =>
      "The count is {days(threshold - tally.qualifying)} short of {threshold}."
    :not_met => "Even if every uncertain day qualified, the count would be {days(threshold - tally.possible())} short of {threshold}."
  }
}

pub fn all_windows(windows: [Window]) -> Text {
  met = windows.count(it => it.outcome == :met)
  undecided = windows.count(it => it.outcome == :undecided)
  "Of the {windows.size.with_commas()} windows that fit: {met.with_commas()} met, "
    + "{undecided.with_commas()} undecided, {(windows.size - met - undecided).with_commas()} not met."
}

pub const unsettled = "Unsettled"

// A row's country, arrival, departure and full days.
pub fn stay_cells(covered: Period, row: Row, write: fn(Date) -> Text) -> [Text; 4] {
  match row {
    :stay(it) => [
      it.country.label,
      stay_end(it.arrived, write),
      stay_end(it.left, write),
      "{it.full_days}",
    ]
    :gap(it) => {
      (first, last) = covered.first_and_last(it)
      [unsettled, write(first), write(last), ""]
    }
  }
}

fn stay_end(end: End, write: fn(Date) -> Text) -> Text {
  match end {
    :with_period => ""
    :on(date) => write(date)
    :unsettled => unsettled
  }
}
