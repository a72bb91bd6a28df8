// Puts a gap into words: what's wrong, what would settle it, and how much it matters.
import locale
import ./rules/breaks { Break }
import ./rules/coverage { Gain }
import ./rules/gaps { Gap }
import ./rules/papers
import ./rules/period { Period }
import ./rules/records { Crossing }
import ./rules/route { Leg }
import ./rules/trips { Pair }
import ./rules/weighing { Stake, Weight }
import ./wording

pub fn headline(gap: Gap) -> Text {
  if gap.is_due_to_a_ruling() { return "A ruling has set aside records of this travel" }
  if gap.missing_trip() is some(leg) {
    return "Missing trip from {wording.country(leg.from.country)} to {wording.country(leg.to.country)}"
  }

  disputed = gap.disputed_pairs()
  if gap.is_only_unordered() { return "The order of the stopovers isn't known" }
  first = disputed.first() else return "Impossible sequence"
  if disputed.all(it => it.agreement() == :incomplete) {
    return "Only one end of a trip is on record"
  }

  if not gap.breaks.is_empty() { return "Impossible sequence" }

  place = wording.country(first.fullest().arrival?.country else first.ends()[0].country)
  match first.agreement() {
    _ if disputed.any(it => it.agreement() != first.agreement()) => "The accounts differ"
    :dates_differ => "Dates differ for the trip to {place}"
    :diary_only => "No documents for the trip to {place}"
    :documents_only => "The trip to {place} isn't in the diary"
    else => "The accounts differ"
  }
}

pub fn sequence(covered: Period, gap: Gap, broken: Break) -> Text {
  leg = broken.leg
  from = if leg.from == covered.opening() {
    "starts the period in {wording.country(leg.from.country)}"
  } else {
    event(leg.from)
  }

  to = if leg.to == covered.closing() {
    "ends the period in {wording.country(leg.to.country)}"
  } else {
    event(leg.to)
  }

  between = if gap.set_aside.has_any_during(broken) {
    "only what a ruling set aside"
  } else {
    "nothing"
  }

  "The client {from}, and next {to}, with {between} in between."
}

fn event(crossing: Crossing) -> Text {
  verb = if crossing.direction == :arrival { "arrives in" } else { "leaves" }
  "{verb} {wording.country(crossing.country)} on {locale.date(crossing.date)}"
}

// The other way to read a connection, which lacks this journey.
pub fn other_reading(middle: Leg) -> Text {
  "The travel on {locale.date(middle.from.date)} is read as a connection. If it lacks a journey "
    + "from {wording.country(middle.from.country)} to {wording.country(middle.to.country)} "
    + "that day, confirm that one instead."
}

// The papers that would settle a gap, once each.
pub fn wanted(gap: Gap) -> List<Text> {
  lines = papers.for_gap(gap).map(paper => match paper {
    :between(leg) => paper_between(leg)
    :trip(pair) => paper_for(pair)
    :itinerary(date) =>
      "Itinerary that shows where the overnight journey on {locale.date(date)} began and ended"
  })

  Set.of(lines).keys()
}

fn paper_for(pair: Pair) -> Text {
  trip = "{wording.route(pair.fullest())}, {wording.trip_dates(pair.fullest())}"
  match (pair.diary, pair.documents) {
    (some(_), none) => "Ticket or stamp for {trip}"
    (some(diary), some(documents)) if pair.agreement() == :dates_differ => "Boarding pass for {wording.route(diary)}, to choose between {wording.trip_dates(diary)} and {wording.trip_dates(documents)}"
    (some(_), some(documents)) if not documents.is_whole() => "Ticket for {trip}"
    else => "Boarding pass, or the client's word, for {trip}"
  }
}

fn paper_between(leg: Leg) -> Text {
  dates = wording.dates(leg.from.date, leg.to.date)
  is_one_date = leg.nights() == 0
  if not leg.lacks_a_trip() {
    return "Tickets or stamps for all travel {if is_one_date { "on" } else { "in" }} {dates}"
  }

  when = if is_one_date { "on" } else { "at some time in" }
  "Ticket or stamp for {leg.from.country.label} → {leg.to.country.label}, {when} {dates}"
}

pub table verdict_on(weight: Weight) -> Text {
  :decides                          => "Could decide it either way"
  :could_meet                       => "Could meet the threshold alone"
  :could_fail                       => "Could rule it out alone"
  :with_others                      => "Matters together with others"
  :no_effect                        => "Can't change this result"
  :for_year(Gain { year, days: 0 }) => "Matters for {year} together with others"
  :for_year(gain)                   => "Could add up to {wording.days(gain.days)} of {gain.year}"
}

pub fn at_stake(stake: Stake, window: period.Span) -> Text {
  if stake.days > 0 {
    return "{stake.days.with_noun("uncertain day", "uncertain days")} in this window"
  }

  if stake.gap.span.overlap(window).size() == 0 {
    "Outside this window"
  } else {
    "Counts the same either way"
  }
}
