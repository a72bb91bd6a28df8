// How a day is counted, and what a window's days add up to.
import ./calendar { Day }
import ./countries { Country }
import ./route { Place }

pub type Region = abroad | country(Country)

// How much of a day the client has to spend in the region for it to count.
pub type Presence = whole_day | at_midnight | any_part

pub type Threshold = Int where 1 <= it <= 366, "must be from 1 to 366"

pub data Rule {
  region: Region,
  presence: Presence,
  // Dates alone can't show that a journey took under 24 hours, so that's for the adviser to say.
  allows_overnight: Bool = false,
  threshold: Threshold,
}

// The test for the foreign earned income exclusion, which a new client starts with.
pub const physical_presence = Rule { region: :abroad, presence: :whole_day, threshold: 330 }

pub fn Region.has(self, country: Country) -> Bool {
  match self {
    :abroad => countries.is_foreign(country)
    :country(only) => country == only
  }
}

// Whether a night that's in doubt is taken to have been between foreign countries.
pub type Doubt = against | in_favor

// A short journey between two foreign countries is time abroad. No other is in any region.
fn Rule.takes_in(self, place: Place, doubt: Doubt) -> Bool {
  match place {
    :stay(country) => @region.has(country)
    :journey(from, to, nights) => @region == :abroad
      and @region.has(from)
      and @region.has(to)
      and nights <= Int(@allows_overnight)
    :night_in_doubt(_) => doubt == :in_favor and @region == :abroad and @allows_overnight
    :unknown => false
  }
}

fn Rule.counts(self, day: Day, doubt: Doubt) -> Bool {
  match @presence {
    :whole_day => day.places.all(place => @takes_in(place, doubt))
    :at_midnight => day.places.last() is some(place) and @takes_in(place, doubt)
    :any_part => day.places.any(place => @takes_in(place, doubt))
  }
}

pub table Verdict | label: Str {
  qualifying      | "Qualifying"
  uncertain       | "Uncertain"
  nonqualifying   | "Nonqualifying"
}

// These three say what README.md does, and share no code with the functions that they check.
pub spec fn is_time_in(rule: Rule, place: Place, doubt: Doubt) -> Bool {
  if rule.region is :country(only) { return place == :stay(only) }
  match place {
    :stay(country) => countries.is_foreign(country)
    :journey(from, to, nights) => countries.is_foreign(from)
      and countries.is_foreign(to)
      and (nights <= 0 or (nights == 1 and rule.allows_overnight))
    :night_in_doubt(_) => rule.allows_overnight and doubt == :in_favor
    :unknown => false
  }
}

pub spec fn is_accounted_for(day: Day) -> Bool {
  day.places.size > 0 and not day.is_tied and every place in day.places { place != :unknown }
}

pub spec fn should_count(rule: Rule, places: [Place], doubt: Doubt) -> Bool {
  match rule.presence {
    :whole_day => every place in places { is_time_in(rule, place, doubt) }
    :at_midnight => places.size > 0 and is_time_in(rule, places[places.size - 1], doubt)
    :any_part => any place in places { is_time_in(rule, place, doubt) }
  }
}

// A day is certain only if both accounts know where she was, and it counts the same way in each.
pub fn Rule.judge(self, diary: Day, documents: Day) -> Verdict {
  spec are_known = is_accounted_for(diary) and is_accounted_for(documents)
  claim (result == :qualifying)
    == (are_known
      and should_count(self, diary.places, :against)
      and should_count(self, documents.places, :against))
  claim (result == :nonqualifying)
    == (are_known
      and not should_count(self, diary.places, :in_favor)
      and not should_count(self, documents.places, :in_favor))

  // A day is never a full day abroad if either account has her in the United States for any of it,
  // or on her way to or from there.
  claim if result == :qualifying and @region == :abroad and @presence == :whole_day {
    every place in diary.places + documents.places {
      place is not :stay(:united_states)
        | :journey(:united_states, _, _)
        | :journey(_, :united_states, _)
        | :night_in_doubt(_)
    }
  }

  // No day counts toward a country unless both accounts put her there.
  claim if result == :qualifying and @region is :country(country) {
    diary.places.has(:stay(country)) and documents.places.has(:stay(country))
  }

  if not diary.is_known() or not documents.is_known() { return :uncertain }
  if @counts(diary, :against) and @counts(documents, :against) { return :qualifying }
  if @counts(diary, :in_favor) or @counts(documents, :in_favor) {
    :uncertain
  } else {
    :nonqualifying
  }
}

// Whether it's only the order of some stopovers that keeps this account's day from being certain.
pub fn Rule.hangs_on_order(self, day: Day) -> Bool {
  day.is_known() and @judge(day, day) == :uncertain
}

pub data Tally { qualifying: Size, uncertain: Size, nonqualifying: Size }

// The most days that could qualify, if every doubt went that way.
pub fn Tally.possible(self) -> Int { @qualifying + @uncertain }

pub fn tally(verdicts: [Verdict]) -> Tally {
  // Each date is counted once, and as what it is.
  claim result.qualifying + result.uncertain + result.nonqualifying == verdicts.size
  claim result.qualifying == verdicts.count(it => it == :qualifying)
  claim result.uncertain == verdicts.count(it => it == :uncertain)
  claim result.nonqualifying == verdicts.count(it => it == :nonqualifying)

  var sums = Tally { qualifying: 0, uncertain: 0, nonqualifying: 0 }
  for verdict in verdicts {
    match verdict {
      :qualifying => sums.qualifying += 1
      :uncertain => sums.uncertain += 1
      :nonqualifying => sums.nonqualifying += 1
    }
  }

  sums
}

pub table Outcome | label: Str {
  not_met         | "Not met"
  undecided       | "Undecided"
  met             | "Met"
}

pub fn Tally.outcome(self, threshold: Threshold) -> Outcome {
  claim (result == :met) == (@qualifying >= threshold)
  claim (result == :not_met) == (@qualifying + @uncertain < threshold)

  if @qualifying >= threshold {
    :met
  } else if @possible() >= threshold {
    :undecided
  } else {
    :not_met
  }
}

// However the uncertain days turn out, the counts only narrow, and Met or Not met stands.
pub proof fn no_doubt_overturns_a_result(now: [Verdict], later: [Verdict], threshold: Threshold) {
  require now.size == later.size
  require every day, verdict in now { verdict == :uncertain or later[day] == verdict }
  claim tally(now).qualifying <= tally(later).qualifying
  claim tally(later).possible() <= tally(now).possible()
  claim tally(now).outcome(threshold) == :undecided
    or tally(later).outcome(threshold) == tally(now).outcome(threshold)
}

// A day that's firm under a strict rule is firm under a looser one, and a country's days are days
// abroad if it's foreign.
pub proof fn a_looser_rule_loses_no_day(rule: Rule, diary: Day, documents: Day) {
  require rule.judge(diary, documents) == :qualifying
  claim (Rule { ..rule, presence: :any_part }).judge(diary, documents) == :qualifying
  claim (Rule { ..rule, allows_overnight: true }).judge(diary, documents) == :qualifying
  claim if rule.presence == :whole_day {
    (Rule { ..rule, presence: :at_midnight }).judge(diary, documents) == :qualifying
  }

  claim if rule.region is :country(only) and countries.is_foreign(only) {
    (Rule { ..rule, region: :abroad }).judge(diary, documents) == :qualifying
  }
}

// Unless part of a day is enough, no date is firm in two countries.
pub proof fn no_day_is_in_two_countries(one: Rule, other: Rule, diary: Day, documents: Day) {
  require one.region != :abroad and other.region != :abroad
  require one.presence != :any_part and other.presence != :any_part
  require one.judge(diary, documents) == :qualifying
  require other.judge(diary, documents) == :qualifying
  claim one.region == other.region
}
