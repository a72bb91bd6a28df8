// How a day is counted, and what a window's days add up to.
import ./calendar { Day }
import ./countries { Country }
import ./route { Place }

pub type Region = abroad | country(Country)

// How much of a day the client has to spend in the region for it to count.
pub type Presence = whole_day | at_midnight | any_part

pub type Threshold = Int where 1 <= it <= 366, "must be from 1 to 366"

pub data Rule {
  region: Region,
  presence: Presence,
  // Dates alone can't show that a journey took under 24 hours, so that's for the adviser to say.
  allows_overnight: Bool = false,
  threshold: Threshold,
}

// The test for the foreign earned income exclusion, which a new client starts with.
pub const physical_presence = Rule { region: :abroad, presence: :whole_day, threshold: 330 }

pub fn Region.has(self, country: Country) -> Bool {
  match self {
    :abroad => countries.is_foreign(country)
    :country(only) => country == only
  }
}

// A short journey between two foreign countries is time abroad. No other is in any region.
fn Rule.takes_in(self, place: Place) -> Bool {
  match place {
    :stay(country) => @region.has(country)
    :journey(from, to, nights) => @region == :abroad
      and @region.has(from)
      and @region.has(to)
      and nights <= Int(@allows_overnight)
    :unknown => false
  }
}

fn Rule.counts(self, day: Day) -> Bool {
  match @presence {
    :whole_day => day.places.all(place => @takes_in(place))
    :at_midnight => day.places.last() is some(place) and @takes_in(place)
    :any_part => day.places.any(place => @takes_in(place))
  }
}

pub table Verdict | label: Str {
  qualifying      | "Qualifying"
  uncertain       | "Uncertain"
  nonqualifying   | "Nonqualifying"
}

// A day is certain only if both accounts know where she was, and it counts the same way in each.
pub fn Rule.judge(self, diary: Day, documents: Day) -> Verdict {
  spec are_known = diary.is_known() and documents.is_known()
  claim (result == :qualifying) == (are_known and @counts(diary) and @counts(documents))
  claim (result == :nonqualifying) == (are_known and not @counts(diary) and not @counts(documents))

  // A day is never a full day abroad if either account has her in the United States for any of it.
  claim if result == :qualifying and @region == :abroad and @presence == :whole_day {
    not (diary.places + documents.places).has(:stay(:united_states))
  }

  // No day counts toward a country unless both accounts put her there.
  claim if result == :qualifying and @region is :country(country) {
    diary.places.has(:stay(country)) and documents.places.has(:stay(country))
  }

  if not diary.is_known() or not documents.is_known() { return :uncertain }
  match (@counts(diary), @counts(documents)) {
    (true, true) => :qualifying
    (false, false) => :nonqualifying
    else => :uncertain
  }
}

pub data Tally { qualifying: Size, uncertain: Size, nonqualifying: Size }

// The most days that could qualify, if every doubt went that way.
pub fn Tally.possible(self) -> Int { @qualifying + @uncertain }

pub fn tally(verdicts: [Verdict]) -> Tally {
  // Each date is counted once, and as what it is.
  claim result.qualifying + result.uncertain + result.nonqualifying == verdicts.size
  claim result.qualifying == verdicts.count(it => it == :qualifying)
  claim result.uncertain == verdicts.count(it => it == :uncertain)
  claim result.nonqualifying == verdicts.count(it => it == :nonqualifying)

  var sums = Tally { qualifying: 0, uncertain: 0, nonqualifying: 0 }
  for verdict in verdicts {
    match verdict {
      :qualifying => sums.qualifying += 1
      :uncertain => sums.uncertain += 1
      :nonqualifying => sums.nonqualifying += 1
    }
  }

  sums
}

pub table Outcome | label: Str {
  not_met         | "Not met"
  undecided       | "Undecided"
  met             | "Met"
}

pub fn Tally.outcome(self, threshold: Threshold) -> Outcome {
  claim (result == :met) == (@qualifying >= threshold)
  claim (result == :not_met) == (@qualifying + @uncertain < threshold)

  if @qualifying >= threshold {
    :met
  } else if @possible() >= threshold {
    :undecided
  } else {
    :not_met
  }
}

// However the uncertain days turn out, the counts only narrow, and Met or Not met stands.
pub proof fn no_doubt_overturns_a_result(now: [Verdict], later: [Verdict], threshold: Threshold) {
  require now.size == later.size
  require every day, verdict in now { verdict == :uncertain or later[day] == verdict }
  claim tally(now).qualifying <= tally(later).qualifying
  claim tally(later).possible() <= tally(now).possible()
  claim tally(now).outcome(threshold) == :undecided
    or tally(later).outcome(threshold) == tally(now).outcome(threshold)
}
