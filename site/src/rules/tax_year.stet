// The year whose exclusion is prorated, and what its covered days are worth.
import time { Year }
import ./counting { Rule }
import ./period

pub type Maximum = Int where 1 <= it <= 999_999, "must be from 1 to 999,999"

// `maximum` is that year's maximum exclusion, in dollars.
pub data TaxYear { year: Year, maximum: Maximum? = none }

pub fn TaxYear.size(self) -> Int {
  claim result == time.days_between(period.new_years_day(@year), period.new_years_eve(@year)) + 1

  period.days_in_twelve_months(period.new_years_day(@year))
}

// The exclusion for this many covered days. No rule but the physical presence test earns one.
pub fn TaxYear.dollars(self, rule: Rule, days: Size) -> Int? {
  claim (result is not none)
    == (@maximum is not none
      and rule.region == :abroad
      and rule.presence == :whole_day
      and rule.threshold == 330)

  // It's rounded down, so she's never told to exclude more than her days have earned.
  claim if result is some(dollars) and @maximum is some(maximum) {
    dollars * @size() <= maximum * days < (dollars + 1) * @size()
  }

  if rule != (Rule { ..counting.physical_presence, allows_overnight: rule.allows_overnight }) {
    return none
  }

  @maximum.map(maximum => maximum * days / @size())
}
