import ./counting { physical_presence }

const leap_year = TaxYear { year: 2024, maximum: 126_500 }

test "the maximum is prorated by the year's own length, and rounded down" {
  expect [0, 1, 218, 366].map(days => leap_year.dollars(physical_presence, days))
    == [0, 345, 75_346, 126_500]
  expect (TaxYear { year: 2025, maximum: 130_000 }).dollars(physical_presence, 364) == 129_643
}

test "dollars need a maximum and 330 full days abroad, with overnight journeys or without" {
  expect (TaxYear { year: 2024 }).dollars(physical_presence, 218) is none
  expect leap_year.dollars(Rule { ..physical_presence, allows_overnight: true }, 218) == 75_346
  rule = each(
    Rule { ..physical_presence, threshold: 331 },
    Rule { ..physical_presence, presence: :at_midnight },
    Rule { ..physical_presence, region: :country(:portugal) },
  )
  expect leap_year.dollars(rule, 218) is none
}
