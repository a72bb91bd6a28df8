// Compares the covered days with a plain model, which asks every window about every date.
import ./visits { Story, dates_of, years_of }

fn plainly_covered(days: [Int], windows: [Window]) -> List<Int> {
  days.filter(day => windows.any(it => it.span.has(day)))
}

test "the counts, the cited windows and the best one are as the plain model has them" (
  story: Story,
) {
  set_time_limit(120s)
  found = story.reconciled()
  for year in years_of(found) {
    (covered, days) = (of(found, year), dates_of(found, year))
    touching =
      found.windows.filter(it => it.span.start <= days[days.size - 1] and days[0] < it.span.end)
    met = touching.filter(it => it.outcome == :met)
    expect covered.firm == plainly_covered(days, met).size
    expect covered.possible
      == plainly_covered(days, touching.filter(it => it.outcome != :not_met)).size

    early = met.filter(it => it.span.start <= days[0]).last()
    late = met.filter(it => it.span.start >= days[0]).first()
    cited = Set.of([early, late].filter_map(it => it)).keys()
    expect covered.cited == cited and plainly_covered(days, cited) == plainly_covered(days, met)

    ranked = if cited.is_empty() {
      touching.sorted_by(it => (-Int(it.outcome), -it.tally.qualifying, -it.tally.possible()))
    } else {
      cited.sorted_by(it => -plainly_covered(days, [it]).size)
    }

    expect covered.best == ranked[0]
  }
}

test "a year that the period has one day of is covered for that day alone" {
  found = (Story { begins: 4, lasts: 1, spare_days: 5, visits: [] }).reconciled()
  covered = of(found, 2023)
  expect (covered.firm, covered.possible) == (1, 1) and covered.cited == [found.windows[0]]
}
