// Follows the documents for several gaps at once, where that can do no harm.
import time { Date }
import ./calendar { Day }
import ./dossier { Dossier }
import ./gaps { Gap }
import ./period { Span }
import ./reconciliation { Reconciliation }
import ./settling { can_follow, version }
import ./weighing { Stake }

// The harmless gaps in which just the dates differ, in date order.
pub fn candidates(stakes: [Stake], window: Span) -> List<Gap> {
  claim every gap: Gap {
    result.has(gap)
      == (stakes.any(it => it.gap == gap and it.weight == :no_effect)
        and gap.touches(window)
        and just_dates_differ(gap)
        and can_follow(gap, :documents))
  }

  claim every gap in result { gap.breaks.is_empty() and gap.has_one_route }
  claim every i in 1..result.size { result[i - 1].span.start <= result[i].span.start }

  stakes
    .filter(it => it.weight == :no_effect and it.gap.touches(window))
    .map(it => it.gap)
    .filter(it => just_dates_differ(it) and can_follow(it, :documents))
    .sorted_by(it => it.span.start)
}

fn just_dates_differ(gap: Gap) -> Bool {
  gap.breaks.is_empty()
    and gap.has_one_route
    and Set.of(version(gap, :diary)) != Set.of(version(gap, :documents))
}

// The gaps that were settled, and how things stand after that.
pub data Clearing { settled: List<Gap>, file: Dossier, found: Reconciliation }

// Whether the diary has taken the documents' days in those gaps, and no other day has changed.
pub spec fn follows_in(chosen: [Gap], before: Reconciliation, after: Reconciliation) -> Bool {
  after.documents.counted.days == before.documents.counted.days
    and every at, day in after.diary.counted.days {
      if any gap in chosen { gap.span.has(at) } {
        day == before.documents.counted.days[at]
      } else {
        day == before.diary.counted.days[at]
      }
    }
}

// Whether the file has gained a ruling for each of those gaps, in order, and is otherwise the same.
spec fn has_rulings_on(chosen: [Gap], before: Dossier, after: Dossier, reason: Str) -> Bool {
  (after.client, after.period, after.rule, after.tax_year)
      == (before.client, before.period, before.rule, before.tax_year)
    and (after.entries, after.links) == (before.entries, before.links)
    and after.rulings.size == before.rulings.size + chosen.size
    and after.rulings[..before.rulings.size] == before.rulings
    and every at, gap in chosen {
      ruling = after.rulings[before.rulings.size + at]
      ruling.reason == reason and every it in ruling.confirmed { version(gap, :documents).has(it) }
    }
}

// Whether the records that it has newly set aside are just those gaps' that the documents lack.
spec fn sets_aside_in(chosen: [Gap], before: Dossier, after: Dossier) -> Bool {
  every entry in before.entries {
    crossing = entry.record.crossing
    after.is_set_aside(entry.id)
      == (before.is_set_aside(entry.id) or any gap in chosen {
        gap.ends().has(crossing)
          and not version(gap, :documents).has(crossing)
          and not before.is_confirmed(crossing)
      })
  }
}

// Settles the gaps that it can, on a copy of the file. A date's order can hang on other dates'
// crossings (ordering.stet), so a ruling can reach beyond its gap, alone or along with others.
pub fn clear(
  file: Dossier,
  found: Reconciliation,
  offered: [Gap],
  reason: Str,
  today: Date,
) -> Clearing {
  // A missing trip needs the adviser's own ruling, whatever a caller offers.
  require every gap in offered { gap.breaks.is_empty() and gap.has_one_route }
  claim every gap in result.settled { offered.has(gap) }
  claim has_rulings_on(result.settled, file, result.file, reason)
  claim sets_aside_in(result.settled, file, result.file)
  claim follows_in(result.settled, found, result.found)
  claim if found == reconciliation.reconcile(file) {
    result.found == reconciliation.reconcile(result.file)
  }

  if attempt(file, found, offered, reason, today) is some(all) { return all }

  var so_far = attempt(file, found, offered.filter(it => is_fenced(found, it)), reason, today)
    else Clearing { settled: [], file, found }
  for gap in offered {
    if so_far.settled.has(gap) { continue }
    chosen = offered.filter(it => it == gap or so_far.settled.has(it))
    if attempt(file, found, chosen, reason, today) is some(more) { so_far = more }
  }

  so_far
}

// Whether `clear` would settle a gap. It's asked as the window is dragged, so it only tries if it
// has to.
pub fn can_clear(file: Dossier, found: Reconciliation, offered: [Gap]) -> Bool {
  if offered.is_empty() { return false }
  offered.any(gap => is_fenced(found, gap))
    or not clear(file, found, offered, "", file.period.last).settled.is_empty()
}

// Returns none unless the diary takes the documents' days in those gaps, and nothing else changes.
fn attempt(
  file: Dossier,
  found: Reconciliation,
  chosen: [Gap],
  reason: Str,
  today: Date,
) -> Clearing? {
  claim if result is some(it) {
    it.settled == chosen
      and has_rulings_on(chosen, file, it.file, reason)
      and sets_aside_in(chosen, file, it.file)
      and it.found == reconciliation.reconcile(it.file)
      and follows_in(chosen, found, it.found)
  }

  var ruled = copy file
  for done, gap in chosen {
    // Each decision is made on the file as it was, just as if its gap were the only one.
    invariant has_rulings_on(chosen[..done], file, ruled, reason)
    invariant sets_aside_in(chosen[..done], file, ruled)

    ruled.settle(settling.decide(file, gap, version(gap, :documents), reason: reason), today)
  }

  after = reconciliation.reconcile(ruled)
  wanted = List.filled_by(found.verdicts.size, day => {
    if chosen.any(it => it.span.has(day)) {
      found.documents.counted.days[day]
    } else {
      found.diary.counted.days[day]
    }
  })

  if after.diary.counted.days != wanted
      or after.documents.counted.days != found.documents.counted.days {
    return none
  }

  Clearing { settled: chosen, file: ruled, found: after }
}

// Whether a ruling is sure to stay in the gap, which saves reading the whole period again to see.
// Another order only pays off at a break or a night's journey, and doesn't get past a fence. With
// no night's journey in the gap, it needs to get through on both sides.
fn is_fenced(found: Reconciliation, gap: Gap) -> Bool {
  (days, start, end) = (found.diary.counted.days, gap.span.start, gap.span.end)
  nearest = [
    days[..start].last_where(it => not lets_an_order_through(it)),
    days[end..].first_where(it => not lets_an_order_through(it)),
  ]
  nearest.all(it => it is not some(day) or is_fence(day))
    or (nearest.has(none) and found.documents.counted.days[start..end].all(is_between_stays))
}

// No other order gets past a date that has just one journey, or one end of one.
fn is_fence(day: Day) -> Bool { day.crossing_count() == 1 or has_just_one_journey(day) }

fn has_just_one_journey(day: Day) -> Bool {
  day.crossing_count() == ends_of_a_journey and day.places.any(it => it is :journey(_, _, 0))
}

const ends_of_a_journey = 2

// Another order can pass through a day that has no crossing, or an unbroken route with stopovers.
fn lets_an_order_through(day: Day) -> Bool {
  day.crossing_count() == 0 or (day.crossing_count() > ends_of_a_journey and is_between_stays(day))
}

// Whether the day is known, and neither begins nor ends on a journey.
fn is_between_stays(day: Day) -> Bool {
  day.is_known() and day.places.first() is some(:stay(_)) and day.places.last() is some(:stay(_))
}
