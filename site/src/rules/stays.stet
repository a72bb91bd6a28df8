// The stays that Form 2555 asks for, as far as both calendars agree on them.
import time { Date }
import ./accounts { Account }
import ./counting { Rule }
import ./countries { Country }
import ./gaps { Gap }
import ./period { Period, Span }
import ./reconciliation { Reconciliation }
import ./records { Side }

// A stay begins or ends with the period, by a crossing that both calendars have, or by one that
// they don't share.
pub type End = with_period | on(Date) | unsettled

// `full_days` are those in the window, though the stay may begin before it or end after it.
pub data Stay { country: Country, arrived: End, left: End, first_day: Size, full_days: Size = 0 }

pub type Row = stay(Stay) | gap(Span)

spec fn firm_full_days(found: Reconciliation, country: Country, start: Int, end: Int) -> Int {
  require 0 <= start <= end <= found.verdicts.size

  rule = Rule { ..found.rule, region: :country(country), presence: :whole_day }
  range_list(start, end).count(
    day => rule.judge(found.diary.counted.days[day], found.documents.counted.days[day])
      == :qualifying
  )
}

spec fn Row.full_days_in(self, country: Country) -> Int {
  if self is :stay(stay) and stay.country == country { stay.full_days } else { 0 }
}

// The stays and the gaps that touch a window, in date order.
pub fn rows(found: Reconciliation, all: [Gap], window: Span) -> List<Row> {
  require window.end <= found.verdicts.size

  // A country's full days add up to its firm full days in the window.
  claim every country: Country {
    result.sum(it => it.full_days_in(country))
      == firm_full_days(found, country, window.start, window.end)
  }

  claim every span: Span {
    result.has(:gap(span)) == (all.any(it => it.span == span) and span.overlap(window).size() > 0)
  }

  claim every i in 1..result.size { result[i - 1].first_day() <= result[i].first_day() }

  brief = stopovers_in(found, window).map(it => Row.stay(it))
  unsettled = all.filter(it => it.span.overlap(window).size() > 0).map(it => Row.gap(it.span))
  overnight = overnight_stays(found, window).map(it => Row.stay(it))
  prove every country: Country {
    brief.sum(it => it.full_days_in(country)) == 0
      and unsettled.sum(it => it.full_days_in(country)) == 0
      and overnight.sum(it => it.full_days_in(country))
        == firm_full_days(found, country, window.start, window.end)
  }

  // The sort keeps this order among the rows that begin on one date.
  in_date_order(brief + unsettled + overnight)
}

fn in_date_order(listed: [Row]) -> List<Row> {
  claim every country: Country {
    result.sum(it => it.full_days_in(country)) == listed.sum(it => it.full_days_in(country))
  }

  claim every row: Row { result.has(row) == listed.has(row) }
  claim every i in 1..result.size { result[i - 1].first_day() <= result[i].first_day() }

  listed.sorted_by(it => it.first_day())
}

pub fn Row.first_day(self) -> Int {
  match self {
    :stay(stay) => stay.first_day
    :gap(span) => span.start
  }
}

fn overnight_stays(found: Reconciliation, window: Span) -> List<Stay> {
  proved require window.end <= found.verdicts.size
  claim every country: Country {
    result.sum(it => Row.stay(it).full_days_in(country))
      == firm_full_days(found, country, window.start, window.end)
  }

  var stays = List<Stay>()

  // A stay that begins on the window's last day has its first morning just after it.
  for day in window.start..min(window.end + 1, found.verdicts.size) {
    invariant every it: Country {
      stays.sum(stay => Row.stay(stay).full_days_in(it))
        == firm_full_days(found, it, window.start, min(day, window.end))
    }

    invariant every it: Country {
      if window.has(day - 1) and is_full_day(found, it, day - 1) { stays.last()?.country == it }
    }

    country = woke_in(found, day) else continue
    if day == window.start or not is_full_day(found, country, day - 1) {
      stays.push(stay_around(found, country, day))
    }

    if window.has(day) and is_full_day(found, country, day) { stays[stays.size - 1].full_days += 1 }
  }

  stays
}

fn is_full_day(found: Reconciliation, country: Country, day: Int) -> Bool {
  rule = Rule { ..found.rule, region: :country(country), presence: :whole_day }
  0 <= day < found.verdicts.size
    and rule.judge(found.diary.counted.days[day], found.documents.counted.days[day]) == :qualifying
}

// The country where both calendars have her spend the night before this day. The period's first day
// has no such night, so there it has to be a full day.
fn woke_in(found: Reconciliation, day: Int) -> Country? {
  claim every it: Country {
    if is_full_day(found, it, day) { result == it }
  }

  country = try woke_by(found.diary, found.period, day)
  is_agreed = woke_by(found.documents, found.period, day) == country
  if is_agreed and (day > 0 or is_full_day(found, country, day)) { country } else { none }
}

// A day can be tied by the night after it alone, so the ties themselves are looked at.
fn woke_by(account: Account, covered: Period, day: Int) -> Country? {
  some(:stay(country)) = account.counted.days[day].places.first() else return none
  is_tied = account.counted.days[day].is_tied
    and account.ties.legs.any(
      it => covered.day_of(it.from.date) < day <= covered.day_of(it.to.date)
    )
  if is_tied { none } else { country }
}

// The stay that has this day's morning. It runs through its full days, and a part of one each side.
fn stay_around(found: Reconciliation, country: Country, day: Int) -> Stay {
  claim result.country == country and result.full_days == 0

  var first = day - 1, last = day
  while is_full_day(found, country, first) { first -= 1 }
  while is_full_day(found, country, last) { last += 1 }
  Stay {
    country,
    arrived: end_on(found, first),
    left: end_on(found, last),
    first_day: max(first, 0),
  }
}

// A calendar that has her in one place all day lacks the crossing.
fn end_on(found: Reconciliation, day: Int) -> End {
  if not (0 <= day < found.verdicts.size) { return :with_period }
  is_shared = Side.all.all(side => found.account(side).counted.days[day].crossing_count() > 0)
  if is_shared { :on(found.period.date_of(day)) } else { :unsettled }
}

fn stopovers_in(found: Reconciliation, window: Span) -> List<Stay> {
  claim every stay in result { stay.full_days == 0 }

  var shared = List<Stay>()
  for day in window.start..window.end {
    documented = stopovers_on(found.documents, found.period, day)
    shared.extend(stopovers_on(found.diary, found.period, day).filter(it => documented.has(it)))
  }

  shared
}

// The stays that begin and end on this day, by a crossing or with the period.
fn stopovers_on(account: Account, covered: Period, day: Int) -> List<Stay> {
  claim every stay in result { stay.full_days == 0 }

  places = account.shown().days[day].places
  var stays = List<Stay>()
  for at, place in places {
    (is_first, is_last) = (at == 0, at == places.size - 1)
    if (is_first and day > 0) or (is_last and day < account.counted.days.size - 1) { continue }
    :stay(country) = place else continue
    date = covered.date_of(day)

    // If another order has her begin or end the day there, it may be no stopover.
    (arrival, departure) = (records.arrival(date, country), records.departure(date, country))
    if account.counted.days[day].is_tied
        and account.ties.legs.any(it => it.from == arrival or it.to == departure) {
      continue
    }

    stays.push(Stay {
      country,
      arrived: if is_first { :with_period } else { :on(date) },
      left: if is_last { :with_period } else { :on(date) },
      first_day: day,
    })
  }

  stays
}
