// Compares clearing with following the documents by hand, one gap at a time.
import ./bearing
import ./counting { Threshold }
import ./countries { Country }
import ./coverage
import ./helpers { crossings, date, dossier_of, visit }
import ./reconciliation { reconcile }
import ./tax_year { TaxYear }
import ./visits { Story, years_of }
import ./travels { Move, Slip }
import ./records { Crossing, Direction, Record, Side, Source }
import ./route

const today = date("2026-01-05")

fn offered_in(file: Dossier, found: Reconciliation, start: Int) -> List<Gap> {
  (all, window) = (gaps.find(found).gaps, found.window_from(start))
  gains = file.tax_year.map(it => bearing.gains(found, all, it.year)) else Map()
  candidates(bearing.put_first(weighing.rank(found, all, window), gains), window.span)
}

fn by_hand(file: Dossier, gap: Gap) -> Dossier {
  var ruled = copy file
  ruled.settle(settling.decide(file, gap, version(gap, :documents), reason: "Why not"), today)
  ruled
}

// Clears the window that starts on this day, and checks all that has to hold.
fn checked(file: Dossier, start: Int = 0) -> Clearing {
  before = reconcile(file)
  offered = offered_in(file, before, start)
  cleared = clear(file, before, offered, "Why not", today)
  after = reconcile(cleared.file)
  expect cleared.found == after and cleared.file.entries == file.entries
  expect can_clear(file, before, offered) == not cleared.settled.is_empty()

  for day, verdict in before.verdicts {
    expect verdict == :uncertain or after.verdicts[day] == verdict
  }

  // It fills in no missing trip, and neither side gains a journey or loses one.
  for side in Side.all {
    expect breaks_of(after, side) == breaks_of(before, side)
    expect route_of(after, side) == route_of(before, side)
  }

  expect after.window_from(start).outcome == before.window_from(start).outcome
  if file.tax_year is some(chosen) {
    (was, now) = (coverage.of(before, chosen.year), coverage.of(after, chosen.year))
    expect (now.firm, now.possible) == (was.firm, was.possible)
  }

  expect cleared.settled == cleared.settled.sorted_by(it => it.span.start)
  expect cleared.file.rulings.size == file.rulings.size + cleared.settled.size
  for at, gap in cleared.settled {
    alone = by_hand(file, gap)
    (ruling, own) = (cleared.file.rulings[file.rulings.size + at], alone.rulings[file.rulings.size])
    expect ruling == dossier.Ruling { ..own, id: ruling.id }
    expect not ruling.confirmed.is_empty() or not ruling.set_aside.is_empty()

    // By hand, a neighbor that's still open can widen into this gap until its own turn comes.
    singly = reconcile(alone)
    is_joined = gaps.find(singly).gaps.any(
      it => it.touches(gap.span)
        and cleared.settled.any(other => other != gap and it.touches(other.span))
    )
    expect is_joined or gaps_in(after, gap) == gaps_in(singly, gap)
    expect after.diary.counted.days[gap.span.start..gap.span.end]
      == before.documents.counted.days[gap.span.start..gap.span.end]
  }

  for gap in gaps.find(before).gaps.filter(it => not cleared.settled.has(it)) {
    expect gaps_in(after, gap) == gaps_in(before, gap)
  }

  cleared
}

fn breaks_of(found: Reconciliation, side: Side) -> List<route.Leg> {
  found.account(side).counted.legs.filter(it => it.place() == :unknown)
}

// The countries that she leaves and enters, in order.
fn route_of(found: Reconciliation, side: Side) -> List<(Direction, Country)> {
  found.account(side).shown().legs.map(it => (it.to.direction, it.to.country))
}

// The gaps that share a day with this one, each with its verdicts, its breaks and each side's
// crossings.
fn gaps_in(found: Reconciliation, place: Gap) -> List<Text> {
  gaps.find(found).gaps.filter(it => it.touches(place.span)).map(gap => {
    told = Side.all.map(side => version(gap, side).map(it => "{it}").sorted())
    "{gap.span} {found.verdicts[gap.span.start..gap.span.end]} {gap.breaks} {gap.ties} {told}"
  })
}

test "clearing does no harm, and settles each gap as by hand, whatever either side has spoiled" (
  moves: List<Move>,
  in_diary: List<Slip>,
  allows_overnight: Bool,
  spare_days: travels.Small,
) {
  set_time_limit(120s)
  flights = travels.flights_of(moves)
  var file = travels.dossier_with(flights, (at, side) => {
    if side == :diary { flights[at].slip } else { in_diary.get(at) else :exact }
  })

  file.rule.allows_overnight = allows_overnight
  firm = reconcile(file).windows[0].tally.qualifying
  for threshold in [1, firm + 1 + spare_days] {
    file.rule.threshold = Threshold(min(threshold, 366))
    _ = checked(file)
  }
}

test "with a tax year, it settles just the gaps in the window that can't change either result" (
  story: Story,
  start: visits.Small,
) {
  set_time_limit(120s)
  var file = story.file()
  found = reconcile(file)
  (all, window) = (gaps.find(found).gaps, found.window_from(start * 104))
  for year in years_of(found) {
    file.set_tax_year(TaxYear { year })
    gains = bearing.gains(found, all, year)

    // A gap has an uncertain day, and the diary has each of its visits if it has as many records
    // there as the tickets. A visit that outlasts the period is a break.
    expect checked(file, start: start * 104).settled == all.filter(gap => {
      within = file.entries.filter(it => gap.span.has(file.period.day_of(it.record.crossing.date)))
      window.outcome != :undecided
        and not gains.has(gap.span)
        and gap.breaks.is_empty()
        and within.count(it => it.record.source == :diary) * 2 == within.size
        and gap.span.start < window.span.end
        and window.span.start < gap.span.end
    })
  }
}

// One firm day is enough for her, so every gap is harmless.
fn easy(diary: Str, tickets: Str) -> Dossier {
  var file = dossier_of(diary, tickets)
  file.rule.threshold = 1
  file
}

fn first_dates(file: Dossier, all: [Gap]) -> Text {
  all.map(it => "{file.period.date_of(it.span.start)}".replace("2025-", "")).join(" ")
}

// The first dates of the gaps that are settled, and then of those that are left.
fn outcome(file: Dossier) -> (Text, Text) {
  cleared = checked(file)
  (first_dates(file, cleared.settled), first_dates(file, gaps.find(cleared.found).gaps))
}

const out = "03-01 leaves PT, 03-01 enters US"
const back = "03-09 leaves US, 03-09 enters PT"

test "a missing return is never filled in, whichever side has it" {
  expect outcome(easy(out, "{out}, {back}")) == ("", "03-01")
  expect outcome(easy("{out}, {back}", out)) == ("", "03-01")
  expect outcome(easy(out, out)) == ("", "03-01")
}

test "a gap is settled only if both sides have the same countries in the same order" {
  diary = "{visit("ES", "03-01", "03-05")}, {visit("FR", "03-06", "03-09")}"
  (tickets, is_settled) = each(
    ("{visit("ES", "03-01", "03-07")}, {visit("FR", "03-08", "03-10")}", true),
    ("{visit("FR", "03-01", "03-07")}, {visit("ES", "03-08", "03-10")}", false),
    ("{visit("ES", "03-01", "03-07")}, {visit("IT", "03-08", "03-10")}", false),
    (visit("ES", "03-01", "03-10"), false),
    (Text(), false),
  )
  (settled, left) = outcome(easy(diary, tickets))
  expect (settled != "", left == "") == (is_settled, is_settled)
}

test "two gaps that share a journey of two nights are both settled" {
  nights = "03-02 leaves ES, 03-04 enters US"
  file = easy(
    "03-01 leaves PT, 03-01 enters ES, {nights}, 03-05 leaves US, 03-05 enters PT",
    "03-02 leaves PT, 03-02 enters ES, {nights}, 03-04 leaves US, 03-04 enters PT",
  )
  expect outcome(file) == ("03-01 03-04", "")
}

test "a day that hangs on the order of stopovers is left, and isn't ruled on again" {
  onward = "03-01 leaves PR, 03-01 enters ES, 03-01 leaves ES, 03-02 enters PT"
  var file = easy(
    "03-01 leaves PT, 03-01 enters PR, {onward.replace("03-01", "03-02")}",
    "03-01 leaves PT, 03-01 enters PR, {onward}",
  )
  file.rule.allows_overnight = true
  expect outcome(file) == ("03-01", "03-02")
  expect outcome(checked(file).file) == ("", "03-02")
}

// Once the visit is a day trip, the diary fits better with her living in Spain around it.
fn reaches_a_certain_day() -> Dossier {
  ends = "02-16 enters PT, 03-01 leaves PT"
  easy(
    "{ends}, 02-16 enters ES, {visit("ES", "02-24", "02-25")}, 03-01 leaves ES",
    "{ends}, {visit("ES", "02-25", "02-25")}",
  )
}

test "a gap is left if following the documents there would change a certain day" {
  file = reaches_a_certain_day()
  found = reconcile(file)
  [gap] = offered_in(file, found, 0) else panic("one is offered")
  day = file.period.day_of(date("2025-02-20"))
  expect found.verdicts[day] == :qualifying
  expect reconcile(by_hand(file, gap)).verdicts[day] == :uncertain
  expect outcome(file) == ("", "01-01 02-24 03-01")
}

test "such a gap doesn't hold up the others" {
  var file = reaches_a_certain_day()
  for (source, returns) in [(Source.ticket, "05-03"), (Source.diary, "05-04")] {
    for crossing in crossings("{visit("ES", "04-01", "04-03")}, {visit("ES", "05-01", returns)}") {
      file.add(Record { source, crossing })
    }
  }

  expect outcome(file) == ("05-03", "01-01 02-24 03-01")
}

// The diary's stopovers on February 12 are read by what follows the journey of two nights.
fn reaches_its_neighbor() -> Dossier {
  there = "02-10 leaves PT, 02-10 enters US, 02-11 leaves US, 02-11 enters PR"
  nights = "02-12 leaves PR, 02-14 enters US, 02-14 leaves US, 02-14 enters PR"
  easy(
    "{there.replace("02-10", "02-12").replace("02-11", "02-12")}, {nights}, 02-15 leaves PR, 02-15 enters PT",
    "{there}, {nights}, 02-14 leaves PR, 02-14 enters PT",
  )
}

test "a gap that would widen its neighbor is settled only along with that one" {
  file = reaches_its_neighbor()
  found = reconcile(file)
  [first, second] = offered_in(file, found, 0) else panic("two are offered")
  expect gaps.find(reconcile(by_hand(file, second))).gaps[0].span.end > first.span.end
  expect not can_clear(file, found, [second])
  expect clear(file, found, [second], "", today).file == file
  expect outcome(file) == ("02-10 02-14", "")
}

// Either visit keeps her in Portugal, but once both are day trips she's read as in Spain.
fn reach_only_together() -> Dossier {
  ends = "02-16 enters PT, 02-27 leaves PT"
  visits = "{visit("ES", "02-20", "02-21")}, {visit("ES", "02-24", "02-25")}"
  easy(
    "{ends}, 02-16 enters ES, {visits}, 02-27 leaves ES",
    "{ends}, {visit("ES", "02-21", "02-21")}, {visit("ES", "02-25", "02-25")}",
  )
}

test "of two gaps that would change a certain day together, only the earlier is settled" {
  expect outcome(reach_only_together()) == ("02-20", "01-01 02-24 02-27")
}

// Generated travels are hardly ever this tangled, so it's here that a slip in `is_fenced` shows.
test "clearing does no harm when one of those clients has one more crossing" {
  set_time_limit(120s)
  tangled = each(reaches_a_certain_day(), reaches_its_neighbor(), reach_only_together())
  sources =
    each([Source.diary].list(), [Source.ticket].list(), [Source.diary, Source.ticket].list())
  for on in Set.of(tangled.entries.map(it => it.record.crossing.date)) {
    for country in travels.places[..3] {
      for direction in Direction.all {
        var file = copy tangled
        for source in sources {
          file.add(Record { source, crossing: Crossing { date: on, direction, country } })
        }

        _ = checked(file)
      }
    }
  }
}

// With one stopover fewer on February 13, the diary's lone departures are read the other way round.
test "a date with one journey on just one side of a gap doesn't fence it" {
  both = "02-10 leaves PT, 02-10 enters ES, 02-10 enters PR, 02-11 leaves PR, 02-13 enters ES, 02-19 leaves US, 02-19 enters PR"
  file = easy(
    "{both}, 02-11 leaves ES, 02-13 leaves ES, 02-13 enters PR, 02-13 leaves PR, 02-15 enters US",
    "{both}, 02-10 leaves ES, 02-14 leaves ES, 02-14 enters PR, 02-14 leaves PR, 02-16 enters US",
  )
  expect first_dates(file, offered_in(file, reconcile(file), 0)) == "02-13"
  expect outcome(file) == ("", "02-10 02-13 02-19")
}

test "a commuter's gaps are offered without being tried, and a year of them is cleared in good time" {
  set_time_limit(120s)
  var file = easy("12-31 enters FR", "")
  for trip in 1..121 {
    // The diary has each day trip a day late.
    for source in [Source.ticket, Source.diary] {
      on = file.period.date_of(trip * 3 + Int(source == :diary))
      for country in [Country.portugal, Country.spain] {
        for direction in Direction.all {
          file.add(Record { source, crossing: Crossing { date: on, direction, country } })
        }
      }
    }
  }

  found = reconcile(file)
  offered = offered_in(file, found, 0)
  expect offered.size == 119 and offered.all(it => is_fenced(found, it))
  expect clear(file, found, offered, "", today).settled == offered
}
