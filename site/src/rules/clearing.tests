// Compares clearing with following the documents by hand, one gap at a time.
import ./bearing
import ./counting { Threshold }
import ./countries { Country }
import ./coverage
import ./helpers { crossings, date, dossier_of }
import ./reconciliation { reconcile }
import ./tax_year { TaxYear }
import ./visits { Story, years_of }
import ./travels { Move, Slip }
import ./records { Crossing, Direction, Record, Side, Source }
import ./route

const today = date("2026-01-05")

fn offered_in(file: Dossier, found: Reconciliation, start: Int) -> List<Gap> {
  (all, window) = (gaps.find(found).gaps, found.window_from(start))
  gains = file.tax_year.map(it => bearing.gains(found, all, it.year)) else Map()
  candidates(bearing.put_first(gaps.rank(found, all, window), gains), window.span)
}

fn by_hand(file: Dossier, gap: Gap) -> Dossier {
  var ruled = copy file
  ruled.settle(settling.decide(file, gap, version(gap, :documents), reason: "Why not"), today)
  ruled
}

// Clears the window that starts on this day, and checks all that has to hold.
fn checked(file: Dossier, start: Int = 0) -> Clearing {
  before = reconcile(file)
  offered = offered_in(file, before, start)
  cleared = clear(file, before, offered, "Why not", today)
  after = reconcile(cleared.file)
  expect cleared.found == after and cleared.file.entries == file.entries
  expect can_clear(file, before, offered) == not cleared.settled.is_empty()

  for day, verdict in before.verdicts {
    expect verdict == :uncertain or after.verdicts[day] == verdict
  }

  // It fills in no missing trip, and neither side gains a journey or loses one.
  for side in Side.all {
    expect breaks_of(after, side) == breaks_of(before, side)
    expect route_of(after, side) == route_of(before, side)
  }

  expect after.window_from(start).outcome == before.window_from(start).outcome
  if file.tax_year is some(chosen) {
    (was, now) = (coverage.of(before, chosen.year), coverage.of(after, chosen.year))
    expect (now.firm, now.possible) == (was.firm, was.possible)
  }

  expect cleared.settled == cleared.settled.sorted_by(it => it.span.start)
  expect cleared.file.rulings.size == file.rulings.size + cleared.settled.size
  for at, gap in cleared.settled {
    alone = by_hand(file, gap)
    (ruling, own) = (cleared.file.rulings[file.rulings.size + at], alone.rulings[file.rulings.size])
    expect ruling == dossier.Ruling { ..own, id: ruling.id }
    expect not ruling.confirmed.is_empty() or not ruling.set_aside.is_empty()

    // By hand, a neighbor that's still open can widen into this gap until its own turn comes.
    singly = reconcile(alone)
    is_joined = gaps.find(singly).gaps.any(
      it => it.touches(gap.span)
        and cleared.settled.any(other => other != gap and it.touches(other.span))
    )
    expect is_joined or gaps_in(after, gap) == gaps_in(singly, gap)
    expect after.diary.days[gap.span.start..gap.span.end]
      == before.documents.days[gap.span.start..gap.span.end]
  }

  for gap in gaps.find(before).gaps.filter(it => not cleared.settled.has(it)) {
    expect gaps_in(after, gap) == gaps_in(before, gap)
  }

  cleared
}

fn breaks_of(found: Reconciliation, side: Side) -> List<route.Leg> {
  found.account(side).legs.filter(it => it.place() == :unknown)
}

// The countries that she leaves and enters, in order.
fn route_of(found: Reconciliation, side: Side) -> List<(Direction, Country)> {
  found.account(side).legs.map(it => (it.to.direction, it.to.country))
}

// The gaps that share a day with this one, each with its verdicts, its breaks and each side's
// crossings.
fn gaps_in(found: Reconciliation, place: Gap) -> List<Text> {
  gaps.find(found).gaps.filter(it => it.touches(place.span)).map(gap => {
    told = Side.all.map(side => version(gap, side).map(it => "{it}").sorted())
    "{gap.span} {found.verdicts[gap.span.start..gap.span.end]} {gap.breaks} {gap.ties} {told}"
  })
}

test "clearing does no harm, and settles each gap as by hand, whatever either side has spoiled" (
  moves: List<Move>,
  in_diary: List<Slip>,
  allows_overnight: Bool,
  spare_days: travels.Small,
) {
  set_time_limit(120s)
  flights = travels.flights_of(moves)
  var file = travels.dossier_with(flights, (at, side) => {
    if side == :diary { flights[at].slip } else { in_diary.get(at) else :exact }
  })

  file.rule.allows_overnight = allows_overnight
  firm = reconcile(file).windows[0].tally.qualifying
  for threshold in [1, firm + 1 + spare_days] {
    file.rule.threshold = Threshold(min(threshold, 366))
    _ = checked(file)
  }
}

test "with a tax year, it settles just the gaps in the window that can't change either result" (
  story: Story,
  start: visits.Small,
) {
  set_time_limit(120s)
  var file = story.file()
  found = reconcile(file)
  (all, window) = (gaps.find(found).gaps, found.window_from(start * 104))
  for year in years_of(found) {
    file.set_tax_year(TaxYear { year })
    gains = bearing.gains(found, all, year)

    // Every day of a visit that the diary lacks is uncertain. One that outlasts the period is a
    // break.
    expect checked(file, start: start * 104).settled == all.filter(gap => {
      window.outcome != :undecided
        and not gains.has(gap.span)
        and gap.breaks.is_empty()
        and gap.span.start < window.span.end
        and window.span.start < gap.span.end
    })
  }
}

// One firm day is enough for her, so every gap is harmless.
fn easy(diary: Str, tickets: Str) -> Dossier {
  var file = dossier_of(diary, tickets)
  file.rule.threshold = 1
  file
}

fn first_dates(file: Dossier, all: [Gap]) -> Text {
  all.map(it => "{file.period.date_of(it.span.start)}".replace("2025-", "")).join(" ")
}

// The first dates of the gaps that are settled, and then of those that are left.
fn outcome(file: Dossier) -> (Text, Text) {
  cleared = checked(file)
  (first_dates(file, cleared.settled), first_dates(file, gaps.find(cleared.found).gaps))
}

const out = "03-01 leaves PT, 03-01 enters US"
const back = "03-09 leaves US, 03-09 enters PT"

test "a missing return is filled in only if the documents have it" {
  expect outcome(easy(out, "{out}, {back}")) == ("03-01", "")
  expect outcome(easy("{out}, {back}", out)) == ("", "03-01")
  expect outcome(easy(out, out)) == ("", "03-01")
}

test "two gaps that share a journey of two nights are both settled" {
  nights = "03-02 leaves ES, 03-04 enters US"
  file = easy(
    "03-01 leaves PT, 03-01 enters ES, {nights}, 03-05 leaves US, 03-05 enters PT",
    "03-02 leaves PT, 03-02 enters ES, {nights}, 03-04 leaves US, 03-04 enters PT",
  )
  expect outcome(file) == ("03-01 03-04", "")
}

test "a day that hangs on the order of stopovers is left, and isn't ruled on again" {
  stopovers = "03-01 leaves PT, 03-01 enters ES, 03-01 leaves ES, 03-01 enters PR, 03-01 leaves PR, 03-02 enters PT"
  var file = easy("", stopovers)
  file.rule.allows_overnight = true
  expect outcome(file) == ("03-01", "03-02")
  expect outcome(checked(file).file) == ("", "03-02")
}

// Without the crossings of February 25, the diary fits better with her in Spain for those days.
fn reaches_a_certain_day() -> Dossier {
  ends = "02-16 enters PT, 03-01 leaves PT"
  easy("{ends}, 02-16 enters ES, 02-25 leaves PT, 02-25 enters PT, 03-01 leaves ES", ends)
}

test "a gap is left if following the documents there would change a certain day" {
  file = reaches_a_certain_day()
  found = reconcile(file)
  [gap] = offered_in(file, found, 0) else panic("one is offered")
  day = file.period.day_of(date("2025-02-20"))
  expect found.verdicts[day] == :qualifying
  expect reconcile(by_hand(file, gap)).verdicts[day] == :uncertain
  expect outcome(file) == ("", "01-01 02-25 03-01")
}

test "such a gap doesn't hold up the others" {
  var file = reaches_a_certain_day()
  trips = "04-01 leaves PT, 04-01 enters ES, 04-03 leaves ES, 04-03 enters PT"
  for crossing in crossings(trips) { file.add(Record { source: :ticket, crossing }) }
  for crossing in crossings("{trips}, {trips.replace("04-", "05-")}") {
    file.add(Record { source: :diary, crossing })
  }

  expect outcome(file) == ("05-01", "01-01 02-25 03-01")
}

// The lone crossings on January 5 are read by what follows the journey of two nights.
fn reaches_its_neighbor() -> Dossier {
  both = "01-04 leaves US, 01-05 enters PT, 01-05 leaves PT, 01-05 leaves US, 01-07 enters PT"
  before = "01-04 leaves PT, 01-04 enters US, 01-05 enters US"
  after = "01-07 leaves PT, 01-07 enters ES, 01-07 leaves ES, 01-08 enters US"
  easy("{both}, {back}", "{before}, {both}, {after}, {back}")
}

test "a gap that would widen its neighbor is settled only along with that one" {
  file = reaches_its_neighbor()
  found = reconcile(file)
  [first, second] = offered_in(file, found, 0) else panic("two are offered")
  expect gaps.find(reconcile(by_hand(file, second))).gaps[0].span.end > first.span.end
  expect not can_clear(file, found, [second])
  expect clear(file, found, [second], "", today).file == file
  expect outcome(file) == ("01-01 01-07", "")
}

// Either date's crossings keep her in Portugal, but with neither she's read as in Spain.
fn reach_only_together() -> Dossier {
  ends = "02-16 enters PT, 02-27 leaves PT"
  middle = "02-23 leaves PT, 02-23 enters PT, 02-25 leaves PT, 02-25 enters PT"
  easy("{ends}, 02-16 enters ES, {middle}, 02-27 leaves ES", ends)
}

test "of two gaps that would change a certain day together, only the earlier is settled" {
  expect outcome(reach_only_together()) == ("02-23", "01-01 02-25 02-27")
}

// Generated travels are hardly ever this tangled, so it's here that a slip in `is_fenced` shows.
test "clearing does no harm when one of those clients has one more crossing" {
  set_time_limit(120s)
  tangled = each(reaches_a_certain_day(), reaches_its_neighbor(), reach_only_together())
  sources =
    each([Source.diary].list(), [Source.ticket].list(), [Source.diary, Source.ticket].list())
  for on in Set.of(tangled.entries.map(it => it.record.crossing.date)) {
    for country in travels.places[..3] {
      for direction in Direction.all {
        var file = copy tangled
        for source in sources {
          file.add(Record { source, crossing: Crossing { date: on, direction, country } })
        }

        _ = checked(file)
      }
    }
  }
}

// With the day trip of March 17, the diary's March 15 is read the other way round.
test "a date with one journey doesn't fence a gap by itself, if it's beside a break" {
  file = easy(
    "03-13 leaves US, 03-15 enters ES, 03-15 leaves US, 03-19 enters ES, 03-19 leaves ES",
    "03-15 enters ES, 03-15 leaves ES, 03-17 leaves ES, 03-17 enters ES, 03-17 leaves US, 03-17 enters US, 03-19 leaves ES",
  )
  expect first_dates(file, offered_in(file, reconcile(file), 0)) == "03-17"
  expect outcome(file) == ("", "01-01 03-17 03-19")
}

test "a commuter's gaps are offered without being tried, and a year of them is cleared in good time" {
  set_time_limit(120s)
  var file = easy("12-31 enters FR", "")
  for day in 1..364 {
    on = file.period.date_of(day)
    for source in [Source.ticket, Source.diary][..1 + day % 2] {
      for country in [Country.portugal, Country.spain] {
        for direction in Direction.all {
          file.add(Record { source, crossing: Crossing { date: on, direction, country } })
        }
      }
    }
  }

  found = reconcile(file)
  offered = offered_in(file, found, 0)
  expect offered.size == 181 and offered.all(it => is_fenced(found, it))
  expect clear(file, found, offered, "", today).settled == offered
}
