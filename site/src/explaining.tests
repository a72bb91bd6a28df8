import messages
import ./rules/helpers { dossier_of, year }
import ./rules/reconciliation
import ./rules/records { Side }
import ./rules/travels { Flight, Move, Slip, Stop, spaced_flights }

with Intl = messages.English {}

fn only_gap(diary: Str, tickets: Str) -> Gap {
  [gap] = gaps.find(reconciliation.reconcile(dossier_of(diary, tickets))).gaps else panic("one gap")
  gap
}

const trip = "03-01 leaves PT, 03-01 enters US, 03-10 leaves US, 03-11 enters PT"

test "stamps at only the foreign end call for the tickets" {
  gap = only_gap(trip, "03-01 leaves PT, 03-11 enters PT")
  expect headline(gap) == "Only one end of a trip is on record"
  expect wanted(gap) == [
    "Ticket for Portugal → United States, Mar 1, 2025",
    "Ticket for United States → Portugal, Mar 10 – Mar 11, 2025",
  ]
}

test "leaving a country twice is impossible" {
  twice = "02-27 leaves PT, {trip}"
  gap = only_gap(twice, twice)
  expect headline(gap) == "Impossible sequence"
  expect sequence(year(), gap, gap.breaks[0])
    == "The client leaves Portugal on Feb 27, 2025, and next leaves Portugal on Mar 1, 2025, with nothing in between."
  expect wanted(gap) == ["Tickets or stamps for all travel in Feb 27 – Mar 1, 2025"]
}

test "the end of the period isn't described as a departure" {
  out = "12-20 leaves PT, 12-20 enters US"
  gap = only_gap(out, out)
  expect sequence(year(), gap, gap.breaks[0]).contains("next ends the period in Portugal")
}

// Reads journeys that take no night, as in "03-01 PT US, 03-10 US PT". A lone end has a ? beside
// it.
fn spelled_out(journeys: Str) -> Text {
  journeys.split(',')
    .list()
    .filter(it => not it.is_blank())
    .flat_map(journey => {
      [on, from, to] = journey.words().list() else panic("{journey} isn't a journey")
      ["{on} leaves {from}", "{on} enters {to}"].filter(it => not it.ends_with("?"))
    })
    .join(", ")
}

// The missing trips that are asked for without dates of their own.
fn undated(diary: Str, tickets: Str) -> Text {
  papers = wanted(only_gap(spelled_out(diary), spelled_out(tickets)))
  papers
    .filter(it => it.contains("at some time"))
    .join("; ")
    .replace("Ticket or stamp for ", "")
    .replace("United States → Portugal, at some time in ", "")
    .replace(", 2025", "")
}

test "another trip isn't taken for the missing return" {
  (diary, tickets, dates) = each(
    ("03-01 PT US", "06-01 PT ES, 06-05 ES PT", "Mar 1 – Dec 31"),
    ("03-01 PT US", "03-01 PT ?, 06-01 PT ?, 06-05 ? PT", "Mar 1 – Dec 31"),
    ("03-01 PT US", "03-01 PT CA, 03-11 CA PT", "Mar 1 – Dec 31"),
    ("03-01 PT US", "03-01 PT ?", "Mar 1 – Dec 31"),
    ("03-01 PT US", "02-01 PT US, 03-01 US PT", "Mar 1 – Dec 31"),
    ("03-01 PT US, 06-01 PT US", "03-01 PT US, 03-11 US PT", "Jun 1 – Dec 31"),
    ("03-01 PT US, 06-01 PT US", "03-01 PT US, 06-01 US PT", "Jun 1 – Dec 31"),
    ("03-01 PT US, 06-01 PT US", "06-01 PT US, 06-11 US PT", "Mar 1 – Jun 1"),
    ("03-01 PT US, 03-11 US PT, 03-13 PT US", "03-01 PT US, 03-14 US PT", "Mar 13 – Dec 31"),
  )
  expect undated(diary, tickets) == dates
}

test "a trip isn't asked for again if a side has it in stages, in part, or on other dates" {
  (diary, tickets) = each(
    ("03-01 PT US", "03-01 PT US, 03-10 US FR, 03-12 FR PT"),
    ("03-01 PT US", "03-01 PT ?, 03-12 ? PT"),
    ("03-01 PT US", "03-01 PT US, 03-12 US ?"),
    ("03-01 PT US", "03-01 PT US, 03-01 US PT"),
    ("03-01 PT US", "03-03 PT US, 03-12 US PT"),
    ("03-01 PT US, 03-10 PT FR, 03-20 FR PT", "03-01 PT US, 03-11 US PT, 03-14 PT FR, 03-20 FR PT"),
    ("03-12 US PT", "03-01 PT US"),
    ("03-10 PT ES, 03-20 PT ES, 03-20 ES PT, 03-25 ES PT", "03-20 PT ES, 03-20 ES PT, 03-25 ES PT"),
  )
  expect undated(diary, tickets) == ""
}

test "each return that both sides lack is asked for once, whatever dates they give around it" {
  (diary, tickets, dates) = each(
    ("03-01 PT US", "03-03 PT US", "Mar 3 – Dec 31"),
    ("03-01 PT US, 06-03 PT US", "03-01 PT US, 06-01 PT US", "Mar 1 – Jun 1; Jun 1 – Dec 31"),
    ("03-01 PT US, 06-03 PT US", "06-01 PT US", "Mar 1 – Jun 3; Jun 1 – Dec 31"),
    ("03-01 PT US, 03-11 US PT, 06-01 PT US", "03-01 PT US, 06-01 PT US", "Jun 1 – Dec 31"),
  )
  expect undated(diary, tickets) == dates
}

fn papers_wanted(diary: Str, tickets: Str) -> List<Text> {
  file = dossier_of(spelled_out(diary), spelled_out(tickets))
  gaps.find(reconciliation.reconcile(file)).gaps.flat_map(wanted)
}

test "a lone stamp has the rest of its round trip asked for, unless the diary has that" {
  expect papers_wanted("", "03-01 PT ?") == [
    "Tickets or stamps for all travel in Mar 1 – Dec 31, 2025",
    "Boarding pass, or the client's word, for Portugal → ?, Mar 1, 2025",
  ]
  expect papers_wanted("", "03-10 ? PT")[0]
    == "Tickets or stamps for all travel in Jan 1 – Mar 10, 2025"
  expect papers_wanted("03-01 PT US, 03-10 US PT", "03-01 PT ?") == [
    "Ticket for Portugal → United States, Mar 1, 2025",
    "Ticket or stamp for United States → Portugal, Mar 10, 2025",
  ]
  expect papers_wanted("03-01 PT ?", "03-02 PT ?").count(it => it.contains("all travel")) == 1
}

test "a connection's middle journey is asked for once, and only if another order lacks it" {
  connection = "06-01 US PT, 06-01 PT ES"
  expect papers_wanted(connection, connection).filter(it => it.contains("Spain → United States"))
    == ["Ticket or stamp for Spain → United States, on Jun 1, 2025"]
  expect papers_wanted("{connection}, 06-01 ES US", connection)
      .filter(it => it.contains("Spain → United States"))
    == ["Ticket or stamp for Spain → United States, Jun 1, 2025"]
  expect papers_wanted("05-01 PT US, {connection}", "05-01 PT US, {connection}")
    == ["Ticket or stamp for Spain → Portugal, at some time in Jun 1 – Dec 31, 2025"]
}

test "the trips that a connection leaves missing could be on either side of a day trip" {
  told = "05-01 PT ES, 05-01 ES PT, 06-01 ES PT, 06-01 PT US, 07-01 PT US, 07-01 US PT"
  expect papers_wanted(told, told) == [
    "Ticket or stamp for Portugal → Spain, at some time in Jan 1 – Jun 1, 2025",
    "Ticket or stamp for United States → Portugal, at some time in Jun 1 – Dec 31, 2025",
    "Ticket or stamp for United States → Spain, on Jun 1, 2025",
  ]
}

// Generated travels found each of these.
test "a record that may be another visit's doesn't keep a missing trip off the list" {
  (diary, tickets, route, dates) = each(
    // The tickets have that departure from Portugal as well.
    ("03-04 PT ES, 03-05 ES PT", "03-03 ES ?, 03-04 PT ?", "Portugal → Spain", "Jan 1 – Mar 3"),
    // The diary's flights could fill the tickets' second break.
    (
      "03-03 PT ES, 03-04 ES PT, 03-05 PT ES, 03-09 ES PT",
      "03-01 ES PT, 03-09 ES PT",
      "Portugal → Spain",
      "Jan 1 – Mar 1",
    ),
    // The ticket is eight days too late.
    (
      "01-10 PT US, 01-30 ES PT",
      "01-10 PT US, 02-07 US ES, 02-09 ES PT",
      "United States → Spain",
      "Jan 10 – Jan 30",
    ),
    // The two sides' breaks overlap only because one flight's dates differ.
    ("01-05 PT FR, 01-10 ES PT, 01-20 ES PT", "01-11 ES PT", "Portugal → Spain", "Jan 10 – Jan 20"),
    // The lone departure may have come after she left Portugal that day.
    (
      "03-01 PT US, 03-11 PT FR, 03-20 FR PT",
      "03-01 PT US, 03-11 US ?",
      "United States → Portugal",
      "Mar 1 – Mar 11",
    ),
    // The ticket lands after she has left Portugal again.
    (
      "01-02 PT ES, 01-03 PT FR, 01-20 FR PT",
      "01-02 PT ES, 01-03 ES ?, 01-04 ? PT",
      "Spain → Portugal",
      "Jan 2 – Jan 3",
    ),
  )
  expect papers_wanted(diary, tickets)
    .has("Ticket or stamp for {route}, at some time in {dates}, 2025")
}

test "two returns in stages are both asked for, but a flight that's misdated between two breaks is one" {
  (both, stages) = ("03-01 PT US, 03-20 PT US", "03-05 US FR, 03-06 FR ES, 03-07 ES PT")
  papers = papers_wanted("{both}, {stages}", "{both}, {stages.replace("03-0", "03-2")}")
  expect papers.count(it => it.contains("France → Spain")) == 2
  expect not papers.any(it => it.contains("to choose between"))
  expect papers_wanted("03-01 PT US, 06-03 PT US", "03-01 PT US, 06-01 PT US").has(
    "Boarding pass for Portugal → United States, to choose between Jun 3, 2025 and Jun 1, 2025"
  )
}

test "a ticket that's a week later than the diary allows is still taken for the same trip" {
  expect undated("01-10 PT US, 01-30 ES PT", "01-10 PT US, 02-06 US ES, 02-09 ES PT") == ""
}

// Which of a client's flights each side has, by their numbers.
data Recorded { in_diary: [Bool; 10], has_ticket: [Bool; 10] }

fn Recorded.has(self, at: Int, side: Side) -> Bool {
  if side == :diary { @in_diary[at] } else { @has_ticket[at] }
}

// Whether a side lacks this flight and has those on both sides of it, which shows that it's
// missing.
fn Recorded.is_missed(self, flights: [Flight], at: Int) -> Bool {
  neighbors = [at - 1, at + 1].filter(it => 0 <= it < flights.size)
  Side.all.any(side => not @has(at, side) and neighbors.all(it => @has(it, side)))
}

fn Recorded.papers_for(self, flights: [Flight]) -> List<Text> {
  file =
    travels.dossier_with(flights, (at, side) => if @has(at, side) { :exact } else { :forgotten })
  gaps.find(reconciliation.reconcile(file)).gaps.flat_map(wanted)
}

fn at_some_time(flight: Flight, first_day: Int, last_day: Int) -> Text {
  dates = wording.dates(year().date_of(first_day), year().date_of(last_day))
  "Ticket or stamp for {flight.from.label} → {flight.to.label}, at some time in {dates}"
}

test "a missed flight that neither side has is asked for, between dates that it falls in" (
  stops: List<Stop>,
  recorded: Recorded,
) {
  flights = spaced_flights(stops)
  papers = recorded.papers_for(flights)
  days = [0, 364].list() + flights.map(it => it.leaves)
  for at, flight in flights {
    if Side.all.any(side => recorded.has(at, side)) or not recorded.is_missed(flights, at) {
      continue
    }

    (earlier, later) =
      (days.filter(it => it < flight.leaves), days.filter(it => it > flight.leaves))
    expect earlier.any(first => later.any(last => papers.has(at_some_time(flight, first, last))))
  }
}

test "a missed flight that one side has is asked for once, by its own date" (
  stops: List<Stop>,
  recorded: Recorded,
) {
  flights = spaced_flights(stops)
  papers = recorded.papers_for(flights)
  for at, flight in flights {
    if not Side.all.any(side => recorded.has(at, side)) or not recorded.is_missed(flights, at) {
      continue
    }

    date = locale.date(year().date_of(flight.leaves))
    by_date = papers.filter(it => it.contains(date) and not it.contains("at some time"))
    expect by_date.size == 1

    // A record that may be another flight's, misdated, doesn't show that this one is on record.
    if by_date[0].contains("to choose between") { continue }
    (first, last) = (flights.get(at - 1)?.leaves else 0, flights.get(at + 1)?.leaves else 364)
    expect not papers.has(at_some_time(flight, first, last))
  }
}

// Each of these flights is true, so two that are offered as a choice are two flights.
test "she's never asked to choose between two flights that each side has missed one of" (
  stops: List<Stop>,
) {
  // Few drawings have two such flights on one route, so each is tried with every two forgotten.
  flights = spaced_flights(stops).first_items(7)
  for one in 0..flights.size {
    for other in 0..flights.size {
      var recorded = Recorded { in_diary: [true; 10], has_ticket: [true; 10] }
      recorded.in_diary[one] = false
      recorded.has_ticket[other] = false
      if one == other or not [one, other].all(at => recorded.is_missed(flights, at)) { continue }
      papers = recorded.papers_for(flights)
      expect papers.size == 2 and not papers.any(it => it.contains("to choose between"))
      for at in [one, other] {
        expect papers.any(it => it.ends_with(locale.date(year().date_of(flights[at].leaves))))
      }
    }
  }
}

test "a gap's list has no line twice, and says \"on\" a single date" (
  moves: List<Move>,
  on_tickets: List<Slip>,
) {
  flights = travels.flights_of(moves)
  file = travels.dossier_with(flights, (at, side) => if side == :diary {
    flights[at].slip
  } else {
    on_tickets.get(at) else flights[at].slip
  })

  for gap in gaps.find(reconciliation.reconcile(file)).gaps {
    lines = wanted(gap)
    expect Set.of(lines).size == lines.size
    expect lines.filter(it => it.contains(" in ") and not it.contains(" – ")) == []
  }
}
