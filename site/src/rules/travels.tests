// Invents a client's true travels, spoils the records of them, and counts her days by a plain model
// that never sees a record.
import ./counting { Presence, Region, Rule }
import ./countries { Country }
import ./dossier { Dossier }
import ./helpers { dossier_of, year }
import ./period { Period }
import ./records { Crossing, Record, Side, Source }

pub type Small = Int where 0 <= it <= 3
pub type Slip = exact | late(Small) | forgotten | only_departure | only_arrival | wrong_country
pub type Crossed = by_day | overnight | in_two_nights

// A move that waits no days makes a stopover of the country that it leaves.
pub data Move { to: Small, waits: Small, crossed: Crossed, slip: Slip, same_day_return: Slip? }
pub data Flight { from: Country, leaves: Int, to: Country, lands: Int, slip: Slip = :exact }

pub const places: List<Country> = [:portugal, :spain, :united_states, :puerto_rico]

pub fn flights_of(moves: [Move]) -> List<Flight> {
  var flights = List<Flight>()
  for move in moves.first_items(12) {
    from = flights.last()?.to else :portugal
    fly(edit flights, places[move.to], max(move.waits * 2 - 1, 0), Int(move.crossed), move.slip)
    if move.same_day_return is some(slip) { fly(edit flights, from, 0, 0, slip) }
  }

  flights
}

// One of the first three places. With so few, the same route is often flown twice.
pub type Stop = Int where 0 <= it <= 2

// Up to ten flights by day, ten days apart.
pub fn spaced_flights(stops: [Stop]) -> List<Flight> {
  var flights = List<Flight>()
  for stop in stops.first_items(10) { fly(edit flights, places[stop], 10, 0) }
  flights
}

// A country can be left once and entered once a day, so she waits a day more if she has to.
pub fn fly(edit flights: List<Flight>, to: Country, waits: Int, nights: Int, slip: Slip = :exact) {
  from = flights.last()?.to else :portugal
  if to == from { return }
  var leaves = (flights.last()?.lands else 0) + waits
  if flights.any(
    it => (it.from, it.leaves) == (from, leaves) or (it.to, it.lands) == (to, leaves + nights)
  ) {
    leaves += 1
  }

  flights.push(Flight { from, leaves, to, lands: leaves + nights, slip })
}

pub fn told(flight: Flight, slip: Slip) -> List<Crossing> {
  delay = if slip is :late(days) { days } else { 0 }
  left = records.departure(year().date_of(flight.leaves + delay), flight.from)
  to = if slip == :wrong_country { Country.france } else { flight.to }
  landed = records.arrival(year().date_of(flight.lands + delay), to)
  match slip {
    :forgotten => []
    :only_departure => [left]
    :only_arrival => [landed]
    else => [left, landed]
  }
}

// `slip_of` says how one side tells the flight that has this number.
pub fn dossier_with(flights: [Flight], slip_of: fn(Int, Side) -> Slip) -> Dossier {
  var file = dossier_of("", "")
  file.set_period(Period { ..file.period, ends_in: flights.last()?.to else :portugal })
  for at, flight in flights {
    for source in [Source.diary, Source.ticket] {
      file.add_travel(told(flight, slip_of(at, source.side))
        .map(crossing => Record { source, crossing }))
    }
  }

  file
}

// Every way to count a day among these places.
pub fn all_rules() -> List<Rule> {
  regions = [Region.abroad].list() + places.map(it => Region.country(it))
  regions.flat_map(region => Presence.all.flat_map(presence => {
    [false, true].map(allows_overnight => Rule {
      region,
      presence,
      allows_overnight,
      threshold: 330,
    })
  }))
}

pub fn truly_qualifies(flights: [Flight], day: Int, rule: Rule) -> Bool {
  inside = places.filter(it => if rule.region is :country(only) {
    it == only
  } else {
    it is :portugal | :spain
  })

  today = flights.filter(it => it.leaves <= day <= it.lands)
  last =
    today.last() else return inside.has(flights.last_where(it => it.lands < day)?.to else :portugal)

  flown_inside = today.map(
    it => (it.leaves == it.lands or (rule.allows_overnight and it.leaves + 1 == it.lands))
      and inside.has(it.from)
      and inside.has(it.to)
  )
  leaves_inside = today.any(it => it.leaves == day and inside.has(it.from))
  sleeps_inside = last.lands == day and inside.has(last.to)
  match rule.presence {
    :whole_day => not flown_inside.has(false)
    :at_midnight => flown_inside.last() == true or sleeps_inside
    :any_part => flown_inside.has(true) or sleeps_inside or leaves_inside
  }
}

// Whether the flight takes a night or more, and begins or ends on a date with several stopovers.
pub fn is_night_beside_stopovers(flights: [Flight], flight: Flight) -> Bool {
  flight.lands > flight.leaves
    and [flight.leaves, flight.lands].any(on => stopovers_on(flights, on) >= 2)
}

// Whether the day has such a night's flight, under a rule that could count it. Even true records
// needn't make that day certain.
pub fn may_hang_on_order(flights: [Flight], day: Int, rule: Rule) -> Bool {
  rule.region == :abroad and rule.allows_overnight and flights.any(it => {
    it.lands == it.leaves + 1
      and it.leaves <= day <= it.lands
      and is_night_beside_stopovers(flights, it)
  })
}

fn stopovers_on(flights: [Flight], day: Int) -> Int {
  flights.count(
    one => one.lands == day and flights.any(it => it.leaves == day and it.from == one.to)
  )
}
