// The order in which a date's stopovers are listed, wherever the page lists them.
import test_tabs { BrowserTab, css }
import ./helpers { counts, on_both_sides, open_ada, paste_rows, rows_from, stays, type_journey }

with test_tabs

const journeys: List<Text> = [
  "PT, 2024-06-01, GB, 2024-06-01",
  "GB, 2024-06-01, CA, 2024-06-01",
  "CA, 2024-06-01, US, 2024-06-01",
  "US, 2024-08-01, PT, 2024-08-01",
]

const routes: List<Text> = [
  "Portugal → United Kingdom",
  "United Kingdom → Canada",
  "Canada → United States",
  "United States → Portugal",
]

fn trips(tab: BrowserTab) -> List<Text> { tab.texts(css("#trips tbody tr > :first-child")) }

fn statuses(tab: BrowserTab) -> List<Text> { tab.texts(css("#trips .badge")) }

// A stamp for each end of each journey.
fn as_stamps(rows: [Text]) -> List<Text> {
  rows.flat_map(row => {
    [from, leaves, to, lands] = row.split(',').list() else panic("{row} isn't a journey")
    ["{from},{leaves}", ",,{to},{lands}"]
  })
}

test "the gap, the trips and the list have just the journeys that were entered" {
  tab = open_ada(rows_from("diary", each(journeys, journeys.reversed())))
  if each(false, true) { tab.reload() }
  dated = List.filled_by(4, at => (routes[at], if at < 3 { "Jun 1, 2024" } else { "Aug 1, 2024" }))
  expect counts(tab) == "Undecided 304 366" and trips(tab) == routes
  expect tab.texts(css(".gap .says-diary p")) == dated.map(it => "{it.0} {it.1}")
  expect tab.texts(css("#requests p")) == dated.map(it => "Ticket or stamp for {it.0}, {it.1}")

  paste_rows(tab, rows_from("ticket", journeys[..1]))
  expect trips(tab) == routes and statuses(tab)[0] == "Agreed"
}

test "tickets or lone stamps agree with those journeys, and the stays are in their order" {
  tab = open_ada(rows_from("diary", journeys))
  (source, rows) = each(
    ("ticket", journeys),
    ("stamp", as_stamps(journeys)),
    ("stamp", as_stamps(journeys).sorted()),
  )
  paste_rows(tab, rows_from(source, rows))
  expect counts(tab) == "Not met 304 304" and tab.count(css(".gap")) == 0
  expect trips(tab) == routes and statuses(tab) == List.filled(4, Text("Agreed"))
  expect stays(tab) == [
    "Portugal |  | Jun 1, 2024 | 152",
    "United Kingdom | Jun 1, 2024 | Jun 1, 2024 | 0",
    "Canada | Jun 1, 2024 | Jun 1, 2024 | 0",
    "United States | Jun 1, 2024 | Aug 1, 2024 | 60",
    "Portugal | Aug 1, 2024 |  | 152",
  ]
}

// The first flight or the last may be overnight, or neither.
test "any route through three stopovers is listed as it was entered, in whatever order the rows come" {
  set_time_limit(120s)
  var stops: List<(Str, Str)> = [("CA", "Canada"), ("FR", "France"), ("IS", "Iceland")]
  route = [("PT", "Portugal")].list()
    + [stops.remove(each(0..3)), stops.remove(each(0..2)), stops.remove(0)].list()
    + [("US", "United States")]
  overnight = each(0, 3, 4)
  rows = List.filled_by(4, at => {
    (leaves, lands) = (1 + Int(at > overnight), 1 + Int(at >= overnight))
    "{route[at].0}, 2024-06-0{leaves}, {route[at + 1].0}, 2024-06-0{lands}"
  })

  tab = open_ada(rows_from("diary", [rows[2], journeys[3], rows[0], rows[3], rows[1]]))
  entered = List.filled_by(4, at => "{route[at].1} → {route[at + 1].1}") + [routes[3]]
  expect trips(tab) == entered

  paste_rows(tab, rows_from("stamp", as_stamps(rows + [journeys[3]]).sorted()))
  expect trips(tab) == entered and statuses(tab).all(it => it == "Agreed")
  expect stays(tab).map(it => it.cut_text(" | ").0) == route.map(it => it.1) + ["Portugal"]
}

test "journeys that are typed whole give the order too, in the form for travel or in rulings" {
  set_time_limit(120s)
  (opener, button) = each(("Add travel", "Save"), ("Confirm the missing trip…", "Confirm ruling"))
  tab = open_ada(on_both_sides(journeys[3..]))
  for (from, to) in [("PT", "GB"), ("GB", "CA"), ("CA", "US")] {
    tab.click(opener)
    type_journey(tab, from, "2024-06-01", to, "2024-06-01")
    tab.click(button)
  }

  expect trips(tab) == routes
}

test "the days' spreadsheet has the same order" {
  tab = open_ada(rows_from("diary", journeys))
  tab.click("Export")
  tab.click("This window's days, as CSV")
  expect tab.downloads()[0]
    .text()
    .lines()
    .has("2024-06-01,Uncertain,Portugal → United Kingdom → Canada → United States,Portugal")
}
