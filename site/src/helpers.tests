// What the page tests share. The tests of the rules have rules/helpers.tests.
import test_tabs { BrowserTab, css, in_row, open_tab }

// The result, the firm days and the possible days.
pub fn counts(tab: BrowserTab) -> Text { tab.texts(css("#outcome, #counts dd")).join(" ") }

pub fn choose_country(tab: BrowserTab, field: Str, name: Str) {
  tab.type(field, name)
  tab.press("enter")
}

pub fn type_journey(tab: BrowserTab, from: Str, leaves: Str, to: Str, lands: Str) {
  choose_country(tab, "Departure from", from)
  tab.type("Departure date", leaves)
  choose_country(tab, "Arrival in", to)
  tab.type("Arrival date", lands)
}

pub fn paste_rows(tab: BrowserTab, rows: Str) {
  tab.click("Paste rows")
  tab.type("Rows", rows)
  tab.click("Add these")
}

pub fn show_tab(tab: BrowserTab, name: Str) {
  label = tab.texts(css("[role=tab]")).first_where(it => it.starts_with(name)) else panic("no tab")
  tab.click(label)
}

pub fn pick(tab: BrowserTab, item: Str) {
  tab.click("Clients")
  tab.click(item)
}

pub fn clients_of(tab: BrowserTab) -> List<Text> {
  tab.click("Clients")
  names = tab.texts(css("[role=menuitemradio]"))
  tab.press("escape")
  names
}

// A period of whole years, and where the client is at each end of it.
pub data Years { first: Int = 2024, starts_in: Text = "PT", last: Int = 2024, ends_in: Text = "PT" }

pub fn new_client(tab: BrowserTab, name: Str, over: Years = Years {}) {
  pick(tab, "New client…")
  tab.type("Name", name)
  tab.type("First day", "{over.first}-01-01")
  choose_country(tab, "Began it in", over.starts_in)
  tab.type("Last day", "{over.last}-12-31")
  choose_country(tab, "Ended it in", over.ends_in)
  tab.click("Save")
}

// Opens the page, makes a client called Ada, and pastes these rows.
pub fn open_ada(rows: Str, over: Years = Years {}) -> BrowserTab {
  tab = open_tab("/")
  new_client(tab, "Ada", over: over)
  paste_rows(tab, rows)
  tab
}

// A journey is a row without its source. Each row ends its line, so `+` joins two lots of them.
pub fn rows_from(source: Str, journeys: [Text]) -> Text {
  journeys.map(it => "{source}, {it}\n").join("")
}

pub fn on_both_sides(journeys: [Text]) -> Text {
  journeys.map(it => "diary, {it}\nticket, {it}\n").join("")
}

// The journeys from Portugal and back, on dates in 2024 such as "06-01".
pub fn visit(code: Str, leaves: Str, returns: Str) -> List<Text> {
  ["PT, 2024-{leaves}, {code}, 2024-{leaves}", "{code}, 2024-{returns}, PT, 2024-{returns}"]
}

// Ada moves to Portugal in the middle of 2024, and her period runs to the end of 2025.
pub fn open_the_move(and_then: Str = "") -> BrowserTab {
  rows = on_both_sides(["US, 2024-06-30, PT, 2024-07-01"]) + and_then
  open_ada(rows, over: Years { starts_in: "US", last: 2025 })
}

// Rules for a side. If there are several gaps, `gap` is the whole of one line of the one that's
// meant.
pub fn follow(tab: BrowserTab, side: Str, gap: Str = "") {
  button = "Follow the {side}…"
  if gap.is_empty() { tab.click(button) } else { tab.click(in_row(gap, button)) }
  tab.click("Confirm ruling")
}

// Two of the example's gaps.
pub const june_gap = "Dates differ for the trip to Portugal"
pub const september_gap = "The trip to the United States isn't in the diary"

// Each row of the table of trips: the route, each side's dates and the status.
pub fn trip_rows(tab: BrowserTab) -> List<Text> {
  tab.texts(css("#trips tbody tr > *")).chunks(4).map(it => it.join(" | "))
}

// Each row of the table of stays.
pub fn stays(tab: BrowserTab) -> List<Text> {
  tab.texts(css("#stays tbody tr > *")).chunks(4).map(it => it.join(" | "))
}

pub const maximum_field = "Maximum exclusion, in dollars"

pub fn choose_year(tab: BrowserTab, year: Str = "2024", maximum: Str = "126500") {
  tab.click("Tax year")
  tab.type("Year", year)
  if not maximum.is_empty() { tab.type(maximum_field, maximum) }
  tab.click("Save")
}

// The year and the maximum that the form opens on.
pub fn saved_tax_year(tab: BrowserTab) -> (Text, Text) {
  tab.click("Tax year")
  fields = (tab.value("Year"), tab.value(maximum_field))
  tab.click("Cancel")
  fields
}

// Whether the whole of an element shows in the open dialog, without scrolling.
pub fn is_in_sight(tab: BrowserTab, target: Str) -> Bool {
  (frame, box) = (tab.bounding_box(css("dialog")), tab.bounding_box(target))
  frame.y <= box.y and box.y + box.height <= frame.y + frame.height
}

// The firmly and the possibly covered days, each with its dollars if they're shown.
pub fn covered(tab: BrowserTab) -> Text { tab.texts(css("#covered b")).join(" ") }

// The window on the screen, with its result and counts.
pub fn window_shown(tab: BrowserTab) -> Text {
  "{tab.texts(css("#window-dates")).join("")}: {counts(tab)}"
}

// After the move she flies to America and has no return on record, and then visits France.
pub const lost_return = on_both_sides([
  "PT, 2024-08-10, US, 2024-08-10",
  "PT, 2024-09-20, FR, 2024-09-20",
  "FR, 2024-09-23, PT, 2024-09-23",
])

pub fn confirm_trip(tab: BrowserTab, from: Str, leaves: Str, to: Str, lands: Str) {
  tab.click("Confirm the missing trip…")
  type_journey(tab, from, leaves, to, lands)
  tab.click("Confirm ruling")
}

pub fn confirm_lost_return(tab: BrowserTab) {
  confirm_trip(tab, "US", "2024-08-19", "PT", "2024-08-19")
}

// After the move, only the tickets have these.
pub const three_visits = rows_from("ticket", [
  "PT, 2024-10-01, US, 2024-10-01",
  "US, 2024-10-05, PT, 2024-10-05",
  "PT, 2025-03-01, US, 2025-03-01",
  "US, 2025-03-12, PT, 2025-03-12",
  "PT, 2025-11-01, US, 2025-11-01",
  "US, 2025-11-10, PT, 2025-11-10",
])

// Ada lives in Portugal, so a trip is missing both before this and after it.
pub const connection: List<Text> = [
  "ES, 2024-06-01, PT, 2024-06-01",
  "PT, 2024-06-01, US, 2024-06-01",
]

pub const clear_button = "Clear the harmless gaps…"

// Rows for trips to Spain and France in this year, and to America in 2024. In each, the diary is a
// day off the ticket at one end.
pub fn three_trips(year: Int = 2024, home_on: Str = "2024-08-20") -> Text {
  [
    ("PT", "ES", "{year}-03-03", "{year}-03-04"),
    ("ES", "PT", "{year}-03-09", "{year}-03-09"),
    ("PT", "FR", "{year}-05-10", "{year}-05-10"),
    ("FR", "PT", "{year}-05-13", "{year}-05-14"),
    ("PT", "US", "2024-08-11", "2024-08-10"),
    ("US", "PT", "{home_on}", "{home_on}"),
  ]
    .map(((from, to, noted, flown)) => {
      "diary, {from}, {noted}, {to}, {noted}\nticket, {from}, {flown}, {to}, {flown}\n"
    })
    .join("")
}
