import test_tabs { BrowserTab, css, open_tab }

// The result, the firm days and the possible days.
pub fn counts(tab: BrowserTab) -> Text { tab.texts(css("#outcome, #counts dd")).join(" ") }

pub fn choose_country(tab: BrowserTab, field: Str, name: Str) {
  tab.type(field, name)
  tab.press("enter")
}

pub fn type_journey(tab: BrowserTab, from: Str, leaves: Str, to: Str, lands: Str) {
  choose_country(tab, "Departure from", from)
  tab.type("Departure date", leaves)
  choose_country(tab, "Arrival in", to)
  tab.type("Arrival date", lands)
}

pub fn paste_rows(tab: BrowserTab, rows: Str) {
  tab.click("Paste rows")
  tab.type("Rows", rows)
  tab.click("Add these")
}

pub fn show_tab(tab: BrowserTab, name: Str) {
  label = tab.texts(css("[role=tab]")).first_where(it => it.starts_with(name)) else panic("no tab")
  tab.click(label)
}

pub fn pick(tab: BrowserTab, item: Str) {
  tab.click("Clients")
  tab.click(item)
}

// A client who begins and ends 2024 at home.
pub fn new_client(tab: BrowserTab, name: Str, home: Str = "Portugal") {
  new_client_over(tab, name, 2024, home, 2024, home)
}

fn new_client_over(
  tab: BrowserTab,
  name: Str,
  first: Int,
  starts_in: Str,
  last: Int,
  ends_in: Str,
) {
  pick(tab, "New client…")
  tab.type("Name", name)
  tab.type("First day", "{first}-01-01")
  choose_country(tab, "Began it in", starts_in)
  tab.type("Last day", "{last}-12-31")
  choose_country(tab, "Ended it in", ends_in)
  tab.click("Save")
}

// Ada's period is of whole years, and both sides have the `agreed` journeys.
pub fn open_ada(
  first: Int,
  starts_in: Str,
  last: Int,
  ends_in: Str,
  agreed: [Str],
  tickets_only: [Str] = [],
) -> BrowserTab {
  tab = open_tab("/")
  new_client_over(tab, "Ada", first, starts_in, last, ends_in)
  rows = agreed.map(it => "diary, {it}\nticket, {it}") + tickets_only.map(it => "ticket, {it}")
  paste_rows(tab, rows.join("\n"))
  tab
}

// Ada moves to Portugal in the middle of 2024, and her period runs to the end of 2025.
pub fn open_the_move(and_then: [Str] = [], tickets_only: [Str] = []) -> BrowserTab {
  agreed = ["US, 2024-06-30, PT, 2024-07-01"].list() + and_then.list()
  open_ada(2024, "US", 2025, "PT", agreed, tickets_only: tickets_only)
}

pub const maximum_field = "Maximum exclusion, in dollars"

pub fn choose_year(tab: BrowserTab, year: Str = "2024", maximum: Str = "126500") {
  tab.click("Tax year")
  tab.type("Year", year)
  if not maximum.is_empty() { tab.type(maximum_field, maximum) }
  tab.click("Save")
}

// The year and the maximum that the form opens on.
pub fn saved_tax_year(tab: BrowserTab) -> (Text, Text) {
  tab.click("Tax year")
  fields = (tab.value("Year"), tab.value(maximum_field))
  tab.click("Cancel")
  fields
}

// Whether the whole of an element shows in the open dialog, without scrolling.
pub fn is_in_sight(tab: BrowserTab, target: Str) -> Bool {
  (frame, box) = (tab.bounding_box(css("dialog")), tab.bounding_box(target))
  frame.y <= box.y and box.y + box.height <= frame.y + frame.height
}

// The firmly and the possibly covered days, each with its dollars if they're shown.
pub fn covered(tab: BrowserTab) -> Text { tab.texts(css("#covered b")).join(" ") }

// The window on the screen, with its result and counts.
pub fn window_shown(tab: BrowserTab) -> Text {
  "{tab.texts(css("#window-dates")).join("")}: {counts(tab)}"
}

// After the move she flies to America and has no return on record, and then visits France.
pub const lost_return: List<Str> = [
  "PT, 2024-08-10, US, 2024-08-10",
  "PT, 2024-09-20, FR, 2024-09-20",
  "FR, 2024-09-23, PT, 2024-09-23",
]

pub fn confirm_lost_return(tab: BrowserTab) {
  tab.click("Confirm the missing trip…")
  type_journey(tab, "US", "2024-08-19", "PT", "2024-08-19")
  tab.click("Confirm ruling")
}

pub const three_visits: List<Str> = [
  "PT, 2024-10-01, US, 2024-10-01",
  "US, 2024-10-05, PT, 2024-10-05",
  "PT, 2025-03-01, US, 2025-03-01",
  "US, 2025-03-12, PT, 2025-03-12",
  "PT, 2025-11-01, US, 2025-11-01",
  "US, 2025-11-10, PT, 2025-11-10",
]

pub const clear_button = "Clear the harmless gaps…"

// Rows for trips to Spain and France in this year, and to America in 2024. In each, the diary is a
// day off the ticket at one end.
pub fn three_trips(year: Int, home_on: Str) -> Text {
  [
    ("PT", "ES", "{year}-03-03", "{year}-03-04"),
    ("ES", "PT", "{year}-03-09", "{year}-03-09"),
    ("PT", "FR", "{year}-05-10", "{year}-05-10"),
    ("FR", "PT", "{year}-05-13", "{year}-05-14"),
    ("PT", "US", "2024-08-11", "2024-08-10"),
    ("US", "PT", "{home_on}", "{home_on}"),
  ]
    .map(((from, to, noted, flown)) => {
      "diary, {from}, {noted}, {to}, {noted}\nticket, {from}, {flown}, {to}, {flown}"
    })
    .join("\n")
}

pub fn open_three_trips(home_on: Str = "2024-08-20") -> BrowserTab {
  tab = open_tab("/")
  new_client(tab, "Ada")
  paste_rows(tab, three_trips(2024, home_on))
  tab
}
