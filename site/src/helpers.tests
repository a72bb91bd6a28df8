import test_tabs { BrowserTab, css }

// The result, the firm days and the possible days.
pub fn counts(tab: BrowserTab) -> Text { tab.texts(css("#outcome, #counts dd")).join(" ") }

pub fn choose_country(tab: BrowserTab, field: Str, name: Str) {
  tab.type(field, name)
  tab.press("enter")
}

pub fn type_journey(tab: BrowserTab, from: Str, leaves: Str, to: Str, lands: Str) {
  choose_country(tab, "Departure from", from)
  tab.type("Departure date", leaves)
  choose_country(tab, "Arrival in", to)
  tab.type("Arrival date", lands)
}

pub fn paste_rows(tab: BrowserTab, rows: Str) {
  tab.click("Paste rows")
  tab.type("Rows", rows)
  tab.click("Add these")
}

pub fn show_tab(tab: BrowserTab, name: Str) {
  label = tab.texts(css("[role=tab]")).first_where(it => it.starts_with(name)) else panic("no tab")
  tab.click(label)
}

pub fn pick(tab: BrowserTab, item: Str) {
  tab.click("Clients")
  tab.click(item)
}

// A client who begins and ends 2024 at home.
pub fn new_client(tab: BrowserTab, name: Str, home: Str = "Portugal") {
  pick(tab, "New client…")
  tab.type("Name", name)
  tab.type("First day", "2024-01-01")
  choose_country(tab, "Began it in", home)
  tab.type("Last day", "2024-12-31")
  choose_country(tab, "Ended it in", home)
  tab.click("Save")
}

// Whether the whole of an element shows in the open dialog, without scrolling.
pub fn is_in_sight(tab: BrowserTab, target: Str) -> Bool {
  (frame, box) = (tab.bounding_box(css("dialog")), tab.bounding_box(target))
  frame.y <= box.y and box.y + box.height <= frame.y + frame.height
}
