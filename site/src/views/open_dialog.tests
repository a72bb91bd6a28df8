import test_tabs { BrowserTab, css, open_tab }
import ../helpers { choose_country, counts, is_in_sight, new_client, paste_rows, show_tab }

with test_tabs

test "in a small window, every form keeps its buttons in sight, and says why it was refused" {
  set_time_limit(120s)
  (width, height) = each((1280, 400), (360, 560))
  tab = open_tab("/")
  tab.resize(width, height)
  forms: List<(Str, Str, Str)> = [
    ("Confirm the missing trip…", "Departure date", "Confirm ruling"),
    ("Add travel", "Departure date", "Save"),
    ("Paste rows", "Rows", "Add these"),
    ("Counting rule", "Threshold, in days", "Save"),
    ("Client and period", "Name", "Save"),
  ]
  for (opener, field, button) in forms {
    tab.click(opener)
    expect is_in_sight(tab, button) and is_in_sight(tab, "Cancel")
    tab.type(field, "")
    tab.click(button)
    tab.scroll_by(css("dialog"), 0.0, -2000.0)
    expect is_in_sight(tab, button) and is_in_sight(tab, css("dialog .alert"))
    tab.click("Cancel")
  }
}

const overtaken = "That has just been changed in another tab."
const departure = "ticket: Left Portugal on Jun 1, 2024"
const to_america = "PT, 2024-12-20, US, 2024-12-20"

// Ada has visited Spain.
fn two_tabs() -> (BrowserTab, BrowserTab) {
  one = open_tab("/")
  new_client(one, "Ada")
  visit = ["PT, 2024-06-01, ES, 2024-06-01", "ES, 2024-06-03, PT, 2024-06-03"]
  paste_rows(one, visit.map(it => "diary, {it}\nticket, {it}").join("\n"))
  expect counts(one) == "Met 366 366"
  (one, open_tab("/"))
}

fn end_in_america(tab: BrowserTab) {
  tab.click("Client and period")
  choose_country(tab, "Ended it in", "US")
  tab.click("Save")
}

fn set_threshold(tab: BrowserTab) {
  tab.click("Counting rule")
  tab.type("Threshold, in days", "300")
  tab.click("Save")
}

fn open_correction(tab: BrowserTab, record: Str) {
  show_tab(tab, "Records")
  tab.click("Correct {record}")
}

fn correct_date(tab: BrowserTab, record: Str, date: Str) {
  open_correction(tab, record)
  tab.type("Departure date", date)
  tab.click("Save")
}

fn is_overtaken(tab: BrowserTab) -> Bool {
  tab.count(css("dialog")) == 0 and tab.is_visible(overtaken)
}

test "the period's form closes when another tab changes where it ended" {
  (one, other) = two_tabs()
  one.click("Client and period")
  end_in_america(other)
  expect is_overtaken(one) and not other.is_visible(overtaken)
  expect counts(one) == "Undecided 154 366" and counts(other) == "Undecided 154 366"
}

test "the rule's form closes when another tab changes the threshold" {
  (one, other) = two_tabs()
  one.click("Counting rule")
  set_threshold(other)
  expect is_overtaken(one) and not other.is_visible(overtaken)
  one.click("Counting rule")
  expect one.value("Threshold, in days") == "300"
}

test "a correction closes when another tab corrects that record" {
  (one, other) = two_tabs()
  open_correction(one, departure)
  correct_date(other, departure, "2024-05-31")
  expect is_overtaken(one) and not other.is_visible(overtaken)
  expect counts(one) == "Met 364 366" and counts(other) == "Met 364 366"
}

test "a new name outlasts a record that another tab adds, and both are kept" {
  (one, other) = two_tabs()
  one.click("Client and period")
  one.type("Name", "Ada King")
  paste_rows(other, "diary, {to_america}")
  one.click("Save")
  for tab in [one, other] {
    expect tab.texts(css("h1")) == ["Ada King"] and counts(tab) == "Met 354 366"
  }
}

// The gap has the same dates with the return as without it.
test "a ruling's form doesn't set aside a return that another tab has since added" {
  (one, other) = two_tabs()
  paste_rows(one, "diary, {to_america}\nticket, {to_america}")
  one.click("Confirm the missing trip…")
  paste_rows(other, "ticket, US, 2024-12-28, PT, 2024-12-28")
  expect is_overtaken(one)
}
