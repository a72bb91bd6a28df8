import test_tabs { css, open_tab }
import ./helpers { counts, follow, june_gap, new_client, september_gap }

with test_tabs

// From February 11, 2025, the example has 14 days away in June on either account. In doubt are 4
// more in June, 5 in September, and 22 from December 19 to January 9.
test "the example opens on its best window, which is undecided" {
  tab = open_tab("/")
  expect tab.texts(css("#question"))
    == ["Are there 330 full days in foreign countries in twelve months?"]
  expect tab.texts(css("#outcome, #window-dates")) == ["Undecided", "Feb 11, 2025 – Feb 10, 2026"]
  expect tab.texts(css("#counts dd")) == ["320", "351"]
  expect tab.texts(css("#split li"))
    == ["320 qualifying", "31 uncertain", "14 nonqualifying", "365 dates in all"]
  expect tab.is_visible("The firm count is 10 days short of 330, with 31 days still uncertain.")
  expect tab.is_visible("Start here: Missing trip from the United States to Portugal ↓")
}

test "Undo and Redo step through the changes, by button or by key" {
  tab = open_tab("/")
  expect tab.is_disabled("Undo")
  follow(tab, "diary", gap: june_gap)
  follow(tab, "diary", gap: september_gap)
  expect counts(tab) == "Undecided 329 351"
  tab.click("Undo")
  expect counts(tab) == "Undecided 324 351"
  tab.press("ctrl+z")
  expect counts(tab) == "Undecided 320 351" and tab.is_disabled("Undo")
  tab.press("ctrl+shift+z")
  tab.reload()
  expect counts(tab) == "Undecided 324 351"
}

test "Undo doesn't reach from one client to another" {
  tab = open_tab("/")
  follow(tab, "diary", gap: june_gap)
  new_client(tab, "Ada")
  expect tab.is_disabled("Undo")
}

test "the page fits a phone" {
  tab = open_tab("/")
  tab.resize(360, 800)
  expect not tab.overflows_horizontally(css("html"))
  (table, sheet) = (tab.bounding_box(css("#countries table")), tab.bounding_box(css("#countries")))
  expect table.x + table.width <= sheet.x + sheet.width
}

test "saved text that can't be read is reported" {
  tab = open_tab("/")
  tab.store(:local, "clients", "\{\"all\": []}")
  tab.reload()
  expect tab.is_visible(
    "The clients that this browser had saved couldn't be read, so this is the example."
  )
}

test "clicking and typing at random breaks nothing" {
  set_time_limit(180s)
  open_tab("/").run_random_steps(60)
}

test "the meter is drawn to scale, with its mark at the threshold" {
  tab = open_tab("/")
  meter = tab.bounding_box(css(".meter"))
  day = meter.width / 365.0
  expect tab.bounding_boxes(css(".meter span")).map(it => (it.width / day).round())
    == [320.0, 31.0, 14.0]
  expect ((tab.bounding_box(css(".meter b")).x - meter.x) / day).round() == 330.0
}
