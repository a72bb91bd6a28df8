import test_tabs { css, open_tab }
import ../helpers { choose_country, counts, on_both_sides, open_ada, visit }

with test_tabs

test "the threshold is met when the firm days reach it, and not before" {
  (threshold, outcome) =
    each(("320", "Met"), ("321", "Undecided"), ("351", "Undecided"), ("352", "Not met"))
  tab = open_tab("/")
  tab.click("Counting rule")
  tab.type("Threshold, in days", threshold)
  tab.click("Save")
  expect counts(tab) == "{outcome} 320 351"
}

// The first window has 40 days in the United States before the move and 13 in June. In doubt are 4
// more in June, 4 in September and 13 in December.
test "days can be counted in one country, with the days of travel" {
  tab = open_tab("/")
  tab.click("Counting rule")
  tab.click("183 days in a country")
  choose_country(tab, "Country", "usa")
  tab.click("Save")
  tab.type("Window start", "0")
  expect tab.texts(css("#question"))
    == ["Are there 183 days or part days in the United States in twelve months?"]
  expect counts(tab) == "Not met 53 74"
}

test "midnights can be counted in the country where the period ends" {
  tab = open_ada(on_both_sides(visit("US", "06-01", "06-30")))
  tab.click("Counting rule")
  tab.click("183 midnights")
  tab.click("Save")
  expect tab.texts(css("#question")) == ["Are there 183 midnights in Portugal in twelve months?"]
  expect counts(tab) == "Met 337 337"
  expect tab.texts(css("#countries tbody tr")) == ["Portugal 337 337", "United States 29 29"]
}

test "a threshold that isn't a number of days is refused" {
  tab = open_tab("/")
  tab.click("Counting rule")
  for typed in ["", "0", "367", "many"] {
    tab.type("Threshold, in days", typed)
    tab.click("Save")
    expect tab.is_visible("The threshold has to be a whole number from 1 to 366.")
  }
}

test "the form opens on the rule that was saved" {
  tab = open_tab("/")
  overnight = "Count overnight journeys between foreign countries"
  tab.click("Counting rule")
  tab.click(overnight)
  tab.type("How much of the day", "The midnight at its end")
  tab.click("Save")
  expect tab.is_visible(
    "The records cover Jan 1, 2025 – Jun 30, 2026. Overnight journeys abroad count."
  )
  tab.click("Counting rule")
  expect tab.is_checked(overnight) and tab.value("How much of the day") == "at_midnight"
}
