import test_tabs { css, open_tab }

with test_tabs

// From February 11, 2025, the example has 14 days away in June on either account. In doubt are 4
// more in June, 5 in September, and 22 from December 19 to January 9.
test "the example opens on its best window, which is undecided" {
  tab = open_tab("/")
  expect tab.texts(css("#question"))
    == ["Are there 330 full days in foreign countries in twelve months?"]
  expect tab.texts(css("#outcome, #window-dates")) == ["Undecided", "Feb 11, 2025 – Feb 10, 2026"]
  expect tab.texts(css("#counts dd")) == ["320", "351"]
  expect tab.texts(css("#split li"))
    == ["320 qualifying", "31 uncertain", "14 nonqualifying", "365 dates in all"]
  expect tab.is_visible("The firm count is 10 days short of 330, with 31 days still uncertain.")
}
