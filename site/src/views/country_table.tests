import test_tabs { css, open_tab }

with test_tabs

// A full day in a country leaves out both days of travel, and the 22 unknown days could be
// anywhere. Portugal's firm days are the 365 less those 22, and less 5, 18, 10, 5, 8 and 5 for the
// trips.
test "each country has its firm and possible days" {
  tab = open_tab("/")
  expect tab.texts(css("#countries tbody tr")) == [
    "Portugal 292 328",
    "United States 11 39",
    "United Kingdom 8 30",
    "Morocco 6 28",
    "France 4 26",
    "Spain 0 25",
  ]
}
