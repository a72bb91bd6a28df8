import test_tabs { css, open_tab }

with test_tabs

test "the trips are paired, with each side's dates" {
  tab = open_tab("/")
  expect tab.is_visible("Trips (18)")
  expect tab.texts(css("#trips tbody tr:has(.warning)")) == [
    "Portugal → Spain Apr 17, 2025 — No documents",
    "Spain → Portugal Apr 21, 2025 — No documents",
    "United States → Portugal Jun 22 – Jun 23, 2025 Jun 26 – Jun 27, 2025 Dates differ",
    "Portugal → United States — Sep 24, 2025 Not in diary",
    "United States → Portugal — Sep 27 – Sep 28, 2025 Not in diary",
  ]
}
