import test_tabs { css, open_tab }

with test_tabs

test "the grid has each of the window's dates once, in its own color" {
  tab = open_tab("/")
  expect tab.count(css(".month i")) == 365
  expect ["qualifying", "uncertain", "nonqualifying"].map(it => tab.count(css(".month .is-{it}")))
    == [320, 31, 14]
  expect tab.texts(css(".month .firm")).join(" ") == "Firm 18 31 30 31 12 31 31 25 31 30 18 22 10"
  expect tab.attribute(css("[data-date='2025-06-26']"), "data-tip")
    == "Jun 26, 2025: uncertain. Diary: Portugal. Documents: United States → in transit."
}

test "each date is under its day of the month" {
  tab = open_tab("/")
  fifteenth = tab.bounding_box(css(".heading span", text: "15")).x
  for date in ["2025-02-15", "2025-12-15"] {
    expect tab.bounding_box(css("[data-date='{date}']")).x == fifteenth
  }
}
