import test_tabs { css, in_row, open_tab }
import ../helpers { counts, june_gap, show_tab }

with test_tabs

test "a ruling is listed with its reason, and reopening it brings its gap back" {
  tab = open_tab("/")
  tab.click(in_row(june_gap, "Follow the documents…"))
  tab.type("Reason, for the file", "The stamp is clear.")
  tab.click("Confirm ruling")
  expect tab.texts(css("#trips tbody tr:nth-child(5)"))
    == ["United States → Portugal Jun 26 – Jun 27, 2025 Jun 26 – Jun 27, 2025 Settled by ruling"]

  show_tab(tab, "Rulings")
  expect tab.texts(css(".rulings p")) == [
    "Confirmed: Left the United States on Jun 26, 2025",
    "Confirmed: Arrived in Portugal on Jun 27, 2025",
    "Diary set aside: Left the United States on Jun 22, 2025",
    "Diary set aside: Arrived in Portugal on Jun 23, 2025",
    "Reason: The stamp is clear.",
  ]
  tab.click("Reopen ruling 1")
  expect counts(tab) == "Undecided 320 351" and tab.is_visible("Rulings (0)")
}
