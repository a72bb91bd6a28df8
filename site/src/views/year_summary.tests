import test_tabs { BrowserTab, css }
import ../helpers {
  Years, choose_year, covered, on_both_sides, open_ada, open_the_move, saved_tax_year, visit,
  window_shown,
}

with test_tabs

fn cited(tab: BrowserTab) -> List<Text> { tab.texts(css("#cited li > *")) }

test "the move's best window gives way to the one that has most of the year" {
  tab = open_the_move()
  expect window_shown(tab) == "Jul 2, 2024 – Jul 1, 2025: Met 365 365"
  expect tab.count(css("#tax-year")) == 0

  tab.type("Window start", "3")
  choose_year(tab)
  expect tab.texts(css("#covered dd"))
    == ["218 of 366 days", "$75,346 of $126,500", "218 of 366 days", "$75,346 of $126,500"]
  expect tab.has_text(css("#tax-year"), "Only windows within the period were tried.")
  expect cited(tab) == ["May 28, 2024 – May 27, 2025", "218 days of 2024"]
  expect window_shown(tab) == "May 28, 2024 – May 27, 2025: Met 330 330"

  tab.type("Window start", "3")
  expect covered(tab) == "218 $75,346 218 $75,346"

  choose_year(tab, year: "2025", maximum: "")
  expect tab.texts(css("#covered dd")) == ["365 of 365 days", "365 of 365 days"]
  expect cited(tab) == ["Jan 1 – Dec 31, 2025", "365 days of 2025"]

  choose_year(tab, year: "None", maximum: "")
  expect window_shown(tab) == "Jul 2, 2024 – Jul 1, 2025: Met 365 365"
}

fn open_with_visit(leaves: Str, returns: Str) -> BrowserTab {
  tab = open_ada(on_both_sides(visit("US", leaves, returns)), over: Years {
    first: 2023,
    last: 2025,
  })

  choose_year(tab)
  tab
}

test "two windows cover a year that isn't met by itself, and a click goes to either" {
  tab = open_with_visit("06-01", "07-20")
  expect covered(tab) == "366 $126,500 366 $126,500"
  expect cited(tab) == [
    "Jul 7, 2023 – Jul 6, 2024",
    "188 days of 2024",
    "Jun 16, 2024 – Jun 15, 2025",
    "199 days of 2024",
  ]
  expect window_shown(tab) == "Jun 16, 2024 – Jun 15, 2025: Met 330 330"

  tab.click("Jul 7, 2023 – Jul 6, 2024")
  expect window_shown(tab) == "Jul 7, 2023 – Jul 6, 2024: Met 330 330"
  tab.type("Window start", "365")
  expect window_shown(tab) == "Jan 1 – Dec 31, 2024: Not met 316 316"
  tab.click("Go to the best window")
  expect window_shown(tab) == "Jun 16, 2024 – Jun 15, 2025: Met 330 330"
}

test "of two cited windows that have as much of the year, the earlier is the best" {
  tab = open_with_visit("05-01", "08-31")
  expect covered(tab) == "314 $108,527 314 $108,527"
  expect cited(tab) == [
    "Jun 6, 2023 – Jun 5, 2024",
    "157 days of 2024",
    "Jul 28, 2024 – Jul 27, 2025",
    "157 days of 2024",
  ]
  expect window_shown(tab) == "Jun 6, 2023 – Jun 5, 2024: Met 330 330"
}

test "with no window to cite, the best is one that touches the year, though another is met" {
  tab = open_ada(on_both_sides(["PT, 2024-03-01, US, 2024-03-01"]), over: Years {
    first: 2023,
    last: 2025,
    ends_in: "US",
  })

  expect window_shown(tab) == "Mar 1, 2023 – Feb 29, 2024: Met 366 366"
  choose_year(tab, year: "2025", maximum: "130000")
  expect covered(tab) == "0 $0 0 $0" and cited(tab).is_empty()
  expect tab.is_visible("None, as no window that touches 2025 is met.")
  expect window_shown(tab) == "Jan 2, 2024 – Jan 1, 2025: Not met 59 59"

  tab.click("Client and period")
  tab.type("Last day", "2024-12-31")
  tab.click("Save")
  expect tab.count(css("#tax-year")) == 0
  tab.click("Undo")
  expect saved_tax_year(tab) == ("2025", "130,000") and covered(tab) == "0 $0 0 $0"
}

test "another threshold has its own covered days, and no dollars" {
  tab = open_the_move()
  choose_year(tab)
  for (threshold, expected) in [("300", "248 248"), ("330", "218 $75,346 218 $75,346")] {
    tab.click("Counting rule")
    tab.type("Threshold, in days", threshold)
    tab.click("Save")
    expect covered(tab) == expected
  }
}

test "the printed report has the year, and the windows to cite" {
  tab = open_the_move()
  choose_year(tab)
  tab.set_printing(true)
  expect tab.is_visible("Tax year 2024") and covered(tab) == "218 $75,346 218 $75,346"
  expect cited(tab) == ["May 28, 2024 – May 27, 2025", "218 days of 2024"]
}
