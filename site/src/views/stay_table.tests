import test_tabs { css, open_tab }
import ../helpers {
  choose_year, confirm_lost_return, lost_return, new_client, open_the_move, stays, three_visits,
}

with test_tabs

test "with no year, the stays follow the window, and their dates may lie outside it" {
  tab = open_the_move()
  expect stays(tab) == ["Portugal | Jul 1, 2024 |  | 365"]
  tab.type("Window start", "0")
  expect stays(tab) == ["United States |  | Jun 30, 2024 | 181", "Portugal | Jul 1, 2024 |  | 183"]
}

test "the stays count full days, whatever the rule" {
  tab = open_the_move()
  tab.click("Counting rule")
  tab.click("183 days in a country")
  tab.click("Save")
  tab.type("Window start", "0")
  expect stays(tab) == ["United States |  | Jun 30, 2024 | 181", "Portugal | Jul 1, 2024 |  | 183"]
}

test "a missing return is an unsettled row, until it's confirmed" {
  tab = open_the_move(and_then: lost_return)
  choose_year(tab)
  expect stays(tab) == [
    "Unsettled | Aug 10, 2024 | Sep 20, 2024 | ",
    "France | Sep 20, 2024 | Sep 23, 2024 | 2",
    "Portugal | Sep 23, 2024 |  | 327",
  ]

  confirm_lost_return(tab)
  tab.click("Go to the best window")
  expect stays(tab) == [
    "United States |  | Jun 30, 2024 | 23",
    "Portugal | Jul 1, 2024 | Aug 10, 2024 | 39",
    "United States | Aug 10, 2024 | Aug 19, 2024 | 8",
    "Portugal | Aug 19, 2024 | Sep 20, 2024 | 31",
    "France | Sep 20, 2024 | Sep 23, 2024 | 2",
    "Portugal | Sep 23, 2024 |  | 256",
  ]
}

test "a crossing that only the tickets have leaves its date unsettled" {
  tab = open_the_move(and_then: three_visits)
  choose_year(tab)
  expect stays(tab) == [
    "United States |  | Jun 30, 2024 | 16",
    "Portugal | Jul 1, 2024 | Unsettled | 91",
    "Unsettled | Oct 1, 2024 | Oct 5, 2024 | ",
    "Portugal | Unsettled | Unsettled | 146",
    "Unsettled | Mar 1, 2025 | Mar 12, 2025 | ",
    "Portugal | Unsettled | Unsettled | 93",
  ]
}

test "the printed report has every stay, however many there are" {
  set_time_limit(120s)
  tab = open_tab("/")
  new_client(tab, "Ada")
  var pasted = ""
  for at in 0..60 {
    on = "2024-{(at / 10 + 2).zero_pad(2)}-{(at % 10 * 2 + 1).zero_pad(2)}"
    for source in ["diary", "ticket"] {
      pasted.add("{source}, PT, {on}, ES, {on}\n{source}, ES, {on}, PT, {on}\n")
    }
  }

  tab.click("Paste rows")
  tab.paste("Rows", pasted)
  tab.click("Add these")
  tab.set_printing(true)
  printed = stays(tab)
  expect printed.size == 121 and printed[119] == "Spain | Jul 19, 2024 | Jul 19, 2024 | 0"
}

test "the year and all four columns of the stays fit a phone" {
  set_time_limit(120s)
  tab = open_the_move(and_then: three_visits)
  choose_year(tab)
  tab.resize(360, 800)
  expect not tab.overflows_horizontally(css("html"))
  (table, sheet) = (tab.bounding_box(css("#stays table")), tab.bounding_box(css("#stays")))
  expect table.x + table.width <= sheet.x + sheet.width
}
