import test_tabs { css, open_tab }
import ../helpers {
  Years, clear_button, confirm_trip, connection, counts, follow, on_both_sides, open_ada, rows_from,
  show_tab, trip_rows, visit,
}

with test_tabs

test "the gaps are listed by what's at stake, with what each side says" {
  tab = open_tab("/")
  expect tab.texts(css(".gap h3")) == [
    "Missing trip from the United States to Portugal",
    "The trip to the United States isn't in the diary",
    "Dates differ for the trip to Portugal",
    "No documents for the trip to Spain",
  ]
  expect tab.texts(css(".gap .stake")) == [
    "Dec 19, 2025 – Jan 9, 2026 · 22 uncertain days in this window",
    "Sep 24 – Sep 28, 2025 · 5 uncertain days in this window",
    "Jun 22 – Jun 27, 2025 · 4 uncertain days in this window",
    "Apr 17 – Apr 21, 2025 · Counts the same either way",
  ]
  expect tab.texts(css(".gap .badge")) == [
    "Could decide it either way",
    "Matters together with others",
    "Matters together with others",
    "Can't change this result",
  ]
  expect tab.texts(css(".gap:nth-child(3) .says-diary p"))
    == ["United States → Portugal Jun 22 – Jun 23, 2025"]
  expect tab.texts(css(".gap:nth-child(3) .says-documents p"))
    == ["United States → Portugal Jun 26 – Jun 27, 2025"]
}

test "the longest gap is first, and those that are as long follow by date" {
  in_diary =
    visit("US", "04-01", "04-10") + visit("US", "06-01", "06-20") + visit("US", "09-01", "09-10")
  tab = open_ada(on_both_sides(visit("US", "02-01", "02-20")) + rows_from("diary", in_diary))
  expect counts(tab) == "Undecided 306 346"
  expect tab.texts(css(".gap .badge, .gap .stake")) == [
    "Could rule it out alone",
    "Jun 1 – Jun 20, 2024 · 20 uncertain days in this window",
    "Matters together with others",
    "Apr 1 – Apr 10, 2024 · 10 uncertain days in this window",
    "Matters together with others",
    "Sep 1 – Sep 10, 2024 · 10 uncertain days in this window",
  ]
}

test "two foreign countries for the same dates make a gap that counts the same, and isn't cleared" {
  tab = open_ada(
    rows_from("diary", visit("ES", "03-01", "03-05"))
      + rows_from("ticket", visit("FR", "03-01", "03-05"))
  )
  expect counts(tab) == "Met 366 366" and not tab.is_visible(clear_button)
  expect tab.texts(css(".gap h3, .gap .stake"))
    == ["The accounts differ", "Mar 1 – Mar 5, 2024 · Counts the same either way"]
  expect trip_rows(tab) == [
    "Portugal → Spain, or Portugal → France | Mar 1, 2024 | Mar 1, 2024 | Countries differ",
    "Spain → Portugal, or France → Portugal | Mar 5, 2024 | Mar 5, 2024 | Countries differ",
  ]
}

test "a stray stamp makes an impossible sequence, which setting it aside closes" {
  tab = open_ada(on_both_sides(visit("US", "06-01", "06-10")) + "stamp, PT, 2024-05-28, ,")
  expect counts(tab) == "Met 352 357"
  expect tab.texts(css(".gap h3, .gap .stake"))
    == ["Impossible sequence", "May 28 – Jun 1, 2024 · 5 uncertain days in this window"]
  expect tab.texts(css(".gap button"))
    == ["Follow the diary…", "Rule on each record…", "Add a document…"]

  tab.click("Rule on each record…")
  tab.click("Left Portugal on May 28, 2024")
  tab.click("Confirm ruling")
  expect counts(tab) == "Met 356 356"
  expect tab.is_visible("The diary and the documents agree on every day.")
}

test "a lone ticket home makes a break from the start of the period, and there's no diary" {
  tab = open_ada("ticket, US, 2024-03-01, PT, 2024-03-01")
  expect counts(tab) == "Undecided 305 366"
  expect tab.is_visible("There's no diary yet, so the firm days rest on the documents alone.")
  expect tab.texts(css(".gap .break")) == [
    "Documents: The client starts the period in Portugal, and next leaves the United States on Mar 1, 2024, with nothing in between.",
  ]
}

const out = "PT, 2024-03-01, US, 2024-03-01"
const back = "US, 2024-03-11, PT, 2024-03-12"
const to_spain = "PT, 2024-03-20, ES, 2024-03-20"
const from_spain = "ES, 2024-03-20, PT, 2024-03-20"

test "a return that's missing before a day trip leaves only the days up to it in doubt" {
  tab = open_ada(on_both_sides([out, to_spain, from_spain]))
  expect counts(tab) == "Met 346 366"
  expect tab.texts(css(".gap h3, .gap .stake")) == [
    "Missing trip from the United States to Portugal",
    "Mar 1 – Mar 20, 2024 · 20 uncertain days in this window",
  ]

  confirm_trip(tab, "US", "2024-03-11", "PT", "2024-03-12")
  expect counts(tab) == "Met 354 354" and tab.count(css(".gap")) == 0
}

test "a day trip after a break began in the country that she next leaves" {
  trips: List<Text> = [out, to_spain, from_spain, "ES, 2024-03-25, PT, 2024-03-25"]
  tab = open_ada(on_both_sides(trips))
  expect counts(tab) == "Met 346 366"
  expect tab.texts(css(".gap h3, .gap .stake")) == [
    "Missing trip from the United States to Spain",
    "Mar 1 – Mar 20, 2024 · 20 uncertain days in this window",
  ]
}

test "a return that only the diary has, before a day trip, is all that's in doubt" {
  tab = open_ada(on_both_sides([out, to_spain, from_spain]) + rows_from("diary", [back]))
  expect counts(tab) == "Met 346 366"
  expect tab.texts(css(".gap .stake"))
    == ["Mar 1 – Mar 20, 2024 · 20 uncertain days in this window"]

  tab.click("Counting rule")
  tab.type("Threshold, in days", "350")
  tab.click("Save")
  expect counts(tab) == "Undecided 346 366"
  expect tab.texts(css("#requests p"))
    == ["Ticket or stamp for United States → Portugal, Mar 11 – Mar 12, 2024"]

  follow(tab, "diary")
  expect counts(tab) == "Met 354 354"
}

// She came home from Canada either before the day trip or after it, and the records don't say
// which.
test "a missing return that could be on either side of a day trip leaves both sides uncertain" {
  (came_home, result) = each(("2024-01-20", "Not met 9 9"), ("2024-12-20", "Met 343 343"))
  trips: List<Text> = [
    "US, 2024-01-10, CA, 2024-01-10",
    "US, 2024-12-15, CA, 2024-12-15",
    "CA, 2024-12-15, US, 2024-12-15",
  ]
  tab = open_ada(on_both_sides(trips), over: Years { starts_in: "US", ends_in: "US" })
  expect counts(tab) == "Undecided 0 357"
  expect tab.has_text(css(".gap"), "what's missing could be before that date or after it")
  expect tab.texts(css("#requests p"))
    == ["Ticket or stamp for Canada → United States, at some time in Jan 10 – Dec 31, 2024"]

  confirm_trip(tab, "CA", came_home, "US", came_home)
  expect counts(tab) == result and tab.count(css(".gap")) == 0
}

fn counts_with(rows: [Text]) -> Text { counts(open_ada(on_both_sides(rows))) }

test "two journeys that could have come in either order leave the months between them uncertain" {
  rows: List<Text> = [
    "PT, 2024-03-01, ES, 2024-03-01",
    "GB, 2024-03-01, US, 2024-03-01",
    "US, 2024-09-01, GB, 2024-09-01",
    "ES, 2024-09-01, PT, 2024-09-01",
  ]
  expect counts_with(rows) == "Undecided 181 366"
}

test "a day that could as well end with a departure leaves the stay after it uncertain" {
  departures: List<Text> = [
    "PT, 2024-06-01, ES, 2024-06-01",
    "ES, 2024-06-01, ,",
    "US, 2024-06-01, ,",
  ]
  expect counts_with(departures + ["ES, 2024-09-01, PT, 2024-09-01"]) == "Undecided 273 366"
}

test "a night that's a journey in one order and a break in another is uncertain" {
  arrivals: List<Text> = ["PT, 2024-05-31, US, 2024-06-01", ", , PT, 2024-06-01"]
  expect counts_with(arrivals + ["US, 2024-09-01, PT, 2024-09-01"]) == "Undecided 272 366"
}

test "a connection puts in doubt only the days between its neighbors" {
  rows = connection + [
    "PT, 2024-05-10, FR, 2024-05-10",
    "FR, 2024-05-20, PT, 2024-05-20",
    "PT, 2024-06-10, FR, 2024-06-10",
    "FR, 2024-06-12, PT, 2024-06-12",
  ]
  tab = open_ada(on_both_sides(rows))
  expect counts(tab) == "Met 344 366"
  expect tab.texts(css(".gap .stake"))
    == ["May 20 – Jun 10, 2024 · 22 uncertain days in this window"]
}

test "the trips that a connection leaves missing can be confirmed in either order" {
  (is_return_first, between) = each((false, "Undecided 152 366"), (true, "Not met 122 275"))
  tab = open_ada(on_both_sides(connection))
  for (is_return, after) in [(is_return_first, between), (not is_return_first, "Not met 274 274")] {
    if is_return {
      confirm_trip(tab, "US", "2024-08-30", "PT", "2024-08-31")
    } else {
      confirm_trip(tab, "PT", "2024-05-25", "ES", "2024-05-25")
    }

    expect counts(tab) == after
  }

  expect tab.count(css(".gap")) == 0
}

test "confirming the middle journey makes a connection a round trip, until that's reopened" {
  tab = open_ada(on_both_sides(connection))
  expect tab.texts(css(".gap h3, .gap .muted")) == [
    "Missing trip from Portugal to Spain",
    "The travel on Jun 1, 2024 is read as a connection. If it lacks a journey from the United States to Spain that day, confirm that one instead.",
  ]
  confirm_trip(tab, "US", "2024-06-01", "ES", "2024-06-01")
  expect counts(tab) == "Met 365 365" and tab.count(css(".gap")) == 0
  show_tab(tab, "Rulings")
  tab.click("Reopen ruling 1")
  expect counts(tab) == "Undecided 0 366"
}

// She may have flown overnight from Puerto Rico or from Spain, and March 2 counts only if it was
// Spain.
test "a threshold isn't met by a day that hangs on the order of two stopovers" {
  legs: List<Text> = [
    "PT, 2024-03-01, ES, 2024-03-01",
    "ES, 2024-03-01, PR, 2024-03-01",
    "PR, 2024-03-01, PT, 2024-03-02",
  ]
  tab = open_ada(on_both_sides(legs))
  expect counts(tab) == "Met 364 364" and tab.count(css(".gap")) == 0

  tab.click("Counting rule")
  tab.click("Count overnight journeys between foreign countries")
  tab.type("Threshold, in days", "365")
  tab.click("Save")
  expect counts(tab) == "Undecided 364 365"
  expect tab.texts(css(".gap h3, .gap .stake, .gap button"))
    == ["The order of the stopovers isn't known", "Mar 2, 2024 · 1 uncertain day in this window"]
  expect tab.texts(css("#requests p"))
    == ["Itinerary that shows where the overnight journey on Mar 2, 2024 began and ended"]
}
