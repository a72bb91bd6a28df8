// The gaps and the papers that bear on the tax year.
import test_tabs { BrowserTab, css, open_tab }
import ../helpers {
  choose_year, confirm_lost_return, covered, lost_return, on_both_sides, open_ada, open_the_move,
  rows_from, three_visits, visit, window_shown,
}

with test_tabs

fn badges(tab: BrowserTab) -> List<Text> { tab.texts(css(".gap .badge")) }

// The date at the end of each paper.
fn asked_for(tab: BrowserTab) -> List<Text> {
  tab.texts(css("#requests p")).map(it => Text(it.split_text(", ").list().reversed()[1]))
}

test "a missing return that could add to the year is asked for, though the window is met" {
  tab = open_the_move(and_then: lost_return)
  expect tab.count(css("#requests p")) == 0
  choose_year(tab)
  expect covered(tab) == "137 $47,351 218 $75,346"
  expect window_shown(tab) == "Aug 17, 2024 – Aug 16, 2025: Met 330 365"
  expect badges(tab) == ["Could add up to 81 days of 2024"]
  paper = "Ticket or stamp for United States → Portugal, at some time in Aug 10 – Sep 20, 2024"
  expect tab.texts(css("#requests p")) == [paper]
  expect tab.texts(css("#requests .worth")) == ["up to 81 days of 2024"]
  tab.click("Copy list")
  expect tab.copied() == "Could you look for these?\n- {paper}"

  confirm_lost_return(tab)
  expect covered(tab) == "208 $71,890 208 $71,890" and tab.count(css("#requests p")) == 0
  tab.click("Go to the best window")
  expect window_shown(tab) == "Jun 7, 2024 – Jun 6, 2025: Met 330 330"
}

test "the gaps that add most to the year come first, whichever window is showing" {
  tab = open_the_move(and_then: three_visits)
  choose_year(tab)
  expect covered(tab) == "201 $69,471 218 $75,346"
  expect window_shown(tab) == "Jun 14, 2024 – Jun 13, 2025: Met 330 347"
  for start in ["165", "0", "366"] {
    tab.type("Window start", start)
    expect badges(tab) == [
      "Could add up to 12 days of 2024",
      "Could add up to 5 days of 2024",
      "Can't change this result",
    ]
    expect asked_for(tab) == ["Mar 1", "Mar 12", "Oct 1", "Oct 5"]
  }
}

// At 345, the last window is undecided by March's 12 days and November's 10.
test "the window's own gaps and papers follow the year's, with none twice" {
  tab = open_the_move(and_then: three_visits)
  choose_year(tab)
  tab.click("Counting rule")
  tab.type("Threshold, in days", "345")
  tab.click("Save")
  tab.type("Window start", "366")
  expect window_shown(tab) == "Jan 1 – Dec 31, 2025: Undecided 343 365"
  expect badges(tab) == [
    "Could add up to 12 days of 2024",
    "Could add up to 5 days of 2024",
    "Could meet the threshold alone",
  ]
  expect asked_for(tab) == ["Mar 1", "Mar 12", "Oct 1", "Oct 5", "Nov 1", "Nov 10"]
  expect tab.texts(css("#requests .worth"))
    == ["up to 12 days of 2024", "up to 5 days of 2024", "up to 10 days"]
}

test "gaps that add nothing alone matter together, and are listed by date" {
  // June's is the longer visit in the ticket's case, and the shorter in the other.
  (june, october) = each(("05", "04"), ("04", "05"))
  tickets = visit("US", "06-01", "06-{june}") + visit("US", "10-01", "10-{october}")
  tab = open_ada(on_both_sides(visit("US", "02-01", "03-05")) + rows_from("ticket", tickets))
  choose_year(tab)
  expect window_shown(tab) == "Jan 1 – Dec 31, 2024: Undecided 323 332"
  expect covered(tab) == "0 $0 366 $126,500" and tab.count(css("#cited li")) == 0
  expect badges(tab) == List.filled(2, Text("Matters for 2024 together with others"))
  expect asked_for(tab) == ["Jun 1", "Jun {june[1..]}", "Oct 1", "Oct {october[1..]}"]
  expect tab.texts(css("#requests .worth")) == List.filled(2, Text("for 2024, with others"))
}

// The example's trip to Spain is in its undecided windows, but counts the same either way.
test "a gap that has no uncertain day doesn't bear on the year" {
  tab = open_tab("/")
  choose_year(tab, year: "2025", maximum: "")
  expect badges(tab)[..3].all(it => it.contains("2025"))
  expect badges(tab)[3..] == ["Can't change this result"]
  expect tab.texts(css(".gap h3"))[3] == "No documents for the trip to Spain"
}
