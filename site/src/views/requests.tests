// The list of documents to ask for.
import test_tabs { BrowserTab, css, open_tab }
import ../helpers {
  connection, choose_year, confirm_lost_return, counts, covered, lost_return, on_both_sides,
  open_ada, open_the_move, rows_from, three_visits, visit, window_shown,
}

with test_tabs

test "only the documents that could change the result are asked for" {
  tab = open_tab("/")
  papers: List<Text> = [
    "Ticket or stamp for United States → Portugal, at some time in Dec 19, 2025 – Jan 9, 2026",
    "Boarding pass, or the client's word, for Portugal → United States, Sep 24, 2025",
    "Boarding pass, or the client's word, for United States → Portugal, Sep 27 – Sep 28, 2025",
    "Boarding pass for United States → Portugal, to choose between Jun 22 – Jun 23, 2025 and Jun 26 – Jun 27, 2025",
  ]
  expect tab.texts(css("#requests p")) == papers
  expect tab.texts(css("#requests b")) == ["22 days", "5 days", "4 days"]
  tab.click("Copy list")
  expect tab.copied() == "Could you look for these?\n- {papers.join("\n- ")}"

  tab.type("Window start", "181")
  expect tab.count(css("#requests p")) == 0
    and tab.has_text(css("#no-requests"), "Another window does better")
  expect tab.texts(css(".gap .stake b"))[2..] == ["Outside this window", "Outside this window"]
}

const out = "PT, 2024-03-01, US, 2024-03-01"
const back = "US, 2024-03-11, PT, 2024-03-12"

const missing_return =
  "Ticket or stamp for United States → Portugal, at some time in Mar 1 – Dec 31, 2024"

test "a return that neither side has is asked for, though only one side has the trip out" {
  is_in_diary = each(true, false)
  tab = open_ada(rows_from(if is_in_diary { "diary" } else { "ticket" }, [out]))
  paper = if is_in_diary { "Ticket or stamp" } else { "Boarding pass, or the client's word," }
  papers: List<Text> = [missing_return, "{paper} for Portugal → United States, Mar 1, 2024"]
  expect counts(tab) == "Undecided 60 366"
  expect tab.texts(css("#requests p")) == papers and tab.texts(css("#requests b")) == ["306 days"]
  tab.click("Copy list")
  expect tab.copied() == "Could you look for these?\n- {papers.join("\n- ")}"
}

test "a return that one side has is asked for just once, by its own dates" {
  is_in_diary = each(true, false)
  tab = open_ada(
    on_both_sides([out]) + rows_from(if is_in_diary { "diary" } else { "ticket" }, [back])
  )
  paper = if is_in_diary { "Ticket or stamp" } else { "Boarding pass, or the client's word," }
  expect tab.texts(css("#requests p"))
    == ["{paper} for United States → Portugal, Mar 11 – Mar 12, 2024"]
}

test "two returns that are both missing are each asked for, with no choice between them" {
  again = "PT, 2024-03-20, US, 2024-03-20"
  tab = open_ada(
    on_both_sides([out, again])
      + "diary, US, 2024-03-05, PT, 2024-03-06\nticket, US, 2024-03-25, PT, 2024-03-26"
  )
  expect counts(tab) == "Undecided 60 366"
  expect tab.texts(css("#requests p")) == [
    "Ticket or stamp for United States → Portugal, Mar 5 – Mar 6, 2024",
    "Boarding pass, or the client's word, for United States → Portugal, Mar 25 – Mar 26, 2024",
  ]
  expect tab.texts(css("#trips .badge")) == ["Agreed", "No documents", "Agreed", "Not in diary"]
}

test "the travel on one date is asked for once" {
  rows: List<Text> = [
    "PT, 2024-06-01, ES, 2024-06-01",
    "ES, 2024-06-01, ,",
    "US, 2024-06-01, ,",
    "ES, 2024-09-01, PT, 2024-09-01",
  ]
  tab = open_ada(on_both_sides(rows))
  expect counts(tab) == "Undecided 273 366"
  expect tab.texts(css("#requests p")).filter(it => it.ends_with(" Jun 1, 2024"))
    == ["Tickets or stamps for all travel on Jun 1, 2024"]
}

test "a connection isn't taken for a round trip, and the trips that it leaves missing are asked for" {
  tab = open_ada(each(on_both_sides(connection), rows_from("ticket", connection)))
  expect counts(tab) == "Undecided 0 366"
  expect tab.texts(css("#requests p"))
      .filter(it => it.contains("at some time") or it.contains(", on "))
    == [
      "Ticket or stamp for Portugal → Spain, at some time in Jan 1 – Jun 1, 2024",
      "Ticket or stamp for United States → Portugal, at some time in Jun 1 – Dec 31, 2024",
      "Ticket or stamp for United States → Spain, on Jun 1, 2024",
    ]
}

// The rest are about the papers, and their gaps, that bear on the tax year.
fn badges(tab: BrowserTab) -> List<Text> { tab.texts(css(".gap .badge")) }

// The date at the end of each paper.
fn asked_for(tab: BrowserTab) -> List<Text> {
  tab.texts(css("#requests p")).map(it => Text(it.split_text(", ").list().reversed()[1]))
}

test "a missing return that could add to the year is asked for, though the window is met" {
  tab = open_the_move(and_then: lost_return)
  expect tab.count(css("#requests p")) == 0
  choose_year(tab)
  expect covered(tab) == "137 $47,351 218 $75,346"
  expect window_shown(tab) == "Aug 17, 2024 – Aug 16, 2025: Met 330 365"
  expect badges(tab) == ["Could add up to 81 days of 2024"]
  paper = "Ticket or stamp for United States → Portugal, at some time in Aug 10 – Sep 20, 2024"
  expect tab.texts(css("#requests p")) == [paper]
  expect tab.texts(css("#requests .worth")) == ["up to 81 days of 2024"]
  tab.click("Copy list")
  expect tab.copied() == "Could you look for these?\n- {paper}"

  confirm_lost_return(tab)
  expect covered(tab) == "208 $71,890 208 $71,890" and tab.count(css("#requests p")) == 0
  tab.click("Go to the best window")
  expect window_shown(tab) == "Jun 7, 2024 – Jun 6, 2025: Met 330 330"
}

test "the gaps that add most to the year come first, whichever window is showing" {
  tab = open_the_move(and_then: three_visits)
  choose_year(tab)
  expect covered(tab) == "201 $69,471 218 $75,346"
  expect window_shown(tab) == "Jun 14, 2024 – Jun 13, 2025: Met 330 347"
  for start in ["165", "0", "366"] {
    tab.type("Window start", start)
    expect badges(tab) == [
      "Could add up to 12 days of 2024",
      "Could add up to 5 days of 2024",
      "Can't change this result",
    ]
    expect asked_for(tab) == ["Mar 1", "Mar 12", "Oct 1", "Oct 5"]
  }
}

// At 345, the last window is undecided by March's 12 days and November's 10.
test "the window's own gaps and papers follow the year's, with none twice" {
  tab = open_the_move(and_then: three_visits)
  choose_year(tab)
  tab.click("Counting rule")
  tab.type("Threshold, in days", "345")
  tab.click("Save")
  tab.type("Window start", "366")
  expect window_shown(tab) == "Jan 1 – Dec 31, 2025: Undecided 343 365"
  expect badges(tab) == [
    "Could add up to 12 days of 2024",
    "Could add up to 5 days of 2024",
    "Could meet the threshold alone",
  ]
  expect asked_for(tab) == ["Mar 1", "Mar 12", "Oct 1", "Oct 5", "Nov 1", "Nov 10"]
  expect tab.texts(css("#requests .worth"))
    == ["up to 12 days of 2024", "up to 5 days of 2024", "up to 10 days"]
}

test "gaps that add nothing alone matter together, and are listed by date" {
  // June's is the longer visit in the ticket's case, and the shorter in the other.
  (june, october) = each(("05", "04"), ("04", "05"))
  tickets = visit("US", "06-01", "06-{june}") + visit("US", "10-01", "10-{october}")
  tab = open_ada(on_both_sides(visit("US", "02-01", "03-05")) + rows_from("ticket", tickets))
  choose_year(tab)
  expect window_shown(tab) == "Jan 1 – Dec 31, 2024: Undecided 323 332"
  expect covered(tab) == "0 $0 366 $126,500" and tab.count(css("#cited li")) == 0
  expect badges(tab) == List.filled(2, Text("Matters for 2024 together with others"))
  expect asked_for(tab) == ["Jun 1", "Jun {june[1..]}", "Oct 1", "Oct {october[1..]}"]
  expect tab.texts(css("#requests .worth")) == List.filled(2, Text("for 2024, with others"))
}

// The example's trip to Spain is in its undecided windows, but counts the same either way.
test "a gap that has no uncertain day doesn't bear on the year" {
  tab = open_tab("/")
  choose_year(tab, year: "2025", maximum: "")
  expect badges(tab)[..3].all(it => it.contains("2025"))
  expect badges(tab)[3..] == ["Can't change this result"]
  expect tab.texts(css(".gap h3"))[3] == "No documents for the trip to Spain"
}
