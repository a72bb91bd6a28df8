import test_tabs { BrowserTab, css, in_row }
import ../helpers {
  Years, choose_year, clear_button, counts, covered, follow, is_in_sight, on_both_sides, open_ada,
  open_the_move, paste_rows, show_tab, stays, three_trips, window_shown,
}

with test_tabs

fn clear(tab: BrowserTab, reason: Str = "") {
  tab.click(clear_button)
  tab.type("Reason, for the file", reason)
  tab.click("Confirm")
}

fn asked(tab: BrowserTab) -> List<Text> { tab.texts(css("#preview dd, #preview p")) }

fn gap_dates(tab: BrowserTab) -> List<Text> {
  tab.texts(css(".gap .stake")).map(it => Text(it.cut_text(" · ").0))
}

// Each ruling's first line and its last.
fn rulings(tab: BrowserTab) -> List<Text> {
  show_tab(tab, "Rulings")
  tab.texts(css("[role=tabpanel] .rulings :is(p:first-of-type, p:last-of-type)"))
    .chunks(2)
    .map(it => it.join(" | "))
}

const march = "Confirmed: Left Portugal on Mar 4, 2024"
const may = "Confirmed: Left France on May 14, 2024"
const august = "Confirmed: Left Portugal on Aug 10, 2024"
const usual = "Reason: Followed the documents"

test "three harmless gaps get a ruling each, in date order, and the stays are all settled" {
  tab = open_ada(three_trips())
  expect counts(tab) == "Met 355 356"
  tab.click(clear_button)
  expect asked(tab) == ["355 → 355", "356 → 355", "Met", "This settles 3 gaps."]
  tab.click("Confirm")
  expect tab.is_visible("Settled 3 gaps. None left in this window.")
  expect not tab.is_visible(clear_button) and tab.count(css("dialog")) == 0

  tab.reload()
  expect counts(tab) == "Met 355 355"
  expect rulings(tab) == ["{march} | {usual}", "{may} | {usual}", "{august} | {usual}"]
  expect stays(tab) == [
    "Portugal |  | Mar 4, 2024 | 63",
    "Spain | Mar 4, 2024 | Mar 9, 2024 | 4",
    "Portugal | Mar 9, 2024 | May 10, 2024 | 61",
    "France | May 10, 2024 | May 14, 2024 | 3",
    "Portugal | May 14, 2024 | Aug 10, 2024 | 87",
    "United States | Aug 10, 2024 | Aug 20, 2024 | 9",
    "Portugal | Aug 20, 2024 |  | 133",
  ]
}

test "one Undo takes them all back, one Redo restores them, and each can be reopened" {
  tab = open_ada(three_trips())
  clear(tab, reason: "  ")
  tab.click("Undo")
  expect (gap_dates(tab).size, rulings(tab).size, counts(tab)) == (3, 0, "Met 355 356")
  tab.click("Redo")
  expect (gap_dates(tab).size, rulings(tab).size) == (0, 3)

  tab.click("Reopen ruling 2")
  expect gap_dates(tab) == ["May 13 – May 14, 2024"]
  tab.click(clear_button)
  expect asked(tab).last() == "This settles 1 gap."
  tab.type("Reason, for the file", " Client agrees ")
  tab.press("enter")
  expect tab.is_visible("Settled 1 gap. None left in this window.")
  expect rulings(tab)
    == ["{march} | {usual}", "{august} | {usual}", "{may} | Reason: Client agrees"]
}

test "it saves just what following the documents for each gap would have" {
  tab = open_ada(three_trips())
  clear(tab)
  together = tab.stored(:local, "clients")
  tab.click("Undo")
  for place in ["Spain", "Portugal", "the United States"] {
    tab.click(in_row("Dates differ for the trip to {place}", "Follow the documents…"))
    tab.type("Reason, for the file", "Followed the documents")
    tab.click("Confirm ruling")
  }

  expect tab.stored(:local, "clients") == together
}

test "a gap that could decide the result is left, with its papers" {
  tab = open_ada(three_trips(home_on: "2024-09-15"))
  papers = tab.texts(css("#requests p"))
  card = tab.texts(css(".gap:first-child"))
  expect counts(tab) == "Undecided 329 330" and papers.size == 1
  clear(tab)
  expect tab.is_visible("Settled 2 gaps. 1 left in this window.")
  expect counts(tab) == "Undecided 329 330" and not tab.is_visible(clear_button)
  expect tab.texts(css(".gap .badge")) == ["Could decide it either way"]
  expect tab.texts(css(".gap")) == card and tab.texts(css("#requests p")) == papers
}

test "a gap outside the window is left until the window is dragged over it" {
  tab = open_the_move(and_then: three_trips(year: 2025))
  expect window_shown(tab) == "Aug 21, 2024 – Aug 20, 2025: Met 365 365"
  expect tab.count(css(".gap .badge", text: "Can't change this result")) == 3
  clear(tab)
  expect tab.is_visible("Settled 2 gaps. None left in this window.")
  expect gap_dates(tab) == ["Aug 10 – Aug 11, 2024"] and not tab.is_visible(clear_button)

  // These start on August 12 and 11.
  tab.type("Window start", "224")
  expect not tab.is_visible(clear_button)
  tab.type("Window start", "223")
  expect tab.is_visible(clear_button)
}

test "a gap that bears on the tax year is left, and the year's figures don't change" {
  tab = open_the_move(and_then: three_trips(year: 2025))
  choose_year(tab)
  figures = ("Jun 8, 2024 – Jun 7, 2025: Met 330 331", "207 $71,545 208 $71,890")
  expect (window_shown(tab), covered(tab)) == figures
  clear(tab)
  expect tab.is_visible("Settled 2 gaps. 1 left in this window.")
  expect (window_shown(tab), covered(tab)) == figures
  expect tab.texts(css(".gap .badge")) == ["Could add up to 1 day of 2024"]
}

// The last window has least of the diary's visit. Without it, the first of 366 days is the best.
test "the window stays where it is, though another has become the best" {
  tab = open_ada(on_both_sides(["PT, 2023-02-20, US, 2023-02-20"]), over: Years { first: 2023 })
  paste_rows(tab, "diary, US, 2024-01-02, PT, 2024-01-02\nticket, US, 2023-02-28, PT, 2023-02-28")
  expect window_shown(tab) == "Jan 1 – Dec 31, 2024: Met 364 366"
  clear(tab)
  expect window_shown(tab) == "Jan 1 – Dec 31, 2024: Met 366 366"
  tab.click("Go to the best window")
  expect window_shown(tab) == "Mar 1, 2023 – Feb 29, 2024: Met 366 366"
}

test "Cancel and Escape change nothing, and drop what was typed" {
  tab = open_ada(three_trips())
  saved = tab.stored(:local, "clients")
  tab.click(clear_button)
  tab.type("Reason, for the file", "Client agrees")
  if each(true, false) { tab.click("Cancel") } else { tab.press("escape") }
  expect tab.count(css("dialog")) == 0 and tab.stored(:local, "clients") == saved
  tab.click(clear_button)
  expect tab.value("Reason, for the file") == ""
}

test "a harmless gap in which the documents can't be followed isn't offered, but is counted as left" {
  tab = open_ada(on_both_sides(["PT, 2024-12-20, US, 2024-12-20"]))
  expect tab.texts(css(".gap .badge")) == ["Can't change this result"]
  expect not tab.is_visible(clear_button)
  paste_rows(tab, three_trips())
  clear(tab)
  expect tab.is_visible("Settled 3 gaps. 1 left in this window.")
  expect gap_dates(tab) == ["Dec 20 – Dec 31, 2024"]
}

const four_gaps = """
  diary, PT, 2024-03-03, ES, 2024-03-03
  ticket, PT, 2024-03-04, ES, 2024-03-04
  diary, PT, 2024-06-01, US, 2024-06-01
  diary, US, 2024-06-10, PT, 2024-06-10
  ticket, PT, 2024-09-10, FR, 2024-09-10
  ticket, FR, 2024-09-13, PT, 2024-09-13
  ticket, US, 2024-12-20, PT, 2024-12-20
  """

test "a visit that one side lacks and a missing return are left for the adviser's own ruling" {
  tab = open_ada(on_both_sides([
    "ES, 2024-03-09, PT, 2024-03-09",
    "PT, 2024-12-10, US, 2024-12-10",
  ]))
  paste_rows(tab, four_gaps)
  expect counts(tab) == "Met 334 366"
  expect tab.count(css(".gap .badge", text: "Can't change this result")) == 4
  tab.click(clear_button)
  expect asked(tab) == ["334 → 334", "366 → 366", "Met", "This settles 1 gap."]
  tab.click("Confirm")
  expect tab.is_visible("Settled 1 gap. 3 left in this window.")
  expect rulings(tab) == ["{march} | {usual}"] and not tab.is_visible(clear_button)

  follow(tab, "documents", gap: "Missing trip from the United States to Portugal")
  expect counts(tab) == "Met 345 355"
}

test "the button isn't printed" {
  tab = open_ada(three_trips())
  expect tab.is_visible(clear_button)
  tab.set_printing(true)
  expect not tab.is_visible(clear_button) and tab.is_visible("Gaps that matter most")
}

test "in a small window, the form keeps its buttons and its counts in sight" {
  set_time_limit(120s)
  (width, height) = each((1280, 400), (360, 560))
  tab = open_ada(three_trips())
  tab.resize(width, height)
  tab.click(clear_button)
  expect is_in_sight(tab, "Confirm") and is_in_sight(tab, "Cancel")
  expect is_in_sight(tab, css("#preview"))
}
