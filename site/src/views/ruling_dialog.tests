import test_tabs { BrowserTab, css, in_row, open_tab }
import ../helpers { counts, follow, is_in_sight, june_gap, open_ada, paste_rows, show_tab }

with test_tabs

fn type_return(tab: BrowserTab, leaves: Str, lands: Str) {
  tab.type("Departure date", leaves)
  tab.type("Arrival date", lands)
}

test "following a side narrows the counts as its preview said" {
  (button, preview, after) = each(
    ("Follow the diary…", "320 → 324 351 → 351", "Undecided 324 351"),
    ("Follow the documents…", "320 → 320 351 → 347", "Undecided 320 347"),
  )
  tab = open_tab("/")
  tab.click(in_row(june_gap, button))
  expect tab.texts(css("#preview dd"))[..2].join(" ") == preview
  tab.click("Confirm ruling")
  expect counts(tab) == after and not tab.is_visible(june_gap)
  tab.reload()
  expect counts(tab) == after
}

test "a missing return has no dates until the adviser gives them, and no effect until she confirms" {
  tab = open_tab("/")
  tab.click("Confirm the missing trip…")
  expect ["Departure from", "Departure date", "Arrival in", "Arrival date"].map(it => tab.value(it))
    == ["United States", "", "Portugal", ""]
  tab.click("Confirm ruling")
  expect tab.is_visible("Give the date of departure.")

  type_return(tab, "2025-12-29", "2025-12-30")
  expect tab.texts(css("#preview dd")) == ["320 → 330", "351 → 339", "Met"]
  tab.click("Cancel")
  expect counts(tab) == "Undecided 320 351"

  tab.click("Confirm the missing trip…")
  expect tab.value("Departure date") == ""
  type_return(tab, "2025-12-29", "2025-12-30")
  tab.click("Confirm ruling")
  expect counts(tab) == "Met 330 339" and tab.count(css("#requests p")) == 0
}

test "the form offers the missing trip, though another break comes first in its gap" {
  tab = open_ada("diary, PT, 2024-03-01, US, 2024-03-01\nstamp, , , US, 2024-03-01")
  expect tab.texts(css(".gap h3")) == ["Missing trip from the United States to Portugal"]
  tab.click("Confirm the missing trip…")
  expect (tab.value("Departure from"), tab.value("Arrival in")) == ("United States", "Portugal")
  type_return(tab, "2024-03-11", "2024-03-12")
  tab.click("Confirm ruling")
  expect counts(tab) == "Met 354 354"
}

test "a return one day later leaves the threshold undecided" {
  tab = open_tab("/")
  tab.click("Confirm the missing trip…")
  type_return(tab, "2025-12-30", "2025-12-31")
  tab.click("Confirm ruling")
  expect counts(tab) == "Undecided 329 338"
}

test "a return outside its gap is refused, and so is a ruling that changes nothing" {
  tab = open_tab("/")
  tab.click("Confirm the missing trip…")
  type_return(tab, "2025-01-02", "2025-01-03")
  tab.click("Confirm ruling")
  expect tab.is_visible("The departure has to be within Dec 19, 2025 – Jan 9, 2026.")
  tab.click("Add travel that no record shows")
  tab.click("Confirm ruling")
  expect tab.is_visible("This would change nothing. Untick a record, or add what's missing.")
}

test "ticks that contradict each other are shown not to close the gap" {
  tab = open_tab("/")
  tab.click(in_row(june_gap, "Follow the diary…"))
  expect tab.is_visible("This closes the gap.")
  expect tab.texts(css(".point small")) == ["Diary", "Diary", "Ticket", "Ticket, Stamp"]
  expect tab.texts(css(".point.rejected q")) == ["Rebooked flight", "Rebooked flight"]
  tab.click("Left the United States on Jun 26, 2025")
  expect tab.is_visible("This leaves 5 days of the gap in dispute.")
}

test "a ticket that contradicts a confirmed return puts its days back in doubt" {
  tab = open_tab("/")
  tab.click("Confirm the missing trip…")
  type_return(tab, "2025-12-27", "2025-12-28")
  tab.click("Confirm ruling")
  expect tab.texts(css(".toast")) == ["Ruling made: 332 firm, 341 possible, met. ×"]

  paste_rows(tab, "ticket, US, 2026-01-02, PT, 2026-01-03")
  expect counts(tab) == "Undecided 326 342"
  tab.click("Confirm the missing trip…")
  expect tab.is_disabled("Left the United States on Dec 27, 2025")
  expect tab.is_visible("To untick what an earlier ruling confirmed, reopen it under Rulings.")
}

// The trip takes 41 days from the first windows, and none from the last.
test "a ruling leaves the window where its preview had it, even if another is now better" {
  tab = open_tab("/")
  paste_rows(tab, "diary, PT, 2025-03-01, GU, 2025-03-01\ndiary, GU, 2025-04-10, PT, 2025-04-10")
  follow(tab, "diary", gap: "No documents for the trip to Guam")
  expect counts(tab) == "Not met 279 310"
  tab.click("Go to the best window")
  expect tab.texts(css("#counts dd"))[0] == "301"
}

test "the buttons and the preview stay in sight once the missing trip has its dates" {
  tab = open_tab("/")
  tab.resize(1280, 800)
  tab.click("Confirm the missing trip…")
  type_return(tab, "2025-12-29", "2025-12-30")
  expect is_in_sight(tab, "Confirm ruling") and is_in_sight(tab, "Cancel")
  expect is_in_sight(tab, css("#preview"))
}

test "Enter in a field confirms the ruling, with its reason" {
  tab = open_tab("/")
  tab.click(in_row(june_gap, "Follow the diary…"))
  tab.type("Reason, for the file", " She rang. ")
  tab.press("enter")
  expect counts(tab) == "Undecided 324 351"
  show_tab(tab, "Rulings")
  expect tab.is_visible("Reason: She rang.")
}
