// What the page shows of a ruling, once later records have opened a gap beside it.
import test_tabs { BrowserTab, css }
import ../helpers { counts, open_ada, paste_rows }

with test_tabs

// Rows for a visit to America in 2024.
fn visit(source: Str, leaves: Str, returns: Str) -> Text {
  "{source}, PT, 2024-{leaves}, US, 2024-{leaves}\n{source}, US, 2024-{returns}, PT, 2024-{returns}"
}

fn open_with_february() -> BrowserTab {
  open_ada(2024, "PT", 2024, "PT", [
    "PT, 2024-02-01, US, 2024-02-01",
    "US, 2024-02-20, PT, 2024-02-20",
  ])
}

fn follow(tab: BrowserTab, side: Str) {
  tab.click("Follow the {side}…")
  tab.click("Confirm ruling")
}

fn open_with_late_tickets() -> BrowserTab {
  tab = open_with_february()
  paste_rows(tab, visit("diary", "06-01", "06-30"))
  follow(tab, "documents")
  expect counts(tab) == "Met 346 346"
  paste_rows(tab, visit("ticket", "06-01", "06-30"))
  expect counts(tab) == "Undecided 316 346" and tab.count(css(".gap")) == 1
  tab
}

const june: List<Text> = [
  "Set aside by ruling 1",
  "Diary: Left Portugal on Jun 1, 2024",
  "Diary: Arrived in the United States on Jun 1, 2024",
  "Diary: Left the United States on Jun 30, 2024",
  "Diary: Arrived in Portugal on Jun 30, 2024",
]

test "tickets that come late are shown beside the diary's records that a ruling set aside" {
  tab = open_with_late_tickets()
  expect not tab.screen().contains("isn't in the diary") and not tab.is_visible("No record")
  expect tab.texts(css(".gap .set-aside :is(h4, p)")) == june
  expect tab.texts(css(".gap button"))
    == ["Reopen ruling 1", "Follow the documents…", "Add a document…"]

  tab.click("Follow the documents…")
  expect tab.texts(css("dialog .set-aside :is(h4, p)")) == june
  tab.click("Confirm ruling")
  expect counts(tab) == "Not met 316 316" and tab.count(css(".gap")) == 0
}

test "a ruling can be reopened from the gap, and one Undo brings back both" {
  tab = open_with_late_tickets()
  tab.click("Reopen ruling 1")
  expect counts(tab) == "Not met 316 316" and tab.count(css(".gap")) == 0
  tab.click("Undo")
  expect counts(tab) == "Undecided 316 346" and tab.is_visible("Rulings (1)")
  expect tab.texts(css(".gap .set-aside :is(h4, p)")) == june
}
