// What the page shows of a ruling, once later records have opened a gap beside it.
import test_tabs { BrowserTab, css }
import ../helpers {
  counts, follow, on_both_sides, open_ada, paste_rows, rows_from, trip_rows, visit,
}

with test_tabs

fn in_america(source: Str, leaves: Str, returns: Str) -> Text {
  rows_from(source, visit("US", leaves, returns))
}

const february = on_both_sides(visit("US", "02-01", "02-20"))

fn open_with_late_tickets() -> BrowserTab {
  tab = open_ada(february)
  paste_rows(tab, in_america("diary", "06-01", "06-30"))
  follow(tab, "documents")
  expect counts(tab) == "Met 346 346"
  paste_rows(tab, in_america("ticket", "06-01", "06-30"))
  expect counts(tab) == "Undecided 316 346" and tab.count(css(".gap")) == 1
  tab
}

const june: List<Text> = [
  "Set aside by ruling 1",
  "Diary: Left Portugal on Jun 1, 2024",
  "Diary: Arrived in the United States on Jun 1, 2024",
  "Diary: Left the United States on Jun 30, 2024",
  "Diary: Arrived in Portugal on Jun 30, 2024",
]

test "tickets that come late are shown beside the diary's records that a ruling set aside" {
  set_time_limit(120s)
  tab = open_with_late_tickets()
  expect not tab.screen().contains("isn't in the diary") and not tab.is_visible("No record")
  expect tab.texts(css(".gap .set-aside :is(h4, p)")) == june
  expect tab.texts(css(".gap button"))
    == ["Reopen ruling 1", "Follow the documents…", "Add a document…"]

  tab.click("Follow the documents…")
  expect tab.texts(css("dialog .set-aside :is(h4, p)")) == june
  tab.click("Confirm ruling")
  expect counts(tab) == "Not met 316 316" and tab.count(css(".gap")) == 0
}

test "a ruling can be reopened from the gap, and one Undo brings back both" {
  tab = open_with_late_tickets()
  tab.click("Reopen ruling 1")
  expect counts(tab) == "Not met 316 316" and tab.count(css(".gap")) == 0
  tab.click("Undo")
  expect counts(tab) == "Undecided 316 346" and tab.is_visible("Rulings (1)")
  expect tab.texts(css(".gap .set-aside :is(h4, p)")) == june
}

test "a gap has the records of each ruling, and the rest are numbered anew when one is reopened" {
  set_time_limit(120s)
  tab = open_ada(in_america("diary", "06-01", "06-10") + in_america("diary", "06-20", "06-30"))
  follow(tab, "documents", gap: "Jun 1 – Jun 10, 2024 · 10 uncertain days in this window")
  follow(tab, "documents")
  paste_rows(tab, in_america("ticket", "06-01", "06-30"))
  expect counts(tab) == "Met 336 366"
  expect tab.texts(css(".gap h3")) == ["A ruling has set aside records of this travel"]
  expect tab.texts(css(".gap .says-diary p")) == ["Set aside, as below"]
  expect tab.texts(css(".gap .set-aside :is(h4, button)"))
    == ["Set aside by ruling 1", "Reopen ruling 1", "Set aside by ruling 2", "Reopen ruling 2"]
  expect trip_rows(tab) == [
    "Portugal → United States | Set aside | Jun 1, 2024 | Records set aside",
    "United States → Portugal | Set aside | Jun 30, 2024 | Records set aside",
  ]

  tab.click("Reopen ruling 1")
  expect counts(tab) == "Met 336 356"
  expect tab.texts(css(".gap .set-aside :is(h4, p)")) == [
    "Set aside by ruling 1",
    "Diary: Left Portugal on Jun 20, 2024",
    "Diary: Arrived in the United States on Jun 20, 2024",
    "Diary: Left the United States on Jun 30, 2024",
    "Diary: Arrived in Portugal on Jun 30, 2024",
  ]
}

test "a break says that only what a ruling set aside is in it" {
  tab = open_ada(in_america("diary", "06-01", "06-30") + "ticket, PT, 2024-06-01, US, 2024-06-01")
  tab.click("Follow the diary…")
  tab.click("Left the United States on Jun 30, 2024")
  tab.click("Arrived in Portugal on Jun 30, 2024")
  tab.click("Confirm ruling")
  expect counts(tab) == "Undecided 152 366"
  expect tab.texts(css(".gap .break")) == [
    "Diary and Documents: The client arrives in the United States on Jun 1, 2024, and next ends the period in Portugal, with only what a ruling set aside in between.",
  ]
}

// Each way in which the page can say that a side lacks a trip, or one end of it.
const denials: List<Str> = [
  "isn't in the diary", "Not in diary", "No documents", "No record", "—", "Missing trip",
  "with nothing in between.", "Only one end", "One end missing",
]

fn denied(tab: BrowserTab) -> List<Str> {
  said = tab.texts(css("#standing, .gap, #requests, #trips tbody")).join(" ")
  denials.filter(it => said.contains(it))
}

// The later records are of the same visit, whether their dates are the same, or within or around
// the first ones, or a day off.
test "neither side is said to lack a visit that was set aside, or can be followed there" {
  set_time_limit(120s)
  (early, side, late, other) =
    each(("diary", "diary", "ticket", "documents"), ("stamp", "documents", "diary", "diary"))
  (first, then) = each(
    (("06-01", "06-30"), ("06-01", "06-30")),
    (("06-01", "06-30"), ("06-01", "06-20")),
    (("06-01", "06-30"), ("06-10", "06-20")),
    (("06-10", "06-20"), ("06-01", "06-30")),
    (("06-01", "06-20"), ("06-10", "06-30")),
    (("06-01", "06-01"), ("06-02", "06-02")),
  )
  tab = open_ada(february)
  paste_rows(tab, in_america(early, first.0, first.1))
  expect denied(tab).size == 4 - Int(side == "diary")
  follow(tab, other)
  paste_rows(tab, in_america(late, then.0, then.1))
  expect denied(tab) == [] and tab.count(css(".gap .set-aside p")) == 4
  expect tab.is_visible("Follow the {other}…") and not tab.is_visible("Follow the {side}…")
}

test "a return isn't called missing if a ruling set it aside, or one end of it" {
  set_time_limit(120s)
  ends: List<Str> = [
    "Left the United States on Jun 30, 2024",
    "Arrived in Portugal on Jun 30, 2024",
  ]
  unticked = each(ends, ends[..1].list(), ends[1..].list())
  tab = open_ada(february)
  paste_rows(tab, in_america("diary", "06-01", "06-30") + "ticket, PT, 2024-06-01, US, 2024-06-01")
  expect denied(tab).has("Missing trip") and denied(tab).has("with nothing in between.")
  tab.click("Follow the diary…")
  for end in unticked { tab.click(end) }
  tab.click("Confirm ruling")
  expect denied(tab) == [] and tab.count(css(".gap .set-aside p")) == unticked.size
}

test "a side that also has records in force can be followed, but isn't said to lack the rest" {
  set_time_limit(120s)
  tab = open_with_late_tickets()
  paste_rows(tab, "diary, PT, 2024-06-10, ES, 2024-06-10\ndiary, ES, 2024-06-12, PT, 2024-06-12")
  expect tab.texts(css(".gap .set-aside :is(h4, p)")) == june
  expect tab.is_visible("Follow the diary…") and not tab.screen().contains("Not in diary")
}

test "a ruling on another visit doesn't keep the page from saying what a side does lack" {
  set_time_limit(120s)
  (leaves, returns) =
    each(("03-01", "03-05"), ("05-20", "05-31"), ("05-30", "05-30"), ("07-01", "07-09"))
  tab = open_ada(february)
  paste_rows(tab, in_america("diary", leaves, returns))
  follow(tab, "documents")
  paste_rows(tab, in_america("ticket", "06-01", "06-30"))
  expect denied(tab) == ["isn't in the diary", "Not in diary", "No record", "—"]
  expect tab.is_visible("Follow the diary…") and tab.count(css(".set-aside")) == 0
}
