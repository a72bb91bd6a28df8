import test_tabs { open_tab }
import ../helpers { counts, follow, new_client, open_ada, paste_rows, september_gap }

with test_tabs

const rows = """
  diary, PT, 2024-02-20, US, 2024-02-20
  diary, US, 2024-03-01, PT, 2024-03-02
  diary, US, 2024-03-01, PT, 2024-03-02
  """

// February 20 to March 2 is 12 days in a leap year.
test "rows are added all together or not at all, and repeats are skipped" {
  tab = open_tab("/")
  new_client(tab, "Ada")
  tab.click("Paste rows")
  tab.type("Rows", "{rows}\nticket, Narnia, 2024-02-20")
  tab.click("Add these")
  expect tab.is_visible("Line 4: “Narnia” isn't in the list of countries.")

  tab.type("Rows", rows)
  tab.click("Add these")
  expect tab.is_visible("Added 4 records. Skipped 2 repeats.") and counts(tab) == "Met 354 366"
  expect tab.is_visible(
    "There are no tickets or stamps yet, so the firm days rest on the diary alone."
  )
  tab.click("Undo")
  expect tab.is_visible("Start with the diary")
}

fn september_rows(note: Str) -> Text {
  "ticket, PT, 2025-09-24, US, 2025-09-24, {note}\nticket, US, 2025-09-27, PT, 2025-09-28, {note}"
}

test "a boarding pass for a flight whose booking was set aside puts its days back in doubt" {
  tab = open_tab("/")
  follow(tab, "diary", gap: september_gap)
  expect counts(tab) == "Undecided 325 351"

  // The same spreadsheet can be pasted again without undoing the ruling.
  paste_rows(tab, september_rows("Booked by her employer"))
  expect counts(tab) == "Undecided 325 351"
  expect tab.is_visible(
    "A ruling has set aside some of those repeats. If they're other documents, say which in their notes."
  )

  paste_rows(tab, september_rows("Boarding pass"))
  expect counts(tab) == "Undecided 320 351"
}

fn with_ditto_marks() -> Text {
  journeys = [
    "PT,2024-03-01,ES,2024-03-01,Work",
    "ES,2024-03-05,PT,2024-03-05,\"",
    "PT,2024-06-01,US,2024-06-01,Family",
    "US,2024-08-01,PT,2024-08-01,\"",
  ]
  ["diary", "ticket"].flat_map(source => journeys.map(it => "{source},{it}")).join("\n")
}

test "ditto marks refuse the whole paste, which stays in the form to be put right" {
  text = with_ditto_marks().replace(",", each(",", "\t"))
  tab = open_ada(text)
  expect tab.is_visible("Line 2 can't be read. Check its quotation marks.")
  expect tab.value("Rows") == text and tab.is_visible("Start with the diary")

  tab.type("Rows", text.replace("\"", "same"))
  tab.click("Add these")
  expect tab.is_visible("Added 16 records.") and counts(tab) == "Not met 304 304"
}
