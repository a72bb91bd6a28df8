import test_tabs { css, in_row, open_tab }
import ../helpers { counts, follow, june_gap, show_tab, type_journey }

with test_tabs

const diary_return = "diary: Left the United States on Jun 22, 2025"

test "entering the trip that the diary forgot closes its gap" {
  tab = open_tab("/")
  tab.click("Add travel")
  type_journey(tab, "port", "2025-09-24", "usa", "2025-09-24")
  tab.click("Save and add another")
  expect (tab.value("Departure from"), tab.value("Departure date")) == ("United States", "")
  tab.click("Save and add another")
  expect tab.is_visible("Give the date of departure.")
  type_journey(tab, "US", "2025-09-27", "PT", "2025-09-28")
  tab.click("Save")
  expect counts(tab) == "Undecided 320 346" and tab.count(css(".gap")) == 3
}

test "a ticket for the missing return changes no count until the adviser follows it" {
  tab = open_tab("/")
  missing = "Missing trip from the United States to Portugal"
  tab.click(in_row(missing, "Add a document…"))
  tab.type("Departure date", "2025-12-27")
  tab.type("Arrival date", "2025-12-28")
  tab.click("Save")
  expect counts(tab) == "Undecided 320 351"
  follow(tab, "documents", gap: missing)
  expect counts(tab) == "Met 332 341"
}

test "a record that's there already is refused, and the form keeps what was typed" {
  tab = open_tab("/")
  tab.click("Add travel")
  type_journey(tab, "PT", "2025-04-17", "FR", "2025-04-17")
  tab.click("Save")
  expect tab.is_visible("That's on record already. Diary: Left Portugal on Apr 17, 2025.")
  expect tab.value("Arrival in") == "France"
}

test "correcting the diary's date moves the counts" {
  tab = open_tab("/")
  show_tab(tab, "Records")
  tab.click("Correct {diary_return}")
  expect tab.value("Note") == "Flew back on the Sunday, I think"
  tab.type("Departure date", "2025-06-21")
  tab.click("Save")
  expect tab.texts(css(".gap:nth-child(3) .says-diary small")) == ["Jun 21 – Jun 23, 2025"]
}

test "deleting a record reopens the ruling that set it aside" {
  tab = open_tab("/")
  follow(tab, "documents", gap: june_gap)
  show_tab(tab, "Records")
  expect tab.texts(css("#records tbody tr:has(.badge)")) == [
    "Jun 22, 2025 Departure United States Diary Flew back on the Sunday, I think Set aside",
    "Jun 23, 2025 Arrival Portugal Diary Flew back on the Sunday, I think Set aside",
  ]
  tab.click("Delete {diary_return}")
  expect tab.is_visible("Deleted the record. That reopened 1 ruling that rested on it.")
  expect tab.count(css(".gap")) == 4
}

test "a record that was set aside can be entered again as another document" {
  tab = open_tab("/")
  follow(tab, "diary", gap: june_gap)
  tab.click("Add travel")
  tab.type("Source", "ticket")
  type_journey(tab, "US", "2025-06-26", "PT", "2025-06-27")
  tab.type("Note", "Rebooked flight")
  tab.click("Save")
  expect tab.has_text(css("dialog .alert"), "A ruling has set it aside.")
  tab.type("Note", "Boarding pass")
  tab.click("Save")
  expect tab.count(css(".gap")) == 4

  show_tab(tab, "Records")
  tab.type(css("input[type=search]"), "Rebooked")
  tab.click("Correct ticket: Left the United States on Jun 26, 2025")
  tab.type("Note", "Rebooked flight, TP 218")
  tab.click("Save")
  expect tab.is_visible("Corrected the record.")
}
