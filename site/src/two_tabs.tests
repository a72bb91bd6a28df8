// Work in two tabs at once: forms, Undo, a tab that has missed a save, and saves that fail.
import test_tabs { BrowserTab, css, in_row, open_tab }
import ./helpers {
  choose_country, choose_year, clear_button, clients_of, counts, follow, june_gap, new_client,
  on_both_sides, open_ada, paste_rows, pick, rows_from, saved_tax_year, september_gap, show_tab,
  three_trips, type_journey, visit,
}

with test_tabs

const overtaken = "That has just been changed in another tab."
const departure = "ticket: Left Portugal on Jun 1, 2024"
const to_america = "PT, 2024-12-20, US, 2024-12-20"
const day_trip = """
  diary, PT, 2024-02-01, ES, 2024-02-01
  diary, ES, 2024-02-01, PT, 2024-02-01
  ticket, PT, 2024-02-02, ES, 2024-02-02
  ticket, ES, 2024-02-02, PT, 2024-02-02
  """

// Ada has visited Spain, and both sides have any later journeys too.
fn two_tabs(and_then: [Text] = []) -> (BrowserTab, BrowserTab) {
  (open_ada(on_both_sides(visit("ES", "06-01", "06-03") + and_then)), open_tab("/"))
}

fn end_in_america(tab: BrowserTab) {
  tab.click("Client and period")
  choose_country(tab, "Ended it in", "US")
  tab.click("Save")
}

fn set_threshold(tab: BrowserTab) {
  tab.click("Counting rule")
  tab.type("Threshold, in days", "300")
  tab.click("Save")
}

fn open_correction(tab: BrowserTab, record: Str) {
  show_tab(tab, "Records")
  tab.click("Correct {record}")
}

fn correct_date(tab: BrowserTab, record: Str, date: Str) {
  open_correction(tab, record)
  tab.type("Departure date", date)
  tab.click("Save")
}

fn is_overtaken(tab: BrowserTab) -> Bool {
  tab.count(css("dialog")) == 0 and tab.is_visible(overtaken)
}

test "the period's form closes when another tab changes where it ended" {
  (one, other) = two_tabs()
  expect counts(one) == "Met 366 366"
  one.click("Client and period")
  end_in_america(other)
  expect is_overtaken(one) and not other.is_visible(overtaken)
  expect counts(one) == "Undecided 154 366" and counts(other) == "Undecided 154 366"
}

test "the rule's form closes when another tab changes the threshold" {
  (one, other) = two_tabs()
  one.click("Counting rule")
  set_threshold(other)
  expect is_overtaken(one) and not other.is_visible(overtaken)
  one.click("Counting rule")
  expect one.value("Threshold, in days") == "300"
}

test "the tax year's form closes when another tab changes just the maximum" {
  (one, other) = two_tabs()
  choose_year(one)
  one.click("Tax year")
  choose_year(other, maximum: "120000")
  expect is_overtaken(one) and saved_tax_year(one) == ("2024", "120,000")
}

test "the tax year's form closes when another tab moves the period off the year chosen in it" {
  (one, other) = two_tabs()
  retype(one, "Client and period", "Last day", "2025-01-31")
  year = each("2024", "2025")
  one.click("Tax year")
  one.type("Year", year)
  retype(other, "Client and period", "Last day", "2024-12-31")
  expect is_overtaken(one) == (year == "2025")
}

test "a correction closes when another tab corrects that record" {
  (one, other) = two_tabs()
  open_correction(one, departure)
  correct_date(other, departure, "2024-05-31")
  expect is_overtaken(one) and not other.is_visible(overtaken)
  expect counts(one) == "Met 364 366" and counts(other) == "Met 364 366"
}

test "a form closes in a tab that has only just been opened, and has saved nothing" {
  (one, fresh) = two_tabs()
  fresh.click("Client and period")
  end_in_america(one)
  expect is_overtaken(fresh)
}

test "a new name outlasts a record that another tab adds, and both are kept" {
  (one, other) = two_tabs()
  one.click("Client and period")
  one.type("Name", "Ada King")
  paste_rows(other, "diary, {to_america}")
  one.click("Save")
  for tab in [one, other] {
    expect tab.texts(css("h1")) == ["Ada King"] and counts(tab) == "Met 354 366"
  }
}

// The gap has the same dates with the return as without it.
test "a ruling's form doesn't set aside a return that another tab has since added" {
  (one, other) = two_tabs(and_then: [to_america])
  one.click("Confirm the missing trip…")
  paste_rows(other, "ticket, US, 2024-12-28, PT, 2024-12-28")
  expect is_overtaken(one)
}

// The first ruling confirms just the arrival in America, which leaves the gap's dates as they were.
test "a ruling's form doesn't confirm again what another tab has reopened" {
  (one, other) = two_tabs()
  paste_rows(one, "diary, {to_america}\nticket, PT, 2024-12-20, ,")
  one.click("Confirm the missing trip…")
  one.click("Add travel that no record shows")
  one.click("Confirm ruling")
  one.click("Confirm the missing trip…")
  show_tab(other, "Rulings")
  other.click("Reopen ruling 1")
  expect is_overtaken(one)
}

test "two tabs keep each other's rulings, and a gap isn't ruled on twice" {
  (one, other) = (open_tab("/"), open_tab("/"))
  follow(one, "diary", gap: june_gap)
  one.click(in_row(september_gap, "Follow the documents…"))
  follow(other, "diary", gap: september_gap)
  expect one.is_visible("That has just been changed in another tab.")
  expect not one.is_visible("Confirm ruling") and one.is_disabled("Undo")
  expect counts(one) == "Undecided 329 351" and counts(other) == "Undecided 329 351"
}

// The gap runs from March 1 to the end of the year with or without the diary's return, so the
// dialog stays open.
test "a return that's deleted while the dialog is open isn't confirmed unseen" {
  out = on_both_sides(["PT, 2024-03-01, US, 2024-03-01"])
  one = open_ada(out + "diary, US, 2024-03-11, PT, 2024-03-12")
  one.click("Follow the diary…")

  other = open_tab("/")
  show_tab(other, "Records")
  other.click("Delete diary: Left the United States on Mar 11, 2024")
  other.click("Delete diary: Arrived in Portugal on Mar 12, 2024")
  expect one.texts(css(".point .what"))
    == ["Left Portugal on Mar 1, 2024", "Arrived in the United States on Mar 1, 2024"]

  one.click("Confirm ruling")
  expect counts(other) == "Undecided 60 366"
  expect one.is_visible("This would change nothing. Untick a record, or add what's missing.")
}

test "a form isn't saved to another client when its own is deleted in a second tab" {
  tab = open_tab("/")
  new_client(tab, "Ada")
  tab.click("Add travel")
  expect tab.is_visible("Save")
  other = open_tab("/")
  pick(other, "Delete this client…")
  other.click("Delete")
  expect not tab.is_visible("Save") and counts(tab) == "Undecided 320 351"
}

test "the clearing's form closes when another tab changes the threshold, and makes no ruling" {
  one = open_ada(three_trips())
  other = open_tab("/")
  one.click(clear_button)
  retype(other, "Counting rule", "Threshold, in days", "356")
  expect is_overtaken(one) and one.is_visible("Rulings (0)")
  expect counts(one) == "Undecided 355 356"
}

test "the clearing's form stays open when another tab changes another client" {
  one = open_ada(three_trips())
  other = open_tab("/")
  one.click(clear_button)
  make(:another_client, other)
  one.click("Confirm")
  expect one.is_visible("Settled 3 gaps. None left in this window.")
  expect one.is_visible("Rulings (3)") and other.has_text(css("#question"), "300 full days")
}

test "two tabs that are both asked don't clear the gaps twice" {
  one = open_ada(three_trips())
  other = open_tab("/")
  for tab in [one, other] { tab.click(clear_button) }
  other.click("Confirm")
  expect is_overtaken(one) and one.is_visible("Rulings (3)")
}

test "Undo outlasts another tab's work on another client, and takes away only its own change" {
  (one, other) = two_tabs()
  paste_rows(one, "diary, {to_america}")
  pick(other, "Nora Whitlock (example)")
  set_threshold(other)
  expect counts(one) == "Met 354 366" and not one.is_disabled("Undo")
  one.click("Undo")
  expect counts(one) == "Met 366 366" and other.has_text(css("#question"), "300 full days")
}

test "Undo is cleared when another tab adds a record for this client" {
  (one, other) = two_tabs()
  paste_rows(one, "diary, {to_america}")
  paste_rows(other, "ticket, {to_america}")
  expect one.is_disabled("Undo")
}

table Form   | opener: Str                                    | field: Str             | typed: Str                  | button: Str {
  details    | "Client and period"                            | "Name"                 | "Ada King"                  | "Save"
  rule       | "Counting rule"                                | "Threshold, in days"   | "310"                       | "Save"
  tax_year   | "Tax year"                                     | "Year"                 | "2024"                      | "Save"
  correction | "Correct ticket: Left Portugal on Jun 1, 2024" | "Note"                 | "TP 1012"                   | "Save"
  ruling     | "Confirm the missing trip…"                    | "Reason, for the file" | "She rang."                 | "Confirm ruling"
  travel     | "Add travel"                                   | "Note"                 | "By air"                    | "Save"
  pasting    | "Paste rows"                                   | "Rows"                 | "stamp, , , ES, 2024-06-01" | "Add these"
}

type Change =
  | name
  | period
  | threshold
  | presence
  | tax_year
  | record_date
  | record_note
  | record_deleted
  | another_record
  | added_elsewhere
  | added_in_gap
  | corrected_in_gap
  | another_client
  | client_deleted

fn retype(tab: BrowserTab, opener: Str, field: Str, text: Str) {
  tab.click(opener)
  tab.type(field, text)
  tab.click("Save")
}

fn make(change: Change, tab: BrowserTab) {
  if change is :record_note | :record_deleted | :corrected_in_gap { show_tab(tab, "Records") }
  match change {
    :name => retype(tab, "Client and period", "Name", "Ada Byron")
    :period => retype(tab, "Client and period", "Last day", "2025-01-31")
    :threshold => set_threshold(tab)
    :presence => retype(tab, "Counting rule", "How much of the day", "any_part")
    :tax_year => choose_year(tab)
    :record_date => correct_date(tab, departure, "2024-05-31")
    :record_note => retype(tab, "Correct {departure}", "Note", "Rebooked")
    :record_deleted => tab.click("Delete {departure}")
    :another_record => correct_date(tab, "diary: Left Portugal on Jun 1, 2024", "2024-05-31")
    :added_elsewhere => paste_rows(tab, "stamp, ES, 2024-06-03, ,")
    :added_in_gap => paste_rows(tab, "ticket, US, 2024-12-28, PT, 2024-12-28")
    :corrected_in_gap =>
      retype(tab, "Correct diary: Left Portugal on Dec 20, 2024", "Source", "stamp")
    :another_client => {
      pick(tab, "Nora Whitlock (example)")
      set_threshold(tab)
    }
    :client_deleted => {
      pick(tab, "Delete this client…")
      tab.click("Delete")
    }
  }
}

// A ruling's gap runs to the end of the period.
table is_editing(form: Form, change: Change) -> Bool {
  :details    | :name or :period        => true
  :rule       | :threshold or :presence => true
  :tax_year   | :tax_year               => true
  :correction | :record_date or :record_note or :record_deleted => true
  :ruling     | :period or :added_in_gap or :corrected_in_gap => true
  :details or :rule or :tax_year or :correction or :ruling | :client_deleted => true
  _           | _                       => false
}

fn saved_by(tab: BrowserTab) -> Text {
  tab.stored(:local, "clients") else panic("nothing is saved")
}

fn fill_in(form: Form, tab: BrowserTab) {
  if form == :correction { show_tab(tab, "Records") }
  tab.click(form.opener)
  if form is :ruling | :travel { type_journey(tab, "US", "2024-12-27", "PT", "2024-12-27") }
  tab.type(form.field, form.typed)
}

test "a form closes if another tab changes what it edits, and else saves as if opened afterward" {
  set_time_limit(120s)
  (form, change) = (Form.all[each(0..Form.all.size)], Change.all[each(0..Change.all.size)])
  (one, other) = two_tabs(and_then: [to_america])
  fill_in(form, one)
  make(change, other)
  changed = saved_by(other)
  expect one.is_visible(overtaken) == is_editing(form, change)
  if is_editing(form, change) or change == :client_deleted {
    expect one.count(css("dialog")) == 0
    return
  }

  expect one.value(form.field) == form.typed
  other.close()
  one.click(form.button)
  expect one.count(css("dialog")) == 0 and not one.is_visible(overtaken)

  with_both = saved_by(one)
  one.store(:local, "clients", changed)
  fill_in(form, one)
  one.click(form.button)
  expect with_both != changed and saved_by(one) == with_both
}

test "the clearing's form closes at any change to its client" {
  set_time_limit(120s)
  change = Change.all[each(0..Change.all.size)]
  (one, other) = two_tabs(and_then: [to_america])
  paste_rows(one, day_trip)
  one.click(clear_button)
  make(change, other)
  is_changed = change != :another_client
  expect is_overtaken(one) == is_changed and one.is_visible("This settles 1 gap.") != is_changed
}

// Ada's file has one step to undo, and one to redo.
fn two_tabs_with_steps() -> (BrowserTab, BrowserTab) {
  (one, other) = two_tabs(and_then: [to_america])
  retype(one, "Client and period", "Name", "Ada King")
  retype(one, "Client and period", "Name", "Ada Lovelace")
  one.click("Undo")
  (one, other)
}

test "Undo and Redo are cleared just when another tab changes or deletes this client" {
  set_time_limit(120s)
  change = Change.all[each(0..Change.all.size)]
  (one, other) = two_tabs_with_steps()
  make(change, other)
  is_cleared = change != :another_client
  expect (one.is_disabled("Undo"), one.is_disabled("Redo")) == (is_cleared, is_cleared)
}

test "Undo and Redo leave alone whatever another tab does with its other clients" {
  set_time_limit(120s)
  (one, other) = two_tabs_with_steps()
  match each("reopen", "open", "add", "delete") {
    "reopen" => pick(other, "Ada King")
    "open" => pick(other, "Nora Whitlock (example)")
    "add" => new_client(other, "Bea")
    else => {
      pick(other, "Nora Whitlock (example)")
      make(:client_deleted, other)
    }
  }

  saved = saved_by(other)
  expect not one.is_disabled("Undo") and not one.is_disabled("Redo")
  one.click("Redo")
  expect saved_by(one) == saved.replace("Ada King", "Ada Lovelace")
  one.click("Undo")
  one.click("Undo")
  expect saved_by(one) == saved.replace("Ada King", "Ada")
}

// Takes back the change, and saves it again without the first tab's hearing, once that has begun.
fn miss(change: Change, begin: fn(BrowserTab)) -> (BrowserTab, Text) {
  (one, other) = two_tabs(and_then: [to_america])
  before = saved_by(one)
  make(change, other)
  changed = saved_by(other)
  other.close()
  one.store(:local, "clients", before)
  begin(one)
  one.store(:local, "clients", changed, is_heard: false)
  (one, changed)
}

// A tab that's frozen, or in the back/forward cache, isn't told of other tabs' saves.
test "a form that missed another tab's change to what it edits saves nothing" {
  set_time_limit(120s)
  (form, change) = each(
    (Form.details, Change.period),
    (Form.rule, Change.presence),
    (Form.tax_year, Change.tax_year),
    (Form.correction, Change.record_date),
    (Form.ruling, Change.added_in_gap),
    (Form.ruling, Change.period),
    (Form.rule, Change.client_deleted),
  )
  (tab, changed) = miss(change, it => fill_in(form, it))
  tab.click(form.button)
  expect is_overtaken(tab) and saved_by(tab) == changed
  expect not tab.screen().contains("Corrected the record")
    and not tab.screen().contains("Ruling made")
}

test "a clearing that missed another tab's change saves nothing" {
  set_time_limit(120s)
  (tab, changed) = miss(each(Change.record_note, Change.client_deleted), it => {
    paste_rows(it, day_trip)
    it.click(clear_button)
  })

  tab.click("Confirm")
  expect is_overtaken(tab) and saved_by(tab) == changed and not tab.screen().contains("Settled")
}

test "Undo doesn't take back another tab's change that this one missed" {
  set_time_limit(120s)
  (tab, changed) = miss(:threshold, it => paste_rows(it, "stamp, , , ES, 2024-06-01"))
  if each(false, true) { paste_rows(tab, "stamp, ES, 2024-06-03, ,") }
  tab.click("Undo")
  expect saved_by(tab) == changed and tab.is_disabled("Undo")
}

test "changes that couldn't be saved aren't lost by looking for another tab's" {
  (one, _) = two_tabs()
  one.set_storage_full(true)
  paste_rows(one, "diary, {to_america}")
  set_threshold(one)
  expect counts(one) == "Met 354 366" and one.has_text(css("#question"), "300 full days")
  one.click("Undo")
  expect counts(one) == "Met 354 366" and one.has_text(css("#question"), "330 full days")
}

test "a paste that missed another tab's change counts just its own rows, or is dropped with its client" {
  set_time_limit(120s)
  change = each(Change.added_in_gap, Change.client_deleted)
  (tab, changed) = miss(change, it => fill_in(:pasting, it))
  tab.click("Add these")
  if change == :client_deleted {
    expect tab.count(css("dialog")) == 0 and saved_by(tab) == changed
    expect not tab.screen().contains("Skipped")
  } else {
    expect tab.is_visible("Added 1 record.")
  }
}

const not_saved = "Your changes couldn't be saved on this device."

fn february(source: Str) -> Text { rows_from(source, visit("US", "02-01", "02-20")) }

test "once there's room, the next change saves all that wasn't saved, and keeps another tab's client" {
  one = open_tab("/")
  new_client(one, "Ada")
  other = open_tab("/")
  one.set_storage_full(true)
  paste_rows(one, february("diary"))
  expect one.is_visible(not_saved)
  one.set_storage_full(false)
  new_client(other, "Bea")
  paste_rows(one, february("ticket"))
  for tab in [one, other] {
    expect clients_of(tab) == ["Nora Whitlock (example)", "Ada", "Bea"]
  }

  one.reload()
  pick(one, "Ada")
  expect one.is_visible("Records (8)") and counts(one) == "Met 346 346"
}

fn is_told_of_a_clash(tab: BrowserTab) -> Bool {
  tab.texts(css(".toast")).any(it => it.starts_with("Another tab also changed"))
}

type Work = edits_ada | edits_nora | adds_a_client | deletes_ada

// Does some work that leaves this mark in the file, unless it's a deletion.
fn work_in(tab: BrowserTab, work: Work, mark: Str) {
  if work == :edits_nora { pick(tab, "Nora Whitlock (example)") }
  match work {
    :edits_ada | :edits_nora => retype(tab, "Counting rule", "Threshold, in days", mark)
    :adds_a_client => {
      new_client(tab, "Client {mark}")
      retype(tab, "Counting rule", "Threshold, in days", mark)
    }
    :deletes_ada => make(:client_deleted, tab)
  }
}

test "whatever two tabs do around a failed save, both end with the work of both, and a clash is told" {
  set_time_limit(120s)
  (unsaved, theirs) = (Work.all[each(0..Work.all.size)], Work.all[each(0..Work.all.size)])
  (one, other) = two_tabs()
  one.set_storage_full(true)
  work_in(one, unsaved, "301")
  one.set_storage_full(false)
  work_in(other, theirs, "302")
  year = if unsaved is :edits_nora | :deletes_ada { 2025 } else { 2024 }
  paste_rows(one, "stamp, , , ES, {year}-06-01, Page 303")

  saved = saved_by(other)
  expect saved.contains(`"threshold":301`) == (unsaved != :deletes_ada)
  expect saved.contains(`"threshold":302`) == (theirs != :deletes_ada)
  expect saved.contains("Page 303") and clients_of(one) == clients_of(other)

  // The tab is still on the client that it was working on.
  if unsaved != :deletes_ada { expect one.has_text(css("#question"), "301 full days") }
  is_clash = (unsaved, theirs) is (:edits_ada, :edits_ada | :deletes_ada)
    | (:deletes_ada, :edits_ada)
    | (:edits_nora, :edits_nora)
  expect is_told_of_a_clash(one) == is_clash
  if [unsaved, theirs].has(:deletes_ada) { expect clients_of(one).has("Ada") == is_clash }
  expect one.texts(css("h1"))[0].ends_with("(second copy)") == (is_clash and unsaved == theirs)
}

test "work that still doesn't fit beside another tab's is saved once it does" {
  set_time_limit(120s)
  (one, other) = two_tabs()
  for (threshold, name) in [("301", "Bea"), ("302", "Cleo")] {
    one.set_storage_full(true)
    retype(one, "Counting rule", "Threshold, in days", threshold)
    one.set_storage_full(false)
    new_client(other, name)
  }

  paste_rows(one, february("diary"))
  expect not is_told_of_a_clash(one)
  one.click("Undo")
  one.reload()
  expect clients_of(one) == ["Nora Whitlock (example)", "Ada", "Bea", "Cleo"]
  pick(one, "Ada")
  expect one.has_text(css("#question"), "302 full days") and one.is_visible("Records (8)")
}

// Bea and Cleo are given the same id, each in her own tab.
test "a client that couldn't be saved isn't taken for one that another tab has added" {
  set_time_limit(120s)
  (one, other) = two_tabs()
  one.set_storage_full(true)
  new_client(one, "Bea")
  one.set_storage_full(false)
  new_client(other, "Cleo")
  is_deleted = each(true, false)
  if is_deleted { make(:client_deleted, one) } else { pick(one, "Bea") }
  expect clients_of(other)[2..].join(", ") == if is_deleted { "Cleo" } else { "Cleo, Bea" }
  expect is_deleted or one.texts(css("h1")) == ["Bea"]
}

test "a change that couldn't be saved is kept if room is made by emptying the browser's storage" {
  (one, other) = two_tabs()
  other.close()
  one.set_storage_full(true)
  set_threshold(one)
  one.set_storage_full(false)
  one.store(:local, "clients", none)
  paste_rows(one, february("diary"))
  one.reload()
  expect one.has_text(css("#question"), "300 full days") and one.is_visible("Records (12)")
}
