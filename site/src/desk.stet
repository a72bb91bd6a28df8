// The adviser's clients, which are saved in the browser, and all that follows from the open one.
import json
import locale
import storage
import time { Date }
import extra/undo
import widgets/toasts
import ./dialogs
import ./example
import ./rules/bearing
import ./rules/clearing
import ./rules/clients { Clients }
import ./rules/counting { Rule }
import ./rules/coverage
import ./rules/dossier { Decision, Dossier }
import ./rules/gaps
import ./rules/period { Period }
import ./rules/reconciliation
import ./rules/records { Record }
import ./rules/stays
import ./rules/tax_year { TaxYear }

const storage_key = "clients"

live store =
  storage.slot(storage_key, Clients(example.dossier()), on.outside_change: hear_other_tab())

// What the browser held when a save last failed. This tab's unsaved changes were made to that.
var stored_at_failure: Text? = none

// Each tab can have its own client open.
var open_id = @store.value.last_opened

// The open client's earlier versions. It's cleared when another tab changes or deletes her, so that
// Undo can't erase that tab's work.
pub var history = undo.History<Dossier>.new(max_steps: 200)

// Until the adviser moves the window, it follows the best one.
var window_start: Int? = none

pub live all_clients = @store.value.all
pub live client = @all_clients.first_where(it => it.id == @open_id) else @all_clients[0]
pub live file = @client.file
pub live is_blank = @file.is_blank()
pub live is_unreadable = @store.is_unreadable
pub live found = reconciliation.reconcile(@file)
pub live findings = gaps.find(@found)
pub live covered = @file.tax_year.map(it => coverage.of(@found, it.year))
pub live best_window = @covered?.best else @found.best_window()
pub live window = if @window_start is some(day) { @found.window_from(day) } else { @best_window }
live gains = @file.tax_year.map(it => bearing.gains(@found, @findings.gaps, it.year)) else Map()
pub live stakes = bearing.put_first(gaps.rank(@found, @findings.gaps, @window), @gains)
pub live harmless = clearing.candidates(@stakes, @window.span)
pub live stay_rows = stays.rows(@found, @findings.gaps, @window.span)

// The open client as this tab last had her, which shows what another tab's save has changed.
var last_seen = @client

fn hear_other_tab() {
  if @client == @last_seen { return }
  @history.clear()
  dialogs.close_if_overtaken(@last_seen, @client, @findings.gaps)

  // Another tab can delete this client, and a form mustn't then be saved to the next one.
  if @client.id != @last_seen.id { dialogs.close() }
  @last_seen = @client
}

// A tab that's frozen misses other tabs' saves. Returns false if one of those has closed the form
// or deleted the client, so that the change in hand has to be dropped.
pub fn catch_up() -> Bool {
  form = copy dialogs.current
  id = rejoin(@client.id)
  @store.read_again()
  @client.id == id and dialogs.current == form
}

// While it has unsaved changes, the slot neither takes in another tab's save nor writes over it. So
// the two are joined here, before each change. That can renumber this tab's clients, so it returns
// the id that this one now has.
fn rejoin(id: Int) -> Int {
  if not @store.has_failed { return id }
  stored = Storage.get(:local, storage_key)
  if stored == @stored_at_failure { return id }
  base = read_clients(@stored_at_failure) else Clients(example.dossier())
  merged = @store.value.merged_with(read_clients(stored) else base, base, example.dossier())
  @open_id = merged.moved.get(@client.id) else @client.id
  @last_seen.id = @open_id
  @store.set(merged.clients)
  note_failure()
  hear_other_tab()
  for name in merged.clashes {
    toasts.show(
      "Another tab also changed {name} while this one couldn't save. Each version of the file is under Clients.",
      kind: :warning,
      duration: 0s,
    )
  }

  merged.moved.get(id) else id
}

fn read_clients(text: Text?) -> Clients? { json.try_decode<Clients>(try text) }

fn note_failure() {
  @stored_at_failure = if @store.has_failed { Storage.get(:local, storage_key) } else { none }
}

fn write<R: Owned>(make_change: pure fn(edit Clients) -> R) -> R {
  answer = @store.change(make_change)
  note_failure()
  answer
}

pub fn slide_to(day: Int) { @window_start = day }

pub fn show_best_window() { @window_start = none }

pub fn today() -> Date {
  locale.local_date(Clock.now()) else panic("the clock is out of range")
}

fn change(make_change: pure fn(edit Dossier)) {
  if not catch_up() { return }
  before = copy @file
  save(make_change)
  if @file != before { @history.record(before) }
}

fn save(make_change: pure fn(edit Dossier)) {
  id = @client.id
  write(saved => saved.change(id, make_change))
  @last_seen = @client
}

pub fn step_back() {
  if not catch_up() { return }
  var version = copy @file
  if @history.undo(edit version) { save(it => it = copy version) }
}

pub fn step_forward() {
  if not catch_up() { return }
  var version = copy @file
  if @history.redo(edit version) { save(it => it = copy version) }
}

// Takes the records of each journey or lone end, and returns how many were new.
pub fn add(entered: [List<Record>]) -> Int {
  before = @file.entries.size
  change(it => for ends in entered { it.add_travel(ends) })
  @file.entries.size - before
}

// This and `remove` return how many rulings they reopened.
pub fn correct(id: Int, record: Record) -> Int {
  before = @file.rulings.size
  change(it => it.correct(id, record))
  before - @file.rulings.size
}

pub fn remove(id: Int) -> Int {
  before = @file.rulings.size
  change(it => it.remove(id))
  before - @file.rulings.size
}

// The window is held still, so that the adviser gets the counts that the preview showed.
pub fn settle(decision: Decision) {
  slide_to(@window.span.start)
  made_on = today()
  change(it => it.settle(decision, made_on))
}

// It's one change, so one Undo takes it all back. Returns how many gaps it settled.
pub fn clear_gaps(reason: Str) -> Int {
  slide_to(@window.span.start)
  cleared = clearing.clear(@file, @found, @harmless, reason, today())
  change(it => it = copy cleared.file)
  cleared.settled.size
}

pub fn reopen(ruling_id: Int) { change(it => it.reopen(ruling_id)) }

// A different question has a different best window.
pub fn set_rule(rule: Rule) {
  change(it => it.rule = rule)
  show_best_window()
}

pub fn set_tax_year(chosen: TaxYear?) {
  change(it => it.set_tax_year(chosen))
  show_best_window()
}

pub fn set_details(name: Str, extent: Period) {
  change(it => {
    it.client = name
    it.set_period(extent)
  })

  show_best_window()
}

pub fn open_client(chosen: Int) {
  id = rejoin(chosen)
  write(saved => saved.last_opened = id)
  @open_id = id
  @last_seen = @client
  @history.clear()
  dialogs.close()
  show_best_window()
}

pub fn add_client(added: Dossier) {
  _ = rejoin(@client.id)
  open_client(write(saved => saved.add(added)))
}

pub fn delete_client(chosen: Int) {
  id = rejoin(chosen)
  write(saved => saved.remove(id, example.dossier()))
  open_client(@client.id)
}
