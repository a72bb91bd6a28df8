// The adviser's clients, which are saved in the browser, and all that follows from the open one.
import locale
import storage
import time { Date }
import extra/undo
import ./dialogs
import ./example
import ./rules/bearing
import ./rules/clearing
import ./rules/clients { Clients }
import ./rules/counting { Rule }
import ./rules/coverage
import ./rules/dossier { Decision, Dossier }
import ./rules/gaps
import ./rules/period { Period }
import ./rules/reconciliation
import ./rules/records { Record }
import ./rules/stays
import ./rules/tax_year { TaxYear }

live store =
  storage.slot("clients", Clients(example.dossier()), on.outside_change: hear_other_tab())

// Each tab can have its own client open.
var open_id = @store.value.last_opened

// The open client's earlier versions. It's cleared when another tab changes or deletes her, so that
// Undo can't erase that tab's work.
pub var history = undo.History<Dossier>.new(max_steps: 200)

// Until the adviser moves the window, it follows the best one.
var window_start: Int? = none

pub live all_clients = @store.value.all
pub live client = @all_clients.first_where(it => it.id == @open_id) else @all_clients[0]
pub live file = @client.file
pub live is_blank = @file.is_blank()
pub live is_unreadable = @store.is_unreadable
pub live found = reconciliation.reconcile(@file)
pub live findings = gaps.find(@found)
pub live covered = @file.tax_year.map(it => coverage.of(@found, it.year))
pub live best_window = @covered?.best else @found.best_window()
pub live window = if @window_start is some(day) { @found.window_from(day) } else { @best_window }
live gains = @file.tax_year.map(it => bearing.gains(@found, @findings.gaps, it.year)) else Map()
pub live stakes = bearing.put_first(gaps.rank(@found, @findings.gaps, @window), @gains)
pub live harmless = clearing.candidates(@stakes, @window.span)
pub live stay_rows = stays.rows(@found, @findings.gaps, @window.span)

// The open client as this tab last had her, which shows what another tab's save has changed.
var last_seen = @client

fn hear_other_tab() {
  if @client == @last_seen { return }
  @history.clear()
  dialogs.close_if_overtaken(@last_seen, @client, @findings.gaps)
  @last_seen = @client
}

// A tab that's frozen misses other tabs' saves. Returns false if one of those has closed the form
// or deleted the client, so that the change in hand has to be dropped.
pub fn catch_up() -> Bool {
  (id, form) = (@client.id, copy dialogs.current)
  @store.read_again()
  @client.id == id and dialogs.current == form
}

pub fn slide_to(day: Int) { @window_start = day }

pub fn show_best_window() { @window_start = none }

pub fn today() -> Date {
  locale.local_date(Clock.now()) else panic("the clock is out of range")
}

fn change(make_change: pure fn(edit Dossier)) {
  if not catch_up() { return }
  before = copy @file
  save(make_change)
  if @file != before { @history.record(before) }
}

fn save(make_change: pure fn(edit Dossier)) {
  id = @client.id
  @store.change(saved => saved.change(id, make_change))
  @last_seen = @client
}

pub fn step_back() {
  if not catch_up() { return }
  var version = copy @file
  if @history.undo(edit version) { save(it => it = copy version) }
}

pub fn step_forward() {
  if not catch_up() { return }
  var version = copy @file
  if @history.redo(edit version) { save(it => it = copy version) }
}

// Takes the records of each journey or lone end, and returns how many were new.
pub fn add(entered: [List<Record>]) -> Int {
  before = @file.entries.size
  change(it => for ends in entered { it.add_travel(ends) })
  @file.entries.size - before
}

// This and `remove` return how many rulings they reopened.
pub fn correct(id: Int, record: Record) -> Int {
  before = @file.rulings.size
  change(it => it.correct(id, record))
  before - @file.rulings.size
}

pub fn remove(id: Int) -> Int {
  before = @file.rulings.size
  change(it => it.remove(id))
  before - @file.rulings.size
}

// The window is held still, so that the adviser gets the counts that the preview showed.
pub fn settle(decision: Decision) {
  slide_to(@window.span.start)
  made_on = today()
  change(it => it.settle(decision, made_on))
}

// It's one change, so one Undo takes it all back. Returns how many gaps it settled.
pub fn clear_gaps(reason: Str) -> Int {
  slide_to(@window.span.start)
  cleared = clearing.clear(@file, @found, @harmless, reason, today())
  change(it => it = copy cleared.file)
  cleared.settled.size
}

pub fn reopen(ruling_id: Int) { change(it => it.reopen(ruling_id)) }

// A different question has a different best window.
pub fn set_rule(rule: Rule) {
  change(it => it.rule = rule)
  show_best_window()
}

pub fn set_tax_year(chosen: TaxYear?) {
  change(it => it.set_tax_year(chosen))
  show_best_window()
}

pub fn set_details(name: Str, extent: Period) {
  change(it => {
    it.client = name
    it.set_period(extent)
  })

  show_best_window()
}

pub fn open_client(id: Int) {
  @store.change(saved => saved.last_opened = id)
  @open_id = id
  @last_seen = @client
  @history.clear()
  show_best_window()
}

pub fn add_client(added: Dossier) { open_client(@store.change(saved => saved.add(added))) }

pub fn delete_client(id: Int) {
  @store.change(saved => saved.remove(id, example.dossier()))
  open_client(@client.id)
}
