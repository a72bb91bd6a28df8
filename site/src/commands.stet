// Every change that the adviser can make, and Undo.
//
// To be safe, a command that changes the open client does three things, in this order:
// 1. It calls `is_ready`, and stops if that's false. app.stet proves that none skips this.
// 2. It reads what it needs from the desk, which is up to date only now. So a form that's checked
//    against the file passes in that check, and not its answer.
// 3. It makes its whole change in one `commit`, which saves it as one step of Undo.
import extra/undo
import ./desk
import ./dialogs
import ./rules/clearing
import ./rules/clients { Client }
import ./rules/counting { Rule }
import ./rules/dossier { Decision, Dossier }
import ./rules/gaps { Gap }
import ./rules/period { Period }
import ./rules/records { Record }
import ./rules/tax_year { TaxYear }
import ./ruling_form { RulingForm }
import ./saving

// The open client's earlier versions.
pub var history = undo.History<Dossier>.new(max_steps: 200)

var is_called_off = false

// Catches up with other tabs. Returns false if one of them has deleted the client, or changed what
// the open form edits.
fn is_ready() -> Bool {
  @is_called_off = false
  saving.catch_up()
  not @is_called_off
}

fn commit(make_change: pure fn(edit Dossier)) {
  before = copy desk.file
  saving.change(make_change)
  if desk.file != before { @history.record(before) }
}

// Another tab has changed or deleted the open client. Neither Undo nor a form may erase its work.
pub fn hear_of_change_from(before: Client) {
  @history.clear()
  was_closed = dialogs.close_if_overtaken(before, saving.client, desk.findings.gaps)
  is_deleted = saving.client.id != before.id

  // Even a form that edits nothing mustn't be saved to the next client.
  if is_deleted { dialogs.close() }
  if is_deleted or was_closed { @is_called_off = true }
}

pub fn step_back() {
  if not is_ready() { return }
  var version = copy desk.file
  if @history.undo(edit version) { saving.change(it => it = copy version) }
}

pub fn step_forward() {
  if not is_ready() { return }
  var version = copy desk.file
  if @history.redo(edit version) { saving.change(it => it = copy version) }
}

// All of the records that were entered, and how many of them weren't repeats.
pub data Added { entered: List<Record>, new: Int }

// `read` gives the records of each journey or lone end. Like the others that return an optional,
// this returns none if it was called off.
pub fn add<E>(read: fn() -> List<List<Record>> fails E) -> Added? fails E {
  if not is_ready() { return none }
  (travel, before) = (read(), desk.file.entries.size)
  commit(it => for ends in travel { it.add_travel(ends) })
  Added { entered: travel.flatten(), new: desk.file.entries.size - before }
}

// Returns how many rulings it reopened.
pub fn correct<E>(id: Int, read: fn() -> Record fails E) -> Int? fails E {
  if not is_ready() { return none }
  (record, before) = (read(), desk.file.rulings.size)
  commit(it => it.correct(id, record))
  before - desk.file.rulings.size
}

// Returns how many fewer rulings there are than were on screen. In a tab that had missed a save,
// that isn't just those that it reopened (README.md, Known limits).
pub fn remove(id: Int) -> Int {
  on_screen = desk.file.rulings.size
  if is_ready() { commit(it => it.remove(id)) }
  on_screen - desk.file.rulings.size
}

// Returns false if it was called off.
pub fn confirm_ruling(form: RulingForm, gap: Gap) -> Bool {
  if not is_ready() { return false }
  settle(form.decision(desk.file, gap))
  true
}

// The window is held, so that the adviser gets the counts that the preview showed.
fn settle(decision: Decision) {
  desk.hold_window()
  made_on = desk.today()
  commit(it => it.settle(decision, made_on))
}

// Returns how many gaps it settled.
pub fn clear_gaps(reason: Str) -> Int? {
  if not is_ready() { return none }
  desk.hold_window()
  cleared = clearing.clear(desk.file, desk.found, desk.gaps_to_clear, reason, desk.today())
  commit(it => it = copy cleared.file)
  cleared.settled.size
}

pub fn reopen(ruling_id: Int) {
  if is_ready() { commit(it => it.reopen(ruling_id)) }
}

pub fn set_rule(rule: Rule) { change_question(it => it.rule = rule) }

pub fn set_tax_year(chosen: TaxYear?) { change_question(it => it.set_tax_year(chosen)) }

pub fn set_details(name: Str, extent: Period) {
  change_question(it => {
    it.client = name
    it.set_period(extent)
  })
}

// A different question has a different best window.
fn change_question(make_change: pure fn(edit Dossier)) {
  if is_ready() { commit(make_change) }
  desk.show_best_window()
}

// The rest change which client is open, and no client's file. Nothing calls them off, and
// saving.stet catches up for them.
pub fn open_client(id: Int) {
  saving.open(id)
  start_afresh()
}

pub fn add_client(file: Dossier) {
  saving.add_and_open(file)
  start_afresh()
}

// Deletes the open client, if she still has the id that she had when the adviser was asked.
pub fn delete_client(asked_about: Int) {
  if saving.client.id != asked_about { return }
  saving.delete(asked_about)
  start_afresh()
}

fn start_afresh() {
  @history.clear()
  dialogs.close()
  desk.show_best_window()
}
