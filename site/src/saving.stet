// Keeps the adviser's clients in the browser, in step with other tabs and in spite of failed saves.
// Changes come from commands.stet, which is told in turn when another tab changes the open client.
import json
import storage
import widgets/toasts
import ./commands
import ./example
import ./rules/clients { Client, Clients }
import ./rules/dossier { Dossier }

const storage_key = "clients"

live store =
  storage.slot(storage_key, Clients(example.dossier()), on.outside_change: hear_other_tab())

// Each tab can have its own client open. Joining two tabs' work can renumber her, and this follows.
var open_id = @store.value.last_opened

pub live all_clients = @store.value.all
pub live client = @all_clients.first_where(it => it.id == @open_id) else @all_clients[0]
pub live is_unreadable = @store.is_unreadable

// The open client as this tab last had her, which shows what another tab's save has changed.
var last_seen = @client

// What the browser held when a save last failed. This tab's unsaved changes were made to that.
var stored_at_failure: Text? = none

// Takes in the saves that this tab has missed, because it was frozen or had unsaved changes.
pub fn catch_up() {
  if @store.has_failed { join_other_tabs() }
  @store.read_again()
}

// The caller has caught up already, since that may have called the change off.
pub fn change(make_change: pure fn(edit Dossier)) {
  id = @client.id
  write(saved => saved.change(id, make_change))
}

pub fn open(chosen: Int) {
  id = catch_up_with(chosen)
  write(saved => saved.last_opened = id)
}

pub fn add_and_open(file: Dossier) {
  catch_up()
  open(write(saved => saved.add(file)))
}

// Another client is then opened in her place.
pub fn delete(chosen: Int) {
  id = catch_up_with(chosen)
  write(saved => saved.remove(id, example.dossier()))
  open(@client.id)
}

// Turns to this client, catches up, and returns the id that she has after that.
fn catch_up_with(id: Int) -> Int {
  @open_id = id
  catch_up()
  @open_id
}

fn write<R: Owned>(make_change: pure fn(edit Clients) -> R) -> R {
  answer = @store.change(make_change)
  note_failure()
  @last_seen = @client
  answer
}

fn note_failure() {
  @stored_at_failure = if @store.has_failed { Storage.get(:local, storage_key) } else { none }
}

fn hear_other_tab() { tell_of_change_from(copy @last_seen) }

fn tell_of_change_from(before: Client) {
  @last_seen = @client
  if @client != before { commands.hear_of_change_from(before) }
}

// While it has unsaved changes, the slot neither takes in another tab's save nor writes over it. So
// the two are joined here.
fn join_other_tabs() {
  stored = Storage.get(:local, storage_key)
  if stored == @stored_at_failure { return }
  base = read_clients(@stored_at_failure) else Clients(example.dossier())
  merged = @store.value.merged_with(read_clients(stored) else base, base, example.dossier())

  // A new id is no change to her.
  before = Client { ..@client, id: merged.moved.get(@client.id) else @client.id }
  @open_id = before.id
  @store.set(merged.clients)
  note_failure()
  tell_of_change_from(before)
  for name in merged.clashes {
    toasts.show(
      "Another tab also changed {name} while this one couldn't save. Each version of the file is under Clients.",
      kind: :warning,
      duration: 0s,
    )
  }
}

fn read_clients(text: Text?) -> Clients? { json.try_decode<Clients>(try text) }
