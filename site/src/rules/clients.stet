// All of an adviser's clients.
import json { Json }
import ./dossier { Dossier }

pub data Client { key id: Int, file: Dossier }

pub type Clients { pub readonly all: List<Client>, pub last_opened: Int, next_id: Int }
  claim not @all.is_empty() and every client in @all { client.id < @next_id }

pub Clients is Json

pub fn Clients.new(first: Dossier) -> Clients {
  Clients { all: [Client { id: 1, file: first }], last_opened: 1, next_id: 2 }
}

// Returns the new client's id.
pub fn Clients.add(edit self, file: Dossier) -> Int {
  claim @all == old @all + [Client { id: result, file }]
  claim every other in old @all { other.id != result }

  @all.push(Client { id: @next_id, file })
  @next_id += 1
  @next_id - 1
}

// Does nothing if the client has gone, as when another tab has deleted her.
pub fn Clients.change(edit self, id: Int, make_change: pure fn(edit Dossier)) {
  claim every other in old @all { other.id == id or @all.has(other) }

  at = @all.find_where(it => it.id == id) else return
  make_change(edit @all[at].file)
}

// `spare` takes the place of the last client, so that there's always one to show.
pub fn Clients.remove(edit self, id: Int, spare: Dossier) {
  claim every other in old @all { other.id == id or @all.has(other) }

  if @all.all(it => it.id == id) {
    @all = [Client { id: @next_id, file: spare }]
    @next_id += 1
  } else {
    @all.retain(it => it.id != id)
  }
}

// `moved` has the new id of each of this tab's clients that needed one, and `clashes` names those
// that both tabs changed.
pub data Merged { clients: Clients, moved: Map<Int, Int>, clashes: List<Text> }

// Joins this tab's unsaved changes to what other tabs have saved, both since `base`. Where both
// changed a client, each version that there is stays, and this tab's becomes another client.
pub fn Clients.merged_with(self, theirs: Clients, base: Clients, spare: Dossier) -> Merged {
  // All of this tab's work is kept, and all of theirs.
  claim every own in @all {
    base.all.has(own)
      or result.clients.all.any(it => it.file == own.file or it.file == second_copy(own.file))
  }

  claim every other in theirs.all { base.all.has(other) or result.clients.all.has(other) }

  // A client goes only if a tab has changed or deleted her.
  claim every was in base.all {
    if @with_id(was.id) == was and theirs.all.has(was) { result.clients.all.has(was) }
  }

  var all = theirs.all.filter_map(it => if base.all.has(it) { @with_id(it.id) } else { it })
  var moved = Map<Int, Int>(), next_id = theirs.next_id
  for own in @all {
    if base.all.has(own) or all.has(own) { continue }
    is_rivaled = base.with_id(own.id) is not none and theirs.with_id(own.id) is not none
    all.push(Client {
      id: next_id,
      file: if is_rivaled { second_copy(own.file) } else { own.file },
    })

    moved[own.id] = next_id
    next_id += 1
  }

  if all.is_empty() {
    all.push(Client { id: next_id, file: spare })
    next_id += 1
  }

  clashes = base.all.filter(was => {
    (own, other) = (@with_id(was.id), theirs.with_id(was.id))
    own != was and other != was and own != other
  })

  Merged {
    clients: Clients { all, last_opened: theirs.last_opened, next_id },
    moved,
    clashes: clashes.map(it => it.file.client),
  }
}

fn Clients.with_id(self, id: Int) -> Client? { @all.first_where(it => it.id == id) }

fn second_copy(take file: Dossier) -> Dossier {
  file.client = "{file.client} (second copy)"
  file
}
