// All of an adviser's clients.
import json { Json }
import ./dossier { Dossier }

pub data Client { key id: Int, file: Dossier }

pub type Clients { pub readonly all: List<Client>, pub last_opened: Int, next_id: Int }
  claim not @all.is_empty() and every client in @all { client.id < @next_id }

pub Clients is Json

pub fn Clients.new(first: Dossier) -> Clients {
  Clients { all: [Client { id: 1, file: first }], last_opened: 1, next_id: 2 }
}

// Returns the new client's id.
pub fn Clients.add(edit self, file: Dossier) -> Int {
  claim @all == old @all + [Client { id: result, file }]
  claim every other in old @all { other.id != result }

  @all.push(Client { id: @next_id, file })
  @next_id += 1
  @next_id - 1
}

// Does nothing if the client has gone, as when another tab has deleted her.
pub fn Clients.change(edit self, id: Int, make_change: pure fn(edit Dossier)) {
  claim every other in old @all { other.id == id or @all.has(other) }

  at = @all.find_where(it => it.id == id) else return
  make_change(edit @all[at].file)
}

// `spare` takes the place of the last client, so that there's always one to show.
pub fn Clients.remove(edit self, id: Int, spare: Dossier) {
  claim every other in old @all { other.id == id or @all.has(other) }

  if @all.all(it => it.id == id) {
    @all = [Client { id: @next_id, file: spare }]
    @next_id += 1
  } else {
    @all.retain(it => it.id != id)
  }
}
