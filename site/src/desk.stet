// The adviser's clients, which are saved in the browser, and all that follows from the open one.
import json { Json }
import storage
import ./example
import ./rules/dossier { Dossier }
import ./rules/gaps
import ./rules/reconciliation

pub data Client { key id: Int, file: Dossier }

data Clients { all: List<Client>, next_id: Int } where not all.is_empty()
Clients is Json

live store =
  storage.slot("clients", Clients { all: [Client { id: 1, file: example.dossier() }], next_id: 2 })

pub live file = @store.value.all[0].file
pub live found = reconciliation.reconcile(@file)
pub live findings = gaps.find(@found)
pub live best_window = @found.best_window()
pub live window = @best_window
pub live stakes = gaps.rank(@found, @findings.gaps, @window)
