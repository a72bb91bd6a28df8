// Every departure and arrival, as it was entered.
import fields
import icons { Icon }
import locale
import time { Date }
import extra/data_table
import ../commands
import ../desk
import ../dialogs
import ../rules/dossier { Dossier, Entry }
import ../wording
import ./record_dialog { announce }

data Line {
  id: Int,
  date: Date,
  event: Text,
  country: Text,
  source: Text,
  note: Text,
  status: Text,
  name: Text,
}

Line is fields.Fields

fn line_for(file: Dossier, entry: Entry) -> Line {
  crossing = entry.record.crossing
  Line {
    id: entry.id,
    date: crossing.date,
    event: crossing.direction.label,
    country: crossing.country.label,
    source: entry.record.source.label,
    note: entry.record.note,
    status: status_of(file, entry),
    name: "{entry.record.source.name}: {wording.crossing(crossing)}",
  }
}

fn status_of(file: Dossier, entry: Entry) -> Text {
  if not file.period.has(entry.record.crossing.date) { return "Outside the period" }
  if file.is_set_aside(entry.id) { "Set aside" } else { "In use" }
}

pub view RecordTable() {
  live lines = desk.file.entries.map(entry => line_for(desk.file, entry))
  live columns = [
    data_table.column("date", "Date"),
    data_table.column("event", "Event"),
    data_table.column("country", "Country", filter: true),
    data_table.column("source", "Source", filter: true),
    data_table.column("note", "Note", cell_class: "wrap"),
    data_table.column("status", "Status", filter: true),
    data_table.actions_column("Actions", width: 96),
  ]
  live table = data_table.table(@lines, line => "{line.id}", @columns, default_sort: "date")

  <data_table.DataTable
    table={@table}
    label="Records"
    id="records"
    empty="Nothing has been entered yet."
  >
    view cell(line, field) {
      match field {
        "date" => "{locale.date(line.date)}"
        "actions" => <Actions id={line.id} name={line.name}/>
        "status" if line.status != "In use" => <span class="badge warning">{line.status}</span>
        else => "{@table.cell_text(line, field)}"
      }
    }
  </data_table.DataTable>
}

view Actions(id: Int, name: Str) {
  <button
    class="ghost icon small"
    aria-label="Correct {name}"
    data-tip="Correct"
    on.click={dialogs.open(:correction(id))}
  >
    <Icon name={icons.pencil}/>
  </button>
  <button
    class="ghost icon small"
    aria-label="Delete {name}"
    data-tip="Delete"
    on.click={announce("Deleted the record.", reopened: commands.remove(id))}
  >
    <Icon name={icons.trash_2}/>
  </button>
}
