// Each trip, as the diary tells it beside how the documents do.
import fields
import extra/data_table
import ../desk
import ../rules/dossier { Dossier }
import ../rules/records { Side }
import ../rules/trips { Agreement, Pair }
import ../wording

data Line { id: Int, route: Text, diary: Text, documents: Text, status: Text }
Line is fields.Fields

const settled = "Settled by ruling"

live set_aside = desk.findings.trips_set_aside()

fn dates_on(pair: Pair, side: Side) -> Text {
  pair.on(side).map(wording.trip_dates)
    else if @set_aside.has((pair, side)) { "Set aside" } else { "—" }
}

fn line_for(file: Dossier, id: Int, pair: Pair) -> Line {
  routes = pair.trips().map(wording.route)
  is_settled = pair.agreement() == :agreed and pair.ends().any(it => file.is_confirmed(it))
  Line {
    id,
    route: if pair.agreement() == :countries_differ {
      routes.join(", or ")
    } else {
      wording.route(pair.fullest())
    },
    diary: dates_on(pair, :diary),
    documents: dates_on(pair, :documents),
    status: if is_settled {
      settled
    } else if Side.all.any(side => @set_aside.has((pair, side))) {
      "Records set aside"
    } else {
      pair.agreement().label
    },
  }
}

pub view TripTable() {
  live pairs = desk.findings.pairs
  live lines = List.filled_by(@pairs.size, at => line_for(desk.file, at, @pairs[at]))
  live columns = [
    data_table.column("route", "Trip"),
    data_table.column("diary", "Diary", sortable: false),
    data_table.column("documents", "Documents", sortable: false),
    data_table.column("status", "Status", filter: true),
  ]
  live table = data_table.table(@lines, line => "{line.id}", @columns)

  <data_table.DataTable table={@table} label="Trips" id="trips" empty="There are no trips yet.">
    view cell(line, field) {
      match field {
        "status" => {
          is_agreed = line.status == Agreement.agreed.label
          <span
            class="badge"
            class.success={is_agreed}
            class.warning={not is_agreed and line.status != settled}
          >
            {line.status}
          </span>
        }
        else => "{@table.cell_text(line, field)}"
      }
    }
  </data_table.DataTable>
}
