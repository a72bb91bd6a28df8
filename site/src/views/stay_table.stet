// The stays that touch the window that's showing, for Form 2555.
import fields
import locale
import extra/data_table
import ../desk
import ../wording

data Line { id: Text, country: Text, arrived: Text, left: Text, full_days: Text }
Line is fields.Fields

pub view StayTable() {
  live lines = desk.stay_rows.map(row => {
    [country, arrived, left, full_days] =
      wording.stay_cells(desk.found.period, row, it => locale.date(it))
    Line { id: "{row.first_day()} {country} {arrived} {left}", country, arrived, left, full_days }
  })

  live columns = [
    data_table.column("country", "Country", sortable: false),
    data_table.column("arrived", "Arrived", sortable: false),
    data_table.column("left", "Left", sortable: false),
    data_table.column("full_days", "Full days", sortable: false, numeric: true),
  ]

  // They're all on one page, since a printed report has only the page that's showing.
  live query = data_table.Query { page_size: @lines.size }
  live table = data_table.table(@lines, line => line.id, @columns, query: @query)

  <section class="sheet" id="stays" aria-labelledby="stays-title">
    <header class="sheet-head">
      <hgroup>
        <h2 id="stays-title">"Stays, for Form 2555"</h2>
        <p>
          "Full days run from midnight to midnight, and are those within {wording.span(desk.found.period, desk.window.span)}. "
          "A date is blank where the period begins or ends."
        </p>
      </hgroup>
    </header>
    <data_table.Table table={@table} label="Stays" cards={false}>
      view cell(line, field) {
        text = @table.cell_text(line, field)
        if text == wording.unsettled { <span class="unsettled">{text}</span> } else { {text} }
      }
    </data_table.Table>
  </section>
}
