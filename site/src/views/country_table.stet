// The firm and possible days in each country, for the window that's showing.
import fields
import extra/data_table
import ../desk
import ../rules/countries { Country }
import ../wording

data Line { country: Text, firm: Int, possible: Int }
Line is fields.Fields

pub view CountryTable() {
  live lines = desk.found.days_by_country(desk.window.span).map(it => Line {
    country: it.country.label,
    firm: it.tally.qualifying,
    possible: it.tally.possible(),
  })

  live columns = [
    data_table.column("country", "Country"),
    data_table.column("firm", "Firm"),
    data_table.column("possible", "Possible"),
  ]

  // They're all on one page, since a printed report has only the page that's showing.
  var query = data_table.Query { page_size: Country.all.size }
  live table = data_table.table(
    @lines,
    line => line.country,
    @columns,
    query: @query,
    on.query: @query = value,
  )

  <section class="sheet" id="countries" aria-labelledby="countries-title">
    <header class="sheet-head">
      <hgroup>
        <h2 id="countries-title">"Days in each country"</h2>
        <p>
          "These are {wording.unit(desk.found.rule.presence)} in this window. "
          "An uncertain day can be possible in more than one country."
        </p>
      </hgroup>
    </header>
    <data_table.Table table={@table} label="Days in each country" cards={false}/>
  </section>
}
