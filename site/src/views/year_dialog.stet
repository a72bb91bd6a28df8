// Where the adviser chooses the tax year, and gives its maximum exclusion.
import time { Year }
import widgets/dialog
import ../commands
import ../desk
import ../dialogs
import ../journey { Mistake }
import ../rules/tax_year { Maximum, TaxYear }
import ./fields { Problem }

// `year` is the one that's chosen in the form, which may not have been saved yet.
pub view YearDialog(year: Year?) {
  var maximum: Text = desk.file.tax_year?.maximum.map(it => it.with_commas()) else ""
  var problem: Text? = none

  fn choose(other: Year?) {
    if other != year { @maximum = "" }
    dialogs.open(:tax_year(other))
  }

  fn save() {
    typed = read_maximum(@maximum.trim()) catch mistake {
      @problem = mistake.message
      return
    }

    commands.set_tax_year(year.map(it => TaxYear { year: it, maximum: typed }))
    dialogs.close()
  }

  <dialog.AlertDialog aria-labelledby="year-title" class="form-dialog" on.close={dialogs.close()}>
    <form on.submit={save()} on.input={@problem = none}>
      <hgroup>
        <h2 id="year-title">"Choose a tax year"</h2>
        <p>
          "The exclusion is prorated by the year's days that are in a qualifying twelve months."
        </p>
      </hgroup>
      <div class="field-pair">
        <label>
          "Year"
          <select value={year} on.change={choose(value)}>
            <option value="">"None"</option>
            for choice in desk.file.period.first.year..=desk.file.period.last.year {
              <option value="{choice}">{choice}</option>
            }
          </select>
        </label>
        <label>
          "Maximum exclusion, in dollars"
          <input
            inputmode="numeric"
            placeholder="Optional"
            disabled={year is none}
            value={edit @maximum}
          />
        </label>
      </div>
      <footer>
        <Problem message={@problem}/>
        <button type="button" on.click={dialogs.close()}>"Cancel"</button>
        <button class="primary">"Save"</button>
      </footer>
    </form>
  </dialog.AlertDialog>
}

// Commas have to mark the thousands, so that 12,5 isn't taken for 125.
fn read_maximum(typed: Str) -> Maximum? {
  if typed.is_empty() { return none }
  figures = typed.strip_prefix("$") else typed
  if figures.replace(",", "").bytes.parse_digits(10) is some(dollars)
      and (not figures.has(',') or figures == dollars.with_commas())
      and Maximum.of(dollars) is some(maximum) {
    return maximum
  }

  fail Mistake { message: "The maximum has to be a whole number of dollars from 1 to 999,999." }
}
