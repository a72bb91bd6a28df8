// Where the adviser sets how days are counted, and what threshold matters.
import widgets/dialog
import ../commands
import ../desk
import ../dialogs
import ../journey { Mistake }
import ../rules/counting { Presence, Region, Rule, Threshold }
import ./fields { CountryField, Problem }

type Scope = abroad | country

table describe(presence: Presence) -> Str {
  :whole_day   => "All of it, from midnight to midnight"
  :at_midnight => "The midnight at its end"
  :any_part    => "Any part of it"
}

pub view RuleDialog(rule: Rule) {
  var scope = if rule.region == :abroad { Scope.abroad } else { Scope.country }
  var country: Text = if rule.region is :country(only) {
    only.label
  } else {
    desk.file.period.ends_in.label
  }

  var presence = rule.presence
  var allows_overnight = rule.allows_overnight
  var threshold = "{rule.threshold}"
  var problem: Text? = none

  fn fill_in(where_to: Scope, how: Presence, days: Int) {
    (@scope, @presence, @threshold, @problem) = (where_to, how, "{days}", none)
  }

  fn typed_rule() -> Rule {
    region = if @scope == :abroad {
      Region.abroad
    } else {
      :country(journey.read_country(@country, "the country"))
    }

    days = Threshold.of(@threshold.trim().to_int() else 0)
      else fail Mistake { message: "The threshold has to be a whole number from 1 to 366." }
    Rule { region, presence: @presence, allows_overnight: @allows_overnight, threshold: days }
  }

  fn save() {
    chosen = typed_rule() catch mistake {
      @problem = mistake.message
      return
    }

    commands.set_rule(chosen)
    dialogs.close()
  }

  <dialog.AlertDialog aria-labelledby="rule-title" class="form-dialog" on.close={dialogs.close()}>
    <form on.submit={save()} on.input={@problem = none}>
      <h2 id="rule-title">"How days are counted"</h2>
      <div class="row" role="group" aria-label="Common tests">
        <button type="button" class="small" on.click={fill_in(:abroad, :whole_day, 330)}>
          "330 full days abroad"
        </button>
        <button type="button" class="small" on.click={fill_in(:country, :any_part, 183)}>
          "183 days in a country"
        </button>
        <button type="button" class="small" on.click={fill_in(:country, :at_midnight, 183)}>
          "183 midnights"
        </button>
      </div>
      <div class="field-pair">
        <label>
          "Count days in"
          <select value={edit @scope}>
            <option value="abroad">"Any foreign country"</option>
            <option value="country">"One country"</option>
          </select>
        </label>
        if @scope == :country { <CountryField label="Country" name={edit @country}/> }
      </div>
      <label>
        "How much of the day"
        <select value={edit @presence}>
          for choice in Presence.all { <option value={choice.name}>{describe(choice)}</option> }
        </select>
      </label>
      if @scope == :abroad {
        <label>
          <input type="checkbox" checked={edit @allows_overnight}/>
          "Count overnight journeys between foreign countries"
        </label>
        <small class="muted">
          "Tick that only if each took under 24 hours. US territories, Antarctica and the open sea never count as foreign."
        </small>
      }
      <label>"Threshold, in days" <input inputmode="numeric" value={edit @threshold}/></label>
      <footer>
        <Problem message={@problem}/>
        <button type="button" on.click={dialogs.close()}>"Cancel"</button>
        <button class="primary">"Save"</button>
      </footer>
    </form>
  </dialog.AlertDialog>
}
