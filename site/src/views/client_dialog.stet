// The form for a client's name, and for the period that her records cover.
import time { Date }
import widgets/dialog
import ../commands
import ../desk
import ../dialogs
import ../journey { Mistake }
import ../rules/counting
import ../rules/dossier { Dossier }
import ../rules/period { Period }
import ./fields { CountryField, Problem }

// `file` is none for a new client.
pub view ClientDialog(file: Dossier?) {
  var name: Text = file?.client else ""
  var first: Date? = if file is some(known) {
    known.period.first
  } else {
    Date.of(desk.today().year - 1, 1, 1)
  }

  var last: Date? = file?.period.last
  var starts_in: Text = file?.period.starts_in.label else ""
  var ends_in: Text = file?.period.ends_in.label else ""
  var problem: Text? = none

  fn typed_period() -> Period {
    from = @first else fail Mistake { message: "Give the first day." }
    start = journey.read_country(@starts_in, "the country where the first day began")
    to = @last else fail Mistake { message: "Give the last day." }
    end = journey.read_country(@ends_in, "the country where the last day ended")
    if to >= desk.today() {
      fail Mistake {
        message: "The last day has to be before today, since a day can't be counted until it's over.",
      }
    }

    Period(from, to, start, end) catch refusal { fail Mistake { message: explain(refusal) } }
  }

  fn save() {
    if @name.is_blank() {
      @problem = "Give the client's name."
      return
    }

    covered = typed_period() catch mistake {
      @problem = mistake.message
      return
    }

    if file is none {
      commands.add_client(Dossier(@name.trim(), covered, counting.physical_presence))
    } else {
      commands.set_details(@name.trim(), covered)
    }

    dialogs.close()
  }

  <dialog.AlertDialog aria-labelledby="client-title" class="form-dialog" on.close={dialogs.close()}>
    <form on.submit={save()} on.input={@problem = none}>
      <hgroup>
        <h2 id="client-title">
          if file is none { "New client" } else { "Client and period" }
        </h2>
        <p>
          "Give the period for which you have the diary and the documents, and where the client was at each end."
        </p>
      </hgroup>
      <label>"Name" <input value={edit @name}/></label>
      <div class="field-pair">
        <label>"First day" <input type="date" value={edit @first}/></label>
        <CountryField label="Began it in" name={edit @starts_in}/>
      </div>
      <div class="field-pair">
        <label>"Last day" <input type="date" value={edit @last}/></label>
        <CountryField label="Ended it in" name={edit @ends_in}/>
      </div>
      <footer>
        <Problem message={@problem}/>
        <button type="button" on.click={dialogs.close()}>"Cancel"</button>
        <button class="primary">"Save"</button>
      </footer>
    </form>
  </dialog.AlertDialog>
}

table explain(refusal: period.Refusal) -> Text {
  :too_short => "The period has to be at least twelve months long."
  :too_long  => "The period can be ten years long at most."
}
