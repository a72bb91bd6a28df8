// Adds many journeys at once, from a spreadsheet.
import widgets/dialog
import widgets/toasts
import ../commands
import ../desk
import ../dialogs
import ../spreadsheet
import ./fields { Problem }

const sample = """
  diary, US, 2025-02-09, Portugal, 2025-02-10, Moved to Lisbon
  ticket, US, 2025-02-09, PT, 2025-02-10, TP 218
  stamp, , , PT, 2025-02-10, Page 6
  """

pub view PasteDialog() {
  var text = ""
  var problem: Text? = none

  fn add() {
    outcome = commands.add(() => spreadsheet.read_rows(@text, desk.file.period)) catch mistake {
      @problem = mistake.message
      return
    }

    added = outcome else return
    skipped = added.entered.size - added.new
    repeats = if skipped > 0 { " Skipped {skipped.with_noun("repeat", "repeats")}." } else { "" }
    toasts.show("Added {added.new.with_noun("record", "records")}.{repeats}")
    if added.entered.any(it => desk.file.is_repeat_of_one_set_aside(it)) {
      toasts.show(
        "A ruling has set aside some of those repeats. If they're other documents, say which in their notes.",
        kind: :warning,
      )
    }

    dialogs.close()
  }

  <dialog.AlertDialog aria-labelledby="paste-title" class="form-dialog" on.close={dialogs.close()}>
    <form on.submit={add()} on.input={@problem = none}>
      <hgroup>
        <h2 id="paste-title">"Paste from a spreadsheet"</h2>
        <p>
          "Give a row for each journey: source, from, departure date, to, arrival date and note. "
          "Leave one end blank for a lone stamp."
        </p>
      </hgroup>
      <label>
        "Rows"
        <textarea
          class="rows"
          spellcheck="false"
          placeholder={sample}
          value={edit @text}
        ></textarea>
      </label>
      <footer>
        <Problem message={@problem}/>
        <button type="button" on.click={dialogs.close()}>"Cancel"</button>
        <button class="primary">"Add these"</button>
      </footer>
    </form>
  </dialog.AlertDialog>
}
