// Where the adviser confirms that the documents are to be followed for all the harmless gaps.
import widgets/dialog
import widgets/toasts
import ../commands
import ../desk
import ../dialogs
import ../rules/clearing
import ./ruling_dialog { NewCounts }

const usual_reason = "Followed the documents"

pub view ClearingDialog() {
  var reason = ""

  <dialog.AlertDialog
    aria-labelledby="clearing-title"
    class="form-dialog"
    on.close={dialogs.close()}
  >
    <form>
      <hgroup>
        <h2 id="clearing-title">"Clear the harmless gaps"</h2>
        <p>
          "Where both accounts have the same trips and just the dates differ, the documents' dates are followed. "
          "Each such gap gets a ruling of its own, which you can reopen later. The others are left for you."
        </p>
      </hgroup>
      <label>"Reason, for the file" <input value={edit @reason} placeholder={usual_reason}/></label>
      <footer>
        <Preview/>
        <button type="button" on.click={dialogs.close()}>"Cancel"</button>
        <ConfirmButton reason={@reason}/>
      </footer>
    </form>
  </dialog.AlertDialog>
}

// Only this view may clear gaps (app.stet), so keep it to the one button. Enter in the field
// presses it too.
view ConfirmButton(reason: Str) {
  fn confirm() {
    settled =
      commands.clear_gaps(if reason.is_blank() { usual_reason } else { reason.trim() }) else return
    dialogs.close()
    left = desk.findings.gaps.count(it => it.touches(desk.window.span))
    rest = if left == 0 { "None" } else { "{left}" }
    toasts.show(
      "Settled {settled.with_noun("gap", "gaps")}. {rest} left in this window.",
      kind: :success,
    )
  }

  <button class="primary" on.click.prevent={confirm()}>"Confirm"</button>
}

view Preview() {
  // The rulings' reason and date make no difference to the counts.
  live cleared =
    clearing.clear(desk.file, desk.found, desk.gaps_to_clear, "", desk.file.period.last)

  <NewCounts after={@cleared.found}>
    "This settles {@cleared.settled.size.with_noun("gap", "gaps")}."
  </NewCounts>
}
