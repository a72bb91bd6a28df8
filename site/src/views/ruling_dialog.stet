// Where the adviser rules on a gap, and sees what the ruling would do before confirming it.
import widgets/dialog
import widgets/toasts
import ../commands
import ../desk
import ../dialogs
import ../explaining
import ../rules/dossier { Decision }
import ../rules/gaps { Gap }
import ../rules/reconciliation { Reconciliation }
import ../rules/records { Side }
import ../rules/settling { Point }
import ../ruling_form { RulingForm }
import ../wording
import ./fields { JourneyFields, Problem }
import ./set_aside_list { SetAsideList }

pub view RulingDialog(gap: Gap, follows: Side?) {
  live points = settling.points(desk.file, gap)
  var form = RulingForm(gap, follows)
  var problem: Text? = none
  live proposed: Decision? = @form.decision(desk.file, gap) catch _ { none }

  <dialog.AlertDialog aria-labelledby="ruling-title" class="form-dialog" on.close={dialogs.close()}>
    <form on.input={@problem = none}>
      <hgroup>
        <h2 id="ruling-title">{explaining.headline(gap)}</h2>
        <p>"Tick what happened. The rest is set aside, and you can reopen the ruling later."</p>
      </hgroup>
      <div class="points">
        for point in @points key point.crossing {
          <PointRow
            point={point}
            is_ticked={@form.ticked.has(point.crossing)}
            on.tick={
              @form.ticked.retain(it => it != point.crossing)
              if value { @form.ticked.push(point.crossing) }
            }
          />
        }
      </div>
      <SetAsideList gap={gap}/>
      if @points.any(it => it.is_confirmed) {
        <small class="muted">
          "To untick what an earlier ruling confirmed, reopen it under Rulings."
        </small>
      }
      <label>
        <input type="checkbox" checked={edit @form.adds_trip}/>"Add travel that no record shows"
      </label>
      if @form.adds_trip { <JourneyFields typed={edit @form.trip}/> }
      <label>
        "Reason, for the file" <input value={edit @form.reason} placeholder="Optional"/>
      </label>
      <footer>
        if @proposed is some(decided) { <Preview gap={gap} decided={decided}/> }
        <Problem message={@problem}/>
        <button type="button" on.click={dialogs.close()}>"Cancel"</button>
        <ConfirmButton gap={gap} form={@form} problem={edit @problem}/>
      </footer>
    </form>
  </dialog.AlertDialog>
}

// Only this view may make a ruling (app.stet), so keep it to the one button. Enter in a field
// presses it too.
view ConfirmButton(gap: Gap, form: RulingForm, edit problem: Text?) {
  fn confirm() {
    is_made = commands.confirm_ruling(form, gap) catch mistake {
      @problem = mistake.message
      return
    }

    if not is_made { return }
    dialogs.close()
    toasts.show("Ruling made: {wording.counts(desk.window)}.", kind: :success)
  }

  <button class="primary" on.click.prevent={confirm()}>"Confirm ruling"</button>
}

view PointRow(point: Point, is_ticked: Bool, on.tick: Bool) {
  <label class="point" class.rejected={not is_ticked}>
    <input
      type="checkbox"
      aria-label={wording.crossing(point.crossing)}
      checked={is_ticked}
      disabled={point.is_confirmed}
      on.change={on.tick(checked)}
    />
    <span>
      <span class="what">{wording.crossing(point.crossing)}</span>
      for i, record in point.evidence.filter(it => not it.note.is_empty()) key i {
        <q>{record.note}</q>
      }
    </span>
    <small>
      if point.is_confirmed {
        "Earlier ruling"
      } else {
        {point.evidence.map(it => it.source.label).join(", ")}
      }
    </small>
  </label>
}

view Preview(gap: Gap, decided: Decision) {
  live after = settling.preview(desk.file, decided)
  live left = gaps.disputed_days(@after, gap.span)

  <NewCounts after={@after}>
    if @left == 0 {
      "This closes the gap."
    } else {
      "This leaves {wording.days(@left)} of the gap in dispute."
    }
  </NewCounts>
}

// The counts of the window on the screen, now and afterward, above a sentence.
pub view NewCounts(after: Reconciliation, children: view()) {
  live window = after.window_from(desk.window.span.start)

  <div class="preview" id="preview" role="status">
    <dl>
      <div>
        <dt>"Firm"</dt>
        <dd>"{desk.window.tally.qualifying} → " <b>{@window.tally.qualifying}</b></dd>
      </div>
      <div>
        <dt>"Possible"</dt>
        <dd>"{desk.window.tally.possible()} → " <b>{@window.tally.possible()}</b></dd>
      </div>
      <div><dt>"Result"</dt><dd><b>{@window.outcome.label}</b></dd></div>
    </dl>
    <p>children()</p>
  </div>
}
