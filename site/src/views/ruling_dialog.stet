// Where the adviser rules on a gap, and sees what the ruling would do before confirming it.
import widgets/dialog
import widgets/toasts
import ../desk
import ../dialogs
import ../explaining
import ../journey { Journey, Mistake }
import ../rules/dossier { Decision }
import ../rules/gaps { Gap }
import ../rules/reconciliation
import ../rules/records { Crossing, Side }
import ../rules/settling { Point }
import ../wording
import ./fields { JourneyFields, Problem }

pub view RulingDialog(gap: Gap, follows: Side?) {
  live points = settling.points(desk.file, gap)
  var ticked = first_ticks(gap, follows)
  var adds_trip = follows is none and gap.breaks.any(it => it.leg.lacks_a_trip())
  var trip = journey.wanted_in(gap)
  var reason = ""
  var problem: Text? = none

  fn decision() -> Decision {
    covered = desk.found.period
    added = if @adds_trip {
      @trip.crossings(covered.date_of(gap.span.start), covered.date_of(gap.span.end - 1))
    } else {
      []
    }

    decided = settling.decide(desk.file, gap, @ticked + added)
    if decided.confirmed.is_empty() and decided.rejected.is_empty() {
      fail Mistake { message: "This would change nothing. Untick a record, or add what's missing." }
    }

    decided
  }

  live proposed: Decision? = decision() catch _ { none }

  fn confirm() {
    decided = decision() catch mistake {
      @problem = mistake.message
      return
    }

    desk.settle(Decision { ..decided, reason: @reason.trim() })
    dialogs.close()
    toasts.show("Ruling made: {wording.counts(desk.window)}.", kind: :success)
  }

  <dialog.AlertDialog aria-labelledby="ruling-title" class="form-dialog" on.close={dialogs.close()}>
    <form on.submit={confirm()} on.input={@problem = none}>
      <hgroup>
        <h2 id="ruling-title">{explaining.headline(gap)}</h2>
        <p>"Tick what happened. The rest is set aside, and you can reopen the ruling later."</p>
      </hgroup>
      <div class="points">
        for point in @points key point.crossing {
          <PointRow
            point={point}
            is_ticked={@ticked.has(point.crossing)}
            on.tick={
              @ticked.retain(it => it != point.crossing)
              if value { @ticked.push(point.crossing) }
            }
          />
        }
      </div>
      if @points.any(it => it.is_confirmed) {
        <small class="muted">
          "To untick what an earlier ruling confirmed, reopen it under Rulings."
        </small>
      }
      <label>
        <input type="checkbox" checked={edit @adds_trip}/>"Add travel that no record shows"
      </label>
      if @adds_trip { <JourneyFields typed={edit @trip}/> }
      <label>"Reason, for the file" <input value={edit @reason} placeholder="Optional"/></label>
      <footer>
        if @proposed is some(decided) { <Preview gap={gap} decided={decided}/> }
        <Problem message={@problem}/>
        <button type="button" on.click={dialogs.close()}>"Cancel"</button>
        <button class="primary">"Confirm ruling"</button>
      </footer>
    </form>
  </dialog.AlertDialog>
}

// Unless a side is being followed, every record starts out ticked.
fn first_ticks(gap: Gap, follows: Side?) -> List<Crossing> {
  if follows is some(side) { return settling.version(gap, side) }
  settling.version(gap, :diary) + settling.version(gap, :documents)
}

view PointRow(point: Point, is_ticked: Bool, on.tick: Bool) {
  <label class="point" class.rejected={not is_ticked}>
    <input
      type="checkbox"
      aria-label={wording.crossing(point.crossing)}
      checked={is_ticked}
      disabled={point.is_confirmed}
      on.change={on.tick(checked)}
    />
    <span>
      <span class="what">{wording.crossing(point.crossing)}</span>
      for i, record in point.evidence.filter(it => not it.note.is_empty()) key i {
        <q>{record.note}</q>
      }
    </span>
    <small>
      if point.is_confirmed {
        "Earlier ruling"
      } else {
        {point.evidence.map(it => it.source.label).join(", ")}
      }
    </small>
  </label>
}

view Preview(gap: Gap, decided: Decision) {
  live after = settling.preview(desk.file, decided)
  live window = @after.window_from(desk.window.span.start)
  live left = gaps.disputed_days(@after, gap.span)

  <div class="preview" id="preview" role="status">
    <dl>
      <div>
        <dt>"Firm"</dt>
        <dd>"{desk.window.tally.qualifying} → " <b>{@window.tally.qualifying}</b></dd>
      </div>
      <div>
        <dt>"Possible"</dt>
        <dd>"{desk.window.tally.possible()} → " <b>{@window.tally.possible()}</b></dd>
      </div>
      <div><dt>"Result"</dt><dd><b>{@window.outcome.label}</b></dd></div>
    </dl>
    <p>
      if @left == 0 {
        "This closes the gap."
      } else {
        "This leaves {wording.days(@left)} of the gap in dispute."
      }
    </p>
  </div>
}
