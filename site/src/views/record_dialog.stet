// The form for a diary entry, a ticket or a stamp.
import widgets/dialog
import widgets/toasts
import ../commands
import ../desk
import ../dialogs
import ../journey { Ends, Journey, Mistake }
import ../rules/records { Record, Source }
import ../wording
import ./fields { JourneyFields, Problem }

// `id` is that of the entry to correct, and none for new ones.
pub view RecordDialog(id: Int?, first_source: Source, first_trip: Journey, first_note: Str = "") {
  var source = first_source
  var trip = first_trip
  var note: Text = first_note
  var problem: Text? = none

  fn typed_records() -> List<Record> {
    crossings = @trip.crossings(desk.file.period.first, desk.file.period.last)
    typed = crossings.map(crossing => Record { source: @source, crossing, note: @note.trim() })

    // A change to just the note makes no new repeat.
    if id is not none and @source == first_source and @trip == first_trip { return typed }
    for record in typed {
      if desk.file.twin_of(record) is some(twin) and twin.id != id {
        advice = if desk.file.is_set_aside(twin.id) {
          " A ruling has set it aside. If this is another document, say which in the note."
        } else {
          ""
        }

        fail Mistake {
          message: "That's on record already. {@source.label}: {wording.crossing(record.crossing)}.{advice}",
        }
      }
    }

    typed
  }

  fn send() -> Bool {
    if id is some(corrected) {
      reopened = commands.correct(corrected, () => typed_records()[0]) else return false
      announce("Corrected the record.", reopened: reopened)
    } else {
      added = commands.add(() => [typed_records()]) else return false
      announce("Added {added.new.with_noun("record", "records")}.")
    }

    true
  }

  // Returns whether it was saved.
  fn save() -> Bool {
    send() catch mistake {
      @problem = mistake.message
      false
    }
  }

  // The next journey most likely starts where this one ended.
  fn save_and_go_on() {
    if not save() { return }
    @trip = Journey { from: if @trip.ends == :departure { "" } else { @trip.to } }
    @note = ""
    Window.focus("departure-date")
  }

  <dialog.AlertDialog aria-labelledby="record-title" class="form-dialog" on.close={dialogs.close()}>
    <form on.submit={if save() { dialogs.close() }} on.input={@problem = none}>
      <h2 id="record-title">
        if id is none { "Add travel" } else { "Correct a record" }
      </h2>
      <label>
        "Source"
        <select value={edit @source}>
          for choice in Source.all { <option value={choice.name}>{choice.label}</option> }
        </select>
      </label>
      <JourneyFields typed={edit @trip} choices={Ends.all.filter(it => id is none or it != :both)}/>
      <label>"Note" <input value={edit @note} placeholder="Flight number, passport page…"/></label>
      <footer>
        <Problem message={@problem}/>
        <button type="button" on.click={dialogs.close()}>"Cancel"</button>
        if id is none {
          <button type="button" on.click={save_and_go_on()}>"Save and add another"</button>
        }
        <button class="primary">"Save"</button>
      </footer>
    </form>
  </dialog.AlertDialog>
}

pub fn announce(news: Str, reopened: Int = 0) {
  if reopened == 0 { return toasts.show(news) }
  toasts.show(
    "{news} That reopened {reopened.with_noun("ruling", "rulings")} that rested on it.",
    kind: :warning,
  )
}
