// Compares a client's travel diary with her tickets and stamps, and counts her days.
import widgets/dialog
import widgets/shortcuts
import widgets/toasts
import widgets/tooltips
import ./commands
import ./desk
import ./example
import ./files
import ./rules/clearing
import ./rules/dossier
import ./rules/settling
import ./ruling_form
import ./saving
import ./views/clearing_dialog
import ./views/client_dialog
import ./views/country_table { CountryTable }
import ./views/day_grid { DayGrid }
import ./views/evidence { Evidence }
import ./views/gap_list { GapList }
import ./views/heading { Heading }
import ./views/open_dialog { OpenDialog }
import ./views/paste_dialog
import ./views/record_dialog
import ./views/record_table
import ./views/requests { Requests }
import ./views/ruling_dialog
import ./views/ruling_list { RulingList }
import ./views/stay_table { StayTable }
import ./views/summary { Summary }
import ./views/timeline { Timeline }
import ./views/top_bar { TopBar }
import ./views/year_summary { YearSummary }

// A client is changed only by a command that has caught up with other tabs, and wasn't called off.
claim before saving.change(_) { commands.is_ready returned true }

claim never uses saving.change except [commands.commit, commands.step_back, commands.step_forward]

// "Confirm ruling" makes the ruling that its form comes to. The preview tries one on a copy.
claim before commands.settle(decision) { ruling_form.RulingForm.decision returned decision }

claim never uses commands.settle except [ruling_dialog.ConfirmButton]
claim never uses settling.preview except [ruling_dialog.Preview]

// The only other way to make one is to confirm a clearing. Until then, it's only tried on a copy.
claim never uses dossier.Dossier.settle except [commands.settle, settling.preview, clearing.clear]
claim never uses commands.clear_gaps except [clearing_dialog.ConfirmButton]

claim never uses clearing.clear except [
  commands.clear_gaps,
  clearing.can_clear,
  clearing_dialog.Preview,
]

// Nor can a trip be filled in by way of the records, or by changing where the period ends.
claim never uses dossier.Dossier.add except [
  record_dialog.RecordDialog,
  paste_dialog.PasteDialog,
  example.dossier,
]

claim never uses dossier.Dossier.correct except [record_dialog.RecordDialog]

// Nor can a missing return be hidden by deleting the trip out.
claim never uses dossier.Dossier.remove except [record_table.Actions]
claim never uses commands.set_details except [client_dialog.ClientDialog]
claim never uses dossier.Dossier.set_period except [commands.set_details]

type Step = back | forward

view Page() {
  var listener = shortcuts.Listener()
  live keys = [
    shortcuts.Command { id: Step.back, label: "Undo", keys: "mod+z" },
    shortcuts.Command { id: Step.forward, label: "Redo", keys: "mod+shift+z" },
  ]

  <main
    on.drop={for dropped in event.files { files.open_client(dropped) }}
    on.keydown={
      if @listener.press(event, @keys) is some(step) {
        if step == :back { commands.step_back() } else { commands.step_forward() }
      }
    }
  >
    <TopBar/>
    if saving.is_unreadable {
      <p class="alert danger" role="alert">
        "The clients that this browser had saved couldn't be read, so this is the example."
      </p>
    }
    <Heading/>
    if desk.is_blank {
      <Beginning/>
      if not desk.file.entries.is_empty() or not desk.file.rulings.is_empty() {
        <p class="alert warning">"All of this client's records are outside the period."</p>
        <Evidence/>
      }
    } else {
      <Results key={saving.client.id}/>
    }
    <footer class="small-print">
      "Everything stays in this browser, so export a client's file to keep a copy. "
      "A trip that neither the diary nor the documents mention can't be detected. "
      "These are counts of days, and not tax advice."
    </footer>
    <OpenDialog/>
    <dialog.ConfirmDialog/>
    <toasts.ToastList/>
    <tooltips.Tooltips/>
  </main>
}

view Results() {
  <div class="sheet"><Summary/></div>
  if desk.file.tax_year is some(chosen) and desk.covered is some(covered) {
    <YearSummary chosen={chosen} covered={covered}/>
  }
  <Timeline/>
  <div class="halves">
    <GapList/>
    <div class="stack"><Requests/><CountryTable/><DayGrid/></div>
  </div>
  <StayTable/>
  <Evidence/>
  <section class="sheet print-only"><h2>"Rulings"</h2><RulingList/></section>
}

// With no records in the period, the two sides would agree on a result that nothing supports.
view Beginning() {
  <section class="sheet beginning">
    <h2>"Start with the diary"</h2>
    <ol>
      <li>
        "Use "
        <b>"Add travel"</b>
        " or "
        <b>"Paste rows"</b>
        " for the journeys in the client's diary."
      </li>
      <li>"Do the same for the tickets and the passport stamps."</li>
      <li>"Settle the gaps that turn up, and watch the counts narrow."</li>
    </ol>
  </section>
}
