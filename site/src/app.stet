// Compares a client's travel diary with her tickets and stamps, and counts her days.
import widgets/toasts
import widgets/tooltips
import ./desk
import ./dialogs
import ./views/country_table { CountryTable }
import ./views/day_grid { DayGrid }
import ./views/gap_list { GapList }
import ./views/requests { Requests }
import ./views/ruling_dialog { RulingDialog }
import ./views/summary { Summary }
import ./views/timeline { Timeline }
import ./wording

view Page() {
  <main>
    <header class="client">
      <h1>{desk.file.client}</h1>
      <p id="question">"Are there {wording.question(desk.file.rule)}?"</p>
    </header>
    <div class="sheet"><Summary/></div>
    <Timeline/>
    <div class="halves">
      <GapList/>
      <div class="stack"><Requests/><CountryTable/><DayGrid/></div>
    </div>
    <OpenDialog/>
    <toasts.ToastList/>
    <tooltips.Tooltips/>
  </main>
}

view OpenDialog() {
  current = dialogs.current else return

  match current {
    :ruling(span, follows) => if desk.findings.gaps.first_where(it => it.span == span)
        is some(gap) {
      <RulingDialog gap={gap} follows={follows}/>
    }
  }
}
