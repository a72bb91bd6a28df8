// Compares a client's travel diary with her tickets and stamps, and counts her days.
import widgets/toasts
import widgets/tooltips
import ./desk
import ./dialogs
import ./journey
import ./views/country_table { CountryTable }
import ./views/day_grid { DayGrid }
import ./views/evidence { Evidence }
import ./views/gap_list { GapList }
import ./views/heading { Heading }
import ./views/record_dialog { RecordDialog }
import ./views/requests { Requests }
import ./views/rule_dialog { RuleDialog }
import ./views/ruling_dialog { RulingDialog }
import ./views/summary { Summary }
import ./views/timeline { Timeline }

view Page() {
  <main>
    <Heading/>
    <div class="sheet"><Summary/></div>
    <Timeline/>
    <div class="halves">
      <GapList/>
      <div class="stack"><Requests/><CountryTable/><DayGrid/></div>
    </div>
    <Evidence/>
    <OpenDialog/>
    <toasts.ToastList/>
    <tooltips.Tooltips/>
  </main>
}

view OpenDialog() {
  current = dialogs.current else return

  match current {
    :counting_rule => <RuleDialog rule={desk.file.rule}/>
    :travel(source, trip) => <RecordDialog id={none} first_source={source} first_trip={trip}/>
    :correction(id) => if desk.file.entries.first_where(it => it.id == id) is some(entry) {
      <RecordDialog
        id={id}
        first_source={entry.record.source}
        first_trip={journey.of(entry.record.crossing)}
        first_note={entry.record.note}
      />
    }
    :ruling(span, follows) => if desk.findings.gaps.first_where(it => it.span == span)
        is some(gap) {
      <RulingDialog gap={gap} follows={follows}/>
    }
  }
}
