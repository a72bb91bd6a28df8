// Draws whichever dialog is open.
import ../desk
import ../dialogs
import ../journey
import ./clearing_dialog { ClearingDialog }
import ./client_dialog { ClientDialog }
import ./paste_dialog { PasteDialog }
import ./record_dialog { RecordDialog }
import ./rule_dialog { RuleDialog }
import ./ruling_dialog { RulingDialog }
import ./year_dialog { YearDialog }

pub view OpenDialog() {
  current = dialogs.current else return

  match current {
    :pasting => <PasteDialog/>
    :clearing => <ClearingDialog/>
    :new_client => <ClientDialog file={none}/>
    :details => <ClientDialog file={desk.file}/>
    :counting_rule => <RuleDialog rule={desk.file.rule}/>
    :tax_year(chosen) => <YearDialog year={chosen}/>
    :travel(source, trip) => <RecordDialog id={none} first_source={source} first_trip={trip}/>
    :correction(id) => if desk.file.entries.first_where(it => it.id == id) is some(entry) {
      <RecordDialog
        id={id}
        first_source={entry.record.source}
        first_trip={journey.of(entry.record.crossing)}
        first_note={entry.record.note}
      />
    }
    :ruling(span, follows) => if desk.findings.gaps.first_where(it => it.span == span)
        is some(gap) {
      <RulingDialog gap={gap} follows={follows}/>
    }
  }
}
