// Which dialog is open, if any.
import time { Year }
import widgets/toasts
import ./journey { Journey }
import ./rules/clients { Client }
import ./rules/dossier { Dossier }
import ./rules/gaps { Gap }
import ./rules/period { Span }
import ./rules/records { Side, Source }

pub type Dialog =
  | ruling(gap: Span, follows: Side?)
  | clearing
  | travel(source: Source, trip: Journey)
  | correction(entry_id: Int)
  | counting_rule
  | tax_year(chosen: Year?)
  | pasting
  | details
  | new_client

pub var current: Dialog? = none

pub fn open(dialog: Dialog) { @current = dialog }

pub fn close() { @current = none }

// Another tab has changed the client. `open_gaps` are those that she has now. Returns whether it
// closed a dialog.
pub fn close_if_overtaken(before: Client, now: Client, open_gaps: [Gap]) -> Bool {
  if @current is not some(dialog) or not dialog.is_overtaken(before, now, open_gaps) {
    return false
  }

  toasts.show("That has just been changed in another tab.", kind: :warning)
  close()
  true
}

// Whether the dialog edits something that differs between these two, so that saving it could undo
// that change.
fn Dialog.is_overtaken(self, before: Client, now: Client, open_gaps: [Gap]) -> Bool {
  (was, file) = (before.file, now.file)
  is_changed = match self {
    :travel(_, _) | :pasting | :new_client => return false
    :details => was.client != file.client or was.period != file.period
    :clearing => was != file
    :counting_rule => was.rule != file.rule
    :tax_year(chosen) =>
      was.tax_year != file.tax_year or (chosen is some(year) and not file.period.touches(year))
    :correction(id) =>
      was.entries.first_where(it => it.id == id) != file.entries.first_where(it => it.id == id)
    :ruling(span, _) => not open_gaps.any(gap => gap.span == span and not has_news(gap, was, file))
  }

  is_changed or before.id != now.id
}

// Whether the gap has a record that wasn't in force before, or a ruling there has come or gone. A
// record that's deleted just drops out of the form.
fn has_news(gap: Gap, before: Dossier, now: Dossier) -> Bool {
  (ends, seen) = (Set.of(gap.ends()), Set.of(before.in_force()))
  now.in_force().any(it => ends.has(it.record.crossing) and not seen.has(it))
    or gap.ends().any(it => before.is_confirmed(it) != now.is_confirmed(it))
}
