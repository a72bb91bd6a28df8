// Which dialog is open, if any.
import ./journey { Journey }
import ./rules/period { Span }
import ./rules/records { Side, Source }

pub type Dialog =
  | ruling(gap: Span, follows: Side?)
  | travel(source: Source, trip: Journey)
  | correction(entry_id: Int)
  | counting_rule
  | pasting
  | details
  | new_client

pub var current: Dialog? = none

pub fn open(dialog: Dialog) { @current = dialog }

pub fn close() { @current = none }
