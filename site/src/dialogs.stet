// Which dialog is open, if any.
import ./rules/period { Span }
import ./rules/records { Side }

pub type Dialog = ruling(gap: Span, follows: Side?)

pub var current: Dialog? = none

pub fn open(dialog: Dialog) { @current = dialog }

pub fn close() { @current = none }
