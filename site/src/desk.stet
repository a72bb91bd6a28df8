// All that follows from the open client, and the window that's showing. Views read these, and
// change a client by commands.stet.
import locale
import time { Date }
import ./rules/bearing
import ./rules/clearing
import ./rules/coverage
import ./rules/gaps
import ./rules/reconciliation
import ./rules/stays
import ./rules/weighing
import ./saving

// Until the adviser moves the window, it follows the best one.
var window_start: Int? = none

pub live file = saving.client.file
pub live is_blank = @file.is_blank()
pub live found = reconciliation.reconcile(@file)
pub live findings = gaps.find(@found)
pub live covered = @file.tax_year.map(it => coverage.of(@found, it.year))
pub live best_window = @covered?.best else @found.best_window()
pub live window = if @window_start is some(day) { @found.window_from(day) } else { @best_window }
live gains = @file.tax_year.map(it => bearing.gains(@found, @findings.gaps, it.year)) else Map()
pub live stakes = bearing.put_first(weighing.rank(@found, @findings.gaps, @window), @gains)
pub live gaps_to_clear = clearing.candidates(@stakes, @window.span)
pub live stay_rows = stays.rows(@found, @findings.gaps, @window.span)

pub fn slide_to(day: Int) { @window_start = day }

// Keeps the window where it is, even if another becomes the best.
pub fn hold_window() { slide_to(@window.span.start) }

pub fn show_best_window() { @window_start = none }

pub fn today() -> Date {
  locale.local_date(Clock.now()) else panic("the clock is out of range")
}
