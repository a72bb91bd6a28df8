// The files that the adviser can take away, and bring back.
import browser
import csv
import json
import widgets/toasts
import ./commands
import ./desk
import ./rules/dossier { Dossier }
import ./rules/period { Period, Span }
import ./rules/reconciliation { Reconciliation }
import ./rules/stays { Row }
import ./wording

pub fn download_client() {
  Files.download(File([json.encode(desk.file)], "{desk.file.client}.json"))
}

pub fn download_days() {
  download_sheet("days", days_as_csv(desk.found, desk.window.span))
}

pub fn download_stays() {
  download_sheet("stays", stays_as_csv(desk.found.period, desk.stay_rows))
}

// Excel needs the mark at the start, to read the text as UTF-8.
fn download_sheet(name: Str, text: Str) {
  Files.download(File(["\u{feff}{text}"], "{desk.file.client} {name}.csv"))
}

fn days_as_csv(found: Reconciliation, span: Span) -> Text {
  var out = csv.Writer.for_people(',')
  out.write_row(["Date", "Counted as", "Diary, after rulings", "Documents, after rulings"])
  for day in span.start..span.end {
    out.write_row([
      "{found.period.date_of(day)}",
      found.verdicts[day].label,
      wording.whereabouts(found.diary.shown().days[day]),
      wording.whereabouts(found.documents.shown().days[day]),
    ])
  }

  out.take_text()
}

fn stays_as_csv(covered: Period, rows: [Row]) -> Text {
  var out = csv.Writer.for_people(',')
  out.write_row(["Country", "Arrived", "Left", "Full days"])
  for row in rows {
    out.write_row(wording.stay_cells(covered, row, date => "{date}"))
  }

  out.take_text()
}

// The file is added as another client, so that it never replaces newer work.
pub action open_client(chosen: File) {
  queue if running

  text = await Files.read_text(chosen) else ""
  match json.try_decode<Dossier>(text) {
    none => toasts.show("That isn't a client file from this page.", kind: :error)
    some(file) if file.period.last >= desk.today() =>
      toasts.show("That file's period isn't over yet, so its days can't be counted.", kind: :error)
    some(file) => commands.add_client(file)
  }
}
