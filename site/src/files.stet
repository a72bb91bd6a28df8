// The files that the adviser can take away, and bring back.
import browser
import csv
import json
import widgets/toasts
import ./desk
import ./rules/dossier { Dossier }
import ./rules/period { Span }
import ./rules/reconciliation { Reconciliation }
import ./wording

pub fn download_client() {
  Files.download(File([json.encode(desk.file)], "{desk.file.client}.json"))
}

pub fn download_days() {
  // Excel needs the mark at the start, to read the text as UTF-8.
  sheet = "\u{feff}{days_as_csv(desk.found, desk.window.span)}"
  Files.download(File([sheet], "{desk.file.client} days.csv"))
}

fn days_as_csv(found: Reconciliation, span: Span) -> Text {
  var out = csv.Writer.for_people(',')
  out.write_row(["Date", "Counted as", "Diary, after rulings", "Documents, after rulings"])
  for day in span.start..span.end {
    out.write_row([
      "{found.period.date_of(day)}",
      found.verdicts[day].label,
      wording.whereabouts(found.diary.days[day]),
      wording.whereabouts(found.documents.days[day]),
    ])
  }

  out.take_text()
}

// The file is added as another client, so that it never replaces newer work.
pub action open_client(chosen: File) {
  queue if running

  text = await Files.read_text(chosen) else ""
  match json.try_decode<Dossier>(text) {
    none => toasts.show("That isn't a client file from this page.", kind: :error)
    some(file) if file.period.last >= desk.today() =>
      toasts.show("That file's period isn't over yet, so its days can't be counted.", kind: :error)
    some(file) => desk.add_client(file)
  }
}
