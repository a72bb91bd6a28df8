// Reads journeys from the rows of a spreadsheet.
import csv
import time { Date }
import ./journey { Ends, Journey, Mistake }
import ./rules/period { Period }
import ./rules/records { Record, Source }

// Gives each row's records. Either all of the rows are read, or the first that's wrong is named.
pub fn read_rows(text: Str, covered: Period) -> List<List<Record>> {
  separator: csv.Separator = if text.has('\t') { '\t' } else { ',' }
  var found = List<List<Record>>()

  // Each line is read by itself, so that a quoted cell can't run on and swallow the rows below it.
  for at, line in text.lines() {
    rows = csv.rows(line, separator) catch _ {
      fail Mistake { message: "Line {at + 1} can't be read. Check its quotation marks." }
    }

    cells = rows.flatten().map(it => Text(it.trim()))
    if cells.all(it => it.is_empty()) or is_heading(cells) { continue }
    read = read_row(cells, covered) catch mistake {
      fail Mistake { message: "Line {at + 1}: {mistake.message}" }
    }

    found.push(read)
  }

  if found.is_empty() { fail Mistake { message: "There are no rows to add." } }
  found
}

fn is_heading(cells: [Text]) -> Bool {
  cells[0].equals_no_case_ascii("source") and cells.all(it => Date.parse(it) is none)
}

fn read_row(cells: [Text], covered: Period) -> List<Record> {
  padded = cells + List.filled(max(6 - cells.size, 0), Text())
  [name, from, leaves, to, lands, ..] = padded else panic("it was padded")
  source = Source.from_name(name.lower_ascii())
    else fail Mistake { message: "The source has to be diary, ticket or stamp." }
  ends = if from.is_empty() and leaves.is_empty() {
    Ends.arrival
  } else if to.is_empty() and lands.is_empty() {
    Ends.departure
  } else {
    Ends.both
  }

  // A note that has commas in it arrives as several cells.
  note = padded[5..].filter(it => not it.is_empty()).join(", ")
  typed = Journey { ends, from, leaves: read_date(leaves), to, lands: read_date(lands) }
  typed.crossings(covered.first, covered.last).map(crossing => Record { source, crossing, note })
}

// 3/4/2025 is March to an American and April to her landlord, so only one form is accepted.
fn read_date(text: Str) -> Date? {
  if text.is_empty() { return none }
  Date.parse(text) else fail Mistake { message: "“{text}” isn't a date written like 2025-03-31." }
}
