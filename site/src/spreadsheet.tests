import messages
import ./rules/helpers { crossings, year }

with Intl = messages.English {}

fn mistake_in(text: Str) -> Text {
  _ = read_rows(text, year()) catch mistake { return mistake.message }
  "none"
}

test "rows are read with commas or tabs, with or without a heading, and with either end blank" {
  rows = "Diary, US, 2025-03-01, Portugal, 2025-03-02, Late, again\n\nstamp,,,PT,2025-03-02\nSTAMP,PT,2025-04-01"
  text = each(rows, "Source,From,Left,To,Arrived\n{rows}\n,,,,\n", rows.replace(",", "\t"))
  found = read_rows(text, year()).flatten()
  expect found.map(it => it.crossing)
    == crossings("03-01 leaves US, 03-02 enters PT, 03-02 enters PT, 04-01 leaves PT")
  expect found.map(it => it.source) == [:diary, :diary, :stamp, :stamp]
  expect found[0].note == "Late, again"
}

test "a bad row is named by its line" {
  good = "diary,US,2025-03-01,PT,2025-03-02\n"
  expect mistake_in("{good}visa,US,2025-03-01")
    == "Line 2: The source has to be diary, ticket or stamp."
  expect mistake_in("diary,US,3/4/2025")
    == "Line 1: “3/4/2025” isn't a date written like 2025-03-31."
  expect mistake_in("diary,US,2025-03-01,PT") == "Line 1: Give the date of arrival."
  expect mistake_in("{good}diary,\"US") == "Line 2 can't be read. Check its quotation marks."
  expect mistake_in(" \n") == "There are no rows to add."
}

test "no text makes the reader panic" (text: Text) { _ = mistake_in(text) }

test "a note can be quoted within its line" {
  found = read_rows(`diary,PT,2025-03-01,,,"Family, then ""work"""`, year()).flatten()
  expect found.map(it => it.note) == [`Family, then "work"`]
}

type Piece = word | comma | tab | mark | space
data Line { first_cell: FirstCell, note: List<Piece>, ends_in_cr: Bool }
type FirstCell = diary | ticket | stamp | source

table text_of(piece: Piece) -> Str {
  :word  => "same"
  :comma => ","
  :tab   => "\t"
  :mark  => "\""
  :space => " "
}

// Each line has a date of its own, by which its records are known.
test "a paste is refused, or else every line gives its records" (
  lines: List<Line>,
  has_tabs: Bool,
) {
  var text = "", expected = List<Text>()
  for day, line in lines.first_items(4) {
    on = year().date_of(day)
    cells =
      "{line.first_cell.name},PT,{on},ES,{on},".replace(",", if has_tabs { "\t" } else { "," })
    text += cells + line.note.first_items(2).map(text_of).join("")
    text += if line.ends_in_cr { "\r\n" } else { "\n" }
    expected += ["{on} PT", "{on} ES"]
  }

  found = read_rows(text, year()).flatten() catch _ { return }
  expect found.map(it => "{it.crossing.date} {it.crossing.country.code}") == expected
}
