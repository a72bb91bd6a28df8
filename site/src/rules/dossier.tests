import ./helpers { crossings, date, dossier_of }
import ./records { Source }

const by_diary = "03-01 leaves PT"
const by_ticket = "03-04 leaves PT"

// The diary's entry has the id 1, and the ticket's has 2.
fn settled_by_ticket() -> Dossier {
  var file = dossier_of(by_diary, by_ticket)
  file.settle(
    Decision { confirmed: crossings(by_ticket), rejected: crossings(by_diary) },
    date("2026-01-05"),
  )
  file
}

test "a ruling corrects both sides, and reopening it brings the records back" {
  var file = settled_by_ticket()
  expect file.crossings(:diary) == crossings(by_ticket)
  file.reopen(file.rulings[0].id)
  expect file.crossings(:diary) == crossings(by_diary)
  expect file.crossings(:documents) == crossings(by_ticket)
}

test "a stamp that turns up later isn't set aside by an earlier ruling" {
  var file = settled_by_ticket()
  expect file.add(Record { source: :stamp, crossing: crossings(by_diary)[0] })
  expect file.crossings(:documents).has(crossings(by_diary)[0])
}

test "a record isn't added twice" {
  var file = dossier_of(by_diary, "")
  expect not file.add(Record { source: :diary, crossing: crossings(by_diary)[0], note: "again" })
  expect file.entries.size == 1
}

test "changing or removing a record reopens its ruling, but changing its note doesn't" {
  at = each(0, 1)
  var file = settled_by_ticket()
  entry = copy file.entries[at]
  file.correct(entry.id, Record { ..entry.record, note: "page 4" })
  expect file.rulings.size == 1 and file.entries[at].record.note == "page 4"
  file.correct(entry.id, Record { ..entry.record, crossing: crossings("03-09 leaves PT")[0] })
  expect file.rulings.is_empty()

  file = settled_by_ticket()
  file.remove(entry.id)
  expect file.rulings.is_empty() and file.entries.size == 1
}

test "a saved file reads back, and one whose ids could be used again doesn't" {
  text = json.encode(settled_by_ticket())
  expect json.try_decode<Dossier>(text) == settled_by_ticket()
  expect json.try_decode<Dossier>(text.replace(`"next_id":4`, `"next_id":2`)) is none
}

test "a tax year is kept while the period touches it, even by a day, and is cleared if not" {
  (first, last, is_kept) = each(
    ("2024-01-02", "2025-01-01", true),
    ("2024-01-01", "2024-12-31", false),
    ("2025-12-31", "2026-12-30", true),
    ("2026-01-01", "2026-12-31", false),
  )
  var file = dossier_of("", "")
  chosen = TaxYear { year: 2025, maximum: 130_000 }
  file.set_tax_year(chosen)
  file.set_period(Period { ..file.period, first: date(first), last: date(last) })
  expect file.tax_year == if is_kept { some(chosen) } else { none }
}

test "a tax year reads back, unless its year or its maximum is out of range" {
  var file = settled_by_ticket()
  file.set_tax_year(TaxYear { year: 2025, maximum: 130_000 })
  text = json.encode(file)
  expect json.try_decode<Dossier>(text) == file
  expect json.try_decode<Dossier>(text.replace(`"year":2025`, `"year":2024`)) is none
  expect json.try_decode<Dossier>(text.replace("130000", "0")) is none
}

const flight = "03-01 leaves PT, 03-02 enters US"

fn records_of(source: Source, text: Str) -> List<Record> {
  crossings(text).map(crossing => Record { source, crossing })
}

fn journeys_of(file: Dossier) -> List<List<Crossing>> {
  Side.all.flat_map(side => file.journeys(side)).map(it => [it.from, it.to].list())
}

test "a journey is whole only once it's been entered so, which may be as a repeat" {
  var file = dossier_of("", "")
  for record in records_of(:diary, flight) { file.add_travel([record]) }
  expect journeys_of(file) == []
  for _ in 0..2 { file.add_travel(records_of(:diary, flight)) }
  expect journeys_of(file) == [crossings(flight)] and file.entries.size == 2
  expect file.journeys(:documents) == []
  expect json.try_decode<Dossier>(json.encode(file)) == file
}

test "a journey stays whole when an end is corrected, but not while one is set aside or gone" {
  var file = dossier_of("", "")
  file.add_travel(records_of(:ticket, flight))
  file.correct(2, records_of(:ticket, "03-02 enters CA")[0])
  expect journeys_of(file) == [crossings(flight.replace("US", "CA"))]
  file.settle(Decision { confirmed: [], rejected: crossings(by_diary) }, date("2026-01-05"))
  expect journeys_of(file) == []
  file.remove(1)
  expect journeys_of(file) == []
}

test "an older file's journeys are the ends that were added together, and later lone ends aren't" {
  made = dossier_of(flight, "03-05 enters ES, 03-07 leaves ES", stamps: flight)
  var file = json.decode<Dossier>(json.encode(made).replace(`"links":[],`, ""))
  expect file.links is none and journeys_of(file) == [crossings(flight)]
  for record in records_of(:ticket, flight) { file.add_travel([record]) }
  expect journeys_of(file) == [crossings(flight)]
}
