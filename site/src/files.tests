import test_tabs { BrowserTab, css, open_tab }
import ./helpers {
  choose_year, clients_of, counts, covered, follow, june_gap, on_both_sides, open_ada,
  open_the_move, saved_tax_year, stays, three_visits,
}

with test_tabs

fn download(tab: BrowserTab, item: Str) -> Text {
  tab.click("Export")
  tab.click(item)
  (tab.downloads().last() else panic("nothing was downloaded")).text()
}

fn open_file(tab: BrowserTab, text: Str) {
  tab.add_file("client.json", "application/json", text.bytes)
  tab.drop_files(css("h1"), ["client.json"])
}

test "the spreadsheet has a row for each date in the window" {
  rows = download(open_tab("/"), "This window's days, as CSV").lines()
  expect rows.size == 366 and rows[1] == "2025-02-11,Qualifying,Portugal,Portugal"
  expect rows.count(it => it.contains(",Uncertain,")) == 31
  expect rows.has("2025-06-23,Nonqualifying,in transit → Portugal,United States")
  expect rows.has("2025-12-25,Uncertain,Unknown,Unknown")
}

test "the spreadsheet of stays has the table's rows" {
  tab = open_the_move(and_then: three_visits)
  choose_year(tab)
  expect download(tab, "This window's stays, as CSV")
      .lines()
      .map(it => Text(it.replace("\u{feff}", "")))
    == [
      "Country,Arrived,Left,Full days",
      "United States,,2024-06-30,16",
      "Portugal,2024-07-01,Unsettled,91",
      "Unsettled,2024-10-01,2024-10-05,",
      "Portugal,Unsettled,Unsettled,146",
      "Unsettled,2025-03-01,2025-03-12,",
      "Portugal,Unsettled,Unsettled,93",
    ]
}

test "a client's file opens in another browser, with its rulings" {
  tab = open_tab("/")
  follow(tab, "diary", gap: june_gap)
  saved = download(tab, "Client file, to open later")

  other = open_tab("/", browser: "colleague")
  open_file(other, saved)
  expect counts(other) == "Undecided 324 351"
}

test "a client's file opens with its tax year and its maximum" {
  set_time_limit(120s)
  tab = open_the_move()
  choose_year(tab)
  other = open_tab("/", browser: "colleague")
  open_file(other, download(tab, "Client file, to open later"))
  expect saved_tax_year(other) == ("2024", "126,500")
  expect covered(other) == "218 $75,346 218 $75,346"
}

const before_tax_years = `{"client":"Ada","period":{"first":"2025-01-01","last":"2025-12-31",`
  + `"starts_in":"portugal","ends_in":"portugal"},"rule":{"region":"abroad",`
  + `"presence":"whole_day","allows_overnight":false,"threshold":330},"entries":[{"id":1,`
  + `"record":{"source":"diary","crossing":{"date":"2025-03-01","direction":"departure",`
  + `"country":"portugal"},"note":""}}],"rulings":[],"next_id":2}`

test "a client from before there were tax years has none, in a file or in the browser" {
  tab = open_tab("/")
  if each(true, false) {
    open_file(tab, before_tax_years)
  } else {
    clients = `{"all":[{"id":1,"file":` + before_tax_years + `}],"last_opened":1,"next_id":2}`
    tab.store(:local, "clients", clients)
    tab.reload()
  }

  expect tab.texts(css("h1")) == ["Ada"] and saved_tax_year(tab) == ("", "")
}

test "a file opens as another client with its stopovers in order, even if it kept no whole journeys" {
  set_time_limit(120s)
  tab = open_ada(on_both_sides([
    "PT, 2024-06-01, GB, 2024-06-01",
    "GB, 2024-06-01, CA, 2024-06-01",
    "CA, 2024-06-01, US, 2024-06-01",
    "US, 2024-08-01, PT, 2024-08-01",
  ]))
  saved = download(tab, "Client file, to open later")
  (head, some(rest)) = saved.cut_text(`"links":[`) else panic("it has links")
  without_links = "{head}{rest.cut_text("],").1 else panic("they end")}"
  open_file(tab, each(saved, without_links))
  expect clients_of(tab) == ["Nora Whitlock (example)", "Ada", "Ada"]

  // The first Ada has a paste to undo, so this is the second.
  expect tab.is_disabled("Undo") and counts(tab) == "Not met 304 304"
  expect stays(tab).map(it => it.cut_text(" | ").0)
    == ["Portugal", "United Kingdom", "Canada", "United States", "Portugal"]
}

test "a file that's damaged, or that covers the future, is refused" {
  tab = open_tab("/")
  saved = download(tab, "Client file, to open later")
  (text, message) = each(
    (saved.first_bytes(200), "That isn't a client file from this page."),
    (saved.replace(`"id":2,`, `"id":1,`), "That isn't a client file from this page."),
    (
      saved.replace("2025-", "2085-").replace("2026-", "2086-"),
      "That file's period isn't over yet, so its days can't be counted.",
    ),
  )
  open_file(tab, text)
  expect tab.is_visible(message)
}
