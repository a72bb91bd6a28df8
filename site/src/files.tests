import test_tabs { BrowserTab, css, in_row, open_tab }
import ./helpers { counts }

with test_tabs

fn download(tab: BrowserTab, item: Str) -> Text {
  tab.click("Export")
  tab.click(item)
  (tab.downloads().last() else panic("nothing was downloaded")).text()
}

fn open_file(tab: BrowserTab, text: Str) {
  tab.add_file("client.json", "application/json", text.bytes)
  tab.drop_files(css("h1"), ["client.json"])
}

test "the spreadsheet has a row for each date in the window" {
  rows = download(open_tab("/"), "This window's days, as CSV").lines()
  expect rows.size == 366 and rows[1] == "2025-02-11,Qualifying,Portugal,Portugal"
  expect rows.count(it => it.contains(",Uncertain,")) == 31
  expect rows.has("2025-06-23,Nonqualifying,in transit → Portugal,United States")
  expect rows.has("2025-12-25,Uncertain,Unknown,Unknown")
}

test "a client's file opens in another browser, with its rulings" {
  tab = open_tab("/")
  tab.click(in_row("Dates differ for the trip to Portugal", "Follow the diary…"))
  tab.click("Confirm ruling")
  saved = download(tab, "Client file, to open later")

  other = open_tab("/", browser: "colleague")
  open_file(other, saved)
  expect counts(other) == "Undecided 324 351"
}

test "a file that's damaged, or that covers the future, is refused" {
  tab = open_tab("/")
  saved = download(tab, "Client file, to open later")
  (text, message) = each(
    (saved.first_bytes(200), "That isn't a client file from this page."),
    (saved.replace(`"id":2,`, `"id":1,`), "That isn't a client file from this page."),
    (
      saved.replace("2025-", "2085-").replace("2026-", "2086-"),
      "That file's period isn't over yet, so its days can't be counted.",
    ),
  )
  open_file(tab, text)
  expect tab.is_visible(message)
}
