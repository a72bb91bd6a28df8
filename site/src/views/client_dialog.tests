import test_tabs { BrowserTab, css, open_tab }
import ../helpers {
  choose_country, counts, new_client, open_ada, paste_rows, pick, show_tab, type_journey,
}

with test_tabs

test "a new client has no result until there's travel, and is kept apart from the others" {
  tab = open_tab("/")
  new_client(tab, "Ada")
  expect tab.is_visible("Start with the diary") and counts(tab) == ""

  tab.click("Add travel")
  type_journey(tab, "PT", "2024-12-20", "US", "2024-12-20")
  tab.click("Save")
  expect counts(tab) == "Met 354 366"
  expect tab.texts(css(".gap h3")) == ["Missing trip from the United States to Portugal"]

  tab.reload()
  expect tab.texts(css("h1")) == ["Ada"]
  pick(tab, "Nora Whitlock (example)")
  expect counts(tab) == "Undecided 320 351"
}

test "a period that's too short, too long or not yet over is refused" {
  tab = open_tab("/")
  tab.click("Client and period")
  for (first, last, message) in [
    ("2025-01-01", "2025-12-30", "The period has to be at least twelve months long."),
    ("2001-01-01", "2025-12-30", "The period can be ten years long at most."),
    (
      "2085-01-01",
      "2090-01-01",
      "The last day has to be before today, since a day can't be counted until it's over.",
    ),
  ] {
    tab.type("First day", first)
    tab.type("Last day", last)
    tab.click("Save")
    expect tab.is_visible(message)
  }
}

test "a shorter period leaves out the records beyond it" {
  tab = open_tab("/")
  tab.type("Window start", "181")
  tab.click("Client and period")
  tab.type("Last day", "2025-12-31")
  choose_country(tab, "Ended it in", "US")
  tab.click("Save")
  expect counts(tab) == "Not met 288 297" and tab.count(css(".gap")) == 3
}

fn move_period_to(tab: BrowserTab, first: Str, last: Str) {
  tab.click("Client and period")
  tab.type("First day", first)
  tab.type("Last day", last)
  tab.click("Save")
}

test "a period that has none of the records has no result, and keeps them in reach" {
  tab = open_ada("diary, PT, 2024-12-20, US, 2024-12-20")
  move_period_to(tab, "2023-01-01", "2023-12-31")
  expect counts(tab) == "" and tab.is_visible("Start with the diary")
  expect tab.is_visible("All of this client's records are outside the period.")
  show_tab(tab, "Records")
  expect tab.texts(css("#records .badge")) == ["Outside the period", "Outside the period"]
}

// What the page says of 2024, if these sources have a visit to Spain then, and those have one in
// 2023.
fn report_on(inside: [Str], outside: [Str], browser: Str) -> List<Text> {
  tab = open_tab("/", browser: browser)
  new_client(tab, "Ada")
  move_period_to(tab, "2023-01-01", "2024-12-31")
  for (sources, year) in [(inside, 2024), (outside, 2023)] {
    for source in sources {
      paste_rows(
        tab,
        "{source}, PT, {year}-05-01, ES, {year}-05-01\n{source}, ES, {year}-05-09, PT, {year}-05-09",
      )
    }
  }

  move_period_to(tab, "2024-01-01", "2024-12-31")
  tab.texts(css(".beginning, .summary, #gaps, .all-clear, #requests, #countries"))
}

test "records outside the period make no difference to what's reported" {
  set_time_limit(120s)
  choices: List<List<Str>> = [[], ["diary"], ["ticket"], ["diary", "ticket"]]
  inside = choices[each(0..4)]
  expect report_on(inside, ["diary", "ticket"], "one") == report_on(inside, [], "other")
}

test "a client is deleted only on a yes, and the last one gives way to the example" {
  tab = open_tab("/")
  new_client(tab, "Ada")
  pick(tab, "Nora Whitlock (example)")
  pick(tab, "Delete this client…")
  tab.click("Cancel")
  expect tab.texts(css("h1")) == ["Nora Whitlock (example)"]
  for left in ["Ada", "Nora Whitlock (example)"] {
    pick(tab, "Delete this client…")
    tab.click("Delete")
    expect tab.texts(css("h1")) == [left]
  }
}
