import test_tabs { css, open_tab }
import ../helpers { new_client }
import ../rules/countries { Country }

with test_tabs

// A full day in a country leaves out both days of travel, and the 22 unknown days could be
// anywhere. Portugal's firm days are the 365 less those 22, and less 5, 18, 10, 5, 8 and 5 for the
// trips.
test "each country has its firm and possible days" {
  tab = open_tab("/")
  expect tab.texts(css("#countries tbody tr")) == [
    "Portugal 292 328",
    "United States 11 39",
    "United Kingdom 8 30",
    "Morocco 6 28",
    "France 4 26",
    "Spain 0 25",
  ]
}

test "the countries can be sorted by name" {
  tab = open_tab("/")
  tab.click(css("#countries th button", text: "Country"))
  expect tab.texts(css("#countries tbody tr > :first-child"))[..2] == ["France", "Morocco"]
}

// The countries in the printed report of a client who makes a day trip to each of these.
fn printed_after_visiting(visited: [Country]) -> List<Text> {
  tab = open_tab("/")
  new_client(tab, "Ada")
  var rows = ""
  for at, country in visited {
    on = "2024-{(at / 28 + 1).zero_pad(2)}-{(at % 28 + 1).zero_pad(2)}"
    rows.add("diary, PT, {on}, {country.code}, {on}\ndiary, {country.code}, {on}, PT, {on}\n")
  }

  // Typing this many rows into Chromium would take minutes.
  tab.click("Paste rows")
  tab.paste("Rows", rows)
  tab.click("Add these")
  tab.set_printing(true)
  tab.texts(css("#countries tbody tr > :first-child"))
}

test "the printed report has every country, however many there are" {
  set_time_limit(120s)
  elsewhere = Country.all.filter(it => it != :portugal)
  visited = elsewhere[..each(29, elsewhere.size)]
  expect printed_after_visiting(visited) == ["Portugal"] + visited.map(it => Text(it.label))
}
