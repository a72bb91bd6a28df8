import test_tabs { css }
import ../helpers { choose_year, is_in_sight, maximum_field, open_the_move, saved_tax_year }

with test_tabs

test "the choices are none and the years that the period touches, and a client starts with none" {
  tab = open_the_move()
  tab.click("Tax year")
  expect tab.texts(css("dialog option")) == ["None", "2024", "2025"]
  expect tab.value("Year") == "" and tab.is_disabled(maximum_field)
}

test "the year and its maximum are saved, and undone in one step" {
  tab = open_the_move()
  choose_year(tab)
  tab.click("Undo")
  expect saved_tax_year(tab) == ("", "")
  tab.click("Redo")
  tab.reload()
  expect saved_tax_year(tab) == ("2024", "126,500")
}

test "choosing another year, or none, blanks the maximum" {
  (choice, saved) = each(("2025", "2025"), ("None", ""))
  tab = open_the_move()
  choose_year(tab)
  tab.click("Tax year")
  tab.type("Year", choice)
  expect tab.value(maximum_field) == ""
  tab.click("Save")
  expect saved_tax_year(tab) == (saved, "")
}

test "a maximum that isn't whole dollars from 1 to 999,999 is refused, and nothing is saved" {
  tab = open_the_move()
  before = tab.stored(:local, "clients")
  tab.click("Tax year")
  tab.type("Year", "2024")
  for typed in ["0", "1000000", "12.5", "12,5", "-3", "$", "lots"] {
    tab.type(maximum_field, typed)
    tab.click("Save")
    expect tab.is_visible("The maximum has to be a whole number of dollars from 1 to 999,999.")
  }

  expect tab.stored(:local, "clients") == before
}

test "a maximum can be written with a dollar sign and commas" {
  expect ["1", "999999", "126,500", "$126,500", ""].map(it => read_maximum(it))
    == [1, 999_999, 126_500, 126_500, none]
}

test "a period that misses the year clears it, and one Undo brings back all three" {
  tab = open_the_move()
  choose_year(tab, year: "2025", maximum: "130000")
  tab.click("Client and period")
  tab.type("Last day", "2024-12-31")
  tab.click("Save")
  expect saved_tax_year(tab) == ("", "")
  tab.click("Undo")
  expect saved_tax_year(tab) == ("2025", "130,000") and tab.has_text(css("#terms"), "Dec 31, 2025")
}

test "the form's buttons stay in sight in a small window, under a mistake" {
  tab = open_the_move()
  tab.resize(360, 400)
  choose_year(tab, maximum: "0")
  expect tab.count(css("dialog .alert")) == 1
  expect is_in_sight(tab, "Save") and is_in_sight(tab, "Cancel")
}
