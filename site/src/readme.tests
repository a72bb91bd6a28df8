// Follows "A first client" in README.md.
import test_tabs { css, open_tab }
import ./helpers { choose_country, counts }

with test_tabs

const readme: [u8] = embed "../../README.md"

fn example() -> Text {
  text = readme.utf8() else panic("it's text")
  rest = text.cut_text("## A first client").1 else panic("it has that section")
  rest.cut_text("\n## ").0
}

// Whether the example has these words, wherever its lines are broken.
fn says(words: Str) -> Bool { example().words().list().join(" ").contains(words) }

test "the README's first client runs as it's shown" {
  tab = open_tab("/")
  tab.click("Clients")
  tab.click("New client…")
  tab.type("Name", "Ada")
  tab.type("First day", "2024-01-01")
  tab.type("Last day", "2024-12-31")
  for field in ["Began it in", "Ended it in"] { choose_country(tab, field, "Portugal") }
  tab.click("Save")
  expect tab.has_text(css("#question"), "330 full days")

  tab.click("Paste rows")
  tab.type("Rows", example().lines().filter(it => it.starts_with("       ")).join("\n"))
  tab.click("Add these")
  expect counts(tab) == "Undecided 152 366"
  expect says(`"Undecided", with 152 firm days and 366 possible days`)
  [gap, paper] = tab.texts(css(".gap h3, #requests p")) else panic("one gap, and one document")
  expect says("called \"{gap}\"") and says("would close it: \"{paper}\"")

  tab.click("Follow the diary…")
  expect tab.texts(css("#preview dd")) == ["152 → 336", "366 → 336", "Met"]
  tab.click("Confirm ruling")
  expect counts(tab) == "Met 336 336" and says(`"Met", with 336 firm days and 336 possible days`)
  [agreed] = tab.texts(css(".all-clear")) else panic("no gap is left")
  expect says("The page says \"{agreed}\"")
}
