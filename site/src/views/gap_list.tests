import test_tabs { css, open_tab }

with test_tabs

test "the gaps are listed by what's at stake, with what each side says" {
  tab = open_tab("/")
  expect tab.texts(css(".gap h3")) == [
    "Missing trip from the United States to Portugal",
    "The trip to the United States isn't in the diary",
    "Dates differ for the trip to Portugal",
    "No documents for the trip to Spain",
  ]
  expect tab.texts(css(".gap .stake")) == [
    "Dec 19, 2025 – Jan 9, 2026 · 22 uncertain days in this window",
    "Sep 24 – Sep 28, 2025 · 5 uncertain days in this window",
    "Jun 22 – Jun 27, 2025 · 4 uncertain days in this window",
    "Apr 17 – Apr 21, 2025 · Counts the same either way",
  ]
  expect tab.texts(css(".gap .badge")) == [
    "Could decide it either way",
    "Matters together with others",
    "Matters together with others",
    "Can't change this result",
  ]
  expect tab.texts(css(".gap:nth-child(3) .says-diary p"))
    == ["United States → Portugal Jun 22 – Jun 23, 2025"]
  expect tab.texts(css(".gap:nth-child(3) .says-documents p"))
    == ["United States → Portugal Jun 26 – Jun 27, 2025"]
}

test "only the documents that could change the result are asked for" {
  tab = open_tab("/")
  papers: List<Text> = [
    "Ticket or stamp for United States → Portugal, at some time in Dec 19, 2025 – Jan 9, 2026",
    "Boarding pass, or the client's word, for Portugal → United States, Sep 24, 2025",
    "Boarding pass, or the client's word, for United States → Portugal, Sep 27 – Sep 28, 2025",
    "Boarding pass for United States → Portugal, to choose between Jun 22 – Jun 23, 2025 and Jun 26 – Jun 27, 2025",
  ]
  expect tab.texts(css("#requests p")) == papers
  expect tab.texts(css("#requests b")) == ["22 days", "5 days", "4 days"]
  tab.click("Copy list")
  expect tab.copied() == "Could you look for these?\n- {papers.join("\n- ")}"

  tab.type("Window start", "181")
  expect tab.count(css("#requests p")) == 0
    and tab.has_text(css("#no-requests"), "Another window does better")
  expect tab.texts(css(".gap .stake b"))[2..] == ["Outside this window", "Outside this window"]
}
