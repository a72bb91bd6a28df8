import test_tabs { BrowserTab, css, open_tab }

with test_tabs

fn tips(tab: BrowserTab, ribbon: Str, places: [Int]) -> List<Text> {
  places.map(it => tab.attribute(css("#ribbon-{ribbon} > :nth-child({it})"), "data-tip") else "")
}

test "each ribbon is drawn from its own side" {
  tab = open_tab("/")
  expect tips(tab, "diary", [3, 5])
    == ["Spain: Apr 17 – Apr 20, 2025", "United States: Jun 10 – Jun 21, 2025"]
  expect tips(tab, "documents", [3, 11])
    == ["United States: Jun 10 – Jun 25, 2025", "Unknown: Dec 19, 2025 – Jan 9, 2026"]
  expect tips(tab, "counted", [3, 4])
    == ["Nonqualifying: Jun 10 – Jun 23, 2025", "Uncertain: Jun 24 – Jun 27, 2025"]
}

// The first window loses the 41 days before the move, and takes in 13 of December's uncertain days.
test "the slider moves the window, and the button brings the best one back" {
  tab = open_tab("/")
  expect tab.is_visible("Of the 182 windows that fit: 0 met, 53 undecided, 129 not met.")
  tab.type("Window start", "0")
  expect tab.texts(css("#outcome, #window-dates")) == ["Not met", "Jan 1 – Dec 31, 2025"]
  expect tab.texts(css("#counts dd")) == ["288", "310"]
  expect tab.texts(css(".cursor span")) == ["310 possible", "288 firm"]
  tab.click("Go to the best window")
  expect tab.texts(css("#counts dd")) == ["320", "351"]
    and tab.is_disabled("This is the best window")
}

// The counts run from 283 to 351, so with its margin of 8 the chart's top is 359.
test "the chart's lines pass through each window's counts" {
  tab = open_tab("/")
  firm = (tab.attribute(css("polyline.firm"), "points") else "").split(' ').list()
  possible = (tab.attribute(css("polyline.possible"), "points") else "").split(' ').list()
  expect (firm.size, firm[0], firm[41]) == (182, "0,71", "41,39")
  expect (possible[0], possible[41]) == ("0,49", "41,8")
}

test "the window follows a drag, stops at the period's end, and stays when it's let go" {
  tab = open_tab("/")
  tracks = css("#tracks")
  day = tab.bounding_box(tracks).width / 546.0
  tab.point_at(tracks, 100.5 * day, 20.0)
  tab.pointer_down()
  tab.point_at(tracks, 120.5 * day, 20.0)
  expect tab.texts(css("#window-dates")) == ["Mar 3, 2025 – Mar 2, 2026"]
  frame = tab.bounding_box(css("#frame"))
  expect (frame.x - tab.bounding_box(tracks).x - 61.0 * day).abs() < 1.0
  expect (frame.width - 365.0 * day).abs() < 1.0

  tab.point_at(tracks, 540.0 * day, 20.0)
  tab.pointer_up()
  tab.point_at(tracks, 10.0, 20.0)
  expect tab.texts(css("#window-dates")) == ["Jul 1, 2025 – Jun 30, 2026"]
}

test "an interrupted touch puts the window back" {
  tab = open_tab("/")
  tracks = css("#tracks")
  tab.finger_down(tracks, tab.bounding_box(tracks).width - 5.0, 20.0)
  expect tab.texts(css("#window-dates")) == ["Jul 1, 2025 – Jun 30, 2026"]
  tab.cancel_touch()
  expect tab.texts(css("#window-dates")) == ["Feb 11, 2025 – Feb 10, 2026"]
}

test "the chart's cursor stands at the window's start, on either side of the threshold" {
  tab = open_tab("/")
  tab.type("Window start", "60")
  plot = tab.bounding_box(css(".plot"))
  expect ((tab.bounding_box(css(".cursor")).x + 1.0 - plot.x) / plot.width * 181.0).round() == 60.0

  // The chart runs down from 359 to 275.
  heights = tab.bounding_boxes(css(".threshold, .cursor b")).map(it => it.y + it.height / 2.0)
  expect heights.map(y => (359.0 - (y - plot.y) / plot.height * 84.0).round())
    == [330.0, 342.0, 311.0]
}
