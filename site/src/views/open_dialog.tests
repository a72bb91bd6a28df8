import test_tabs { css, open_tab }
import ../helpers { is_in_sight }

with test_tabs

test "in a small window, every form keeps its buttons in sight, and says why it was refused" {
  set_time_limit(120s)
  (width, height) = each((1280, 400), (360, 560))
  tab = open_tab("/")
  tab.resize(width, height)
  forms: List<(Str, Str, Str)> = [
    ("Confirm the missing trip…", "Departure date", "Confirm ruling"),
    ("Add travel", "Departure date", "Save"),
    ("Paste rows", "Rows", "Add these"),
    ("Counting rule", "Threshold, in days", "Save"),
    ("Client and period", "Name", "Save"),
  ]
  for (opener, field, button) in forms {
    tab.click(opener)
    expect is_in_sight(tab, button) and is_in_sight(tab, "Cancel")
    tab.type(field, "")
    tab.click(button)
    tab.scroll_by(css("dialog"), 0.0, -2000.0)
    expect is_in_sight(tab, button) and is_in_sight(tab, css("dialog .alert"))
    tab.click("Cancel")
  }
}
