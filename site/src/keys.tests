import test_tabs { css }
import ./helpers { open_day_off, tray }

with test_tabs

test "the keyboard alone can feed, flip, offer, set free and undo" {
  tab = open_day_off()
  for key in ["3", "right", "enter", "w", "f"] { tab.press(key) }
  expect tray(tab) == "2 1 14"
  tab.press("enter")
  expect tab.is_visible("2 moves") and tab.count(css(".guest .arm")) > 7
  for key in ["control+z", "w", "s"] { tab.press(key) }
  expect tab.texts(css(".relative .numeral")) == ["14", "1", "2", "1"]
  for key in ["8", "escape", "enter", "w", "f", "s"] { tab.press(key) }
  expect tab.is_visible("2 moves")
}
