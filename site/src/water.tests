import test_tabs { BrowserTab, css, open_blank_tab }
import ./helpers { guest, open_day_off, prompt, tray }

with test_tabs

test "a mouse aims by hovering, and a double click feeds only once" {
  tab = open_day_off()
  tab.click("Fish")
  tab.point_at(css(".pool"), 300.0, 0.0)
  expect prompt(tab) == "Fed here, the guest will shed 14 1 2 3 4 5 6 7."
  for _ in 0..2 {
    tab.pointer_down()
    tab.pointer_up()
  }

  expect guest(tab) == "8 9 10 11 12 13 12 11 10 9"
}

test "a finger aims with its first tap, and feeds with its second" {
  tab = open_blank_tab()
  tab.add_touch_screen()
  tab.visit("/")
  tab.tap("Day off")
  tab.tap("Shrimp")
  tab.finger_down(css(".pool"), 0.0, 240.0)
  tab.finger_up()
  expect prompt(tab) == "Fed here, the guest will shed 6 7 8."
  tab.finger_down(css(".pool"), 0.0, 240.0)
  tab.finger_up()
  expect guest(tab) == "9 10 11 12 13 14 1 2 3 4 5 6 7 8"
}

fn start_dragging(tab: BrowserTab, supply: Str) {
  tab.hover(supply)
  tab.pointer_down()
  tab.point_at(css(".pool"), 0.0, 240.0)
}

test "a food and then its wedge can be dragged onto the guest" {
  tab = open_day_off()
  start_dragging(tab, "Roe")
  expect prompt(tab) == "Fed here, the guest will shed 7." and tab.count(css(".carried")) == 1
  tab.pointer_up()
  expect tray(tab) == "7" and not tab.is_visible("Feed here") and tab.count(css(".carried")) == 0

  start_dragging(tab, "Wedge 7")
  tab.point_at(css(".pool"), 240.0, 10.0)
  tab.pointer_up()
  expect guest(tab) == "4 5 6 7 8 9 10 11 12 13 14 1 2 3 4 5 6 7 6 5"
}

test "a drag that ends outside the pool, or is escaped, gives nothing" {
  tab = open_day_off()
  start_dragging(tab, "Fish")
  tab.point_at(css("h1"), 5.0, 5.0)
  tab.pointer_up()
  expect tab.is_visible("0 moves") and not tab.is_visible("Feed here")

  start_dragging(tab, "Fish")
  tab.press("escape")
  tab.point_at(css(".pool"), 100.0, 0.0)
  expect tab.count(css(".carried")) == 0
  tab.pointer_up()
  expect tab.is_visible("0 moves")

  tab.click("Fish")
  expect tab.is_visible("Feed here")
}
