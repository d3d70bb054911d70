import test_tabs { css, open_blank_tab }
import ./helpers { guest, open_day_off, prompt }

with test_tabs

test "a mouse aims by hovering, and a double click feeds only once" {
  tab = open_day_off()
  tab.click("Fish")
  tab.point_at(css(".pool"), 300.0, 0.0)
  expect prompt(tab) == "Fed here, the guest will shed 14 1 2 3 4 5 6 7."
  for _ in 0..2 {
    tab.pointer_down()
    tab.pointer_up()
  }

  expect guest(tab) == "8 9 10 11 12 13 12 11 10 9"
}

test "a finger aims with its first tap, and feeds with its second" {
  tab = open_blank_tab()
  tab.add_touch_screen()
  tab.visit("/")
  tab.tap("Day off")
  tab.tap("Shrimp")
  tab.finger_down(css(".pool"), 0.0, 240.0)
  tab.finger_up()
  expect prompt(tab) == "Fed here, the guest will shed 6 7 8."
  tab.finger_down(css(".pool"), 0.0, 240.0)
  tab.finger_up()
  expect guest(tab) == "9 10 11 12 13 14 1 2 3 4 5 6 7 8"
}
