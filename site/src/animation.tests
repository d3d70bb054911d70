// Healing as it's shown, and cutting it short. regrowth.tests has its geometry.
import test_tabs { BrowserTab, css, wait }
import ./helpers { clock_heading, feed, guest, open_day_off, set_free, three_relatives }

with test_tabs

test "Undo, or picking something up, cuts the healing short and shows the true body" {
  tab = open_day_off()
  feed(tab, "Fish", "1 2 3 4 5 6 7 8")
  wait(300ms)
  expect tab.count(css(".guest .numeral")) == 18
  tab.click("Undo")
  expect tab.count(css(".guest .numeral")) == 14
  expect guest(tab) == "1 2 3 4 5 6 7 8 9 10 11 12 13 14"

  feed(tab, "Fish", "1 2 3 4 5 6 7 8")
  tab.click("Wedge 1 2 3 4 5 6 7 8")
  expect tab.count(css(".guest .numeral")) == 10
}

test "choosing cuts the healing short, so that one body is never drawn as another" {
  tab = open_day_off(three_relatives)
  for key in ["8", "enter"] { tab.press(key) }
  wait(300ms)
  tab.press("b")
  expect tab.texts(css(".middle .numeral")) == ["2"] and tab.count(css(".guest .numeral")) == 10
  expect clock_heading(tab) == "How the guest healed"
}

// A number that has yet to grow is drawn at no size.
fn grown_so_far(tab: BrowserTab) -> Text {
  tab.texts(css(".newborn .numeral:not([font-size='0'])")).join(" ")
}

test "a wedge that's set free is seen to grow in its own corner, until that's cut short" {
  tab = open_day_off("{three_relatives}-worm.0")
  for _ in 0..2 { tab.press("b") }
  set_free(tab, "10 11 12 13")
  wait(500ms)
  expect grown_so_far(tab) == "10 11 12 13" and tab.texts(css(".middle .numeral")) == ["3", "4"]
  wait(1s)
  expect grown_so_far(tab) == "10 11 12 13 12 11"
  match each("wait", "choose", "undo") {
    "wait" => wait(1s)
    "choose" => tab.click("Choose the relative 10 11 12 13 12 11")
    else => tab.click("Undo")
  }

  expect grown_so_far(tab) == ""
}

test "with reduced motion, the healed guest is drawn at once" {
  tab = open_day_off()
  tab.set_reduced_motion(true)
  feed(tab, "Fish", "1 2 3 4 5 6 7 8")
  expect tab.texts(css(".guest .numeral")).join(" ") == "9 10 11 12 13 14 13 12 11 10"
}
