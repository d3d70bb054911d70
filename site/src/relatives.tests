// Feeding and grafting a relative, and making room for another. choice.tests has choosing one.
import test_tabs { css }
import ./helpers {
  clock_heading, corner, corners, feed, guest, is_held, is_whole, middle, moves, offer,
  open_day_off, prompt, set_free, three_relatives, tray, wait_to_heal,
}

with test_tabs

test "a relative is aimed at, heals and is spoken of as the guest is" {
  tab = open_day_off(three_relatives)
  for key in ["b", "b", "b", "1", "left"] { tab.press(key) }
  expect prompt(tab) == "Fed here, the relative will shed 6."
    and tab.count(css(".middle .loose")) == 1
  expect clock_heading(tab) == "How the relative will heal"
  expect tab.texts(css(".for-mouse")) == ["Point at the relative to aim, and click to give."]
  tab.press("enter")
  expect prompt(tab) == "The relative is healing…" and tab.count(css(".middle .numeral")) == 5
  expect middle(tab) == "relative 5 6 7 6" and clock_heading(tab) == "How the relative healed"
  expect prompt(tab) == "Pick up a wedge from the tray, to offer it to the relative or set it free."
  tab.press("b")
  expect clock_heading(tab) == "How a relative healed" and tray(tab) == "8 9 6"
}

test "a relative of one number can't be fed, and grows to 56 numbers and no further" {
  set_time_limit(120s)
  tab = open_day_off()
  tab.set_frame_rate(1)
  feed(tab, "Roe", "2")
  set_free(tab, "2")
  for key in ["b", "1", "enter"] { tab.press(key) }
  expect prompt(tab) == "The relative is too small for that meal. It has to keep 2 numbers."
  expect moves(tab) == "2 moves"

  tab.press("b")
  feed(tab, "Roe", "9")
  tab.press("b")
  offer(tab, "9", "2 and 2 in the relative")
  expect tab.texts(css(".healing .reason"))
    == List.filled(2, "It's 7 steps either way. A tie counts up.")
  expect is_whole(middle(tab).replace("relative ", ""))
    and tab.count(css(".relative .arm.plain")) == 7
  for size in [28, 42, 56] {
    tab.press("b")
    feed(tab, "Snail", "1 2")
    tab.press("b")
    offer(tab, "1 2", "8 and 9 in the relative")
    expect is_whole(guest(tab)) and tab.count(css(".relative .numeral")) == size
  }

  tab.press("b")
  feed(tab, "Snail", "1 2")
  tab.press("b")
  tab.click("Wedge 1 2")

  // A refusal doesn't name the seam, so this tries them all.
  for _ in 0..56 {
    for key in ["right", "enter"] { tab.press(key) }
    expect prompt(tab)
      == "The relative would heal to more than 56 numbers, which is too many to carry."
  }

  expect is_held(tab, "Wedge 1 2") and moves(tab) == "11 moves"
  expect is_whole(guest(tab)) and tab.count(css(".relative .numeral")) == 56
}

test "the eldest by birth leaves, whatever has been done to it and whichever body is chosen" {
  tab = open_day_off()
  for number in ["2", "4", "6", "8"] {
    feed(tab, "Roe", number)
    set_free(tab, number)
  }

  for number in ["10", "7"] { feed(tab, "Roe", number) }
  ambassador = guest(tab)
  for _ in 0..3 { tab.press("b") }
  set_free(tab, "10")
  expect middle(tab) == "relative 6" and corners(tab) == ["4", ambassador, "8", "10"]
  offer(tab, "7", "6 and 6 in the relative")
  expect middle(tab) == "relative 6 7" and corners(tab) == ["4", ambassador, "8", "10"]

  for _ in 0..2 { tab.click("Undo") }
  expect middle(tab) == "relative 6" and corners(tab) == ["2", "4", ambassador, "8"]
  for _ in 0..3 { tab.press("b") }
  offer(tab, "7", "2 and 2 in the relative")
  expect middle(tab) == "relative 2 3 4 5 6 7 6 5 4 3"
  set_free(tab, "10")
  expect middle(tab) == "guest {ambassador}" and corners(tab) == ["4", "6", "8", "10"]
}

test "the host is told before a fifth relative sends the eldest away" {
  tab = open_day_off()
  for _ in 0..4 {
    for key in ["1", "enter", "w", "s"] { tab.press(key) }
  }

  feed(tab, "Snail", "1 2")
  tab.click("Wedge 1 2")
  expect tab.texts(css(".farewell")) == ["If you set it free, the eldest relative will leave."]
}

test "after a birth, the prompt, the tray and the healing clock allow for the relative" {
  tab = open_day_off()
  feed(tab, "Shrimp", "3 4 5")
  set_free(tab, "3 4 5")
  wait_to_heal()
  expect prompt(tab) == "Pick a food for the guest, or choose another body from its corner."
  tab.click(corner(1))
  expect tab.texts(css(".tray .aside")) == ["Wedges that the relative sheds are kept here."]
  expect clock_heading(tab) == "How the wedge healed"
}
