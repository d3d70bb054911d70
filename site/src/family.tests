// Choosing a body, and feeding and grafting a relative, on a day off.
import test_tabs { BrowserTab, css, wait }
import ./helpers {
  corners, feed, guest, is_held, is_whole, middle, moves, offer, open_day_off, prompt, set_free,
  tray,
}

with test_tabs

// The relatives are 2, 3 4 and 5 6 7 6, and 8 9 is on the tray.
const three_relatives = "roe.1-free.0-snail.0-free.0-shrimp.0-free.0-snail.0"
const their_guest = "10 11 12 13 14 1 2 3 4 5 6 7 8 9"

test "B goes through the bodies, with the guest in the chosen one's corner and the wedge still held" {
  tab = open_day_off(three_relatives)
  for key in ["w", "f", "b"] { tab.press(key) }
  expect middle(tab) == "relative 2" and corners(tab) == [their_guest, "3 4", "5 6 7 6"]
  expect prompt(tab) == "The wedge 9 8 will go between 2 and 2 in the relative."
  tab.press("b")
  expect middle(tab) == "relative 3 4" and corners(tab) == ["2", their_guest, "5 6 7 6"]
  expect tab.name_of(css(".pool"))
    .ends_with("run 2. The chosen relative's numbers run 3 4. A relative's numbers run 5 6 7 6.")
  for _ in 0..2 { tab.press("b") }
  expect middle(tab) == "guest {their_guest}" and corners(tab) == ["2", "3 4", "5 6 7 6"]
  expect prompt(tab).ends_with(" in the guest.") and tray(tab) == "9 8" and moves(tab) == "7 moves"

  tab.click("Handbook")
  expect tab.has_text(css("dialog"), "Choosing isn't a move.")
  tab.click("Keyboard")
  expect tab.has_text(css("dialog"), "Bring the next body to the middle")
}

fn heading(tab: BrowserTab) -> Text { tab.texts(css("#healing-title")).join("") }

test "a relative is aimed at, heals and is spoken of as the guest is" {
  tab = open_day_off(three_relatives)
  for key in ["b", "b", "b", "1", "left"] { tab.press(key) }
  expect prompt(tab) == "Fed here, the relative will shed 6."
    and tab.count(css(".middle .loose")) == 1
  expect heading(tab) == "How the relative will heal"
  expect tab.texts(css(".for-mouse")) == ["Point at the relative to aim, and click to give."]
  tab.press("enter")
  expect prompt(tab) == "The relative is healing…" and tab.count(css(".middle .numeral")) == 5
  expect middle(tab) == "relative 5 6 7 6" and heading(tab) == "How the relative healed"
  expect prompt(tab) == "Pick up a wedge from the tray, to offer it to the relative or set it free."
  tab.press("b")
  expect heading(tab) == "How a relative healed" and tray(tab) == "8 9 6"
}

test "choosing cuts the healing short, so that one body is never drawn as another" {
  tab = open_day_off(three_relatives)
  for key in ["8", "enter"] { tab.press(key) }
  wait(300ms)
  tab.press("b")
  expect tab.texts(css(".middle .numeral")) == ["2"] and tab.count(css(".guest .numeral")) == 10
  expect heading(tab) == "How the guest healed"
}

// A number that has yet to grow is drawn at no size.
fn grown_so_far(tab: BrowserTab) -> Text {
  tab.texts(css(".newborn .numeral:not([font-size='0'])")).join(" ")
}

test "a wedge that's set free is seen to grow in its own corner, until that's cut short" {
  tab = open_day_off("{three_relatives}-worm.0")
  for _ in 0..2 { tab.press("b") }
  set_free(tab, "10 11 12 13")
  wait(500ms)
  expect grown_so_far(tab) == "10 11 12 13" and tab.texts(css(".middle .numeral")) == ["3", "4"]
  wait(1s)
  expect grown_so_far(tab) == "10 11 12 13 12 11"
  match each("wait", "choose", "undo") {
    "wait" => wait(1s)
    "choose" => tab.click("Choose the relative 10 11 12 13 12 11")
    else => tab.click("Undo")
  }

  expect grown_so_far(tab) == ""
}

test "a relative of one number can't be fed, and grows to 56 numbers and no further" {
  set_time_limit(120s)
  tab = open_day_off()
  tab.set_frame_rate(1)
  feed(tab, "Roe", "2")
  set_free(tab, "2")
  for key in ["b", "1", "enter"] { tab.press(key) }
  expect prompt(tab) == "The relative is too small for that meal. It has to keep 2 numbers."
  expect moves(tab) == "2 moves"

  tab.press("b")
  feed(tab, "Roe", "9")
  tab.press("b")
  offer(tab, "9", "2 and 2 in the relative")
  expect tab.texts(css(".healing .reason"))
    == List.filled(2, "It's 7 steps either way. A tie counts up.")
  expect is_whole(middle(tab).replace("relative ", ""))
    and tab.count(css(".relative .arm.plain")) == 7
  for size in [28, 42, 56] {
    tab.press("b")
    feed(tab, "Snail", "1 2")
    tab.press("b")
    offer(tab, "1 2", "8 and 9 in the relative")
    expect is_whole(guest(tab)) and tab.count(css(".relative .numeral")) == size
  }

  tab.press("b")
  feed(tab, "Snail", "1 2")
  tab.press("b")
  tab.click("Wedge 1 2")

  // A refusal doesn't name the seam, so this tries them all.
  for _ in 0..56 {
    for key in ["right", "enter"] { tab.press(key) }
    expect prompt(tab)
      == "The relative would heal to more than 56 numbers, which is too many to carry."
  }

  expect is_held(tab, "Wedge 1 2") and moves(tab) == "11 moves"
  expect is_whole(guest(tab)) and tab.count(css(".relative .numeral")) == 56
}

test "the eldest by birth leaves, whatever has been done to it and whichever body is chosen" {
  tab = open_day_off()
  for number in ["2", "4", "6", "8"] {
    feed(tab, "Roe", number)
    set_free(tab, number)
  }

  for number in ["10", "7"] { feed(tab, "Roe", number) }
  ambassador = guest(tab)
  for _ in 0..3 { tab.press("b") }
  set_free(tab, "10")
  expect middle(tab) == "relative 6" and corners(tab) == ["4", ambassador, "8", "10"]
  offer(tab, "7", "6 and 6 in the relative")
  expect middle(tab) == "relative 6 7" and corners(tab) == ["4", ambassador, "8", "10"]

  for _ in 0..2 { tab.click("Undo") }
  expect middle(tab) == "relative 6" and corners(tab) == ["2", "4", ambassador, "8"]
  for _ in 0..3 { tab.press("b") }
  offer(tab, "7", "2 and 2 in the relative")
  expect middle(tab) == "relative 2 3 4 5 6 7 6 5 4 3"
  set_free(tab, "10")
  expect middle(tab) == "guest {ambassador}" and corners(tab) == ["4", "6", "8", "10"]
}

test "Undo and Redo bring a meal's body to the middle, but only if there's one to undo or redo" {
  tab = open_day_off("{three_relatives}-roe.0_2")
  tab.press("control+shift+z")
  expect middle(tab) == "guest {their_guest}"
  tab.click("Undo")
  expect middle(tab) == "relative 5 6 7 6"
  tab.click("Undo")
  expect middle(tab).starts_with("guest")
  for _ in 0..2 { tab.click("Redo") }
  expect middle(tab) == "relative 6 7 6"
}

test "the guest returns on arrival, on Start over and when a birth is undone, and then stays" {
  tab = open_day_off("roe.1-free.0")
  tab.press("b")
  expect middle(tab) == "relative 2"
  for button in each(["The Keepsake", "Day off"], ["Start over", "Undo"], ["Undo", "Redo"]) {
    tab.click(button)
    expect middle(tab).starts_with("guest")
  }

  expect corners(tab) == ["2"]
}
