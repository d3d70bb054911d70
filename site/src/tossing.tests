// Throwing a wedge away.
import test_tabs { css }
import ./helpers {
  corner, corners, feed, guest, is_empty_handed, is_held, is_whole, middle, moves, open_day_off,
  open_page, prompt, set_free, toss, tray, verdict,
}

with test_tabs

test "a toss makes room on a full tray without a move, and Undo and Redo take it as one step" {
  tab = open_day_off()
  tab.set_frame_rate(1)
  for number in ["2", "4", "6", "8"] {
    feed(tab, "Roe", number)
    set_free(tab, number)
  }

  for number in ["1", "3", "5", "7", "9", "11"] { feed(tab, "Roe", number) }
  tab.click("Roe")
  tab.press("enter")
  expect prompt(tab) == "The tray is full. Offer a wedge back, set one free or toss one."
  toss(tab, "5")
  expect (tray(tab), moves(tab)) == ("1 3 7 9 11", "14 moves") and is_empty_handed(tab)
  expect is_whole(guest(tab)) and corners(tab) == ["2", "4", "6", "8"]
  feed(tab, "Roe", "13")
  expect (tray(tab), moves(tab)) == ("1 3 7 9 11 13", "15 moves")

  for (button, wedges) in [
    ("Undo", "1 3 7 9 11"), ("Undo", "1 3 5 7 9 11"), ("Redo", "1 3 7 9 11"),
  ] {
    tab.click(button)
    expect tray(tab) == wedges and moves(tab) == "14 moves"
  }
}

test "a toss neither costs the pearl nor hides the guest's help, even across a reload" {
  (is_helped, reloads) = (each(false, true), each(false, true))
  tab = open_page()
  tab.click("The Vow of Modesty")
  if is_helped {
    for target in ["Ask for a hint", "Show me a move"] { tab.click(target) }
  } else {
    feed(tab, "Fish", "1 2 3 4 5 6 7 8")
  }

  toss(tab, "1 2 3 4 5 6 7 8")
  if reloads {
    tab.reload()
    for target in ["The Vow of Modesty", "Undo", "Redo"] { tab.click(target) }
  }

  expect tray(tab) == "" and moves(tab) == "1 move"
  feed(tab, "Fish", "13 12 11 10 9 10 11 12")
  expect guest(tab) == "13 14"
  (remark, honor) = if is_helped {
    ("Start over and do it unaided for the pearl.", "held")
  } else {
    ("The pearl is yours!", "pearl won")
  }

  // Tidying up afterward changes nothing either.
  expect verdict(tab) == "Done in 2 moves. {remark}"
  toss(tab, "13 12 11 10 9 10 11 12")
  expect verdict(tab) == "Done in 2 moves. {remark}"
    and tab.is_visible("The Vow of Modesty, {honor}")
}

test "T tosses just the wedge in hand, either way up, and nothing else" {
  tab = open_day_off()
  for _ in 0..2 { feed(tab, "Shrimp", "3 4 5") }
  for key in ["t", "3", "t"] { tab.press(key) }
  expect tray(tab) == "3 4 5 3 4 5" and is_held(tab, "Shrimp")
  expect tab.texts(css(".buttons button:not(.icon)")) == ["Feed here"]
  for key in ["w", "f"] { tab.press(key) }
  expect tab.texts(css(".buttons button:not(.icon)")) == ["Offer here", "Flip", "Set free", "Toss"]
  tab.press("t")
  expect tray(tab) == "3 4 5" and moves(tab) == "2 moves" and is_empty_handed(tab)

  for target in ["Handbook", "Keyboard"] { tab.click(target) }
  expect tab.has_text(css("dialog"), "Toss the wedge")
}

test "the body in the middle and the healing clock stay through a toss, its Undo and its Redo" {
  tab = open_day_off()
  feed(tab, "Worm", "3 4 5 6")
  set_free(tab, "3 4 5 6")
  tab.click(corner(1))
  feed(tab, "Worm", "4 5 6 5")
  toss(tab, "4 5 6 5")
  expect middle(tab) == "relative 4 3" and moves(tab) == "3 moves" and tray(tab) == ""
  expect tab.texts(css(".healing :is(h2, h3)")) == ["How the relative healed", "3 meets 4"]

  tab.click("Choose the guest")
  for (button, wedges) in [("Undo", "4 5 6 5"), ("Redo", "")] {
    tab.click(button)
    expect tray(tab) == wedges and moves(tab) == "3 moves" and middle(tab).starts_with("guest")
  }
}
