// Holding a ceremony on the page. program.tests checks the ways and pearls of all fifteen.
import test_tabs { css, open_tab }
import ./helpers {
  aim_until, arrival, corner, corners, feed, guest, heir, hold_the_keepsake, is_held, is_whole,
  joins, middle, moves, offer, open_ceremony, pass_the_heirloom, prompt, set_free, title, tray,
  verdict,
}

with test_tabs

test "the README's first ceremony goes as it says" {
  tab = open_tab("/")
  expect title(tab) == "The Keepsake" and guest(tab) == arrival and moves(tab) == "0 moves"
  expect tab.texts(css(".portrait .numeral")).join(" ") == "{arrival} 3 4 5 4"
  tab.click("Shrimp")
  expect prompt(tab) == "Fed here, the guest will shed 13 14 1."
  for _ in 0..4 { tab.press("right") }
  expect prompt(tab) == "Fed here, the guest will shed 3 4 5."
  expect joins(tab) == ["2 meets 6", "Grows 3 4 5"]
  expect tab.texts(css(".reason")) == ["Up is 4 steps, and down is 10."]
  tab.press("enter")
  expect is_whole(guest(tab)) and tray(tab) == "3 4 5" and moves(tab) == "1 move"
  tab.click("Wedge 3 4 5")
  tab.hover("Set free")
  expect prompt(tab) == "Set free, the wedge 3 4 5 will close into a ring."
  expect joins(tab) == ["5 meets 3", "Grows 4"]
  tab.click("Set free")
  expect corners(tab) == ["3 4 5 4"] and verdict(tab) == "Done in 2 moves. The pearl is yours!"
  tab.click("Next ceremony")
  expect title(tab) == "The Double Handshake"
}

test "the first ceremony is held, and leads on to the second with a fresh guest" {
  tab = open_tab("/")
  expect title(tab) == "The Keepsake" and tab.texts(css(".larder b")) == ["Shrimp"]
  expect tab.texts(css("figcaption")) == ["The guest matches", "A relative"]
  hold_the_keepsake(tab)
  expect tab.texts(css("figcaption")) == ["The guest matches", "A relative matches"]
  expect verdict(tab) == "Done in 2 moves. The pearl is yours!"

  tab.click("Next ceremony")
  expect title(tab) == "The Double Handshake" and verdict(tab) == ""
  expect tab.count(css(".relative")) == 0 and tab.is_disabled("Undo")
}

test "a food that's in hand, or off the menu, can't be used in another ceremony" {
  tab = open_tab("/")
  tab.click("Shrimp")
  tab.click("The Double Handshake")
  tab.press("8")
  expect not tab.is_visible("Feed here")
  tab.press("1")
  expect tab.is_visible("Feed here")
}

const low_meal = "4 5 6 7 8 9 10 11"
const high_meal = "11 12 13 14 1 2 3 4"

test "The First Haircut is held by feeding the guest and then its relative" {
  tab = open_ceremony("The First Haircut")
  feed(tab, "Fish", low_meal)
  set_free(tab, low_meal)
  tab.click(corner(1))
  expect middle(tab) == "relative 4 5 6 7 8 9 10 11 12 13 14 1 2 3" and moves(tab) == "2 moves"
  tab.click("Fish")
  aim_until(tab, "shed {high_meal}.")
  expect joins(tab) == ["10 meets 5", "Grows 9 8 7 6"]
  tab.click("Feed here")
  expect verdict(tab) == ""
  expect middle(tab) == "relative 5 6 7 8 9 10 9 8 7 6" and guest(tab) == "12 13 14 1 2 3 2 1 14 13"
  expect verdict(tab) == "Done in 3 moves. The pearl is yours!"
}

test "it isn't held with the two bodies swapped, whichever is in the middle" {
  tab = open_ceremony("The First Haircut")
  feed(tab, "Fish", high_meal)
  set_free(tab, high_meal)
  tab.click(corner(1))
  feed(tab, "Fish", low_meal)
  expect middle(tab) == "relative 12 13 14 1 2 3 2 1 14 13" and guest(tab) == "5 6 7 8 9 10 9 8 7 6"
  for _ in 0..2 {
    expect verdict(tab) == "" and tab.texts(css("figcaption")) == ["The guest", "A relative"]
    tab.click(corner(1))
  }
}

test "The Mirror Twin is held by a flipped wedge, where an unflipped one makes two ties" {
  tab = open_ceremony("The Mirror Twin")
  feed(tab, "Snail", "1 2")
  set_free(tab, "1 2")
  feed(tab, "Snail", "8 9")
  tab.click("Wedge 8 9")
  tab.click(corner(1))
  expect moves(tab) == "3 moves" and is_held(tab, "Wedge 8 9")
  aim_until(tab, "between 1 and 2 in the relative.")
  tab.click("Offer here")
  expect tab.texts(css(".reason")) == List.filled(2, "It's 7 steps either way. A tie counts up.")
  expect middle(tab) == "relative 2 1 2 3 4 5 6 7 8 9 10 11 12 13 14 1" and verdict(tab) == ""

  tab.click("Undo")
  offer(tab, "8 9", "1 and 2 in the relative", is_flipped: true)
  expect joins(tab) == ["1 meets 9", "Grows 14 13 12 11 10", "8 meets 2", "Grows 7 6 5 4 3"]
  expect middle(tab) == "relative 2 1 14 13 12 11 10 9 8 7 6 5 4 3"
  expect tab.count(css(".relative .arm.mirrored")) == 7
  expect verdict(tab) == "Done in 4 moves. The pearl is yours!"
}

test "The Heirloom is held by passing a relative's wedge to the guest, the right way up" {
  tab = open_ceremony("The Heirloom")
  pass_the_heirloom(tab, is_flipped: true)
  expect guest(tab) == "7 8 9 10 11 12 13 14 1 2 3 4 5 6 5 6 5 4 5 6" and verdict(tab) == ""
  expect tab.texts(css(".present h3")) == ["It has 10 arms"]
  expect tab.texts(css(".difference p")) == ["It has the right arms.", "Only their order is wrong."]
  tab.click("Undo")
  offer(tab, "4 5 6 5", "6 and 7 in the guest")
  expect guest(tab) == heir and verdict(tab) == "Done in 4 moves. The pearl is yours!"
}
