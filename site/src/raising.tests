// The three ceremonies that raise a relative, and what's kept of their moves.
import test_tabs { css, open_tab }
import ./helpers {
  aim_until, attempts_key, corner, corners, feed, guest, heir, is_held, joins, middle, moves, offer,
  open_ceremony, open_day_off, open_page, pass_the_heirloom, record_key, set_free, title, tray,
  verdict,
}

with test_tabs

const low_meal = "4 5 6 7 8 9 10 11"
const high_meal = "11 12 13 14 1 2 3 4"

test "The First Haircut is held by feeding the guest and then its relative" {
  tab = open_ceremony("The First Haircut")
  feed(tab, "Fish", low_meal)
  set_free(tab, low_meal)
  tab.click(corner(1))
  expect middle(tab) == "relative 4 5 6 7 8 9 10 11 12 13 14 1 2 3" and moves(tab) == "2 moves"
  tab.click("Fish")
  aim_until(tab, "shed {high_meal}.")
  expect joins(tab) == ["10 meets 5", "Grows 9 8 7 6"]
  tab.click("Feed here")
  expect verdict(tab) == ""
  expect middle(tab) == "relative 5 6 7 8 9 10 9 8 7 6" and guest(tab) == "12 13 14 1 2 3 2 1 14 13"
  expect verdict(tab) == "Done in 3 moves. The pearl is yours!"
}

test "it isn't held with the two bodies swapped, whichever is in the middle" {
  tab = open_ceremony("The First Haircut")
  feed(tab, "Fish", high_meal)
  set_free(tab, high_meal)
  tab.click(corner(1))
  feed(tab, "Fish", low_meal)
  expect middle(tab) == "relative 12 13 14 1 2 3 2 1 14 13" and guest(tab) == "5 6 7 8 9 10 9 8 7 6"
  for _ in 0..2 {
    expect verdict(tab) == "" and tab.texts(css("figcaption")) == ["The guest", "A relative"]
    tab.click(corner(1))
  }
}

test "The Mirror Twin is held by a flipped wedge, where an unflipped one makes two ties" {
  tab = open_ceremony("The Mirror Twin")
  feed(tab, "Snail", "1 2")
  set_free(tab, "1 2")
  feed(tab, "Snail", "8 9")
  tab.click("Wedge 8 9")
  tab.click(corner(1))
  expect moves(tab) == "3 moves" and is_held(tab, "Wedge 8 9")
  aim_until(tab, "between 1 and 2 in the relative.")
  tab.click("Offer here")
  expect tab.texts(css(".reason")) == List.filled(2, "It's 7 steps either way. A tie counts up.")
  expect middle(tab) == "relative 2 1 2 3 4 5 6 7 8 9 10 11 12 13 14 1" and verdict(tab) == ""

  tab.click("Undo")
  offer(tab, "8 9", "1 and 2 in the relative", is_flipped: true)
  expect joins(tab) == ["1 meets 9", "Grows 14 13 12 11 10", "8 meets 2", "Grows 7 6 5 4 3"]
  expect middle(tab) == "relative 2 1 14 13 12 11 10 9 8 7 6 5 4 3"
  expect tab.count(css(".relative .arm.mirrored")) == 7
  expect verdict(tab) == "Done in 4 moves. The pearl is yours!"
}

test "The Heirloom is held by passing a relative's wedge to the guest, the right way up" {
  tab = open_ceremony("The Heirloom")
  pass_the_heirloom(tab, is_flipped: true)
  expect guest(tab) == "7 8 9 10 11 12 13 14 1 2 3 4 5 6 5 6 5 4 5 6" and verdict(tab) == ""
  expect tab.texts(css(".present h3")) == ["It has 10 arms"]
  expect tab.texts(css(".difference p")) == ["It has the right arms.", "Only their order is wrong."]
  tab.click("Undo")
  offer(tab, "4 5 6 5", "6 and 7 in the guest")
  expect guest(tab) == heir and verdict(tab) == "Done in 4 moves. The pearl is yours!"
}

test "a day off and its challenge link carry a relative's meal" {
  set_time_limit(120s)
  tab = open_day_off()
  tab.set_frame_rate(4)
  pass_the_heirloom(tab)
  tab.click(corner(1))
  tab.reload()
  tab.click("Day off")
  expect moves(tab) == "4 moves" and middle(tab) == "guest {heir}" and corners(tab) == ["4 3"]
  tab.click("Copy a challenge link")
  address = "/?wish=worm.2-free.0-worm.1_0-offer.0.0"
  expect tab.copied()?.ends_with(address) == true
  for _ in 0..2 { tab.click("Undo") }
  expect middle(tab) == "relative 3 4 5 6 5 4" and tray(tab) == ""

  friend = open_tab(address, browser: "phone")
  friend.set_frame_rate(4)
  expect friend.texts(css(".portrait .numeral")).join(" ") == "{heir} 4 3"
  expect friend.texts(css(".larder b")) == ["Worm"]
  pass_the_heirloom(friend)
  expect guest(friend) == heir and verdict(friend) == "Done in 4 moves."
}

test "an old link, pearl and attempt mean what they did" {
  tab = open_page("/?wish=shrimp.4-offer.0.0")
  expect tab.texts(css(".wanted h3")) == ["The guest wants 9 arms"]
  tab.store(:local, record_key, `{"best":{"The Farewell":"pearl"}}`)
  attempt = `{"The Farewell":{"moves":"shrimp.0","unaided_moves":1}}`
  tab.store(:local, attempts_key, attempt)
  tab.visit("/")
  expect tab.texts(css(".date.pearl")) == ["15"] and tab.count(css(".date.not_held")) == 14
  tab.click("The Farewell, pearl won")
  expect title(tab) == "The Farewell"
    and tab.is_visible("Ceremony 15 of 15")
    and tray(tab) == "1 2 3"
}
