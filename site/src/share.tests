// Challenge links, from the host who copies one to the friend who opens it.
import test_tabs { css, open_tab }
import ./helpers {
  corner, corners, feed, guest, heir, middle, moves, offer, open_day_off, open_page,
  pass_the_heirloom, prompt, scene, toss, tray, verdict, wait_to_heal,
}

with test_tabs

test "a friend who opens the link is asked for the same body, and can make it" {
  set_time_limit(120s)
  tab = open_day_off()
  feed(tab, "Roe", "4")
  expect tab.is_disabled("Copy a challenge link")
  tab.click("Start over")
  feed(tab, "Fish", "1 2 3 4 5 6 7 8")
  tab.click("Copy a challenge link")
  expect tab.copied()?.ends_with("/?wish=fish.0") == true

  friend = open_tab("/?wish=fish.0", browser: "phone")
  expect friend.texts(css("#wish-title")) == ["A Friend's Challenge"]
  expect friend.texts(css(".portrait .numeral")).join(" ") == "9 10 11 12 13 14 13 12 11 10"
  feed(friend, "Fish", "1 2 3 4 5 6 7 8")
  wait_to_heal()
  expect friend.texts(css(".verdict")) == ["Done in 1 move."]

  friend.click("The Keepsake")
  friend.reload()
  expect friend.texts(css("#wish-title")) == ["The Keepsake"]
}

test "a damaged link says so, and opens the first ceremony" {
  tab = open_tab(
    "/?wish={each("fish", "fish.99", "fish.9223372036854775807", "free.0", "fish.0-fish.0-fish.0", "roe.1")}"
  )
  expect tab.texts(css("#wish-title")) == ["The Keepsake"]
  expect tab.is_visible("That challenge link is damaged, so here is a ceremony instead.")
}

test "a day off and its challenge link carry a relative's meal" {
  set_time_limit(120s)
  tab = open_day_off()
  tab.set_frame_rate(4)
  pass_the_heirloom(tab)
  tab.click(corner(1))
  tab.reload()
  tab.click("Day off")
  expect moves(tab) == "4 moves" and middle(tab) == "guest {heir}" and corners(tab) == ["4 3"]
  tab.click("Copy a challenge link")
  address = "/?wish=worm.2-free.0-worm.1_0-offer.0.0"
  expect tab.copied()?.ends_with(address) == true
  for _ in 0..2 { tab.click("Undo") }
  expect middle(tab) == "relative 3 4 5 6 5 4" and tray(tab) == ""

  friend = open_tab(address, browser: "phone")
  friend.set_frame_rate(4)
  expect friend.texts(css(".portrait .numeral")).join(" ") == "{heir} 4 3"
  expect friend.texts(css(".larder b")) == ["Worm"]
  pass_the_heirloom(friend)
  expect guest(friend) == heir and verdict(friend) == "Done in 4 moves."
}

test "a day off and its challenge link carry a toss, which the challenge doesn't count" {
  set_time_limit(120s)
  tab = open_day_off()
  feed(tab, "Roe", "9")
  feed(tab, "Shrimp", "5 6 7")
  toss(tab, "9")
  offer(tab, "5 6 7", "7 and 8")
  made = scene(tab)
  tab.reload()
  tab.click("Day off")
  expect scene(tab) == made and moves(tab) == "3 moves"
  tab.click("Copy a challenge link")
  address = "/?wish=roe.8-shrimp.9-toss.0-offer.0.0"
  expect tab.copied()?.ends_with(address) == true

  friend = open_tab(address)
  expect friend.texts(css(".prize")) == ["It can be done in 3 moves"]
  friend.click("Ask for a hint")
  for _ in 0..3 { friend.click("Show me a move") }
  expect guest(friend) == guest(tab) and verdict(friend) == "Done in 3 moves."
}

test "a challenge has its own hint and thanks, earns no pearl, and leads on to a whim" {
  tab = open_page("/?wish=shrimp.4-offer.0.0")
  tab.click("Ask for a hint")
  expect tab.texts(css(".hint")) == ["“I would begin by shedding 5 6 7.”"]
  feed(tab, "Shrimp", "5 6 7")
  offer(tab, "5 6 7", "7 and 8")
  wait_to_heal()
  expect prompt(tab) == "“Exactly what I had in mind, though I only had it there a moment.”"
  expect verdict(tab) == "Done in 2 moves."
  expect tab.texts(css(".controls .primary")) == ["Indulge a whim"]
  expect tab.count(css(".date.pearl")) == 0 and tab.count(css(".date.not_held")) == 15
}
