import test_tabs { css, open_tab }
import ./helpers { feed, open_day_off, wait_to_heal }

with test_tabs

test "a friend who opens the link is asked for the same body, and can make it" {
  set_time_limit(120s)
  tab = open_day_off()
  feed(tab, "Roe", "4")
  expect tab.is_disabled("Copy a challenge link")
  tab.click("Start over")
  feed(tab, "Fish", "1 2 3 4 5 6 7 8")
  tab.click("Copy a challenge link")
  expect tab.copied()?.ends_with("/?wish=fish.0") == true

  friend = open_tab("/?wish=fish.0", browser: "phone")
  expect friend.texts(css("#wish-title")) == ["A Friend's Challenge"]
  expect friend.texts(css(".portrait .numeral")).join(" ") == "9 10 11 12 13 14 13 12 11 10"
  feed(friend, "Fish", "1 2 3 4 5 6 7 8")
  wait_to_heal()
  expect friend.texts(css(".verdict")) == ["Done in 1 move."]

  friend.click("The Keepsake")
  friend.reload()
  expect friend.texts(css("#wish-title")) == ["The Keepsake"]
}

test "a damaged link says so, and opens the first ceremony" {
  tab = open_tab(
    "/?wish={each("fish", "fish.99", "fish.9223372036854775807", "free.0", "fish.0-fish.0-fish.0", "roe.1")}"
  )
  expect tab.texts(css("#wish-title")) == ["The Keepsake"]
  expect tab.is_visible("That challenge link is damaged, so here is a ceremony instead.")
}
