import test_tabs { BrowserTab, css }
import ./helpers { aim_until, feed, open_day_off }

with test_tabs

fn captions(tab: BrowserTab) -> List<Text> { tab.texts(css(".healing :is(h2, h3, .join p)")) }

test "the clock previews a meal, and then explains it" {
  tab = open_day_off()
  tab.click("Fish")
  aim_until(tab, "shed 1 2 3 4 5 6 7 8.")
  join: List<Text> = ["14 meets 9", "Down is 5 steps, and up is 9.", "Grows 13 12 11 10"]
  expect captions(tab) == ["How it will heal"] + join
  expect tab.texts(css(".dial .touching")) == ["9", "14"]
  expect tab.texts(css(".dial .grown")) == ["10", "11", "12", "13"]
  expect tab.attribute(css(".dial .shorter"), "d") == "M 0.0 -50.0 A 50 50 0 0 0 -43.0 25.4"
  tab.click("Feed here")
  expect captions(tab) == ["How it healed"] + join
}

test "a tie is called a tie, and its arrow goes clockwise" {
  tab = open_day_off()
  feed(tab, "Conch", "1 2 3 4 5 6")
  expect captions(tab)[1..]
    == ["14 meets 7", "It's 7 steps either way. A tie counts up.", "Grows 1 2 3 4 5 6"]
  expect tab.attribute(css(".dial .shorter"), "d") == "M 0.0 -50.0 A 50 50 0 0 1 7.0 49.5"
}

test "an offer has a dial for each end of the wedge, and flipping changes both" {
  tab = open_day_off()
  feed(tab, "Shrimp", "3 4 5")
  tab.click("Wedge 3 4 5")
  aim_until(tab, "between 5 and 6.")
  expect tab.texts(css(".healing h3")) == ["5 meets 3", "5 meets 6"]
  expect tab.texts(css(".healing .outcome")) == ["Grows 4", "Nothing grows"]
  tab.click("Flip")
  expect tab.texts(css(".healing h3")) == ["5 meets 5", "3 meets 6"]
  expect tab.texts(css(".healing .reason")) == ["They're alike.", "Up is 3 steps, and down is 11."]
}

fn meetings(tab: BrowserTab) -> List<Text> { tab.texts(css(".healing :is(h2, h3)")) }

test "the clock explains a wedge that's set free, and follows Undo, Redo and Start over" {
  tab = open_day_off()
  feed(tab, "Worm", "7 8 9 10")
  expect meetings(tab) == ["How it healed", "6 meets 11"]
  tab.click("Wedge 7 8 9 10")
  tab.hover("Set free")
  expect meetings(tab) == ["How it will heal", "10 meets 7"]
  tab.click("Set free")
  expect captions(tab)
    == ["How it healed", "10 meets 7", "Down is 3 steps, and up is 11.", "Grows 9 8"]

  tab.click("Undo")
  expect meetings(tab) == ["How it healed", "6 meets 11"]
  tab.click("Redo")
  expect meetings(tab) == ["How it healed", "10 meets 7"]
  tab.click("Start over")
  expect meetings(tab) == ["How it heals", "12 meets 3"]
}
