// Feeding, offering and setting free on the page. pool.tests has the rules behind them.
import test_tabs { css }
import ./helpers { feed, guest, offer, open_day_off, prompt, tray }

with test_tabs

test "the guest arrives with fourteen numbers and seven plain arms" {
  tab = open_day_off()
  expect guest(tab) == "1 2 3 4 5 6 7 8 9 10 11 12 13 14"
  expect tab.count(css(".guest .arm")) == 7 and tab.count(css(".guest .arm.plain")) == 7
}

test "the wedge that a meal would loosen is named and lit" {
  tab = open_day_off()
  tab.click("Shrimp")
  expect prompt(tab) == "Fed here, the guest will shed 13 14 1."
  expect tab.texts(css(".loose .numeral")) == ["1", "13", "14"]
  tab.click("Aim counterclockwise")
  expect tab.texts(css(".loose .numeral")) == ["12", "13", "14"]
  tab.click("Put it down")
  expect tab.count(css(".loose")) == 0 and not tab.is_visible("Feed here")
}

test "a meal that's too large is refused, with the reason" {
  tab = open_day_off()
  feed(tab, "Fish", "1 2 3 4 5 6 7 8")
  feed(tab, "Fish", "9 10 11 12 13 14 13 12")
  tab.click("Roe")
  expect prompt(tab) == "The guest is too small for that meal. It has to keep 2 numbers."
  tab.click(css(".pool"))
  expect guest(tab) == "11 10"
}

test "a shed wedge goes to the tray, and offering it elsewhere grows extra arms" {
  tab = open_day_off()
  feed(tab, "Shrimp", "3 4 5")
  expect tray(tab) == "3 4 5"
  offer(tab, "3 4 5", "7 and 8")
  expect guest(tab) == "8 9 10 11 12 13 14 1 2 3 4 5 6 7 6 5 4 3 4 5 6 7"
  expect tab.count(css(".guest .arm.plain")) == 9 and tab.count(css(".guest .arm.mirrored")) == 2
  expect tray(tab) == ""
}

test "a flipped wedge is shown and offered backward, and lies as it did once it's put down" {
  tab = open_day_off()
  feed(tab, "Shrimp", "3 4 5")
  tab.click("Wedge 3 4 5")
  tab.click("Flip")
  expect tray(tab) == "5 4 3" and tab.texts(css(".seam text")) == ["5", "4", "3"]
  tab.click("Put it down")
  expect tray(tab) == "3 4 5"
  offer(tab, "3 4 5", "4 and 5", is_flipped: true)
  expect guest(tab) == "5 6 7 8 9 10 11 12 13 14 1 2 3 4 5 4 3 4"
}

test "the wedge that's set free becomes a relative, and the other stays on the tray" {
  tab = open_day_off()
  feed(tab, "Snail", "1 2")
  feed(tab, "Worm", "7 8 9 10")
  tab.click("Wedge 7 8 9 10")
  tab.hover("Set free")
  expect prompt(tab) == "Set free, the wedge 7 8 9 10 will close into a ring."
  tab.click("Set free")
  expect tab.texts(css(".relative .numeral")).join(" ") == "7 8 9 10 9 8"
  expect tab.count(css(".relative .arm")) == 3 and tray(tab) == "1 2"

  tab.click("Wedge 1 2")
  expect prompt(tab).starts_with("The wedge 1 2 will go between")
}
