import test_tabs { css, open_tab, wait }
import ./helpers { feed, guest, prompt }

with test_tabs

test "the guest arrives with fourteen numbers and seven plain arms" {
  tab = open_tab("/")
  expect guest(tab) == "1 2 3 4 5 6 7 8 9 10 11 12 13 14"
  expect tab.count(css(".guest .arm")) == 7 and tab.count(css(".guest .arm.plain")) == 7
}

test "a guest that's left alone never changes" {
  tab = open_tab("/")
  feed(tab, "Fish", "1 2 3 4 5 6 7 8")
  wait(10m)
  expect guest(tab) == "9 10 11 12 13 14 13 12 11 10"
}

test "the wedge that a meal would loosen is named and lit" {
  tab = open_tab("/")
  tab.click("Shrimp")
  expect prompt(tab) == "Fed here, the guest will shed 13 14 1."
  expect tab.texts(css(".loose .numeral")) == ["1", "13", "14"]
  tab.click("Aim counterclockwise")
  expect tab.texts(css(".loose .numeral")) == ["12", "13", "14"]
  tab.click("Put it down")
  expect tab.count(css(".loose")) == 0 and not tab.is_visible("Feed here")
}

test "a meal that's too large is refused, with the reason" {
  tab = open_tab("/")
  feed(tab, "Fish", "1 2 3 4 5 6 7 8")
  feed(tab, "Fish", "9 10 11 12 13 14 13 12")
  tab.click("Roe")
  expect prompt(tab) == "The guest is too small for that meal. It has to keep 2 numbers."
  tab.click(css(".pool"))
  expect guest(tab) == "11 10"
}
