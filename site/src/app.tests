import test_tabs { css, open_tab }

with test_tabs

test "the guest arrives with fourteen numbers and seven plain arms" {
  tab = open_tab("/")
  expect tab.texts(css(".pool .numeral")).join(" ") == "1 2 3 4 5 6 7 8 9 10 11 12 13 14"
  expect tab.count(css(".pool .arm")) == 7 and tab.count(css(".pool .arm.plain")) == 7
}
