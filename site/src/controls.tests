import test_tabs
import ./helpers { feed, open_day_off }

with test_tabs

test "Set free stays where it is when its preview takes two lines" {
  tab = open_day_off()
  tab.resize(800, 1100)
  feed(tab, "Fish", "7 8 9 10 11 12 13 14")
  tab.click("Wedge 7 8 9 10 11 12 13 14")
  before = tab.bounding_box("Set free")
  tab.focus("Set free")
  expect helpers.prompt(tab) == "Set free, the wedge 7 8 9 10 11 12 13 14 will close into a ring."
  expect tab.bounding_box("Set free") == before
}
