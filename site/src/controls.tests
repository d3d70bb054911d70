import test_tabs { css }
import ./helpers { Screen, aim_until, crowd, feed, open_day_off }

with test_tabs

test "Set free stays where it is when its preview takes two lines" {
  tab = open_day_off()
  tab.resize(800, 1100)
  feed(tab, "Fish", "7 8 9 10 11 12 13 14")
  tab.click("Wedge 7 8 9 10 11 12 13 14")
  before = tab.bounding_box("Set free")
  tab.focus("Set free")
  expect helpers.prompt(tab) == "Set free, the wedge 7 8 9 10 11 12 13 14 will close into a ring."
  expect tab.bounding_box("Set free") == before
}

test "at any width, the buttons stay put from the shortest prompt to the longest" {
  set_time_limit(120s)

  // The guest has 56 numbers, and the tray has a wedge of one and a wedge of six.
  made = "{crowd(3)}-roe.0-conch.0"
  width = each(320, 390, 730, 900, 1130, 1280)
  tab = open_day_off(made, screen: Screen { width, height: 1400 })

  var heights = List<F64>(), prompts = Set<Text>()
  for key in ["1", "6", "w", "w"] {
    tab.press(key)
    heights.push(tab.bounding_box(css(".buttons")).y)
    prompts.add(helpers.prompt(tab))
    if key == "w" {
      tab.focus("Set free")
      heights.push(tab.bounding_box(css(".buttons")).y)
    }
  }

  expect prompts.has("That would heal to more than 56 numbers, which is too many to carry.")
  expect heights.min() == heights.max()
}

test "they stay put for the longest prompts about a relative too" {
  set_time_limit(120s)
  tab = open_day_off("fish.0-free.0-fish.6_0")
  tab.resize(each(320, 390, 730, 1130), 1400)
  for key in ["b", "1"] { tab.press(key) }
  before = tab.bounding_box(css(".buttons")).y - tab.bounding_box(css(".pool")).y
  tab.press("w")
  aim_until(tab, "The wedge 7 8 9 10 11 12 13 14 will go between 3 and 4 in the relative.")
  expect tab.bounding_box(css(".buttons")).y - tab.bounding_box(css(".pool")).y == before
}
