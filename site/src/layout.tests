// What fits and stays put across many sizes of screen. layout_phone.tests and layout_laptop.tests
// have what each of those shows together.
import test_tabs { css }
import ./helpers { Screen, aim_until, corner, crowd, feed, joins, open_day_off, open_page, prompt }

with test_tabs

test "Set free stays where it is when its preview takes two lines" {
  tab = open_day_off()
  tab.resize(800, 1100)
  feed(tab, "Fish", "7 8 9 10 11 12 13 14")
  tab.click("Wedge 7 8 9 10 11 12 13 14")
  before = tab.bounding_box("Set free")
  tab.focus("Set free")
  expect prompt(tab) == "Set free, the wedge 7 8 9 10 11 12 13 14 will close into a ring."
  expect tab.bounding_box("Set free") == before
}

test "at any width, the buttons stay put from the shortest prompt to the longest" {
  set_time_limit(120s)

  // The guest has 56 numbers, and the tray has a wedge of one and a wedge of six.
  made = "{crowd(3)}-roe.0-conch.0"
  width = each(320, 390, 730, 900, 1130, 1280)
  tab = open_day_off(made, screen: Screen { width, height: 1400 })

  var heights = List<F64>(), prompts = Set<Text>()
  for key in ["1", "6", "w", "w"] {
    tab.press(key)
    heights.push(tab.bounding_box(css(".buttons")).y)
    prompts.add(prompt(tab))
    if key == "w" {
      tab.focus("Set free")
      heights.push(tab.bounding_box(css(".buttons")).y)
    }
  }

  expect prompts.has("That would heal to more than 56 numbers, which is too many to carry.")
  expect heights.min() == heights.max()
}

test "they stay put for the longest prompts about a relative too" {
  set_time_limit(120s)
  tab = open_day_off("fish.0-free.0-fish.6_0")
  tab.resize(each(320, 390, 730, 1130), 1400)
  for key in ["b", "1"] { tab.press(key) }
  before = tab.bounding_box(css(".buttons")).y - tab.bounding_box(css(".pool")).y
  tab.press("w")
  aim_until(tab, "The wedge 7 8 9 10 11 12 13 14 will go between 3 and 4 in the relative.")
  expect tab.bounding_box(css(".buttons")).y - tab.bounding_box(css(".pool")).y == before
}

test "the page fits a phone, a tablet and a laptop, even with a full tray" {
  set_time_limit(120s)
  tab = open_day_off()
  tab.resize(each(360, 800, 1140), 800)
  for _ in 0..6 {
    tab.click("Conch")
    tab.click("Feed here")
  }

  tab.click("Roe")
  expect prompt(tab) == "The tray is full. Offer a wedge back, set one free or toss one."
  tab.press("w")
  expect not tab.overflows_horizontally(css("html"))
  tab.click("The Family Portrait")
  expect not tab.overflows_horizontally(css("html"))
}

test "on a laptop every row is on the screen, and on a tablet choosing doesn't move the pool" {
  set_time_limit(120s)
  tab = open_page()
  tab.click(each("The Family Portrait", "The Heirloom"))
  tab.click("Ask for a hint")
  while tab.count(corner(1)) == 0 { tab.click("Show me a move") }
  tab.resize(800, 1600)
  before = tab.bounding_box(css(".pool"))
  tab.click(corner(1))
  expect tab.count(css(".present-kin")) == 1 and tab.bounding_box(css(".pool")) == before
  tab.resize(1366, 768)
  expect tab.bounding_boxes(css(".tally li")).all(box => box.y + box.height <= 768.0)
}

test "the dials fold on a phone or beside a long tray, and the handbook's keep their size" {
  set_time_limit(120s)
  (width, height, wedges, dials) =
    each((720, 900, 1, 0), (721, 900, 6, 2), (1024, 768, 3, 2), (1024, 768, 4, 0))
  tab = open_day_off(List.filled(wedges, "conch.0").join("-"), screen: Screen { width, height })
  tab.press("w")
  expect tab.texts(css(".healing .reason")).size == dials and joins(tab).size == 4
  expect tab.is_visible(css(".healing .dial")) == (dials > 0)
  tab.click("Handbook")
  expect tab.bounding_boxes(css("dialog .dial")).map(box => box.width.round()) == [131.0, 131.0]
}
