// What a laptop's first screen shows together, at four sizes.
import json
import test_tabs { BrowserTab, css, open_tab }
import ./helpers { Screen, crowd, cut_off, open_page }

with test_tabs

const screens = [
  Screen { width: 1024, height: 768 },
  Screen { width: 1366, height: 768 },
  Screen { width: 1366, height: 657 },
  Screen { width: 1280, height: 720 },
]

// A touch screen has the larger buttons, and both ways back make the masthead its fullest.
fn open_at_its_fullest(screen: Screen, has_touch: Bool = true, made: Str = "") -> BrowserTab {
  tab = open_page(
    "/?wish=fish.0",
    screen: Screen { ..screen, has_touch },
    day_off: json.encode(made),
  )
  tab.click("New whim")
  tab
}

// Nothing has scrolled if the title is there too.
fn expect_on_first_screen(tab: BrowserTab, screen: Screen, selectors: [Str]) {
  expect cut_off(tab, screen, (["h1"] + selectors).map(selector => css(selector))) == []
  expect not tab.overflows_horizontally(css("html"))
}

fn expect_all_in_view(tab: BrowserTab, screen: Screen, wish: Str) {
  tab.press("w")
  expect tab.count(css(".outcome")) == 2
  expect_on_first_screen(tab, screen, [
    wish,
    ".larder .supply",
    ".middle",
    ".tray .supply",
    ".buttons button",
    ".outcome",
  ])
  expect tab.bounding_box("Put it down").y == tab.bounding_box("Aim counterclockwise").y
}

test "in every ceremony, the first screen has the wish, the guest, the larder and a wedge's joins" {
  set_time_limit(120s)
  (screen, has_touch, first) = (screens[each(0..screens.size)], each(false, true), each(1, 6, 11))
  tab = open_at_its_fullest(screen, has_touch: has_touch)
  for number in first..first + 5 {
    tab.click(css("nav :nth-child({number})"))
    expect_on_first_screen(tab, screen, [".portrait", ".tally li", ".guest", ".larder .supply"])
    for target in [css(".larder .supply:last-child"), "Feed here"] { tab.click(target) }
    expect_all_in_view(tab, screen, ".portrait")
  }
}

test "it has the joins with one conch on the tray, or two, or up to six" {
  set_time_limit(120s)
  screen = screens[each(0..screens.size)]
  tab = open_at_its_fullest(screen, has_touch: false)
  tab.click("Day off")
  for wedges in 1..=6 {
    for key in ["6", "enter"] { tab.press(key) }
    expect tab.count(css(".tray .supply")) == wedges
    expect_all_in_view(tab, screen, "#wish-title")
  }
}

const four_births = "worm.0-free.0" + "-worm.0-free.0".repeat(3)

test "it has them with a full nursery and the longest wedges, and the dials while there's room" {
  set_time_limit(120s)
  (screen, most_with_dials) =
    each((screens[0], 3), (screens[1], 3), (screens[2], 1), (screens[3], 2))
  (food, doublings) = each(("6", 1), ("8", 2))
  tab = open_at_its_fullest(screen, made: "{crowd(doublings)}-{four_births}")
  tab.click("Day off")
  for wedges in 1..=6 {
    for key in [food, "enter"] { tab.press(key) }
    expect tab.count(css(".tray .supply")) == wedges
    expect_all_in_view(tab, screen, "#wish-title, .farewell")
    if wedges > most_with_dials { continue }
    expect_on_first_screen(tab, screen, [".dial", ".reason"])
    expect tab.bounding_boxes(css(".dial")).all(box => box.width >= 96.0)
  }
}

test "it has them however a wedge is aimed, in the largest challenge with a full tray" {
  set_time_limit(120s)
  screen = screens[each(0..screens.size)]
  tab = open_at_its_fullest(screen)
  tab.visit("/?wish={crowd(3, relatives: 4)}-roe.0-fish.0")
  expect tab.count(css(".portrait")) == 5
  for _ in 0..6 {
    for key in ["6", "enter"] { tab.press(key) }
  }

  expect_all_in_view(tab, screen, ".portrait")
  for _ in 0..14 {
    tab.press("right")
    expect_on_first_screen(tab, screen, [".outcome"])
  }
}

test "it has every row of arms with a relative in the middle" {
  set_time_limit(120s)
  screen = screens[each(0..screens.size)]
  tab = open_at_its_fullest(screen)
  tab.click("The Family Portrait")
  for key in ["8", "enter", "w", "s", "6", "enter", "b"] { tab.press(key) }
  expect tab.count(css(".present-kin")) == 1
  expect_all_in_view(tab, screen, ".portrait, .tally li, .waiting")
}

test "on a laptop, the ways back don't move the pool" {
  set_time_limit(120s)
  (plain, tab) = (open_tab("/", browser: "other"), open_tab("/?wish=fish.0"))
  tab.click("New whim")
  for width in [1121, 1260, 1261, 1366] {
    for window in [plain, tab] { window.resize(width, 768) }
    expect tab.bounding_box(css(".pool")) == plain.bounding_box(css(".pool"))
  }
}
