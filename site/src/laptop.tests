import test_tabs { BrowserTab, css, open_blank_tab }

with test_tabs

data Screen { width: Int, height: Int }

const screens = [
  Screen { width: 1024, height: 768 },
  Screen { width: 1366, height: 768 },
  Screen { width: 1366, height: 657 },
  Screen { width: 1280, height: 720 },
]

// A touch screen has the larger buttons, and both ways back make the masthead its fullest.
fn Screen.open(self, has_touch: Bool, day_off: Str = "") -> BrowserTab {
  tab = open_blank_tab()
  if has_touch { tab.add_touch_screen() }
  tab.resize(@width, @height)
  tab.set_reduced_motion(true)
  tab.store(:local, "seven-armed-guest.day-off", "\"{day_off}\"")
  tab.visit("/?wish=fish.0")
  tab.click("New whim")
  tab
}

// Nothing has scrolled if the title is there too.
fn Screen.expect_on_first_screen(self, tab: BrowserTab, selectors: [Str]) {
  cut_off = (["h1"] + selectors).filter(selector => {
    tab.bounding_boxes(css(selector)).any(box => {
      not (0.0 <= box.x <= F64(@width) - box.width and 0.0 <= box.y <= F64(@height) - box.height)
    })
  })

  expect cut_off == [] and not tab.overflows_horizontally(css("html"))
}

fn Screen.expect_all_in_view(self, tab: BrowserTab, wish: Str) {
  tab.press("w")
  expect tab.count(css(".outcome")) == 2
  @expect_on_first_screen(tab, [
    wish,
    ".larder .supply",
    ".middle",
    ".tray .supply",
    ".buttons button",
    ".outcome",
  ])
  expect tab.bounding_box("Put it down").y == tab.bounding_box("Aim counterclockwise").y
}

test "in every ceremony, the first screen has the wish, the guest, the larder and a wedge's joins" {
  set_time_limit(120s)
  (screen, has_touch, first) = (screens[each(0..screens.size)], each(false, true), each(1, 6, 11))
  tab = screen.open(has_touch)
  for number in first..first + 5 {
    tab.click(css("nav :nth-child({number})"))
    screen.expect_on_first_screen(tab, [".portrait", ".tally li", ".guest", ".larder .supply"])
    for target in [css(".larder .supply:last-child"), "Feed here"] { tab.click(target) }
    screen.expect_all_in_view(tab, ".portrait")
  }
}

test "it has the joins with one conch on the tray, or two, or up to six" {
  set_time_limit(120s)
  screen = screens[each(0..screens.size)]
  tab = screen.open(false)
  tab.click("Day off")
  for wedges in 1..=6 {
    for key in ["6", "enter"] { tab.press(key) }
    expect tab.count(css(".tray .supply")) == wedges
    screen.expect_all_in_view(tab, "#wish-title")
  }
}

const four_births = "worm.0-free.0" + "-worm.0-free.0".repeat(3)

test "it has them with a full nursery and the longest wedges, and the dials while there's room" {
  set_time_limit(120s)
  (screen, most_with_dials) =
    each((screens[0], 3), (screens[1], 3), (screens[2], 1), (screens[3], 2))
  (food, doublings) = each(("6", 1), ("8", 2))
  tab = screen.open(true, day_off: "snail.0-offer.0.6-".repeat(doublings) + four_births)
  tab.click("Day off")
  for wedges in 1..=6 {
    for key in [food, "enter"] { tab.press(key) }
    expect tab.count(css(".tray .supply")) == wedges
    screen.expect_all_in_view(tab, "#wish-title, .farewell")
    if wedges > most_with_dials { continue }
    screen.expect_on_first_screen(tab, [".dial", ".reason"])
    expect tab.bounding_boxes(css(".dial")).all(box => box.width >= 96.0)
  }
}

test "it has them however a wedge is aimed, in the largest challenge with a full tray" {
  set_time_limit(120s)
  screen = screens[each(0..screens.size)]
  tab = screen.open(true)
  family = "snail.0-free.0-shrimp.1-free.0-worm.0-free.0-conch.0-free.0"
  tab.visit("/?wish={"snail.0-offer.0.6-".repeat(3)}{family}-roe.0-fish.0")
  expect tab.count(css(".portrait")) == 5
  for _ in 0..6 {
    for key in ["6", "enter"] { tab.press(key) }
  }

  screen.expect_all_in_view(tab, ".portrait")
  for _ in 0..14 {
    tab.press("right")
    screen.expect_on_first_screen(tab, [".outcome"])
  }
}

test "it has every row of arms with a relative in the middle" {
  set_time_limit(120s)
  screen = screens[each(0..screens.size)]
  tab = screen.open(true)
  tab.click("The Family Portrait")
  for key in ["8", "enter", "w", "s", "6", "enter", "b"] { tab.press(key) }
  expect tab.count(css(".present-kin")) == 1
  screen.expect_all_in_view(tab, ".portrait, .tally li, .waiting")
}
