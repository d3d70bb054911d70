import test_tabs { BrowserTab, css, open_blank_tab }

with test_tabs

data Screen { width: Int, height: Int }

const small_laptop = Screen { width: 1024, height: 768 }

const wide_laptops = [
  Screen { width: 1366, height: 768 },
  Screen { width: 1366, height: 657 },
  Screen { width: 1280, height: 720 },
]

// A touch screen has the larger buttons, and both ways back make the masthead its fullest.
fn Screen.open(self, has_touch: Bool, day_off: Str = "") -> BrowserTab {
  tab = open_blank_tab()
  if has_touch { tab.add_touch_screen() }
  tab.resize(@width, @height)
  tab.set_reduced_motion(true)
  tab.store(:local, "seven-armed-guest.day-off", "\"{day_off}\"")
  tab.visit("/?wish=fish.0")
  tab.click("New whim")
  tab
}

// Nothing has scrolled if the title is there too.
fn Screen.expect_on_first_screen(self, tab: BrowserTab, selectors: [Str]) {
  cut_off = (["h1"] + selectors).filter(selector => {
    tab.bounding_boxes(css(selector)).any(box => {
      not (0.0 <= box.x <= F64(@width) - box.width and 0.0 <= box.y <= F64(@height) - box.height)
    })
  })

  expect cut_off == [] and not tab.overflows_horizontally(css("html"))
}

fn Screen.expect_all_in_view(self, tab: BrowserTab, wish: Str) {
  tab.press("w")
  expect tab.count(css(".outcome")) == 2
  @expect_on_first_screen(tab, [
    wish,
    ".larder .supply",
    ".middle",
    ".tray .supply",
    ".buttons button",
    ".outcome",
  ])
  expect tab.bounding_box("Put it down").y == tab.bounding_box("Aim counterclockwise").y
}

test "in every ceremony, the first screen has the wish, the guest, the larder and a wedge's joins" {
  set_time_limit(120s)
  (has_touch, first) = (each(false, true), each(1, 6, 11))
  tab = small_laptop.open(has_touch)
  for number in first..first + 5 {
    tab.click(css("nav :nth-child({number})"))
    small_laptop.expect_on_first_screen(tab, [
      ".portrait", ".tally li", ".guest", ".larder .supply",
    ])
    for target in [css(".larder .supply:last-child"), "Feed here"] { tab.click(target) }
    small_laptop.expect_all_in_view(tab, ".portrait")
  }
}

test "it has the joins with any number of wedges on the tray, and the dials with up to three" {
  set_time_limit(120s)
  tab = small_laptop.open(true, day_off: "snail.0-offer.0.6" + "-worm.0-free.0".repeat(4))
  tab.click("Day off")
  for wedges in 1..=6 {
    for key in ["6", "enter"] { tab.press(key) }
    expect tab.count(css(".tray .supply")) == wedges
    small_laptop.expect_all_in_view(tab, "#wish-title")
    if wedges <= 3 { small_laptop.expect_on_first_screen(tab, [".dial"]) }
  }
}

test "it has every row of arms with a relative in the middle" {
  set_time_limit(120s)
  tab = small_laptop.open(true)
  tab.click("The Family Portrait")
  for key in ["8", "enter", "w", "s", "6", "enter", "b"] { tab.press(key) }
  expect tab.count(css(".present-kin")) == 1
  small_laptop.expect_all_in_view(tab, ".portrait, .tally li, .waiting")
}

test "a wide laptop has both joins too, with one conch on the tray, or two, or six" {
  set_time_limit(120s)
  screen = wide_laptops[each(0..wide_laptops.size)]
  tab = screen.open(false)
  tab.click("Day off")
  for wedges in 1..=6 {
    for key in ["6", "enter"] { tab.press(key) }
    expect tab.count(css(".tray .supply")) == wedges
    screen.expect_all_in_view(tab, "#wish-title")
  }
}
