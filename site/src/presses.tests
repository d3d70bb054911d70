// A press does only what it was on when it was made, however the page is scrolled.
import test_tabs { BrowserTab, css, open_blank_tab, wait }
import ./helpers { guest, is_whole, moves, scene, tray, verdict }

with test_tabs

// `day_off` is moves, spelled as in a link.
fn open_at(width: Int, height: Int, has_touch: Bool, day_off: Str = "") -> BrowserTab {
  tab = open_blank_tab()
  if has_touch { tab.add_touch_screen() }
  tab.resize(width, height)
  tab.set_reduced_motion(true)
  tab.store(:local, "seven-armed-guest.day-off", "\"{day_off}\"")
  tab.visit("/")
  if day_off != "" { tab.click("Day off") }
  tab
}

fn scroll_top(tab: BrowserTab) -> F64 { -tab.bounding_box(css("html")).y }

// It stops at the foot of the page.
fn scroll_to(tab: BrowserTab, top: F64) { tab.scroll_by(css(".page"), 0.0, top - scroll_top(tab)) }

// Places on the screen, which stay where they are if the page moves.
data Spot { x: F64, y: F64 }

fn middle_of(tab: BrowserTab, target: Str) -> Spot {
  box = tab.bounding_box(target)
  Spot { x: box.x + box.width / 2.0, y: box.y + box.height / 2.0 }
}

fn touch(tab: BrowserTab, from: Spot, to: Spot) {
  tab.finger_down(css("html"), from.x, from.y + scroll_top(tab))
  if to != from { tab.finger_move(css("html"), to.x, to.y + scroll_top(tab)) }
  tab.finger_up()
}

fn slip_on(tab: BrowserTab, target: Str, pixels: F64) {
  spot = middle_of(tab, target)
  touch(tab, spot, Spot { ..spot, x: spot.x + pixels })
}

fn is_held(tab: BrowserTab, supply: Str) -> Bool { tab.attribute(supply, "aria-pressed") == "true" }

fn shed_for_the_keepsake(tab: BrowserTab) {
  tab.press("3")
  while not helpers.prompt(tab).contains("shed 3 4 5.") { tab.press("right") }
  tab.press("enter")
}

const twice_round = "shrimp.2-offer.0.5"

test "a tap that slips on a food only picks it up, however far a phone is scrolled" {
  set_time_limit(120s)
  tab = open_at(390, 664, true, day_off: twice_round)
  (before, top) = (scene(tab), each(0.0, 40.0, 55.0, 70.0, 200.0))
  for food in ["Fish", "Worm", "Shrimp"] {
    for slip in [9.0, 14.0] {
      scroll_to(tab, top)
      expect scroll_top(tab) == top
      slip_on(tab, food, slip)
      expect is_held(tab, food) and scene(tab) == before
      tab.press("escape")
      wait(1s)
    }
  }

  tab.reload()
  tab.click("Day off")
  expect guest(tab) == "11 12 13 14 1 2 3 4 5 6 7 8 9 10 11 12 13 14 1 2 3 4 5 6 7 8 9 10"
  expect moves(tab) == "2 moves"
}

test "a tap that slips on The Keepsake's wedge only picks it up, and the pearl can still be won" {
  tab = open_at(390, 664, true)
  shed_for_the_keepsake(tab)
  scroll_to(tab, 300.0)
  slip_on(tab, "Wedge 3 4 5", 9.0)
  expect moves(tab) == "1 move" and is_held(tab, "Wedge 3 4 5")
  wait(1s)
  tab.tap("Set free")
  expect verdict(tab) == "Done in 2 moves. The pearl is yours!"
}
