import test_tabs { BrowserTab, css, wait }
import ./helpers {
  Screen, aim_until, corner, feed, guest, is_held, joins, middle, moves, open_day_off, prompt, tray,
}

with test_tabs

test "a mouse aims by hovering, and a double click feeds only once" {
  tab = open_day_off()
  tab.click("Fish")
  tab.point_at(css(".pool"), 300.0, 0.0)
  expect prompt(tab) == "Fed here, the guest will shed 14 1 2 3 4 5 6 7."
  for _ in 0..2 {
    tab.pointer_down()
    tab.pointer_up()
  }

  expect guest(tab) == "8 9 10 11 12 13 12 11 10 9"
}

const touch_screen = Screen { width: 1280, height: 800, has_touch: true, has_motion: true }

fn tap_guest(tab: BrowserTab, degrees: F64) {
  point = polar(240.0, degrees)
  tab.finger_down(css(".pool"), point.x, point.y)
  tab.finger_up()
}

test "a finger aims with its first tap, and feeds with its second" {
  tab = open_day_off(screen: touch_screen)
  tab.tap("Shrimp")
  tap_guest(tab, 180.0)
  expect prompt(tab) == "Fed here, the guest will shed 6 7 8."
  tap_guest(tab, 180.0)
  expect guest(tab) == "9 10 11 12 13 14 1 2 3 4 5 6 7 8"
}

test "a first tap at the top, where the aim starts, only aims too" {
  tab = open_day_off(screen: touch_screen)
  tab.tap("Shrimp")
  tap_guest(tab, 0.0)
  expect prompt(tab) == "Fed here, the guest will shed 13 14 1."
}

test "on any side of the guest, the first tap with a food or a wedge aims, and the second gives" {
  set_time_limit(120s)
  tab = open_day_off(screen: Screen { ..touch_screen, has_motion: false })
  tab.tap("Shrimp")
  tab.tap("Feed here")
  supply = each("Roe", "Wedge 13 14 1")

  // The top comes last, so that an aim left over from the last thing held would show too.
  for degrees in [85.0, 175.0, 265.0, 355.0] {
    tab.tap(supply)
    tap_guest(tab, degrees)
    expect tab.is_visible("1 move")
    tap_guest(tab, degrees)
    expect tab.is_visible("2 moves")
    tab.tap("Undo")
  }
}

fn start_dragging(tab: BrowserTab, supply: Str) {
  tab.hover(supply)
  tab.pointer_down()
  tab.point_at(css(".pool"), 0.0, 240.0)
}

test "a food and then its wedge can be dragged onto the guest" {
  tab = open_day_off()
  start_dragging(tab, "Roe")
  expect prompt(tab) == "Fed here, the guest will shed 7." and tab.count(css(".carried")) == 1
  tab.pointer_up()
  expect tray(tab) == "7" and not tab.is_visible("Feed here") and tab.count(css(".carried")) == 0

  start_dragging(tab, "Wedge 7")
  tab.point_at(css(".pool"), 240.0, 10.0)
  tab.pointer_up()
  expect guest(tab) == "4 5 6 7 8 9 10 11 12 13 14 1 2 3 4 5 6 7 6 5"
}

test "a drag that ends outside the pool, or is escaped, gives nothing" {
  tab = open_day_off()
  start_dragging(tab, "Fish")
  tab.point_at(css("h1"), 5.0, 5.0)
  tab.pointer_up()
  expect tab.is_visible("0 moves") and not tab.is_visible("Feed here")

  start_dragging(tab, "Fish")
  tab.press("escape")
  tab.point_at(css(".pool"), 100.0, 0.0)
  expect tab.count(css(".carried")) == 0
  tab.pointer_up()
  expect tab.is_visible("0 moves")

  tab.click("Fish")
  expect tab.is_visible("Feed here")
}

// The angle at which something is drawn, in degrees clockwise from the top of the pool.
fn bearing(tab: BrowserTab, target: Str) -> F64 {
  (box, pool) = (tab.bounding_box(target), tab.bounding_box(css(".pool")))
  x = box.x + box.width / 2.0 - (pool.x + pool.width / 2.0)
  y = box.y + box.height / 2.0 - (pool.y + pool.height / 2.0)
  x.atan2(-y).to_degrees().floor_mod(360.0)
}

test "the numbers are drawn clockwise, as on a clock" {
  tab = open_day_off()
  for number in 1..=13 {
    angle = bearing(tab, css(".guest .numeral", text: "{number}"))
    expect angle.is_near(F64(number) * 360.0 / 14.0, 1.0)
  }
}

test "a plain arm curls clockwise from its number, and a mirrored one the other way" {
  tab = open_day_off()
  feed(tab, "Fish", "1 2 3 4 5 6 7 8")
  expect guest(tab) == "9 10 11 12 13 14 13 12 11 10"

  // The five arms stand 72 degrees apart, with 14 at the top.
  expect 72.0 - bearing(tab, css("[data-arm='12 mirrored'] .spots")) > 4.0
  expect bearing(tab, css("[data-arm='12 plain'] .spots")) - 288.0 > 4.0
}

test "an aimed wedge is marked at its seam, with its numbers in clockwise order" {
  tab = open_day_off()
  feed(tab, "Shrimp", "11 12 13")
  tab.click("Wedge 11 12 13")
  aim_until(tab, "between 3 and 4.")

  // The seam is at the edge of arm 4, whose middle is at 102.9 degrees and which is 33.4 wide.
  expect bearing(tab, css(".seam > path")).is_near(86.1, 1.0)
  expect bearing(tab, css(".seam text", text: "11")) < 80.0
  expect bearing(tab, css(".seam text", text: "13")) > 92.0
}

fn hold_a_wedge() -> BrowserTab {
  tab = open_day_off()
  feed(tab, "Shrimp", "3 4 5")
  tab.click("Wedge 3 4 5")
  tab
}

test "while the mouse previews setting a wedge free, Enter sets it free" {
  tab = hold_a_wedge()
  tab.hover("Set free")
  expect prompt(tab) == "Set free, the wedge 3 4 5 will close into a ring."
  tab.press("enter")
  expect tab.texts(css(".relative .numeral")) == ["3", "4", "5", "4"]
}

test "once the mouse has aimed a wedge, Enter offers it, though Set free had the focus" {
  tab = hold_a_wedge()
  tab.focus("Set free")
  tab.point_at(css(".pool"), 240.0, 10.0)
  expect prompt(tab) == "The wedge 3 4 5 will go between 3 and 4."
  tab.press("enter")
  expect guest(tab) == "4 5 6 7 8 9 10 11 12 13 14 1 2 3 3 4 5"
}

test "if a key has aimed away from a resting mouse, a click aims back before it gives" {
  tab = open_day_off()
  tab.point_at(css(".pool"), 0.0, 240.0)
  tab.press("3")
  expect prompt(tab) == "Fed here, the guest will shed 13 14 1."
  click_in_place(tab)
  expect prompt(tab) == "Fed here, the guest will shed 6 7 8."
  click_in_place(tab)
  expect tray(tab) == "6 7 8"
}

fn click_in_place(tab: BrowserTab) {
  tab.pointer_down()
  tab.pointer_up()
}

// Things that a host can do with a wedge in hand, short of using it.
type Gesture = hover_guest | hover_set_free | hover_away | focus_set_free | focus_give | turn | flip

fn Gesture.make(self, tab: BrowserTab) {
  match self {
    :hover_guest => tab.point_at(css(".pool"), 240.0, 10.0)
    :hover_set_free => tab.hover("Set free")
    :hover_away => tab.hover(css("h1"))
    :focus_set_free => tab.focus("Set free")
    :focus_give => tab.focus("Offer here")
    :turn => tab.press("right")
    :flip => tab.press("f")
  }
}

test "however the mouse and the keys are mixed, the move that's made is the one previewed" {
  set_time_limit(120s)
  tab = open_day_off()
  tab.set_reduced_motion(true)
  feed(tab, "Shrimp", "3 4 5")
  first = Gesture.all[each(0..Gesture.all.size)]
  for second in Gesture.all {
    last_hover = [first, second].last_where(it => it.name.starts_with("hover"))
    is_on_guest = last_hover is none | some(:hover_guest)
    for is_click in [false, true] {
      if is_click and not is_on_guest { continue }
      Gesture.hover_guest.make(tab)
      tab.press("w")
      first.make(tab)
      second.make(tab)
      expect tab.is_visible("1 move")

      // The healing clock has one join for a wedge that's set free, and two for one that's offered.
      var previewed = joins(tab)
      if is_click { click_in_place(tab) } else { tab.press("enter") }

      // A click may only bring the aim back to the mouse, and then the next one has to give.
      if is_click and tab.is_visible("1 move") {
        expect joins(tab) != previewed
        previewed = joins(tab)
        click_in_place(tab)
      }

      expect tab.is_visible("2 moves") and joins(tab) == previewed
      tab.press("control+z")
    }
  }
}

// The relatives are 1 2, 3 4, 5 6 and 7 8, and 9 10 is on the tray.
const four_pairs = "snail.0-free.0-".repeat(4) + "snail.0"
const their_guest = "guest 11 12 13 14 1 2 3 4 5 6 7 8 9 10"

type Press = click | tap | drop

// Picks something up, and presses a point that's given in the picture's units.
fn Press.make(self, tab: BrowserTab, supply: Str, at: Point) {
  box = tab.bounding_box(css(".basin"))
  (x, y) = ((at.x / 800.0 + 0.5) * box.width, (at.y / 800.0 + 0.5) * box.height)
  if self == :drop { start_dragging(tab, supply) } else { tab.click(supply) }
  if self == :tap {
    tab.finger_down(css(".basin"), x, y)
    tab.finger_up()
  } else {
    tab.point_at(css(".basin"), x, y)
    if self == :click { tab.pointer_down() }
    tab.pointer_up()
  }
}

test "a click, tap or drop on a body in any corner only chooses it, and what's held stays held" {
  set_time_limit(120s)
  tab = open_day_off(four_pairs)
  (press, supply) = (Press.all[each(0..Press.all.size)], each("Roe", "Wedge 9 10"))
  tab.set_frame_rate(1)
  for i, ring in ["1 2", "3 4", "5 6", "7 8"] {
    // One press is on the body's face, and the other is by the tip of an arm.
    for (distance, body) in [(452.0, "relative {ring}"), (362.0, their_guest)] {
      press.make(tab, supply, polar(distance, 90.0 * F64(i) - 45.0))
      expect middle(tab) == body and moves(tab) == "9 moves"
      expect is_held(tab, supply) and tab.is_focused(css("#give"))
    }
  }
}

test "each corner's button lies over the body that it names" {
  tab = open_day_off(four_pairs)
  tab.click("Choose the relative 3 4")
  for i, name in ["the relative 1 2", "the guest", "the relative 5 6", "the relative 7 8"] {
    face = tab.bounding_box(css(".corners > :nth-child({i + 1}) .head"))
    expect tab.name_of(corner(i + 1)) == "Choose {name}"
    expect tab.bounding_box(corner(i + 1)).overlaps(face)
  }
}

test "once a relative is chosen, a tap aims at it before another gives, and a drop gives" {
  tab = open_day_off(four_pairs)
  tab.click("Wedge 9 10")
  if each(true, false) {
    tap_guest(tab, 0.0)
    tab.tap(corner(2))
    for count in ["9 moves", "10 moves"] {
      tap_guest(tab, 0.0)
      expect moves(tab) == count
    }
  } else {
    tab.click(corner(2))
    Press.drop.make(tab, "Wedge 9 10", Point { y: -240.0 })
  }

  expect middle(tab) == "relative 3 4 5 6 7 8 9 10 11 12 13 14 1 2"
}

test "a newborn can be chosen where it's seen, while it has come forward to grow" {
  tab = open_day_off(four_pairs)
  for key in ["w", "s"] { tab.press(key) }
  wait(600ms)
  (face, basin) = (tab.bounding_box(css(".newborn .head")), tab.bounding_box(css(".basin")))
  tab.point_at(css(".basin"), face.x + face.width - basin.x, face.y - basin.y)
  click_in_place(tab)
  expect middle(tab) == "relative 9 10"
}

test "a double click or tap on a corner chooses once, and one more a second later chooses again" {
  set_time_limit(120s)
  tab = open_day_off("snail.0-free.0")
  (gap, holds_food) = (each(none, some(0ms), some(400ms)), each(false, true))
  if holds_food { tab.click("Roe") }
  if gap is some(pause) {
    tab.tap(corner(1))
    wait(pause)
    tab.tap(corner(1))
  } else {
    tab.double_click(corner(1))
  }

  expect tab.count(css(".middle.relative")) == 1 and moves(tab) == "2 moves"
  if holds_food { expect tab.is_focused("Feed here") }
  wait(1s)
  if gap is none { tab.click("Choose the guest") } else { tab.tap("Choose the guest") }
  expect tab.count(css(".middle.guest")) == 1
}

test "quick taps on two corners, or quick keys on one, all choose" {
  tab = open_day_off(four_pairs)
  for number in [1, 2] { tab.tap(corner(number)) }
  expect tab.texts(css(".middle .numeral")) == ["3", "4"]
  tab.press_in(corner(2), "enter")
  expect tab.count(css(".middle.guest")) == 1
  tab.press("enter")
  expect middle(tab) == "relative 3 4"
}
