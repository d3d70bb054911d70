// Pressing and dragging. A press does only what it was on, however the page is scrolled.
import test_tabs { BoundingBox, BrowserTab, css, wait }
import ./helpers {
  Screen, aim_until, corners, crowd, cut_off, feed, guest, is_empty_handed, is_held, is_whole,
  moves, open_day_off, open_page, phone, prompt, scene, start_dragging, tray, verdict,
}
import ./shapes { polar }

with test_tabs

fn scroll_top(tab: BrowserTab) -> F64 { -tab.bounding_box(css("html")).y }

// It stops at the foot of the page.
fn scroll_to(tab: BrowserTab, top: F64) { tab.scroll_by(css(".page"), 0.0, top - scroll_top(tab)) }

// Places on the screen, which stay where they are if the page moves.
data Spot { x: F64, y: F64 }

fn center(box: BoundingBox) -> Spot {
  Spot { x: box.x + box.width / 2.0, y: box.y + box.height / 2.0 }
}

fn center_of(tab: BrowserTab, target: Str) -> Spot { center(tab.bounding_box(target)) }

fn touch(tab: BrowserTab, from: Spot, to: Spot) {
  tab.finger_down(css("html"), from.x, from.y + scroll_top(tab))
  if to != from { tab.finger_move(css("html"), to.x, to.y + scroll_top(tab)) }
  tab.finger_up()
}

fn point(tab: BrowserTab, at: Spot) { tab.point_at(css("html"), at.x, at.y + scroll_top(tab)) }

fn press_mouse(tab: BrowserTab, from: Spot, to: Spot) {
  point(tab, from)
  tab.pointer_down()
  point(tab, to)
  tab.pointer_up()
}

fn slip_on(tab: BrowserTab, target: Str, pixels: F64) {
  spot = center_of(tab, target)
  touch(tab, spot, Spot { ..spot, x: spot.x + pixels })
}

fn feed_by_key(tab: BrowserTab, key: Str, wedge: Str) {
  tab.press(key)
  aim_until(tab, "shed {wedge}.", by_key: true)
  tab.press("enter")
}

const twice_round = "shrimp.2-offer.0.5"

test "a tap that slips on a food only picks it up, however far a phone is scrolled" {
  set_time_limit(120s)
  tab = open_day_off(twice_round, screen: phone)
  (before, top) = (scene(tab), each(0.0, 40.0, 55.0, 70.0, 200.0))
  for food in ["Fish", "Worm", "Shrimp"] {
    for slip in [9.0, 14.0] {
      scroll_to(tab, top)
      expect scroll_top(tab) == top
      slip_on(tab, food, slip)
      expect is_held(tab, food) and scene(tab) == before
      tab.press("escape")
      wait(1s)
    }
  }

  tab.reload()
  tab.click("Day off")
  expect guest(tab) == "11 12 13 14 1 2 3 4 5 6 7 8 9 10 11 12 13 14 1 2 3 4 5 6 7 8 9 10"
  expect moves(tab) == "2 moves"
}

test "a tap that slips on The Keepsake's wedge only picks it up, and the pearl can still be won" {
  set_time_limit(120s)
  tab = open_page(screen: phone)
  feed_by_key(tab, "3", "3 4 5")
  scroll_to(tab, 300.0)
  slip_on(tab, "Wedge 3 4 5", 9.0)
  expect moves(tab) == "1 move" and is_held(tab, "Wedge 3 4 5")
  wait(1s)
  tab.tap("Set free")
  expect verdict(tab) == "Done in 2 moves. The pearl is yours!"
}

// Undo and Start over have something to do here, and the guest would take any food or wedge.
const well_stocked = "{twice_round}-roe.0-free.0-shrimp.0-fish.0"

// Chromium calls a touch a tap, and follows it with a click, if it moves under 15 pixels.
type Stroke = still | slip | edge_to_edge | over_the_edge

fn Stroke.ends(self, box: BoundingBox) -> (Spot, Spot) {
  (left, top) = (box.x + 5.0, box.y + 5.0)
  far = Spot { x: box.x + box.width - 5.0, y: box.y + box.height - 5.0 }
  match self {
    :still => (far, far)
    :slip => (far, Spot { x: far.x - 8.0, y: far.y - 8.0 })
    :edge_to_edge => (Spot { x: left, y: top }, far)
    :over_the_edge => (Spot { ..far, y: top }, Spot { ..far, y: top - 14.0 })
  }
}

test "at any scroll, a press that stays on a supply picks it up, and no slip does anything else" {
  set_time_limit(120s)
  (width, height, is_finger, tops) = each(
    (390, 664, true, [0.0, 55.0, 130.0]),
    (390, 664, true, [200.0, 300.0, 2000.0]),
    (390, 664, false, [55.0, 200.0, 300.0]),
    (844, 390, true, [300.0, 450.0, 550.0]),
  )
  tab = open_day_off(well_stocked, screen: Screen { width, height, has_touch: is_finger })
  (before, supply) = (scene(tab), each("Worm", "Fish", css(".tray .supply:last-child")))
  var presses = 0
  for top in tops {
    for stroke in Stroke.all {
      scroll_to(tab, top)
      (from, to) = stroke.ends(tab.bounding_box(supply))
      if min(from.y, to.y) < 0.0 or max(from.y, to.y) >= F64(height) { continue }
      if is_finger { touch(tab, from, to) } else { press_mouse(tab, from, to) }
      expect scene(tab) == before
      if stroke != :over_the_edge { expect is_held(tab, supply) }
      tab.press("escape")
      wait(1s)
      presses += 1
    }
  }

  expect presses >= 4
}

test "a finger that's on a food as the celebration moves it still picks that food up" {
  set_time_limit(120s)
  tab = open_page(screen: phone)
  tab.tap("Tea in a Small Room")
  tab.set_reduced_motion(false)
  tab.set_frame_rate(10)
  feed_by_key(tab, "8", "4 5 6 7 8 9 10 11")
  spot = center_of(tab, "Fish")
  loop {
    tab.finger_down(css("html"), spot.x, spot.y + scroll_top(tab))
    wait(200ms)
    if verdict(tab) != "" { break }
    tab.cancel_touch()
  }

  tab.finger_up()
  expect is_held(tab, "Fish") and scene(tab).title == "Tea in a Small Room"
}

test "a double tap on a food only picks it up, though Feed here comes to lie under the finger" {
  set_time_limit(120s)
  tab = open_day_off(twice_round, screen: phone)
  tab.press("3")
  spot = center_of(tab, "Feed here")
  tab.press("escape")
  scroll_to(tab, center_of(tab, "Shrimp").y - spot.y)
  for _ in 0..2 {
    touch(tab, spot, spot)
    wait(200ms)
  }

  expect is_held(tab, "Shrimp") and moves(tab) == "2 moves"
}

test "at the foot of a tablet's page, Set free stays put, and one click or tap wins the pearl" {
  set_time_limit(120s)
  (width, height, is_finger) = each((768, 1024, false), (768, 1024, true), (844, 390, true))
  tab = open_page(screen: Screen { width, height, has_touch: is_finger })
  feed_by_key(tab, "3", "3 4 5")
  tab.click("Wedge 3 4 5")
  wait(1s)
  scroll_to(tab, 2000.0)
  spot = center_of(tab, "Set free")
  if is_finger {
    touch(tab, spot, spot)
  } else {
    point(tab, spot)
    expect center_of(tab, "Set free") == spot
    press_mouse(tab, spot, spot)
  }

  expect corners(tab) == ["3 4 5 4"] and is_whole(guest(tab))
  expect verdict(tab) == "Done in 2 moves. The pearl is yours!"
}

test "at the foot of a laptop's page, the mouse can cross Set free on its way to Toss" {
  set_time_limit(120s)
  tab = open_day_off("shrimp.2", screen: Screen { width: 1366, height: 657 })
  tab.click("Wedge 3 4 5")
  scroll_to(tab, 2000.0)
  spots = ["Flip", "Set free", "Toss"].map(button => center_of(tab, button))
  for spot in spots { point(tab, spot) }
  press_mouse(tab, spots[2], spots[2])
  expect tray(tab) == "" and corners(tab) == [] and is_whole(guest(tab)) and moves(tab) == "1 move"
}

// The middle of each button, and eight places round the body.
fn spots_to_point_at(tab: BrowserTab) -> List<Spot> {
  (pool, hub) = (tab.bounding_box(css(".pool")), center_of(tab, css(".pool")))
  round_the_body = List.filled_by(8, i => {
    offset = polar(pool.width * 0.45, F64(i) * 45.0)
    Spot { x: hub.x + offset.x, y: hub.y + offset.y }
  })

  tab.bounding_boxes(css("main button")).map(box => center(box)) + round_the_body
}

test "with anything in hand, pointing moves no button, wherever the page is scrolled to" {
  set_time_limit(120s)
  (width, height) = each((320, 568), (390, 664), (844, 390), (768, 1024), (1024, 600), (1366, 657))

  // The last guest has 56 numbers, so it refuses the wedge that could still be set free.
  (saved, key) = each((well_stocked, "w"), (well_stocked, "4"), ("{crowd(3)}-conch.0", "w"))
  tab = open_day_off(saved, screen: Screen { width, height })
  tab.press(key)

  // Besides the foot of the page, the buttons are tried half over each edge of the screen.
  row = center_of(tab, css("#give")).y + scroll_top(tab)
  for top in [2000.0, row + 4.0 - F64(height), row - 4.0] {
    scroll_to(tab, top)
    boxes = tab.bounding_boxes(css("button"))
    for spot in spots_to_point_at(tab).filter(it => 0.0 <= it.y < F64(height)) {
      point(tab, spot)
      expect tab.bounding_boxes(css("button")) == boxes
    }
  }
}

// A place so many pixels beyond the pool's rim as it's drawn, at a bearing from the top.
fn past_the_rim(tab: BrowserTab, pixels: F64, degrees: F64) -> Spot {
  water = tab.bounding_box(css(".water"))
  (hub, offset) = (center(water), polar(water.width / 2.0 + pixels, degrees))
  Spot { x: hub.x + offset.x, y: hub.y + offset.y }
}

test "a drop in the dark beyond the rim only puts it down, and one just inside gives" {
  set_time_limit(120s)
  tab = open_day_off("shrimp.2", screen: Screen { width: 1366, height: 768 })
  for supply in ["Wedge 3 4 5", "Shrimp"] {
    press_mouse(tab, center_of(tab, supply), past_the_rim(tab, 100.0, 135.0))
    expect moves(tab) == "1 move" and tray(tab) == "3 4 5" and is_whole(guest(tab))
    expect is_empty_handed(tab)
  }

  press_mouse(tab, center_of(tab, "Wedge 3 4 5"), past_the_rim(tab, -3.0, 135.0))
  expect moves(tab) == "2 moves" and tray(tab) == ""
}

test "all round the rim, a drop or a click gives inside it, and never from outside" {
  set_time_limit(120s)
  (width, height) = each((1366, 768), (390, 664))
  tab = open_day_off("shrimp.2", screen: Screen { width, height })
  is_drop = each(true, false)
  for i in 0..12 {
    (inside, outside) = (-3.0, 3.0)
    for (start, end) in [(inside, inside), (outside, outside), (outside, inside)] {
      if is_drop and start != end { continue }
      if not is_drop { tab.press("1") }
      (from, to) = (past_the_rim(tab, start, F64(i) * 30.0), past_the_rim(tab, end, F64(i) * 30.0))
      press_mouse(tab, if is_drop { center_of(tab, "Roe") } else { from }, to)
      expect moves(tab) == if start == inside { "2 moves" } else { "1 move" }
      expect if is_drop or start == inside { is_empty_handed(tab) } else { is_held(tab, "Roe") }
      tab.press(if start == inside { "control+z" } else { "escape" })
    }
  }
}

test "a food and then its wedge can be dragged onto the guest" {
  tab = open_day_off()
  start_dragging(tab, "Roe")
  expect prompt(tab) == "Fed here, the guest will shed 7." and tab.count(css(".carried")) == 1
  tab.pointer_up()
  expect tray(tab) == "7" and not tab.is_visible("Feed here") and tab.count(css(".carried")) == 0

  start_dragging(tab, "Wedge 7")
  tab.point_at(css(".pool"), 240.0, 10.0)
  tab.pointer_up()
  expect guest(tab) == "4 5 6 7 8 9 10 11 12 13 14 1 2 3 4 5 6 7 6 5"
}

test "a drag that ends outside the pool, or is escaped, gives nothing" {
  tab = open_day_off()
  start_dragging(tab, "Fish")
  tab.point_at(css("h1"), 5.0, 5.0)
  tab.pointer_up()
  expect tab.is_visible("0 moves") and not tab.is_visible("Feed here")

  start_dragging(tab, "Fish")
  tab.press("escape")
  tab.point_at(css(".pool"), 100.0, 0.0)
  expect tab.count(css(".carried")) == 0
  tab.pointer_up()
  expect tab.is_visible("0 moves")

  tab.click("Fish")
  expect tab.is_visible("Feed here")
}

test "a wedge that's dropped outside the pool is only put down" {
  tab = open_day_off("shrimp.2")
  tab.drag("Wedge 3 4 5", css("h1"))
  expect tray(tab) == "3 4 5" and is_empty_handed(tab)
}

test "a finger can drag a wedge from low on the tray, though the page moves as it's picked up" {
  set_time_limit(120s)
  tab = open_day_off("conch.0-conch.0-conch.0-worm.0", screen: phone)
  tab.scroll_by(css(".larder"), 0.0, 300.0)
  wedge = css(".tray .supply:last-child")
  tab.finger_down(wedge, 10.0, 10.0)
  tab.finger_move(wedge, 10.0, -10.0)
  tab.finger_move(css(".pool"), 0.0, 240.0)
  expect cut_off(tab, phone, [css(".guest"), css(".outcome")]) == []
  tab.finger_up()
  expect tab.is_visible("5 moves") and tab.count(css(".tray .supply")) == 3
}

test "a drag that the browser cancels puts the food down, and gives nothing" {
  tab = open_day_off(screen: phone)
  tab.finger_down("Fish", 20.0, 20.0)
  tab.finger_move(css(".pool"), 0.0, -240.0)
  expect is_held(tab, "Fish") and prompt(tab).starts_with("Fed here, the guest will shed ")
  tab.cancel_touch()
  expect is_empty_handed(tab) and tray(tab) == "" and moves(tab) == "0 moves"
}

test "a slip off a food leaves it held if that moved the page, and otherwise puts it down" {
  tab = open_day_off(screen: phone)
  top = each(200.0, 0.0)
  scroll_to(tab, top)
  expect scroll_top(tab) == top
  from = Spot { ..center_of(tab, "Fish"), y: tab.bounding_box("Fish").y + 5.0 }
  touch(tab, from, Spot { ..from, y: from.y - 14.0 })
  expect if top > 0.0 { is_held(tab, "Fish") } else { is_empty_handed(tab) }
  expect moves(tab) == "0 moves"
}

test "a food that's dropped on a guest too small for it stays held, and the prompt says why" {
  tab = open_day_off(screen: Screen { width: 1366, height: 768 })
  for wedge in ["1 2 3 4 5 6 7 8", "9 10 11 12 13 14 13 12"] { feed(tab, "Fish", wedge) }
  expect guest(tab) == "11 10"
  tab.drag("Roe", css(".pool"))
  expect is_held(tab, "Roe") and moves(tab) == "2 moves"
  expect prompt(tab) == "The guest is too small for that meal. It has to keep 2 numbers."
}

test "a right click picks nothing up, and Space or Enter on a supply only picks it up" {
  tab = open_day_off()
  tab.right_click("Fish")
  expect is_empty_handed(tab)
  feed(tab, "Shrimp", "3 4 5")
  tab.press_in("Wedge 3 4 5", "space")
  expect is_held(tab, "Wedge 3 4 5") and tab.is_focused("Offer here") and moves(tab) == "1 move"
  tab.press("escape")
  tab.press_in("Shrimp", "enter")
  expect is_held(tab, "Shrimp") and moves(tab) == "1 move"
  tab.press("enter")
  expect tray(tab) == "3 4 5 13 14 1" and moves(tab) == "2 moves"
}
