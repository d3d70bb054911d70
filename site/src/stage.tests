// A body changes only when the host does something. The claim in app.stet can't tell a hover
// from a click, or see that a change is late. So these tests try every part of the page.
import test_tabs { BrowserTab, css, wait }
import ./helpers {
  arrival, corner, feed, guest, moves, offer, open_day_off, open_page, scene, tray, verdict,
}
import ./keys

with test_tabs

// Between them, these show every part of the page, and leave something for each change to do.
type Situation =
  | empty_handed
  | holding_food
  | holding_a_wedge
  | raising
  | celebrating
  | reading
  | day_off

fn Situation.open(self) -> BrowserTab {
  four_births = "shrimp.0-free.0-".repeat(4)
  attempt = `"moves":"shrimp.0-shrimp.0","unaided_moves":2`
  tab = open_page(day_off: `"fish.0-roe.0-roe.0"`, attempts: """
    \{"The Keepsake":\{"moves":"{four_births}shrimp.4-shrimp.0-shrimp.0","unaided_moves":11},
    "The Three Toasts":\{{attempt}},
    "whim":\{"wish":"shrimp.4-offer.0.0",{attempt}},
    "challenge":\{"wish":"shrimp.4-offer.0.0",{attempt}}}
    """)

  tab.set_frame_rate(1)
  tab.click(if self == :day_off { "Day off" } else { "Ask for a hint" })
  tab.click("Undo")
  match self {
    :empty_handed | :day_off => {}
    :holding_food => tab.press("3")
    :holding_a_wedge => tab.press("w")
    :raising => for key in ["b", "w"] { tab.press(key) }
    :celebrating => {
      for key in ["w", "s"] { tab.press(key) }
      expect verdict(tab) != ""
      wait(1s)
    }
    :reading => {
      tab.click("Handbook")
      tab.click("Keyboard")
    }
  }

  tab
}

// The glow and .kin have no box, and two slices of a star stand for the rest, which the same view
// draws.
const left_out = "#glow, #glow *, .kin, .creature > :nth-child(n + 3) .slice *"

// Moves the mouse to the middle of each element in turn.
fn hover_everywhere(tab: BrowserTab) {
  tab.resize(1280, 1600)
  (before, count) = (scene(tab), moves(tab))
  (area, parts) = if tab.count(css("dialog")) > 0 {
    ("dialog", "dialog")
  } else {
    (".page", ".masthead, main")
  }

  corner = tab.bounding_box(css(area))
  var visited = Set<(Int, Int)>()
  for box in tab.bounding_boxes(css(":is({parts}) *:not({left_out})")) {
    (x, y) = (box.x + box.width / 2.0 - corner.x, box.y + box.height / 2.0 - corner.y)
    spot = ((x / 4.0).to_int_clamped(0, 999), (y / 4.0).to_int_clamped(0, 999))
    if visited.has(spot) { continue }
    visited.add(spot)
    tab.point_at(css(area), x, y)

    // One change might take another back before the end.
    expect moves(tab) == count
  }

  wait(48h)
  expect visited.size > 50 and scene(tab) == before
}

test "on a day off, carrying a fish over the healing clock and all the rest feeds nothing" {
  set_time_limit(120s)
  tab = open_day_off()
  tab.click("Fish")
  hover_everywhere(tab)
  expect guest(tab) == arrival
  expect moves(tab) == "0 moves" and tray(tab) == ""
}

test "no hover changes the guest, over any part of the page" {
  set_time_limit(120s)
  hover_everywhere(Situation.all[each(0..Situation.all.size)].open())
}

test "a move that the guest has shown is still there two minutes later" {
  tab = open_page()
  tab.click("Tea in a Small Room")
  tab.click("Ask for a hint")
  tab.click("Show me a move")
  wait(2m)
  expect guest(tab) == "12 13 14 1 2 3 2 1 14 13" and moves(tab) == "1 move"
}

// A late change would only show if it found something to do. So this waits either where the host
// is, or on a day off with a wedge in hand and moves to undo and to redo.
fn expect_nothing_later(tab: BrowserTab, moves_on: Bool) {
  if moves_on {
    if tab.is_visible("Back to the guest") { tab.click("Back to the guest") }
    tab.click("Day off")
    for key in ["1", "enter", "1", "enter", "control+z", "w"] { tab.press(key) }
  }

  before = scene(tab)

  // A tooltip keeps a timer going, which would make the wait slow.
  if tab.count(css("[data-tip]:focus")) > 0 { tab.focus(css("#wish-title")) }

  // One change might take another back, so this looks more than once.
  for pause in [1s, 10s, 2m, 1h, 48h] {
    wait(pause)
    expect scene(tab) == before
  }
}

test "no control changes the guest later" {
  set_time_limit(120s)
  (situation, area, start) = each(
    (Situation.empty_handed, ".masthead", "nav :first-child"),
    (:empty_handed, "main", "#wish-title"),
    (:holding_food, ".controls", ".controls"),
    (:holding_a_wedge, ".controls", ".controls"),
    (:raising, ".stage", ".corner:nth-of-type(1)"),
    (:celebrating, ".controls", ".controls"),
    (:reading, "dialog", "dialog .primary"),
    (:day_off, ".invitation", "#wish-title"),
  )
  tab = situation.open()
  controls = "{area} :is(button:enabled, summary, a, input, select)"

  // The Tab key leads to each control in turn.
  tab.focus(css(start))
  if tab.count(css("{controls}:focus")) == 0 { tab.press("tab") }
  for _ in 0..each(0..tab.count(css(controls))) { tab.press("tab") }
  expect tab.count(css("{controls}:focus")) == 1
  tab.press("enter")
  expect_nothing_later(tab, moves_on: each(false, true))
}

test "no shortcut changes the guest later" {
  set_time_limit(120s)
  tab = each(Situation.holding_a_wedge, :raising).open()
  commands = keys.commands([:shrimp])
  tab.press(commands[each(0..commands.size)].keys.replace("mod", "control"))
  expect_nothing_later(tab, moves_on: each(false, true))
}

test "no click on a body, drag or return to the page changes a body later" {
  set_time_limit(120s)
  tab = each(Situation.holding_a_wedge, :raising).open()
  match each("click", "drag", "drop in a corner", "hide", "reload") {
    "click" => tab.click(css(".pool"))
    "drag" => tab.drag("Shrimp", css(".pool"))
    "drop in a corner" => tab.drag("Shrimp", corner(2))
    "hide" => {
      before = scene(tab)
      tab.hide()
      wait(1h)
      tab.show()
      expect scene(tab) == before
    }
    else => {
      tab.reload()
      tab.set_frame_rate(1)
    }
  }

  expect_nothing_later(tab, moves_on: each(false, true))
}

test "a guest that's left alone never changes" {
  tab = open_day_off()
  feed(tab, "Fish", "1 2 3 4 5 6 7 8")
  wait(10m)
  expect guest(tab) == "9 10 11 12 13 14 13 12 11 10"
}

test "nothing changes while the host only holds something, or looks away" {
  tab = open_day_off()
  feed(tab, "Shrimp", "3 4 5")
  feed(tab, "Roe", "4")
  offer(tab, "4", "4 and 5")
  feed(tab, "Snail", "9 10")
  tab.click("Wedge 9 10")
  tab.click("Set free")
  tab.click(each("Fish", "Wedge 3 4 5", "Handbook"))
  before = tab.screen()
  wait(1h)
  tab.hide()
  wait(24h)
  tab.show()
  expect guest(tab) == "11 12 13 14 1 2 3 4 4 5 6 7 8 9 10" and tab.screen() == before
}
