// The guest changes only when the host does something. The claim in app.stet can't tell a hover
// from a click, so these tests find every part of the page, and try it.
import test_tabs { BrowserTab, css, wait }
import ./helpers { guest, moves, open_day_off, open_with_save, scene, tray, verdict }

with test_tabs

// Between them, these show every part of the page, and leave something for each change to do.
type Situation = empty_handed | holding_food | holding_a_wedge | celebrating | reading | day_off

fn Situation.open(self) -> BrowserTab {
  four_births = "shrimp.0-free.0-".repeat(4)
  attempt = `"moves":"shrimp.0-shrimp.0","unaided_moves":2`
  tab = open_with_save(
    """
      \{"The Keepsake":\{"moves":"{four_births}shrimp.4-shrimp.0-shrimp.0","unaided_moves":11},
      "The Three Toasts":\{{attempt}},
      "whim":\{"wish":"shrimp.4-offer.0.0",{attempt}},
      "challenge":\{"wish":"shrimp.4-offer.0.0",{attempt}}}
      """,
    day_off: "fish.0-roe.0-roe.0",
  )

  tab.set_frame_rate(1)
  tab.click(if self == :day_off { "Day off" } else { "Ask for a hint" })
  tab.click("Undo")
  match self {
    :empty_handed | :day_off => {}
    :holding_food => tab.press("3")
    :holding_a_wedge => tab.press("w")
    :celebrating => {
      for key in ["w", "s"] { tab.press(key) }
      expect verdict(tab) != ""
      wait(1s)
    }
    :reading => {
      tab.click("Handbook")
      tab.click("Keyboard")
    }
  }

  tab
}

// The glow has no box, and two slices of a star stand for the rest, which the same view draws.
const left_out = "#glow, #glow *, .creature > :nth-child(n + 3) .slice *"

// Moves the mouse to the middle of each element in turn.
fn hover_everywhere(tab: BrowserTab) {
  tab.resize(1280, 1600)
  (before, count) = (scene(tab), moves(tab))
  (area, parts) = if tab.count(css("dialog")) > 0 {
    ("dialog", "dialog")
  } else {
    (".page", ".masthead, main")
  }

  corner = tab.bounding_box(css(area))
  var visited = Set<(Int, Int)>()
  for box in tab.bounding_boxes(css(":is({parts}) *:not({left_out})")) {
    (x, y) = (box.x + box.width / 2.0 - corner.x, box.y + box.height / 2.0 - corner.y)
    spot = ((x / 4.0).to_int_clamped(0, 999), (y / 4.0).to_int_clamped(0, 999))
    if visited.has(spot) { continue }
    visited.add(spot)
    tab.point_at(css(area), x, y)

    // One change might take another back before the end.
    expect moves(tab) == count
  }

  wait(48h)
  expect visited.size > 50 and scene(tab) == before
}

test "on a day off, carrying a fish over the healing clock and all the rest feeds nothing" {
  set_time_limit(120s)
  tab = open_day_off()
  tab.click("Fish")
  hover_everywhere(tab)
  expect guest(tab) == "1 2 3 4 5 6 7 8 9 10 11 12 13 14"
  expect moves(tab) == "0 moves" and tray(tab) == ""
}

test "no hover changes the guest, over any part of the page" {
  set_time_limit(120s)
  hover_everywhere(Situation.all[each(0..Situation.all.size)].open())
}
