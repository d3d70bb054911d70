// Which body is in the middle. The rule is tested first, and then on the page.
import test_tabs { BrowserTab, css, wait }
import ./helpers {
  click_in_place, corner, corners, is_held, middle, moves, open_day_off, prompt, start_dragging,
  tap_guest, three_relatives, tray,
}
import ./link
import ./shapes { Point, polar }

fn visit_of(moves: Str) -> Visit {
  var visit = Visit()
  for move in link.salvage(moves) { visit.play(move) }
  visit
}

const four = "roe.0-free.0-roe.0-free.0-roe.0-free.0-roe.0-free.0-roe.0"

test "the chosen relative stays as its elder leaves and comes back, and goes if it's the eldest" {
  (before, after) = (visit_of(four), visit_of("{four}-free.0"))
  bodies = [Body.guest, :relative(0), :relative(1), :relative(2), :relative(3)]
  expect bodies.map(body => after_step(body, before, after))
    == [:guest, :guest, :relative(0), :relative(1), :relative(2)]
  expect bodies.map(body => after_undo(body, after, before))
    == [:guest, :relative(1), :relative(2), :relative(3), :guest]
}

test "a meal or an offer that's redone or undone brings its body to the middle" {
  (move, body) = each(("roe.0", Body.guest), ("offer.0.0_2", :relative(2)))
  (before, after) = (visit_of(four), visit_of("{four}-{move}"))
  expect after_step(:relative(1), before, after) == body
  expect after_undo(:relative(1), after, before) == body
}

test "the guest returns on Start over, and stays when that's undone" {
  family = visit_of("{four}-offer.0.0_2")
  expect after_step(:relative(2), family, Visit()) == :guest
  expect after_undo(:guest, Visit(), family) == :guest
}

test "a relative that a shown move takes back isn't mistaken for the one that's born in its place" {
  (own, shown) = (visit_of("shrimp.2-shrimp.0-free.1"), visit_of("shrimp.2-free.0"))
  expect after_step(:relative(0), own, shown) == :guest
  expect after_undo(:relative(0), shown, own) == :guest
}

test "undoing a shown meal finds its relative among the host's own, or else the guest" {
  shown = visit_of("{four}-offer.0.0_1")
  expect after_undo(:guest, shown, visit_of("{four}-free.0")) == :relative(0)
  expect after_undo(:guest, shown, visit_of("{four}-free.0-roe.0-free.0")) == :guest
}

test "a toss, and undoing it, leave any body in the middle, whichever was last fed" {
  (before, after) = (visit_of("{four}-roe.0"), visit_of("{four}-roe.0-toss.0"))
  for body in [Body.guest, :relative(0), :relative(3)] {
    expect after_step(body, before, after) == body and after_undo(body, after, before) == body
  }
}

const guest_of_three = "10 11 12 13 14 1 2 3 4 5 6 7 8 9"

test "B goes through the bodies, with the guest in the chosen one's corner and the wedge still held"
    with test_tabs {
  tab = open_day_off(three_relatives)
  for key in ["w", "f", "b"] { tab.press(key) }
  expect middle(tab) == "relative 2" and corners(tab) == [guest_of_three, "3 4", "5 6 7 6"]
  expect prompt(tab) == "The wedge 9 8 will go between 2 and 2 in the relative."
  tab.press("b")
  expect middle(tab) == "relative 3 4" and corners(tab) == ["2", guest_of_three, "5 6 7 6"]
  expect tab.name_of(css(".pool"))
    .ends_with("run 2. The chosen relative's numbers run 3 4. A relative's numbers run 5 6 7 6.")
  for _ in 0..2 { tab.press("b") }
  expect middle(tab) == "guest {guest_of_three}" and corners(tab) == ["2", "3 4", "5 6 7 6"]
  expect prompt(tab).ends_with(" in the guest.") and tray(tab) == "9 8" and moves(tab) == "7 moves"

  tab.click("Handbook")
  expect tab.has_text(css("dialog"), "Choosing isn't a move.")
  tab.click("Keyboard")
  expect tab.has_text(css("dialog"), "Bring the next body to the middle")
}

test "Undo and Redo bring a meal's body to the middle, but only if there's one to undo or redo"
    with test_tabs {
  tab = open_day_off("{three_relatives}-roe.0_2")
  tab.press("control+shift+z")
  expect middle(tab) == "guest {guest_of_three}"
  tab.click("Undo")
  expect middle(tab) == "relative 5 6 7 6"
  tab.click("Undo")
  expect middle(tab).starts_with("guest")
  for _ in 0..2 { tab.click("Redo") }
  expect middle(tab) == "relative 6 7 6"
}

test "the guest returns on arrival, on Start over and when a birth is undone, and then stays"
    with test_tabs {
  tab = open_day_off("roe.1-free.0")
  tab.press("b")
  expect middle(tab) == "relative 2"
  for button in each(["The Keepsake", "Day off"], ["Start over", "Undo"], ["Undo", "Redo"]) {
    tab.click(button)
    expect middle(tab).starts_with("guest")
  }

  expect corners(tab) == ["2"]
}

// The relatives are 1 2, 3 4, 5 6 and 7 8, and 9 10 is on the tray.
const four_pairs = "snail.0-free.0-".repeat(4) + "snail.0"
const guest_of_four = "guest 11 12 13 14 1 2 3 4 5 6 7 8 9 10"

type Press = click | tap | drop

// Picks something up, and presses a point that's given in the picture's units.
fn Press.make(self, tab: BrowserTab, supply: Str, at: Point) {
  box = tab.bounding_box(css(".basin"))
  (x, y) = ((at.x / 800.0 + 0.5) * box.width, (at.y / 800.0 + 0.5) * box.height)
  if self == :drop { start_dragging(tab, supply) } else { tab.click(supply) }
  if self == :tap {
    tab.finger_down(css(".basin"), x, y)
    tab.finger_up()
  } else {
    tab.point_at(css(".basin"), x, y)
    if self == :click { tab.pointer_down() }
    tab.pointer_up()
  }
}

test "a click, tap or drop on a body in any corner only chooses it, and what's held stays held"
    with test_tabs {
  set_time_limit(120s)
  tab = open_day_off(four_pairs)
  (press, supply) = (Press.all[each(0..Press.all.size)], each("Roe", "Wedge 9 10"))
  tab.set_frame_rate(1)
  for i, ring in ["1 2", "3 4", "5 6", "7 8"] {
    // One press is on the body's face, and the other is by the tip of an arm.
    for (distance, body) in [(452.0, "relative {ring}"), (362.0, guest_of_four)] {
      press.make(tab, supply, polar(distance, 90.0 * F64(i) - 45.0))
      expect middle(tab) == body and moves(tab) == "9 moves"
      expect is_held(tab, supply) and tab.is_focused(css("#give"))
    }
  }
}

test "each corner's button lies over the body that it names" with test_tabs {
  tab = open_day_off(four_pairs)
  tab.click("Choose the relative 3 4")
  for i, name in ["the relative 1 2", "the guest", "the relative 5 6", "the relative 7 8"] {
    face = tab.bounding_box(css(".corners > :nth-child({i + 1}) .head"))
    expect tab.name_of(corner(i + 1)) == "Choose {name}"
    expect tab.bounding_box(corner(i + 1)).overlaps(face)
  }
}

test "once a relative is chosen, a tap aims at it before another gives, and a drop gives"
    with test_tabs {
  tab = open_day_off(four_pairs)
  tab.click("Wedge 9 10")
  if each(true, false) {
    tap_guest(tab, 0.0)
    tab.tap(corner(2))
    for count in ["9 moves", "10 moves"] {
      tap_guest(tab, 0.0)
      expect moves(tab) == count
    }
  } else {
    tab.click(corner(2))
    Press.drop.make(tab, "Wedge 9 10", Point { y: -240.0 })
  }

  expect middle(tab) == "relative 3 4 5 6 7 8 9 10 11 12 13 14 1 2"
}

test "a newborn can be chosen where it's seen, while it has come forward to grow" with test_tabs {
  tab = open_day_off(four_pairs)
  for key in ["w", "s"] { tab.press(key) }
  wait(600ms)
  (face, basin) = (tab.bounding_box(css(".newborn .head")), tab.bounding_box(css(".basin")))
  tab.point_at(css(".basin"), face.x + face.width - basin.x, face.y - basin.y)
  click_in_place(tab)
  expect middle(tab) == "relative 9 10"
}

test "a double click or tap on a corner chooses once, and one more a second later chooses again"
    with test_tabs {
  set_time_limit(120s)
  tab = open_day_off("snail.0-free.0")
  (gap, holds_food) = (each(none, some(0ms), some(400ms)), each(false, true))
  if holds_food { tab.click("Roe") }
  if gap is some(pause) {
    tab.tap(corner(1))
    wait(pause)
    tab.tap(corner(1))
  } else {
    tab.double_click(corner(1))
  }

  expect tab.count(css(".middle.relative")) == 1 and moves(tab) == "2 moves"
  if holds_food { expect tab.is_focused("Feed here") }
  wait(1s)
  if gap is none { tab.click("Choose the guest") } else { tab.tap("Choose the guest") }
  expect tab.count(css(".middle.guest")) == 1
}

test "quick taps on two corners, or quick keys on one, all choose" with test_tabs {
  tab = open_day_off(four_pairs)
  for number in [1, 2] { tab.tap(corner(number)) }
  expect tab.texts(css(".middle .numeral")) == ["3", "4"]
  tab.press_in(corner(2), "enter")
  expect tab.count(css(".middle.guest")) == 1
  tab.press("enter")
  expect middle(tab) == "relative 3 4"
}
