// Aiming with a mouse or a finger, and that the move that's made is the one previewed.
import test_tabs { BrowserTab, css }
import ./helpers {
  Screen, click_in_place, feed, guest, joins, open_day_off, prompt, tap_guest, tray,
}

with test_tabs

test "a mouse aims by hovering, and a double click feeds only once" {
  tab = open_day_off()
  tab.click("Fish")
  tab.point_at(css(".pool"), 300.0, 0.0)
  expect prompt(tab) == "Fed here, the guest will shed 14 1 2 3 4 5 6 7."
  for _ in 0..2 {
    tab.pointer_down()
    tab.pointer_up()
  }

  expect guest(tab) == "8 9 10 11 12 13 12 11 10 9"
}

const touch_screen = Screen { width: 1280, height: 800, has_touch: true, has_motion: true }

test "a finger aims with its first tap, and feeds with its second" {
  tab = open_day_off(screen: touch_screen)
  tab.tap("Shrimp")
  tap_guest(tab, 180.0)
  expect prompt(tab) == "Fed here, the guest will shed 6 7 8."
  tap_guest(tab, 180.0)
  expect guest(tab) == "9 10 11 12 13 14 1 2 3 4 5 6 7 8"
}

test "a first tap at the top, where the aim starts, only aims too" {
  tab = open_day_off(screen: touch_screen)
  tab.tap("Shrimp")
  tap_guest(tab, 0.0)
  expect prompt(tab) == "Fed here, the guest will shed 13 14 1."
}

test "on any side of the guest, the first tap with a food or a wedge aims, and the second gives" {
  set_time_limit(120s)
  tab = open_day_off(screen: Screen { ..touch_screen, has_motion: false })
  tab.tap("Shrimp")
  tab.tap("Feed here")
  supply = each("Roe", "Wedge 13 14 1")

  // The top comes last, so that an aim left over from the last thing held would show too.
  for degrees in [85.0, 175.0, 265.0, 355.0] {
    tab.tap(supply)
    tap_guest(tab, degrees)
    expect tab.is_visible("1 move")
    tap_guest(tab, degrees)
    expect tab.is_visible("2 moves")
    tab.tap("Undo")
  }
}

fn hold_a_wedge() -> BrowserTab {
  tab = open_day_off()
  feed(tab, "Shrimp", "3 4 5")
  tab.click("Wedge 3 4 5")
  tab
}

test "while the mouse previews setting a wedge free, Enter sets it free" {
  tab = hold_a_wedge()
  tab.hover("Set free")
  expect prompt(tab) == "Set free, the wedge 3 4 5 will close into a ring."
  tab.press("enter")
  expect tab.texts(css(".relative .numeral")) == ["3", "4", "5", "4"]
}

test "once the mouse has aimed a wedge, Enter offers it, though Set free had the focus" {
  tab = hold_a_wedge()
  tab.focus("Set free")
  tab.point_at(css(".pool"), 240.0, 10.0)
  expect prompt(tab) == "The wedge 3 4 5 will go between 3 and 4."
  tab.press("enter")
  expect guest(tab) == "4 5 6 7 8 9 10 11 12 13 14 1 2 3 3 4 5"
}

test "if a key has aimed away from a resting mouse, a click aims back before it gives" {
  tab = open_day_off()
  tab.point_at(css(".pool"), 0.0, 240.0)
  tab.press("3")
  expect prompt(tab) == "Fed here, the guest will shed 13 14 1."
  click_in_place(tab)
  expect prompt(tab) == "Fed here, the guest will shed 6 7 8."
  click_in_place(tab)
  expect tray(tab) == "6 7 8"
}

// Things that a host can do with a wedge in hand, short of using it.
type Gesture = hover_guest | hover_set_free | hover_away | focus_set_free | focus_give | turn | flip

fn Gesture.make(self, tab: BrowserTab) {
  match self {
    :hover_guest => tab.point_at(css(".pool"), 240.0, 10.0)
    :hover_set_free => tab.hover("Set free")
    :hover_away => tab.hover(css("h1"))
    :focus_set_free => tab.focus("Set free")
    :focus_give => tab.focus("Offer here")
    :turn => tab.press("right")
    :flip => tab.press("f")
  }
}

test "however the mouse and the keys are mixed, the move that's made is the one previewed" {
  set_time_limit(120s)
  tab = open_day_off()
  tab.set_reduced_motion(true)
  feed(tab, "Shrimp", "3 4 5")
  first = Gesture.all[each(0..Gesture.all.size)]
  for second in Gesture.all {
    last_hover = [first, second].last_where(it => it.name.starts_with("hover"))
    is_on_guest = last_hover is none | some(:hover_guest)
    for is_click in [false, true] {
      if is_click and not is_on_guest { continue }
      Gesture.hover_guest.make(tab)
      tab.press("w")
      first.make(tab)
      second.make(tab)
      expect tab.is_visible("1 move")

      // The healing clock has one join for a wedge that's set free, and two for one that's offered.
      var previewed = joins(tab)
      if is_click { click_in_place(tab) } else { tab.press("enter") }

      // A click may only bring the aim back to the mouse, and then the next one has to give.
      if is_click and tab.is_visible("1 move") {
        expect joins(tab) != previewed
        previewed = joins(tab)
        click_in_place(tab)
      }

      expect tab.is_visible("2 moves") and joins(tab) == previewed
      tab.press("control+z")
    }
  }
}
