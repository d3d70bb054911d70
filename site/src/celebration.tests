// When a celebration comes, and that no stray press leaves it.
import test_tabs { BrowserTab, open_tab, wait }
import ./helpers {
  aim_until, feed, hold_the_keepsake, offer, open_page, prompt, title, verdict, wait_to_heal,
}

with test_tabs

test "the guest celebrates only once it has healed, and stops if the move is undone" {
  tab = open_tab("/")
  tab.click("The Double Handshake")
  feed(tab, "Roe", "2")
  offer(tab, "2", "1 and 2")
  expect prompt(tab) == "The guest is healing…" and verdict(tab) == ""
  wait_to_heal()
  expect verdict(tab) == "Done in 2 moves. The pearl is yours!"
  tab.click("Undo")
  expect verdict(tab) == "" and tab.is_visible("The Double Handshake, pearl won")
}

// Stet's runtime drops a press as quick as this one too, so app.stet has a claim for the page's own
// guard.
test "the second half of a double click doesn't skip the celebration, and a click or Enter goes on" {
  set_time_limit(120s)
  tab = open_tab("/")
  hold_the_keepsake(tab)
  onward = tab.bounding_box("Next ceremony")
  tab.click("Undo")
  tab.click("Wedge 3 4 5")

  // The test only means something if the pointer is where both buttons are drawn in turn.
  free = tab.bounding_box("Set free")
  expect free.overlaps(onward)
  x = (max(free.x, onward.x) + min(free.x + free.width, onward.x + onward.width)) / 2.0
  y = (max(free.y, onward.y) + min(free.y + free.height, onward.y + onward.height)) / 2.0
  tab.point_at("Set free", x - free.x, y - free.y)
  tab.double_click("Set free")
  expect title(tab) == "The Keepsake" and verdict(tab) == "Done in 2 moves. The pearl is yours!"

  if each(true, false) {
    tab.click("Next ceremony")
  } else {
    wait(1s)
    tab.press_in("Next ceremony", "enter")
  }

  expect title(tab) == "The Double Handshake"
}

test "a second Enter just after the winning one doesn't skip the celebration, and a later one goes on" {
  tab = open_page()
  feed(tab, "Shrimp", "3 4 5")
  tab.click("Wedge 3 4 5")
  tab.press_in("Set free", "enter")
  wait(150ms)
  tab.press("enter")
  expect title(tab) == "The Keepsake" and verdict(tab) == "Done in 2 moves. The pearl is yours!"
  wait(1s)
  tab.press("enter")
  expect title(tab) == "The Double Handshake"
}

// Every way in which one press can bring on the celebration.
type Win = set_free | s_key | meal | offer | shown_move | undo | redo | put_down | choice

fn Win.make(self, tab: BrowserTab) {
  if self is :set_free | :s_key {
    feed(tab, "Shrimp", "3 4 5")
    tab.click("Wedge 3 4 5")
  } else if self is :undo | :redo | :put_down {
    hold_the_keepsake(tab)
    tab.click(if self == :redo { "Undo" } else { "Shrimp" })
    if self == :undo { feed(tab, "Shrimp", "7 8 9") }
    wait(5s)
  }

  match self {
    :set_free => tab.press_in("Set free", "enter")
    :s_key => tab.press("s")
    :meal => {
      tab.click("Tea in a Small Room")
      tab.click("Fish")
      aim_until(tab, "shed 4 5 6 7 8 9 10 11.")
      tab.press_in("Feed here", "enter")
    }
    :offer => {
      tab.click("The Double Handshake")
      feed(tab, "Roe", "2")
      tab.click("Wedge 2")
      aim_until(tab, "between 1 and 2.")
      tab.press_in("Offer here", "enter")
    }
    :shown_move => {
      tab.click("Ask for a hint")
      for _ in 0..2 { tab.press_in("Show me a move", "enter") }
    }
    :undo => tab.press("control+z")
    :redo => tab.press_in("Redo", "enter")
    :put_down => tab.press_in("Put it down", "enter")
    :choice => {
      tab.set_reduced_motion(false)
      tab.click("The First Haircut")
      tab.click("Ask for a hint")
      for _ in 0..3 { tab.click("Show me a move") }
      wait(700ms)
      expect verdict(tab) == ""
      tab.press("b")
    }
  }
}

test "however the celebration comes, no key leaves it for half a second, and then Enter does" {
  set_time_limit(120s)
  tab = open_tab("/")
  tab.set_reduced_motion(true)
  Win.all[each(0..Win.all.size)].make(tab)
  won = (title(tab), verdict(tab))
  expect verdict(tab) != ""
  for pause in [0ms, 150ms, 300ms] {
    wait(pause)
    for key in ["enter", "space"] { tab.press(key) }
    expect (title(tab), verdict(tab)) == won
  }

  wait(100ms)
  tab.press("enter")
  expect title(tab) != won.0
}

test "an Enter that's held down from the winning move doesn't leave the celebration" {
  tab = open_page()
  feed(tab, "Shrimp", "3 4 5")
  tab.click("Wedge 3 4 5")
  tab.focus("Set free")
  tab.key_down("enter")
  wait(600ms)
  tab.key_repeat("enter")
  expect title(tab) == "The Keepsake" and verdict(tab) == "Done in 2 moves. The pearl is yours!"
}
