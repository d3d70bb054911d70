// Undo, Redo and Start over.
import test_tabs { css }
import ./helpers { feed, guest, offer, open_day_off, tray }
import ./timeline { Timeline }
import ./visit { Visit }

test "Undo, Redo and Start over bring back the guest, the tray and the count" with test_tabs {
  tab = open_day_off()
  expect tab.is_disabled("Undo") and tab.is_disabled("Start over")
  feed(tab, "Roe", "4")
  offer(tab, "4", "4 and 5")
  twins = "5 6 7 8 9 10 11 12 13 14 1 2 3 4 4"
  expect guest(tab) == twins and tab.is_visible("2 moves")

  tab.click("Undo")
  expect tray(tab) == "4" and tab.count(css(".guest .arm")) == 7 and tab.is_visible("1 move")
  tab.click("Redo")
  expect guest(tab) == twins and tray(tab) == ""
  tab.click("Start over")
  expect guest(tab) == "1 2 3 4 5 6 7 8 9 10 11 12 13 14" and tab.is_visible("0 moves")
  tab.click("Undo")
  expect guest(tab) == twins
}

test "undoing the meal takes its wedge out of the hand" with test_tabs {
  tab = open_day_off()
  feed(tab, "Roe", "4")
  tab.click("Wedge 4")
  expect tab.is_visible("Offer here")
  tab.click("Undo")
  expect not tab.is_visible("Offer here") and tab.count(css(".seam")) == 0
}

test "Undo goes back 1,000 steps and no further" {
  var timeline = Timeline(Visit()), undone = 0
  for _ in 0..600 {
    timeline.play(:feed(:guest, :roe, 0))
    timeline.play(:toss(0))
  }

  while timeline.can_undo() {
    timeline.undo()
    undone += 1
  }

  expect undone == 1000 and timeline.visit.count() == 100 and timeline.visit.pool.tray.is_empty()
}
