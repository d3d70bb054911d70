// What's kept of a day off, through leaving, reloads and tabs.
import json
import test_tabs { css, open_tab }
import ./helpers { arrival, day_off_key, feed, guest, open_day_off, open_page, tray }
import ./program { program }

with test_tabs

const after_a_fish = "9 10 11 12 13 14 13 12 11 10"

test "a host who has held every ceremony opens on the saved body" {
  best = Map.of(program, ceremony => (ceremony.title, "held"))
  tab = open_page(day_off: `"fish.0"`, record: "\{\"best\":{json.encode(best)}}")
  expect tab.texts(css("#wish-title")) == ["A Day Off"] and guest(tab) == after_a_fish
  expect tab.stored(:local, day_off_key) == `"fish.0"`
}

test "a ceremony, a whim or a challenge neither gets the saved body nor replaces it" {
  tab = open_day_off()
  feed(tab, "Fish", "1 2 3 4 5 6 7 8")
  tab.visit(each("/", "/?wish=shrimp.2-free.0"))
  expect guest(tab) == arrival
  feed(tab, "Shrimp", "3 4 5")
  tab.click("New whim")
  expect guest(tab) == arrival
  tab.click("Day off")
  expect guest(tab) == after_a_fish
}

test "a tab that comes back to its day off gets another's newer body, and Undo leads to its own" {
  one = open_day_off()
  feed(one, "Fish", "1 2 3 4 5 6 7 8")
  one.click("The Keepsake")
  other = open_tab("/")
  other.click("Day off")
  other.click("Start over")
  feed(other, "Roe", "4")
  other.close()

  one.click("Day off")
  expect tray(one) == "4"
  for _ in 0..2 { one.click("Undo") }
  expect guest(one) == after_a_fish
}

test "another tab's save never changes the guest that's on show" {
  (one, other) = (open_day_off(), open_tab("/"))
  other.click("Day off")
  feed(other, "Fish", "1 2 3 4 5 6 7 8")
  expect guest(one) == arrival and one.stored(:local, day_off_key) == `"fish.0"`
}

test "a damaged save gives as much of the body as makes sense" {
  (text, body) = each(
    ("[oops", arrival),
    (`"cake.1"`, arrival),
    (`"fish.0-free.5-roe.0"`, after_a_fish),
    (`"fish.0-cake.1-roe.0"`, after_a_fish),
  )
  tab = open_page(day_off: text)
  tab.click("Day off")
  expect guest(tab) == body
}

test "if storage is full, the host is told, and the body still outlasts a visit to a ceremony" {
  tab = open_day_off()
  feed(tab, "Roe", "4")
  tab.set_storage_full(true)
  feed(tab, "Fish", "1 2 3 4 5 6 7 8")
  expect tab.is_visible("Your changes couldn't be saved on this device.")
  tab.click("The Keepsake")
  tab.click("Day off")
  expect guest(tab) == after_a_fish
}

test "another tab's Start over is the last change, and wins" {
  one = open_day_off()
  feed(one, "Fish", "1 2 3 4 5 6 7 8")
  one.click("The Keepsake")
  other = open_tab("/")
  other.click("Day off")
  other.click("Start over")

  one.click("Day off")
  expect guest(one) == arrival
  one.click("Undo")
  expect guest(one) == after_a_fish
}

test "a reload keeps the body that was made on a day off" {
  tab = open_day_off()
  feed(tab, "Fish", "1 2 3 4 5 6 7 8")
  tab.reload()
  tab.click("Day off")
  expect guest(tab) == "9 10 11 12 13 14 13 12 11 10" and tray(tab) == "1 2 3 4 5 6 7 8"
}

test "a day off is kept while the host is away, and choosing it again changes nothing" {
  tab = open_tab("/")
  tab.click("Day off")
  feed(tab, "Fish", "1 2 3 4 5 6 7 8")
  tab.click("Day off")
  tab.click("The Farewell")
  expect guest(tab) == arrival
  tab.click("Day off")
  expect guest(tab) == "9 10 11 12 13 14 13 12 11 10" and tray(tab) == "1 2 3 4 5 6 7 8"
}

test "Undo can still bring back a day off's body after the host has been away" {
  tab = open_day_off()
  feed(tab, "Fish", "1 2 3 4 5 6 7 8")
  tab.click("Start over")
  tab.click("The Farewell")
  tab.click("Day off")
  tab.press("control+z")
  expect guest(tab) == "9 10 11 12 13 14 13 12 11 10"
}
