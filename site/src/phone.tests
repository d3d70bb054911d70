import test_tabs { BoundingBox, BrowserTab, css, open_blank_tab }
import ./helpers { prompt }

with test_tabs

const width = 390
const height = 664

fn open_phone(address: Str = "/") -> BrowserTab {
  tab = open_blank_tab()
  tab.add_touch_screen()
  tab.resize(width, height)
  tab.set_reduced_motion(true)
  tab.visit(address)
  tab
}

fn is_on_screen(box: BoundingBox) -> Bool {
  0.0 <= box.x <= F64(width) - box.width and 0.0 <= box.y <= F64(height) - box.height
}

// The targets that aren't wholly on the screen.
fn cut_off(tab: BrowserTab, targets: [Text]) -> List<Text> {
  targets.filter(target => not tab.bounding_boxes(target).all(is_on_screen))
}

// The joins are still to be seen afterward, so this uses keys, which don't scroll to a button.
fn aim_until(tab: BrowserTab, words: Str) {
  while not prompt(tab).contains(words) { tab.press("right") }
}

fn shed(tab: BrowserTab, food: Str, wedge: Str) {
  tab.tap(food)
  aim_until(tab, "shed {wedge}.")
  tab.tap("Feed here")
}

fn outcomes(tab: BrowserTab) -> List<Text> { tab.texts(css(".outcome")) }

test "the first screen shows The Keepsake's portraits, the whole guest and the shrimp" {
  tab = open_phone()
  expect tab.count(css(".portrait")) == 2
  expect cut_off(tab, [css(".portrait"), css(".guest"), "Shrimp"]) == []
}

test "aiming a wedge in The Three Toasts shows the guest, its wish, the buttons and the joins" {
  set_time_limit(120s)
  tab = open_phone()
  tab.tap("The Three Toasts")
  shed(tab, "Shrimp", "5 6 7")
  tab.tap("Wedge 5 6 7")
  aim_until(tab, "between 13 and 14.")
  expect outcomes(tab) == ["Grows 14 1 2 3 4", "Grows 8 9 10 11 12 13"]
  expect tab.count(css(".wanted li")) == 9
  wanted = [css(".guest"), css(".portrait"), css(".wanted li"), css(".outcome")]
  expect cut_off(tab, wanted + ["Offer here", "Flip", "Set free"]) == []
}

test "aiming a day off's second wedge shows the guest, the buttons and the joins" {
  set_time_limit(120s)
  tab = open_phone()
  tab.tap("Day off")
  shed(tab, "Fish", "1 2 3 4 5 6 7 8")
  shed(tab, "Worm", "9 10 11 12")
  tab.tap("Wedge 9 10 11 12")
  aim_until(tab, "between 13 and 14.")
  expect outcomes(tab) == ["Grows 12 11 10", "Grows 13"]
  expect cut_off(tab, [css(".guest"), css(".buttons button"), css(".outcome")]) == []
}
