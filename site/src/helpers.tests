// Steps and questions that the page's tests share.
import json
import test_tabs { BrowserTab, css, open_blank_tab, wait }
import ./shapes { polar }

// The tests spell the keys for themselves, since old saves are lost if the page's ever change.
pub const day_off_key = "seven-armed-guest.day-off"
pub const attempts_key = "seven-armed-guest.attempts"
pub const record_key = "seven-armed-guest.record"

// A test of layout measures a page that's at rest, so motion is reduced unless it asks otherwise.
pub data Screen { width: Int, height: Int, has_touch: Bool = false, has_motion: Bool = false }

pub const phone = Screen { width: 390, height: 664, has_touch: true }

// Each of the three saves is the JSON that the browser has under its key as the page loads.
pub fn open_page(
  address: Str = "/",
  screen: Screen? = none,
  day_off: Str? = none,
  attempts: Str? = none,
  record: Str? = none,
) -> BrowserTab {
  tab = open_blank_tab()
  if screen is some(device) {
    if device.has_touch { tab.add_touch_screen() }
    tab.resize(device.width, device.height)
    tab.set_reduced_motion(not device.has_motion)
  } else {
    // Without sound, a test that needs no layout can use the simulated browser.
    tab.store(:local, "seven-armed-guest.muted", "true")
  }

  for (key, save) in [(day_off_key, day_off), (attempts_key, attempts), (record_key, record)] {
    if save is not none { tab.store(:local, key, save) }
  }

  tab.visit(address)
  tab
}

// On a day off, the whole larder is open. `made` is the moves so far, spelled as in a link.
pub fn open_day_off(made: Str = "", screen: Screen? = none) -> BrowserTab {
  tab = open_page(screen: screen, day_off: json.encode(made))
  if screen?.has_touch == true { tab.tap("Day off") } else { tab.click("Day off") }
  tab
}

pub fn open_ceremony(name: Str) -> BrowserTab {
  tab = open_page()
  tab.set_frame_rate(4)
  tab.click(name)
  tab
}

// These moves, spelled as in a link, give the guest 14 more numbers for each of `doublings`, up to
// three. They then leave it up to four relatives, of different kinds.
pub fn crowd(doublings: Int, relatives: Int = 0) -> Text {
  births = ["snail.0-free.0", "shrimp.1-free.0", "worm.0-free.0", "conch.0-free.0"]
  (List.filled(doublings, "snail.0-offer.0.6") + births[..relatives]).join("-")
}

// The relatives are 2, 3 4 and 5 6 7 6, and 8 9 is on the tray.
pub const three_relatives = "roe.1-free.0-snail.0-free.0-shrimp.0-free.0-snail.0"

pub const arrival = "1 2 3 4 5 6 7 8 9 10 11 12 13 14"

pub fn wait_to_heal() { wait(4s) }

// The guest's numbers as they're drawn once it has healed, clockwise from the start of its ring.
pub fn guest(tab: BrowserTab) -> Text {
  wait_to_heal()
  tab.texts(css(".guest .numeral")).join(" ")
}

// Whose body is in the middle, and its numbers once it has healed.
pub fn middle(tab: BrowserTab) -> Text {
  wait_to_heal()
  whose = if tab.count(css(".middle.guest")) == 1 { "guest" } else { "relative" }
  "{whose} {tab.texts(css(".middle .numeral")).join(" ")}"
}

// The numbers of the body in each corner, once it has healed.
pub fn corners(tab: BrowserTab) -> List<Text> {
  wait_to_heal()
  List.filled_by(tab.count(css(".waiting")), i => {
    tab.texts(css(".corners > :nth-child({i + 1}) .numeral")).join(" ")
  })
}

// Whether a ring, read from any of its numbers, runs 1 to 14.
pub fn is_whole(ring: Str) -> Bool {
  ring.split(' ').list().size == 14 and "{ring} {ring}".contains("1 2 3 4 5 6 7 8 9 10 11 12 13 14")
}

pub fn prompt(tab: BrowserTab) -> Text { tab.texts(css(".prompt")).join("") }

pub fn title(tab: BrowserTab) -> Text { tab.texts(css("#wish-title")).join("") }

pub fn verdict(tab: BrowserTab) -> Text { tab.texts(css(".verdict")).join("") }

// Turns the aim until the prompt has some words in it. A click would scroll to its button, so a
// test of what's on the screen turns it by key.
pub fn aim_until(tab: BrowserTab, words: Str, by_key: Bool = false) {
  for _ in 0..56 {
    if prompt(tab).contains(words) { return }
    if by_key { tab.press("right") } else { tab.click("Aim clockwise") }
  }

  panic("the prompt never said {words}")
}

pub fn feed(tab: BrowserTab, food: Str, wedge: Str) {
  tab.click(food)
  aim_until(tab, "shed {wedge}.")
  tab.click("Feed here")
}

// `seam` names the numbers on either side, as in "6 and 7", or "6 and 7 in the relative".
pub fn offer(tab: BrowserTab, wedge: Str, seam: Str, is_flipped: Bool = false) {
  tab.click("Wedge {wedge}")
  if is_flipped { tab.click("Flip") }
  aim_until(tab, "between {seam}.")
  tab.click("Offer here")
}

// The corners count from 1, clockwise from the top left.
pub fn corner(number: Int) -> Text { css(".corner:nth-of-type({number})") }

pub fn set_free(tab: BrowserTab, wedge: Str) {
  tab.click("Wedge {wedge}")
  tab.click("Set free")
}

pub fn toss(tab: BrowserTab, wedge: Str) {
  tab.click("Wedge {wedge}")
  tab.click("Toss")
}

pub fn tray(tab: BrowserTab) -> Text { tab.texts(css(".tray .bead")).join(" ") }

pub fn moves(tab: BrowserTab) -> Text { tab.texts(css(".moves")).join("") }

pub fn is_held(tab: BrowserTab, supply: Str) -> Bool {
  tab.attribute(supply, "aria-pressed") == "true"
}

pub fn is_empty_handed(tab: BrowserTab) -> Bool {
  tab.count(css("[aria-pressed=true], #give")) == 0
}

pub fn clock_heading(tab: BrowserTab) -> Text { tab.texts(css("#healing-title")).join("") }

// Each pair that meets on the healing clock, and then what it grows.
pub fn joins(tab: BrowserTab) -> List<Text> { tab.texts(css(".healing :is(h3, .outcome)")) }

// The targets that aren't wholly on the screen.
pub fn cut_off(tab: BrowserTab, screen: Screen, targets: [Text]) -> List<Text> {
  (width, height) = (F64(screen.width), F64(screen.height))
  targets.filter(target => {
    not tab.bounding_boxes(target).all(box => {
      0.0 <= box.x <= width - box.width and 0.0 <= box.y <= height - box.height
    })
  })
}

// All that a move, Undo or a change of occasion would alter. It doesn't wait for the healing.
pub data Scene { title: Text, pool: Text, tray: Text, moves: Text }

pub fn scene(tab: BrowserTab) -> Scene {
  Scene { title: title(tab), pool: tab.name_of(css(".pool")), tray: tray(tab), moves: moves(tab) }
}

pub fn hold_the_keepsake(tab: BrowserTab) {
  feed(tab, "Shrimp", "3 4 5")
  tab.click("Wedge 3 4 5")
  tab.click("Set free")
}

// The guest that The Heirloom asks for.
pub const heir = "7 8 9 10 11 12 13 14 1 2 3 4 5 6 5 4 5 6 5 6"

pub fn pass_the_heirloom(tab: BrowserTab, is_flipped: Bool = false) {
  feed(tab, "Worm", "3 4 5 6")
  set_free(tab, "3 4 5 6")
  expect corners(tab) == ["3 4 5 6 5 4"]
  tab.click(corner(1))
  feed(tab, "Worm", "4 5 6 5")
  expect middle(tab) == "relative 4 3"
  tab.click("Choose the guest")
  offer(tab, "4 5 6 5", "6 and 7 in the guest", is_flipped: is_flipped)
}

pub fn tap_guest(tab: BrowserTab, degrees: F64) {
  point = polar(240.0, degrees)
  tab.finger_down(css(".pool"), point.x, point.y)
  tab.finger_up()
}

pub fn start_dragging(tab: BrowserTab, supply: Str) {
  tab.hover(supply)
  tab.pointer_down()
  tab.point_at(css(".pool"), 0.0, 240.0)
}

pub fn click_in_place(tab: BrowserTab) {
  tab.pointer_down()
  tab.pointer_up()
}
