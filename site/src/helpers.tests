// Steps and questions that the page's tests share.
import test_tabs { BrowserTab, css, open_blank_tab, open_tab, wait }

// Without sound, most tests can use the simulated browser.
pub fn open_quietly(address: Str = "/") -> BrowserTab {
  tab = open_tab(address)
  tab.click("Turn the chimes off")
  tab
}

// On a day off, the whole larder is open.
pub fn open_day_off() -> BrowserTab {
  tab = open_quietly()
  tab.click("Day off")
  tab
}

// `attempts` is the JSON that attempts.stet saves, and `day_off` is moves, spelled as in a link.
pub fn open_with_save(attempts: Str, day_off: Str = "") -> BrowserTab {
  tab = open_blank_tab()
  tab.store(:local, "seven-armed-guest.muted", "true")
  tab.store(:local, "seven-armed-guest.attempts", attempts)
  tab.store(:local, "seven-armed-guest.day-off", "\"{day_off}\"")
  tab.visit("/")
  tab
}

// `moves` are spelled as in a link.
pub fn open_day_off_after(moves: Str) -> BrowserTab {
  tab = open_with_save("\{}", day_off: moves)
  tab.click("Day off")
  tab
}

pub fn wait_to_heal() { wait(4s) }

// The guest's numbers as they're drawn once it has healed, clockwise from the start of its ring.
pub fn guest(tab: BrowserTab) -> Text {
  wait_to_heal()
  tab.texts(css(".guest .numeral")).join(" ")
}

// Whose body is in the middle, and its numbers once it has healed.
pub fn middle(tab: BrowserTab) -> Text {
  wait_to_heal()
  whose = if tab.count(css(".middle.guest")) == 1 { "guest" } else { "relative" }
  "{whose} {tab.texts(css(".middle .numeral")).join(" ")}"
}

// The numbers of the body in each corner, once it has healed.
pub fn corners(tab: BrowserTab) -> List<Text> {
  wait_to_heal()
  List.filled_by(tab.count(css(".waiting")), i => {
    tab.texts(css(".corners > :nth-child({i + 1}) .numeral")).join(" ")
  })
}

// Whether a ring, read from any of its numbers, runs 1 to 14.
pub fn is_whole(ring: Str) -> Bool {
  ring.split(' ').list().size == 14 and "{ring} {ring}".contains("1 2 3 4 5 6 7 8 9 10 11 12 13 14")
}

pub fn prompt(tab: BrowserTab) -> Text { tab.texts(css(".prompt")).join("") }

pub fn title(tab: BrowserTab) -> Text { tab.texts(css("#wish-title")).join("") }

pub fn verdict(tab: BrowserTab) -> Text { tab.texts(css(".verdict")).join("") }

// Turns the aim until the prompt has some words in it.
pub fn aim_until(tab: BrowserTab, words: Str) {
  for _ in 0..56 {
    if prompt(tab).contains(words) { return }
    tab.click("Aim clockwise")
  }

  panic("the prompt never said {words}")
}

pub fn feed(tab: BrowserTab, food: Str, wedge: Str) {
  tab.click(food)
  aim_until(tab, "shed {wedge}.")
  tab.click("Feed here")
}

// `seam` names the numbers on either side, as in "6 and 7", or "6 and 7 in the relative".
pub fn offer(tab: BrowserTab, wedge: Str, seam: Str, is_flipped: Bool = false) {
  tab.click("Wedge {wedge}")
  if is_flipped { tab.click("Flip") }
  aim_until(tab, "between {seam}.")
  tab.click("Offer here")
}

// The corners count from 1, clockwise from the top left.
pub fn corner(number: Int) -> Text { css(".corner:nth-of-type({number})") }

pub fn set_free(tab: BrowserTab, wedge: Str) {
  tab.click("Wedge {wedge}")
  tab.click("Set free")
}

pub fn toss(tab: BrowserTab, wedge: Str) {
  tab.click("Wedge {wedge}")
  tab.click("Toss")
}

pub fn tray(tab: BrowserTab) -> Text { tab.texts(css(".tray .bead")).join(" ") }

pub fn moves(tab: BrowserTab) -> Text { tab.texts(css(".moves")).join("") }

// All that a move, Undo or a change of occasion would alter. It doesn't wait for the healing.
pub data Scene { title: Text, pool: Text, tray: Text, moves: Text }

pub fn scene(tab: BrowserTab) -> Scene {
  Scene { title: title(tab), pool: tab.name_of(css(".pool")), tray: tray(tab), moves: moves(tab) }
}
