// What a phone shows together, and how large its numbers are.
import test_tabs { BoundingBox, BrowserTab, css }
import ./helpers {
  aim_until, corner, crowd, cut_off, is_held, middle, moves, open_day_off, open_page, phone, title,
  tray,
}

with test_tabs

fn shed(tab: BrowserTab, food: Str, wedge: Str) {
  tab.tap(food)
  aim_until(tab, "shed {wedge}.", by_key: true)
  tab.tap("Feed here")
}

fn outcomes(tab: BrowserTab) -> List<Text> { tab.texts(css(".outcome")) }

test "the first screen shows The Keepsake's portraits, the whole guest and the shrimp" {
  tab = open_page(screen: phone)
  expect tab.count(css(".portrait")) == 2
  expect cut_off(tab, phone, [css(".portrait"), css(".guest"), "Shrimp"]) == []
}

test "aiming a wedge in The Three Toasts shows the guest, its wish, the buttons and the joins" {
  set_time_limit(120s)
  tab = open_page(screen: phone)
  tab.tap("The Three Toasts")
  shed(tab, "Shrimp", "5 6 7")
  tab.tap("Wedge 5 6 7")
  aim_until(tab, "between 13 and 14.", by_key: true)
  expect outcomes(tab) == ["Grows 14 1 2 3 4", "Grows 8 9 10 11 12 13"]
  expect tab.count(css(".wanted li")) == 9
  wanted = [css(".guest"), css(".portrait"), css(".wanted li"), css(".outcome")]
  expect cut_off(tab, phone, wanted + ["Offer here", "Flip", "Set free", "Toss"]) == []
}

test "aiming a day off's second wedge shows the guest, the buttons and the joins" {
  set_time_limit(120s)
  tab = open_day_off(screen: phone)
  shed(tab, "Fish", "1 2 3 4 5 6 7 8")
  shed(tab, "Worm", "9 10 11 12")
  tab.tap("Wedge 9 10 11 12")
  aim_until(tab, "between 13 and 14.", by_key: true)
  expect outcomes(tab) == ["Grows 12 11 10", "Grows 13"]
  expect cut_off(tab, phone, [css(".guest"), css(".buttons button"), css(".outcome")]) == []
}

test "aiming a wedge at The Mirror Twin's relative shows all together, and a tap brings the guest back" {
  set_time_limit(120s)
  tab = open_page(screen: phone)
  tab.tap("The Mirror Twin")
  shed(tab, "Snail", "1 2")
  for target in ["Wedge 1 2", "Set free"] { tab.tap(target) }
  shed(tab, "Snail", "8 9")
  for target in ["Wedge 8 9", corner(1), "Flip"] { tab.tap(target) }
  aim_until(tab, "between 1 and 2 in the relative.", by_key: true)
  expect outcomes(tab) == ["Grows 14 13 12 11 10", "Grows 7 6 5 4 3"]
  expect tab.count(css(".portrait")) == 2
  bodies = [css(".middle.relative"), css(".waiting.guest"), css(".portrait")]
  expect cut_off(tab, phone, bodies + [css(".buttons button"), css(".outcome")]) == []

  tab.tap("Choose the guest")
  expect middle(tab).starts_with("guest") and moves(tab) == "3 moves"
  expect is_held(tab, "Wedge 9 8") and tray(tab) == "9 8"
}

// An 8 that's set free is given a 1, and then three wedges that each add 14 numbers.
const large_relative =
  "roe.7-free.0-roe.6-offer.0.0_0-snail.13-offer.0.1_0" + "-snail.12-offer.0.0_0".repeat(2)

fn expect_wish_and_guest(tab: BrowserTab) {
  expect cut_off(tab, phone, [css(".guest, .relative"), css("#wish-title")]) == []
  if title(tab) != "A Day Off" { expect cut_off(tab, phone, [css(".portrait")]) == [] }
  expect not tab.overflows_horizontally(css("html"))
}

fn expect_first_screen(tab: BrowserTab) {
  expect_wish_and_guest(tab)
  expect cut_off(tab, phone, [css(".larder .supply")]) == []
}

// Picking it up starts from the foot of the page, as it may for a host who has read the story.
fn expect_all_in_view(tab: BrowserTab, supply: Str) {
  tab.scroll_by(css(".larder"), 0.0, 2000.0)
  if supply.size == 1 { tab.press(supply) } else { tab.tap(supply) }
  expect_wish_and_guest(tab)
  expect cut_off(tab, phone, [css(".prompt"), css(".buttons button"), css(".controls .aside")])
    == []
  if tab.count(css(".refused")) == 0 { expect cut_off(tab, phone, [css(".outcome")]) == [] }
  tab.tap("Put it down")
}

fn expect_playable(tab: BrowserTab) {
  expect_first_screen(tab)
  food = css(".larder .supply:last-child")
  expect_all_in_view(tab, food)
  for target in [food, "Feed here"] { tab.tap(target) }
  expect_all_in_view(tab, css(".tray .supply:last-child"))
  expect_all_in_view(tab, "w")
}

test "every ceremony can be played without scrolling, with both ways back on offer" {
  set_time_limit(120s)
  tab = open_page("/?wish=fish.0", screen: phone)
  tab.tap("New whim")
  tab.tap(css("nav :nth-child({each(1..=15)})"))
  expect_playable(tab)
}

test "so can a challenge with any number of arms and relatives" {
  set_time_limit(120s)
  (doublings, relatives) = each((0, 2), (1, 1), (3, 0), (3, 1), (3, 2), (1, 3), (3, 4))
  tab = open_page("/?wish={crowd(doublings, relatives: relatives)}", screen: phone)
  expect tab.count(css(".portrait")) == relatives + 1
  expect_playable(tab)
}

test "so can a day off, with a full tray and a relative about to leave" {
  set_time_limit(120s)
  tab = open_day_off(crowd(each(1, 3), relatives: 4) + "-conch.0".repeat(5), screen: phone)
  expect_playable(tab)
  expect tab.count(css(".tray .supply")) == 6 and tab.count(css(".relative")) == 4
}

test "so can a relative of 56 numbers, in the middle of a day off or a challenge" {
  set_time_limit(120s)
  family = "{large_relative}-{crowd(0, relatives: 3)}"
  tab = if each(true, false) {
    open_day_off(family, screen: phone)
  } else {
    open_page("/?wish={family}", screen: phone)
  }

  if title(tab) != "A Day Off" {
    tab.tap("Ask for a hint")
    while tab.count(css(".relative .numeral")) < 56 { tab.tap("Show me a move") }
  } else {
    tab.tap(corner(1))
  }

  expect tab.count(css(".middle.relative .numeral")) == 56
  expect_playable(tab)
}

test "with four relatives, Toss is on the screen with all the rest, and a tap on it tosses" {
  set_time_limit(120s)
  tab = open_day_off(crowd(0, relatives: 4) + "-shrimp.0", screen: phone)
  tab.tap(css(".tray .supply"))
  tab.tap("Aim clockwise")
  expect tab.count(css(".waiting")) == 4 and outcomes(tab).size == 2
  expect cut_off(tab, phone, [css(".middle, .waiting"), css(".buttons button"), css(".outcome")])
    == []
  expect tab.bounding_box("Put it down").y == tab.bounding_box("Aim counterclockwise").y
  tab.tap("Toss")
  expect tray(tab) == "" and moves(tab) == "9 moves" and tab.count(css(".waiting")) == 4
}

// A numeral's box is about 1.15 times its font's size, and its digits fill 0.62 of that height.
fn ink_of(box: BoundingBox) -> BoundingBox {
  BoundingBox { ..box, y: box.y + box.height * 0.19, height: box.height * 0.62 }
}

fn numerals(tab: BrowserTab) -> List<BoundingBox> { tab.bounding_boxes(css(".middle .numeral")) }

fn expect_readable(tab: BrowserTab, count: Int) {
  boxes = numerals(tab)
  expect boxes.size == count
  for i, box in boxes {
    expect box.height.round() >= 11.0
    expect not boxes[..i].any(other => ink_of(other).overlaps(ink_of(box)))
  }
}

test "the guest's numbers are large enough to read and clear of each other, however many it has" {
  set_time_limit(120s)
  (saved, count) = each(
    ("fish.0-fish.0", 2),
    ("roe.0", 14),
    ("shrimp.2-offer.0.2", 22),
    ("shrimp.2-offer.0.2-roe.0-offer.0.0", 23),
    (crowd(1), 28),
    (crowd(1) + "-roe.0-offer.0.0", 29),
    (crowd(2), 42),
    (crowd(3), 56),
  )
  tab = open_day_off(saved, screen: phone)
  expect_readable(tab, count)
}

test "so are a relative's 56, and on a laptop they're no smaller than on a phone" {
  set_time_limit(120s)
  (saved, presses) = each((crowd(3), 0), (large_relative, 1))
  tab = open_day_off(saved, screen: phone)
  for _ in 0..presses { tab.press("b") }
  expect_readable(tab, 56)
  on_a_phone = numerals(tab)
  for (across, down) in [(800, 600), (1121, 700), (1366, 640), (1920, 1080)] {
    tab.resize(across, down)
    expect_readable(tab, 56)
    for i, box in numerals(tab) { expect box.height >= on_a_phone[i].height }
  }
}

test "the hint lies lower, and a move that's shown brings the guest back into view" {
  set_time_limit(120s)
  tab = open_page(screen: phone)
  tab.tap("Ask for a hint")
  for _ in 0..2 {
    tab.tap("Show me a move")
    expect_wish_and_guest(tab)
  }

  expect cut_off(tab, phone, [css(".verdict"), "Next ceremony"]) == []
}
