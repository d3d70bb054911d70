// What's kept of an attempt at a ceremony, a whim or a challenge, through leaving, reloads and
// tabs.
import test_tabs { BrowserTab, css, open_tab, wait }
import ./helpers {
  Scene, arrival, attempts_key, feed, guest, moves, offer, open_day_off, open_page, record_key,
  scene, title, tray, verdict, wait_to_heal,
}

with test_tabs

const no_pearl = "Done in 2 moves. Start over and do it unaided for the pearl."
const pearl = "Done in 2 moves. The pearl is yours!"

test "an attempt outlasts leaving and a reload, and starts afresh once its wish is met" {
  tab = open_page()
  tab.click("The Three Toasts")
  feed(tab, "Shrimp", "5 6 7")
  tab.click("The Keepsake")
  expect moves(tab) == "0 moves"
  for reloads in [false, true] {
    if reloads { tab.reload() }
    expect title(tab) == "The Keepsake"
    tab.click("The Three Toasts")
    expect moves(tab) == "1 move" and tray(tab) == "5 6 7" and tab.is_enabled("Undo")
  }

  offer(tab, "5 6 7", "7 and 8")
  wait_to_heal()
  expect verdict(tab) == pearl
  if each(true, false) { tab.reload() } else { tab.click("The Keepsake") }
  tab.click("The Three Toasts, pearl won")
  expect moves(tab) == "0 moves" and guest(tab) == arrival and tab.is_disabled("Undo")
}

test "a helped attempt comes back helped, and starting over takes the help back" {
  tab = open_page()
  tab.click("The Three Toasts")
  tab.click("Ask for a hint")
  tab.click("Show me a move")
  tab.reload()
  tab.click("The Three Toasts")
  offer(tab, "5 6 7", "7 and 8")
  wait_to_heal()
  expect verdict(tab) == no_pearl and tab.is_visible("The Three Toasts, held")

  tab.click("Start over")
  feed(tab, "Shrimp", "5 6 7")
  offer(tab, "5 6 7", "7 and 8")
  wait_to_heal()
  expect verdict(tab) == pearl and tab.is_visible("The Three Toasts, pearl won")
}

test "after a reload, only undoing the shown move takes the help back" {
  tab = open_page()
  tab.click("Ask for a hint")
  tab.click("Show me a move")
  feed(tab, "Shrimp", "7 8 9")
  tab.reload()
  tab.click("Undo")
  undoes_it = each(false, true)
  if undoes_it {
    tab.click("Undo")
    feed(tab, "Shrimp", "3 4 5")
  }

  for key in ["w", "s"] { tab.press(key) }
  expect verdict(tab) == if undoes_it { pearl } else { no_pearl }
}

test "a damaged save gives the moves before the first that the ceremony wouldn't allow" {
  tab = open_page(attempts: `{"The Keepsake":{"moves":"shrimp.2-fish.0-free.0","unaided_moves":3}}`)
  expect title(tab) == "The Keepsake" and moves(tab) == "1 move" and tray(tab) == "3 4 5"
  expect tab.count(css(".relative")) == 0 and tab.count(css(".date.not_held")) == 15
}

test "a save that has lost its count of unaided moves wins no pearl" {
  tab = open_page(attempts: `{"The Keepsake":{"moves":"shrimp.2"}}`)
  for key in ["w", "s"] { tab.press(key) }
  expect verdict(tab) == no_pearl
}

test "a save that can't be read counts as none, and the next attempt is kept" {
  tab = open_page(attempts: "[oops")
  expect moves(tab) == "0 moves"
  feed(tab, "Shrimp", "3 4 5")
  tab.reload()
  expect tray(tab) == "3 4 5"
}

test "between tabs, the last change to each attempt wins, and none changes the guest on show" {
  (one, other) = (open_page(), open_tab("/"))
  feed(one, "Shrimp", "3 4 5")
  wait(1m)
  expect guest(other) == arrival and moves(other) == "0 moves"
  feed(other, "Shrimp", "7 8 9")
  other.click("The Double Handshake")
  feed(other, "Roe", "9")
  expect tray(one) == "3 4 5"

  // Neither a Redo with nothing to redo nor leaving is a change.
  one.press("control+shift+z")
  one.click("The Double Handshake")
  expect tray(one) == "9"
  one.click("Start over")
  one.click("The Keepsake")
  expect tray(one) == "7 8 9"

  other.reload()
  expect tray(other) == "7 8 9"
  other.click("The Double Handshake")
  expect moves(other) == "0 moves"
}

test "a tab that missed another's save neither loses it nor overlooks it" {
  tab = open_page()
  text = `{"The Three Toasts":{"moves":"shrimp.4","unaided_moves":1}}`
  tab.store(:local, attempts_key, text, is_heard: false)
  if each(true, false) { feed(tab, "Shrimp", "3 4 5") }
  tab.click("The Three Toasts")
  expect tray(tab) == "5 6 7"
}

test "if storage is full, the host is told, and attempts still outlast leaving" {
  notice = "Your changes couldn't be saved on this device."
  tab = open_page()
  feed(tab, "Shrimp", "3 4 5")
  tab.set_storage_full(true)
  tab.click("The Double Handshake")
  expect not tab.is_visible(notice)
  feed(tab, "Roe", "9")
  expect tab.is_visible(notice)
  tab.click("The Keepsake")
  feed(tab, "Shrimp", "7 8 9")
  tab.click("The Double Handshake")
  expect tray(tab) == "9"
  tab.click("The Keepsake")
  expect tray(tab) == "3 4 5 7 8 9"
}

fn wanted(tab: BrowserTab) -> Text { tab.texts(css(".wanted h3")).join("") }

fn portraits(tab: BrowserTab) -> List<Text> { tab.texts(css(".portrait .numeral")) }

fn feed_anything(tab: BrowserTab) {
  tab.click(css(".larder .supply:first-child"))
  tab.click("Feed here")
}

test "a challenge comes back by its button or its link, until another link replaces it" {
  nine_arms = "/?wish=shrimp.4-offer.0.0"
  tab = open_page(nine_arms)
  feed(tab, "Shrimp", "5 6 7")
  tab.click("The Keepsake")
  tab.reload()
  expect title(tab) == "The Keepsake" and not tab.is_visible("Last whim")
  tab.click("Last challenge")
  expect wanted(tab) == "The guest wants 9 arms" and moves(tab) == "1 move" and tray(tab) == "5 6 7"

  // A damaged link replaces nothing.
  for address in ["/?wish=fish.99", nine_arms] { tab.visit(address) }
  expect wanted(tab) == "The guest wants 9 arms" and moves(tab) == "1 move" and tray(tab) == "5 6 7"

  tab.visit("/?wish=fish.0")
  expect wanted(tab) == "The guest wants 5 arms" and moves(tab) == "0 moves" and tray(tab) == ""
  tab.visit("/")
  tab.click("Last challenge")
  expect wanted(tab) == "The guest wants 5 arms"
  tab.visit(nine_arms)
  expect moves(tab) == "0 moves"
}

test "a whim comes back after a ceremony and a reload, until a new one replaces it" {
  tab = open_page()
  expect not tab.is_visible("Last whim") and not tab.is_visible("Last challenge")
  tab.click("New whim")
  first = portraits(tab)
  feed_anything(tab)
  tab.click("The Keepsake")
  tab.reload()
  expect title(tab) == "The Keepsake"
  tab.click("Last whim")
  expect title(tab) == "A Passing Whim" and portraits(tab) == first and moves(tab) == "1 move"
  expect tab.texts(css("[aria-current=true]")) == ["Last whim"]

  tab.click("New whim")
  second = portraits(tab)
  expect second != first and moves(tab) == "0 moves"
  tab.reload()
  tab.click("Last whim")
  expect portraits(tab) == second and moves(tab) == "0 moves"
}

test "a challenge that's left met can be tried again, and a whim with its wish is kept apart" {
  tab = open_page(attempts: `{"whim":{"wish":"fish.0","moves":"fish.5","unaided_moves":1}}`)
  tab.visit("/?wish=fish.0")
  expect moves(tab) == "0 moves"
  feed(tab, "Fish", "1 2 3 4 5 6 7 8")
  tab.click("Last whim")
  expect tray(tab) == "6 7 8 9 10 11 12 13"
  tab.click("Last challenge")
  expect title(tab) == "A Friend's Challenge" and moves(tab) == "0 moves"
}

test "a whim that was kept with a long way still has its wish and its moves" {
  tab = open_page(attempts: `{"whim":{"wish":"roe.0-fish.0","moves":"roe.3","unaided_moves":1}}`)
  tab.click("Last whim")
  expect tab.texts(css(".prize")) == ["It can be done in 2 moves"] and tray(tab) == "4"
}

test "a move in a whim that another tab has replaced brings that whim back with it" {
  (one, other) = (open_page(), open_tab("/"))
  one.click("New whim")
  first = portraits(one)
  other.click("New whim")
  expect portraits(one) == first and portraits(other) != first
  feed_anything(one)
  other.click("Last whim")
  expect portraits(other) == first and moves(other) == "1 move"
}

test "there's no way back to a wish that's damaged" {
  wish = each("", "cake.1", "fish.99", "roe.1")
  tab = open_page(
    attempts: "\{\"whim\":\{\"wish\":\"{wish}\"},\"challenge\":\{\"wish\":\"fish.0\"}}"
  )
  expect not tab.is_visible("Last whim") and tab.is_visible("Last challenge")
}

// All of these serve shrimp.
table Place | button: Str {
  keepsake  | css("nav :nth-child(1)")
  toasts    | css("nav :nth-child(3)")
  whim      | "Last whim"
  challenge | "Last challenge"
  day_off   | "Day off"
}

type Step = press(Press) | show_a_move | go_to(Place) | reload | switch_tabs

table Press | keys: Str {
  feed      | "3 enter"
  offer     | "w enter"
  set_free  | "w s"
  toss      | "w t"
  next_body | "b"
  undo      | "control+z"
  redo      | "control+shift+z"
}

// The model only remembers what the page last showed after a change, in whichever tab.
type Memory { scenes: Map<Place, Scene> = Map(), places: List<Place> = [:keepsake, :keepsake] }

// Which body is chosen isn't kept, and choosing one isn't a change.
fn kept_scene(tab: BrowserTab) -> Scene {
  shown = scene(tab)
  Scene { ..shown, pool: shown.pool.replace("The chosen relative's", "A relative's") }
}

fn expect_back(tab: BrowserTab, memory: Memory, place: Place) {
  shown = scene(tab)
  if memory.scenes.get(place) is some(left) {
    expect shown == left
  } else {
    expect guest(tab) == arrival and shown.moves == "0 moves" and shown.tray == ""
  }
}

fn play_in_two_tabs(steps: [Step]) {
  wish = `{"wish":"shrimp.4-offer.0.0"}`
  tabs = [open_page(attempts: "\{\"whim\":{wish},\"challenge\":{wish}}"), open_tab("/")]
  for tab in tabs { tab.set_frame_rate(1) }
  var memory = Memory {}, front = 0
  for step in steps {
    (tab, place) = (tabs[front], memory.places[front])
    (before, behind) = (kept_scene(tab), scene(tabs[1 - front]))
    var arrived: Place? = none
    match step {
      :press(press) => for key in press.keys.split(' ') {
        // With no wedge to offer, Enter would leave a celebration for an occasion that's no Place.
        if key != "enter" or verdict(tab) == "" { tab.press(key) }
      }
      :show_a_move => if tab.is_visible("Ask for a hint") {
        if not tab.is_visible(css(".hint")) { tab.click("Ask for a hint") }
        tab.click(css("details button"))
      }
      :go_to(next) => {
        tab.click(next.button)
        if next != place { arrived = next }
      }
      :reload => {
        tab.reload()
        tab.set_frame_rate(1)
        if title(tab) != "The Keepsake" { tab.click(Place.keepsake.button) }
        arrived = :keepsake
      }
      :switch_tabs => {}
    }

    tab.press("escape")
    wait_to_heal()
    expect scene(tabs[1 - front]) == behind
    if arrived is some(next) {
      expect_back(tab, memory, next)
      memory.places[front] = next
    } else if verdict(tab) != "" and kept_scene(tab) != before {
      _ = memory.scenes.swap_remove(place)
    } else if kept_scene(tab) != before {
      memory.scenes[place] = kept_scene(tab)
    }

    if step == :switch_tabs { front = 1 - front }
  }
}

type FewSteps = List<Step> where it.size <= 14

test "in two tabs, each occasion comes back as it was last changed" (steps: FewSteps) {
  set_time_limit(120s)
  play_in_two_tabs(steps)
}

test "in every occasion, another tab's last change wins, whether it leaves no moves, fewer or more" {
  set_time_limit(120s)
  place = Place.all[each(0..Place.all.size)]
  away: Step = :go_to(if place == :keepsake { :toasts } else { :keepsake })
  var steps: List<Step> = [:go_to(place), :press(:feed), :press(:feed), away]
  for change in [Press.feed, :undo, :undo, :undo] {
    steps += [:switch_tabs, :go_to(place), :press(change), away, :switch_tabs, :go_to(place), away]
  }

  play_in_two_tabs(steps)
}

test "in every occasion, another tab gets a relative's meal and offer, with the guest in the middle" {
  set_time_limit(120s)
  place = Place.all[each(0..Place.all.size)]
  away: Step = :go_to(if place == :keepsake { :toasts } else { :keepsake })
  presses = [Press.feed, :set_free, :feed, :next_body, :offer, :feed]
  play_in_two_tabs(
    [Step.go_to(place)]
      + presses.map(press => Step.press(press))
      + [:switch_tabs, away, :go_to(place)]
  )
}

test "in every occasion, another tab gets a toss, and its Undo" {
  set_time_limit(120s)
  place = Place.all[each(0..Place.all.size)]
  away: Step = :go_to(if place == :keepsake { :toasts } else { :keepsake })
  var steps: List<Step> = [:go_to(place), :press(:feed), :press(:feed)]
  for change in [Press.toss, :undo] { steps += [:press(change), :switch_tabs, away, :go_to(place)] }
  play_in_two_tabs(steps)
}

test "a ceremony that's won starts afresh, though the host reaches for a wedge as it's celebrated" {
  play_in_two_tabs([:show_a_move, :show_a_move, :press(:offer), :reload])
}

test "a reload keeps the attempt at the ceremony that the page opens on" {
  tab = open_day_off()
  tab.click("The Keepsake")
  feed(tab, "Shrimp", "3 4 5")
  tab.reload()
  expect guest(tab) == "6 7 8 9 10 11 12 13 14 1 2 3 4 5" and tray(tab) == "3 4 5"
}

test "an old link, pearl and attempt mean what they did" {
  tab = open_page("/?wish=shrimp.4-offer.0.0")
  expect tab.texts(css(".wanted h3")) == ["The guest wants 9 arms"]
  tab.store(:local, record_key, `{"best":{"The Farewell":"pearl"}}`)
  attempt = `{"The Farewell":{"moves":"shrimp.0","unaided_moves":1}}`
  tab.store(:local, attempts_key, attempt)
  tab.visit("/")
  expect tab.texts(css(".date.pearl")) == ["15"] and tab.count(css(".date.not_held")) == 14
  tab.click("The Farewell, pearl won")
  expect title(tab) == "The Farewell"
    and tab.is_visible("Ceremony 15 of 15")
    and tray(tab) == "1 2 3"
}
