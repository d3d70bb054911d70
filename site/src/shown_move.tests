// Hints and shown moves. The rule is tested first, then against a model, and then on the page.
import random { Rng }
import test_tabs { css, open_tab }
import ./helpers {
  corners, feed, guest, heir, hold_the_keepsake, is_whole, middle, moves, offer, open_ceremony,
  open_page, title, toss, tray, verdict, wait_to_heal,
}
import ./link
import ./pool { Body, Food, count_of }
import ./program { program }
import ./whims

fn shown_after(ceremony: Ceremony, moves: [Move]) -> List<Move> {
  var visit = Visit()
  for move in moves { visit.play(move) }
  next = move_to_show(ceremony, visit)
  next.before + [next.move]
}

// What the attempt has once the guest has shown a move, after the host's `moves`.
fn shown(ceremony: Ceremony, moves: Str) -> Text {
  link.encode(shown_after(ceremony, link.salvage(moves)))
}

test "a shown move keeps the tosses that the way can do without, and the moves after them" {
  masked_ball = program[10]
  expect shown(masked_ball, "fish.0-toss.0-shrimp.3-toss.0")
    == "fish.0-toss.0-shrimp.3-toss.0-shrimp.3"
  expect shown(masked_ball, "fish.0-toss.0-shrimp.4-toss.0") == "fish.0-toss.0-shrimp.3"
}

test "it takes back the toss of a wedge that the way needs, though another lies in its place" {
  mirrors = program[8]
  expect shown(program[0], "shrimp.2-toss.0") == "shrimp.2-free.0"
  expect shown(mirrors, "fish.0-fish.0-toss.0") == "fish.0-fish.0-flip.0.0"
  expect shown(mirrors, "fish.0-fish.0-toss.1") == "fish.0-fish.0-toss.1-flip.0.0"

  // This host's offer is spelled like the way's, but it's of the wrong wedge.
  expect shown(mirrors, "fish.0-toss.0-fish.0-flip.0.0") == "fish.0-fish.0"
}

test "a toss in a challenge's own way is shown with the next move, and never by itself" {
  way = link.salvage("roe.0-toss.0-fish.0-toss.0")
  challenge = whims.challenge_for(way) else panic("the way makes no ceremony")
  expect shown(challenge, "") == "roe.0"
  for moves in ["roe.0", "roe.0-toss.0", "roe.0-toss.0-fish.0-toss.0-fish.0"] {
    expect shown(challenge, moves) == "roe.0-toss.0-fish.0"
  }
}

test "a wedge with the same numbers will do, even one that's still to be shed" {
  challenge = whims.challenge_for(link.salvage("roe.0-roe.13-free.0")) else panic("no wish")
  expect shown(challenge, "roe.0-roe.13-toss.0") == "roe.0-roe.13-toss.0-free.0"
  expect shown(challenge, "roe.0-toss.0") == "roe.0-toss.0-roe.13"
}

test "a host who kept the maker's scraps isn't sent back for a full tray" {
  meals = "roe.0-".repeat(5) + "roe.0"
  way = link.salvage("roe.0-toss.0-".repeat(2) + "roe.0-".repeat(4) + "fish.0")
  challenge = whims.challenge_for(way) else panic("the way makes no ceremony")
  expect shown(challenge, meals) == "{meals}-toss.0-toss.0-fish.0"
}

// The model tells wedges apart by a tag, which is the count of moves before the meal that shed
// them.
type Player { pool: Pool = Pool(), moves: List<Move> = [], tags: List<Int> = [] }

// Returns the tag of the wedge that the move takes from the tray.
fn Player.play(edit self, move: Move) -> Int? {
  @pool.play(move)
  @moves.push(move)
  match move {
    :feed(_, _, _) => @tags.push(count_of(@moves) - 1)
    :offer(_, wedge, _) | :release(wedge) => return @tags.remove(wedge.slot)
    :toss(slot) => return @tags.remove(slot)
  }

  none
}

// One of the way's counted moves, with the tag of its wedge and the pool that it leaves.
data Deed { move: Move, tag: Int?, pool: Pool }

// This is none if the player no longer has the wedge.
fn Player.move_for(self, deed: Deed) -> Move? {
  tag = deed.tag else return deed.move
  slot = try @tags.find(tag)
  match deed.move {
    :offer(body, wedge, at) => :offer(body, Wedge { ..wedge, slot }, at)
    :release(wedge) => :release(Wedge { ..wedge, slot })
    else => panic("no other move uses a wedge")
  }
}

// Most moves are small meals near one place, so that the tray fills and has wedges that are alike.
fn random_move(edit rng: Rng) -> Move {
  body = if rng.chance(0.2) { Body.relative(0) } else { Body.guest }
  at = [0, 12, 13][rng.below(3)]
  wedge = Wedge { slot: rng.below(6), is_flipped: rng.chance(0.5) }
  match rng.below(8) {
    0 => :offer(body, wedge, at)
    1 => :release(wedge)
    2 | 3 => :toss(wedge.slot)
    else => :feed(body, Food.all[rng.below(3)], at)
  }
}

type Way { maker: Player = Player {}, deeds: List<Deed> = [], scraps: List<List<Int>> = [] }

fn random_way(edit rng: Rng) -> Way {
  var way = Way {}
  for _ in 0..4 + rng.below(30) {
    move = random_move(edit rng)
    if way.maker.pool.refusal(move) is not none { continue }
    if move is :toss(slot) { way.scraps.push(numbers_at(way.maker.pool, slot)) }
    tag = way.maker.play(move)
    if move.counts() { way.deeds.push(Deed { move, tag, pool: way.maker.pool }) }
  }

  way
}

fn numbers_at(pool: Pool, slot: Int) -> List<Int> { pool.tray[slot].map(number => Int(number)) }

// The host makes some of the way's moves, and tosses at will. This also returns how many of their
// steps come before they toss a wedge that the way still uses.
fn random_host(way: Way, edit rng: Rng) -> (Player, Int) {
  var host = Player {}, blunder: Int? = none
  (length, tidiness) = (rng.below(way.deeds.size), rng.float() * 0.6)
  for deed in way.deeds[..length] {
    _ = host.play(host.move_for(deed) else break) catch _ { break }
    while not host.tags.is_empty() and rng.chance(tidiness) {
      tag = host.play(:toss(rng.below(host.tags.size)))
      if blunder is none and way.deeds.any(it => it.tag == tag) { blunder = host.moves.size - 1 }
    }
  }

  (host, blunder else host.moves.size)
}

test "the guest goes back only for a wedge that it uses, and then shows its way to the end" (
  seed: u32,
) {
  var rng = random.new(seed)
  for _ in 0..10 {
    way = random_way(edit rng)
    ceremony = whims.challenge_for(way.maker.moves) else continue
    (host, blameless) = random_host(way, edit rng)
    var moves = host.moves, kept = blameless
    while count_of(moves) < way.deeds.size {
      next = shown_after(ceremony, moves)
      expect link.encode(next[..min(kept, next.size)]) == link.encode(moves[..kept])

      // It adds one move, which leaves the maker's bodies, and tosses nothing but the way's scraps.
      var shared = kept
      while shared < next.size and moves.get(shared) == next[shared] { shared += 1 }
      expect count_of(next[shared..]) == 1 and next[next.size - 1].counts()
      for i in shared..next.size {
        if next[i] is :toss(slot) {
          expect way.scraps.has(numbers_at(Pool.after(next[..i]), slot))
        }
      }

      (pool, makers) = (Pool.after(next), way.deeds[count_of(next) - 1].pool)
      expect pool.guest == makers.guest and pool.relatives == makers.relatives
      (moves, kept) = (next, next.size)
    }
  }
}

test "a hint is hidden until it's asked for, and hidden again in the next ceremony" with test_tabs {
  tab = open_tab("/")
  expect not tab.is_visible(css(".hint"))
  tab.click("Ask for a hint")
  expect tab.has_text(css(".hint"), "Feed the shrimp at 4") and tab.is_visible(css(".hint"))
  tab.click("The Double Handshake")
  expect not tab.is_visible(css(".hint"))
}

test "the guest can show the way through every ceremony, which earns no pearls" with test_tabs {
  set_time_limit(120s)
  tab = open_tab("/")
  tab.set_frame_rate(4)
  for moves in [2, 2, 2, 1, 2, 2, 2, 2, 3, 4, 4, 3, 4, 4, 4] {
    tab.click("Ask for a hint")
    for _ in 0..moves { tab.click("Show me a move") }
    wait_to_heal()
    expect verdict(tab).ends_with("Start over and do it unaided for the pearl.")
    expect tab.texts(css(".present li")) == tab.texts(css(".wanted li"))
    tab.click(css(".controls .primary"))
  }

  expect title(tab) == "A Passing Whim"
  expect tab.count(css(".date.held")) == 15 and tab.count(css(".date.pearl")) == 0
}

test "showing a move takes back only the moves that left the way, and can be undone"
    with test_tabs {
  tab = open_tab("/")
  tab.click("The Double Handshake")
  feed(tab, "Roe", "2")
  feed(tab, "Roe", "9")
  tab.click("Ask for a hint")
  tab.click("Go back and show me a move")
  expect guest(tab) == "3 4 5 6 7 8 9 10 11 12 13 14 1 2 2" and tab.is_visible("2 moves")
  tab.click("Undo")
  expect tray(tab) == "2 9"
}

test "a host who has played on past the end of the way can still be shown a move" with test_tabs {
  tab = open_page()
  tab.click("Tea in a Small Room")
  feed(tab, "Fish", "4 5 6 7 8 9 10 11")
  feed(tab, "Fish", "12 13 14 1 2 3 2 1")
  tab.click("Ask for a hint")
  expect tab.is_enabled("Go back and show me a move")
  tab.click("Go back and show me a move")
  expect guest(tab) == "12 13 14 1 2 3 2 1 14 13" and tab.is_visible("1 move")
}

test "each meal or offer that's shown brings its body to the middle, and is kept as help"
    with test_tabs {
  tab = open_ceremony("The Heirloom")
  tab.click("Ask for a hint")
  for _ in 0..3 { tab.click("Show me a move") }
  expect middle(tab) == "relative 4 3"
  if each(false, true) {
    tab.reload()
    tab.click("The Heirloom")
    expect corners(tab) == ["4 3"] and tray(tab) == "4 5 6 5" and moves(tab) == "3 moves"
    offer(tab, "4 5 6 5", "6 and 7 in the guest")
  } else {
    tab.click("Show me a move")
  }

  expect middle(tab) == "guest {heir}"
  expect verdict(tab) == "Done in 4 moves. Start over and do it unaided for the pearl."
}

test "the guest offers to go back only if the way needs the wedge that was tossed" with test_tabs {
  (ceremony, food, wedge, button, left) = each(
    ("The Keepsake", "Shrimp", "3 4 5", "Go back and show me a move", ""),
    ("The Vow of Modesty", "Fish", "1 2 3 4 5 6 7 8", "Show me a move", "13 12 11 10 9 10 11 12"),
  )
  tab = open_page()
  tab.click(ceremony)
  feed(tab, food, wedge)
  toss(tab, wedge)
  for target in ["Ask for a hint", button] { tab.click(target) }
  wait_to_heal()
  expect verdict(tab) == "Done in 2 moves. Start over and do it unaided for the pearl."
  expect tray(tab) == left
}

const three_sixes = "1 2 3 4 5 6 7 6 5 6 7 8 9 10 11 12 13 14"

test "the guest goes on from the way's own moves, whichever scraps were tossed or kept"
    with test_tabs {
  (wish, early, late, button, left) = each(
    ("roe.8-shrimp.9-toss.0-offer.0.0", "9", "", "Show me a move", ""),
    ("roe.8-shrimp.9-offer.1.0", "", "9", "Show me a move", ""),
    ("roe.8-toss.0-shrimp.9-offer.0.0", "", "", "Show me a move", ""),
    ("roe.8-shrimp.9-offer.1.0", "", "5 6 7", "Go back and show me a move", "9"),
  )
  tab = open_page("/?wish={wish}")
  feed(tab, "Roe", "9")
  if early != "" { toss(tab, early) }
  feed(tab, "Shrimp", "5 6 7")
  if late != "" { toss(tab, late) }
  tab.click("Ask for a hint")
  expect tab.texts(css("details button")) == [button]
  tab.click(button)
  ring = guest(tab)
  expect ring.size == three_sixes.size and "{ring} {ring}".contains(three_sixes)
  expect tray(tab) == left and verdict(tab) == "Done in 3 moves."
}

test "one Undo takes back a shown move that went back, and the next takes back the toss"
    with test_tabs {
  tab = open_page("/?wish=roe.8-shrimp.9-offer.1.0")
  feed(tab, "Roe", "9")
  feed(tab, "Shrimp", "5 6 7")
  toss(tab, "5 6 7")
  for target in ["Ask for a hint", "Go back and show me a move"] { tab.click(target) }
  for wedges in ["9", "9 5 6 7"] {
    tab.click("Undo")
    expect is_whole(guest(tab)) and tray(tab) == wedges and moves(tab) == "2 moves"
  }
}

test "in a challenge of 1,201 steps, the guest goes on from a long attempt that kept its scraps"
    with test_tabs {
  set_time_limit(120s)
  wish = "roe.0-toss.0-".repeat(600) + "fish.0"
  made = "roe.0-roe.0-toss.1-toss.0-".repeat(250) + "roe.0"
  tab = open_page(
    attempts: "\{\"challenge\":\{\"wish\":\"{wish}\",\"moves\":\"{made}\",\"unaided_moves\":501}}"
  )
  for target in ["Last challenge", "Ask for a hint", "Show me a move"] { tab.click(target) }
  expect moves(tab) == "502 moves" and tab.count(css(".tray .supply")) == 1
}

test "undoing a shown move leaves the pearl still to be won" with test_tabs {
  tab = open_tab("/")
  tab.click("Ask for a hint")
  tab.click("Show me a move")
  tab.click("Undo")
  hold_the_keepsake(tab)
  expect verdict(tab) == "Done in 2 moves. The pearl is yours!"
}

test "a shown move still costs the pearl after Undo and Redo, or after Start over and Undo"
    with test_tabs {
  tab = open_page()
  tab.click("Ask for a hint")
  tab.click("Show me a move")
  for button in each(["Undo", "Redo"], ["Start over", "Undo"]) { tab.click(button) }
  tab.click("Wedge 3 4 5")
  tab.click("Set free")
  wait_to_heal()
  expect verdict(tab) == "Done in 2 moves. Start over and do it unaided for the pearl."
  expect tab.is_visible("The Keepsake, held")
}

test "starting over after a shown move leaves the pearl still to be won" with test_tabs {
  tab = open_page()
  tab.click("Ask for a hint")
  tab.click("Show me a move")
  tab.click("Start over")
  hold_the_keepsake(tab)
  expect verdict(tab) == "Done in 2 moves. The pearl is yours!"
}
