import test_tabs { css, open_tab }
import ./helpers { verdict, wait_to_heal }

test "a whim can be met by its way, from its menu, and not by doing nothing" (seed: Int) {
  way = random_way(seed)
  ceremony = whim_for(way) else panic("the way makes no ceremony")
  expect 2 <= way.size <= 3
  expect ceremony.is_met_by(Pool.after(way)) and not ceremony.is_met_by(Pool())
  for move in way {
    if move is :feed(_, food, _) { expect ceremony.menu.has(food) }
  }
}

test "moves that change nothing, or can't be made, aren't a ceremony" {
  expect not makes_a_wish([])
  expect not makes_a_wish([:feed(:guest, :roe, 3)])
  expect not makes_a_wish([:feed(:guest, :fish, 3), :offer(:guest, Wedge { slot: 1 }, 0)])
}

test "two relatives that look alike are asked for once" {
  free = Move.release(Wedge { slot: 0 })
  ceremony = whim_for([:feed(:guest, :roe, 1), :feed(:guest, :roe, 13), free, free])
  expect ceremony?.relatives == [Star([2])]
}

test "a whim can be met, earns nothing, and leads to another" with test_tabs {
  tab = open_tab("/")
  tab.click("New whim")
  wanted = tab.texts(css(".portrait .numeral"))
  tab.click("Ask for a hint")
  while tab.is_visible("Show me a move") { tab.click("Show me a move") }
  wait_to_heal()
  expect tab.texts(css(".present li")) == tab.texts(css(".wanted li"))
  expect verdict(tab).ends_with(" moves.") and tab.count(css(".date.not_held")) == 15
  tab.click("Indulge a whim")
  expect tab.texts(css(".portrait .numeral")) != wanted and tab.is_visible("0 moves")
}
