test "a whim can be met by its way, from its menu, and not by doing nothing" (seed: Int) {
  way = random_way(seed)
  ceremony = ceremony_for(way, "", "") else panic("the way makes no ceremony")
  expect 2 <= way.size <= 3
  expect ceremony.is_met_by(Pool.after(way)) and not ceremony.is_met_by(Pool())
  for move in way {
    if move is :feed(_, food, _) { expect ceremony.menu.has(food) }
  }
}

test "moves that change nothing, or can't be made, aren't a ceremony" {
  expect ceremony_for([], "", "") is none
  expect ceremony_for([:feed(:guest, :roe, 3)], "", "") is none
  expect ceremony_for([:feed(:guest, :fish, 3), :offer(:guest, Wedge { slot: 1 }, 0)], "", "")
    is none
}

test "two relatives that look alike are asked for once" {
  free = Move.release(Wedge { slot: 0 })
  ceremony = ceremony_for([:feed(:guest, :roe, 1), :feed(:guest, :roe, 13), free, free], "", "")
  expect ceremony?.relatives == [Star([2])]
}
