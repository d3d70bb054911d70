test "links keep their spelling, so that old ones go on working" {
  moves: List<Move> = [
    :feed(:shrimp, 2),
    :offer(Wedge { slot: 0 }, 5),
    :offer(Wedge { slot: 3, is_flipped: true }, 12),
    :release(Wedge { slot: 2 }),
    :release(Wedge { slot: 1, is_flipped: true }),
  ]
  expect encode(moves) == "shrimp.2-offer.0.5-flip.3.12-free.2-flipfree.1"
  expect decode("shrimp.2-offer.0.5-flip.3.12-free.2-flipfree.1") == moves
}

test "text that isn't moves is refused" {
  expect decode(each("", "-", "cake.2", "roe", "roe.x", "roe.1-", "offer.1", "free.1.2")) is none
}

test "any moves that a host could make read back as they were" (steps: List<(Food, u8, u8, Bool)>) {
  var moves: List<Move> = [:feed(:roe, 0)]
  for (food, slot, at, is_flipped) in steps {
    wedge = Wedge { slot, is_flipped }
    moves += [:feed(food, at), :offer(wedge, at), :release(wedge)]
  }

  expect decode(encode(moves)) == moves
}
