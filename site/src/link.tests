test "links keep their spelling, so that old ones go on working" {
  moves: List<Move> = [
    :feed(:shrimp, 2),
    :offer(Wedge { slot: 0 }, 5),
    :offer(Wedge { slot: 3, is_flipped: true }, 12),
    :release(Wedge { slot: 2 }),
    :release(Wedge { slot: 1, is_flipped: true }),
  ]
  expect encode(moves) == "shrimp.2-offer.0.5-flip.3.12-free.2-flipfree.1"
  expect decode("shrimp.2-offer.0.5-flip.3.12-free.2-flipfree.1") == moves
}

test "text that isn't moves is refused" {
  expect decode(each("", "-", "cake.2", "roe", "roe.x", "roe.1-", "offer.1", "free.1.2")) is none
}
