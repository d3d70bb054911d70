test "links keep their spelling, so that old ones go on working" {
  moves: List<Move> = [
    :feed(:guest, :shrimp, 2),
    :offer(:guest, Wedge { slot: 0 }, 5),
    :offer(:guest, Wedge { slot: 3, is_flipped: true }, 12),
    :release(Wedge { slot: 2 }),
    :release(Wedge { slot: 1, is_flipped: true }),
  ]
  expect encode(moves) == "shrimp.2-offer.0.5-flip.3.12-free.2-flipfree.1"
  expect decode("shrimp.2-offer.0.5-flip.3.12-free.2-flipfree.1") == moves
}

test "a meal or an offer for a relative ends with its rank" {
  moves: List<Move> = [
    :feed(:relative(0), :worm, 1),
    :offer(:relative(3), Wedge { slot: 2, is_flipped: true }, 12),
  ]
  expect encode(moves) == "worm.1_0-flip.2.12_3" and decode("worm.1_0-flip.2.12_3") == moves
}

test "text that isn't moves is refused" {
  for text in ["roe.1_", "roe._1", "roe.1_x", "roe.1_0_0", "free.0_0", "offer.0_0.1", "toss.0_0"] {
    expect decode(text) is none
  }

  expect decode(each("", "-", "cake.2", "roe", "roe.x", "roe.1-", "offer.1", "free.1.2")) is none
}

test "any moves that a host could make read back as they were" (
  steps: List<(u8?, Food, u8, u8, Bool)>,
) {
  var moves: List<Move> = [:feed(:guest, :roe, 0)]
  for (relative, food, slot, at, is_flipped) in steps {
    body = if relative is some(rank) { Body.relative(rank) } else { Body.guest }
    wedge = Wedge { slot, is_flipped }
    moves += [:feed(body, food, at), :offer(body, wedge, at), :release(wedge), :toss(slot)]
  }

  expect decode(encode(moves)) == moves
}

test "a toss is spelled with its wedge's place on the tray" {
  moves: List<Move> = [:feed(:guest, :roe, 0), :toss(2)]
  expect encode(moves) == "roe.0-toss.2" and decode("roe.0-toss.2") == moves
}
