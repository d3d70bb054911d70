import ./link
import ./program { program }

// The Keepsake's menu has only shrimp.
fn keepsake(saved: Str, unaided_moves: Int) -> Timeline {
  resumed(program[0], link.salvage(saved), unaided_moves)
}

test "a damaged save gives the moves before the first that's off the menu, refused or unreadable" {
  damage = each(
    "fish.0",
    "shrimp.14",
    "shrimp.-1",
    "free.1",
    "toss.1",
    "offer.0.99",
    "cake.1",
    "shrimp",
    "",
  )
  timeline = keepsake("shrimp.2-{damage}-free.0", 3)
  expect link.encode(timeline.visit.moves) == "shrimp.2" and not timeline.visit.was_helped()
}

test "an attempt whose wish is met starts afresh, but not one that has gone on past it" {
  afresh = keepsake(each("shrimp.2-free.0", "shrimp.2-free.0-fish.0"), 3)
  expect afresh.visit.moves.is_empty() and not afresh.can_undo()
  expect keepsake("shrimp.2-free.0-shrimp.0-offer.0.5", 4).visit.moves.size == 4
}

test "Undo goes back a move at a time, and takes the help back with the first shown move" {
  (unaided_moves, helped) = each(
    (Int.min_value(), [true, true, true]),
    (0, [true, true, true]),
    (1, [true, true, false]),
    (2, [true, false, false]),
    (3, [false, false, false]),
    (Int.max_value(), [false, false, false]),
  )
  var timeline = keepsake("shrimp.2-shrimp.0-shrimp.5", unaided_moves)
  for undone, was_helped in helped {
    expect timeline.visit.moves.size == 3 - undone and timeline.visit.was_helped() == was_helped
    timeline.undo()
  }

  expect not timeline.can_undo() and not timeline.visit.was_helped()
}

test "a toss comes back uncounted, and neither brings the help on nor takes it back" {
  (unaided_moves, helped) = each(
    (0, [true, true, true, true]),
    (1, [true, true, false, false]),
    (2, [false, false, false, false]),
  )
  var timeline = keepsake("shrimp.2-toss.0-shrimp.0-toss.0", unaided_moves)
  for undone, count in [2, 2, 1, 1] {
    expect timeline.visit.count() == count and timeline.visit.was_helped() == helped[undone]
    expect timeline.visit.pool.tray.size == undone % 2
    timeline.undo()
  }
}
