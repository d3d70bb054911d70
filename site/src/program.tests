import ./pool { Move, Pool }

test "each ceremony's way uses only its menu, and meets it" {
  for ceremony in program {
    expect ceremony.is_met_by(Pool.after(ceremony.way))
    for move in ceremony.way {
      if move is :feed(food, _) { expect ceremony.menu.has(food) }
    }
  }
}

fn every_move(pool: Pool, ceremony: Ceremony) -> List<Move> {
  var moves = List<Move>()
  for food in ceremony.menu {
    for at in 0..pool.guest.size() { moves.push(:feed(food, at)) }
  }

  for slot in 0..pool.tray.size {
    for is_flipped in [false, true] {
      moves.push(:release(Wedge { slot, is_flipped }))
      for at in 0..pool.guest.size() { moves.push(:offer(Wedge { slot, is_flipped }, at)) }
    }
  }

  moves
}

fn can_meet_within(ceremony: Ceremony, pool: Pool, moves_left: Int) -> Bool {
  if ceremony.is_met_by(pool) { return true }
  if moves_left == 0 { return false }
  for move in every_move(pool, ceremony) {
    var next = pool
    next.play(move) catch _ { continue }
    if can_meet_within(ceremony, next, moves_left - 1) { return true }
  }

  false
}

test "no ceremony can be met in fewer moves than its way takes" {
  set_time_limit(120s)
  for ceremony in program {
    expect not can_meet_within(ceremony, Pool(), ceremony.way.size - 1)
  }
}

test "the search finds a way when there is one" {
  for ceremony in program.filter(ceremony => ceremony.way.size <= 2) {
    expect can_meet_within(ceremony, Pool(), ceremony.way.size)
  }
}

test "a ceremony needs its relatives as well as its guest, and allows extra ones" {
  keepsake = program[0]
  other_cousin = Pool.after([:feed(:shrimp, 4), :release(wedge)])
  expect other_cousin.relatives == [Star([5, 6, 7])] and not keepsake.is_met_by(other_cousin)

  shrunken = Pool.after([:feed(:shrimp, 2), :release(wedge), :feed(:fish, 2)])
  expect shrunken.guest == Star([2, 7]) and shrunken.relatives == [Star([3, 4, 5])]
  expect not keepsake.is_met_by(shrunken)

  both =
    Pool.after([:feed(:shrimp, 4), :release(wedge), :feed(:shrimp, 9), :release(flipped_wedge)])
  expect both.relatives == [Star([5, 6, 7]), Star([5, 4, 3])] and keepsake.is_met_by(both)
}

test "the ceremonies have different titles, since progress is saved under them" {
  expect Set.of(program.map(ceremony => ceremony.title)).size == 12
}
