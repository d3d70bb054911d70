import ./pool { Body, Move, Pool }
import ./whims

test "each ceremony's way uses only its menu, and meets it" {
  for ceremony in program {
    expect ceremony.is_met_by(Pool.after(ceremony.way))
    for move in ceremony.way {
      if move is :feed(_, food, _) { expect ceremony.menu.has(food) }
    }
  }
}

fn every_move(pool: Pool, ceremony: Ceremony) -> List<Move> {
  var moves = List<Move>()
  wedges = List.filled_by(2 * pool.tray.size, i => Wedge { slot: i / 2, is_flipped: i % 2 == 1 })
  for held in wedges { moves.push(:release(held)) }
  for i, star in [pool.guest] + pool.relatives {
    body: Body = if i == 0 { :guest } else { :relative(i - 1) }
    for at in 0..star.size() {
      for food in ceremony.menu { moves.push(:feed(body, food, at)) }
      for held in wedges { moves.push(:offer(body, held, at)) }
    }
  }

  moves
}

fn can_meet_within(ceremony: Ceremony, pool: Pool, moves_left: Int) -> Bool {
  if ceremony.is_met_by(pool) { return true }
  if moves_left == 0 { return false }

  // Tosses are free.
  for slot in 0..pool.tray.size {
    var tidied = pool
    tidied.play(:toss(slot))
    if can_meet_within(ceremony, tidied, moves_left) { return true }
  }

  for move in every_move(pool, ceremony) {
    var next = pool
    next.play(move) catch _ { continue }
    if can_meet_within(ceremony, next, moves_left - 1) { return true }
  }

  false
}

test "no ceremony can be met in fewer moves than its way takes" {
  set_time_limit(120s)
  for ceremony in program {
    expect not can_meet_within(ceremony, Pool(), ceremony.way.size - 1)
  }
}

test "nor can any of 150 new whims, which take two moves or three" {
  set_time_limit(120s)
  var sizes = List<Int>()
  for seed in 0..150 {
    whim = whims.whim_for(whims.random_way(seed)) else panic("the way makes no ceremony")
    expect not can_meet_within(whim, Pool(), whim.way.size - 1)
    sizes.push(whim.way.size)
  }

  expect sizes.count(size => size == 2) >= 30 and sizes.count(size => size == 3) >= 30
}

test "the search finds a way when there is one" {
  set_time_limit(120s)
  for ceremony in program.filter(ceremony => ceremony.way.size <= 3) {
    expect can_meet_within(ceremony, Pool(), ceremony.way.size)
  }
}

test "a ceremony needs its relatives as well as its guest, and allows extra ones" {
  keepsake = program[0]
  other_cousin = Pool.after([:feed(:guest, :shrimp, 4), :release(wedge)])
  expect other_cousin.relatives == [Star([5, 6, 7])] and not keepsake.is_met_by(other_cousin)

  shrunken = Pool.after([:feed(:guest, :shrimp, 2), :release(wedge), :feed(:guest, :fish, 2)])
  expect shrunken.guest == Star([2, 7]) and shrunken.relatives == [Star([3, 4, 5])]
  expect not keepsake.is_met_by(shrunken)

  both = Pool.after([
    :feed(:guest, :shrimp, 4),
    :release(wedge),
    :feed(:guest, :shrimp, 9),
    :release(flipped_wedge),
  ])
  expect both.relatives == [Star([5, 6, 7]), Star([5, 4, 3])] and keepsake.is_met_by(both)
}

test "the ceremonies have different titles, since progress is saved under them" {
  expect Set.of(program.map(ceremony => ceremony.title)).size == 15
}

test "the three that raise a relative ask for these bodies, and come before The Farewell" {
  expect program[11..].map(ceremony => (ceremony.title, ceremony.menu, ceremony.way.size)) == [
    ("The First Haircut", [:fish], 3),
    ("The Mirror Twin", [:snail], 4),
    ("The Heirloom", [:worm], 4),
    ("The Farewell", [:shrimp, :fish], 4),
  ]
  expect program[11..14].map(ceremony => ceremony.guest.ring) == [
    [12, 13, 14, 1, 2, 3, 2, 1, 14, 13],
    [1, 2, 3, 4, 5, 6, 7, 8, 9, 10, 11, 12, 13, 14],
    [1, 2, 3, 4, 5, 6, 5, 4, 5, 6, 5, 6, 7, 8, 9, 10, 11, 12, 13, 14],
  ]
  expect program[11..14].flat_map(ceremony => ceremony.relatives.map(star => star.ring))
    == [[5, 6, 7, 8, 9, 10, 9, 8, 7, 6], [14, 13, 12, 11, 10, 9, 8, 7, 6, 5, 4, 3, 2, 1], [3, 4]]
}
