const first = Wedge { slot: 0 }
const first_flipped = Wedge { slot: 0, is_flipped: true }

test "a small wedge grows back just as it was" {
  pool = Pool.after([:feed(:guest, :shrimp, 2)])
  expect pool.tray == [[3, 4, 5]]
  expect pool.guest.ring == [6, 7, 8, 9, 10, 11, 12, 13, 14, 1, 2, 3, 4, 5]
}

test "a wedge may lie across the ends of the ring" {
  expect Pool.after([:feed(:guest, :worm, 12)]).tray == [[13, 14, 1, 2]]
}

test "a wedge of six leaves a tie, and a wedge of eight leaves a shorter way back" {
  expect Pool.after([:feed(:guest, :conch, 0)]).guest.looks_like(Star.ambassador())
  expect Pool.after([:feed(:guest, :fish, 0)]).guest.ring == [9, 10, 11, 12, 13, 14, 13, 12, 11, 10]
}

test "an offered wedge heals at both of its ends, either way up" {
  pool = Pool.after([:feed(:guest, :shrimp, 2)])
  expect pool.wound(:offer(:guest, first, 1)).joins() == [(6, 3), (5, 7)]
  expect pool.wound(:offer(:guest, first_flipped, 1)).joins() == [(6, 5), (3, 7)]

  plain = Pool.after([:feed(:guest, :shrimp, 2), :offer(:guest, first, 1)])
  expect plain.guest.ring[13..] == [6, 5, 4, 3, 4, 5, 6] and plain.tray == []
  flipped = Pool.after([:feed(:guest, :shrimp, 2), :offer(:guest, first_flipped, 0)])
  expect flipped.guest.ring[13..] == [5, 5, 4, 3, 4, 5]
}

test "a wedge that's set free becomes a relative" {
  pool = Pool.after([:feed(:guest, :shrimp, 2), :release(first)])
  expect pool.relatives.map(relative => relative.ring) == [[3, 4, 5, 4]]
}

test "the eldest relative leaves when a fifth is born" {
  var pool = Pool {}
  for _ in 0..5 {
    pool.play(:feed(:guest, :roe, 0))
    pool.play(:release(first))
  }

  expect pool.relatives.map(relative => relative.ring) == [[2], [3], [4], [5]]
}

test "the guest keeps two numbers, and the tray holds six wedges" {
  expect Pool { guest: Star([3, 4, 5]) }.refusal(:feed(:guest, :snail, 0)) is none
  expect Pool { guest: Star([3, 4, 5]) }.refusal(:feed(:guest, :shrimp, 0)) == :too_small
  expect Pool.after(List.filled(6, Move.feed(:guest, :roe, 0))).refusal(:feed(:guest, :roe, 0))
    == :tray_full
}

test "the guest grows to 56 numbers and no further" {
  guest = Star([1, 8, 1, 8, 1, 8, 1, 7])
  expect guest.size() == 54
  pool = Pool { guest, tray: [[1, 1], [1, 1, 1]] }
  expect pool.refusal(:offer(:guest, first, 0)) is none
  expect pool.refusal(:offer(:guest, Wedge { slot: 1 }, 0)) == :too_large
}

test "an offer is judged by its size once it has healed" {
  // Only 44 or 45 numbers would touch, and then two ties would grow twelve more.
  tie = Move.offer(:guest, first, 0)
  expect Pool { guest: Star([1, 8, 1, 8, 1, 8, 1]), tray: [[8]] }.refusal(tie) is none
  expect Pool { guest: Star([1, 8, 1, 8, 1, 8, 1, 1]), tray: [[8]] }.refusal(tie) == :too_large
}

test "a full nursery is no reason to refuse a meal or an offer" {
  pool = Pool { tray: [[3]], relatives: List.filled(4, Star([2])) }
  for food in Food.all { expect pool.refusal(:feed(:guest, food, 0)) is none }
  expect pool.refusal(:offer(:guest, first, 0)) is none
}

test "a move at a place or with a wedge that isn't there is refused" {
  expect Pool.after([:feed(:guest, :roe, 14)]) fails Refusal.not_there
  expect Pool.after([:release(first)]) fails Refusal.not_there
  expect Pool.after([:feed(:guest, :roe, 0), :offer(:guest, first, -1)]) fails Refusal.not_there
}

const family = [Star([2]), Star([3, 6]), Star([9, 10])]

test "a meal or an offer changes only the tray and the relative that's given it" {
  var pool = Pool { relatives: family }
  pool.play(:feed(:relative(1), :worm, 1))
  expect pool.tray == [[4, 5, 6, 5]] and pool.relatives == [family[0], Star([4, 3]), family[2]]
  pool.play(:offer(:relative(0), first_flipped, 0))
  expect pool.relatives[0].ring == [2, 3, 4, 5, 6, 5, 4, 3] and pool.tray == []
  expect pool.relatives[1..] == [Star([4, 3]), family[2]] and pool.guest == Star.ambassador()
}

test "a relative refuses what the guest would, by its own size" {
  pool = Pool { tray: [[1]], relatives: family + [Star([1, 8, 1, 8, 1, 8, 1, 8])] }
  expect pool.refusal(:feed(:relative(0), :roe, 0)) == :too_small
  expect pool.refusal(:offer(:relative(0), first, 0)) is none
  expect pool.refusal(:feed(:relative(1), :worm, 5)) is none
  expect pool.refusal(:feed(:relative(1), :conch, 5)) == :too_small
  expect pool.refusal(:offer(:relative(3), first, 0)) == :too_large
  expect pool.refusal(:feed(:relative(3), :fish, 55)) is none
  expect Pool { ..pool, tray: List.filled(6, pool.tray[0]) }.refusal(:feed(:relative(3), :roe, 0))
    == :tray_full
}

test "a move for a relative that isn't there, or past its last number, is refused" {
  pool = Pool { tray: [[1]], relatives: family }
  (rank, at) = each((-1, 0), (3, 0), (1, 6))
  expect pool.refusal(:feed(:relative(rank), :roe, at)) == :not_there
  expect pool.refusal(:offer(:relative(rank), first, at)) == :not_there
}

test "a toss takes away just its wedge, which has to be there, and makes room for a meal" {
  var pool = Pool { tray: [[1], [2, 3], [4], [2, 3], [5], [6]], relatives: family }
  for slot in [-1, 6] { expect pool.refusal(:toss(slot)) == :not_there }
  pool.play(:toss(1))
  expect pool == Pool { tray: [[1], [4], [2, 3], [5], [6]], relatives: family }
  expect pool.refusal(:feed(:guest, :roe, 0)) is none
}
