// One attempt at a shape: the pool, and how it came to be so. This is what Undo goes back through.
import ./pool { Move, Pool, Wound }

pub data Visit {
  pool: Pool = Pool(),
  moves: List<Move> = [],
  last_wound: Wound? = none,
  was_helped: Bool = false,
}

pub fn Visit.play(edit self, move: Move) {
  claim if fails { identical(self, old self) } else { @moves == old @moves + [move] }

  before = copy @pool
  @pool.play(move)
  @moves.push(move)
  @last_wound = before.wound(move)
}

// How many of the moves so far are the first moves of `way`.
pub fn Visit.steps_along(self, way: [Move]) -> Int {
  claim 0 <= result <= min(@moves.size, way.size) and @moves[..result] == way[..result]

  var steps = 0
  while steps < min(@moves.size, way.size) and @moves[steps] == way[steps] { steps += 1 }
  steps
}

pub fn Visit.after(moves: [Move]) -> Visit {
  var visit = Visit {}
  for move in moves { visit.play(move) }
  visit
}
