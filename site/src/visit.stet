// One attempt at a shape: the pool, and how it came to be so. This is what Undo goes back through.
import ./pool { Move, Pool, Wound }

pub data Visit { pool: Pool = Pool {}, moves: List<Move> = [], last_wound: Wound? = none }

pub fn Visit.play(edit self, move: Move) {
  claim if fails { identical(self, old self) } else { @moves == old @moves + [move] }

  before = copy @pool
  @pool.play(move)
  @moves.push(move)
  @last_wound = before.wound(move)
}
