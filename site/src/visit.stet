// One attempt at a shape: the pool, and how it came to be so. This is what Undo goes back through.
import ./pool { Move, Pool, Wound, count_of, outcome_of, refusal_is_final }

// Only this file can make or change a Visit.
pub type Visit {
  pub readonly pool: Pool = Pool(),

  // The tosses are among these, so the count of moves is `count()` and not their size.
  pub readonly moves: List<Move> = [],
  pub readonly last_wound: Wound? = none,

  // How many moves had been counted before the guest first showed one.
  pub readonly unaided_moves: Int = 0,
}
  claim 0 <= @unaided_moves <= count_of(@moves)
  // The pool is just what the moves and tosses make of it, however many there are.
  claim identical(outcome_of(@moves), some(@pool))
  // The wound that the healing clock explains is the last move's, whatever was tossed since.
  claim identical(@last_wound, last_wound_of(@moves))
  // Going on with an attempt never hides that the guest helped with it.
  claim every method {
    if (old self).was_helped() { @was_helped() }
  }

spec fn last_wound_of(moves: [Move]) -> Wound? {
  move = try moves.last()
  earlier = moves[..moves.size - 1]
  if move is :toss(_) { last_wound_of(earlier) } else { (try outcome_of(earlier)).wound(move) }
}

pub fn Visit.new() -> Visit {
  claim result.moves.is_empty() and not result.was_helped()

  Visit {}
}

pub fn Visit.count(self) -> Int { count_of(@moves) }

pub fn Visit.was_helped(self) -> Bool { @unaided_moves < @count() }

pub fn Visit.play(edit self, move: Move) {
  claim never panics
  claim fails == ((old @pool).refusal(move) is not none)
  claim if fails { identical(self, old self) } else { @moves == old @moves + [move] }
  claim if succeeds { identical(some(@pool), (old @pool).then(move)) }
  claim @was_helped() == (old self).was_helped()
  claim if @was_helped() { @unaided_moves == old @unaided_moves }

  // A toss never changes the count, or what the healing clock explains.
  claim if succeeds and move is not :toss(_) {
    @count() == (old self).count() + 1
  } else {
    @count() == (old self).count() and identical(@last_wound, old @last_wound)
  }

  before = copy @pool
  @pool.play(move)
  if move.counts() {
    if @unaided_moves == count_of(@moves) { @unaided_moves += 1 }
    @last_wound = before.wound(move)
  }

  @moves.push(move)
}

// How many of the moves so far are the first moves of `way`.
pub fn Visit.steps_along(self, way: [Move]) -> Int {
  claim 0 <= result <= min(@moves.size, way.size) and @moves[..result] == way[..result]
  claim result == min(@moves.size, way.size) or @moves[result] != way[result]

  var steps = 0
  while steps < min(@moves.size, way.size) and @moves[steps] == way[steps] { steps += 1 }
  steps
}

// An attempt whose moves so far are these, in which the guest helped after `unaided_moves` of them.
pub fn Visit.helped_through(moves: [Move], unaided_moves: Int) -> Visit {
  require 0 <= unaided_moves < count_of(moves)
  claim fails == (outcome_of(moves) is none)
  claim if succeeds {
    result.moves == moves and result.unaided_moves == unaided_moves
  }

  var visit = Visit {}
  for done, move in moves {
    proof refusal_is_final(moves, done + 1)
    visit.play(move)
  }

  Visit { ..visit, unaided_moves }
}
