// Which body is in the middle of the pool once the attempt has changed.
import ./pool { Body, Move }
import ./visit { Visit }

fn births_in(moves: [Move]) -> Int { moves.count(move => move is :release(_)) }

fn departures_in(visit: Visit) -> Int { births_in(visit.moves) - visit.pool.relatives.size }

// A relative's rank changes as its elders leave or come back, so this follows it by its birth. The
// guest takes the place of one that has left, or whose birth has been taken back.
fn followed(body: Body, from: Visit, to: Visit) -> Body {
  :relative(rank) = body else return :guest
  birth = departures_in(from) + rank
  if birth >= births_in(from.moves[..from.steps_along(to.moves)]) { return :guest }
  same = Body.relative(birth - departures_in(to))
  if to.pool.has(same) { same } else { :guest }
}

spec fn is_one_toss(before: Visit, after: Visit) -> Bool {
  after.moves.last() is some(:toss(slot)) and after.moves == before.moves + [:toss(slot)]
}

// After a move or a toss has been made, shown or redone, or the host has started over.
pub fn after_step(chosen: Body, from: Visit, to: Visit) -> Body {
  claim to.pool.has(result)
  claim if to.moves.last() is some(:feed(body, _, _) | :offer(body, _, _)) { result == body }
  claim if to.moves.is_empty() { result == :guest }
  claim if from.pool.has(chosen) and is_one_toss(from, to) { result == chosen }

  // A birth leaves the same body in the middle, unless that's the eldest of four.
  claim if from.pool.has(chosen)
      and to.moves.last() is some(:release(wedge))
      and to.moves == from.moves + [:release(wedge)] {
    if chosen == :guest or (chosen == :relative(0) and from.pool.relatives.size == 4) {
      result == :guest
    } else {
      result != :guest and to.pool.star_of(result) == from.pool.star_of(chosen)
    }
  }

  to.moves.last()?.body() else followed(chosen, from, to)
}

pub fn after_undo(chosen: Body, from: Visit, to: Visit) -> Body {
  claim to.pool.has(result)
  claim if from.moves.last() is some(:feed(body, _, _) | :offer(body, _, _))
      and to.moves == from.moves[..from.moves.size - 1] {
    result == body
  }

  claim if from.pool.has(chosen) and is_one_toss(to, from) { result == chosen }

  followed(from.moves.last()?.body() else chosen, from, to)
}
