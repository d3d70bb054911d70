// Whether a ceremony can be met in a few moves, which is found by trying them all.
import ./ceremony { Ceremony, is_on_the_menu, is_portrayed }
import ./pool { Body, Food, Move, Pool, Wedge, outcome_of }

fn moves_at(pool: Pool, menu: [Food], body: Body, at: Int) -> List<Move> {
  var moves = menu.map(food => Move.feed(body, food, at))
  for slot in 0..pool.tray.size {
    moves.push(:offer(body, Wedge { slot }, at))
    moves.push(:offer(body, Wedge { slot, is_flipped: true }, at))
  }

  moves
}

// Some of these may be refused.
fn moves_to_try(ceremony: Ceremony, pool: Pool) -> List<Move> {
  claim every move: Move {
    if ceremony.serves(move) and pool.refusal(move) is none { result.has(move) }
  }

  var moves = List<Move>()
  for slot in 0..pool.tray.size {
    moves.push(:release(Wedge { slot }))
    moves.push(:release(Wedge { slot, is_flipped: true }))
  }

  for at in 0..pool.guest.size() { moves.extend(moves_at(pool, ceremony.menu, :guest, at)) }
  for rank, relative in pool.relatives {
    for at in 0..relative.size() { moves.extend(moves_at(pool, ceremony.menu, :relative(rank), at)) }
  }

  moves
}

spec fn is_within_reach(ceremony: Ceremony, pool: Pool, moves_left: Int) -> Bool {
  if is_portrayed(ceremony, pool) { return true }
  moves_left > 0 and any move: Move {
    ceremony.serves(move) and pool.then(move) is some(next) and is_within_reach(ceremony, next, moves_left - 1)
  }
}

fn can_reach(ceremony: Ceremony, pool: Pool, moves_left: Int) -> Bool {
  claim if is_within_reach(ceremony, pool, moves_left) { result }

  if ceremony.is_met_by(pool) { return true }
  if moves_left <= 0 { return false }
  for move in moves_to_try(ceremony, pool) {
    if pool.then(move) is some(next) and can_reach(ceremony, next, moves_left - 1) { return true }
  }

  false
}

// No moves from the ceremony's menu meet it in fewer than its own way takes.
pub spec fn states_its_fewest(ceremony: Ceremony) -> Bool {
  every moves: List<Move> {
    if is_on_the_menu(ceremony, moves) and outcome_of(moves) is some(pool) and is_portrayed(ceremony, pool) {
      moves.size >= ceremony.way.size
    }
  }
}

pub fn has_shorter_way(ceremony: Ceremony) -> Bool {
  claim result or states_its_fewest(ceremony)

  can_reach(ceremony, Pool(), ceremony.way.size - 1)
}
