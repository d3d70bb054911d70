// Whether a ceremony can be met in a few moves, which is found by trying them all. It tries no
// tosses, since they're no help before the tray is full.
import ./ceremony { Ceremony, is_on_the_menu, is_portrayed }
import ./pool { Body, Food, Move, Pool, Wedge, count_of, outcome_of, tray_room }

fn wedges_in(pool: Pool) -> List<Wedge> {
  claim every wedge: Wedge {
    if pool.holds(wedge) { result.has(wedge) }
  }

  var wedges = List<Wedge>()
  for slot in 0..pool.tray.size {
    wedges.push(Wedge { slot })
    wedges.push(Wedge { slot, is_flipped: true })
  }

  wedges
}

fn moves_for(body: Body, size: Int, menu: [Food], wedges: [Wedge]) -> List<Move> {
  claim every move: Move {
    match move {
      :feed(fed, food, at) => if fed == body and 0 <= at < size and menu.has(food) {
        result.has(move)
      }
      :offer(given, wedge, at) => if given == body and 0 <= at < size and wedges.has(wedge) {
        result.has(move)
      }
      :release(_) | :toss(_) => true
    }
  }

  var moves = List<Move>()
  for at in 0..size {
    moves.extend(menu.map(food => Move.feed(body, food, at)))
    moves.extend(wedges.map(wedge => Move.offer(body, wedge, at)))
  }

  moves
}

spec fn is_allowed(ceremony: Ceremony, pool: Pool, move: Move) -> Bool {
  match move {
    :feed(body, food, at) => ceremony.menu.has(food) and pool.has_place(body, at)
    :offer(body, wedge, at) => pool.holds(wedge) and pool.has_place(body, at)
    :release(wedge) => pool.holds(wedge)
    :toss(_) => false
  }
}

// Some of these may be refused.
fn moves_to_try(ceremony: Ceremony, pool: Pool) -> List<Move> {
  claim every move: Move {
    if is_allowed(ceremony, pool, move) { result.has(move) }
  }

  wedges = wedges_in(pool)
  var moves = wedges.map(wedge => Move.release(wedge))
  moves.extend(moves_for(:guest, pool.guest.size(), ceremony.menu, wedges))
  for done, relative in pool.relatives {
    invariant every move: Move {
      is_later = move.body() is some(:relative(rank)) and rank >= done
      if is_allowed(ceremony, pool, move) and not is_later { moves.has(move) }
    }

    moves.extend(moves_for(:relative(done), relative.size(), ceremony.menu, wedges))
  }

  moves
}

spec fn is_within_reach(ceremony: Ceremony, pool: Pool, moves_left: Int) -> Bool {
  if is_portrayed(ceremony, pool) { return true }
  moves_left > 0 and any move: Move {
    move.counts()
      and ceremony.serves(move)
      and pool.then(move) is some(next)
      and is_within_reach(ceremony, next, moves_left - 1)
  }
}

fn can_reach(ceremony: Ceremony, pool: Pool, moves_left: Int) -> Bool {
  claim if is_within_reach(ceremony, pool, moves_left) { result }

  if ceremony.is_met_by(pool) { return true }
  if moves_left <= 0 { return false }
  moves = moves_to_try(ceremony, pool)
  for done, move in moves {
    invariant every tried in moves[..done] {
      if tried.counts() and pool.then(tried) is some(next) {
        not is_within_reach(ceremony, next, moves_left - 1)
      }
    }

    if pool.then(move) is some(next) and can_reach(ceremony, next, moves_left - 1) { return true }
  }

  false
}

// The same move, had the wedge at `slot` not been tossed, and where that wedge lies afterward.
spec fn without_toss(move: Move, slot: Int) -> (Move, Int) {
  :offer(_, wedge, _) | :release(wedge) = move else return (move, slot)
  if wedge.slot < slot { return (move, slot - 1) }
  same = Wedge { ..wedge, slot: wedge.slot + 1 }
  (if move is :offer(body, _, at) { :offer(body, same, at) } else { :release(same) }, slot)
}

proof fn toss_can_wait(pool: Pool, slot: Int, move: Move) {
  require pool.tray.size < tray_room and move.counts()
  claim if pool.then(:toss(slot)) is some(tidied) and tidied.then(move) is some(next) {
    (same, later_slot) = without_toss(move, slot)
    pool.then(same) is some(untidy)
      and identical(untidy.then(:toss(later_slot)), some(next))
      and untidy.tray.size <= pool.tray.size + 1
  }
}

proof fn toss_is_no_help(ceremony: Ceremony, pool: Pool, slot: Int, moves_left: Int) {
  require pool.tray.size + moves_left <= tray_room
  claim if pool.then(:toss(slot)) is some(tidied)
      and is_within_reach(ceremony, tidied, moves_left) {
    is_within_reach(ceremony, pool, moves_left)
  }

  decreases moves_left

  if moves_left > 0 and pool.then(:toss(slot)) is some(tidied) {
    prove every move: Move {
      if move.counts()
          and ceremony.serves(move)
          and tidied.then(move) is some(next)
          and is_within_reach(ceremony, next, moves_left - 1) {
        is_within_reach(ceremony, pool, moves_left)
      }
    } by {
      if move.counts() and tidied.then(move) is not none {
        toss_can_wait(pool, slot, move)
        (same, later_slot) = without_toss(move, slot)
        if pool.then(same) is some(untidy) {
          toss_is_no_help(ceremony, untidy, later_slot, moves_left - 1)
        }
      }
    }
  }
}

// Each pool along a way that meets the ceremony is within the rest of that way's moves.
proof fn way_is_within_reach(ceremony: Ceremony, moves: [Move], done: Int, moves_left: Int) {
  require 0 <= done <= moves.size
  claim if is_on_the_menu(ceremony, moves)
      and count_of(moves[done..]) <= moves_left
      and outcome_of(moves) is some(last)
      and is_portrayed(ceremony, last) {
    outcome_of(moves[..done]) is some(pool)
      and (pool.tray.size + moves_left > tray_room or is_within_reach(ceremony, pool, moves_left))
  }

  decreases moves.size - done

  if done < moves.size {
    way_is_within_reach(ceremony, moves, done + 1, moves_left - count_of([moves[done]]))
    if moves[done] is :toss(slot)
        and outcome_of(moves[..done]) is some(pool)
        and pool.tray.size + moves_left <= tray_room {
      toss_is_no_help(ceremony, pool, slot, moves_left)
    }
  }
}

// No moves from the ceremony's menu meet it in fewer than its own way takes, whatever is tossed.
pub spec fn states_its_fewest(ceremony: Ceremony) -> Bool {
  every moves: List<Move> {
    if is_on_the_menu(ceremony, moves)
        and outcome_of(moves) is some(pool)
        and is_portrayed(ceremony, pool) {
      count_of(moves) >= count_of(ceremony.way)
    }
  }
}

pub fn has_shorter_way(ceremony: Ceremony) -> Bool {
  require count_of(ceremony.way) <= tray_room
  claim result or states_its_fewest(ceremony)

  fewer = count_of(ceremony.way) - 1
  prove every moves: List<Move> {
    if is_on_the_menu(ceremony, moves)
        and count_of(moves) <= fewer
        and outcome_of(moves) is some(last)
        and is_portrayed(ceremony, last) {
      is_within_reach(ceremony, Pool(), fewer)
    }
  } by {
    way_is_within_reach(ceremony, moves, 0, fewer)
  }

  can_reach(ceremony, Pool(), fewer)
}
