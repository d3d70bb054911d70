// Follows a way with a tray that isn't its maker's, since other scraps were tossed or kept. A toss
// shifts the wedges after it, so they go by their numbers here, and not by their slots.
import ./pool { Move, Pool, Wedge, outcome_of }

fn with_slot(move: Move, slot: Int) -> Move {
  match move {
    :offer(body, wedge, at) => :offer(body, Wedge { ..wedge, slot }, at)
    :release(wedge) => :release(Wedge { ..wedge, slot })
    :feed(_, _, _) | :toss(_) => move
  }
}

// The moves that count, apart from where their wedges lay on the tray.
pub spec fn outline_of(moves: [Move]) -> [Move] {
  moves.filter(move => move.counts()).map(move => with_slot(move, 0))
}

// Both can be played, and they leave the same guest and the same relatives.
pub spec fn end_alike(ours: [Move], theirs: [Move]) -> Bool {
  outcome_of(ours) is some(our_pool)
    and outcome_of(theirs) is some(their_pool)
    and our_pool.guest == their_pool.guest
    and our_pool.relatives == their_pool.relatives
}

// Whether `move` in our pool is what the way's `step` is in theirs.
fn is_same(ours: Pool, move: Move, theirs: Pool, step: Move) -> Bool {
  if with_slot(move, 0) != with_slot(step, 0) { return false }
  :offer(_, our_wedge, _) | :release(our_wedge) = move else return true
  :offer(_, their_wedge, _) | :release(their_wedge) = step else return true
  ours.tray.get(our_wedge.slot) == theirs.tray.get(their_wedge.slot)
}

// What the guest does toward `step`. It first tosses any scrap that the maker had tossed by then,
// which leaves as much room on our tray as on theirs. This is none if we lack the step's wedge.
fn toward(ours: Pool, theirs: Pool, step: Move) -> Move? {
  for slot, wedge in ours.tray {
    is_spare = ours.tray.count(it => it == wedge) > theirs.tray.count(it => it == wedge)
    if is_spare and theirs.tray.get(slot) != wedge { return :toss(slot) }
  }

  if is_same(ours, step, theirs, step) { return step }
  List
    .filled_by(ours.tray.size, slot => with_slot(step, slot))
    .first_where(move => is_same(ours, move, theirs, step))
}

// The whole of `way`, begun with the host's `moves`. This is none if one of those isn't the way's
// own, or if they've tossed a wedge that it uses.
pub fn retraced(way: [Move], moves: [Move]) -> List<Move>? {
  claim never panics
  claim if result is some(made) { outline_of(made) == outline_of(way) and end_alike(made, way) }

  var made = List<Move>(), ours = Pool(), theirs = Pool()
  for done, step in way {
    invariant identical(outcome_of(made), some(ours))
    invariant identical(outcome_of(way[..done]), some(theirs))
    invariant ours.guest == theirs.guest and ours.relatives == theirs.relatives
    invariant outline_of(made) == outline_of(way[..done])

    while step.counts() {
      invariant identical(outcome_of(made), some(ours))
      invariant ours.guest == theirs.guest and ours.relatives == theirs.relatives
      invariant outline_of(made) == outline_of(way[..done])

      // Any tosses come first, and then the move that stands for this step.
      move = moves.get(made.size) else (try toward(ours, theirs, step))
      if move.counts() and not is_same(ours, move, theirs, step) { return none }
      proof heals_alike(ours, move, theirs, step)
      ours.play(move) catch _ { return none }
      made.push(move)
      if move.counts() { break }
    }

    theirs.play(step) catch _ { return none }
  }

  made
}

proof fn heals_alike(ours: Pool, move: Move, theirs: Pool, step: Move) {
  require ours.guest == theirs.guest and ours.relatives == theirs.relatives
  claim if is_same(ours, move, theirs, step)
      and ours.then(move) is some(our_next)
      and theirs.then(step) is some(their_next) {
    our_next.guest == their_next.guest and our_next.relatives == their_next.relatives
  }
}
