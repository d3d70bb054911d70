// Works out what "Show me a move" does. The guest first fits its way to what the host has done, and
// then makes the next move of that way.
import ./ceremony { Ceremony, is_portrayed }
import ./pool { Move, Pool, Wedge, outcome_of }
import ./visit { Visit }

// The attempt's steps become `before` and then `move`. The guest goes back if that loses any of the
// host's.
pub data ShownMove { before: List<Move>, move: Move, goes_back: Bool }

pub fn move_to_show(ceremony: Ceremony, visit: Visit) -> ShownMove {
  spec steps = up_to_next_move(way_for(ceremony, visit), visit)
  claim result.before + [result.move] == steps
  claim result.goes_back
    == (visit.moves.size > result.before.size or result.before[..visit.moves.size] != visit.moves)

  shown = up_to_next_move(way_for(ceremony, visit), visit)
  before = shown[..shown.size - 1]
  ShownMove {
    before,
    move: shown[shown.size - 1],
    goes_back: visit.steps_along(before) < visit.moves.size,
  }
}

// The ceremony's way, begun with as many of the host's steps as it can be. That's up to the first
// that leaves the way or tosses a wedge that it needs.
fn way_for(ceremony: Ceremony, visit: Visit) -> List<Move> {
  claim never panics
  claim outline_of(result) == outline_of(ceremony.way)
  claim result == ceremony.way or end_alike(result, ceremony.way)
  claim if outcome_of(ceremony.way) is some(own) and is_portrayed(ceremony, own) {
    outcome_of(result) is some(pool) and is_portrayed(ceremony, pool)
  }

  // A challenge can have thousands of steps, so this finds the longest start by halving. That works
  // because no later step makes up for a wrong move or a lost wedge: if a start can be retraced, so
  // can every shorter one. `kept` steps always can be, and more than `most` never can.
  var way = ceremony.way, kept = visit.steps_along(ceremony.way), most = visit.moves.size
  while kept < most {
    tried = most - (most - kept) / 2
    if retraced(ceremony.way, visit.moves[..tried]) is some(found) {
      (way, kept) = (found, tried)
    } else {
      most = tried - 1
    }
  }

  way
}

// The start of `way`, up to the first of its moves that the host hasn't made. If they've made them
// all, the guest makes the last one again.
fn up_to_next_move(way: [Move], visit: Visit) -> List<Move> {
  require way.any(move => move.counts())

  // Whatever the host has done, it ends with one move of the way, made after moves of the host's.
  // Only tosses of the way's own can lie between.
  claim never panics
  claim 1 <= result.size <= way.size and result == way[..result.size]
  claim result[result.size - 1].counts()
  claim every i in 0..result.size - 1 {
    if result[i].counts() { i < visit.moves.size and visit.moves[..=i] == way[..=i] }
  }

  // A move that the host has already found isn't shown again, unless it's the way's last.
  claim result.size > visit.moves.size
    or visit.moves[..result.size] != result
    or every later in way[result.size..] { not later.counts() }

  along = visit.steps_along(way)
  if way[along..].find_where(move => move.counts()) is some(next) { return way[..=along + next] }
  way[..=way.find_last_where(move => move.counts()) else panic("the way has no move")]
}

// The whole of `way`, begun with the host's `moves`. This is none if one of those isn't the way's
// own, or if they've tossed a wedge that it uses. Our tray may not be the maker's, since other
// scraps were tossed or kept, so a wedge goes by its numbers here and not by its slot.
fn retraced(way: [Move], moves: [Move]) -> List<Move>? {
  claim never panics
  claim if result is some(made) { outline_of(made) == outline_of(way) and end_alike(made, way) }

  var made = List<Move>(), ours = Pool(), theirs = Pool()
  for done, step in way {
    invariant identical(outcome_of(made), some(ours))
    invariant identical(outcome_of(way[..done]), some(theirs))
    invariant ours.guest == theirs.guest and ours.relatives == theirs.relatives
    invariant outline_of(made) == outline_of(way[..done])

    // The maker's tosses change only their own tray.
    if step.counts() {
      loop {
        invariant identical(outcome_of(made), some(ours))
        invariant ours.guest == theirs.guest and ours.relatives == theirs.relatives
        invariant outline_of(made) == outline_of(way[..done])

        // Any tosses come first, and then the move that stands for this step.
        move = moves.get(made.size) else (try toward(ours, theirs, step))
        if move.counts() and not is_same(ours, move, theirs, step) { return none }
        proof heals_alike(ours, move, theirs, step)
        ours.play(move) catch _ { return none }
        made.push(move)
        if move.counts() { break }
      }
    }

    theirs.play(step) catch _ { return none }
  }

  made
}

// What the guest does toward `step`. It first tosses any scrap that the maker had tossed by then,
// which leaves as much room on our tray as on theirs. This is none if we lack the step's wedge.
fn toward(ours: Pool, theirs: Pool, step: Move) -> Move? {
  for slot, wedge in ours.tray {
    is_spare = ours.tray.count(it => it == wedge) > theirs.tray.count(it => it == wedge)
    if is_spare and theirs.tray.get(slot) != wedge { return :toss(slot) }
  }

  if is_same(ours, step, theirs, step) { return step }
  List
    .filled_by(ours.tray.size, slot => with_slot(step, slot))
    .first_where(move => is_same(ours, move, theirs, step))
}

// Whether `move` in our pool is what the way's `step` is in theirs.
fn is_same(ours: Pool, move: Move, theirs: Pool, step: Move) -> Bool {
  if with_slot(move, 0) != with_slot(step, 0) { return false }
  :offer(_, our_wedge, _) | :release(our_wedge) = move else return true
  :offer(_, their_wedge, _) | :release(their_wedge) = step else return true
  ours.tray.get(our_wedge.slot) == theirs.tray.get(their_wedge.slot)
}

fn with_slot(move: Move, slot: Int) -> Move {
  match move {
    :offer(body, wedge, at) => :offer(body, Wedge { ..wedge, slot }, at)
    :release(wedge) => :release(Wedge { ..wedge, slot })
    :feed(_, _, _) | :toss(_) => move
  }
}

// The moves that count, apart from where their wedges lay on the tray.
spec fn outline_of(moves: [Move]) -> [Move] {
  moves.filter(move => move.counts()).map(move => with_slot(move, 0))
}

// Both can be played, and they leave the same guest and the same relatives.
spec fn end_alike(ours: [Move], theirs: [Move]) -> Bool {
  outcome_of(ours) is some(our_pool)
    and outcome_of(theirs) is some(their_pool)
    and our_pool.guest == their_pool.guest
    and our_pool.relatives == their_pool.relatives
}

proof fn heals_alike(ours: Pool, move: Move, theirs: Pool, step: Move) {
  require ours.guest == theirs.guest and ours.relatives == theirs.relatives
  claim if is_same(ours, move, theirs, step)
      and ours.then(move) is some(our_next)
      and theirs.then(step) is some(their_next) {
    our_next.guest == their_next.guest and our_next.relatives == their_next.relatives
  }
}
