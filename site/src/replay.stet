// Makes an attempt again from its saved moves, one by one, so that Undo goes back through them.
import ./ceremony { Ceremony, is_on_the_menu, is_portrayed }
import ./pool { Move, count_of, outcome_of, refusal_is_final }
import ./timeline { Timeline }
import ./visit { Visit }

// A save may be damaged, so this stops before the first move that the ceremony wouldn't allow.
fn replay(ceremony: Ceremony, moves: [Move], unaided_moves: Int) -> Timeline {
  spec made = result.visit.moves
  claim never panics
  claim made.size <= moves.size and made == moves[..made.size] and is_on_the_menu(ceremony, made)
  claim made.size == moves.size
    or not is_on_the_menu(ceremony, [moves[made.size]])
    or outcome_of(moves[..made.size + 1]) is none
  claim result.visit.unaided_moves == max(0, min(unaided_moves, count_of(made)))

  var timeline = Timeline(Visit())
  for done, move in moves {
    invariant timeline.visit.moves == moves[..done]
    invariant timeline.visit.unaided_moves == max(0, min(unaided_moves, count_of(moves[..done])))

    if not ceremony.serves(move) { break }
    if move.counts() and timeline.visit.count() == max(unaided_moves, 0) {
      timeline.show(moves[..=done]) catch _ { break }
    } else {
      timeline.play(move) catch _ { break }
    }
  }

  timeline
}

// An attempt that was left with its wish met starts afresh.
pub fn resumed(ceremony: Ceremony, moves: [Move], unaided_moves: Int) -> Timeline {
  spec made = result.visit.moves
  claim never panics
  claim made.size <= moves.size and made == moves[..made.size] and is_on_the_menu(ceremony, made)
  spec saved = replay(ceremony, moves, unaided_moves).visit
  claim if is_portrayed(ceremony, saved.pool) { made.is_empty() } else { made == saved.moves }

  // However much of it comes back, a shown move is never passed off as the host's own.
  claim result.visit.unaided_moves <= max(unaided_moves, 0)

  timeline = replay(ceremony, moves, unaided_moves)
  if ceremony.is_met_by(timeline.visit.pool) { Timeline(Visit()) } else { timeline }
}

// Leaving and coming back is the same as staying, so it can't win a pearl that staying wouldn't.
pub proof fn comes_back_as_it_was_left(ceremony: Ceremony, left: Visit) {
  require is_on_the_menu(ceremony, left.moves)

  spec back = resumed(ceremony, left.moves, left.unaided_moves).visit
  claim if is_portrayed(ceremony, left.pool) {
    back.moves.is_empty()
  } else {
    identical(back, left)
  }

  spec count = replay(ceremony, left.moves, left.unaided_moves).visit.moves.size
  if count < left.moves.size { refusal_is_final(left.moves, count + 1) }
}
