// The visit that's on the page, with those that Undo and Redo lead to.
import extra/undo { History }
import ./pool { Move, count_of, outcome_of }
import ./visit { Visit }

pub type Timeline { pub readonly visit: Visit, history: History<Visit> }
  claim @history.max_steps > 0

pub fn Timeline.new(visit: Visit) -> Timeline {
  claim identical(result.visit, visit) and not result.can_undo() and not result.can_redo()

  Timeline { visit, history: History<Visit>.new() }
}

pub fn Timeline.can_undo(self) -> Bool { @history.can_undo() }

pub fn Timeline.can_redo(self) -> Bool { @history.can_redo() }

pub fn Timeline.play(edit self, move: Move) {
  claim fails == ((old @visit.pool).refusal(move) is not none)
  claim if fails { identical(self, old self) } else { @visit.moves == old @visit.moves + [move] }
  claim @visit.was_helped() == (old @visit).was_helped()
  claim if succeeds { is_one_step(old self, self) }

  var next = @visit
  next.play(move)
  @step_to(next)
}

// The guest puts these moves in place of the host's, and the last is the one that it shows.
pub fn Timeline.show(edit self, moves: [Move]) {
  require moves.last()?.counts() == true
  claim fails == (outcome_of(moves) is none)
  claim if succeeds {
    @visit.moves == moves and @visit.was_helped() and is_one_step(old self, self)
  }

  // A move that was shown earlier never comes to count as the host's own.
  claim @visit.unaided_moves <= old @visit.unaided_moves

  @step_to(Visit.helped_through(moves, min(@visit.unaided_moves, count_of(moves) - 1)))
}

pub fn Timeline.start_over(edit self) {
  claim @visit.moves.is_empty() and not @visit.was_helped()
  claim if not old @visit.moves.is_empty() { is_one_step(old self, self) }

  @history.change(edit @visit, visit => visit = Visit())
}

fn Timeline.step_to(edit self, take next: Visit) { @history.record(replace(edit @visit, next)) }

pub fn Timeline.undo(edit self) { @history.undo(edit @visit) }

pub fn Timeline.redo(edit self) { @history.redo(edit @visit) }

// These two are for the claims, which can't call a method that edits.
fn undone(timeline: Timeline) -> Timeline {
  var after = timeline
  after.undo()
  after
}

fn redone(timeline: Timeline) -> Timeline {
  var after = timeline
  after.redo()
  after
}

// One Undo would take the change back, and nothing is left to redo.
spec fn is_one_step(before: Timeline, after: Timeline) -> Bool {
  identical(undone(after).visit, before.visit) and not after.can_redo()
}

// Redo brings back all that Undo took, and so it can't forget that a move was shown.
pub proof fn redo_brings_it_all_back(timeline: Timeline) {
  claim if timeline.can_undo() { identical(redone(undone(timeline)), timeline) }
  claim if timeline.can_redo() { identical(undone(redone(timeline)).visit, timeline.visit) }
}
