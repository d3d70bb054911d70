// The sentences that describe a body or a move.
import ./clock { Number }
import ./pool { Move, Pool, Refusal, fewest_numbers, most_numbers }

pub fn spaced(numbers: [Number]) -> Text { numbers.map(number => "{number}").join(" ") }

pub fn why_not(refusal: Refusal) -> Text {
  match refusal {
    :too_small => "The guest is too small for that meal. It has to keep {fewest_numbers} numbers."
    :too_large => "That would heal to more than {most_numbers} numbers, which is too many to carry."
    :tray_full => "The tray is full. Offer a wedge back, or set one free."
    :not_there => "That isn't in the pool."
  }
}

// What a move is about to do, or why the guest would refuse it.
pub fn plan(pool: Pool, move: Move) -> Text {
  if pool.refusal(move) is some(refusal) { return why_not(refusal) }
  wound = pool.wound(move)
  match move {
    :feed(_, _) => "Fed here, the guest will shed {spaced(wound.shed)}."
    :offer(_, _) => {
      (before, after) = (wound.kept[wound.kept.size - 1], wound.kept[0])
      "The wedge {spaced(wound.added)} will go between {before} and {after}."
    }
    :release(_) => "Set free, the wedge {spaced(wound.added)} will close into a ring."
  }
}

// The pool's picture, for someone who can't see it.
pub fn scene(pool: Pool) -> Text {
  relatives = pool.relatives.map(relative => " A relative's numbers run {spaced(relative.ring)}.")
  "The guest's numbers run {spaced(pool.guest.ring)}." + relatives.join("")
}
