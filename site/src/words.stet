// The sentences that describe a body or a move.
import ./ceremony { Ceremony }
import ./clock { Number, clock_size, is_tie, missing_between, shorter_way }
import ./pool { Move, Pool, Refusal, fewest_numbers, most_numbers }
import ./visit { Visit }

pub fn spaced(numbers: [Number]) -> Text { numbers.map(number => "{number}").join(" ") }

pub fn why_not(refusal: Refusal) -> Text {
  match refusal {
    :too_small => "The guest is too small for that meal. It has to keep {fewest_numbers} numbers."
    :too_large => "That would heal to more than {most_numbers} numbers, which is too many to carry."
    :tray_full => "The tray is full. Offer a wedge back, or set one free."
    :not_there => "That isn't in the pool."
  }
}

// What a move is about to do, or why the guest would refuse it.
pub fn plan(pool: Pool, move: Move) -> Text {
  if pool.refusal(move) is some(refusal) { return why_not(refusal) }
  wound = pool.wound(move)
  match move {
    :feed(_, _, _) => "Fed here, the guest will shed {spaced(wound.shed)}."
    :offer(_, _, _) => {
      (before, after) = (wound.kept[wound.kept.size - 1], wound.kept[0])
      "The wedge {spaced(wound.added)} will go between {before} and {after}."
    }
    :release(_) => "Set free, the wedge {spaced(wound.added)} will close into a ring."
  }
}

// The pool's picture, for someone who can't see it.
pub fn scene(pool: Pool) -> Text {
  relatives = pool.relatives.map(relative => " A relative's numbers run {spaced(relative.ring)}.")
  "The guest's numbers run {spaced(pool.guest.ring)}." + relatives.join("")
}

// Why two numbers that touch heal the way that they do.
pub fn reason(from: Number, to: Number) -> Text {
  way = shorter_way(from, to)
  (steps, other_steps) = (way.abs(), clock_size - way.abs())
  if steps == 0 { return "They're alike." }
  if steps == 1 { return "They follow smoothly." }
  if is_tie(from, to) { return "It's {steps} steps either way. A tie counts up." }
  if way > 0 { return "Up is {steps} steps, and down is {other_steps}." }
  "Down is {steps} steps, and up is {other_steps}."
}

pub fn outcome(from: Number, to: Number) -> Text {
  grown = missing_between(from, to)
  if grown.is_empty() { "Nothing grows" } else { "Grows {spaced(grown)}" }
}

pub fn verdict(ceremony: Ceremony, visit: Visit) -> Text {
  taken = "Done in {visit.moves.size.with_noun("move", "moves")}."
  if not ceremony.has_pearl { return taken }
  if ceremony.honor_for(visit) == :pearl { return "{taken} The pearl is yours!" }
  if visit.was_helped() { return "{taken} Start over and do it unaided for the pearl." }
  "{taken} A pearl takes {ceremony.way.size}."
}
