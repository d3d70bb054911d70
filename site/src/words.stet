// The sentences that describe a body or a move.
import ./ceremony { Ceremony }
import ./clock { Number, clock_size, is_tie, missing_between, shorter_way }
import ./pool { Body, Move, Pool, Refusal, count_of, fewest_numbers, most_numbers }
import ./star { Arm, Curl, Star }
import ./visit { Visit }

pub fn spaced(numbers: [Number]) -> Text { numbers.map(number => "{number}").join(" ") }

pub table noun(body: Body) -> Str {
  :guest       => "guest"
  :relative(_) => "relative"
}

fn why_not(pool: Pool, body: Body, refusal: Refusal) -> Text {
  match refusal {
    :too_small =>
      "The {noun(body)} is too small for that meal. It has to keep {fewest_numbers} numbers."
    :too_large => {
      subject = if pool.relatives.is_empty() { "That" } else { "The {noun(body)}" }
      "{subject} would heal to more than {most_numbers} numbers, which is too many to carry."
    }
    :tray_full => "The tray is full. Offer a wedge back, set one free or toss one."
    :not_there => "That isn't in the pool."
  }
}

// What a move is about to do, or why it would be refused. A guest that's alone may go unnamed.
pub fn plan(pool: Pool, move: Move) -> Text {
  if pool.refusal(move) is some(refusal) { return why_not(pool, move.body() else :guest, refusal) }
  wound = pool.wound(move)
  match move {
    :feed(body, _, _) => "Fed here, the {noun(body)} will shed {spaced(wound.shed)}."
    :offer(body, _, _) => {
      (before, after) = (wound.kept[wound.kept.size - 1], wound.kept[0])
      whose = if pool.relatives.is_empty() { "" } else { " in the {noun(body)}" }
      "The wedge {spaced(wound.added)} will go between {before} and {after}{whose}."
    }
    :release(_) => "Set free, the wedge {spaced(wound.added)} will close into a ring."
    :toss(_) => panic("a toss isn't aimed, so it's never planned")
  }
}

// What a move heals, which may not be the body that's in the middle now.
pub fn patient(pool: Pool, move: Move, chosen: Body) -> Str {
  match move.body() {
    none => if chosen == :guest { "it" } else { "the wedge" }
    some(:guest) => if pool.relatives.is_empty() { "it" } else { "the guest" }
    some(relative) => if relative == chosen { "the relative" } else { "a relative" }
  }
}

// The pool's picture, for someone who can't see it.
pub fn scene(pool: Pool, chosen: Body) -> Text {
  var text = "The guest's numbers run {spaced(pool.guest.ring)}."
  for rank, relative in pool.relatives {
    whose = if chosen == :relative(rank) { "The chosen relative's" } else { "A relative's" }
    text.add(" {whose} numbers run {spaced(relative.ring)}.")
  }

  text
}

pub fn choice_of(pool: Pool, body: Body) -> Text {
  if body == :guest { return "Choose the guest" }
  "Choose the relative {spaced(pool.star_of(body).ring)}"
}

// Arms by their curls, as in "mirrored 2, 14 and straight 12".
fn listed(arms: [Arm]) -> Text {
  groups = Curl.all.filter_map(curl => {
    numbers = arms.filter(arm => arm.curl == curl).map(arm => arm.number).sorted()
    if numbers.is_empty() { none } else { "{curl.name} {numbers.map(it => "{it}").join(", ")}" }
  })

  if groups.is_empty() { "none" } else { groups.join(" and ") }
}

// How the guest's arms differ from those that it wants, in a line or two.
pub fn difference(guest: Star, wanted: Star) -> List<Text> {
  if guest.looks_like(wanted) { return ["The guest matches its portrait."] }
  (lacking, spare) = (wanted.arms_beyond(guest), guest.arms_beyond(wanted))
  if lacking.is_empty() and spare.is_empty() {
    return ["It has the right arms.", "Only their order is wrong."]
  }

  ["Lacks: {listed(lacking)}.", "Spare: {listed(spare)}."]
}

// Why two numbers that touch heal the way that they do.
pub fn reason(from: Number, to: Number) -> Text {
  way = shorter_way(from, to)
  (steps, other_steps) = (way.abs(), clock_size - way.abs())
  if steps == 0 { return "They're alike." }
  if steps == 1 { return "They follow smoothly." }
  if is_tie(from, to) { return "It's {steps} steps either way. A tie counts up." }
  if way > 0 { return "Up is {steps} steps, and down is {other_steps}." }
  "Down is {steps} steps, and up is {other_steps}."
}

pub fn outcome(from: Number, to: Number) -> Text {
  grown = missing_between(from, to)
  if grown.is_empty() { "Nothing grows" } else { "Grows {spaced(grown)}" }
}

pub fn verdict(ceremony: Ceremony, visit: Visit) -> Text {
  taken = "Done in {visit.count().with_noun("move", "moves")}."
  if not ceremony.has_pearl { return taken }
  if ceremony.honor_for(visit) == :pearl { return "{taken} The pearl is yours!" }
  if visit.was_helped() { return "{taken} Start over and do it unaided for the pearl." }
  "{taken} A pearl takes {count_of(ceremony.way)}."
}
