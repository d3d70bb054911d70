// Ceremonies that aren't on the program. Each asks for whatever some moves happen to make.
import random { Rng }
import ./ceremony { Ceremony, is_on_the_menu, is_portrayed }
import ./pool { Food, Move, Pool, Wedge, outcome_of }
import ./search { has_shorter_way, states_its_fewest }
import ./star { Star, are_alike }
import ./words

// A larger body is more chore than puzzle.
const most_arms = 14

pub fn whim_for(way: [Move]) -> Ceremony? {
  ceremony_for(way, "A Passing Whim", "I dreamed that I looked like this. Indulge me?")
}

pub fn challenge_for(way: [Move]) -> Ceremony? {
  ceremony_for(way, "A Friend's Challenge", "Another host once made me look like this. Can you?")
}

pub fn makes_a_wish(moves: [Move]) -> Bool { challenge_for(moves) is not none }

// This is none if the moves can't be made, or if they leave nothing to wish for.
fn ceremony_for(way: [Move], title: Str, story: Str) -> Ceremony? {
  // The guest never asks for what its own way doesn't make, or from food that isn't on the menu.
  claim if result is some(ceremony) {
    ceremony.way == way and outcome_of(way) is some(pool) and is_portrayed(ceremony, pool)
  }

  claim if result is some(ceremony) { is_on_the_menu(ceremony, way) }
  claim if result is some(ceremony) { not is_portrayed(ceremony, Pool()) }

  // It asks for all that the moves made: the guest, and every kind of relative.
  claim if result is some(ceremony) and outcome_of(way) is some(pool) {
    ceremony.guest == pool.guest and every born in pool.relatives {
      any wanted in ceremony.relatives { are_alike(wanted, born) or are_alike(born, wanted) }
    }
  }

  // Moves that change the guest's arms or leave a relative always make a ceremony.
  claim if outcome_of(way) is some(pool) and not way.is_empty() {
    (result is none) == (pool.relatives.is_empty() and are_alike(Pool().guest, pool.guest))
  }

  pool = Pool.after(way) catch _ { return none }
  first = try way.first()
  ceremony = Ceremony {
    title,
    story,
    hint: "I would begin by shedding {words.spaced(Pool().wound(first).shed)}.",
    thanks: "Exactly what I had in mind, though I only had it there a moment.",
    menu: Food.all.filter(food => way.any(move => move is :feed(_, eaten, _) and eaten == food)),
    guest: pool.guest,
    relatives: one_of_each(pool.relatives),
    way,
    has_pearl: false,
  }

  if ceremony.is_met_by(Pool()) { none } else { ceremony }
}

fn one_of_each(stars: [Star]) -> List<Star> {
  claim every kind in result {
    any star in stars { are_alike(star, kind) }
  }

  claim every star in stars {
    any kind in result { are_alike(kind, star) or are_alike(star, kind) }
  }

  var kinds = List<Star>()
  for star in stars {
    if not kinds.any(kind => kind.looks_like(star)) { kinds.push(star) }
  }

  kinds
}

// Two or three moves that make a body worth asking for, where no fewer would do.
pub fn random_way(seed: Int) -> List<Move> {
  claim whim_for(result) is some(ceremony) and states_its_fewest(ceremony)

  var rng = random.new(seed)

  // Most ways of three moves have a shorter one, so this is drawn once, or they'd be rare.
  length = 2 + rng.below(2)
  loop {
    var way = List<Move>(), pool = Pool()
    for _ in 0..length {
      move = random_move(pool, edit rng)
      pool.play(move) catch _ { break }
      way.push(move)
    }

    ceremony = whim_for(way) else continue
    if way.size < length or pool.guest.arms().size > most_arms { continue }
    if not has_shorter_way(ceremony) { return way }
  }
}

fn random_move(pool: Pool, edit rng: Rng) -> Move {
  at = rng.below(pool.guest.size())
  if pool.tray.is_empty() or rng.chance(0.25) {
    return :feed(:guest, Food.all[rng.below(Food.all.size)], at)
  }

  wedge = Wedge { slot: rng.below(pool.tray.size), is_flipped: rng.chance(0.5) }
  if rng.chance(0.15) { :release(wedge) } else { :offer(:guest, wedge, at) }
}
